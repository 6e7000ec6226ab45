// A product's record.
import ./hair { Kind }
import ./instructions { Instructions }
import ./names { Name }

// `kind` is the treatment that it leaves on the hair. Each correction makes a new revision, for
// which earlier trial strands don't vouch.
pub data Product { name: Name, kind: Kind, instructions: Instructions, revision: Int = 0 }

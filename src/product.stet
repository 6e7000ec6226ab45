// A product's record.
import ./hair { Kind }
import ./instructions { Instructions }
import ./names { Name }

// `kind` is the treatment that it leaves on the hair. Each correction makes a new revision, and
// a trial that passed before the correction doesn't vouch for it.
pub data Product { name: Name, kind: Kind, instructions: Instructions, revision: Int = 0 }

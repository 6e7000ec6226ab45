// How much a stylist may store. A request that would go past one of these is refused.

// For each stylist.
pub const max_clients = 2_000
pub const max_products = 500

// For each client.
pub const max_entries = 500

// A consultation can't begin with more. This has room for all that one with `max_trials` limits and
// `max_failures` leaves.
pub const max_earlier_trials = 5_000

// For each consultation.
pub const max_trials = 4_000  // That's two for every millimeter of the longest hair.

// Past this many, a failure is only saved if it's on hair that hasn't failed yet.
pub const max_failures = 1_000

// The limits in NOTES.md and the roles' ranks, for claims and rules to use. The code has its own
// constants, and these repeat them on purpose. If a claim used the code's, one slip would change
// both, and the claim would still be proved.

pub const max_laps = 300
pub const max_walkers = 40      // in one account
pub const max_gift = 1_000_000  // in cents

// Accounts are saved with these ranks, so they can never change.
pub const marshal_rank = 1
pub const organizer_rank = 5

// The small types that the other parts share.

// The game's or the store's name for something. An empty one is refused, since it usually means a
// field that wasn't filled in, and would make different things look like the same one.
pub type Id = Text where it.size > 0, "an id can't be empty"

pub type Coins = Int where it >= 0, "an amount of coins can't be negative"

pub type Count = Int where it >= 0, "a count of boosters can't be negative"

// A date in the player's own time zone, as a count of days from 1970-01-01.
pub type Day = i32

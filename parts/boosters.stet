// Lists that say how many there are of each booster, such as hints and undos.

import ./once
import ./values { Count, Id }

// A list of these mustn't name a booster twice.
pub data BoosterCount { booster: Id, count: Count }

// Returns a booster that's named more than once, if there is one.
pub fn find_repeat(counts: [BoosterCount]) -> Id? {
  once.find_repeat(counts.map(entry => entry.booster))
}

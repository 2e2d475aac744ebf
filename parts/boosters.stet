// Lists that say how many there are of each booster, such as hints and undos.

import ./once
import ./values { Count, Id }

// A list of these mustn't name a booster twice.
pub data BoosterCount { booster: Id, count: Count }

BoosterCount is Ordered

// Returns the highest count of each booster in `counts`, in order of id.
pub fn most_of_each(counts: [BoosterCount]) -> List<BoosterCount> {
  var most = Map<Id, BoosterCount>()
  for entry in counts {
    so_far = most.get(entry.booster) else entry
    most[entry.booster] = BoosterCount { ..entry, count: max(so_far.count, entry.count) }
  }

  most.values().sorted()
}

// Returns a booster that's named more than once, if there is one.
pub fn find_repeat(counts: [BoosterCount]) -> Id? {
  once.find_repeat(counts.map(entry => entry.booster))
}

// Returns a booster that the list of one carrier names more than once, if there is one.
pub fn find_repeat_in<T>(carriers: [T], list_of: fn(T) -> List<BoosterCount>) -> Id? {
  carriers.filter_map(carrier => find_repeat(list_of(carrier))).min()
}

// Lists that say how many there are of each booster, such as hints and undos.

import ./once
import ./values { Count, Id }

// A list of these mustn't name a booster twice.
pub data BoosterCount { booster: Id, count: Count }

BoosterCount is Ordered

pub spec fn is_distinct(counts: [BoosterCount]) -> Bool {
  counts.all_distinct(entry => entry.booster)
}

pub spec fn names_twice(counts: [BoosterCount], booster: Id) -> Bool {
  counts.count(entry => entry.booster == booster) > 1
}

// Whether `most` has at least as many of each booster as `counts`.
pub spec fn covers(most: [BoosterCount], counts: [BoosterCount]) -> Bool {
  every entry in counts {
    any other in most {
      other.booster == entry.booster and other.count >= entry.count
    }
  }
}

// Returns the highest count of each booster in `counts`, in order of id.
pub fn most_of_each(counts: [BoosterCount]) -> List<BoosterCount> {
  claim is_distinct(result) and covers(result, counts)
  claim every entry in result { counts.has(entry) }

  var most = Map<Id, BoosterCount>()
  for at, entry in counts {
    invariant every id, kept in most { kept.booster == id and counts.has(kept) }
    invariant every done in counts[..at] {
      most.get(done.booster) is some(kept) and kept.count >= done.count
    }

    so_far = most.get(entry.booster) else entry
    most[entry.booster] = BoosterCount { ..entry, count: max(so_far.count, entry.count) }
  }

  most.values().sorted()
}

// Returns a booster that's named more than once, if there is one.
pub fn find_repeat(counts: [BoosterCount]) -> Id? {
  claim (result is none) == is_distinct(counts)
  claim if result is some(id) { names_twice(counts, id) }

  once.find_repeat(counts.map(entry => entry.booster))
}

// Returns a booster that the list of one carrier names more than once, if there is one.
pub fn find_repeat_in<T>(carriers: [T], list_of: fn(T) -> List<BoosterCount>) -> Id? {
  claim (result is none) == every carrier in carriers { is_distinct(list_of(carrier)) }
  claim if result is some(id) {
    any carrier in carriers { names_twice(list_of(carrier), id) }
  }

  carriers.filter_map(carrier => find_repeat(list_of(carrier))).min()
}

// Tells the entries that count from those that have been counted already.

import ./values { Id }

pub data Sifted<T: Owned> {
  // Every entry that's saved or reported, sorted and without repeats.
  all: List<T>,
  // The first report of each entry that wasn't saved.
  fresh: List<T>,
  // The other reports.
  repeats: List<T>,
}

pub fn sift<T: Owned + Copy + Key + Ordered>(saved: [T], reported: [T]) -> Sifted<T> {
  var seen = Set.of(saved), fresh = List<T>(), repeats = List<T>()
  for entry in reported {
    if seen.add(entry) { fresh.push(entry) } else { repeats.push(entry) }
  }

  Sifted { all: seen.keys().sorted(), fresh, repeats }
}

// Returns an id that's listed more than once, if there is one.
pub fn find_repeat(ids: [Id]) -> Id? {
  var seen = Set<Id>()
  for id in ids {
    if not seen.add(id) { return id }
  }

  none
}

// Tells the entries that count from those that have been counted already.

part proofs/once

import ./values { Id }

pub data Sifted<T: Owned> {
  // Every entry that's saved or reported, sorted and without repeats.
  all: List<T>,
  // The first report of each entry that wasn't saved.
  fresh: List<T>,
  // The other reports.
  repeats: List<T>,
}

// Sorted, and without repeats.
pub spec fn is_rising<T: Exact + Ordered>(entries: [T]) -> Bool {
  every i in 1..entries.size { entries[i - 1] < entries[i] }
}

// Whether `<` puts these entries in one order, with no ties between different ones.
pub spec fn are_sortable<T: Exact + Ordered>(entries: [T]) -> Bool {
  is_strict_weak_order(entries, (a, b) => a < b) and every a in entries {
    every b in entries { a < b or b < a or identical(a, b) }
  }
}

pub fn sift<T: Owned + Copy + Key + Ordered>(saved: [T], reported: [T]) -> Sifted<T> {
  claim every entry: T {
    result.all.has(entry) == (saved.has(entry) or reported.has(entry))
  }

  claim is_rising(result.all)
  claim every entry: T {
    result.fresh.count_of(entry) == if reported.has(entry) and not saved.has(entry) { 1 } else { 0 }
  }

  claim is_permutation(result.fresh + result.repeats, reported)

  var seen = Set.of(saved), fresh = List<T>(), repeats = List<T>()
  for at, entry in reported {
    invariant every other: T {
      seen.has(other) == (saved.has(other) or reported[..at].has(other))
    }

    invariant every other: T {
      fresh.count_of(other)
        == if reported[..at].has(other) and not saved.has(other) { 1 } else { 0 }
    }

    invariant is_permutation(fresh + repeats, reported[..at])

    if seen.add(entry) { fresh.push(entry) } else { repeats.push(entry) }
  }

  Sifted { all: seen.keys().sorted(), fresh, repeats }
}

// For entries that may rightly be equal. Returns those of `reported`, in the same order, that are
// left when each of `known` has canceled one copy of itself.
pub fn surplus<T: Owned + Copy + Key>(reported: [T], known: [T]) -> List<T> {
  claim every entry: T {
    result.count_of(entry) == max(reported.count_of(entry) - known.count_of(entry), 0)
  }

  claim result.size <= reported.size

  var unmatched = Map<T, Int>(), left = List<T>()
  for at, entry in known {
    invariant every other: T { (unmatched.get(other) else 0) == known[..at].count_of(other) }

    unmatched.increment(entry)
  }

  for at, entry in reported {
    invariant every other: T {
      (unmatched.get(other) else 0)
        == max(known.count_of(other) - reported[..at].count_of(other), 0)
    }

    invariant every other: T {
      left.count_of(other) == max(reported[..at].count_of(other) - known.count_of(other), 0)
    }

    invariant left.size <= at

    if edit unmatched.get(entry) is some(copies) and copies > 0 {
      copies -= 1
    } else {
      left.push(entry)
    }
  }

  left
}

// Returns an id that's listed more than once, if there is one.
pub fn find_repeat(ids: [Id]) -> Id? {
  claim (result is none) == ids.all_distinct(id => id)
  claim if result is some(id) { ids.count_of(id) > 1 }

  var seen = Set<Id>()
  for at, id in ids {
    invariant every other: Id { seen.has(other) == ids[..at].has(other) }
    invariant ids[..at].all_distinct(other => other)

    prove ids == ids[..at] + [id] + ids[at + 1..]
    if not seen.add(id) { return id }
  }

  none
}

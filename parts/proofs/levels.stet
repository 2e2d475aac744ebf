// Lemmas about the best results.

part of levels

// Merging the same finishes into the best levels leaves them as they are.
pub proof fn best_is_kept(best: [Level], again: [Level], saved: [Level], finishes: [Level]) {
  require are_best(best, saved + finishes), once.is_rising(best.map(level => level.id))
  require are_best(again, best + finishes), once.is_rising(again.map(level => level.id))
  claim identical(again, best)

  prove every finish in best + finishes {
    any level in best { covers(level, finish) }
  }

  once.same_entries_are_equal(again, best)
}

pub proof fn same_counts_are_equal(a: [Level], b: [Level]) {
  require a.is_sorted(), b.is_sorted()
  require every finish: Level { a.count_of(finish) == b.count_of(finish) }
  claim identical(a, b)

  permutation_sorted(a, b, (x, y) => x < y)
}

pub proof fn best_ignores_copies(best: [Level], finishes: [Level], others: [Level]) {
  require are_best(best, finishes)
  require every finish: Level { finishes.has(finish) == others.has(finish) }
  claim are_best(best, others)
}

// Lemmas about pooling two histories.

part of histories

pub proof fn pool_keeps_every_finish(a: History, b: History) {
  claim if pool(a, b) returns ab {
    every finish: Level {
      ab.all_finishes().has(finish)
        == (a.all_finishes().has(finish) or b.all_finishes().has(finish))
    }
  }
}

pub proof fn pool_is_symmetric(a: History, b: History) {
  claim if pool(a, b) returns ab {
    if pool(b, a) returns ba { identical(ab, ba) }
  }

  purchases.purchases_are_sortable(a.verified_purchases + b.verified_purchases)
  spending.spends_are_sortable(a.spends + b.spends)
  if pool(a, b) returns ab {
    if pool(b, a) returns ba { levels.same_counts_are_equal(ab.finishes, ba.finishes) }
  }

  sorting_hides_the_order(a.verified_purchases, b.verified_purchases)
  sorting_hides_the_order(a.check_ins, b.check_ins)
  sorting_hides_the_order(a.claims, b.claims)
  sorting_hides_the_order(a.spends, b.spends)
  sorting_hides_the_order(a.unlocks, b.unlocks)
  sorting_hides_the_order(a.uses, b.uses)
  sorting_hides_the_order(a.identified_finishes, b.identified_finishes)
}

proof fn sorting_hides_the_order<T: Copy + Ordered>(a: [T], b: [T]) {
  require once.are_sortable(a + b)
  claim if combine(a, b) returns ab {
    if combine(b, a) returns ba { identical(ab, ba) }
  }

  if combine(a, b) returns ab {
    if combine(b, a) returns ba {
      prove is_permutation(a + b, b + a)
      orders_part(a + b, b + a, (x, y) => x < y)
      prove is_permutation(ab, ba)
      permutation_sorted(ab, ba, (x, y) => x < y)
    }
  }
}

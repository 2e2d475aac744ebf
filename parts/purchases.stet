// Keeps what the player paid real money for.

part proofs/purchases

import ./adjustments { Adjustment, total }
import ./boosters { BoosterCount }
import ./errors { MergeError }
import ./once
import ./values { Coins, Id }

// A purchase that the server has verified with the store. One that isn't a pack of coins, such as
// an end to adverts, has 0 coins. Its copies have to agree on the product and the coins, but may
// differ in boosters.
pub data Purchase { transaction: Id, product: Id, coins: Coins, boosters: List<BoosterCount> = [] }

Purchase is Ordered

pub spec fn has_transaction(purchases: [Purchase], transaction: Id) -> Bool {
  purchases.any(purchase => purchase.transaction == transaction)
}

// Whether one of `purchases` is the same as `purchase`, apart from its boosters.
pub spec fn has_copy(purchases: [Purchase], purchase: Purchase) -> Bool {
  any other in purchases {
    other.transaction == purchase.transaction and agree(other, purchase)
  }
}

spec fn agree(a: Purchase, b: Purchase) -> Bool { a.product == b.product and a.coins == b.coins }

pub spec fn have_conflict(purchases: [Purchase]) -> Bool {
  any a in purchases {
    any b in purchases { a.transaction == b.transaction and not agree(a, b) }
  }
}

pub spec fn conflict_over(transaction: Id, purchases: [Purchase]) -> Bool {
  any a in purchases {
    any b in purchases {
      a.transaction == transaction and b.transaction == transaction and not agree(a, b)
    }
  }
}

pub spec fn are_kept(kept: [Purchase], purchases: [Purchase]) -> Bool {
  kept.all_distinct(purchase => purchase.transaction)
    and (every purchase in purchases { has_copy(kept, purchase) })
    and (every purchase in kept { has_copy(purchases, purchase) })
}

// Every transaction has one crediting line unless it was saved, and is kept as it was saved or
// credited.
pub spec fn are_credited_once(
  lines: [Adjustment],
  saved: [Purchase],
  verified: [Purchase],
  kept: [Purchase],
) -> Bool {
  (every purchase in kept {
    saved.has(purchase) or lines.has(:purchase_credited(purchase))
  })
    and every id: Id {
      lines.count(line => line is :purchase_credited(purchase) and purchase.transaction == id)
        == if has_transaction(verified, id) and not has_transaction(saved, id) { 1 } else { 0 }
    }
}

// A purchase is credited with the coins that were verified, and the most boosters of any copy.
pub spec fn are_credited_in_full(lines: [Adjustment], verified: [Purchase]) -> Bool {
  every line in lines {
    if line is :purchase_credited(purchase) {
      has_copy(verified, purchase) and has_most_boosters(purchase, verified)
    }
  }
}

spec fn has_most_boosters(purchase: Purchase, verified: [Purchase]) -> Bool {
  boosters.is_distinct(purchase.boosters)
    and (every entry in purchase.boosters {
      any other in verified {
        other.transaction == purchase.transaction and other.boosters.has(entry)
      }
    })
    and every other in verified {
      if other.transaction == purchase.transaction {
        boosters.covers(purchase.boosters, other.boosters)
      }
    }
}

// Returns every purchase in order of transaction, and a line for each in `verified`. A new one is
// credited and kept with the most boosters of any copy.
pub fn merge(saved: [Purchase], verified: [Purchase]) -> (List<Purchase>, List<Adjustment>) {
  claim fails == have_conflict(saved + verified)
  claim if fails error {
    error is :conflicting_purchase(id) and conflict_over(id, saved + verified)
  }

  claim if succeeds { are_kept(result.0, saved + verified) }
  claim if succeeds {
    once.is_rising(result.0.map(purchase => purchase.transaction))
  }

  claim if succeeds { are_credited_once(result.1, saved, verified, result.0) }
  claim if succeeds { are_credited_in_full(result.1, verified) }
  claim if succeeds {
    0 <= total(result.1) <= verified.sum(purchase => purchase.coins)
  }

  claim if succeeds {
    every line in result.1 { line is :purchase_credited(_) | :purchase_repeated(_) }
  }

  // Crediting both sides of a conflict would pay twice, and choosing one could lose what was
  // bought.
  if find_conflict(saved + verified) is some(id) { fail MergeError.conflicting_purchase(id) }

  carriers = verified
    .filter(purchase => not purchase.boosters.is_empty())
    .group_by(purchase => purchase.transaction)
  var kept = Map.of(saved, purchase => (purchase.transaction, purchase))
  var credited = List<Adjustment>(), repeated = List<Adjustment>()
  for at, purchase in verified {
    invariant every id: Id {
      kept.has(id) == (has_transaction(saved, id) or has_transaction(verified[..at], id))
    }

    invariant every id, done in kept {
      done.transaction == id and (saved.has(done) or credited.has(:purchase_credited(done)))
    }

    invariant every id: Id {
      credited.count(line => line is :purchase_credited(done) and done.transaction == id)
        == if kept.has(id) and not has_transaction(saved, id) { 1 } else { 0 }
    }

    invariant are_credited_in_full(credited, verified)
    invariant every line in credited { line is :purchase_credited(_) }
    invariant every line in repeated { line is :purchase_repeated(_) }
    invariant 0 <= total(credited) <= verified[..at].sum(done => done.coins)

    if kept.has(purchase.transaction) {
      repeated.push(:purchase_repeated(purchase))
    } else {
      copies = carriers.get(purchase.transaction) else []
      prove every other in copies {
        verified.has(other) and other.transaction == purchase.transaction
      }

      prove every other in verified {
        if other.transaction == purchase.transaction {
          other.boosters.is_empty() or copies.has(other)
        }
      }

      fullest = with_most_boosters(purchase, copies)
      prove has_most_boosters(fullest, verified)
      kept[purchase.transaction] = fullest
      credited.push(:purchase_credited(fullest))
    }
  }

  prove every _, done in kept { has_copy(saved + verified, done) }
  prove every purchase in saved + verified { kept.has(purchase.transaction) }
  prove every purchase in saved + verified { has_transaction(kept.values(), purchase.transaction) }
  (in_order(kept.values()), credited + repeated)
}

fn in_order(take purchases: List<Purchase>) -> List<Purchase> {
  proved require purchases.all_distinct(purchase => purchase.transaction)
  claim every purchase: Purchase { result.has(purchase) == (old purchases).has(purchase) }
  claim result.all_distinct(purchase => purchase.transaction)
  claim once.is_rising(result.map(purchase => purchase.transaction))

  purchases.sorted_by(purchase => purchase.transaction[..])
}

// Returns the lowest transaction id that's given with different products or coins, if there is one.
fn find_conflict(purchases: [Purchase]) -> Id? {
  claim (result is not none) == have_conflict(purchases)
  claim if result is some(id) { conflict_over(id, purchases) }

  terms = Map.of(purchases, purchase => (purchase.transaction, (purchase.product, purchase.coins)))
  purchases
    .filter(purchase => terms[purchase.transaction] != (purchase.product, purchase.coins))
    .map(purchase => purchase.transaction)
    .min()
}

fn with_most_boosters(purchase: Purchase, copies: [Purchase]) -> Purchase {
  proved require every other in copies { other.transaction == purchase.transaction }
  claim result.transaction == purchase.transaction and agree(result, purchase)
  claim has_most_boosters(result, copies)

  Purchase { ..purchase, boosters: boosters.most_of_each(copies.flat_map(other => other.boosters)) }
}

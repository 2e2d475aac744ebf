// Keeps what the player paid real money for.

import ./adjustments { Adjustment, total }
import ./boosters { BoosterCount }
import ./errors { MergeError }
import ./once
import ./values { Coins, Id }

// A purchase that the server has verified with the store. One that isn't a pack of coins, such as
// an end to adverts, has 0 coins. Its copies have to agree on the product and the coins, but may
// differ in boosters.
pub data Purchase { transaction: Id, product: Id, coins: Coins, boosters: List<BoosterCount> = [] }

Purchase is Ordered

pub spec fn have_conflict(purchases: [Purchase]) -> Bool {
  any a in purchases {
    any b in purchases { a.transaction == b.transaction and a != b }
  }
}

pub spec fn conflict_over(transaction: Id, purchases: [Purchase]) -> Bool {
  any a in purchases {
    any b in purchases {
      a.transaction == transaction and b.transaction == transaction and a != b
    }
  }
}

pub spec fn are_kept(kept: [Purchase], purchases: [Purchase]) -> Bool {
  kept.all_distinct(purchase => purchase.transaction)
    and every purchase: Purchase { kept.has(purchase) == purchases.has(purchase) }
}

pub spec fn are_credited_once(
  lines: [Adjustment],
  saved: [Purchase],
  verified: [Purchase],
) -> Bool {
  every purchase: Purchase {
    lines.count_of(:purchase_credited(purchase))
      == if verified.has(purchase) and not saved.has(purchase) { 1 } else { 0 }
  }
}

// Returns every purchase in order of transaction, and a line for each in `verified`. A new one is
// credited and kept with the most boosters of any copy.
pub fn merge(saved: [Purchase], verified: [Purchase]) -> (List<Purchase>, List<Adjustment>) {
  claim fails == have_conflict(saved + verified)
  claim if fails error {
    error is :conflicting_purchase(id) and conflict_over(id, saved + verified)
  }

  claim if succeeds { are_kept(result.0, saved + verified) }
  claim if succeeds {
    once.is_rising(result.0.map(purchase => purchase.transaction))
  }

  claim if succeeds { are_credited_once(result.1, saved, verified) }
  claim if succeeds {
    0 <= total(result.1) <= verified.sum(purchase => purchase.coins)
  }

  claim if succeeds {
    every line in result.1 { line is :purchase_credited(_) | :purchase_repeated(_) }
  }

  // Crediting both sides of a conflict would pay twice, and choosing one could lose what was
  // bought.
  if find_conflict(saved + verified) is some(id) { fail MergeError.conflicting_purchase(id) }

  carriers = verified
    .filter(purchase => not purchase.boosters.is_empty())
    .group_by(purchase => purchase.transaction)
  var kept = Map.of(saved, purchase => (purchase.transaction, purchase))
  var credited = List<Adjustment>(), repeated = List<Adjustment>()
  for purchase in verified {
    if kept.has(purchase.transaction) {
      repeated.push(:purchase_repeated(purchase))
    } else {
      fullest = with_most_boosters(purchase, carriers.get(purchase.transaction) else [])
      kept[purchase.transaction] = fullest
      credited.push(:purchase_credited(fullest))
    }
  }

  (kept.values().sorted(), credited + repeated)
}

// Returns the lowest transaction id that's given with different products or coins, if there is one.
fn find_conflict(purchases: [Purchase]) -> Id? {
  terms = Map.of(purchases, purchase => (purchase.transaction, (purchase.product, purchase.coins)))
  purchases
    .filter(purchase => terms[purchase.transaction] != (purchase.product, purchase.coins))
    .map(purchase => purchase.transaction)
    .min()
}

fn with_most_boosters(purchase: Purchase, copies: [Purchase]) -> Purchase {
  Purchase { ..purchase, boosters: boosters.most_of_each(copies.flat_map(other => other.boosters)) }
}

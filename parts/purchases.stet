// Keeps what the player paid real money for.

import ./adjustments { Adjustment, total }
import ./errors { MergeError }
import ./once
import ./values { Coins, Id }

// A purchase that the server has verified with the store. One that isn't a pack of coins, such as
// an end to adverts, has 0 coins.
pub data Purchase { transaction: Id, product: Id, coins: Coins }

Purchase is Ordered

pub spec fn have_conflict(purchases: [Purchase]) -> Bool {
  any a in purchases {
    any b in purchases { a.transaction == b.transaction and a != b }
  }
}

pub spec fn conflict_over(transaction: Id, purchases: [Purchase]) -> Bool {
  any a in purchases {
    any b in purchases {
      a.transaction == transaction and b.transaction == transaction and a != b
    }
  }
}

pub spec fn are_kept(kept: [Purchase], purchases: [Purchase]) -> Bool {
  kept.all_distinct(purchase => purchase.transaction)
    and every purchase: Purchase { kept.has(purchase) == purchases.has(purchase) }
}

pub spec fn are_credited_once(
  lines: [Adjustment],
  saved: [Purchase],
  verified: [Purchase],
) -> Bool {
  every purchase: Purchase {
    lines.count_of(:purchase_credited(purchase))
      == if verified.has(purchase) and not saved.has(purchase) { 1 } else { 0 }
  }
}

// Returns every purchase in order of transaction, and a line for each in `verified`.
pub fn merge(saved: [Purchase], verified: [Purchase]) -> (List<Purchase>, List<Adjustment>) {
  claim fails == have_conflict(saved + verified)
  claim if fails error {
    error is :conflicting_purchase(id) and conflict_over(id, saved + verified)
  }

  claim if succeeds { are_kept(result.0, saved + verified) }
  claim if succeeds {
    once.is_rising(result.0.map(purchase => purchase.transaction))
  }

  claim if succeeds { are_credited_once(result.1, saved, verified) }
  claim if succeeds {
    0 <= total(result.1) <= verified.sum(purchase => purchase.coins)
  }

  claim if succeeds {
    every line in result.1 { line is :purchase_credited(_) | :purchase_repeated(_) }
  }

  sifted = once.sift(saved, verified)

  // Crediting both sides of a conflict would pay twice, and choosing one could lose what was
  // bought.
  transactions = sifted.all.map(purchase => purchase.transaction)
  if once.find_repeat(transactions) is some(id) {
    proof repeat_is_conflict(id, sifted.all)
    fail MergeError.conflicting_purchase(id)
  }

  credited = sifted.fresh.map(purchase => Adjustment.purchase_credited(purchase))
  repeated = sifted.repeats.map(purchase => Adjustment.purchase_repeated(purchase))
  (sifted.all, credited + repeated)
}

proof fn repeat_is_conflict(transaction: Id, all: [Purchase]) {
  require once.is_rising(all)
  require all.map(purchase => purchase.transaction).count_of(transaction) > 1
  claim conflict_over(transaction, all)
}

// Keeps what the player paid real money for.

import ./adjustments { Adjustment }
import ./errors { MergeError }
import ./once
import ./values { Coins, Id }

// A purchase that the server has verified with the store. One that isn't a pack of coins, such as
// an end to adverts, has 0 coins.
pub data Purchase { transaction: Id, product: Id, coins: Coins }

Purchase is Ordered

// Returns every purchase in order of transaction, and a line for each in `verified`.
pub fn merge(saved: [Purchase], verified: [Purchase]) -> (List<Purchase>, List<Adjustment>) {
  sifted = once.sift(saved, verified)
  if find_conflict(sifted.all) is some(id) { fail MergeError.conflicting_purchase(id) }

  credited = sifted.fresh.map(purchase => Adjustment.purchase_credited(purchase))
  repeated = sifted.repeats.map(purchase => Adjustment.purchase_repeated(purchase))
  (sifted.all, credited + repeated)
}

// Crediting both sides of a conflict would pay twice, and choosing one could lose what was bought.
fn find_conflict(purchases: [Purchase]) -> Id? {
  var seen = Set<Id>()
  for purchase in purchases {
    if not seen.add(purchase.transaction) { return purchase.transaction }
  }

  none
}

// Keeps what the player paid real money for.

import ./adjustments { Adjustment }
import ./errors { MergeError }
import ./once
import ./values { Coins, Id }

// A purchase that the server has verified with the store. One that isn't a pack of coins, such as
// an end to adverts, has 0 coins.
pub data Purchase { transaction: Id, product: Id, coins: Coins }

Purchase is Ordered

// Returns every purchase in order of transaction, and a line for each in `verified`.
pub fn merge(saved: [Purchase], verified: [Purchase]) -> (List<Purchase>, List<Adjustment>) {
  sifted = once.sift(saved, verified)

  // Crediting both sides of a conflict would pay twice, and choosing one could lose what was
  // bought.
  transactions = sifted.all.map(purchase => purchase.transaction)
  if once.find_repeat(transactions) is some(id) { fail MergeError.conflicting_purchase(id) }

  credited = sifted.fresh.map(purchase => Adjustment.purchase_credited(purchase))
  repeated = sifted.repeats.map(purchase => Adjustment.purchase_repeated(purchase))
  (sifted.all, credited + repeated)
}

// Works out the balance from the lines of the explanation, so that no coin can move without one.

import ./adjustments { Adjustment }
import ./errors { MergeError }
import ./values { Coins }

pub fn settle(opening: Coins, lines: [Adjustment]) -> Coins {
  Coins.of(opening + lines.sum(line => i128(line.coins()))) else fail MergeError.too_many_coins
}

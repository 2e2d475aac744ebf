// Works out the balance from the lines of the explanation, so that no coin can move without one.

import ./adjustments { Adjustment }
import ./errors { MergeError }
import ./values { Coins }

// Returns the closing balance, and the line that forgives any shortfall. All the income counts
// before any is forgiven, since two offline clocks can't say what came first.
pub fn settle(opening: Coins, lines: [Adjustment]) -> (Coins, List<Adjustment>) {
  balance = opening + lines.sum(line => i128(line.coins()))
  size = Coins.of(balance.abs()) else fail MergeError.too_many_coins
  if balance < 0 { (0, [:overspending_forgiven(size)]) } else { (size, []) }
}

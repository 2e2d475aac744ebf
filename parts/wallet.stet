// Works out the balance from the lines of the explanation, so that no coin can move without one.

part proofs/wallet

import ./adjustments { Adjustment, total }
import ./errors { MergeError }
import ./values { Coins }

// Only the last line can forgive, and it forgives just enough to bring the balance up to zero.
pub spec fn is_forgiveness_exact(lines: [Adjustment], closing: Int) -> Bool {
  closing >= 0 and every at, line in lines {
    if line is :overspending_forgiven(coins) { at == lines.size - 1 and coins > 0 and closing == 0 }
  }
}

// Whether the balance after these lines, or the shortfall, fits in 64 bits.
pub spec fn fits(opening: Coins, lines: [Adjustment]) -> Bool {
  -Int.max_value() <= opening + total(lines) <= Int.max_value()
}

// Returns the closing balance, and the line that forgives any shortfall. All the income counts
// before any is forgiven, since two offline clocks can't say what came first.
pub fn settle(opening: Coins, lines: [Adjustment]) -> (Coins, List<Adjustment>) {
  spec net = opening + total(lines)

  claim if fits(opening, lines) { succeeds } else { fails MergeError.too_many_coins }

  claim if succeeds { result.0 == max(net, 0) }
  claim if succeeds {
    if net < 0 {
      result.1 is [:overspending_forgiven(coins)] and coins == -net
    } else {
      result.1.is_empty()
    }
  }

  balance = opening + lines.sum(line => i128(line.coins()))
  size = Coins.of(balance.abs()) else fail MergeError.too_many_coins
  if balance < 0 { (0, [:overspending_forgiven(size)]) } else { (size, []) }
}

// Pays the bonus for each finish, replays too, and never again for one that's sent again.

import ./adjustments { Adjustment, FinishBonus }
import ./levels { Level }
import ./once
import ./values { Coins }

// Returns the finishes that have been paid for, sorted, and a line for each that's paid now.
pub fn pay(saved: [Level], finishes: [Level], bonus: Coins) -> (List<Level>, List<Adjustment>) {
  // With no bonus nothing is paid, so there's nothing more for the save to remember.
  if bonus == 0 { return (saved.sorted(), []) }

  unpaid = once.surplus(finishes, saved)
  lines = unpaid.map(finish => Adjustment.finish_paid(FinishBonus { finish, coins: bonus }))
  ((saved + unpaid).sorted(), lines)
}

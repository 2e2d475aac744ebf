// Pays the bonus for each finish, replays too, and never again for one that's sent again.

import ./adjustments { Adjustment, FinishBonus, total }
import ./levels { Level }
import ./once
import ./values { Coins, Id }

// A finish with an id, which has to be unique over all the player's devices. Those with the same id
// and level are copies of one play, whatever their stars and scores.
pub data IdentifiedFinish { id: Id, level: Level }

IdentifiedFinish is Ordered

pub spec fn times_paid(finish: Level, lines: [Adjustment]) -> Int {
  lines.count(line => line is :finish_paid(paid) and paid.finish == finish)
}

// If there's a bonus, a finish has a paying line for each time that it was played beyond those that
// had been paid. The save gains an entry for each line.
pub spec fn are_paid_once(
  lines: [Adjustment],
  saved: [Level],
  finishes: [Level],
  kept: [Level],
  bonus: Coins,
) -> Bool {
  every finish: Level {
    times_paid(finish, lines) == kept.count_of(finish) - saved.count_of(finish)
      and kept.count_of(finish)
        == max(saved.count_of(finish), if bonus > 0 { finishes.count_of(finish) } else { 0 })
  }
}

pub spec fn are_paid_in_full(lines: [Adjustment], bonus: Coins) -> Bool {
  every line in lines {
    if line is :finish_paid(paid) { paid.coins == bonus }
  }
}

// Returns the finishes that have been paid for, sorted, and a line for each that's paid now.
pub fn pay(saved: [Level], finishes: [Level], bonus: Coins) -> (List<Level>, List<Adjustment>) {
  claim result.0.is_sorted()
  claim are_paid_once(result.1, saved, finishes, result.0, bonus)
  claim are_paid_in_full(result.1, bonus)
  claim 0 <= total(result.1) <= finishes.size * bonus
  claim every line in result.1 { line is :finish_paid(_) }

  // With no bonus nothing is paid, so there's nothing more for the save to remember.
  if bonus == 0 { return (saved.sorted(), []) }

  unpaid = once.surplus(finishes, saved)
  lines = unpaid.map(finish => Adjustment.finish_paid(FinishBonus { finish, coins: bonus }))
  prove total(lines) == lines.size * bonus
  ((saved + unpaid).sorted(), lines)
}

pub proof fn others_pay_no_finish(above: [Adjustment], own: [Adjustment], below: [Adjustment]) {
  require every line in above + below { line is not :finish_paid(_) }
  claim every finish: Level {
    times_paid(finish, above + own + below) == times_paid(finish, own)
  }
}

pub proof fn a_new_finish_is_paid(
  finish: Level,
  lines: [Adjustment],
  saved: [Level],
  finishes: [Level],
  kept: [Level],
  bonus: Coins,
) {
  require are_paid_once(lines, saved, finishes, kept, bonus), are_paid_in_full(lines, bonus)
  require bonus > 0, finishes.has(finish), not saved.has(finish)
  claim any line in lines {
    line is :finish_paid(paid) and paid.finish == finish and line.coins() == bonus
  }
}

pub proof fn known_finishes_are_not_paid(
  lines: [Adjustment],
  saved: [Level],
  finishes: [Level],
  kept: [Level],
  bonus: Coins,
) {
  require are_paid_once(lines, saved, finishes, kept, bonus)
  require every finish: Level { saved.count_of(finish) >= finishes.count_of(finish) }
  claim every line in lines { line is not :finish_paid(_) }

  each_line_is_counted(lines)
}

pub proof fn each_line_is_counted(lines: [Adjustment]) {
  claim every line in lines {
    if line is :finish_paid(paid) { times_paid(paid.finish, lines) > 0 }
  }
}

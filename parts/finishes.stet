// Pays the bonus for each finish, replays too, and never again for one that's sent again.
//
// A finish is *anonymous* if it has no id. A history lists those in `finishes`, the save keeps them
// in `paid_finishes`, and equal ones are told apart by counting. Otherwise it's *identified*. Those
// are in `identified_finishes`, and the save keeps their keys in `paid_plays`.

part proofs/finishes

import ./adjustments { Adjustment, FinishBonus, total }
import ./levels { Level }
import ./once
import ./values { Coins, Id }

// A finish with an id, which has to be unique over all the player's devices. Those with the same id
// and level are copies of one play, whatever their stars and scores.
pub data IdentifiedFinish { id: Id, level: Level }

// What tells one play from another: a finish's id, and the id of its level.
pub data PlayKey { id: Id, level: Id }

IdentifiedFinish is Ordered
PlayKey is Ordered

// How many of these lines pay for this finish, with no id.
pub spec fn times_anonymous_is_paid(finish: Level, lines: [Adjustment]) -> Int {
  lines.count(line => line is :finish_paid(paid) and paid.id is none and paid.finish == finish)
}

// If there's a bonus, a finish with no id has a paying line for each time that it was played beyond
// those that had been paid. The save gains an entry for each line.
pub spec fn are_anonymous_paid_once(
  lines: [Adjustment],
  saved: [Level],
  reported: [Level],
  kept: [Level],
  bonus: Coins,
) -> Bool {
  every finish: Level {
    times_anonymous_is_paid(finish, lines) == kept.count_of(finish) - saved.count_of(finish)
      and kept.count_of(finish)
        == max(saved.count_of(finish), if bonus > 0 { reported.count_of(finish) } else { 0 })
  }
}

pub spec fn is_copy_of(finish: IdentifiedFinish, play: PlayKey) -> Bool {
  finish.id == play.id and finish.level.id == play.level
}

pub spec fn pays_for(bonus: FinishBonus, play: PlayKey) -> Bool {
  bonus.id == play.id and bonus.finish.id == play.level
}

pub spec fn times_identified_is_paid(play: PlayKey, lines: [Adjustment]) -> Int {
  lines.count(line => line is :finish_paid(paid) and pays_for(paid, play))
}

// If there's a bonus, every play is kept, and has one paying line unless it was saved.
pub spec fn are_identified_paid_once(
  lines: [Adjustment],
  saved: [PlayKey],
  reported: [IdentifiedFinish],
  kept: [PlayKey],
  bonus: Coins,
) -> Bool {
  every play: PlayKey {
    kept.has(play)
        == (saved.has(play) or (bonus > 0 and reported.any(finish => is_copy_of(finish, play))))
      and times_identified_is_paid(play, lines)
        == if kept.has(play) and not saved.has(play) { 1 } else { 0 }
  }
}

// A play's line shows the copy with the most stars, and then the highest score.
pub spec fn are_best_copies_shown(lines: [Adjustment], reported: [IdentifiedFinish]) -> Bool {
  every line in lines {
    if line is :finish_paid(paid) and paid.id is some(id) {
      is_best_copy(id, paid.finish, reported)
    }
  }
}

spec fn is_best_copy(id: Id, best: Level, reported: [IdentifiedFinish]) -> Bool {
  (any other in reported { other.id == id and other.level == best }) and every other in reported {
    if other.id == id and other.level.id == best.id {
      other.level.stars < best.stars
        or (other.level.stars == best.stars and other.level.score <= best.score)
    }
  }
}

pub spec fn are_paid_in_full(lines: [Adjustment], bonus: Coins) -> Bool {
  every line in lines {
    if line is :finish_paid(paid) { paid.coins == bonus }
  }
}

// A line for each of these payments.
pub spec fn as_lines(payments: [FinishBonus]) -> [Adjustment] {
  payments.map(paid => Adjustment.finish_paid(paid))
}

// Returns the anonymous finishes that have been paid for, sorted, and the payments that are new.
pub fn pay_anonymous(
  saved: [Level],
  reported: [Level],
  bonus: Coins,
) -> (List<Level>, List<FinishBonus>) {
  claim result.0.is_sorted()
  claim are_anonymous_paid_once(as_lines(result.1), saved, reported, result.0, bonus)
  claim every paid in result.1 { paid.id is none and paid.coins == bonus }
  claim result.1.size <= reported.size

  // With no bonus nothing is paid, so there's nothing more for the save to remember.
  if bonus == 0 { return (saved.sorted(), []) }

  unpaid = once.surplus(reported, saved)
  payments = unpaid.map(finish => FinishBonus { finish, coins: bonus })
  prove every finish: Level {
    times_anonymous_is_paid(finish, as_lines(payments)) == unpaid.count_of(finish)
  }

  ((saved + unpaid).sorted(), payments)
}

// Returns the keys of the identified finishes that have been paid for, sorted, and the payments
// that are new.
pub fn pay_identified(
  saved: [PlayKey],
  reported: [IdentifiedFinish],
  bonus: Coins,
) -> (List<PlayKey>, List<FinishBonus>) {
  claim once.is_rising(result.0)
  claim are_identified_paid_once(as_lines(result.1), saved, reported, result.0, bonus)
  claim every paid in result.1 {
    paid.id is some(id) and is_best_copy(id, paid.finish, reported) and paid.coins == bonus
  }

  claim result.1.size <= reported.size

  if bonus == 0 { return (Set.of(saved).keys().sorted(), []) }

  (kept, unpaid) = sift_identified(saved, reported)
  payments = unpaid.map(finish => FinishBonus { finish: finish.level, coins: bonus, id: finish.id })
  (kept, payments)
}

// Returns every play, sorted, and the best copy of each that wasn't saved.
fn sift_identified(
  saved: [PlayKey],
  reported: [IdentifiedFinish],
) -> (List<PlayKey>, List<IdentifiedFinish>) {
  claim once.is_rising(result.0)
  claim every play: PlayKey {
    result.0.has(play) == (saved.has(play) or reported.any(finish => is_copy_of(finish, play)))
  }

  claim every play: PlayKey {
    result.1.count(finish => is_copy_of(finish, play))
      == if result.0.has(play) and not saved.has(play) { 1 } else { 0 }
  }

  claim every finish in result.1 { is_best_copy(finish.id, finish.level, reported) }
  claim result.1.size <= reported.size

  var seen = Set.of(saved), fresh = List<IdentifiedFinish>()

  // A play's best copy sorts last, and so is the one that's met first.
  copies = reported.sorted()
  for at, finish in reverse copies {
    invariant every play: PlayKey {
      seen.has(play) == (saved.has(play) or copies[at..].any(done => is_copy_of(done, play)))
    }

    invariant every play: PlayKey {
      fresh.count(done => is_copy_of(done, play))
        == if seen.has(play) and not saved.has(play) { 1 } else { 0 }
    }

    invariant every done in fresh { is_best_copy(done.id, done.level, copies) }
    invariant fresh.size <= copies.size - at

    if seen.add(PlayKey { id: finish.id, level: finish.level.id }) { fresh.push(finish) }
  }

  (seen.keys().sorted(), fresh)
}

// Returns a line for each payment of either kind, in order of level, stars and score.
pub fn list_payments(
  take anonymous: List<FinishBonus>,
  take identified: List<FinishBonus>,
) -> List<Adjustment> {
  spec both = old anonymous + old identified

  proved require every paid in anonymous { paid.id is none }
  proved require every paid in identified { paid.id is not none }
  claim every line in result { line is :finish_paid(paid) and both.has(paid) }
  claim every finish: Level {
    times_anonymous_is_paid(finish, result)
      == times_anonymous_is_paid(finish, as_lines(old anonymous))
  }

  claim every play: PlayKey {
    times_identified_is_paid(play, result)
      == times_identified_is_paid(play, as_lines(old identified))
  }

  claim every bonus: Coins {
    if both.all(paid => paid.coins == bonus) { total(result) == both.size * bonus }
  }

  var payments = anonymous + identified
  payments.sort_with((a, b) => a.finish < b.finish)
  payments.map(paid => Adjustment.finish_paid(paid))
}

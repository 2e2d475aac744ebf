// Pays the bonus for each finish, replays too, and never again for one that's sent again.
//
// A finish is *anonymous* if it has no id. A history lists those in `finishes`, the save keeps them
// in `paid_finishes`, and equal ones are told apart by counting. Otherwise it's *identified*. Those
// are in `identified_finishes`, and the save keeps their keys in `paid_plays`.

import ./adjustments { Adjustment, FinishBonus, total }
import ./levels { Level }
import ./once
import ./values { Coins, Id }

// A finish with an id, which has to be unique over all the player's devices. Those with the same id
// and level are copies of one play, whatever their stars and scores.
pub data IdentifiedFinish { id: Id, level: Level }

// What tells one play from another: a finish's id, and the id of its level.
pub data PlayKey { id: Id, level: Id }

IdentifiedFinish is Ordered
PlayKey is Ordered

// How many of these lines pay for this finish, with no id.
pub spec fn times_anonymous_is_paid(finish: Level, lines: [Adjustment]) -> Int {
  lines.count(line => line is :finish_paid(paid) and paid.id is none and paid.finish == finish)
}

// If there's a bonus, a finish with no id has a paying line for each time that it was played beyond
// those that had been paid. The save gains an entry for each line.
pub spec fn are_anonymous_paid_once(
  lines: [Adjustment],
  saved: [Level],
  finishes: [Level],
  kept: [Level],
  bonus: Coins,
) -> Bool {
  every finish: Level {
    times_anonymous_is_paid(finish, lines) == kept.count_of(finish) - saved.count_of(finish)
      and kept.count_of(finish)
        == max(saved.count_of(finish), if bonus > 0 { finishes.count_of(finish) } else { 0 })
  }
}

pub spec fn is_copy_of(finish: IdentifiedFinish, play: PlayKey) -> Bool {
  finish.id == play.id and finish.level.id == play.level
}

pub spec fn pays_for(bonus: FinishBonus, play: PlayKey) -> Bool {
  bonus.id == play.id and bonus.finish.id == play.level
}

pub spec fn times_identified_is_paid(play: PlayKey, lines: [Adjustment]) -> Int {
  lines.count(line => line is :finish_paid(paid) and pays_for(paid, play))
}

// If there's a bonus, every play is kept, and has one paying line unless it was saved.
pub spec fn are_identified_paid_once(
  lines: [Adjustment],
  saved: [PlayKey],
  reported: [IdentifiedFinish],
  kept: [PlayKey],
  bonus: Coins,
) -> Bool {
  every play: PlayKey {
    kept.has(play)
        == (saved.has(play) or (bonus > 0 and reported.any(finish => is_copy_of(finish, play))))
      and times_identified_is_paid(play, lines)
        == if kept.has(play) and not saved.has(play) { 1 } else { 0 }
  }
}

// A play's line shows the copy with the most stars, and then the highest score.
pub spec fn are_best_copies_shown(lines: [Adjustment], reported: [IdentifiedFinish]) -> Bool {
  every line in lines {
    if line is :finish_paid(paid) and paid.id is some(id) {
      is_best_copy(id, paid.finish, reported)
    }
  }
}

spec fn is_best_copy(id: Id, best: Level, reported: [IdentifiedFinish]) -> Bool {
  (any other in reported { other.id == id and other.level == best }) and every other in reported {
    if other.id == id and other.level.id == best.id {
      other.level.stars < best.stars
        or (other.level.stars == best.stars and other.level.score <= best.score)
    }
  }
}

pub spec fn are_paid_in_full(lines: [Adjustment], bonus: Coins) -> Bool {
  every line in lines {
    if line is :finish_paid(paid) { paid.coins == bonus }
  }
}

// Returns the finishes with no id and the plays that have been paid for, both sorted, and a line
// for each that's paid now, in order of level, stars and score.
pub fn pay(
  saved: [Level],
  finishes: [Level],
  saved_plays: [PlayKey],
  identified: [IdentifiedFinish],
  bonus: Coins,
) -> (List<Level>, List<PlayKey>, List<Adjustment>) {
  claim result.0.is_sorted() and once.is_rising(result.1)
  claim are_anonymous_paid_once(result.2, saved, finishes, result.0, bonus)
  claim are_identified_paid_once(result.2, saved_plays, identified, result.1, bonus)
  claim are_best_copies_shown(result.2, identified)
  claim are_paid_in_full(result.2, bonus)
  claim 0 <= total(result.2) <= (finishes.size + identified.size) * bonus
  claim every line in result.2 { line is :finish_paid(_) }

  // With no bonus nothing is paid, so there's nothing more for the save to remember.
  if bonus == 0 {
    return (saved.sorted(), Set.of(saved_plays).keys().sorted(), [])
  }

  unpaid = once.surplus(finishes, saved)
  (plays, fresh) = sift_identified(saved_plays, identified)
  anonymous = unpaid.map(finish => FinishBonus { finish, coins: bonus })
  named = fresh.map(play => FinishBonus { finish: play.level, coins: bonus, id: play.id })
  prove every finish: Level {
    anonymous.count(paid => paid.id is none and paid.finish == finish) == unpaid.count_of(finish)
      and named.count(paid => paid.id is none and paid.finish == finish) == 0
  }

  prove every play: PlayKey {
    anonymous.count(paid => pays_for(paid, play)) == 0
      and named.count(paid => pays_for(paid, play))
        == fresh.count(finish => is_copy_of(finish, play))
  }

  lines = in_order(anonymous + named)
  prove total(lines) == lines.size * bonus
  ((saved + unpaid).sorted(), plays, lines)
}

// Returns a line for each bonus, in order of level, stars and score.
fn in_order(take bonuses: List<FinishBonus>) -> List<Adjustment> {
  claim result.size == (old bonuses).size
  claim every line in result { line is :finish_paid(paid) and (old bonuses).has(paid) }
  claim every finish: Level {
    times_anonymous_is_paid(finish, result)
      == (old bonuses).count(paid => paid.id is none and paid.finish == finish)
  }

  claim every play: PlayKey {
    times_identified_is_paid(play, result) == (old bonuses).count(paid => pays_for(paid, play))
  }

  bonuses.sort_with((a, b) => a.finish < b.finish)
  bonuses.map(paid => Adjustment.finish_paid(paid))
}

// Returns every play, sorted, and the best copy of each that wasn't saved.
fn sift_identified(
  saved: [PlayKey],
  reported: [IdentifiedFinish],
) -> (List<PlayKey>, List<IdentifiedFinish>) {
  claim once.is_rising(result.0)
  claim every play: PlayKey {
    result.0.has(play) == (saved.has(play) or reported.any(finish => is_copy_of(finish, play)))
  }

  claim every play: PlayKey {
    result.1.count(finish => is_copy_of(finish, play))
      == if result.0.has(play) and not saved.has(play) { 1 } else { 0 }
  }

  claim every finish in result.1 { is_best_copy(finish.id, finish.level, reported) }
  claim result.1.size <= reported.size

  var seen = Set.of(saved), fresh = List<IdentifiedFinish>()

  // A play's best copy sorts last, and so is the one that's met first.
  copies = reported.sorted()
  for at, finish in reverse copies {
    invariant every play: PlayKey {
      seen.has(play) == (saved.has(play) or copies[at..].any(done => is_copy_of(done, play)))
    }

    invariant every play: PlayKey {
      fresh.count(done => is_copy_of(done, play))
        == if seen.has(play) and not saved.has(play) { 1 } else { 0 }
    }

    invariant every done in fresh { is_best_copy(done.id, done.level, copies) }
    invariant fresh.size <= copies.size - at

    if seen.add(PlayKey { id: finish.id, level: finish.level.id }) { fresh.push(finish) }
  }

  (seen.keys().sorted(), fresh)
}

pub proof fn others_pay_no_finish(above: [Adjustment], own: [Adjustment], below: [Adjustment]) {
  require every line in above + below { line is not :finish_paid(_) }
  claim every finish: Level {
    times_anonymous_is_paid(finish, above + own + below) == times_anonymous_is_paid(finish, own)
  }

  claim every play: PlayKey {
    times_identified_is_paid(play, above + own + below) == times_identified_is_paid(play, own)
  }
}

pub proof fn new_anonymous_is_paid(
  finish: Level,
  lines: [Adjustment],
  saved: [Level],
  finishes: [Level],
  kept: [Level],
  bonus: Coins,
) {
  require are_anonymous_paid_once(lines, saved, finishes, kept, bonus),
    are_paid_in_full(lines, bonus)
  require bonus > 0, finishes.has(finish), not saved.has(finish)
  claim any line in lines {
    line is :finish_paid(paid) and paid.finish == finish and line.coins() == bonus
  }
}

pub proof fn known_anonymous_are_not_paid(
  lines: [Adjustment],
  saved: [Level],
  finishes: [Level],
  kept: [Level],
  bonus: Coins,
) {
  require are_anonymous_paid_once(lines, saved, finishes, kept, bonus)
  require every finish: Level { saved.count_of(finish) >= finishes.count_of(finish) }
  claim every line in lines {
    if line is :finish_paid(paid) { paid.id is not none }
  }

  each_line_is_counted(lines)
}

pub proof fn known_identified_are_not_paid(
  lines: [Adjustment],
  saved: [PlayKey],
  reported: [IdentifiedFinish],
  kept: [PlayKey],
  bonus: Coins,
) {
  require are_identified_paid_once(lines, saved, reported, kept, bonus)
  require every finish in reported { saved.has(PlayKey { id: finish.id, level: finish.level.id }) }
  claim every line in lines {
    if line is :finish_paid(paid) { paid.id is none }
  }

  each_line_is_counted(lines)
}

pub proof fn each_line_is_counted(lines: [Adjustment]) {
  claim every line in lines {
    if line is :finish_paid(paid) {
      match paid.id {
        none => times_anonymous_is_paid(paid.finish, lines) > 0
        some(id) => times_identified_is_paid(PlayKey { id, level: paid.finish.id }, lines) > 0
      }
    }
  }
}

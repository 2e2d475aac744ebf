// Lemmas about the finish bonus.

part of finishes

pub proof fn others_pay_no_finish(above: [Adjustment], own: [Adjustment], below: [Adjustment]) {
  require every line in above + below { line is not :finish_paid(_) }
  claim every finish: Level {
    times_anonymous_is_paid(finish, above + own + below) == times_anonymous_is_paid(finish, own)
  }

  claim every play: PlayKey {
    times_identified_is_paid(play, above + own + below) == times_identified_is_paid(play, own)
  }
}

pub proof fn new_anonymous_is_paid(
  finish: Level,
  lines: [Adjustment],
  saved: [Level],
  reported: [Level],
  kept: [Level],
  bonus: Coins,
) {
  require are_anonymous_paid_once(lines, saved, reported, kept, bonus),
    are_paid_in_full(lines, bonus)
  require bonus > 0, reported.has(finish), not saved.has(finish)
  claim any line in lines {
    line is :finish_paid(paid) and paid.finish == finish and line.coins() == bonus
  }
}

pub proof fn known_anonymous_finishes_are_not_paid(
  lines: [Adjustment],
  saved: [Level],
  reported: [Level],
  kept: [Level],
  bonus: Coins,
) {
  require are_anonymous_paid_once(lines, saved, reported, kept, bonus)
  require every finish: Level { saved.count_of(finish) >= reported.count_of(finish) }
  claim every line in lines {
    if line is :finish_paid(paid) { paid.id is not none }
  }

  each_line_is_counted(lines)
}

pub proof fn known_identified_finishes_are_not_paid(
  lines: [Adjustment],
  saved: [PlayKey],
  reported: [IdentifiedFinish],
  kept: [PlayKey],
  bonus: Coins,
) {
  require are_identified_paid_once(lines, saved, reported, kept, bonus)
  require every finish in reported { saved.has(PlayKey { id: finish.id, level: finish.level.id }) }
  claim every line in lines {
    if line is :finish_paid(paid) { paid.id is none }
  }

  each_line_is_counted(lines)
}

pub proof fn each_line_is_counted(lines: [Adjustment]) {
  claim every line in lines {
    if line is :finish_paid(paid) {
      match paid.id {
        none => times_anonymous_is_paid(paid.finish, lines) > 0
        some(id) => times_identified_is_paid(PlayKey { id, level: paid.finish.id }, lines) > 0
      }
    }
  }
}

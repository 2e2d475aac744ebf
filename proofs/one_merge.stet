// What a player can rely on in one merge, stated of the two devices' own histories.

part of savemerge

// **Swapping.** The save and the explanation, or the refusal, are the same whichever device is
// first.
pub proof fn devices_can_be_swapped(shared: Save, phone: History, tablet: History, rules: Rules) {
  claim if merge(shared, phone, tablet, rules) returns merged {
    merge(shared, tablet, phone, rules) == merged
  }

  claim if merge(shared, phone, tablet, rules) fails error {
    merge(shared, tablet, phone, rules) fails error
  }

  pool_is_symmetric(phone, tablet)
}

// **Best results.** Each level has the best that was reached anywhere, by any copy of any finish.
pub proof fn best_results_are_kept(shared: Save, phone: History, tablet: History, rules: Rules) {
  claim if merge(shared, phone, tablet, rules) returns merged {
    levels.are_best(
      merged.save.levels,
      shared.levels + phone.all_finishes() + tablet.all_finishes(),
    )
  }

  if merge(shared, phone, tablet, rules) returns merged {
    pool_keeps_every_finish(phone, tablet)
    levels.best_ignores_copies(
      merged.save.levels,
      shared.levels + pool(phone, tablet).all_finishes(),
      shared.levels + phone.all_finishes() + tablet.all_finishes(),
    )
  }
}

// **Finishes with no id.** One that the save has never paid for earns the whole bonus, however
// poor it is.
pub proof fn new_anonymous_finishes_are_paid(
  shared: Save,
  phone: History,
  tablet: History,
  rules: Rules,
) {
  claim if merge(shared, phone, tablet, rules) returns merged {
    every finish in phone.finishes + tablet.finishes {
      if rules.finish_bonus > 0 and not shared.paid_finishes.has(finish) {
        any line in merged.adjustments {
          line is :finish_paid(paid)
            and paid.finish == finish
            and line.coins() == rules.finish_bonus
        }
      }
    }
  }

  if merge(shared, phone, tablet, rules) returns merged {
    spec played = pool(phone, tablet).finishes
    prove every finish in phone.finishes + tablet.finishes {
      if rules.finish_bonus > 0 and not shared.paid_finishes.has(finish) {
        any line in merged.adjustments {
          line is :finish_paid(paid)
            and paid.finish == finish
            and line.coins() == rules.finish_bonus
        }
      }
    } by {
      if rules.finish_bonus > 0 and not shared.paid_finishes.has(finish) {
        finishes.new_anonymous_is_paid(
          finish, merged.adjustments, shared.paid_finishes, played, merged.save.paid_finishes,
          rules.finish_bonus,
        )
      }
    }
  }
}

// **Finishes with an id.** One that the save hasn't paid for has one line, which pays the whole
// bonus, whatever it ties with and however many copies the devices send.
pub proof fn identified_finishes_are_paid_once(
  shared: Save,
  phone: History,
  tablet: History,
  rules: Rules,
) {
  claim if merge(shared, phone, tablet, rules) returns merged {
    every finish in phone.identified_finishes + tablet.identified_finishes {
      spec play = PlayKey { id: finish.id, level: finish.level.id }
      finishes.times_identified_is_paid(play, merged.adjustments)
        == if rules.finish_bonus > 0 and not shared.paid_plays.has(play) { 1 } else { 0 }
    }
  }

  claim if merge(shared, phone, tablet, rules) returns merged {
    every line in merged.adjustments {
      if line is :finish_paid(_) { line.coins() == rules.finish_bonus }
    }
  }
}

// **Traveling.** A check-in is kept even if the player then syncs where the date is a day behind.
pub proof fn flying_west_loses_no_day(shared: Save, phone: History, tablet: History, rules: Rules) {
  claim if merge(shared, phone, tablet, rules) returns merged {
    every day in phone.check_ins + tablet.check_ins {
      if day >= rules.calendar.earliest and rules.calendar.today >= day - 1 {
        merged.save.days.has(day)
      }
    }
  }
}

// What holds from one merge to the next, which is why a device can send its play again.

part of savemerge

// The arguments of one call of `merge`.
pub data Sync { shared: Save, first: History, second: History, rules: Rules }

fn Sync.run(self) -> Merged { merge(@shared, @first, @second, @rules) }

// Whether `later` remembers all that had been paid, charged and used in `earlier`.
spec fn remembers(later: Save, earlier: Save) -> Bool {
  (every purchase in earlier.purchases { purchases.has_copy(later.purchases, purchase) })
    and (every day in earlier.days { later.days.has(day) })
    and (every id in earlier.rewards { later.rewards.has(id) })
    and (every spend in earlier.spends { later.spends.has(spend) })
    and (every item in earlier.unlocks { later.unlocks.has(item) })
    and (every use in earlier.uses { later.uses.has(use) })
    and (every play in earlier.paid_plays { later.paid_plays.has(play) })
    and (every finish: Level {
      later.paid_finishes.count_of(finish) >= earlier.paid_finishes.count_of(finish)
    })
}

// **Nothing is forgotten.** A save remembers itself, so by this, every save after it does too.
pub proof fn merges_forget_nothing(earlier: Save, sync: Sync) {
  require remembers(sync.shared, earlier)
  claim if sync.run() returns merged { remembers(merged.save, earlier) }
}

// **Nothing counts twice.** No later merge pays or charges for what an earlier one did, whatever
// the devices send and however the rules have changed.
pub proof fn nothing_counts_twice(earlier: Sync, later: Sync) {
  claim if earlier.run() returns before {
    if later.run() returns after {
      if remembers(later.shared, before.save) {
        every line in before.adjustments {
          every other in after.adjustments { not count_the_same(line, other) }
        }
      }
    }
  }

  if earlier.run() returns before {
    only_what_is_new_counts(
      before,
      earlier.shared,
      pool(earlier.first, earlier.second),
      earlier.rules,
    )
  }

  if later.run() returns after {
    only_what_is_new_counts(after, later.shared, pool(later.first, later.second), later.rules)
    if earlier.run() returns before {
      if remembers(later.shared, before.save) {
        // This makes the proof quicker and steadier.
        what_is_remembered_is_not_new(before, after, earlier.shared, later.shared)
      }
    }
  }
}

proof fn what_is_remembered_is_not_new(before: Merged, after: Merged, earlier: Save, later: Save) {
  require every line in before.adjustments { counts_what_is_new(line, earlier, before.save) }
  require every line in after.adjustments { counts_what_is_new(line, later, after.save) }
  require remembers(later, before.save)
  claim every line in before.adjustments {
    every other in after.adjustments { not count_the_same(line, other) }
  }
}

// Whether both lines pay, charge or take a booster for the same thing, even by different amounts.
spec fn count_the_same(line: Adjustment, other: Adjustment) -> Bool {
  match (line, other) {
    (:purchase_credited(a), :purchase_credited(b)) => a.transaction == b.transaction
    (:finish_paid(a), :finish_paid(b)) =>
      a.id is not none and a.id == b.id and a.finish.id == b.finish.id
    (:check_in_paid(a), :check_in_paid(b)) => a.day == b.day
    (:reward_granted(a), :reward_granted(b)) => a.id == b.id
    (:spend_charged(a), :spend_charged(b)) => a.id == b.id and a.item == b.item
    (:unlock_charged(a), :unlock_charged(b)) => a.item == b.item
    (:use_counted(a), :use_counted(b)) => a == b
    else => false
  }
}

proof fn only_what_is_new_counts(merged: Merged, shared: Save, played: History, rules: Rules) {
  require merged.is_faithful(shared, played, rules), merged.is_stocked(shared, played, rules)
  claim every line in merged.adjustments { counts_what_is_new(line, shared, merged.save) }

  spec lines = merged.adjustments
  finishes.each_line_is_counted(lines)
  prove every line in lines { counts_what_is_new(line, shared, merged.save) } by {
    match line {
      :purchase_credited(purchase) => {
        prove lines.count(
          other => other is :purchase_credited(done) and done.transaction == purchase.transaction
        ) > 0
        prove purchases.has_transaction(merged.save.purchases, purchase.transaction)
      }
      :use_counted(_) => { prove lines.count_of(line) > 0 }
      :spend_charged(_) => { prove lines.count_of(line) > 0 }
      else => {}
    }
  }
}

spec fn counts_what_is_new(line: Adjustment, before: Save, after: Save) -> Bool {
  match line {
    :purchase_credited(purchase) => purchases.has_transaction(after.purchases, purchase.transaction)
      and not purchases.has_transaction(before.purchases, purchase.transaction)
    :finish_paid(bonus) => if bonus.id is some(id) {
      after.paid_plays.has(PlayKey { id, level: bonus.finish.id })
        and not before.paid_plays.has(PlayKey { id, level: bonus.finish.id })
    } else {
      true
    }
    :check_in_paid(bonus) => after.days.has(bonus.day) and not before.days.has(bonus.day)
    :reward_granted(reward) => after.rewards.has(reward.id) and not before.rewards.has(reward.id)
    :spend_charged(spend) =>
      after.spends.has(spend) and not spending.has_spend(before.spends, spend.id, spend.item)
    :unlock_charged(unlock) =>
      after.unlocks.has(unlock.item) and not before.unlocks.has(unlock.item)
    :use_counted(use) => after.uses.has(use) and not before.uses.has(use)
    else => true
  }
}

// **No finish with no id is paid twice.** Equal ones can only be told apart by counting. So two
// merges together never pay for one more often than one of their histories lists it.
pub proof fn no_anonymous_finish_is_paid_twice(earlier: Sync, later: Sync, finish: Level) {
  claim if earlier.run() returns before {
    if later.run() returns after {
      if remembers(later.shared, before.save) {
        finishes.times_anonymous_is_paid(finish, before.adjustments)
            + finishes.times_anonymous_is_paid(finish, after.adjustments)
          <= max(earlier.times_listed(finish), later.times_listed(finish))
      }
    }
  }
}

spec fn Sync.times_listed(self, finish: Level) -> Int {
  max(@first.finishes.count_of(finish), @second.finishes.count_of(finish))
}

// **Resending.** Play that's sent again, to any later save and under any rules, costs nothing. It
// can only bring a day's bonus or a reward, and by `nothing_counts_twice`, only for the first time.
// It can bring the finish bonus only if there was none when it was first sent.
pub proof fn resending_costs_nothing(sync: Sync, later: Save, later_rules: Rules) {
  claim if sync.run() returns merged {
    if merge(later, sync.first, sync.second, later_rules) returns again {
      if remembers(later, merged.save) {
        again.save.coins >= later.coins and every line in again.adjustments {
          (line.coins() == 0
              or line is :check_in_paid(_) | :reward_granted(_)
              or (line is :finish_paid(_) and sync.rules.finish_bonus == 0))
            and (line.count() == 0
              or (line is :booster_added(gain) and gain.source is :check_in(_) | :reward(_)))
        }
      }
    }
  }

  if sync.run() returns merged {
    if merge(later, sync.first, sync.second, later_rules) returns again {
      if remembers(later, merged.save) {
        spec played = pool(sync.first, sync.second)
        merged_play_is_known(merged, later, sync.shared, played, sync.rules)
        known_play_is_free(again, later, played, later_rules)
        if sync.rules.finish_bonus > 0 {
          finishes.known_anonymous_finishes_are_not_paid(
            again.adjustments, later.paid_finishes, played.finishes, again.save.paid_finishes,
            later_rules.finish_bonus,
          )
          finishes.known_identified_finishes_are_not_paid(
            again.adjustments, later.paid_plays, played.identified_finishes, again.save.paid_plays,
            later_rules.finish_bonus,
          )
        }
      }
    }
  }
}

// Whether the save has every purchase, spend, unlock and use in `played`.
spec fn knows(save: Save, played: History) -> Bool {
  (every purchase in played.verified_purchases {
    purchases.has_transaction(save.purchases, purchase.transaction)
  })
    and (every spend in played.spends { spending.has_spend(save.spends, spend.id, spend.item) })
    and (every unlock in played.unlocks { save.unlocks.has(unlock.item) })
    and (every use in played.uses { save.uses.has(use) })
}

proof fn merged_play_is_known(
  merged: Merged,
  later: Save,
  shared: Save,
  played: History,
  rules: Rules,
) {
  require merged.is_faithful(shared, played, rules), merged.is_stocked(shared, played, rules)
  require remembers(later, merged.save)
  claim knows(later, played)

  spending.merged_spends_are_known(
    merged.adjustments, shared.spends, played.spends, merged.save.spends,
  )
  prove every purchase in played.verified_purchases {
    purchases.has_copy(merged.save.purchases, purchase)
  }
}

proof fn known_play_is_free(merged: Merged, shared: Save, played: History, rules: Rules) {
  spec lines = merged.adjustments

  require merged.is_faithful(shared, played, rules), merged.is_stocked(shared, played, rules)
  require knows(shared, played)

  claim every line in lines {
    line.coins() == 0
      or line is :finish_paid(_)
        | :check_in_paid(_)
        | :reward_granted(_)
        | :overspending_forgiven(_)
  }

  claim every line in lines {
    line.count() == 0 or (line is :booster_added(gain) and gain.source is :check_in(_) | :reward(_))
  }

  // The prover can do without the first of these, but each kind of play needs the same argument.
  purchases.known_purchases_are_not_credited(
    lines, shared.purchases, played.verified_purchases, merged.save.purchases,
  )
  spending.known_spends_are_not_charged(lines, shared.spends, played.spends, merged.save.spends)
  stock.known_uses_are_not_counted(lines, shared.uses, played.uses, merged.save.uses)
  stock.overuse_needs_a_use(lines, shared.stock, merged.save.stock, rules.booster_prices)
  gains.each_gain_was_brought(lines, lines, rules.daily_boosters)
}

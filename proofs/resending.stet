// What holds from one merge to the next, which is why a server can retry and a device can resend.

part of savemerge

// The arguments of one call of `merge`.
pub data Sync { shared: Save, first: History, second: History, rules: Rules }

fn Sync.run(self) -> Merged { merge(@shared, @first, @second, @rules) }

// Whether `later` remembers all that had been paid and charged in `earlier`.
spec fn remembers(later: Save, earlier: Save) -> Bool {
  (every purchase in earlier.purchases { later.purchases.has(purchase) })
    and (every day in earlier.days { later.days.has(day) })
    and (every id in earlier.rewards { later.rewards.has(id) })
    and (every spend in earlier.spends { later.spends.has(spend) })
    and (every item in earlier.unlocks { later.unlocks.has(item) })
}

// **Nothing is forgotten.** A save remembers itself, so by this, every save after it does too.
pub proof fn merges_forget_nothing(earlier: Save, sync: Sync) {
  require remembers(sync.shared, earlier)
  claim if sync.run() returns merged { remembers(merged.save, earlier) }
}

// **Nothing counts twice.** No later merge pays or charges for what an earlier one did, whatever
// the devices send and however the rules have changed.
pub proof fn nothing_counts_twice(earlier: Sync, later: Sync) {
  claim if earlier.run() returns before {
    if later.run() returns after {
      if remembers(later.shared, before.save) {
        every line in before.adjustments {
          every other in after.adjustments { not count_the_same(line, other) }
        }
      }
    }
  }

  if earlier.run() returns before {
    only_what_is_new_counts(
      before,
      earlier.shared,
      pool(earlier.first, earlier.second),
      earlier.rules,
    )
  }

  if later.run() returns after {
    only_what_is_new_counts(after, later.shared, pool(later.first, later.second), later.rules)
  }
}

// Whether both lines pay or charge for the same thing, even by different amounts.
spec fn count_the_same(line: Adjustment, other: Adjustment) -> Bool {
  match (line, other) {
    (:purchase_credited(a), :purchase_credited(b)) => a.transaction == b.transaction
    (:check_in_paid(a), :check_in_paid(b)) => a.day == b.day
    (:reward_granted(a), :reward_granted(b)) => a.id == b.id
    (:spend_charged(a), :spend_charged(b)) => a.id == b.id and a.item == b.item
    (:unlock_charged(a), :unlock_charged(b)) => a.item == b.item
    else => false
  }
}

proof fn only_what_is_new_counts(merged: Merged, shared: Save, played: History, rules: Rules) {
  require merged.is_faithful(shared, played, rules)
  claim every line in merged.adjustments { counts_what_is_new(line, shared, merged.save) }

  spec lines = merged.adjustments
  prove every line in lines { counts_what_is_new(line, shared, merged.save) } by {
    match line {
      :purchase_credited(purchase) => {
        prove lines.count_of(line) > 0
        prove every saved in shared.purchases { merged.save.purchases.has(saved) }
      }
      :spend_charged(_) => { prove lines.count_of(line) > 0 }
      else => {}
    }
  }
}

spec fn counts_what_is_new(line: Adjustment, before: Save, after: Save) -> Bool {
  match line {
    :purchase_credited(purchase) => after.purchases.has(purchase)
      and every saved in before.purchases { saved.transaction != purchase.transaction }
    :check_in_paid(bonus) => after.days.has(bonus.day) and not before.days.has(bonus.day)
    :reward_granted(reward) => after.rewards.has(reward.id) and not before.rewards.has(reward.id)
    :spend_charged(spend) =>
      after.spends.has(spend) and not spending.has_spend(before.spends, spend.id, spend.item)
    :unlock_charged(unlock) =>
      after.unlocks.has(unlock.item) and not before.unlocks.has(unlock.item)
    else => true
  }
}

// **Resending.** Play that's sent again, to any later save and under any rules, costs nothing. It
// can only bring a day's bonus or a reward, and by `nothing_counts_twice`, only for the first time.
pub proof fn resending_costs_nothing(sync: Sync, later: Save, later_rules: Rules) {
  claim if sync.run() returns merged {
    if merge(later, sync.first, sync.second, later_rules) returns again {
      if remembers(later, merged.save) {
        again.save.coins >= later.coins and every line in again.adjustments {
          line.coins() == 0 or line is :check_in_paid(_) | :reward_granted(_)
        }
      }
    }
  }

  if sync.run() returns merged {
    if merge(later, sync.first, sync.second, later_rules) returns again {
      if remembers(later, merged.save) {
        spec played = pool(sync.first, sync.second)
        only_what_is_new_counts(again, later, played, later_rules)
        spending.merged_spends_are_known(
          merged.adjustments, sync.shared.spends, played.spends, merged.save.spends,
        )
        spending.known_spends_are_free(
          again.adjustments, later.spends, played.spends, again.save.spends,
        )
        prove every line in again.adjustments {
          line is not :purchase_credited(_) | :spend_charged(_) | :unlock_charged(_)
        }
      }
    }
  }
}

proof fn income_needs_no_forgiveness(lines: [Adjustment], opening: Coins, closing: Coins) {
  require every line in lines { line.coins() >= 0 }
  require closing == opening + total(lines), wallet.is_forgiveness_exact(lines, closing)
  claim closing >= opening and every line in lines { line is not :overspending_forgiven(_) }
}

// **Retrying.** Merging the same play into its own result, under the same rules, succeeds, gives
// the same save and moves no coin.
pub proof fn retrying_changes_nothing(sync: Sync) {
  claim if sync.run() returns merged {
    merge(merged.save, sync.first, sync.second, sync.rules) succeeds
  }

  claim if sync.run() returns merged {
    if merge(merged.save, sync.first, sync.second, sync.rules) returns again {
      again.save == merged.save and every line in again.adjustments { line.coins() == 0 }
    }
  }

  if sync.run() returns merged {
    spec played = pool(sync.first, sync.second)
    replay_is_not_ambiguous(merged, sync.shared, played, sync.rules)
    if reconcile(merged.save, played, sync.rules) returns unsettled {
      replay_adds_nothing(merged, unsettled, sync.shared, played, sync.rules)
      prove total(unsettled.adjustments) == 0
    }

    if merge(merged.save, sync.first, sync.second, sync.rules) returns again {
      replay_adds_nothing(merged, again, sync.shared, played, sync.rules)
      income_needs_no_forgiveness(again.adjustments, merged.save.coins, again.save.coins)
    }
  }
}

proof fn replay_is_not_ambiguous(merged: Merged, shared: Save, played: History, rules: Rules) {
  require not is_ambiguous(shared, played, rules), merged.is_faithful(shared, played, rules)
  claim not is_ambiguous(merged.save, played, rules)
}

proof fn replay_adds_nothing(
  merged: Merged,
  again: Merged,
  shared: Save,
  played: History,
  rules: Rules,
) {
  require merged.is_faithful(shared, played, rules), merged.save.is_tidy()
  require again.is_faithful(merged.save, played, rules), again.save.is_tidy()
  claim identical(Save { ..again.save, coins: merged.save.coins }, merged.save)
  claim every line in again.adjustments { line.coins() == 0 or line is :overspending_forgiven(_) }

  // Each list is sorted and has the same members as before, so it's the same list.
  spec a = merged.save
  spec b = again.save
  levels.best_is_kept(a.levels, b.levels, shared.levels, played.finishes)
  prove every purchase: Purchase { a.purchases.has(purchase) == b.purchases.has(purchase) }
  once.same_entries_are_equal(a.purchases, b.purchases)
  once.same_entries_are_equal(a.days, b.days)
  once.same_entries_are_equal(a.rewards, b.rewards)
  spending.merged_spends_are_known(merged.adjustments, shared.spends, played.spends, a.spends)
  spending.known_spends_are_free(again.adjustments, a.spends, played.spends, b.spends)
  once.same_entries_are_equal(a.spends, b.spends)
  once.same_entries_are_equal(a.unlocks, b.unlocks)
  only_what_is_new_counts(again, a, played, rules)
}

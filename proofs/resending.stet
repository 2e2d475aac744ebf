// What holds from one merge to the next, which is why a server can retry and a device can resend.

part of savemerge

// The arguments of one call of `merge`.
pub data Sync { shared: Save, first: History, second: History, rules: Rules }

fn Sync.run(self) -> Merged { merge(@shared, @first, @second, @rules) }

// Whether `later` remembers all that had been paid and charged in `earlier`.
spec fn remembers(later: Save, earlier: Save) -> Bool {
  (every purchase in earlier.purchases { later.purchases.has(purchase) })
    and (every day in earlier.days { later.days.has(day) })
    and (every id in earlier.rewards { later.rewards.has(id) })
    and (every spend in earlier.spends { later.spends.has(spend) })
    and (every item in earlier.unlocks { later.unlocks.has(item) })
}

// **Nothing is forgotten.** A save remembers itself, so by this, every save after it does too.
pub proof fn merges_forget_nothing(earlier: Save, sync: Sync) {
  require remembers(sync.shared, earlier)
  claim if sync.run() returns merged { remembers(merged.save, earlier) }
}

// **Nothing counts twice.** No later merge pays or charges for what an earlier one did, whatever
// the devices send and however the rules have changed.
pub proof fn nothing_counts_twice(earlier: Sync, later: Sync) {
  claim if earlier.run() returns before {
    if later.run() returns after {
      if remembers(later.shared, before.save) {
        every line in before.adjustments {
          every other in after.adjustments { not count_the_same(line, other) }
        }
      }
    }
  }

  if earlier.run() returns before {
    only_what_is_new_counts(
      before,
      earlier.shared,
      pool(earlier.first, earlier.second),
      earlier.rules,
    )
  }

  if later.run() returns after {
    only_what_is_new_counts(after, later.shared, pool(later.first, later.second), later.rules)
  }
}

// Whether both lines pay or charge for the same thing, even by different amounts.
spec fn count_the_same(line: Adjustment, other: Adjustment) -> Bool {
  match (line, other) {
    (:purchase_credited(a), :purchase_credited(b)) => a.transaction == b.transaction
    (:check_in_paid(a), :check_in_paid(b)) => a.day == b.day
    (:reward_granted(a), :reward_granted(b)) => a.id == b.id
    (:spend_charged(a), :spend_charged(b)) => a == b
    (:unlock_charged(a), :unlock_charged(b)) => a.item == b.item
    else => false
  }
}

proof fn only_what_is_new_counts(merged: Merged, shared: Save, played: History, rules: Rules) {
  require merged.is_faithful(shared, played, rules)
  claim every line in merged.adjustments { counts_what_is_new(line, shared, merged.save) }

  spec lines = merged.adjustments
  prove every line in lines { counts_what_is_new(line, shared, merged.save) } by {
    match line {
      :purchase_credited(purchase) => {
        prove lines.count_of(line) > 0
        prove merged.save.purchases.has(purchase) and not shared.purchases.has(purchase)
        prove every saved in shared.purchases { merged.save.purchases.has(saved) }
      }
      :check_in_paid(bonus) => {
        prove lines.count(other => other is :check_in_paid(paid) and paid.day == bonus.day) > 0
      }
      :reward_granted(reward) => {
        prove lines.count(other => other is :reward_granted(got) and got.id == reward.id) > 0
      }
      :spend_charged(_) => { prove lines.count_of(line) > 0 }
      :unlock_charged(unlock) => {
        prove lines.count(other => other is :unlock_charged(got) and got.item == unlock.item) > 0
      }
      else => {}
    }
  }
}

spec fn counts_what_is_new(line: Adjustment, before: Save, after: Save) -> Bool {
  match line {
    :purchase_credited(purchase) => after.purchases.has(purchase)
      and every saved in before.purchases { saved.transaction != purchase.transaction }
    :check_in_paid(bonus) => after.days.has(bonus.day) and not before.days.has(bonus.day)
    :reward_granted(reward) => after.rewards.has(reward.id) and not before.rewards.has(reward.id)
    :spend_charged(spend) => after.spends.has(spend) and not before.spends.has(spend)
    :unlock_charged(unlock) =>
      after.unlocks.has(unlock.item) and not before.unlocks.has(unlock.item)
    else => true
  }
}

// Why a server can retry a merge, even against a save that already has its result.

part of savemerge

// **Retrying.** Merging the same play into its own result, under the same rules, succeeds, gives
// the same save and moves no coin or booster.
pub proof fn retrying_changes_nothing(sync: Sync) {
  claim if sync.run() returns merged {
    merge(merged.save, sync.first, sync.second, sync.rules) succeeds
  }

  claim if sync.run() returns merged {
    if merge(merged.save, sync.first, sync.second, sync.rules) returns again {
      again.save == merged.save
        and every line in again.adjustments { line.coins() == 0 and line.count() == 0 }
    }
  }

  if sync.run() returns merged {
    spec played = pool(sync.first, sync.second)
    retry_is_not_ambiguous(merged, sync.shared, played, sync.rules)

    // Nor is it refused for its stock or its balance, since its lines move neither.
    if merge_progress(merged.save, played, sync.rules) returns progress {
      retry_adds_nothing(merged, progress, sync.shared, played, sync.rules)
      if list_booster_moves(progress.adjustments, merged.save, played, sync.rules) returns (
        uses,
        moves,
      ) {
        retry_moves_no_booster(
          moves, progress.adjustments, merged.save.uses, played.uses, uses, sync.rules,
        )
        stock.repeats_fit(merged.save.stock, moves, sync.rules.booster_prices)
        prove total(progress.adjustments) == 0
        if stock.settle(merged.save.stock, moves, sync.rules.booster_prices) returns (_, lines) {
          prove every line in lines { line is not :use_counted(_) }
          prove total(lines) == 0
        }
      }
    }

    if merge(merged.save, sync.first, sync.second, sync.rules) returns again {
      retry_adds_nothing(merged, again, sync.shared, played, sync.rules)
      retry_keeps_the_stock(again, merged.save, played, sync.rules)
      wallet.income_needs_no_forgiveness(again.adjustments, merged.save.coins, again.save.coins)
    }
  }
}

proof fn retry_is_not_ambiguous(merged: Merged, shared: Save, played: History, rules: Rules) {
  require not is_ambiguous(shared, played, rules), merged.is_faithful(shared, played, rules)
  require merged.save.is_tidy()
  claim not is_ambiguous(merged.save, played, rules)

  prove every purchase in merged.save.purchases { boosters.is_distinct(purchase.boosters) }
  prove every spend in merged.save.spends { boosters.is_distinct(spend.boosters) }
}

proof fn retry_adds_nothing(
  merged: Merged,
  again: Merged,
  shared: Save,
  played: History,
  rules: Rules,
) {
  require merged.is_faithful(shared, played, rules), merged.save.is_tidy()
  require again.is_faithful(merged.save, played, rules), again.save.is_tidy()
  claim identical(
    Save {
      ..again.save,
      coins: merged.save.coins,
      stock: merged.save.stock,
      uses: merged.save.uses,
    },
    merged.save,
  )
  claim every line in again.adjustments { not pays_or_charges(line) }

  // Each list is sorted and has the same members as before, so it's the same list.
  spec a = merged.save
  spec b = again.save
  levels.best_is_kept(a.levels, b.levels, shared.levels, played.all_finishes())
  levels.same_counts_are_equal(a.paid_finishes, b.paid_finishes)
  once.same_entries_are_equal(a.paid_plays, b.paid_plays)
  finishes.each_line_is_counted(again.adjustments)
  purchases.known_purchases_are_not_credited(
    again.adjustments, a.purchases, played.verified_purchases, b.purchases,
  )
  prove every purchase in b.purchases { a.purchases.has(purchase) }
  prove every purchase in a.purchases { purchases.has_copy(b.purchases, purchase) }
  prove every purchase in a.purchases { b.purchases.has(purchase) }
  once.same_entries_are_equal(a.purchases, b.purchases)
  once.same_entries_are_equal(a.days, b.days)
  streaks.known_days_are_not_paid(again.adjustments, a.days, b.days)
  once.same_entries_are_equal(a.rewards, b.rewards)
  rewards.known_rewards_are_not_granted(again.adjustments, a.rewards, b.rewards)
  spending.merged_spends_are_known(merged.adjustments, shared.spends, played.spends, a.spends)
  spending.known_spends_are_not_charged(again.adjustments, a.spends, played.spends, b.spends)
  once.same_entries_are_equal(a.spends, b.spends)
  once.same_entries_are_equal(a.unlocks, b.unlocks)
  spending.known_unlocks_are_not_charged(again.adjustments, a.unlocks, played.unlocks, b.unlocks)
}

spec fn pays_or_charges(line: Adjustment) -> Bool {
  line is :purchase_credited(_)
    | :finish_paid(_)
    | :check_in_paid(_)
    | :reward_granted(_)
    | :spend_charged(_)
    | :unlock_charged(_)
}

proof fn retry_moves_no_booster(
  moves: [Adjustment],
  lines: [Adjustment],
  saved: [BoosterUse],
  reported: [BoosterUse],
  kept: [BoosterUse],
  rules: Rules,
) {
  require gains.are_added_once(moves, lines, rules.daily_boosters),
    stock.are_counted_once(moves, saved, reported, kept)
  require every line in lines { not pays_or_charges(line) }
  require every use in reported { saved.has(use) }
  claim every line in moves { line is not :booster_added(_) | :use_counted(_) }

  gains.each_gain_was_brought(moves, lines, rules.daily_boosters)
  stock.known_uses_are_not_counted(moves, saved, reported, kept)
}

proof fn retry_keeps_the_stock(again: Merged, shared: Save, played: History, rules: Rules) {
  spec lines = again.adjustments

  require again.is_stocked(shared, played, rules), again.save.is_tidy(), shared.is_tidy()
  require every line in lines { not pays_or_charges(line) }
  require every use in played.uses { shared.uses.has(use) }

  claim identical(again.save.stock, shared.stock) and identical(again.save.uses, shared.uses)
  claim every line in lines {
    line.count() == 0 and (line.coins() == 0 or line is :overspending_forgiven(_))
  }

  retry_moves_no_booster(lines, lines, shared.uses, played.uses, again.save.uses, rules)
  stock.same_counts_are_equal(again.save.stock, shared.stock)
  once.same_entries_are_equal(again.save.uses, shared.uses)
}

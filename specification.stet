// The terms that the claims on `merge` use: first for what it returns, and then for when it's
// refused. These check the code, so don't merge one with the code that it looks like.

part of savemerge

// What every merge promises of the progress and its lines, given the play of both devices.
spec fn Merged.is_faithful(self, shared: Save, played: History, rules: Rules) -> Bool {
  levels.are_best(@save.levels, shared.levels + played.all_finishes())
    and finishes.are_anonymous_paid_once(
      @adjustments, shared.paid_finishes, played.finishes, @save.paid_finishes, rules.finish_bonus,
    )
    and finishes.are_identified_paid_once(
      @adjustments, shared.paid_plays, played.identified_finishes, @save.paid_plays,
      rules.finish_bonus,
    )
    and finishes.are_best_copies_shown(@adjustments, played.identified_finishes)
    and finishes.are_paid_in_full(@adjustments, rules.finish_bonus)
    and purchases.are_kept(@save.purchases, shared.purchases + played.verified_purchases)
    and purchases.are_credited_once(
      @adjustments, shared.purchases, played.verified_purchases, @save.purchases,
    )
    and purchases.are_credited_in_full(@adjustments, played.verified_purchases)
    and streaks.are_kept(@save.days, shared.days, played.check_ins, rules.calendar)
    and streaks.are_paid_once(@adjustments, shared.days, @save.days)
    and streaks.are_paid_in_full(@adjustments, rules.daily_bonus)
    and streaks.is_streak_of(@save.streak, @save.days, rules.calendar.today)
    and rewards.are_earned(
      @save.rewards, shared.rewards, played.claims, rules.rewards, @save.levels,
      @save.streak.longest,
    )
    and rewards.are_granted_once(@adjustments, shared.rewards, @save.rewards)
    and rewards.are_granted_as_offered(@adjustments, rules.rewards)
    and spending.are_charged_once(@adjustments, shared.spends, played.spends, @save.spends)
    and spending.are_charged_cheapest(@adjustments, played.spends)
    and spending.are_charged_with_most_boosters(@adjustments, played.spends)
    and spending.are_unlocked_once(@adjustments, shared.unlocks, played.unlocks, @save.unlocks)
    and spending.are_unlocked_cheapest(@adjustments, played.unlocks)
    and streaks.are_refusals_true(@adjustments, @save.days)
    and rewards.are_refusals_true(@adjustments, @save.rewards)
}

// What every merge promises of the boosters and their lines.
spec fn Merged.is_stocked(self, shared: Save, played: History, rules: Rules) -> Bool {
  gains.are_added_once(@adjustments, @adjustments, rules.daily_boosters)
    and stock.are_counted_once(@adjustments, shared.uses, played.uses, @save.uses)
    and stock.is_overuse_exact(@adjustments, @save.stock, rules.booster_prices)
    and stock.adds_up(@adjustments, shared.stock, @save.stock)
}

spec fn Merged.is_settled(self, shared: Save) -> Bool {
  @save.coins == shared.coins + total(@adjustments)
    and wallet.is_forgiveness_exact(@adjustments, @save.coins)
}

// Whether the line is about something other than boosters or forgiven coins.
spec fn is_progress(line: Adjustment) -> Bool {
  not stock.is_move(line) and not stock.is_overuse(line) and line is not :overspending_forgiven(_)
}

// Each list is in rising order, so nothing is in it twice but a finish that was paid twice.
spec fn Save.is_tidy(self) -> Bool {
  once.is_rising(@levels.map(level => level.id))
    and once.is_rising(@purchases.map(purchase => purchase.transaction))
    and once.is_rising(@days)
    and once.is_rising(@rewards)
    and once.is_rising(@spends)
    and once.is_rising(@unlocks)
    and stock.is_tidy(@stock)
    and once.is_rising(@uses)
    and @paid_finishes.is_sorted()
    and once.is_rising(@paid_plays)
}

spec fn is_ambiguous(shared: Save, played: History, rules: Rules) -> Bool {
  is_progress_ambiguous(shared, played, rules) or not are_boosters_distinct(shared, played, rules)
}

spec fn is_progress_ambiguous(shared: Save, played: History, rules: Rules) -> Bool {
  purchases.have_conflict(shared.purchases + played.verified_purchases)
    or not rules.rewards.all_distinct(reward => reward.id)
}

spec fn are_boosters_distinct(shared: Save, played: History, rules: Rules) -> Bool {
  boosters.is_distinct(shared.stock)
    and (every purchase in shared.purchases + played.verified_purchases {
      boosters.is_distinct(purchase.boosters)
    })
    and (every spend in shared.spends + played.spends { boosters.is_distinct(spend.boosters) })
    and (every reward in rules.rewards { boosters.is_distinct(reward.boosters) })
    and boosters.is_distinct(rules.daily_boosters)
    and rules.booster_prices.all_distinct(entry => entry.booster)
}

spec fn names_ambiguity(error: MergeError, shared: Save, played: History, rules: Rules) -> Bool {
  match error {
    :conflicting_purchase(id) =>
      purchases.conflict_over(id, shared.purchases + played.verified_purchases)
    :repeated_reward(id) => rules.rewards.count(reward => reward.id == id) > 1
    :repeated_booster(id) => is_named_twice(id, shared, played, rules)
    :too_many_coins | :too_many_boosters(_) | :overuse_too_costly(_) => false
  }
}

spec fn is_named_twice(id: Id, shared: Save, played: History, rules: Rules) -> Bool {
  boosters.names_twice(shared.stock, id)
    or (any purchase in shared.purchases + played.verified_purchases {
      boosters.names_twice(purchase.boosters, id)
    })
    or (any spend in shared.spends + played.spends { boosters.names_twice(spend.boosters, id) })
    or (any reward in rules.rewards { boosters.names_twice(reward.boosters, id) })
    or boosters.names_twice(rules.daily_boosters, id)
    or rules.booster_prices.count(entry => entry.booster == id) > 1
}

// Whether all that the player could gain, or all that they could be charged, is over 64 bits.
spec fn is_beyond_real_play(shared: Save, played: History, rules: Rules) -> Bool {
  shared.coins + most_income(played, rules) > Int.max_value()
    or most_charges(played) + most_overuse(played, rules) > Int.max_value()
}

spec fn most_income(played: History, rules: Rules) -> Int {
  played.verified_purchases.sum(purchase => purchase.coins)
    + (played.finishes.size + played.identified_finishes.size) * rules.finish_bonus
    + played.check_ins.size * rules.daily_bonus
    + rules.rewards.sum(reward => reward.coins)
}

spec fn most_charges(played: History) -> Int {
  played.spends.sum(spend => spend.price) + played.unlocks.sum(unlock => unlock.price)
}

spec fn most_overuse(played: History, rules: Rules) -> Int {
  played.uses.sum(use => stock.price_of(rules.booster_prices, use.booster))
}

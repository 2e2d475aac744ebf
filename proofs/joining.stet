// Why joining the lines of a merge's steps keeps what each step claimed of its own. The lemmas go
// in the order of the lines: progress, then boosters, then forgiven coins.

part of savemerge

// Each step of the progress has lines of its own kinds, so no other step changes what it counted.
proof fn joining_keeps_each_count(
  level_lines: [Adjustment],
  finish_lines: [Adjustment],
  purchase_lines: [Adjustment],
  day_lines: [Adjustment],
  streak_lines: [Adjustment],
  reward_lines: [Adjustment],
  spend_lines: [Adjustment],
  unlock_lines: [Adjustment],
  save: Save,
  shared: Save,
  played: History,
  rules: Rules,
) {
  spec before_purchases = level_lines + finish_lines
  spec before_rewards = before_purchases + purchase_lines + day_lines + streak_lines
  spec after_rewards = spend_lines + unlock_lines
  spec lines = before_rewards + reward_lines + spend_lines + unlock_lines

  require every line in level_lines { line is :level_finished(_) | :level_improved(_) }
  require every line in finish_lines { line is :finish_paid(_) }
  require every line in purchase_lines { line is :purchase_credited(_) | :purchase_repeated(_) }
  require every line in day_lines {
    line is :check_in_paid(_) | :check_in_repeated(_) | :check_in_refused(_)
  }

  require every line in streak_lines { line is :streak_rebuilt(_) }
  require every line in reward_lines {
    line is :reward_granted(_) | :reward_repeated(_) | :reward_unearned(_) | :reward_unknown(_)
  }

  require every line in spend_lines { line is :spend_charged(_) | :spend_repeated(_) }
  require every line in unlock_lines { line is :unlock_charged(_) | :unlock_repeated(_) }

  require finishes.are_anonymous_paid_once(
    finish_lines, shared.paid_finishes, played.finishes, save.paid_finishes, rules.finish_bonus,
  )
  require finishes.are_identified_paid_once(
    finish_lines, shared.paid_plays, played.identified_finishes, save.paid_plays,
    rules.finish_bonus,
  )
  require purchases.are_credited_once(
    purchase_lines, shared.purchases, played.verified_purchases, save.purchases,
  )
  require streaks.are_paid_once(day_lines, shared.days, save.days)
  require rewards.are_granted_once(reward_lines, shared.rewards, save.rewards)
  require spending.are_charged_once(spend_lines, shared.spends, played.spends, save.spends)
  require spending.are_unlocked_once(unlock_lines, shared.unlocks, played.unlocks, save.unlocks)

  claim finishes.are_anonymous_paid_once(
    lines, shared.paid_finishes, played.finishes, save.paid_finishes, rules.finish_bonus,
  )
  claim finishes.are_identified_paid_once(
    lines, shared.paid_plays, played.identified_finishes, save.paid_plays, rules.finish_bonus,
  )
  claim purchases.are_credited_once(
    lines, shared.purchases, played.verified_purchases, save.purchases,
  )
  claim streaks.are_paid_once(lines, shared.days, save.days)
  claim rewards.are_granted_once(lines, shared.rewards, save.rewards)
  claim spending.are_charged_once(lines, shared.spends, played.spends, save.spends)
  claim spending.are_unlocked_once(lines, shared.unlocks, played.unlocks, save.unlocks)
  claim total(lines)
    == total(finish_lines)
      + total(purchase_lines)
      + total(day_lines)
      + total(reward_lines)
      + total(spend_lines)
      + total(unlock_lines)

  finishes.others_pay_no_finish(
    level_lines,
    finish_lines,
    purchase_lines + day_lines + streak_lines + reward_lines + after_rewards,
  )
  purchases.others_credit_nothing(
    before_purchases,
    purchase_lines,
    day_lines + streak_lines + reward_lines + after_rewards,
    shared.purchases,
    played.verified_purchases,
    save.purchases,
  )
  streaks.others_pay_no_day(
    before_purchases + purchase_lines,
    day_lines,
    streak_lines + reward_lines + after_rewards,
    shared.days,
    save.days,
  )
  rewards.others_grant_nothing(
    before_rewards, reward_lines, after_rewards, shared.rewards, save.rewards,
  )
  spending.others_charge_no_spend(
    before_rewards + reward_lines,
    spend_lines,
    unlock_lines,
    shared.spends,
    played.spends,
    save.spends,
  )
  spending.others_charge_no_unlock(
    before_rewards + reward_lines + spend_lines,
    unlock_lines,
    [],
    shared.unlocks,
    played.unlocks,
    save.unlocks,
  )
  prove total(level_lines) == 0 and total(streak_lines) == 0
}

// The boosters' lines account for the stock, and leave the progress as it was.
proof fn booster_lines_can_follow(
  progress: Merged,
  uses: [BoosterUse],
  moves: [Adjustment],
  held: [BoosterCount],
  settled: [Adjustment],
  shared: Save,
  played: History,
  rules: Rules,
) {
  spec above = progress.adjustments
  spec lines = above + settled
  spec save = Save { ..progress.save, stock: held, uses }

  require progress.is_faithful(shared, played, rules)
  require every line in above { is_progress(line) }
  require every line in moves { stock.is_move(line) }
  require gains.are_added_once(moves, above, rules.daily_boosters)
  require stock.are_counted_once(moves, shared.uses, played.uses, uses)
  require is_permutation(settled.filter(line => not stock.is_overuse(line)), moves)
  require stock.adds_up(settled, shared.stock, held),
    stock.is_overuse_exact(settled, held, rules.booster_prices)

  claim every line in settled { stock.is_move(line) or stock.is_overuse(line) }
  claim stock.full_cost(settled, rules.booster_prices)
    == stock.full_cost(moves, rules.booster_prices)
  claim gains.are_added_once(lines, lines, rules.daily_boosters)
  claim stock.are_counted_once(lines, shared.uses, played.uses, uses)
  claim stock.is_overuse_exact(lines, held, rules.booster_prices)
  claim stock.adds_up(lines, shared.stock, held)
  claim every after: Merged {
    if identical(after.save, save) and identical(after.adjustments, lines) {
      after.is_faithful(shared, played, rules)
    }
  }

  spec kept = settled.filter(line => not stock.is_overuse(line))
  prove every line in settled { stock.is_move(line) or stock.is_overuse(line) }
  later_lines_keep_faith(progress, save, settled, shared, played, rules)
  prove stock.full_cost(settled, rules.booster_prices)
    == stock.full_cost(kept, rules.booster_prices)
  prove every gain: Gain {
    lines.count_of(:booster_added(gain)) == moves.count_of(:booster_added(gain))
  } by {
    prove above.count_of(:booster_added(gain)) == 0
  }

  prove every gain: Gain {
    settled.sum(line => gains.times_brought(gain, line, rules.daily_boosters)) == 0
  }

  prove every id: Id { total_of(id, above) == 0 }
  prove every id: Id {
    above.count(line => stock.is_overuse(line) and line.booster() == id) == 0
  }
}

// The line that forgives coins leaves the progress and the stock as they were.
proof fn forgiveness_can_follow(
  before: Merged,
  coins: Coins,
  forgiveness: [Adjustment],
  shared: Save,
  played: History,
  rules: Rules,
) {
  spec lines = before.adjustments + forgiveness
  spec save = Save { ..before.save, coins }

  require before.is_faithful(shared, played, rules), before.is_stocked(shared, played, rules)
  require forgiveness is [] | [:overspending_forgiven(_)]

  claim gains.are_added_once(lines, lines, rules.daily_boosters)
  claim stock.are_counted_once(lines, shared.uses, played.uses, before.save.uses)
  claim stock.is_overuse_exact(lines, before.save.stock, rules.booster_prices)
  claim stock.adds_up(lines, shared.stock, before.save.stock)
  claim every after: Merged {
    if identical(after.save, save) and identical(after.adjustments, lines) {
      after.is_faithful(shared, played, rules)
    }
  }

  later_lines_keep_faith(before, save, forgiveness, shared, played, rules)
}

// Both of those rely on this: what's claimed of the progress ignores lines of any other kind.
proof fn later_lines_keep_faith(
  before: Merged,
  save: Save,
  later: [Adjustment],
  shared: Save,
  played: History,
  rules: Rules,
) {
  require before.is_faithful(shared, played, rules)
  require identical(save, Save {
    ..before.save,
    coins: save.coins,
    stock: save.stock,
    uses: save.uses,
  })

  require every line in later { not is_progress(line) }
  claim every after: Merged {
    if identical(after.save, save) and identical(after.adjustments, before.adjustments + later) {
      after.is_faithful(shared, played, rules)
    }
  }

  spec lines = before.adjustments
  finishes.others_pay_no_finish([], lines, later)
  purchases.others_credit_nothing(
    [],
    lines,
    later,
    shared.purchases,
    played.verified_purchases,
    save.purchases,
  )

  // The prover can do without this one, but each part needs the same argument.
  streaks.others_pay_no_day([], lines, later, shared.days, save.days)
  rewards.others_grant_nothing([], lines, later, shared.rewards, save.rewards)
  spending.others_charge_no_spend([], lines, later, shared.spends, played.spends, save.spends)
  spending.others_charge_no_unlock([], lines, later, shared.unlocks, played.unlocks, save.unlocks)
}

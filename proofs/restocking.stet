// Why the lines that come after a merge's progress keep what was claimed of those before them.

part of savemerge

proof fn later_lines_keep_faith(
  before: Merged,
  save: Save,
  later: [Adjustment],
  shared: Save,
  played: History,
  rules: Rules,
) {
  require before.is_faithful(shared, played, rules)
  require identical(save, Save {
    ..before.save,
    coins: save.coins,
    stock: save.stock,
    uses: save.uses,
  })

  require every line in later { not is_progress(line) }
  claim every after: Merged {
    if identical(after.save, save) and identical(after.adjustments, before.adjustments + later) {
      after.is_faithful(shared, played, rules)
    }
  }

  spec lines = before.adjustments
  finishes.others_pay_no_finish([], lines, later)
  purchases.others_credit_nothing(
    [],
    lines,
    later,
    shared.purchases,
    played.verified_purchases,
    save.purchases,
  )

  // The prover can do without this one, but each part needs the same argument.
  streaks.others_pay_no_day([], lines, later, shared.days, save.days)
  rewards.others_grant_nothing([], lines, later, shared.rewards, save.rewards)
  spending.others_charge_no_spend([], lines, later, shared.spends, played.spends, save.spends)
  spending.others_charge_no_unlock([], lines, later, shared.unlocks, played.unlocks, save.unlocks)
}

proof fn settling_stocks_the_save(
  counted: Tally,
  held: [BoosterCount],
  settled: [Adjustment],
  shared: Save,
  played: History,
  rules: Rules,
) {
  spec above = counted.progress.adjustments
  spec lines = above + settled

  require counted.is_right(shared, played, rules)
  require is_permutation(settled.filter(line => not stock.is_overuse(line)), counted.moves)
  require stock.adds_up(settled, shared.stock, held),
    stock.is_overuse_exact(settled, held, rules.booster_prices)

  claim every line in settled { stock.is_move(line) or stock.is_overuse(line) }
  claim stock.full_cost(settled, rules.booster_prices)
    == stock.full_cost(counted.moves, rules.booster_prices)
  claim gains.are_added_once(lines, lines, rules.daily_boosters)
  claim stock.are_counted_once(lines, shared.uses, played.uses, counted.uses)
  claim stock.is_overuse_exact(lines, held, rules.booster_prices)
  claim stock.adds_up(lines, shared.stock, held)

  spec kept = settled.filter(line => not stock.is_overuse(line))
  prove every line in settled { stock.is_move(line) or stock.is_overuse(line) }
  prove stock.full_cost(settled, rules.booster_prices)
    == stock.full_cost(kept, rules.booster_prices)
  prove every gain: Gain {
    lines.count_of(:booster_added(gain)) == counted.moves.count_of(:booster_added(gain))
  } by {
    prove above.count_of(:booster_added(gain)) == 0
  }

  prove every gain: Gain {
    settled.sum(line => gains.times_brought(gain, line, rules.daily_boosters)) == 0
  }

  prove every id: Id { total_of(id, above) == 0 }
  prove every id: Id {
    above.count(line => stock.is_overuse(line) and line.booster() == id) == 0
  }
}

proof fn forgiveness_keeps_the_stock(
  before: Merged,
  forgiveness: [Adjustment],
  shared: Save,
  played: History,
  rules: Rules,
) {
  spec lines = before.adjustments + forgiveness

  require before.is_stocked(shared, played, rules)
  require forgiveness is [] | [:overspending_forgiven(_)]

  claim gains.are_added_once(lines, lines, rules.daily_boosters)
  claim stock.are_counted_once(lines, shared.uses, played.uses, before.save.uses)
  claim stock.is_overuse_exact(lines, before.save.stock, rules.booster_prices)
  claim stock.adds_up(lines, shared.stock, before.save.stock)
}

// Merges the puzzle progress that a player made offline on two devices into one save.

// The C++ interface relies on this, to report any panic as a bad argument.
must not panic

part types, specification
part proofs/joining, proofs/one_merge, proofs/resending

import ./parts/adjustments { Adjustment, total, total_of }
import ./parts/boosters { BoosterCount }
import ./parts/errors { MergeError }
import ./parts/faults
import ./parts/finishes { PlayKey }
import ./parts/gains { Gain }
import ./parts/histories { History, pool, pool_keeps_every_finish, pool_is_symmetric }
import ./parts/levels { Level }
import ./parts/once
import ./parts/purchases { Purchase }
import ./parts/rewards { Reward }
import ./parts/spending { Spend }
import ./parts/stock { BoosterPrice, BoosterUse }
import ./parts/streaks { Calendar, Streak }
import ./parts/values { Coins, Day, Id }
import ./parts/wallet

// Adds the play in two devices' histories to the last shared save.
export fn merge(shared: Save, first: History, second: History, rules: Rules) -> Merged
    fails MergeError {
  spec played = pool(first, second)

  claim if succeeds {
    result.is_faithful(shared, played, rules) and result.is_settled(shared)
  }

  claim if succeeds { result.is_stocked(shared, played, rules) }
  claim if succeeds { result.save.is_tidy() }

  // A merge is refused just when it has no right answer, and the reason that it gives is true.
  claim if is_ambiguous(shared, played, rules) {
    fails error and names_ambiguity(error, shared, played, rules)
  } else if not stock.fits(shared.stock, tally(shared, played, rules).moves, rules.booster_prices) {
    fails error
      and stock.names_misfit(
        error,
        shared.stock,
        tally(shared, played, rules).moves,
        rules.booster_prices,
      )
  } else if wallet.fits(shared.coins, restock(shared, played, rules).adjustments) {
    succeeds
  } else {
    fails MergeError.too_many_coins
  }

  // A real player's balance or amount of play never stops them from syncing.
  claim if fails MergeError.too_many_coins { is_beyond_real_play(shared, played, rules) }

  apply(shared, pool(first, second), rules)
}

fn apply(shared: Save, played: History, rules: Rules) -> Merged {
  claim if succeeds {
    result.is_faithful(shared, played, rules) and result.is_settled(shared)
  }

  claim if succeeds { result.is_stocked(shared, played, rules) }
  claim if succeeds { result.save.is_tidy() }
  claim if is_ambiguous(shared, played, rules) {
    fails error and names_ambiguity(error, shared, played, rules)
  } else if not stock.fits(shared.stock, tally(shared, played, rules).moves, rules.booster_prices) {
    fails error
      and stock.names_misfit(
        error,
        shared.stock,
        tally(shared, played, rules).moves,
        rules.booster_prices,
      )
  } else if wallet.fits(shared.coins, restock(shared, played, rules).adjustments) {
    succeeds
  } else {
    fails MergeError.too_many_coins
  }

  claim if fails MergeError.too_many_coins { is_beyond_real_play(shared, played, rules) }

  // The proof about retrying needs these, to talk about the lines of a merge that was refused.
  claim if not is_ambiguous(shared, played, rules) { tally(shared, played, rules) returns _ }
  claim if fails MergeError.too_many_coins { restock(shared, played, rules) returns _ }

  Merged { save, adjustments } = restock(shared, played, rules)
  (coins, forgiveness) = wallet.settle(shared.coins, adjustments)
  proof later_lines_keep_faith(
    Merged { save, adjustments },
    Save { ..save, coins },
    forgiveness,
    shared,
    played,
    rules,
  )
  proof forgiveness_keeps_the_stock(
    Merged { save, adjustments },
    forgiveness,
    shared,
    played,
    rules,
  )
  Merged { save: Save { ..save, coins }, adjustments: adjustments + forgiveness }
}

// Merges everything but the balance, which stays as it was until the lines are settled.
fn restock(shared: Save, played: History, rules: Rules) -> Merged {
  claim if is_ambiguous(shared, played, rules) {
    fails error and names_ambiguity(error, shared, played, rules)
  } else if not stock.fits(shared.stock, tally(shared, played, rules).moves, rules.booster_prices) {
    fails error
      and stock.names_misfit(
        error,
        shared.stock,
        tally(shared, played, rules).moves,
        rules.booster_prices,
      )
  } else {
    succeeds
  }

  claim if not is_ambiguous(shared, played, rules) { tally(shared, played, rules) returns _ }
  claim if succeeds {
    result.is_faithful(shared, played, rules) and result.save.is_tidy()
  }

  claim if succeeds { result.is_stocked(shared, played, rules) }
  claim if succeeds {
    every line in result.adjustments { line is not :overspending_forgiven(_) }
  }

  claim if succeeds {
    -most_charges(played) - most_overuse(played, rules)
      <= total(result.adjustments)
      <= most_income(played, rules)
  }

  Tally { progress, uses, moves } = tally(shared, played, rules)
  (held, booster_lines) = stock.settle(shared.stock, moves, rules.booster_prices)
  proof settling_stocks_the_save(
    Tally { progress, uses, moves },
    held,
    booster_lines,
    shared,
    played,
    rules,
  )
  proof later_lines_keep_faith(
    progress,
    Save { ..progress.save, stock: held, uses },
    booster_lines,
    shared,
    played,
    rules,
  )

  Merged { save, adjustments } = take progress
  Merged { save: Save { ..save, stock: held, uses }, adjustments: adjustments + booster_lines }
}

// The merged progress, every use, and the lines that gain or use a booster.
data Tally { progress: Merged, uses: List<BoosterUse>, moves: List<Adjustment> }

spec fn Tally.is_right(self, shared: Save, played: History, rules: Rules) -> Bool {
  gains.are_added_once(@moves, @progress.adjustments, rules.daily_boosters)
    and stock.are_counted_once(@moves, shared.uses, played.uses, @uses)
    and (every line in @moves { stock.is_move(line) })
    and (every line in @progress.adjustments { is_progress(line) })
}

spec fn is_progress(line: Adjustment) -> Bool {
  not stock.is_move(line) and not stock.is_overuse(line) and line is not :overspending_forgiven(_)
}

fn tally(shared: Save, played: History, rules: Rules) -> Tally {
  claim fails == is_ambiguous(shared, played, rules)
  claim if fails error { names_ambiguity(error, shared, played, rules) }
  claim if succeeds {
    result.progress.is_faithful(shared, played, rules) and result.progress.save.is_tidy()
  }

  claim if succeeds {
    result.is_right(shared, played, rules) and once.is_rising(result.uses)
  }

  claim if succeeds {
    -most_charges(played) <= total(result.progress.adjustments) <= most_income(played, rules)
  }

  claim if succeeds {
    stock.full_cost(result.moves, rules.booster_prices) <= most_overuse(played, rules)
  }

  progress = merge_progress(shared, played, rules)
  if find_repeated_booster(shared, played, rules) is some(id) {
    fail MergeError.repeated_booster(id)
  }

  gain_lines = gains.collect(progress.adjustments, rules.daily_boosters)
  (uses, use_lines) = stock.merge_uses(shared.uses, played.uses)
  Tally { progress, uses, moves: gain_lines + use_lines }
}

// Merges everything but the boosters and the balance, which are worked out from its lines.
fn merge_progress(shared: Save, played: History, rules: Rules) -> Merged {
  claim fails == is_progress_ambiguous(shared, played, rules)
  claim if fails error { names_ambiguity(error, shared, played, rules) }
  claim if succeeds {
    result.is_faithful(shared, played, rules) and result.save.is_tidy()
  }

  claim if succeeds {
    every line in result.adjustments { is_progress(line) }
  }

  claim if succeeds {
    -most_charges(played) <= total(result.adjustments) <= most_income(played, rules)
  }

  results = played.finishes + played.identified_finishes.map(finish => finish.level)
  (best, level_lines) = levels.merge(shared.levels, results)
  (paid_finishes, paid_plays, finish_lines) = finishes.pay(
    shared.paid_finishes, played.finishes, shared.paid_plays, played.identified_finishes,
    rules.finish_bonus,
  )
  (bought, purchase_lines) = purchases.merge(shared.purchases, played.verified_purchases)
  (days, day_lines) =
    streaks.merge_days(shared.days, played.check_ins, rules.calendar, rules.daily_bonus)
  (streak, streak_lines) = streaks.rebuild(shared.streak, days, rules.calendar.today)
  (granted, reward_lines) =
    rewards.merge(shared.rewards, played.claims, rules.rewards, best, streak.longest)
  (spends, spend_lines) = spending.merge_spends(shared.spends, played.spends)
  (unlocks, unlock_lines) = spending.merge_unlocks(shared.unlocks, played.unlocks)

  save = Save {
    coins: shared.coins,
    levels: best,
    purchases: bought,
    days,
    streak,
    rewards: granted,
    spends,
    unlocks,
    paid_finishes,
    paid_plays,
  }

  proof joining_keeps_each_count(
    level_lines, finish_lines, purchase_lines, day_lines, streak_lines, reward_lines, spend_lines,
    unlock_lines, save, shared, played, rules,
  )
  adjustments = level_lines
    + finish_lines
    + purchase_lines
    + day_lines
    + streak_lines
    + reward_lines
    + spend_lines
    + unlock_lines
  Merged { save, adjustments }
}

// Returns a booster that one list of counts or prices names twice, if there is one.
fn find_repeated_booster(shared: Save, played: History, rules: Rules) -> Id? {
  claim (result is none) == are_boosters_distinct(shared, played, rules)
  claim if result is some(id) { is_named_twice(id, shared, played, rules) }

  boosters.find_repeat(shared.stock)
    else boosters.find_repeat_in(shared.purchases, purchase => purchase.boosters)
    else boosters.find_repeat_in(shared.spends, spend => spend.boosters)
    else boosters.find_repeat_in(played.verified_purchases, purchase => purchase.boosters)
    else boosters.find_repeat_in(played.spends, spend => spend.boosters)
    else boosters.find_repeat_in(rules.rewards, reward => reward.boosters)
    else boosters.find_repeat(rules.daily_boosters)
    else once.find_repeat(rules.booster_prices.map(entry => entry.booster))
}

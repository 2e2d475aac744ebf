// Merges the puzzle progress that a player made offline on two devices into one save.

// The C++ interface relies on this, to report any panic as a bad argument.
must not panic

part types, specification
part proofs/joining, proofs/one_merge, proofs/resending, proofs/retrying

import ./parts/adjustments { Adjustment, total, total_of }
import ./parts/boosters { BoosterCount }
import ./parts/errors { MergeError }
import ./parts/faults
import ./parts/finishes { PlayKey }
import ./parts/gains { Gain }
import ./parts/histories { History, pool, pool_keeps_every_finish, pool_is_symmetric }
import ./parts/levels { Level }
import ./parts/once
import ./parts/purchases { Purchase }
import ./parts/rewards { Reward }
import ./parts/spending { Spend }
import ./parts/stock { BoosterPrice, BoosterUse }
import ./parts/streaks { Calendar, Streak }
import ./parts/values { Coins, Day, Id }
import ./parts/wallet

// Adds the play in two devices' histories to the last shared save.
export fn merge(shared: Save, first: History, second: History, rules: Rules) -> Merged
    fails MergeError {
  spec played = pool(first, second)

  claim if succeeds {
    result.is_faithful(shared, played, rules) and result.is_settled(shared)
  }

  claim if succeeds { result.is_stocked(shared, played, rules) }
  claim if succeeds { result.save.is_tidy() }

  // These lines decide whether the stock and the balance fit.
  spec progress_lines = merge_progress(shared, played, rules).adjustments
  spec moves = list_booster_moves(progress_lines, shared, played, rules).1
  spec booster_lines = stock.settle(shared.stock, moves, rules.booster_prices).1

  // A merge is refused just when it has no right answer, and the reason that it gives is true.
  claim if is_ambiguous(shared, played, rules) {
    fails error and names_ambiguity(error, shared, played, rules)
  } else if not stock.fits(shared.stock, moves, rules.booster_prices) {
    fails error and stock.names_misfit(error, shared.stock, moves, rules.booster_prices)
  } else if wallet.fits(shared.coins, progress_lines + booster_lines) {
    succeeds
  } else {
    fails MergeError.too_many_coins
  }

  // A real player's balance or amount of play never stops them from syncing.
  claim if fails MergeError.too_many_coins { is_beyond_real_play(shared, played, rules) }

  // The proof about retrying needs these, to talk about the lines of a merge that was refused.
  claim if not is_ambiguous(shared, played, rules) {
    merge_progress(shared, played, rules) returns _
      and list_booster_moves(progress_lines, shared, played, rules) returns _
  }

  claim if fails MergeError.too_many_coins {
    stock.settle(shared.stock, moves, rules.booster_prices) returns _
  }

  merge_pooled(shared, pool(first, second), rules)
}

// Merges the progress, and then works out the stock and the balance from the lines so far. It's
// given one history, which is how the proof about swapping knows that it can't favor either device.
fn merge_pooled(shared: Save, played: History, rules: Rules) -> Merged {
  progress = merge_progress(shared, played, rules)
  if find_repeated_booster(shared, played, rules) is some(id) {
    fail MergeError.repeated_booster(id)
  }

  (uses, moves) = list_booster_moves(progress.adjustments, shared, played, rules)
  (held, booster_lines) = stock.settle(shared.stock, moves, rules.booster_prices)
  proof booster_lines_can_follow(progress, uses, moves, held, booster_lines, shared, played, rules)
  stocked = Merged {
    save: Save { ..progress.save, stock: held, uses },
    adjustments: progress.adjustments + booster_lines,
  }

  (coins, forgiveness) = wallet.settle(shared.coins, stocked.adjustments)
  proof forgiveness_can_follow(stocked, coins, forgiveness, shared, played, rules)
  Merged { save: Save { ..stocked.save, coins }, adjustments: stocked.adjustments + forgiveness }
}

// Merges everything but the boosters and the balance, which are worked out from its lines.
fn merge_progress(shared: Save, played: History, rules: Rules) -> Merged {
  claim fails == is_progress_ambiguous(shared, played, rules)
  claim if fails error { names_ambiguity(error, shared, played, rules) }
  claim if succeeds {
    result.is_faithful(shared, played, rules) and result.save.is_tidy()
  }

  claim if succeeds {
    every line in result.adjustments { is_progress(line) }
  }

  claim if succeeds {
    -most_charges(played) <= total(result.adjustments) <= most_income(played, rules)
  }

  results = played.finishes + played.identified_finishes.map(finish => finish.level)
  (best, level_lines) = levels.merge(shared.levels, results)
  (paid_finishes, anonymous) =
    finishes.pay_anonymous(shared.paid_finishes, played.finishes, rules.finish_bonus)
  (paid_plays, identified) =
    finishes.pay_identified(shared.paid_plays, played.identified_finishes, rules.finish_bonus)
  finish_lines = finishes.list_payments(anonymous, identified)
  (bought, purchase_lines) = purchases.merge(shared.purchases, played.verified_purchases)
  (days, day_lines) =
    streaks.merge_days(shared.days, played.check_ins, rules.calendar, rules.daily_bonus)
  (streak, streak_lines) = streaks.rebuild(shared.streak, days, rules.calendar.today)
  (granted, reward_lines) =
    rewards.merge(shared.rewards, played.claims, rules.rewards, best, streak.longest)
  (spends, spend_lines) = spending.merge_spends(shared.spends, played.spends)
  (unlocks, unlock_lines) = spending.merge_unlocks(shared.unlocks, played.unlocks)

  save = Save {
    coins: shared.coins,
    levels: best,
    purchases: bought,
    days,
    streak,
    rewards: granted,
    spends,
    unlocks,
    paid_finishes,
    paid_plays,
  }

  proof joining_keeps_each_count(
    level_lines, finish_lines, purchase_lines, day_lines, streak_lines, reward_lines, spend_lines,
    unlock_lines, save, shared, played, rules,
  )
  adjustments = level_lines
    + finish_lines
    + purchase_lines
    + day_lines
    + streak_lines
    + reward_lines
    + spend_lines
    + unlock_lines
  Merged { save, adjustments }
}

// Returns every use, and a line for each booster that `progress` brings or that was used.
fn list_booster_moves(
  progress: [Adjustment],
  shared: Save,
  played: History,
  rules: Rules,
) -> (List<BoosterUse>, List<Adjustment>) {
  claim once.is_rising(result.0)
  claim gains.are_added_once(result.1, progress, rules.daily_boosters)
  claim stock.are_counted_once(result.1, shared.uses, played.uses, result.0)
  claim stock.full_cost(result.1, rules.booster_prices) <= most_overuse(played, rules)
  claim every line in result.1 { stock.is_move(line) }

  gain_lines = gains.collect(progress, rules.daily_boosters)
  (uses, use_lines) = stock.merge_uses(shared.uses, played.uses)
  (uses, gain_lines + use_lines)
}

// Returns a booster that one list of counts or prices names twice, if there is one.
fn find_repeated_booster(shared: Save, played: History, rules: Rules) -> Id? {
  claim (result is none) == are_boosters_distinct(shared, played, rules)
  claim if result is some(id) { is_named_twice(id, shared, played, rules) }

  boosters.find_repeat(shared.stock)
    else boosters.find_repeat_in(shared.purchases, purchase => purchase.boosters)
    else boosters.find_repeat_in(shared.spends, spend => spend.boosters)
    else boosters.find_repeat_in(played.verified_purchases, purchase => purchase.boosters)
    else boosters.find_repeat_in(played.spends, spend => spend.boosters)
    else boosters.find_repeat_in(rules.rewards, reward => reward.boosters)
    else boosters.find_repeat(rules.daily_boosters)
    else once.find_repeat(rules.booster_prices.map(entry => entry.booster))
}

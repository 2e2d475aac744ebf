// Merges the puzzle progress that a player made offline on two devices into one save.

// The C++ interface relies on this, to report any panic as a bad argument.
must not panic

part proofs/resending, proofs/restocking

import ./parts/adjustments { Adjustment, total, total_of }
import ./parts/boosters { BoosterCount }
import ./parts/errors { MergeError }
import ./parts/faults
import ./parts/finishes { PlayKey }
import ./parts/gains { Gain }
import ./parts/histories { History, pool, pool_keeps_every_finish, pool_is_symmetric }
import ./parts/levels { Level }
import ./parts/once
import ./parts/purchases { Purchase }
import ./parts/rewards { Reward }
import ./parts/spending { Spend }
import ./parts/stock { BoosterPrice, BoosterUse }
import ./parts/streaks { Calendar, Streak }
import ./parts/values { Coins, Day, Id }
import ./parts/wallet

// A player's progress. A new player's is empty. A merge accepts its lists in any order, and returns
// them sorted. Only `paid_finishes` can have repeats.
pub data Save {
  coins: Coins = 0,
  levels: List<Level> = [],
  purchases: List<Purchase> = [],
  // Every day that the player has checked in on.
  days: List<Day> = [],
  // Each merge works this out again from `days`.
  streak: Streak = Streak {},
  // The one-time rewards that have been granted.
  rewards: List<Id> = [],
  // The spends that have been charged, so that a history that's sent again isn't charged again.
  spends: List<Spend> = [],
  // The items that were unlocked with coins.
  unlocks: List<Id> = [],
  // The boosters that the player holds. A merge leaves out those whose count is 0.
  stock: List<BoosterCount> = [],
  // The uses that have been counted, so that a history that's sent again isn't counted again.
  uses: List<BoosterUse> = [],
  // The finishes with no id that have earned a bonus, so that a history that's sent again isn't
  // paid again. A finish is listed once for each time that it was paid.
  paid_finishes: List<Level> = [],
  // Likewise for the finishes that have an id, each of which is paid once.
  paid_plays: List<PlayKey> = [],
}

// Each list is in rising order, so nothing is in it twice but a finish that was paid twice.
spec fn Save.is_tidy(self) -> Bool {
  once.is_rising(@levels.map(level => level.id))
    and once.is_rising(@purchases.map(purchase => purchase.transaction))
    and once.is_rising(@days)
    and once.is_rising(@rewards)
    and once.is_rising(@spends)
    and once.is_rising(@unlocks)
    and stock.is_tidy(@stock)
    and once.is_rising(@uses)
    and @paid_finishes.is_sorted()
    and once.is_rising(@paid_plays)
}

pub data Rules {
  calendar: Calendar,
  daily_bonus: Coins = 0,
  rewards: List<Reward> = [],
  // The boosters that come with each day's bonus.
  daily_boosters: List<BoosterCount> = [],
  // Overuse of a booster that isn't listed is forgiven.
  booster_prices: List<BoosterPrice> = [],
  // What each finish of a level earns, even if it's a replay.
  finish_bonus: Coins = 0,
}

pub data Merged { save: Save, adjustments: List<Adjustment> }

// Adds the play in two devices' histories to the last shared save.
export fn merge(shared: Save, first: History, second: History, rules: Rules) -> Merged
    fails MergeError {
  spec played = pool(first, second)

  claim if succeeds {
    result.is_faithful(shared, played, rules) and result.is_settled(shared)
  }

  claim if succeeds { result.is_stocked(shared, played, rules) }
  claim if succeeds { result.save.is_tidy() }

  // A merge is refused just when it has no right answer, and the reason that it gives is true.
  claim if is_ambiguous(shared, played, rules) {
    fails error and names_ambiguity(error, shared, played, rules)
  } else if not stock.fits(shared.stock, tally(shared, played, rules).moves, rules.booster_prices) {
    fails error
      and stock.names_misfit(
        error,
        shared.stock,
        tally(shared, played, rules).moves,
        rules.booster_prices,
      )
  } else if wallet.fits(shared.coins, restock(shared, played, rules).adjustments) {
    succeeds
  } else {
    fails MergeError.too_many_coins
  }

  // A real player's balance or amount of play never stops them from syncing.
  claim if fails MergeError.too_many_coins { is_beyond_real_play(shared, played, rules) }

  apply(shared, pool(first, second), rules)
}

spec fn is_ambiguous(shared: Save, played: History, rules: Rules) -> Bool {
  is_progress_ambiguous(shared, played, rules) or not are_boosters_distinct(shared, played, rules)
}

spec fn is_progress_ambiguous(shared: Save, played: History, rules: Rules) -> Bool {
  purchases.have_conflict(shared.purchases + played.verified_purchases)
    or not rules.rewards.all_distinct(reward => reward.id)
}

spec fn names_ambiguity(error: MergeError, shared: Save, played: History, rules: Rules) -> Bool {
  match error {
    :conflicting_purchase(id) =>
      purchases.conflict_over(id, shared.purchases + played.verified_purchases)
    :repeated_reward(id) => rules.rewards.count(reward => reward.id == id) > 1
    :repeated_booster(id) => is_named_twice(id, shared, played, rules)
    :too_many_coins | :too_many_boosters(_) | :overuse_too_costly(_) => false
  }
}

spec fn are_boosters_distinct(shared: Save, played: History, rules: Rules) -> Bool {
  boosters.is_distinct(shared.stock)
    and (every purchase in shared.purchases + played.verified_purchases {
      boosters.is_distinct(purchase.boosters)
    })
    and (every spend in shared.spends + played.spends { boosters.is_distinct(spend.boosters) })
    and (every reward in rules.rewards { boosters.is_distinct(reward.boosters) })
    and boosters.is_distinct(rules.daily_boosters)
    and rules.booster_prices.all_distinct(entry => entry.booster)
}

spec fn is_named_twice(id: Id, shared: Save, played: History, rules: Rules) -> Bool {
  boosters.names_twice(shared.stock, id)
    or (any purchase in shared.purchases + played.verified_purchases {
      boosters.names_twice(purchase.boosters, id)
    })
    or (any spend in shared.spends + played.spends { boosters.names_twice(spend.boosters, id) })
    or (any reward in rules.rewards { boosters.names_twice(reward.boosters, id) })
    or boosters.names_twice(rules.daily_boosters, id)
    or rules.booster_prices.count(entry => entry.booster == id) > 1
}

// Whether all that the player could gain, or all that they could be charged, is over 64 bits.
spec fn is_beyond_real_play(shared: Save, played: History, rules: Rules) -> Bool {
  shared.coins + most_income(played, rules) > Int.max_value()
    or most_charges(played) + most_overuse(played, rules) > Int.max_value()
}

spec fn most_income(played: History, rules: Rules) -> Int {
  played.verified_purchases.sum(purchase => purchase.coins)
    + (played.finishes.size + played.identified_finishes.size) * rules.finish_bonus
    + played.check_ins.size * rules.daily_bonus
    + rules.rewards.sum(reward => reward.coins)
}

spec fn most_charges(played: History) -> Int {
  played.spends.sum(spend => spend.price) + played.unlocks.sum(unlock => unlock.price)
}

spec fn most_overuse(played: History, rules: Rules) -> Int {
  played.uses.sum(use => stock.price_of(rules.booster_prices, use.booster))
}

// What every merge promises of the progress and its lines, given the play of both devices.
spec fn Merged.is_faithful(self, shared: Save, played: History, rules: Rules) -> Bool {
  levels.are_best(@save.levels, shared.levels + played.all_finishes())
    and finishes.are_paid_once(
      @adjustments, shared.paid_finishes, played.finishes, @save.paid_finishes, rules.finish_bonus,
    )
    and finishes.are_plays_paid_once(
      @adjustments, shared.paid_plays, played.identified_finishes, @save.paid_plays,
      rules.finish_bonus,
    )
    and finishes.are_best_copies_shown(@adjustments, played.identified_finishes)
    and finishes.are_paid_in_full(@adjustments, rules.finish_bonus)
    and purchases.are_kept(@save.purchases, shared.purchases + played.verified_purchases)
    and purchases.are_credited_once(
      @adjustments, shared.purchases, played.verified_purchases, @save.purchases,
    )
    and purchases.are_credited_in_full(@adjustments, played.verified_purchases)
    and streaks.are_kept(@save.days, shared.days, played.check_ins, rules.calendar)
    and streaks.are_paid_once(@adjustments, shared.days, @save.days)
    and streaks.are_paid_in_full(@adjustments, rules.daily_bonus)
    and streaks.is_streak_of(@save.streak, @save.days, rules.calendar.today)
    and rewards.are_earned(
      @save.rewards, shared.rewards, played.claims, rules.rewards, @save.levels,
      @save.streak.longest,
    )
    and rewards.are_granted_once(@adjustments, shared.rewards, @save.rewards)
    and rewards.are_granted_as_offered(@adjustments, rules.rewards)
    and spending.are_charged_once(@adjustments, shared.spends, played.spends, @save.spends)
    and spending.are_charged_cheapest(@adjustments, played.spends)
    and spending.are_charged_with_most_boosters(@adjustments, played.spends)
    and spending.are_unlocked_once(@adjustments, shared.unlocks, played.unlocks, @save.unlocks)
    and spending.are_unlocked_cheapest(@adjustments, played.unlocks)
    and streaks.are_refusals_true(@adjustments, @save.days)
    and rewards.are_refusals_true(@adjustments, @save.rewards)
}

// What every merge promises of the boosters and their lines.
spec fn Merged.is_stocked(self, shared: Save, played: History, rules: Rules) -> Bool {
  gains.are_added_once(@adjustments, @adjustments, rules.daily_boosters)
    and stock.are_counted_once(@adjustments, shared.uses, played.uses, @save.uses)
    and stock.is_overuse_exact(@adjustments, @save.stock, rules.booster_prices)
    and stock.adds_up(@adjustments, shared.stock, @save.stock)
}

spec fn Merged.is_settled(self, shared: Save) -> Bool {
  @save.coins == shared.coins + total(@adjustments)
    and wallet.is_forgiveness_exact(@adjustments, @save.coins)
}

// **Swapping.** The save and the explanation, or the refusal, are the same whichever device is
// first.
pub proof fn devices_can_be_swapped(shared: Save, phone: History, tablet: History, rules: Rules) {
  claim if merge(shared, phone, tablet, rules) returns merged {
    merge(shared, tablet, phone, rules) == merged
  }

  claim if merge(shared, phone, tablet, rules) fails error {
    merge(shared, tablet, phone, rules) fails error
  }

  pool_is_symmetric(phone, tablet)
}

// **Replays.** A finish with no id that the save has never paid for earns the whole bonus, however
// poor it is. Each level still has the best that was reached anywhere, by any copy of any finish.
pub proof fn replays_are_paid(shared: Save, phone: History, tablet: History, rules: Rules) {
  claim if merge(shared, phone, tablet, rules) returns merged {
    every finish in phone.finishes + tablet.finishes {
      if rules.finish_bonus > 0 and not shared.paid_finishes.has(finish) {
        any line in merged.adjustments {
          line is :finish_paid(paid)
            and paid.finish == finish
            and line.coins() == rules.finish_bonus
        }
      }
    }
  }

  claim if merge(shared, phone, tablet, rules) returns merged {
    levels.are_best(
      merged.save.levels,
      shared.levels + phone.all_finishes() + tablet.all_finishes(),
    )
  }

  if merge(shared, phone, tablet, rules) returns merged {
    spec played = pool(phone, tablet).finishes
    pool_keeps_every_finish(phone, tablet)
    levels.best_ignores_copies(
      merged.save.levels,
      shared.levels + pool(phone, tablet).all_finishes(),
      shared.levels + phone.all_finishes() + tablet.all_finishes(),
    )
    prove every finish in phone.finishes + tablet.finishes {
      if rules.finish_bonus > 0 and not shared.paid_finishes.has(finish) {
        any line in merged.adjustments {
          line is :finish_paid(paid)
            and paid.finish == finish
            and line.coins() == rules.finish_bonus
        }
      }
    } by {
      if rules.finish_bonus > 0 and not shared.paid_finishes.has(finish) {
        finishes.a_new_finish_is_paid(
          finish, merged.adjustments, shared.paid_finishes, played, merged.save.paid_finishes,
          rules.finish_bonus,
        )
      }
    }
  }
}

// **Ties.** A finish with an id that the save hasn't paid for has one line, which pays the whole
// bonus, whatever it ties with and however many copies the devices send.
pub proof fn plays_are_paid_once(shared: Save, phone: History, tablet: History, rules: Rules) {
  claim if merge(shared, phone, tablet, rules) returns merged {
    every finish in phone.identified_finishes + tablet.identified_finishes {
      spec play = PlayKey { id: finish.id, level: finish.level.id }
      finishes.times_play_is_paid(play, merged.adjustments)
        == if rules.finish_bonus > 0 and not shared.paid_plays.has(play) { 1 } else { 0 }
    }
  }

  claim if merge(shared, phone, tablet, rules) returns merged {
    every line in merged.adjustments {
      if line is :finish_paid(_) { line.coins() == rules.finish_bonus }
    }
  }
}

// **Traveling.** A check-in is kept even if the player then syncs where the date is a day behind.
pub proof fn flying_west_loses_no_day(shared: Save, phone: History, tablet: History, rules: Rules) {
  claim if merge(shared, phone, tablet, rules) returns merged {
    every day in phone.check_ins + tablet.check_ins {
      if day >= rules.calendar.earliest and rules.calendar.today >= day - 1 {
        merged.save.days.has(day)
      }
    }
  }
}

fn apply(shared: Save, played: History, rules: Rules) -> Merged {
  claim if succeeds {
    result.is_faithful(shared, played, rules) and result.is_settled(shared)
  }

  claim if succeeds { result.is_stocked(shared, played, rules) }
  claim if succeeds { result.save.is_tidy() }
  claim if is_ambiguous(shared, played, rules) {
    fails error and names_ambiguity(error, shared, played, rules)
  } else if not stock.fits(shared.stock, tally(shared, played, rules).moves, rules.booster_prices) {
    fails error
      and stock.names_misfit(
        error,
        shared.stock,
        tally(shared, played, rules).moves,
        rules.booster_prices,
      )
  } else if wallet.fits(shared.coins, restock(shared, played, rules).adjustments) {
    succeeds
  } else {
    fails MergeError.too_many_coins
  }

  claim if fails MergeError.too_many_coins { is_beyond_real_play(shared, played, rules) }

  // The proof about retrying needs these, to talk about the lines of a merge that was refused.
  claim if not is_ambiguous(shared, played, rules) { tally(shared, played, rules) returns _ }
  claim if fails MergeError.too_many_coins { restock(shared, played, rules) returns _ }

  Merged { save, adjustments } = restock(shared, played, rules)
  (coins, forgiveness) = wallet.settle(shared.coins, adjustments)
  proof later_lines_keep_faith(
    Merged { save, adjustments },
    Save { ..save, coins },
    forgiveness,
    shared,
    played,
    rules,
  )
  proof forgiveness_keeps_the_stock(
    Merged { save, adjustments },
    forgiveness,
    shared,
    played,
    rules,
  )
  Merged { save: Save { ..save, coins }, adjustments: adjustments + forgiveness }
}

// Merges everything but the balance, which stays as it was until the lines are settled.
fn restock(shared: Save, played: History, rules: Rules) -> Merged {
  claim if is_ambiguous(shared, played, rules) {
    fails error and names_ambiguity(error, shared, played, rules)
  } else if not stock.fits(shared.stock, tally(shared, played, rules).moves, rules.booster_prices) {
    fails error
      and stock.names_misfit(
        error,
        shared.stock,
        tally(shared, played, rules).moves,
        rules.booster_prices,
      )
  } else {
    succeeds
  }

  claim if not is_ambiguous(shared, played, rules) { tally(shared, played, rules) returns _ }
  claim if succeeds {
    result.is_faithful(shared, played, rules) and result.save.is_tidy()
  }

  claim if succeeds { result.is_stocked(shared, played, rules) }
  claim if succeeds {
    every line in result.adjustments { line is not :overspending_forgiven(_) }
  }

  claim if succeeds {
    -most_charges(played) - most_overuse(played, rules)
      <= total(result.adjustments)
      <= most_income(played, rules)
  }

  Tally { progress, uses, moves } = tally(shared, played, rules)
  (held, booster_lines) = stock.settle(shared.stock, moves, rules.booster_prices)
  proof settling_stocks_the_save(
    Tally { progress, uses, moves },
    held,
    booster_lines,
    shared,
    played,
    rules,
  )
  proof later_lines_keep_faith(
    progress,
    Save { ..progress.save, stock: held, uses },
    booster_lines,
    shared,
    played,
    rules,
  )

  Merged { save, adjustments } = take progress
  Merged { save: Save { ..save, stock: held, uses }, adjustments: adjustments + booster_lines }
}

// The merged progress, every use, and the lines that gain or use a booster.
data Tally { progress: Merged, uses: List<BoosterUse>, moves: List<Adjustment> }

spec fn Tally.is_right(self, shared: Save, played: History, rules: Rules) -> Bool {
  gains.are_added_once(@moves, @progress.adjustments, rules.daily_boosters)
    and stock.are_counted_once(@moves, shared.uses, played.uses, @uses)
    and (every line in @moves { stock.is_move(line) })
    and (every line in @progress.adjustments { is_progress(line) })
}

spec fn is_progress(line: Adjustment) -> Bool {
  not stock.is_move(line) and not stock.is_overuse(line) and line is not :overspending_forgiven(_)
}

fn tally(shared: Save, played: History, rules: Rules) -> Tally {
  claim fails == is_ambiguous(shared, played, rules)
  claim if fails error { names_ambiguity(error, shared, played, rules) }
  claim if succeeds {
    result.progress.is_faithful(shared, played, rules) and result.progress.save.is_tidy()
  }

  claim if succeeds {
    result.is_right(shared, played, rules) and once.is_rising(result.uses)
  }

  claim if succeeds {
    -most_charges(played) <= total(result.progress.adjustments) <= most_income(played, rules)
  }

  claim if succeeds {
    stock.full_cost(result.moves, rules.booster_prices) <= most_overuse(played, rules)
  }

  progress = reconcile(shared, played, rules)
  if find_repeated_booster(shared, played, rules) is some(id) {
    fail MergeError.repeated_booster(id)
  }

  gain_lines = gains.collect(progress.adjustments, rules.daily_boosters)
  (uses, use_lines) = stock.merge_uses(shared.uses, played.uses)
  Tally { progress, uses, moves: gain_lines + use_lines }
}

// Merges everything but the boosters and the balance, which are worked out from its lines.
fn reconcile(shared: Save, played: History, rules: Rules) -> Merged {
  claim fails == is_progress_ambiguous(shared, played, rules)
  claim if fails error { names_ambiguity(error, shared, played, rules) }
  claim if succeeds {
    result.is_faithful(shared, played, rules) and result.save.is_tidy()
  }

  claim if succeeds {
    every line in result.adjustments { is_progress(line) }
  }

  claim if succeeds {
    -most_charges(played) <= total(result.adjustments) <= most_income(played, rules)
  }

  results = played.finishes + played.identified_finishes.map(finish => finish.level)
  (best, level_lines) = levels.merge(shared.levels, results)
  (paid_finishes, paid_plays, finish_lines) = finishes.pay(
    shared.paid_finishes, played.finishes, shared.paid_plays, played.identified_finishes,
    rules.finish_bonus,
  )
  (bought, purchase_lines) = purchases.merge(shared.purchases, played.verified_purchases)
  (days, day_lines) =
    streaks.merge_days(shared.days, played.check_ins, rules.calendar, rules.daily_bonus)
  (streak, streak_lines) = streaks.rebuild(shared.streak, days, rules.calendar.today)
  (granted, reward_lines) =
    rewards.merge(shared.rewards, played.claims, rules.rewards, best, streak.longest)
  (spends, spend_lines) = spending.merge_spends(shared.spends, played.spends)
  (unlocks, unlock_lines) = spending.merge_unlocks(shared.unlocks, played.unlocks)

  // Each part has lines of its own kinds, so joining them leaves what it counted unchanged.
  spec before_purchases = level_lines + finish_lines
  spec before_rewards = before_purchases + purchase_lines + day_lines + streak_lines
  spec after_rewards = spend_lines + unlock_lines
  proof finishes.others_pay_no_finish(
    level_lines,
    finish_lines,
    purchase_lines + day_lines + streak_lines + reward_lines + after_rewards,
  )
  proof purchases.others_credit_nothing(
    before_purchases,
    purchase_lines,
    day_lines + streak_lines + reward_lines + after_rewards,
    shared.purchases,
    played.verified_purchases,
    bought,
  )
  proof streaks.others_pay_no_day(
    before_purchases + purchase_lines,
    day_lines,
    streak_lines + reward_lines + after_rewards,
    shared.days,
    days,
  )
  proof rewards.others_grant_nothing(
    before_rewards, reward_lines, after_rewards, shared.rewards, granted,
  )
  proof spending.others_charge_no_spend(
    before_rewards + reward_lines,
    spend_lines,
    unlock_lines,
    shared.spends,
    played.spends,
    spends,
  )
  proof spending.others_charge_no_unlock(
    before_rewards + reward_lines + spend_lines,
    unlock_lines,
    [],
    shared.unlocks,
    played.unlocks,
    unlocks,
  )

  prove total(level_lines) == 0 and total(streak_lines) == 0
  spec income = total(finish_lines) + total(purchase_lines) + total(day_lines) + total(reward_lines)
  spec charges = total(spend_lines) + total(unlock_lines)

  adjustments = level_lines
    + finish_lines
    + purchase_lines
    + day_lines
    + streak_lines
    + reward_lines
    + spend_lines
    + unlock_lines
  prove total(adjustments) == income + charges
  prove finishes.are_paid_once(
    adjustments, shared.paid_finishes, played.finishes, paid_finishes, rules.finish_bonus,
  )
  prove finishes.are_plays_paid_once(
    adjustments, shared.paid_plays, played.identified_finishes, paid_plays, rules.finish_bonus,
  )
  prove purchases.are_credited_once(
    adjustments, shared.purchases, played.verified_purchases, bought,
  )
  prove streaks.are_paid_once(adjustments, shared.days, days)
  prove rewards.are_granted_once(adjustments, shared.rewards, granted)
  prove spending.are_charged_once(adjustments, shared.spends, played.spends, spends)
  prove spending.are_unlocked_once(adjustments, shared.unlocks, played.unlocks, unlocks)

  save = Save {
    coins: shared.coins,
    levels: best,
    purchases: bought,
    days,
    streak,
    rewards: granted,
    spends,
    unlocks,
    paid_finishes,
    paid_plays,
  }

  Merged { save, adjustments }
}

// Returns a booster that one list of counts or prices names twice, if there is one.
fn find_repeated_booster(shared: Save, played: History, rules: Rules) -> Id? {
  claim (result is none) == are_boosters_distinct(shared, played, rules)
  claim if result is some(id) { is_named_twice(id, shared, played, rules) }

  boosters.find_repeat(shared.stock)
    else boosters.find_repeat_in(shared.purchases, purchase => purchase.boosters)
    else boosters.find_repeat_in(shared.spends, spend => spend.boosters)
    else boosters.find_repeat_in(played.verified_purchases, purchase => purchase.boosters)
    else boosters.find_repeat_in(played.spends, spend => spend.boosters)
    else boosters.find_repeat_in(rules.rewards, reward => reward.boosters)
    else boosters.find_repeat(rules.daily_boosters)
    else once.find_repeat(rules.booster_prices.map(entry => entry.booster))
}

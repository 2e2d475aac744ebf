// Merges the puzzle progress that a player made offline on two devices into one save.

must only panic explicitly

import ./parts/adjustments { Adjustment }
import ./parts/errors { MergeError }
import ./parts/histories { History, pool, pool_is_symmetric }
import ./parts/levels { Level }
import ./parts/purchases { Purchase }
import ./parts/rewards { Progress, Reward }
import ./parts/spending { Spend }
import ./parts/streaks { Calendar, Streak }
import ./parts/values { Coins, Day, Id }
import ./parts/wallet

// A player's progress. A new player's is empty. A merge accepts its lists in any order, and returns
// them sorted and without repeats.
pub data Save {
  coins: Coins = 0,
  levels: List<Level> = [],
  purchases: List<Purchase> = [],
  // Every day that the player has checked in on.
  days: List<Day> = [],
  // Each merge works this out again from `days`.
  streak: Streak = Streak {},
  // The one-time rewards that have been granted.
  rewards: List<Id> = [],
  // The spends that have been charged, so that a history that's sent again isn't charged again.
  spends: List<Spend> = [],
  // The items that were unlocked with coins.
  unlocks: List<Id> = [],
}

pub data Rules { calendar: Calendar, daily_bonus: Coins = 0, rewards: List<Reward> = [] }

pub data Merged { save: Save, adjustments: List<Adjustment> }

// Adds the play in two devices' histories to the last shared save.
export fn merge(shared: Save, first: History, second: History, rules: Rules) -> Merged
    fails MergeError {
  spec finishes = shared.levels + first.finishes + second.finishes
  spec verified = first.verified_purchases + second.verified_purchases

  // **Levels.** Each is saved once, with the best stars and the best score that it was finished
  // with.
  claim if succeeds { levels.are_best(result.save.levels, finishes) }

  // **Purchases.** Each is saved, and is credited once unless the shared save had it.
  claim if succeeds {
    purchases.are_kept(result.save.purchases, shared.purchases + verified)
  }

  claim if succeeds {
    purchases.are_credited_once(result.adjustments, shared.purchases, verified)
  }

  // **Coins.** The lines account for the whole change in the balance.
  claim if succeeds {
    result.save.coins == shared.coins + result.adjustments.sum(line => line.coins())
  }

  claim if succeeds {
    wallet.is_forgiveness_exact(result.adjustments, result.save.coins)
  }

  apply(shared, pool(first, second), rules)
}

// **Swapping.** The save and the explanation are the same whichever device is first.
pub proof fn devices_can_be_swapped(shared: Save, phone: History, tablet: History, rules: Rules) {
  claim if merge(shared, phone, tablet, rules) returns merged {
    merge(shared, tablet, phone, rules) == merged
  }

  pool_is_symmetric(phone, tablet)
}

fn apply(shared: Save, played: History, rules: Rules) -> Merged {
  (best, level_lines) = levels.merge(shared.levels, played.finishes)
  (bought, purchase_lines) = purchases.merge(shared.purchases, played.verified_purchases)
  (days, day_lines) =
    streaks.merge_days(shared.days, played.check_ins, rules.calendar, rules.daily_bonus)
  (streak, streak_lines) = streaks.rebuild(shared.streak, days, rules.calendar.today)
  (granted, reward_lines) =
    rewards.merge(shared.rewards, played.claims, rules.rewards, Progress(best, streak.longest))
  (spends, spend_lines) = spending.merge_spends(shared.spends, played.spends)
  (unlocks, unlock_lines) = spending.merge_unlocks(shared.unlocks, played.unlocks)

  lines = level_lines
    + purchase_lines
    + day_lines
    + streak_lines
    + reward_lines
    + spend_lines
    + unlock_lines
  (coins, forgiveness) = wallet.settle(shared.coins, lines)
  save = Save {
    coins,
    levels: best,
    purchases: bought,
    days,
    streak,
    rewards: granted,
    spends,
    unlocks,
  }

  Merged { save, adjustments: lines + forgiveness }
}

// Merges the puzzle progress that a player made offline on two devices into one save.

import ./parts/adjustments { Adjustment }
import ./parts/errors { MergeError }
import ./parts/levels { Level }
import ./parts/purchases { Purchase }
import ./parts/rewards { Progress, Reward }
import ./parts/spending { Spend, Unlock }
import ./parts/streaks { Calendar, Streak }
import ./parts/values { Coins, Day, Id }
import ./parts/wallet

// A player's progress. A new player's is empty. A merge accepts its lists in any order, and returns
// them sorted and without repeats.
pub data Save {
  coins: Coins = 0,
  levels: List<Level> = [],
  purchases: List<Purchase> = [],
  // Every day that the player has checked in on.
  days: List<Day> = [],
  // Each merge works this out again from `days`.
  streak: Streak = Streak {},
  // The one-time rewards that have been granted.
  rewards: List<Id> = [],
  // The spends that have been charged, so that a history that's sent again isn't charged again.
  spends: List<Spend> = [],
  // The items that were unlocked with coins.
  unlocks: List<Id> = [],
}

// What one device did since it last got a save. The order of each list doesn't matter.
pub data History {
  finishes: List<Level> = [],
  // Leave out a purchase until it's verified, and pass it to a later merge.
  verified_purchases: List<Purchase> = [],
  // The days that the device counted toward the streak, and paid the daily bonus for.
  check_ins: List<Day> = [],
  // The one-time rewards that the device gave the player.
  claims: List<Id> = [],
  spends: List<Spend> = [],
  unlocks: List<Unlock> = [],
}

pub data Rules { calendar: Calendar, daily_bonus: Coins = 0, rewards: List<Reward> = [] }

pub data Merged { save: Save, adjustments: List<Adjustment> }

// Adds the play in two devices' histories to the last shared save.
export fn merge(shared: Save, first: History, second: History, rules: Rules) -> Merged
    fails MergeError {
  apply(shared, pool(first, second), rules)
}

// Makes one history of two. Sorting leaves no trace of which device an entry came from, so nothing
// after this can favor either.
fn pool(first: History, second: History) -> History {
  History {
    finishes: (first.finishes + second.finishes).sorted(),
    verified_purchases: (first.verified_purchases + second.verified_purchases).sorted(),
    check_ins: (first.check_ins + second.check_ins).sorted(),
    claims: (first.claims + second.claims).sorted(),
    spends: (first.spends + second.spends).sorted(),
    unlocks: (first.unlocks + second.unlocks).sorted(),
  }
}

fn apply(shared: Save, played: History, rules: Rules) -> Merged {
  (best, level_lines) = levels.merge(shared.levels, played.finishes)
  (bought, purchase_lines) = purchases.merge(shared.purchases, played.verified_purchases)
  (days, day_lines) =
    streaks.merge_days(shared.days, played.check_ins, rules.calendar, rules.daily_bonus)
  (streak, streak_lines) = streaks.rebuild(shared.streak, days, rules.calendar.today)
  (granted, reward_lines) =
    rewards.merge(shared.rewards, played.claims, rules.rewards, Progress(best, streak.longest))
  (spends, spend_lines) = spending.merge_spends(shared.spends, played.spends)
  (unlocks, unlock_lines) = spending.merge_unlocks(shared.unlocks, played.unlocks)

  lines = level_lines
    + purchase_lines
    + day_lines
    + streak_lines
    + reward_lines
    + spend_lines
    + unlock_lines
  (coins, forgiveness) = wallet.settle(shared.coins, lines)
  save = Save {
    coins,
    levels: best,
    purchases: bought,
    days,
    streak,
    rewards: granted,
    spends,
    unlocks,
  }

  Merged { save, adjustments: lines + forgiveness }
}

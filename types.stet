// The save and the rules that a merge takes, and what it returns. A device's history is in
// parts/histories.stet.

part of savemerge

// A player's progress. A new player's is empty. A merge accepts its lists in any order, and returns
// them sorted. Only `paid_finishes` can have repeats.
pub data Save {
  coins: Coins = 0,
  levels: List<Level> = [],
  purchases: List<Purchase> = [],
  // Every day that the player has checked in on.
  days: List<Day> = [],
  // Each merge works this out again from `days`.
  streak: Streak = Streak {},
  // The one-time rewards that have been granted.
  rewards: List<Id> = [],
  // The spends that have been charged, so that a history that's sent again isn't charged again.
  spends: List<Spend> = [],
  // The items that were unlocked with coins.
  unlocks: List<Id> = [],
  // The boosters that the player holds. A merge leaves out those whose count is 0.
  stock: List<BoosterCount> = [],
  // The uses that have been counted, so that a history that's sent again isn't counted again.
  uses: List<BoosterUse> = [],
  // The finishes with no id that have earned a bonus, so that a history that's sent again isn't
  // paid again. A finish is listed once for each time that it was paid.
  paid_finishes: List<Level> = [],
  // Likewise for the finishes that have an id, each of which is paid once.
  paid_plays: List<PlayKey> = [],
}

pub data Rules {
  calendar: Calendar,
  daily_bonus: Coins = 0,
  rewards: List<Reward> = [],
  // The boosters that come with each day's bonus.
  daily_boosters: List<BoosterCount> = [],
  // Overuse of a booster that isn't listed is forgiven.
  booster_prices: List<BoosterPrice> = [],
  // What each finish of a level earns, even if it's a replay.
  finish_bonus: Coins = 0,
}

pub data Merged { save: Save, adjustments: List<Adjustment> }

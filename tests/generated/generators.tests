// The play and the rules that tests generate. There are few names and days, so the save and the two
// devices often overlap.

import ../../savemerge { Rules }
import ../../parts/boosters { BoosterCount }
import ../../parts/finishes { IdentifiedFinish }
import ../../parts/histories { History }
import ../../parts/levels { Level }
import ../../parts/purchases { Purchase }
import ../../parts/rewards { Goal, LevelGoal, Reward }
import ../../parts/spending { Spend, Unlock }
import ../../parts/stock { BoosterPrice, BoosterUse }
import ../../parts/streaks { Calendar }

pub type Name = a | b | c
pub type Item = hint | undo
pub type Small = u8 where it <= 3
pub type Weekday = i32 where 0 <= it <= 8
pub type Offer = Int where 0 <= it <= 5

// The boosters that something carries.
pub data Bundle { hints: Small?, undos: Small? }

pub fn Bundle.counts(self) -> List<BoosterCount> {
  [("undo", @undos), ("hint", @hints)].filter_map(((booster, count)) => BoosterCount {
    booster,
    count: try count,
  })
}

pub type Action =
  | finish(Name, Small, Small)
  // A finish that has an id, which comes first.
  | play(Name, Name, Small, Small)
  | buy(Name, Bundle)
  | check_in(Weekday)
  | take_reward(Offer)
  | spend(Name, Item, Small, Bundle)
  | unlock(Name, Small)
  | use(Name, Item)

pub fn history(actions: [Action]) -> History {
  var played = History {}
  for action in actions {
    match action {
      :finish(name, stars, score) => played.finishes.push(Level { id: name.name, stars, score })
      :play(id, name, stars, score) => played.identified_finishes.push(IdentifiedFinish {
        id: id.name,
        level: Level { id: name.name, stars, score },
      })
      :buy(name, bundle) => played.verified_purchases.push(bought(name, bundle.counts()))
      :check_in(day) => played.check_ins.push(day)
      :take_reward(offer) => played.claims.push("r{offer}")
      :spend(name, item, tens, bundle) =>
        played.spends.push(spent(name, item, tens, bundle.counts()))
      :unlock(name, tens) => played.unlocks.push(Unlock { item: name.name, price: 10 * Int(tens) })
      :use(name, item) => played.uses.push(BoosterUse { id: name.name, booster: item.name })
    }
  }

  played
}

pub fn bought(name: Name, boosters: [BoosterCount]) -> Purchase {
  Purchase { transaction: name.name, product: "pack", coins: 20 * Int(name), boosters }
}

pub fn spent(name: Name, item: Item, tens: Small, boosters: [BoosterCount]) -> Spend {
  Spend { id: name.name, item: item.name, price: 10 * Int(tens), boosters }
}

pub fn finishing(replays: [(Name?, Name, Small)]) -> List<Action> {
  replays.map(((given, name, score)) => match given {
    none => Action.finish(name, 3, score)
    some(id) => Action.play(id, name, 3, score)
  })
}

// Day 7 is tomorrow, days 0 and 8 are refused, and the reward r5 isn't offered.
pub const usual_rules = Rules {
  calendar: Calendar { earliest: 1, today: 6 },
  daily_bonus: 3,
  rewards: [
    Reward { id: "r3", goal: :streak(2), coins: 13 },
    Reward {
      id: "r0",
      goal: :gift,
      coins: 7,
      boosters: [BoosterCount { booster: "hint", count: 1 }],
    },
    Reward { id: "r1", goal: :level(LevelGoal { id: "a", stars: 2 }), coins: 11 },
    Reward { id: "r2", goal: :total_stars(4), coins: 17 },
    Reward { id: "r4", goal: :level(LevelGoal { id: "b", stars: 0 }), coins: 0 },
  ],
  booster_prices: [BoosterPrice { booster: "hint", price: 9 }],
  finish_bonus: 2,
}

pub type Target = gift | level(Name, Small) | total_stars(Small, Small) | streak(Small)

// Makes rules that the actions can meet, with any calendar and amounts.
pub data Season {
  days: (Weekday, Weekday),
  bonus: u32,
  offers: [(Target, u16, Bundle)?; 6],
  daily: Bundle,
  hint_price: u16?,
  undo_price: u16?,
  finish_bonus: u16?,
}

pub fn Season.rules(self) -> Rules {
  var rewards = List<Reward>()
  for number, offer in reverse @offers {
    (target, coins, bundle) = offer else continue
    goal: Goal = match target {
      :gift => :gift
      :level(name, stars) => :level(LevelGoal { id: name.name, stars })
      :total_stars(threes, ones) => :total_stars(3 * threes + ones)
      :streak(days) => :streak(days)
    }

    rewards.push(Reward { id: "r{number}", goal, coins, boosters: bundle.counts() })
  }

  (one, other) = @days
  calendar = Calendar { earliest: min(one, other), today: max(one, other) }
  booster_prices = [("undo", @undo_price), ("hint", @hint_price)].filter_map(
    ((booster, price)) => BoosterPrice { booster, price: try price }
  )
  Rules {
    calendar,
    daily_bonus: @bonus,
    rewards,
    daily_boosters: @daily.counts(),
    booster_prices,
    finish_bonus: @finish_bonus else 0,
  }
}

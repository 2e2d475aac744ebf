// Whole merges of players who earn one-time rewards.

import ../savemerge { Rules, Save, merge }
import ../parts/histories { History }
import ../parts/levels { Level }
import ../parts/rewards { Reward }
import ../parts/streaks { Calendar, Streak }
import ./helpers { hints, january, paying, texts, up_to_january }

const rules = Rules { calendar: Calendar { earliest: 1, today: 10 }, daily_bonus: 5 }

test "a reward that neither device earned alone is granted, and pays for spending" {
  offers = Rules {
    ..rules,
    rewards: [
      Reward { id: "five-stars", goal: :total_stars(5), coins: 100 },
      Reward { id: "two-days", goal: :streak(2), coins: 20 },
    ],
  }

  phone = History { finishes: [Level { id: "1", stars: 3, score: 1 }], check_ins: [2] }
  tablet = History {
    ..paying("t1", 40),
    finishes: [Level { id: "2", stars: 2, score: 1 }],
    check_ins: [3],
  }

  save = merge(Save {}, phone, tablet, offers).save
  expect save.rewards == ["five-stars", "two-days"]
  expect save.coins == 100 + 20 + 2 * 5 - 40
}

test "the same level on both devices counts once toward a total of stars" {
  offers = Rules {
    ..rules,
    rewards: [Reward { id: "five-stars", goal: :total_stars(5), coins: 100 }],
  }

  played = History { finishes: [Level { id: "1", stars: 3, score: 1 }] }
  expect merge(Save {}, played, played, offers).save.rewards == []
}

test "a reward that's added to the rules goes to a player who met its goal earlier" {
  shared = Save {
    days: [january(1), january(2), january(3)],
    streak: Streak { current: 0, longest: 3 },
  }

  added = Reward { id: "three-days", goal: :streak(3), coins: 30, boosters: [hints(2)] }
  offers = Rules { calendar: up_to_january(7), rewards: [added] }
  merged = merge(shared, History {}, History {}, offers)
  expect (merged.save.coins, merged.save.stock) == (30, [hints(2)])
  expect texts(merged)
    == ["Granted the reward three-days, worth 30 coins.", "Added 2 x hint (reward three-days)."]
}

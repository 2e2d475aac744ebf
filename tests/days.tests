// Whole merges of players who check in, and keep a streak.

import ../savemerge { Rules, Save, merge }
import ../parts/finishes { IdentifiedFinish }
import ../parts/histories { History }
import ../parts/levels { Level }
import ../parts/rewards { Reward }
import ../parts/streaks { Calendar, Streak }
import ../parts/values { Day }
import ./helpers { january, texts, undos, up_to_january }

const rules = Rules { calendar: Calendar { earliest: 1, today: 10 }, daily_bonus: 5 }

test "days on different devices join into one streak" {
  shared = Save { days: [6, 7], streak: Streak { current: 2, longest: 2 } }
  save = merge(shared, History { check_ins: [8, 10] }, History { check_ins: [9, 10] }, rules).save
  expect save.streak == Streak { current: 5, longest: 5 }
  expect save.coins == 15
}

test "a late check-in fills its gap in a streak, and a finish alone adds no day" {
  shared = Save { days: [january(4), january(6)], streak: Streak { current: 1, longest: 1 } }
  top = Level { id: "forest-1", stars: 3, score: 950 }
  phone = History { identified_finishes: [IdentifiedFinish { id: "p1", level: top }] }
  tablet = History { check_ins: [january(5)] }
  merged = merge(shared, phone, tablet, Rules { calendar: up_to_january(7), daily_bonus: 5 })
  expect (merged.save.coins, merged.save.days) == (5, [january(4), january(5), january(6)])
  expect texts(merged) == [
    "Finished level forest-1 with 3 stars and 950 points.",
    "Paid 5 coins for checking in on 2027-01-05.",
    "Rebuilt the streak from 1 day (longest 1) to 3 days (longest 3).",
  ]
}

test "a day and a reward that were refused are paid once, when later rules allow them" {
  phone = History { check_ins: [10, 12], claims: ["gift"] }
  later = Rules {
    calendar: Calendar { earliest: 1, today: 12 },
    daily_bonus: 500,
    rewards: [Reward { id: "gift", goal: :gift, coins: 30 }],
  }

  first = merge(Save {}, phone, History {}, rules).save
  second = merge(first, phone, History {}, later).save
  expect (first.coins, second.coins) == (5, 535)
  expect merge(second, phone, phone, Rules { ..later, daily_bonus: 900 }).save == second
}

test "a day that was paid is a repeat, even after the calendar has moved off it" {
  phone = History { check_ins: [1, 10] }
  save = merge(Save {}, phone, History {}, rules).save
  after_midnight = Calendar { earliest: 2, today: 11 }
  after_flying_west = Calendar { earliest: 0, today: each(8, 9) }
  later = Rules { ..rules, calendar: each(after_midnight, after_flying_west) }
  lines = merge(save, phone, History {}, later).adjustments
  expect lines.filter(line => line is not :streak_rebuilt(_))
    == [:check_in_repeated(1), :check_in_repeated(10)]
}

test "a check-in from before flying west counts, and keeps the streak" {
  eve: Day = 20_818  // 2026-12-31
  shared = Save {
    days: List.filled_by(6, i => Day(eve + 1 + i)),
    streak: Streak { current: 6, longest: 6 },
  }

  west = Rules {
    calendar: Calendar { earliest: eve, today: eve + 6 },
    daily_bonus: 5,
    rewards: [Reward { id: "week", goal: :streak(7), coins: 70 }],
  }

  landed = merge(shared, History { check_ins: [eve + 7, eve + 8] }, History {}, west)
  expect texts(landed) == [
    "Paid 5 coins for checking in on 2027-01-07.",
    "Refused a check-in on 2027-01-08, which is too early or in the future.",
    "Rebuilt the streak from 6 days (longest 6) to 6 days (longest 7).",
    "Granted the reward week, worth 70 coins.",
  ]
  expect (landed.save.coins, landed.save.streak) == (75, Streak { current: 6, longest: 7 })

  later = Rules { ..west, calendar: Calendar { earliest: eve, today: eve + 8 } }
  save = merge(landed.save, History { check_ins: [eve + 8] }, History {}, later).save
  expect (save.coins, save.streak) == (80, Streak { current: 8, longest: 8 })
}

test "a day that was paid early joins the current streak when it comes, and isn't paid again" {
  sixth = Rules { calendar: up_to_january(6), daily_bonus: 5, daily_boosters: [undos(1)] }
  played = History { check_ins: [january(7)] }
  early = merge(Save {}, played, History {}, sixth).save
  expect (early.coins, early.stock, early.streak)
    == (5, [undos(1)], Streak { current: 0, longest: 1 })

  merged = merge(early, History {}, played, Rules { ..sixth, calendar: up_to_january(7) })
  expect (merged.save.coins, merged.save.stock) == (5, [undos(1)])
  expect texts(merged) == [
    "Didn't pay again for checking in on 2027-01-07.",
    "Rebuilt the streak from 0 days (longest 1) to 1 day (longest 1).",
  ]
}

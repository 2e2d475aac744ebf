const rules = Rules { calendar: Calendar { earliest: 1, today: 10 }, daily_bonus: 5 }

test "levels from the save and from both devices are kept" {
  shared = Save { coins: 7, levels: [Level { id: "1", stars: 1, score: 10 }] }
  phone = History { finishes: [Level { id: "3", stars: 3, score: 30 }] }
  tablet = History { finishes: [Level { id: "2", stars: 2, score: 20 }] }
  save = merge(shared, phone, tablet, rules).save
  expect save.levels.map(level => level.score) == [10, 20, 30]
  expect save.coins == 7
}

fn buying(transaction: Id, coins: Coins) -> History {
  History { verified_purchases: [Purchase { transaction, product: "pack", coins }] }
}

test "each transaction adds its coins to the balance once" {
  expect merge(Save { coins: 5 }, buying("t1", 100), buying("t2", 30), rules).save.coins == 135
  expect merge(Save { coins: 5 }, buying("t1", 100), buying("t1", 100), rules).save.coins == 105
}

test "a balance that doesn't fit is refused" {
  most = Int.max_value()
  expect merge(Save {}, buying("t1", most), History {}, rules).save.coins == most
  expect merge(Save {}, buying("t1", most), buying("t2", 1), rules) fails :too_many_coins
}

fn paying(id: Id, price: Coins) -> History {
  History { spends: [Spend { id, item: "hint", price }] }
}

test "the same coins spent on both devices are forgiven in a line of their own" {
  merged = merge(Save { coins: 100 }, paying("p1", 80), paying("t1", 70), rules)
  expect merged.save.coins == 0
  expect merged.save.spends.size == 2
  expect merged.adjustments.map(line => line.coins()) == [-80, -70, 50]
  expect merged.adjustments[2].explain() == "Forgave 50 coins of overspending."
}

test "a spend that comes back at another price isn't charged again" {
  save = merge(Save { coins: 100 }, paying("p1", 30), History {}, rules).save
  expect save.coins == 70
  expect merge(save, paying("p1", each(25, 35)), History {}, rules).save == save
}

test "a spend that both devices report at different prices costs the lower one" {
  save = merge(Save { coins: 100 }, paying("p1", 30), paying("p1", 25), rules).save
  expect save == Save { coins: 75, spends: paying("p1", 25).spends }
}

test "spending exactly the balance needs no forgiveness" {
  merged = merge(Save { coins: 100 }, paying("p1", 30), paying("t1", 70), rules)
  expect merged.save.coins == 0
  expect merged.adjustments.map(line => line.coins()) == [-30, -70]
}

test "one device's income pays for the other's spending before any is forgiven" {
  expect merge(Save { coins: 10 }, paying("p1", 50), buying("t1", 100), rules).save.coins == 60
}

// This is why the server mustn't store a merge that forgives while a purchase is unverified.
test "a late purchase changes the balance only if spending was forgiven without it" (
  coins: u8,
  price: u8,
  pack: u8,
) {
  shared = Save { coins }
  on_time = merge(shared, paying("p1", price), buying("t1", pack), rules).save
  without = merge(shared, paying("p1", price), History {}, rules)
  late = merge(without.save, buying("t1", pack), History {}, rules).save
  forgiven = if without.adjustments.last() is some(:overspending_forgiven(amount)) {
    Int(amount)
  } else {
    0
  }

  expect late.coins == on_time.coins + min(forgiven, Int(pack))
}

test "a shortfall that doesn't fit is refused" {
  most = Int.max_value()
  expect merge(Save { coins: most }, paying("p1", most), paying("t1", most), rules).save.coins == 0
  expect merge(Save {}, paying("p1", most), paying("t1", 1), rules) fails :too_many_coins
}

test "a player with a large balance and many spends can sync" {
  spends = List.filled_by(500, i => Spend { id: "p{i}", item: "hint", price: 10 })
  expect merge(Save { coins: 100_000 }, History { spends }, buying("t1", 5_000), rules).save.coins
    == 100_000
}

test "amounts too large for 64 bits are merged if they cancel out" {
  most = Int.max_value()
  phone = History { ..buying("t1", most), spends: paying("p1", most).spends }
  tablet = History { ..buying("t2", most), spends: paying("t1", most).spends }
  expect merge(Save { coins: 7 }, phone, tablet, rules).save.coins == 7
}

test "a day and a reward that were refused are paid once, when later rules allow them" {
  phone = History { check_ins: [10, 12], claims: ["gift"] }
  later = Rules {
    calendar: Calendar { earliest: 1, today: 12 },
    daily_bonus: 500,
    rewards: [Reward { id: "gift", goal: :gift, coins: 30 }],
  }

  first = merge(Save {}, phone, History {}, rules).save
  second = merge(first, phone, History {}, later).save
  expect (first.coins, second.coins) == (5, 535)
  expect merge(second, phone, phone, Rules { ..later, daily_bonus: 900 }).save == second
}

test "a day that was paid is a repeat, even after the calendar has moved off it" {
  phone = History { check_ins: [1, 10] }
  save = merge(Save {}, phone, History {}, rules).save
  after_midnight = Calendar { earliest: 2, today: 11 }
  after_flying_west = Calendar { earliest: 0, today: each(8, 9) }
  later = Rules { ..rules, calendar: each(after_midnight, after_flying_west) }
  lines = merge(save, phone, History {}, later).adjustments
  expect lines.filter(line => line is not :streak_rebuilt(_))
    == [:check_in_repeated(1), :check_in_repeated(10)]
}

test "a check-in from before flying west counts, and keeps the streak" {
  eve: Day = 20_818  // 2026-12-31
  shared = Save {
    days: List.filled_by(6, i => Day(eve + 1 + i)),
    streak: Streak { current: 6, longest: 6 },
  }

  west = Rules {
    calendar: Calendar { earliest: eve, today: eve + 6 },
    daily_bonus: 5,
    rewards: [Reward { id: "week", goal: :streak(7), coins: 70 }],
  }

  landed = merge(shared, History { check_ins: [eve + 7, eve + 8] }, History {}, west)
  expect landed.adjustments.map(line => line.explain()) == [
    "Paid 5 coins for checking in on 2027-01-07.",
    "Refused a check-in on 2027-01-08, which is too early or in the future.",
    "Rebuilt the streak from 6 days (longest 6) to 6 days (longest 7).",
    "Granted the reward week, worth 70 coins.",
  ]
  expect (landed.save.coins, landed.save.streak) == (75, Streak { current: 6, longest: 7 })

  later = Rules { ..west, calendar: Calendar { earliest: eve, today: eve + 8 } }
  save = merge(landed.save, History { check_ins: [eve + 8] }, History {}, later).save
  expect (save.coins, save.streak) == (80, Streak { current: 8, longest: 8 })
}

test "days on different devices join into one streak" {
  shared = Save { days: [6, 7], streak: Streak { current: 2, longest: 2 } }
  save = merge(shared, History { check_ins: [8, 10] }, History { check_ins: [9, 10] }, rules).save
  expect save.streak == Streak { current: 5, longest: 5 }
  expect save.coins == 15
}

test "a reward that neither device earned alone is granted, and pays for spending" {
  offers = Rules {
    ..rules,
    rewards: [
      Reward { id: "five-stars", goal: :total_stars(5), coins: 100 },
      Reward { id: "two-days", goal: :streak(2), coins: 20 },
    ],
  }

  phone = History { finishes: [Level { id: "1", stars: 3, score: 1 }], check_ins: [2] }
  tablet = History {
    ..paying("t1", 40),
    finishes: [Level { id: "2", stars: 2, score: 1 }],
    check_ins: [3],
  }

  save = merge(Save {}, phone, tablet, offers).save
  expect save.rewards == ["five-stars", "two-days"]
  expect save.coins == 100 + 20 + 2 * 5 - 40
}

test "the same level on both devices counts once toward a total of stars" {
  offers = Rules {
    ..rules,
    rewards: [Reward { id: "five-stars", goal: :total_stars(5), coins: 100 }],
  }

  played = History { finishes: [Level { id: "1", stars: 3, score: 1 }] }
  expect merge(Save {}, played, played, offers).save.rewards == []
}

// A day of January 2027.
fn january(date: u8) -> Day { 20_818 + Day(date) }

fn up_to_january(date: u8) -> Calendar { Calendar { earliest: january(1), today: january(date) } }

test "a day that was paid early joins the current streak when it comes, and isn't paid again" {
  undo = BoosterCount { booster: "undo", count: 1 }
  sixth = Rules { calendar: up_to_january(6), daily_bonus: 5, daily_boosters: [undo] }
  played = History { check_ins: [january(7)] }
  early = merge(Save {}, played, History {}, sixth).save
  expect (early.coins, early.stock, early.streak) == (5, [undo], Streak { current: 0, longest: 1 })

  merged = merge(early, History {}, played, Rules { ..sixth, calendar: up_to_january(7) })
  expect (merged.save.coins, merged.save.stock) == (5, [undo])
  expect merged.adjustments.map(line => line.explain()) == [
    "Didn't pay again for checking in on 2027-01-07.",
    "Rebuilt the streak from 0 days (longest 1) to 1 day (longest 1).",
  ]
}

test "a late check-in fills its gap in a streak, and a finish alone adds no day" {
  shared = Save { days: [january(4), january(6)], streak: Streak { current: 1, longest: 1 } }
  top = Level { id: "forest-1", stars: 3, score: 950 }
  phone = History { identified_finishes: [finishes.IdentifiedFinish { id: "p1", level: top }] }
  tablet = History { check_ins: [january(5)] }
  merged = merge(shared, phone, tablet, Rules { calendar: up_to_january(7), daily_bonus: 5 })
  expect (merged.save.coins, merged.save.days) == (5, [january(4), january(5), january(6)])
  expect merged.adjustments.map(line => line.explain()) == [
    "Finished level forest-1 with 3 stars and 950 points.",
    "Paid 5 coins for checking in on 2027-01-05.",
    "Rebuilt the streak from 1 day (longest 1) to 3 days (longest 3).",
  ]
}

test "a reward that's added to the rules goes to a player who met its goal earlier" {
  shared = Save {
    days: [january(1), january(2), january(3)],
    streak: Streak { current: 0, longest: 3 },
  }

  two_hints = BoosterCount { booster: "hint", count: 2 }
  added = Reward { id: "three-days", goal: :streak(3), coins: 30, boosters: [two_hints] }
  offers = Rules { calendar: up_to_january(7), rewards: [added] }
  merged = merge(shared, History {}, History {}, offers)
  expect (merged.save.coins, merged.save.stock) == (30, [two_hints])
  expect merged.adjustments.map(line => line.explain())
    == ["Granted the reward three-days, worth 30 coins.", "Added 2 x hint (reward three-days)."]
}

fn unlocking(item: Id, price: Coins) -> History {
  History { unlocks: [spending.Unlock { item, price }] }
}

test "an item that's unlocked for less in a later merge brings no refund" {
  save = merge(Save { coins: 100 }, unlocking("night", 80), History {}, rules).save
  expect save.coins == 20

  merged = merge(save, History {}, unlocking("night", 60), rules)
  expect merged.save == save
  expect merged.adjustments.map(line => line.explain())
    == ["Didn't charge 60 coins to unlock night again."]
}

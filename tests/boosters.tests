// Whole merges of players who hold, gain and use boosters.

import ../savemerge { Merged, Rules, Save, merge }
import ../parts/boosters { BoosterCount }
import ../parts/histories { History }
import ../parts/rewards { Reward }
import ../parts/spending { Spend }
import ../parts/stock { BoosterPrice }
import ../parts/streaks { Calendar }
import ../parts/values { Coins }
import ./helpers { buying, hints, pack, texts, undos, using }

const today = 20_825  // 2027-01-07
const rules = Rules { calendar: Calendar { earliest: today - 30, today } }

test "the stock comes back sorted, without zero counts" {
  shared = Save { stock: [undos(1), BoosterCount { booster: "shuffle", count: 0 }, hints(2)] }
  expect merge(shared, History {}, History {}, rules)
    == Merged { save: Save { stock: [hints(2), undos(1)] }, adjustments: [] }
}

test "a use is known by its id and booster, and is counted once" {
  shared = Save { stock: [hints(3), undos(1)], uses: using("hint", ["u0"]).uses }
  tablet = History { uses: using("undo", ["u1"]).uses + using("hint", ["u1"]).uses }
  merged = merge(shared, using("hint", ["u1", "u0"]), tablet, rules)
  expect merged.save.stock == [hints(2)]
  expect merged.save.uses == using("hint", ["u0", "u1"]).uses + using("undo", ["u1"]).uses
  expect merged.adjustments.map(
    line => (line.explain(), line.subject(), line.booster(), line.count())
  )
    == [
      ("Used hint (use u1).", "u1", "hint", -1),
      ("Didn't count hint (use u0) again.", "u0", "hint", 0),
      ("Didn't count hint (use u1) again.", "u1", "hint", 0),
      ("Used undo (use u1).", "u1", "undo", -1),
    ]
}

const three_hints = Save { coins: 100, stock: [hints(3)] }
const three_uses = using("hint", ["p1", "p2", "p3"])
const two_uses = using("hint", ["q1", "q2"])

test "overuse of a booster with no price is forgiven in one line" {
  merged = merge(three_hints, three_uses, two_uses, rules)
  expect texts(merged) == [
    "Used hint (use p1).",
    "Used hint (use p2).",
    "Used hint (use p3).",
    "Used hint (use q1).",
    "Used hint (use q2).",
    "Forgave overusing hint by 2.",
  ]
  last = merged.adjustments[5]
  expect (last.subject(), last.coins(), last.booster(), last.count()) == ("hint", 0, "hint", 2)
  expect (merged.save.coins, merged.save.stock) == (100, [])
}

test "using exactly the stock isn't overuse" {
  merged = merge(three_hints, three_uses, History {}, rules)
  expect merged.adjustments.map(line => line.count()) == [-1, -1, -1]
  expect merged.save.stock == []
}

test "a stock that names a booster twice is refused" {
  shared = Save { stock: [hints(1), undos(1), hints(each(0, 1, 2))] }
  expect merge(shared, History {}, History {}, rules) fails :repeated_booster("hint")
}

fn pricing_hints(price: Coins) -> Rules {
  Rules { ..rules, booster_prices: [BoosterPrice { booster: "hint", price }] }
}

test "overuse of a booster with a price is charged in one line" {
  merged = merge(three_hints, three_uses, two_uses, pricing_hints(30))
  [_, _, _, _, _, last] = merged.adjustments else panic("five uses and a charge")
  expect last.explain() == "Charged 60 coins for overusing hint by 2."
  expect (last.subject(), last.coins(), last.booster(), last.count()) == ("hint", -60, "hint", 2)
  expect (merged.save.coins, merged.save.stock) == (40, [])
}

test "a charge for overuse can lead to forgiven coins" {
  merged = merge(three_hints, three_uses, two_uses, pricing_hints(70))
  expect texts(merged)[5..]
    == ["Charged 140 coins for overusing hint by 2.", "Forgave 40 coins of overspending."]
  expect merged.save.coins == 0
}

test "a price of 0 is charged, and another booster's price isn't" {
  merged = merge(Save {}, using("undo", ["u1"]), using("hint", ["u2"]), pricing_hints(0))
  expect texts(merged) == [
    "Used hint (use u2).",
    "Charged 0 coins for overusing hint by 1.",
    "Used undo (use u1).",
    "Forgave overusing undo by 1.",
  ]
}

test "overuse that was forgiven or charged costs nothing when it's sent again" {
  save = merge(three_hints, three_uses, two_uses, each(rules, pricing_hints(30))).save
  again = merge(save, three_uses, two_uses, pricing_hints(30))
  expect again.save == save
  expect again.adjustments.all(line => line is :use_repeated(_))
}

test "a charge that doesn't fit is refused, even if the balance could have paid some of it" {
  most = Int.max_value()
  rich = Save { coins: most }
  expect merge(rich, using("hint", ["u1"]), History {}, pricing_hints(most)).save.coins == 0
  expect merge(rich, two_uses, History {}, pricing_hints(most / 2)).save.coins == 1
  expect merge(rich, two_uses, History {}, pricing_hints(most / 2 + 1)) fails :overuse_too_costly(
    "hint"
  )
}

test "rules that price a booster twice are refused" {
  booster_prices = pricing_hints(30).booster_prices + pricing_hints(each(30, 40)).booster_prices
  expect merge(
    Save {},
    History {},
    History {},
    Rules { ..rules, booster_prices },
  ) fails :repeated_booster("hint")
}

const welcome = Reward { id: "welcome", goal: :gift, coins: 50, boosters: [hints(2)] }
const generous = Rules { ..rules, daily_bonus: 5, daily_boosters: [undos(1)], rewards: [welcome] }
const greeting = History { check_ins: [today], claims: ["welcome"] }

fn booster_lines(merged: Merged) -> List<(Text, Text, Text, Int)> {
  merged.adjustments
    .filter(line => line.booster() != "")
    .map(line => (line.explain(), line.subject(), line.booster(), line.count()))
}

test "a reward and a day's bonus bring their boosters once" {
  merged = merge(Save {}, greeting, greeting, generous)
  expect booster_lines(merged) == [
    ("Added 2 x hint (reward welcome).", "welcome", "hint", 2),
    ("Added 1 x undo (check-in 2027-01-07).", "2027-01-07", "undo", 1),
  ]
  expect (merged.save.coins, merged.save.stock) == (55, [hints(2), undos(1)])
  expect booster_lines(merge(merged.save, greeting, greeting, generous)) == []
}

test "a gain of 0 has no line" {
  offers = Rules { ..rules, daily_boosters: [undos(0), hints(1_000)] }
  expect booster_lines(merge(Save {}, greeting, History {}, offers))
    == [("Added 1,000 x hint (check-in 2027-01-07).", "2027-01-07", "hint", 1_000)]
}

test "one device's gains cover the other's uses" {
  merged = merge(Save {}, two_uses, greeting, Rules { ..pricing_hints(30), rewards: [welcome] })
  expect booster_lines(merged).map(line => line.3) == [2, -1, -1]
  expect (merged.save.coins, merged.save.stock) == (50, [])
}

test "a bonus or a reward that names a booster twice is refused, even if nobody earns it" {
  twice = [hints(1), undos(1), hints(1)]
  offers = each(
    Rules { ..rules, daily_boosters: twice },
    Rules { ..rules, rewards: [Reward { ..welcome, boosters: twice }] },
  )
  expect merge(Save {}, History {}, History {}, offers) fails :repeated_booster("hint")
}

const ten_hints = Spend { id: "s1", item: "ten-hints", price: 280, boosters: [hints(10)] }

const busy_phone = History {
  ..greeting,
  verified_purchases: [pack("t1", 500, [hints(5), undos(3)])],
}

const busy_tablet = History { ..greeting, spends: [ten_hints], uses: using("hint", ["u1"]).uses }

test "the boosters' lines come after the others, booster by booster" {
  merged = merge(Save {}, busy_phone, busy_tablet, generous)
  expect (merged.save.coins, merged.save.stock) == (275, [hints(16), undos(4)])
  expect booster_lines(merged) == [
    ("Added 5 x hint (transaction t1).", "t1", "hint", 5),
    ("Added 2 x hint (reward welcome).", "welcome", "hint", 2),
    ("Added 10 x hint (spend s1).", "s1", "hint", 10),
    ("Used hint (use u1).", "u1", "hint", -1),
    ("Added 3 x undo (transaction t1).", "t1", "undo", 3),
    ("Added 1 x undo (check-in 2027-01-07).", "2027-01-07", "undo", 1),
  ]
  expect texts(merged).last_items(6) == booster_lines(merged).map(line => line.0)
}

test "play that's sent again moves no coin and no booster" {
  save = merge(Save {}, busy_phone, busy_tablet, generous).save
  again = merge(save, busy_tablet, busy_phone, generous)
  expect again.save == save
  expect again.adjustments.all(line => line.coins() == 0 and line.count() == 0)
  expect booster_lines(again) == [("Didn't count hint (use u1) again.", "u1", "hint", 0)]
}

test "a spend's boosters arrive even if its price is forgiven" {
  tablet = History { ..two_uses, spends: [ten_hints] }
  merged = merge(three_hints, three_uses, tablet, pricing_hints(30))
  expect booster_lines(merged).map(line => line.3) == [10, -1, -1, -1, -1, -1]
  expect texts(merged).last() == "Forgave 180 coins of overspending."
  expect (merged.save.coins, merged.save.stock) == (0, [hints(8)])
}

test "copies of a new purchase bring the most of each booster, and of a saved one, none" {
  phone = buying("t2", 500, [hints(5)])
  tablet = buying("t2", 500, [hints(4), undos(3)])
  most = [hints(5), undos(3)]
  expect merge(Save {}, phone, tablet, rules).save
    == Save { coins: 500, purchases: [pack("t2", 500, most)], stock: most }

  shared = Save { purchases: [pack("t2", 500, [])] }
  expect merge(shared, phone, tablet, rules).save == shared
}

test "copies of a new spend cost the lowest price, and bring the most of each booster" {
  cheaper = Spend { ..ten_hints, price: 250, boosters: [undos(1), hints(8)] }
  other_item = Spend { ..ten_hints, item: "one-hint", price: 30, boosters: [hints(1)] }
  phone = History { spends: [ten_hints, other_item] }
  save = merge(Save { coins: 300 }, phone, History { spends: [cheaper] }, rules).save
  expect (save.coins, save.stock) == (20, [hints(11), undos(1)])
  expect save.spends == [other_item, Spend { ..cheaper, boosters: [hints(10), undos(1)] }]

  later = History { spends: [Spend { ..ten_hints, boosters: [hints(99)] }] }
  expect merge(save, later, History {}, rules).save == save
}

test "a save that has a purchase twice, with different boosters, keeps it once" {
  shared = Save { purchases: [pack("t2", 500, [hints(4)]), pack("t2", 500, [hints(5)])] }
  save = merge(shared, History {}, History {}, rules).save
  expect (save.purchases.size, save.stock) == (1, [])
}

test "a refusal brings no boosters, and a use may share its id with a spend" {
  offers = Rules {
    ..rules,
    daily_boosters: [undos(1)],
    rewards: [Reward { id: "stars", goal: :total_stars(30), coins: 0, boosters: [hints(9)] }],
  }

  phone = History { ..using("hint", ["u1"]), check_ins: [today + 2], claims: ["stars"] }
  tablet = History {
    uses: using("hint", ["u1"]).uses + using("undo", ["u1"]).uses,
    spends: [Spend { id: "u1", item: "extra-moves", price: 4 }],
  }

  merged = merge(Save { coins: 10, stock: [hints(2), undos(1)] }, phone, tablet, offers)
  expect merged.adjustments[..2] == [:check_in_refused(today + 2), :reward_unearned("stars")]
  expect (merged.save.coins, merged.save.stock) == (6, [hints(1)])
}

test "only the final stock has to fit" {
  full = Save { stock: [hints(Int.max_value())] }
  phone = buying("t1", 500, [hints(1)])
  expect merge(full, phone, History {}, rules) fails :too_many_boosters("hint")
  expect merge(full, phone, using("hint", ["u1"]), rules).save.stock == full.stock
}

test "a purchase or a spend that names a booster twice is refused, even if it's saved or a repeat" {
  twice = [hints(1), undos(1), hints(2)]
  purchases = [pack("t1", 500, twice)]
  spends = [Spend { ..ten_hints, boosters: twice }]
  known = Save { purchases: [pack("t1", 500, [])], spends: [ten_hints] }
  (shared, phone) = each(
    (Save { purchases }, History {}),
    (Save { spends }, History {}),
    (Save {}, History { verified_purchases: purchases }),
    (Save {}, History { spends }),
    (known, History { verified_purchases: purchases }),
    (known, History { spends }),
  )
  expect merge(shared, phone, History {}, rules) fails :repeated_booster("hint")
}

// This is why the server mustn't store a merge that has overuse while a purchase is unverified.
test "a late purchase changes the save just when there was overuse without it" {
  shared = Save { coins: 100, stock: [hints(each(0..4))] }
  offers = each(rules, pricing_hints(30))
  phone = buying("t1", 500, [hints(5)])
  without = merge(shared, History {}, two_uses, offers)
  late = merge(without.save, phone, History {}, offers).save
  expect (late != merge(shared, phone, two_uses, offers).save)
    == without.adjustments.any(line => line is :overuse_charged(_) | :overuse_forgiven(_))
}

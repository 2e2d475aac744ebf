// Whole merges of players who hold, gain and use boosters.

import ../savemerge { Merged, Rules, Save, merge }
import ../parts/boosters { BoosterCount }
import ../parts/histories { History }
import ../parts/rewards { Reward }
import ../parts/stock { BoosterPrice, BoosterUse }
import ../parts/streaks { Calendar }
import ../parts/values { Coins, Count, Id }

const today = 20_825  // 2027-01-07
const rules = Rules { calendar: Calendar { earliest: today - 30, today } }

fn hints(count: Count) -> BoosterCount { BoosterCount { booster: "hint", count } }
fn undos(count: Count) -> BoosterCount { BoosterCount { booster: "undo", count } }

fn using(booster: Id, ids: [Id]) -> History {
  History { uses: ids.map(id => BoosterUse { id, booster }) }
}

fn texts(merged: Merged) -> List<Text> { merged.adjustments.map(line => line.explain()) }

test "the stock comes back sorted, without zero counts" {
  shared = Save { stock: [undos(1), BoosterCount { booster: "shuffle", count: 0 }, hints(2)] }
  expect merge(shared, History {}, History {}, rules)
    == Merged { save: Save { stock: [hints(2), undos(1)] }, adjustments: [] }
}

test "a use is known by its id and booster, and is counted once" {
  shared = Save { stock: [hints(3), undos(1)], uses: using("hint", ["u0"]).uses }
  tablet = History { uses: using("undo", ["u1"]).uses + using("hint", ["u1"]).uses }
  merged = merge(shared, using("hint", ["u1", "u0"]), tablet, rules)
  expect merged.save.stock == [hints(2)]
  expect merged.save.uses == using("hint", ["u0", "u1"]).uses + using("undo", ["u1"]).uses
  expect merged.adjustments.map(
    line => (line.explain(), line.subject(), line.booster(), line.count())
  )
    == [
      ("Used hint (use u1).", "u1", "hint", -1),
      ("Didn't count hint (use u0) again.", "u0", "hint", 0),
      ("Didn't count hint (use u1) again.", "u1", "hint", 0),
      ("Used undo (use u1).", "u1", "undo", -1),
    ]
}

const three_hints = Save { coins: 100, stock: [hints(3)] }
const three_uses = using("hint", ["p1", "p2", "p3"])
const two_uses = using("hint", ["q1", "q2"])

test "overuse of a booster with no price is forgiven in one line" {
  merged = merge(three_hints, three_uses, two_uses, rules)
  expect texts(merged) == [
    "Used hint (use p1).",
    "Used hint (use p2).",
    "Used hint (use p3).",
    "Used hint (use q1).",
    "Used hint (use q2).",
    "Forgave overusing hint by 2.",
  ]
  last = merged.adjustments[5]
  expect (last.subject(), last.coins(), last.booster(), last.count()) == ("hint", 0, "hint", 2)
  expect (merged.save.coins, merged.save.stock) == (100, [])
}

test "using exactly the stock isn't overuse" {
  merged = merge(three_hints, three_uses, History {}, rules)
  expect merged.adjustments.map(line => line.count()) == [-1, -1, -1]
  expect merged.save.stock == []
}

test "a stock that names a booster twice is refused" {
  shared = Save { stock: [hints(1), undos(1), hints(each(0, 1, 2))] }
  expect merge(shared, History {}, History {}, rules) fails :repeated_booster("hint")
}

fn pricing_hints(price: Coins) -> Rules {
  Rules { ..rules, booster_prices: [BoosterPrice { booster: "hint", price }] }
}

test "overuse of a booster with a price is charged in one line" {
  merged = merge(three_hints, three_uses, two_uses, pricing_hints(30))
  [_, _, _, _, _, last] = merged.adjustments else panic("five uses and a charge")
  expect last.explain() == "Charged 60 coins for overusing hint by 2."
  expect (last.subject(), last.coins(), last.booster(), last.count()) == ("hint", -60, "hint", 2)
  expect (merged.save.coins, merged.save.stock) == (40, [])
}

test "a charge for overuse can lead to forgiven coins" {
  merged = merge(three_hints, three_uses, two_uses, pricing_hints(70))
  expect texts(merged)[5..]
    == ["Charged 140 coins for overusing hint by 2.", "Forgave 40 coins of overspending."]
  expect merged.save.coins == 0
}

test "a price of 0 is charged, and another booster's price isn't" {
  merged = merge(Save {}, using("undo", ["u1"]), using("hint", ["u2"]), pricing_hints(0))
  expect texts(merged) == [
    "Used hint (use u2).",
    "Charged 0 coins for overusing hint by 1.",
    "Used undo (use u1).",
    "Forgave overusing undo by 1.",
  ]
}

test "overuse that was forgiven or charged costs nothing when it's sent again" {
  save = merge(three_hints, three_uses, two_uses, each(rules, pricing_hints(30))).save
  again = merge(save, three_uses, two_uses, pricing_hints(30))
  expect again.save == save
  expect again.adjustments.all(line => line is :use_repeated(_))
}

test "a charge that doesn't fit is refused, even if the balance could have paid some of it" {
  most = Int.max_value()
  rich = Save { coins: most }
  expect merge(rich, using("hint", ["u1"]), History {}, pricing_hints(most)).save.coins == 0
  expect merge(rich, two_uses, History {}, pricing_hints(most / 2)).save.coins == 1
  expect merge(rich, two_uses, History {}, pricing_hints(most / 2 + 1)) fails :overuse_too_costly(
    "hint"
  )
}

test "rules that price a booster twice are refused" {
  booster_prices = pricing_hints(30).booster_prices + pricing_hints(each(30, 40)).booster_prices
  expect merge(
    Save {},
    History {},
    History {},
    Rules { ..rules, booster_prices },
  ) fails :repeated_booster("hint")
}

const welcome = Reward { id: "welcome", goal: :gift, coins: 50, boosters: [hints(2)] }
const generous = Rules { ..rules, daily_bonus: 5, daily_boosters: [undos(1)], rewards: [welcome] }
const greeting = History { check_ins: [today], claims: ["welcome"] }

fn booster_lines(merged: Merged) -> List<(Text, Text, Text, Int)> {
  merged.adjustments
    .filter(line => line.booster() != "")
    .map(line => (line.explain(), line.subject(), line.booster(), line.count()))
}

test "a reward and a day's bonus bring their boosters once" {
  merged = merge(Save {}, greeting, greeting, generous)
  expect booster_lines(merged) == [
    ("Added 2 x hint (reward welcome).", "welcome", "hint", 2),
    ("Added 1 x undo (check-in 2027-01-07).", "2027-01-07", "undo", 1),
  ]
  expect (merged.save.coins, merged.save.stock) == (55, [hints(2), undos(1)])
  expect booster_lines(merge(merged.save, greeting, greeting, generous)) == []
}

test "a gain of 0 has no line" {
  offers = Rules { ..rules, daily_boosters: [undos(0), hints(1_000)] }
  expect booster_lines(merge(Save {}, greeting, History {}, offers))
    == [("Added 1,000 x hint (check-in 2027-01-07).", "2027-01-07", "hint", 1_000)]
}

test "one device's gains cover the other's uses" {
  merged = merge(Save {}, two_uses, greeting, Rules { ..pricing_hints(30), rewards: [welcome] })
  expect booster_lines(merged).map(line => line.3) == [2, -1, -1]
  expect (merged.save.coins, merged.save.stock) == (50, [])
}

test "a bonus or a reward that names a booster twice is refused, even if nobody earns it" {
  twice = [hints(1), undos(1), hints(1)]
  offers = each(
    Rules { ..rules, daily_boosters: twice },
    Rules { ..rules, rewards: [Reward { ..welcome, boosters: twice }] },
  )
  expect merge(Save {}, History {}, History {}, offers) fails :repeated_booster("hint")
}

// Whole merges of players who hold, gain and use boosters.

import ../savemerge { Merged, Rules, Save, merge }
import ../parts/boosters { BoosterCount }
import ../parts/histories { History }
import ../parts/stock { BoosterUse }
import ../parts/streaks { Calendar }
import ../parts/values { Count, Id }

const today = 20_825  // 2027-01-07
const rules = Rules { calendar: Calendar { earliest: today - 30, today } }

fn hints(count: Count) -> BoosterCount { BoosterCount { booster: "hint", count } }
fn undos(count: Count) -> BoosterCount { BoosterCount { booster: "undo", count } }

fn using(booster: Id, ids: [Id]) -> History {
  History { uses: ids.map(id => BoosterUse { id, booster }) }
}

fn texts(merged: Merged) -> List<Text> { merged.adjustments.map(line => line.explain()) }

test "the stock comes back sorted, without zero counts" {
  shared = Save { stock: [undos(1), BoosterCount { booster: "shuffle", count: 0 }, hints(2)] }
  expect merge(shared, History {}, History {}, rules)
    == Merged { save: Save { stock: [hints(2), undos(1)] }, adjustments: [] }
}

test "a use is known by its id and booster, and is counted once" {
  shared = Save { stock: [hints(3), undos(1)], uses: using("hint", ["u0"]).uses }
  tablet = History { uses: using("undo", ["u1"]).uses + using("hint", ["u1"]).uses }
  merged = merge(shared, using("hint", ["u1", "u0"]), tablet, rules)
  expect merged.save.stock == [hints(2)]
  expect merged.save.uses == using("hint", ["u0", "u1"]).uses + using("undo", ["u1"]).uses
  expect merged.adjustments.map(
    line => (line.explain(), line.subject(), line.booster(), line.count())
  )
    == [
      ("Used hint (use u1).", "u1", "hint", -1),
      ("Didn't count hint (use u0) again.", "u0", "hint", 0),
      ("Didn't count hint (use u1) again.", "u1", "hint", 0),
      ("Used undo (use u1).", "u1", "undo", -1),
    ]
}

const three_hints = Save { coins: 100, stock: [hints(3)] }
const three_uses = using("hint", ["p1", "p2", "p3"])
const two_uses = using("hint", ["q1", "q2"])

test "overuse of a booster with no price is forgiven in one line" {
  merged = merge(three_hints, three_uses, two_uses, rules)
  expect texts(merged) == [
    "Used hint (use p1).",
    "Used hint (use p2).",
    "Used hint (use p3).",
    "Used hint (use q1).",
    "Used hint (use q2).",
    "Forgave overusing hint by 2.",
  ]
  last = merged.adjustments[5]
  expect (last.subject(), last.coins(), last.booster(), last.count()) == ("hint", 0, "hint", 2)
  expect (merged.save.coins, merged.save.stock) == (100, [])
}

test "using exactly the stock isn't overuse" {
  merged = merge(three_hints, three_uses, History {}, rules)
  expect merged.adjustments.map(line => line.count()) == [-1, -1, -1]
  expect merged.save.stock == []
}

test "a stock that names a booster twice is refused" {
  shared = Save { stock: [hints(1), undos(1), hints(each(0, 1, 2))] }
  expect merge(shared, History {}, History {}, rules) fails :repeated_booster("hint")
}

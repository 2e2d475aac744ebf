// Whole merges of players who finish levels, and earn coins by it.

import ../savemerge { Merged, Rules, Save, merge }
import ../parts/finishes { IdentifiedFinish }
import ../parts/histories { History }
import ../parts/levels { Level }
import ../parts/rewards { LevelGoal, Reward }
import ../parts/spending { Spend }
import ../parts/stock { BoosterPrice }
import ../parts/streaks { Calendar }
import ../parts/values { Id }
import ./helpers { buying, hints, pack, paying, texts, using }

const rules = Rules { calendar: Calendar { earliest: 1, today: 10 }, finish_bonus: 10 }
const veteran = Save { coins: 5, levels: [forest(3, 950)] }

fn forest(stars: u8, score: Int) -> Level { Level { id: "forest-1", stars, score } }
fn playing(finishes: [Level]) -> History { History { finishes } }

test "levels from the save and from both devices are kept" {
  shared = Save { coins: 7, levels: [Level { id: "1", stars: 1, score: 10 }] }
  phone = History { finishes: [Level { id: "3", stars: 3, score: 30 }] }
  tablet = History { finishes: [Level { id: "2", stars: 2, score: 20 }] }
  save = merge(shared, phone, tablet, Rules { ..rules, finish_bonus: 0 }).save
  expect save.levels.map(level => level.score) == [10, 20, 30]
  expect save.coins == 7
}

test "a first finish is paid, after the line about its level" {
  merged = merge(Save {}, playing([forest(2, 800)]), History {}, rules)
  expect texts(merged) == [
    "Finished level forest-1 with 2 stars and 800 points.",
    "Paid 10 coins for finishing level forest-1 with 2 stars and 800 points.",
  ]
  expect (merged.adjustments[1].subject(), merged.adjustments[1].coins()) == ("forest-1", 10)
  expect merged.save.coins == 10
}

test "replays that don't beat the best are paid, and the best stays" {
  merged =
    merge(veteran, playing([forest(2, 700), forest(0, 40)]), playing([forest(2, 650)]), rules)
  expect texts(merged) == [
    "Paid 10 coins for finishing level forest-1 with 0 stars and 40 points.",
    "Paid 10 coins for finishing level forest-1 with 2 stars and 650 points.",
    "Paid 10 coins for finishing level forest-1 with 2 stars and 700 points.",
  ]
  expect (merged.save.coins, merged.save.levels) == (35, veteran.levels)
}

test "replays pay for spending before any is forgiven" {
  shared = Save { levels: veteran.levels }
  phone = playing([forest(3, 900), forest(3, 910), forest(3, 920)])
  covered = merge(shared, phone, paying("s1", 25), rules)
  expect covered.adjustments.map(line => line.coins()) == [10, 10, 10, -25]
  expect covered.save.coins == 5

  short = merge(shared, phone, paying("s1", 45), rules)
  expect texts(short).last() == "Forgave 15 coins of overspending."
  expect short.save.coins == 0
}

test "the bonus comes on top of a level's reward" {
  goal = LevelGoal { id: "forest-2", stars: 3 }
  offers = Rules {
    ..rules,
    rewards: [Reward { id: "forest-cleared", goal: :level(goal), coins: 50 }],
  }

  phone = playing([Level { id: "forest-2", stars: 3, score: 1_200 }])
  tablet = playing([Level { id: "forest-2", stars: 1, score: 300 }])
  merged = merge(Save {}, phone, tablet, offers)
  expect texts(merged) == [
    "Finished level forest-2 with 3 stars and 1,200 points.",
    "Paid 10 coins for finishing level forest-2 with 1 star and 300 points.",
    "Paid 10 coins for finishing level forest-2 with 3 stars and 1,200 points.",
    "Granted the reward forest-cleared, worth 50 coins.",
  ]
  expect merged.save.coins == 70
}

test "nothing changes with no bonus, or for a level that's only in the save" {
  unchanged = Merged { save: veteran, adjustments: [] }
  phone = playing([forest(2, 700), forest(0, 40)])
  expect merge(veteran, phone, playing([forest(2, 650)]), Rules { ..rules, finish_bonus: 0 })
    == unchanged
  expect merge(veteran, History {}, History {}, rules) == unchanged
}

test "a bonus that overflows the balance is refused, unless it's spent" {
  rich = Save { coins: Int.max_value() }
  phone = playing([forest(2, 800)])
  expect merge(rich, phone, History {}, rules) fails :too_many_coins
  expect merge(rich, phone, paying("s1", 10), rules).save.coins == rich.coins
}

test "payments go by level, stars and score, ahead of purchases, and bring no boosters" {
  cave = Level { id: "cave", stars: 3, score: 999 }
  phone = History {
    finishes: [forest(2, 1), forest(1, 10), cave, forest(1, 9), forest(1, -5)],
    verified_purchases: [pack("t1", 7)],
  }

  daily_boosters = [hints(1)]
  merged = merge(veteran, phone, History {}, Rules { ..rules, finish_bonus: 1, daily_boosters })
  expect texts(merged) == [
    "Finished level cave with 3 stars and 999 points.",
    "Paid 1 coin for finishing level cave with 3 stars and 999 points.",
    "Paid 1 coin for finishing level forest-1 with 1 star and -5 points.",
    "Paid 1 coin for finishing level forest-1 with 1 star and 9 points.",
    "Paid 1 coin for finishing level forest-1 with 1 star and 10 points.",
    "Paid 1 coin for finishing level forest-1 with 2 stars and 1 point.",
    "Credited 7 coins for pack (transaction t1).",
  ]
  expect merged.save.stock == []
}

test "equal finishes in one history are each paid, even if they tie with the best" {
  phone = playing(List.filled(3, forest(3, 950)))
  expect merge(veteran, phone, History {}, rules).save
    == Save { ..veteran, coins: 35, paid_finishes: phone.finishes }
}

test "finishes that are sent again aren't paid again, whatever the bonus is by then" {
  phone = playing([forest(2, 700), forest(2, 700), forest(0, 40)])
  save = merge(veteran, phone, History {}, rules).save
  later = Rules { ..rules, finish_bonus: each(0, 10, 25) }
  expect merge(save, History {}, phone, later) == Merged { save, adjustments: [] }
}

test "a history that has grown since it was sent is paid for just its new finishes" {
  save = merge(veteran, playing([forest(2, 700), forest(0, 40)]), History {}, rules).save
  grown = playing([forest(2, 700), forest(0, 40), forest(2, 700), forest(1, 40)])
  expect texts(merge(save, grown, History {}, rules)) == [
    "Paid 10 coins for finishing level forest-1 with 1 star and 40 points.",
    "Paid 10 coins for finishing level forest-1 with 2 stars and 700 points.",
  ]
}

test "a finish that was merged with no bonus is paid once when there is one" {
  phone = playing([forest(2, 800)])
  unpaid = merge(Save {}, phone, History {}, Rules { ..rules, finish_bonus: 0 }).save
  paid = merge(unpaid, phone, History {}, rules).save
  expect (unpaid.coins, paid.coins) == (0, 10)
  expect merge(paid, phone, History {}, rules).save == paid
}

test "a finish that both devices send counts as often as the one that has more of it" {
  phone = playing([forest(2, 700), forest(0, 40), forest(2, 700)])
  tablet = playing([forest(2, 700), forest(1, 40)])
  merged = merge(Save {}, phone, tablet, rules)
  expect merged.save.paid_finishes == [forest(0, 40), forest(1, 40), forest(2, 700), forest(2, 700)]
  expect merged.save.coins == 40
  expect merge(Save {}, tablet, phone, rules) == merged
  expect merge(merged.save, phone, phone, rules).save == merged.save
}

const top = forest(3, 950)
const top_is_paid: Text = "Paid 10 coins for finishing level forest-1 with 3 stars and 950 points."

fn with_ids(finishes: [(Id, Level)]) -> History {
  History { identified_finishes: finishes.map(((id, level)) => IdentifiedFinish { id, level }) }
}

fn topping(ids: [Id]) -> History { with_ids(ids.map(id => (id, top))) }

test "replays with ids are paid when they tie with paid ones, and not when they're sent again" {
  monday = History {
    ..topping(["p1", "p2", "p3"]),
    spends: [Spend { id: "s0", item: "hint", price: 30 }],
  }

  save = merge(Save {}, monday, History {}, rules).save
  expect save.coins == 0

  tuesday = History { ..topping(["p4", "p5", "p6"]), spends: paying("s1", 25).spends }
  merged = merge(save, tuesday, History {}, rules)
  expect texts(merged) == List.filled(3, top_is_paid) + ["Charged 25 coins for hint (spend s1)."]
  expect merged.save.coins == 5
  expect merge(merged.save, monday, tuesday, rules).save == merged.save
}

test "finishes that tie on the two devices are told apart only by their ids" {
  tablet = History { ..topping(["t1", "p1"]), spends: paying("s1", 25).spends }
  merged = merge(Save {}, topping(["p1", "p2"]), tablet, rules)
  expect merged.adjustments.map(line => line.coins()) == [0, 10, 10, 10, -25]
  expect merged.save.coins == 5

  without =
    merge(Save {}, playing([top, top]), History { ..paying("s1", 25), finishes: [top] }, rules)
  expect without.adjustments.map(line => line.coins()) == [0, 10, 10, -25, 5]
}

test "a play is known by its id and level, and every copy counts towards the best" {
  tablet =
    with_ids([("p1", forest(3, 800)), ("p1", Level { id: "forest-2", stars: 1, score: 100 })])
  merged = merge(Save {}, with_ids([("p1", forest(2, 900))]), tablet, rules)
  expect texts(merged) == [
    "Finished level forest-1 with 3 stars and 900 points.",
    "Finished level forest-2 with 1 star and 100 points.",
    "Paid 10 coins for finishing level forest-1 with 3 stars and 800 points.",
    "Paid 10 coins for finishing level forest-2 with 1 star and 100 points.",
  ]
  expect merged.save.coins == 20

  later = merge(merged.save, with_ids([("p1", top)]), History {}, rules)
  expect texts(later)
    == ["Improved level forest-1 from 3 stars and 900 points to 3 stars and 950 points."]
}

test "a finish with an id never matches one with none" {
  older = Save { coins: 10, levels: [top], paid_finishes: [top] }
  merged = merge(older, History { ..topping(["p1"]), finishes: [top] }, History {}, rules)
  expect (texts(merged), merged.save.coins) == ([top_is_paid], 20)
  expect texts(merge(older, topping(["p1"]), History {}, rules)) == [top_is_paid]

  newer = merge(Save {}, topping(["p1"]), History {}, rules).save
  expect texts(merge(newer, playing([top]), History {}, rules)) == [top_is_paid]
}

test "payments go by level, stars and score, with or without an id" {
  phone = with_ids([("a", forest(2, 9)), ("b", forest(1, 5)), ("a", forest(2, 7))])
  expect texts(merge(veteran, phone, playing([forest(2, 8)]), rules)) == [
    "Paid 10 coins for finishing level forest-1 with 1 star and 5 points.",
    "Paid 10 coins for finishing level forest-1 with 2 stars and 8 points.",
    "Paid 10 coins for finishing level forest-1 with 2 stars and 9 points.",
  ]
}

test "a finish with an id that was merged with no bonus is paid once when there is one" {
  unpaid = merge(Save {}, topping(["p1"]), History {}, Rules { ..rules, finish_bonus: 0 }).save
  expect unpaid == Save { levels: [top] }
  paid = merge(unpaid, topping(["p1"]), History {}, rules).save
  expect paid.coins == 10
  expect merge(paid, History {}, topping(["p1"]), Rules { ..rules, finish_bonus: each(0, 10, 25) })
    == Merged { save: paid, adjustments: [] }
}

test "replays pay for overuse, which isn't refunded when the boosters arrive later" {
  offers = Rules { ..rules, booster_prices: [BoosterPrice { booster: "hint", price: 15 }] }
  tablet = using("hint", ["u1"])
  merged = merge(Save { levels: [top] }, topping(["p1", "p2"]), tablet, offers)
  expect texts(merged) == [
    top_is_paid,
    top_is_paid,
    "Used hint (use u1).",
    "Charged 15 coins for overusing hint by 1.",
  ]
  expect merged.save.coins == 5

  later = merge(merged.save, buying("t1", 0, [hints(5)]), tablet, offers).save
  expect (later.coins, later.stock) == (5, [hints(5)])
}

// There are few ids, levels and results, so ties and copies are common.
type Name = a | b | c
data Sent { id: Name, level: Name, is_top: Bool }
data Round { phone: List<Sent>, tablet: List<Sent>, bonus: u8 }

fn sending(sent: [Sent]) -> History {
  with_ids(
    sent.map(
      Sent { id, level, is_top } => (
        id.name,
        Level { id: level.name, stars: if is_top { 3 } else { 1 }, score: 950 },
      )
    )
  )
}

test "over any merges, the coins are one bonus for each id and level" (rounds: List<Round>) {
  var save = Save {}, plays = Set<(Name, Name)>(), earned = 0
  for Round { phone, tablet, bonus } in rounds {
    save = merge(save, sending(phone), sending(tablet), Rules { ..rules, finish_bonus: bonus }).save
    for sent in phone + tablet {
      if bonus > 0 and plays.add((sent.id, sent.level)) { earned += bonus }
    }

    expect save.coins == earned
  }
}

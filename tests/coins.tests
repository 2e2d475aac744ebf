// Whole merges of players who buy and spend coins.

import ../savemerge { Rules, Save, merge }
import ../parts/histories { History }
import ../parts/spending { Spend, Unlock }
import ../parts/streaks { Calendar }
import ../parts/values { Coins, Id }
import ./helpers { buying, paying, texts }

const rules = Rules { calendar: Calendar { earliest: 1, today: 10 }, daily_bonus: 5 }

test "each transaction adds its coins to the balance once" {
  expect merge(Save { coins: 5 }, buying("t1", 100), buying("t2", 30), rules).save.coins == 135
  expect merge(Save { coins: 5 }, buying("t1", 100), buying("t1", 100), rules).save.coins == 105
}

test "a balance that doesn't fit is refused" {
  most = Int.max_value()
  expect merge(Save {}, buying("t1", most), History {}, rules).save.coins == most
  expect merge(Save {}, buying("t1", most), buying("t2", 1), rules) fails :too_many_coins
}

test "the same coins spent on both devices are forgiven in a line of their own" {
  merged = merge(Save { coins: 100 }, paying("p1", 80), paying("t1", 70), rules)
  expect merged.save.coins == 0
  expect merged.save.spends.size == 2
  expect merged.adjustments.map(line => line.coins()) == [-80, -70, 50]
  expect merged.adjustments[2].explain() == "Forgave 50 coins of overspending."
}

test "a spend that comes back at another price isn't charged again" {
  save = merge(Save { coins: 100 }, paying("p1", 30), History {}, rules).save
  expect save.coins == 70
  expect merge(save, paying("p1", each(25, 35)), History {}, rules).save == save
}

test "a spend that both devices report at different prices costs the lower one" {
  save = merge(Save { coins: 100 }, paying("p1", 30), paying("p1", 25), rules).save
  expect save == Save { coins: 75, spends: paying("p1", 25).spends }
}

test "spending exactly the balance needs no forgiveness" {
  merged = merge(Save { coins: 100 }, paying("p1", 30), paying("t1", 70), rules)
  expect merged.save.coins == 0
  expect merged.adjustments.map(line => line.coins()) == [-30, -70]
}

test "one device's income pays for the other's spending before any is forgiven" {
  expect merge(Save { coins: 10 }, paying("p1", 50), buying("t1", 100), rules).save.coins == 60
}

// This is why the server mustn't store a merge that forgives while a purchase is unverified.
test "a late purchase changes the balance only if spending was forgiven without it" (
  coins: u8,
  price: u8,
  bought: u8,
) {
  shared = Save { coins }
  on_time = merge(shared, paying("p1", price), buying("t1", bought), rules).save
  without = merge(shared, paying("p1", price), History {}, rules)
  late = merge(without.save, buying("t1", bought), History {}, rules).save
  forgiven = if without.adjustments.last() is some(:overspending_forgiven(amount)) {
    Int(amount)
  } else {
    0
  }

  expect late.coins == on_time.coins + min(forgiven, Int(bought))
}

test "a shortfall that doesn't fit is refused" {
  most = Int.max_value()
  expect merge(Save { coins: most }, paying("p1", most), paying("t1", most), rules).save.coins == 0
  expect merge(Save {}, paying("p1", most), paying("t1", 1), rules) fails :too_many_coins
}

test "a player with a large balance and many spends can sync" {
  spends = List.filled_by(500, i => Spend { id: "p{i}", item: "hint", price: 10 })
  expect merge(Save { coins: 100_000 }, History { spends }, buying("t1", 5_000), rules).save.coins
    == 100_000
}

test "amounts too large for 64 bits are merged if they cancel out" {
  most = Int.max_value()
  phone = History { ..buying("t1", most), spends: paying("p1", most).spends }
  tablet = History { ..buying("t2", most), spends: paying("t1", most).spends }
  expect merge(Save { coins: 7 }, phone, tablet, rules).save.coins == 7
}

fn unlocking(item: Id, price: Coins) -> History { History { unlocks: [Unlock { item, price }] } }

test "an item that's unlocked for less in a later merge brings no refund" {
  save = merge(Save { coins: 100 }, unlocking("night", 80), History {}, rules).save
  expect save.coins == 20

  merged = merge(save, History {}, unlocking("night", 60), rules)
  expect merged.save == save
  expect texts(merged) == ["Didn't charge 60 coins to unlock night again."]
}

import ./parts/values { Id }

test "levels from the save and from both devices are kept" {
  shared = Save { coins: 7, levels: [Level { id: "1", stars: 1, score: 10 }] }
  phone = History { finishes: [Level { id: "3", stars: 3, score: 30 }] }
  tablet = History { finishes: [Level { id: "2", stars: 2, score: 20 }] }
  save = merge(shared, phone, tablet).save
  expect save.levels.map(level => level.score) == [10, 20, 30]
  expect save.coins == 7
}

fn buying(transaction: Id, coins: Coins) -> History {
  History { verified_purchases: [Purchase { transaction, product: "pack", coins }] }
}

test "each transaction adds its coins to the balance once" {
  expect merge(Save { coins: 5 }, buying("t1", 100), buying("t2", 30)).save.coins == 135
  expect merge(Save { coins: 5 }, buying("t1", 100), buying("t1", 100)).save.coins == 105
}

test "a balance that doesn't fit is refused" {
  most = Int.max_value()
  expect merge(Save {}, buying("t1", most), History {}).save.coins == most
  expect merge(Save {}, buying("t1", most), buying("t2", 1)) fails :too_many_coins
}

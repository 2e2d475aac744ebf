test "levels from the save and from both devices are kept" {
  shared = Save { coins: 7, levels: [Level { id: "1", stars: 1, score: 10 }] }
  phone = History { finishes: [Level { id: "3", stars: 3, score: 30 }] }
  tablet = History { finishes: [Level { id: "2", stars: 2, score: 20 }] }
  save = merge(shared, phone, tablet).save
  expect save.levels.map(level => level.score) == [10, 20, 30]
  expect save.coins == 7
}

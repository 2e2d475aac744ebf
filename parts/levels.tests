fn level(id: Id, stars: u8, score: Int) -> Level { Level { id, stars, score } }

fn explained(saved: [Level], finishes: [Level]) -> List<Text> {
  merge(saved, finishes).1.map(line => line.explain())
}

test "the best stars and the best score may come from different finishes" {
  (best, _) = merge([level("a", 1, 500)], [level("a", 3, 100), level("a", 2, 900)])
  expect best == [level("a", 3, 900)]
}

test "a finish with no stars and no points still counts" {
  expect merge([], [level("a", 0, 0), level("b", 0, -5)]).0 == [level("a", 0, 0), level("b", 0, -5)]
}

test "a new or better level gets one line, and a worse finish gets none" {
  saved = [level("a", 1, 500), level("b", 3, 700)]
  finishes = [level("c", 1, 1), level("b", 2, 600), level("a", 2, 800), level("a", 2, 1200)]
  expect explained(saved, finishes) == [
    "Improved level a from 1 star and 500 points to 2 stars and 1,200 points.",
    "Finished level c with 1 star and 1 point.",
  ]
}

test "a save that's out of order or repeats a level is tidied" {
  saved = [level("b", 1, 9), level("a", 1, 1), level("b", 2, 3)]
  expect merge(saved, []) == ([level("a", 1, 1), level("b", 2, 9)], [])
}

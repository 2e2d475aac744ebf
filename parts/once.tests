test "only the first report of what isn't saved is fresh" {
  expect sift([5, 1, 5], [3, 1, 3, 2])
    == Sifted { all: [1, 2, 3, 5], fresh: [3, 2], repeats: [1, 3] }
}

test "each known entry cancels one copy of itself" {
  expect surplus([1, 2, 2, 2, 4, 5], [5, 2, 3, 5]) == [1, 2, 2, 4]
}

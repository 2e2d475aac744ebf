// From 2027-01-01 to 2027-01-07.
const week = Calendar { earliest: 20_819, today: 20_825 }

test "each day's bonus is paid once" {
  (days, lines) = merge_days([20_819], [20_819, 20_825, 20_825], week, 5)
  expect days == [20_819, 20_825]
  expect lines.map(line => (line.coins(), line.explain())) == [
    (5, "Paid 5 coins for checking in on 2027-01-07."),
    (0, "Didn't pay again for checking in on 2027-01-01."),
    (0, "Didn't pay again for checking in on 2027-01-07."),
  ]
}

test "a check-in from a wrong clock is refused" {
  (days, lines) = merge_days([], [20_818, 20_827, i32.max_value()], week, 5)
  expect days == []
  expect lines.map(line => (line.coins(), line.explain())) == [
    (0, "Refused a check-in on 2026-12-31, which is too early or in the future."),
    (0, "Refused a check-in on 2027-01-09, which is too early or in the future."),
    (0, "Refused a check-in on day 2147483647, which is too early or in the future."),
  ]
}

test "tomorrow's check-in is paid, even at the end of time" {
  today: Day = each(20_825, i32.max_value() - 1)
  (days, lines) = merge_days([], [today + 1], Calendar { earliest: 0, today }, 5)
  expect (days, lines.map(line => line.coins())) == ([today + 1], [5])
  expect merge_days([], [i32.min_value()], Calendar { earliest: 0, today: today + 1 }, 5).0 == []
}

test "a saved day is kept even if it's outside the calendar" {
  expect merge_days([30_000, 3], [], week, 5) == ([3, 30_000], [])
}

fn current_and_longest(days: [Day], today: Day) -> (Int, Int) {
  (streak, _) = rebuild(Streak {}, days, today)
  (streak.current, streak.longest)
}

test current_and_longest {
  [], 9              => (0, 0)
  [7, 8, 9], 9       => (3, 3)
  [7, 8], 9          => (2, 2)
  [6, 7], 9          => (0, 2)
  [1, 2, 3, 7, 9], 9 => (1, 3)
  [8, 9, 10], 9      => (2, 3)
  [-1, 0, 1], 1      => (3, 3)
  [i32.min_value(), i32.max_value()], i32.min_value() => (1, 1)
}

test "a streak has a line only if it changed" {
  saved = Streak { current: 2, longest: 2 }
  expect rebuild(saved, [7, 8], 9) == (saved, [])
  expect rebuild(saved, [7, 8], 10).1.map(line => line.explain())
    == ["Rebuilt the streak from 2 days (longest 2) to 0 days (longest 2)."]
}

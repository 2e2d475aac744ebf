const welcome = Reward { id: "welcome", goal: :gift, coins: 50 }
const week = Reward { id: "week", goal: :streak(7), coins: 70 }

const five_stars = [
  Level { id: "a", stars: 3, score: 1 },
  Level { id: "b", stars: 2, score: 1 },
  Level { id: "c", stars: 0, score: 1 },
]

fn is_granted_unclaimed(goal: Goal) -> Bool {
  merge([], [], [Reward { id: "r", goal, coins: 1 }], five_stars, 3).0 == ["r"]
}

test is_granted_unclaimed {
  :gift                                   => false
  :level(LevelGoal { id: "b", stars: 2 }) => true
  :level(LevelGoal { id: "b", stars: 3 }) => false
  :level(LevelGoal { id: "c", stars: 0 }) => true
  :level(LevelGoal { id: "d", stars: 0 }) => false
  :total_stars(5)                         => true
  :total_stars(6)                         => false
  :streak(3)                              => true
  :streak(4)                              => false
}

test "a reward that both devices claim is granted once" {
  (granted, lines) = merge([], ["welcome", "welcome"], [welcome], five_stars, 3)
  expect granted == ["welcome"]
  expect lines.map(line => (line.coins(), line.explain())) == [
    (50, "Granted the reward welcome, worth 50 coins."),
    (0, "Didn't grant the reward welcome again."),
  ]
}

test "a saved reward isn't granted again, and is kept after it leaves the rules" {
  expect merge(["welcome", "old"], ["old", "welcome"], [welcome], five_stars, 3)
    == (["old", "welcome"], [:reward_repeated("old"), :reward_repeated("welcome")])
}

test "a claim that the rules don't bear out gets nothing" {
  (granted, lines) = merge([], ["jackpot", "week"], [week], five_stars, 3)
  expect granted == []
  expect lines.map(line => (line.coins(), line.explain())) == [
    (0, "Refused the reward jackpot, which isn't in the rules."),
    (0, "Refused the reward week, whose goal hasn't been met."),
  ]
}

test "rules that list an id twice are refused" {
  expect merge(
    [],
    [],
    [welcome, week, Reward { ..welcome, coins: 1 }],
    five_stars,
    3,
  ) fails :repeated_reward("welcome")
}

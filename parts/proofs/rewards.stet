// Lemmas about one-time rewards.

part of rewards

proof fn distinct_rewards_have_one_line(earned: [Reward]) {
  require earned.all_distinct(reward => reward.id)
  claim every id: Id {
    earned
        .map(reward => Adjustment.reward_granted(reward))
        .count(line => line is :reward_granted(reward) and reward.id == id)
      == if earned.any(reward => reward.id == id) { 1 } else { 0 }
  }
}

pub proof fn others_grant_nothing(
  above: [Adjustment],
  own: [Adjustment],
  below: [Adjustment],
  before: [Id],
  after: [Id],
) {
  require are_granted_once(own, before, after)
  require every line in above + below { line is not :reward_granted(_) }
  claim are_granted_once(above + own + below, before, after)
}

pub proof fn known_rewards_are_not_granted(lines: [Adjustment], before: [Id], after: [Id]) {
  require are_granted_once(lines, before, after)
  require every id in after { before.has(id) }
  claim every line in lines { line is not :reward_granted(_) }

  prove every line in lines { line is not :reward_granted(_) } by {
    if line is :reward_granted(reward) {
      prove lines.count(other => other is :reward_granted(done) and done.id == reward.id) > 0
    }
  }
}

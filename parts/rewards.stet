// Grants each one-time reward once, by what the merged progress has earned.

part proofs/rewards

import ./adjustments { Adjustment, total }
import ./boosters { BoosterCount }
import ./errors { MergeError }
import ./levels { Level }
import ./once
import ./values { Coins, Id }

// A reward that a player can get only once. One that isn't coins, such as a badge, has 0 coins.
pub data Reward { id: Id, goal: Goal, coins: Coins, boosters: List<BoosterCount> = [] }

// What earns a reward.
pub type Goal =
  // Claiming it on a device is enough.
  | gift
  // Finishing a level with at least some number of stars.
  | level(LevelGoal)
  // Having at least this many stars over all levels.
  | total_stars(Size)
  // Having had a streak of at least this many days.
  | streak(Size)

pub data LevelGoal { id: Id, stars: u8 }

// What goals are judged by.
type Progress { stars: Map<Id, u8>, total_stars: Int, longest_streak: Size }

fn Progress.new(best: [Level], longest_streak: Size) -> Progress {
  Progress {
    stars: Map.of(best, level => (level.id, level.stars)),
    total_stars: best.sum(level => Int(level.stars)),
    longest_streak,
  }
}

fn Progress.meets(self, goal: Goal, is_claimed: Bool) -> Bool {
  match goal {
    :gift => is_claimed
    :level(level) => @stars.get(level.id) is some(stars) and stars >= level.stars
    :total_stars(stars) => @total_stars >= stars
    :streak(days) => @longest_streak >= days
  }
}

spec fn is_earned(reward: Reward, claims: [Id], best: [Level], longest_streak: Int) -> Bool {
  match reward.goal {
    :gift => claims.has(reward.id)
    :level(goal) => any level in best { level.id == goal.id and level.stars >= goal.stars }
    :total_stars(stars) => best.sum(level => Int(level.stars)) >= stars
    :streak(days) => longest_streak >= days
  }
}

// The rewards that are kept are just those that were saved, and those on offer that are earned.
pub spec fn are_earned(
  kept: [Id],
  saved: [Id],
  claims: [Id],
  offered: [Reward],
  best: [Level],
  longest_streak: Int,
) -> Bool {
  every id: Id {
    kept.has(id)
      == (saved.has(id)
        or offered.any(
          reward => reward.id == id and is_earned(reward, claims, best, longest_streak)
        ))
  }
}

// A reward's id has one granting line if it's newly in the save, and otherwise none.
pub spec fn are_granted_once(lines: [Adjustment], before: [Id], after: [Id]) -> Bool {
  (every id in before { after.has(id) }) and every id: Id {
    lines.count(line => line is :reward_granted(reward) and reward.id == id)
      == if after.has(id) and not before.has(id) { 1 } else { 0 }
  }
}

// A line grants a reward just as the rules list it, and so with all its coins.
pub spec fn are_granted_as_offered(lines: [Adjustment], offered: [Reward]) -> Bool {
  every line in lines {
    if line is :reward_granted(reward) { offered.has(reward) }
  }
}

// A player is never told that a reward was refused when their save has it.
pub spec fn are_refusals_true(lines: [Adjustment], kept: [Id]) -> Bool {
  every line in lines {
    if line is :reward_unearned(id) | :reward_unknown(id) { not kept.has(id) }
  }
}

// Returns the sorted ids of all the rewards that the player has had. There's a line for each one
// that's granted now, and for each claim that gets nothing.
pub fn merge(
  saved: [Id],
  claims: [Id],
  offered: [Reward],
  best: [Level],
  longest_streak: Size,
) -> (List<Id>, List<Adjustment>) {
  proved require best.all_distinct(level => level.id)
  claim fails == not offered.all_distinct(reward => reward.id)
  claim if fails error {
    error is :repeated_reward(id) and offered.count(reward => reward.id == id) > 1
  }

  claim if succeeds {
    are_earned(result.0, saved, claims, offered, best, longest_streak)
  }

  claim if succeeds { once.is_rising(result.0) }
  claim if succeeds { are_granted_once(result.1, saved, result.0) }
  claim if succeeds { are_granted_as_offered(result.1, offered) }
  claim if succeeds { are_refusals_true(result.1, result.0) }
  claim if succeeds { 0 <= total(result.1) <= offered.sum(reward => reward.coins) }
  claim if succeeds {
    every line in result.1 {
      line is :reward_granted(_) | :reward_repeated(_) | :reward_unearned(_) | :reward_unknown(_)
    }
  }

  offered_ids = offered.map(reward => reward.id)
  if once.find_repeat(offered_ids) is some(id) { fail MergeError.repeated_reward(id) }

  progress = Progress(best, longest_streak)
  had = Set.of(saved)
  claimed = Set.of(claims)
  earned = offered.filter(
    reward => not had.has(reward.id) and progress.meets(reward.goal, claimed.has(reward.id))
  )
  prove every reward in offered {
    progress.meets(reward.goal, claimed.has(reward.id))
      == is_earned(reward, claims, best, longest_streak)
  }

  granted = Set.of(saved + earned.map(reward => reward.id))

  lines = earned.map(reward => Adjustment.reward_granted(reward))
  declined = decline(claims, had, granted, Set.of(offered_ids))
  prove earned.all_distinct(reward => reward.id)
  proof distinct_rewards_have_one_line(earned)
  prove every id: Id {
    declined.count(line => line is :reward_granted(reward) and reward.id == id) == 0
  }

  prove every id: Id {
    (granted.has(id) and not saved.has(id)) == earned.any(reward => reward.id == id)
  }

  (granted.keys().sorted(), lines + declined)
}

// Explains each claim, apart from the first for a reward that's granted now.
fn decline(claims: [Id], had: Set<Id>, granted: Set<Id>, offered: Set<Id>) -> List<Adjustment> {
  claim every line in result {
    line is :reward_repeated(_) | :reward_unearned(_) | :reward_unknown(_)
  }

  claim every line in result {
    if line is :reward_unearned(id) | :reward_unknown(id) { not granted.has(id) }
  }

  var answered = copy had, lines = List<Adjustment>()
  for id in claims {
    if not granted.has(id) {
      lines.push(if offered.has(id) { :reward_unearned(id) } else { :reward_unknown(id) })
    } else if not answered.add(id) {
      lines.push(:reward_repeated(id))
    }
  }

  lines
}

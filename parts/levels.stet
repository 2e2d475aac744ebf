// Keeps the best result of each level.

part proofs/levels

import ./adjustments { Adjustment, Improvement }
import ./once
import ./values { Id }

// A finished level. In a history it's one finish, and in a save it's the most stars and the highest
// score of all the finishes, which may come from different ones.
pub data Level { id: Id, stars: u8, score: Int }

Level is Ordered

pub spec fn are_best(kept: [Level], finishes: [Level]) -> Bool {
  kept.all_distinct(level => level.id)
    and (every finish in finishes {
      any level in kept { covers(level, finish) }
    })
    and (every level in kept { was_reached(level, finishes) })
}

spec fn covers(level: Level, finish: Level) -> Bool {
  level.id == finish.id and level.stars >= finish.stars and level.score >= finish.score
}

spec fn was_reached(level: Level, finishes: [Level]) -> Bool {
  (any finish in finishes { finish.id == level.id and finish.stars == level.stars })
    and (any finish in finishes { finish.id == level.id and finish.score == level.score })
}

// Returns the best result of each level in order of id, and a line for each that's new or better.
pub fn merge(saved: [Level], finishes: [Level]) -> (List<Level>, List<Adjustment>) {
  claim are_best(result.0, saved + finishes)
  claim once.is_rising(result.0.map(level => level.id))
  claim every line in result.1 { line is :level_finished(_) | :level_improved(_) }

  before = best_of(saved)
  merged = best_of(saved + finishes).values().sorted()
  (merged, merged.filter_map(level => change(before.get(level.id), level)))
}

fn best_of(finishes: [Level]) -> Map<Id, Level> {
  claim every id, level in result { level.id == id and was_reached(level, finishes) }
  claim every finish in finishes {
    result.get(finish.id) is some(level) and covers(level, finish)
  }

  var best = Map<Id, Level>()
  for finish in finishes {
    so_far = best.get(finish.id) else finish
    best[finish.id] = Level {
      id: finish.id,
      stars: max(so_far.stars, finish.stars),
      score: max(so_far.score, finish.score),
    }
  }

  best
}

fn change(saved: Level?, after: Level) -> Adjustment? {
  before = saved else return :level_finished(after)
  if before == after { none } else { :level_improved(Improvement { before, after }) }
}

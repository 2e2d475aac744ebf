// The lines of a merge's explanation.

import ./levels { Level }

// One thing that a merge changed, or declined to change.
pub type Adjustment =
  // The shared save didn't have this level.
  | level_finished(Level)
  // The level has more stars or a higher score than it had in the shared save.
  | level_improved(Improvement)

pub data Improvement { before: Level, after: Level }

// Says what happened, in an English sentence.
export fn Adjustment.explain(self) -> Text {
  match self {
    :level_finished(level) => "Finished level {level.id} with {outcome(level)}."
    :level_improved(Improvement { before, after }) =>
      "Improved level {after.id} from {outcome(before)} to {outcome(after)}."
  }
}

fn outcome(level: Level) -> Text {
  "{Int(level.stars).with_noun("star")} and {level.score.with_noun("point")}"
}

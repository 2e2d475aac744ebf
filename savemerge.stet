// Merges the puzzle progress that a player made offline on two devices into one save.

import ./parts/adjustments { Adjustment }
import ./parts/levels { Level }
import ./parts/values { Coins }

// A player's progress. A new player's is empty. A merge accepts its lists in any order, and returns
// them sorted and without repeats.
pub data Save { coins: Coins = 0, levels: List<Level> = [] }

// What one device did since it last got a save. The order of each list doesn't matter.
pub data History { finishes: List<Level> = [] }

pub data Merged { save: Save, adjustments: List<Adjustment> }

// Adds the play in two devices' histories to the last shared save.
export fn merge(shared: Save, first: History, second: History) -> Merged {
  apply(shared, pool(first, second))
}

// Makes one history of two. Sorting leaves no trace of which device an entry came from, so nothing
// after this can favor either.
fn pool(first: History, second: History) -> History {
  History { finishes: (first.finishes + second.finishes).sorted() }
}

fn apply(shared: Save, played: History) -> Merged {
  (best, level_lines) = levels.merge(shared.levels, played.finishes)
  Merged { save: Save { coins: shared.coins, levels: best }, adjustments: level_lines }
}

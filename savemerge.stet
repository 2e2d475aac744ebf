// Merges the puzzle progress that a player made offline on two devices into one save.

import ./parts/adjustments { Adjustment }
import ./parts/errors { MergeError }
import ./parts/levels { Level }
import ./parts/purchases { Purchase }
import ./parts/values { Coins }
import ./parts/wallet

// A player's progress. A new player's is empty. A merge accepts its lists in any order, and returns
// them sorted and without repeats.
pub data Save { coins: Coins = 0, levels: List<Level> = [], purchases: List<Purchase> = [] }

// What one device did since it last got a save. The order of each list doesn't matter.
pub data History {
  finishes: List<Level> = [],
  // Leave out a purchase until it's verified, and pass it to a later merge.
  verified_purchases: List<Purchase> = [],
}

pub data Merged { save: Save, adjustments: List<Adjustment> }

// Adds the play in two devices' histories to the last shared save.
export fn merge(shared: Save, first: History, second: History) -> Merged fails MergeError {
  apply(shared, pool(first, second))
}

// Makes one history of two. Sorting leaves no trace of which device an entry came from, so nothing
// after this can favor either.
fn pool(first: History, second: History) -> History {
  History {
    finishes: (first.finishes + second.finishes).sorted(),
    verified_purchases: (first.verified_purchases + second.verified_purchases).sorted(),
  }
}

fn apply(shared: Save, played: History) -> Merged {
  (best, level_lines) = levels.merge(shared.levels, played.finishes)
  (bought, purchase_lines) = purchases.merge(shared.purchases, played.verified_purchases)

  lines = level_lines + purchase_lines
  coins = wallet.settle(shared.coins, lines)
  Merged { save: Save { coins, levels: best, purchases: bought }, adjustments: lines }
}

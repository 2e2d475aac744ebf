// The lines of a merge's explanation.

import ./levels { Level }
import ./purchases { Purchase }

// One thing that a merge changed, or declined to change.
pub type Adjustment =
  // The shared save didn't have this level.
  | level_finished(Level)
  // The level has more stars or a higher score than it had in the shared save.
  | level_improved(Improvement)
  // The purchase was added to the save, and its coins to the balance.
  | purchase_credited(Purchase)
  // The purchase has been credited already, in the shared save or by another line.
  | purchase_repeated(Purchase)

pub data Improvement { before: Level, after: Level }

// Returns what this line added to the balance, which is negative for a charge.
export fn Adjustment.coins(self) -> Int {
  match self {
    :purchase_credited(purchase) => purchase.coins
    :level_finished(_) | :level_improved(_) | :purchase_repeated(_) => 0
  }
}

// Says what happened, in an English sentence.
export fn Adjustment.explain(self) -> Text {
  match self {
    :level_finished(level) => "Finished level {level.id} with {outcome(level)}."
    :level_improved(Improvement { before, after }) =>
      "Improved level {after.id} from {outcome(before)} to {outcome(after)}."
    :purchase_credited(purchase) => "Credited {amount(purchase.coins)} for {receipt(purchase)}."
    :purchase_repeated(purchase) => "Didn't credit {receipt(purchase)} again."
  }
}

fn outcome(level: Level) -> Text {
  "{Int(level.stars).with_noun("star")} and {level.score.with_noun("point")}"
}

fn amount(coins: Int) -> Text { coins.with_noun("coin") }

fn receipt(purchase: Purchase) -> Text { "{purchase.product} (transaction {purchase.transaction})" }

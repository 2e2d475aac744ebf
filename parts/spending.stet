// Charges for what the player bought with coins.

import ./adjustments { Adjustment }
import ./once
import ./values { Coins, Id }

// Coins spent on something that can be bought again, such as a hint. The id tells it from the
// player's other spends on any device, so use a UUID, or the device's id and a counter.
pub data Spend { id: Id, item: Id, price: Coins }

// Coins spent on something that's owned for good, such as a theme.
pub data Unlock { item: Id, price: Coins }

Spend is Ordered
Unlock is Ordered

// Returns every spend in order of id, and a line for each in `reported`. Spends that share an id
// but differ in item or price aren't copies of each other, so each is charged.
pub fn merge_spends(saved: [Spend], reported: [Spend]) -> (List<Spend>, List<Adjustment>) {
  claim every line in result.1 { line is :spend_charged(_) | :spend_repeated(_) }

  sifted = once.sift(saved, reported)
  charged = sifted.fresh.map(spend => Adjustment.spend_charged(spend))
  repeated = sifted.repeats.map(spend => Adjustment.spend_repeated(spend))
  (sifted.all, charged + repeated)
}

// Returns the items that the player owns, sorted, and a line for each in `reported`.
pub fn merge_unlocks(saved: [Id], reported: [Unlock]) -> (List<Id>, List<Adjustment>) {
  claim every line in result.1 { line is :unlock_charged(_) | :unlock_repeated(_) }

  var owned = Set.of(saved), lines = List<Adjustment>()

  // An item's lowest price sorts first, and so is the one that's charged.
  for unlock in reported.sorted() {
    lines.push(
      if owned.add(unlock.item) { :unlock_charged(unlock) } else { :unlock_repeated(unlock) }
    )
  }

  (owned.keys().sorted(), lines)
}

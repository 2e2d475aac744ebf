// Charges for what the player bought with coins.

import ./adjustments { Adjustment, total }
import ./once
import ./values { Coins, Id }

// Coins spent on something that can be bought again, such as a hint. The id tells it from the
// player's other spends on any device, so use a UUID, or the device's id and a counter.
pub data Spend { id: Id, item: Id, price: Coins }

// Coins spent on something that's owned for good, such as a theme.
pub data Unlock { item: Id, price: Coins }

Spend is Ordered
Unlock is Ordered

// Every spend is kept, and has one charging line unless it was saved.
pub spec fn are_charged_once(
  lines: [Adjustment],
  saved: [Spend],
  reported: [Spend],
  kept: [Spend],
) -> Bool {
  every spend: Spend {
    kept.has(spend) == (saved.has(spend) or reported.has(spend))
      and lines.count_of(:spend_charged(spend))
        == if reported.has(spend) and not saved.has(spend) { 1 } else { 0 }
  }
}

// Every item is kept, and has one charging line unless it was saved.
pub spec fn are_unlocked_once(
  lines: [Adjustment],
  saved: [Id],
  reported: [Unlock],
  kept: [Id],
) -> Bool {
  every item: Id {
    kept.has(item) == (saved.has(item) or reported.any(unlock => unlock.item == item))
      and lines.count(line => line is :unlock_charged(unlock) and unlock.item == item)
        == if kept.has(item) and not saved.has(item) { 1 } else { 0 }
  }
}

// An item is charged at a price that a device reported, and no device reported a lower one.
pub spec fn are_unlocked_cheapest(lines: [Adjustment], reported: [Unlock]) -> Bool {
  every line in lines {
    if line is :unlock_charged(unlock) { is_cheapest(unlock, reported) }
  }
}

spec fn is_cheapest(unlock: Unlock, reported: [Unlock]) -> Bool {
  reported.has(unlock) and every other in reported {
    if other.item == unlock.item { unlock.price <= other.price }
  }
}

// Returns every spend in order of id, and a line for each in `reported`. Spends that share an id
// but differ in item or price aren't copies of each other, so each is charged.
pub fn merge_spends(saved: [Spend], reported: [Spend]) -> (List<Spend>, List<Adjustment>) {
  claim once.is_rising(result.0)
  claim are_charged_once(result.1, saved, reported, result.0)
  claim 0 <= -total(result.1) <= reported.sum(spend => spend.price)
  claim every line in result.1 { line is :spend_charged(_) | :spend_repeated(_) }

  sifted = once.sift(saved, reported)
  charged = sifted.fresh.map(spend => Adjustment.spend_charged(spend))
  repeated = sifted.repeats.map(spend => Adjustment.spend_repeated(spend))
  proof permutation_sum(sifted.fresh + sifted.repeats, reported, spend => spend.price)
  prove total(repeated) == 0
  (sifted.all, charged + repeated)
}

// Returns the items that the player owns, sorted, and a line for each in `reported`.
pub fn merge_unlocks(saved: [Id], reported: [Unlock]) -> (List<Id>, List<Adjustment>) {
  claim once.is_rising(result.0)
  claim are_unlocked_once(result.1, saved, reported, result.0)
  claim are_unlocked_cheapest(result.1, reported)
  claim 0 <= -total(result.1) <= reported.sum(unlock => unlock.price)
  claim every line in result.1 { line is :unlock_charged(_) | :unlock_repeated(_) }

  var owned = Set.of(saved), lines = List<Adjustment>()

  // An item's lowest price sorts first, and so is the one that's charged.
  in_order = reported.sorted()
  for at, unlock in in_order {
    invariant every item: Id {
      owned.has(item) == (saved.has(item) or in_order[..at].any(done => done.item == item))
    }

    invariant every item: Id {
      lines.count(line => line is :unlock_charged(done) and done.item == item)
        == if owned.has(item) and not saved.has(item) { 1 } else { 0 }
    }

    invariant are_unlocked_cheapest(lines, in_order)
    invariant 0 <= -total(lines) <= in_order[..at].sum(done => done.price)

    lines.push(
      if owned.add(unlock.item) { :unlock_charged(unlock) } else { :unlock_repeated(unlock) }
    )
  }

  (owned.keys().sorted(), lines)
}

pub proof fn others_charge_no_spend(
  above: [Adjustment],
  own: [Adjustment],
  below: [Adjustment],
  saved: [Spend],
  reported: [Spend],
  kept: [Spend],
) {
  require are_charged_once(own, saved, reported, kept)
  require every line in above + below { line is not :spend_charged(_) }
  claim are_charged_once(above + own + below, saved, reported, kept)
}

pub proof fn others_charge_no_unlock(
  above: [Adjustment],
  own: [Adjustment],
  saved: [Id],
  reported: [Unlock],
  kept: [Id],
) {
  require are_unlocked_once(own, saved, reported, kept)
  require every line in above { line is not :unlock_charged(_) }
  claim are_unlocked_once(above + own, saved, reported, kept)
}

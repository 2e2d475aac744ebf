// Charges for what the player bought with coins.

part proofs/spending

import ./adjustments { Adjustment, total }
import ./boosters { BoosterCount }
import ./once
import ./values { Coins, Id }

// Coins spent on something that can be bought again, such as a hint. The id tells it from the
// player's other spends on any device, so use a UUID, or the device's id and a counter. One that
// comes again with the same id and item is a repeat, whatever its price and boosters.
pub data Spend { id: Id, item: Id, price: Coins, boosters: List<BoosterCount> = [] }

// Coins spent on something that's owned for good, such as a theme.
pub data Unlock { item: Id, price: Coins }

Spend is Ordered
Unlock is Ordered

pub spec fn has_spend(spends: [Spend], id: Id, item: Id) -> Bool {
  spends.any(spend => spend.id == id and spend.item == item)
}

// Every spend has one charging line unless it was saved, and is kept as it was saved or charged.
pub spec fn are_charged_once(
  lines: [Adjustment],
  saved: [Spend],
  reported: [Spend],
  kept: [Spend],
) -> Bool {
  (every spend: Spend {
    kept.has(spend) == (saved.has(spend) or lines.has(:spend_charged(spend)))
  })
    and every id: Id {
      every item: Id {
        lines.count(line => line is :spend_charged(spend) and spend.id == id and spend.item == item)
          == if has_spend(reported, id, item) and not has_spend(saved, id, item) { 1 } else { 0 }
      }
    }
}

// A spend is charged at a price that a device reported, and no device reported a lower one.
pub spec fn are_charged_cheapest(lines: [Adjustment], reported: [Spend]) -> Bool {
  every line in lines {
    if line is :spend_charged(spend) { is_cheapest_spend(spend, reported) }
  }
}

spec fn is_cheapest_spend(spend: Spend, reported: [Spend]) -> Bool {
  (any other in reported { is_copy(other, spend) and other.price == spend.price })
    and every other in reported {
      if is_copy(other, spend) { spend.price <= other.price }
    }
}

spec fn is_copy(a: Spend, b: Spend) -> Bool { a.id == b.id and a.item == b.item }

// A spend that's charged has the most of each booster that any of its copies has.
pub spec fn are_charged_with_most_boosters(lines: [Adjustment], reported: [Spend]) -> Bool {
  every line in lines {
    if line is :spend_charged(spend) { has_most_boosters(spend, reported) }
  }
}

spec fn has_most_boosters(spend: Spend, reported: [Spend]) -> Bool {
  boosters.is_distinct(spend.boosters)
    and (every entry in spend.boosters {
      any other in reported { is_copy(other, spend) and other.boosters.has(entry) }
    })
    and every other in reported {
      if is_copy(other, spend) { boosters.covers(spend.boosters, other.boosters) }
    }
}

// Every item is kept, and has one charging line unless it was saved.
pub spec fn are_unlocked_once(
  lines: [Adjustment],
  saved: [Id],
  reported: [Unlock],
  kept: [Id],
) -> Bool {
  every item: Id {
    kept.has(item) == (saved.has(item) or reported.any(unlock => unlock.item == item))
      and lines.count(line => line is :unlock_charged(unlock) and unlock.item == item)
        == if kept.has(item) and not saved.has(item) { 1 } else { 0 }
  }
}

// An item is charged at a price that a device reported, and no device reported a lower one.
pub spec fn are_unlocked_cheapest(lines: [Adjustment], reported: [Unlock]) -> Bool {
  every line in lines {
    if line is :unlock_charged(unlock) { is_cheapest(unlock, reported) }
  }
}

spec fn is_cheapest(unlock: Unlock, reported: [Unlock]) -> Bool {
  reported.has(unlock) and every other in reported {
    if other.item == unlock.item { unlock.price <= other.price }
  }
}

// Returns every spend in order of id, and a line for each in `reported`. Spends that share an id
// but differ in item aren't copies of each other, so each is charged.
pub fn merge_spends(saved: [Spend], reported: [Spend]) -> (List<Spend>, List<Adjustment>) {
  claim once.is_rising(result.0)
  claim are_charged_once(result.1, saved, reported, result.0)
  claim are_charged_cheapest(result.1, reported)
  claim are_charged_with_most_boosters(result.1, reported)
  claim 0 <= -total(result.1) <= reported.sum(spend => spend.price)
  claim every line in result.1 { line is :spend_charged(_) | :spend_repeated(_) }

  (fresh, repeats) = sift_spends(saved, reported)
  charged = fresh.map(spend => Adjustment.spend_charged(spend))
  repeated = repeats.map(spend => Adjustment.spend_repeated(spend))
  prove total(repeated) == 0
  prove every spend: Spend {
    (charged + repeated).has(:spend_charged(spend)) == fresh.has(spend)
  }

  kept = Set.of(saved + fresh).keys()
  proof spends_are_sortable(kept)
  (kept.sorted(), charged + repeated)
}

// Returns the spends to charge for, each with the most boosters of any copy, and the repeats.
fn sift_spends(saved: [Spend], reported: [Spend]) -> (List<Spend>, List<Spend>) {
  claim every id: Id {
    every item: Id {
      result.0.count(spend => spend.id == id and spend.item == item)
        == if has_spend(reported, id, item) and not has_spend(saved, id, item) { 1 } else { 0 }
    }
  }

  claim every spend in result.0 { is_cheapest_spend(spend, reported) }
  claim every spend in result.0 { has_most_boosters(spend, reported) }
  claim 0 <= result.0.sum(spend => spend.price) <= reported.sum(spend => spend.price)

  carriers = reported
    .filter(spend => not spend.boosters.is_empty())
    .group_by(spend => (spend.id, spend.item))
  var seen = Set.of(saved.map(spend => (spend.id, spend.item)))
  var fresh = List<Spend>(), repeats = List<Spend>()

  // A spend's lowest price sorts first, and so is the one that's charged.
  proof spends_are_sortable(reported)
  in_order = reported.sorted()
  for at, spend in in_order {
    invariant every id: Id {
      every item: Id {
        seen.has((id, item)) == (has_spend(saved, id, item) or has_spend(in_order[..at], id, item))
      }
    }

    invariant every id: Id {
      every item: Id {
        fresh.count(done => done.id == id and done.item == item)
          == if seen.has((id, item)) and not has_spend(saved, id, item) { 1 } else { 0 }
      }
    }

    invariant every done in fresh { is_cheapest_spend(done, in_order) }
    invariant every done in fresh { has_most_boosters(done, reported) }
    invariant 0 <= fresh.sum(done => done.price) <= in_order[..at].sum(done => done.price)

    key = (spend.id, spend.item)
    if seen.add(key) {
      copies = carriers.get(key) else []
      prove every other in copies { reported.has(other) and is_copy(other, spend) }
      prove every other in reported {
        if is_copy(other, spend) { other.boosters.is_empty() or copies.has(other) }
      }

      fullest = with_most_boosters(spend, copies)
      prove has_most_boosters(fullest, reported)
      prove is_cheapest_spend(fullest, in_order)
      fresh.push(fullest)
    } else {
      repeats.push(spend)
    }
  }

  (fresh, repeats)
}

fn with_most_boosters(spend: Spend, copies: [Spend]) -> Spend {
  proved require every other in copies { is_copy(other, spend) }
  claim is_copy(result, spend) and result.price == spend.price
  claim has_most_boosters(result, copies)

  Spend { ..spend, boosters: boosters.most_of_each(copies.flat_map(other => other.boosters)) }
}

// Returns the items that the player owns, sorted, and a line for each in `reported`.
pub fn merge_unlocks(saved: [Id], reported: [Unlock]) -> (List<Id>, List<Adjustment>) {
  claim once.is_rising(result.0)
  claim are_unlocked_once(result.1, saved, reported, result.0)
  claim are_unlocked_cheapest(result.1, reported)
  claim 0 <= -total(result.1) <= reported.sum(unlock => unlock.price)
  claim every line in result.1 { line is :unlock_charged(_) | :unlock_repeated(_) }

  var owned = Set.of(saved), lines = List<Adjustment>()

  // An item's lowest price sorts first, and so is the one that's charged.
  in_order = reported.sorted()
  for at, unlock in in_order {
    invariant every item: Id {
      owned.has(item) == (saved.has(item) or in_order[..at].any(done => done.item == item))
    }

    invariant every item: Id {
      lines.count(line => line is :unlock_charged(done) and done.item == item)
        == if owned.has(item) and not saved.has(item) { 1 } else { 0 }
    }

    invariant are_unlocked_cheapest(lines, in_order)
    invariant 0 <= -total(lines) <= in_order[..at].sum(done => done.price)

    lines.push(
      if owned.add(unlock.item) { :unlock_charged(unlock) } else { :unlock_repeated(unlock) }
    )
  }

  (owned.keys().sorted(), lines)
}

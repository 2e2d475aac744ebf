// Compares merges with each other, on generated play and rules.

import ../../savemerge { Merged, Rules, Save, merge }
import ../../parts/histories { History }
import ../../parts/purchases { Purchase }
import ./generators { Action, Season, history, usual_rules }
import ./model { joined, prices_of, save_after }

test "neither the device nor the order of its play matters" (
  earlier: List<Action>,
  phone: List<Action>,
  tablet: List<Action>,
  season: Season,
) {
  rules = each(usual_rules, season.rules())
  shared = save_after(10, earlier)
  merged = merge(shared, history(phone), history(tablet), rules)
  expect merge(shared, history(tablet), history(phone), rules) == merged
  expect merge(shared, History {}, history(joined(phone, tablet).reversed()), rules) == merged

  // Only the finish bonus can tell a finish on both devices from two on one.
  unpaid = Rules { ..rules, finish_bonus: 0 }
  expect merge(shared, History {}, history((phone + tablet).reversed()), unpaid)
    == merge(shared, history(phone), history(tablet), unpaid)
}

test "play that's sent again changes nothing" (
  earlier: List<Action>,
  phone: List<Action>,
  tablet: List<Action>,
  season: Season,
) {
  rules = each(usual_rules, season.rules())
  save = merge(save_after(10, earlier), history(phone), history(tablet), rules).save
  again = merge(save, history(phone), history(tablet), rules)
  expect again.save == save
  expect again.adjustments.all(line => line.coins() == 0 and line.count() == 0)
  expect merge(save, History {}, History {}, rules) == Merged { save, adjustments: [] }
}

test "devices that sync one after the other end with the same progress" (
  phone: List<Action>,
  tablet: List<Action>,
  season: Season,
) {
  rules = each(usual_rules, season.rules())
  together = merge(Save {}, history(phone), history(tablet), rules).save
  halfway = merge(Save {}, history(phone), History {}, rules).save
  in_turn = merge(halfway, History {}, history(tablet), rules).save

  // The coins can differ, as the first merge can't know of the tablet's income or its lower prices.
  // So can the stock, and the boosters that a purchase brought.
  Save { coins, spends, stock, purchases, .. } = together
  expect Save { ..in_turn, coins, spends, stock, purchases } == together
  expect in_turn.purchases.map(purchase => Purchase { ..purchase, boosters: [] })
    == purchases.map(purchase => Purchase { ..purchase, boosters: [] })
  expect in_turn.spends.map(spend => (spend.id, spend.item))
    == together.spends.map(spend => (spend.id, spend.item))
  for spend in in_turn.spends {
    expect spend.price
      == (prices_of(spend, history(phone).spends).min()
        else prices_of(spend, history(tablet).spends).min())
  }
}

// Returns the merge, or the reason that it's refused, for any values that a caller can pass.
fn outcome(shared: Save, first: History, second: History, any_rules: Rules) -> (Merged?, Text) {
  merged = merge(shared, first, second, any_rules) catch error { return (none, error.explain()) }
  (merged, merged.adjustments.map(line => line.subject() + line.explain()).join("\n"))
}

test "any input is merged or refused the same way when it's swapped" (
  shared: Save,
  first: History,
  second: History,
  any_rules: Rules,
) {
  expect outcome(shared, first, second, any_rules) == outcome(shared, second, first, any_rules)
}

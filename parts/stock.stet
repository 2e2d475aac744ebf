// Works out the stock of boosters from the lines of the explanation, as the wallet does for coins.

import ./adjustments { Adjustment, OveruseCharge }
import ./boosters { BoosterCount }
import ./errors { MergeError }
import ./once
import ./values { Coins, Count, Id }

// One booster that was taken from stock. The id tells it from the player's other uses on any
// device. One that comes again with the same id and booster is a repeat.
pub data BoosterUse { id: Id, booster: Id }

BoosterUse is Ordered

// What each use of a booster costs when the stock doesn't cover it.
pub data BoosterPrice { booster: Id, price: Coins }

// Returns every use in order of id, and a line for each in `reported`.
pub fn merge_uses(
  saved: [BoosterUse],
  reported: [BoosterUse],
) -> (List<BoosterUse>, List<Adjustment>) {
  sifted = once.sift(saved, reported)
  counted = sifted.fresh.map(use => Adjustment.use_counted(use))
  repeated = sifted.repeats.map(use => Adjustment.use_repeated(use))
  (sifted.all, counted + repeated)
}

// Returns the closing stock, and `moves` booster by booster, with a line after each that's
// overused.
pub fn settle(
  opening: [BoosterCount],
  moves: [Adjustment],
  prices: [BoosterPrice],
) -> (List<BoosterCount>, List<Adjustment>) {
  saved = Map.of(opening, entry => (entry.booster, entry.count))
  priced = Map.of(prices, entry => (entry.booster, entry.price))
  groups = moves.group_by(line => line.booster())

  var closing = List<BoosterCount>(), lines = List<Adjustment>()
  for name in Set.of(opening.map(entry => Text(entry.booster)) + groups.keys()).keys().sorted() {
    booster: Id = name
    own = groups.get(booster) else []
    balance = (saved.get(booster) else 0) + own.sum(line => i128(line.count()))
    count = Count.of(balance.abs()) else fail MergeError.too_many_boosters(booster)

    lines.extend(own)
    if balance > 0 { closing.push(BoosterCount { booster, count }) }
    if balance < 0 { lines.push(overuse(booster, count, priced.get(booster))) }
  }

  (closing, lines)
}

fn overuse(booster: Id, count: Count, price: Coins?) -> Adjustment {
  each_costs = price else return :overuse_forgiven(BoosterCount { booster, count })
  coins = each_costs.checked_mul(count) else fail MergeError.overuse_too_costly(booster)
  :overuse_charged(OveruseCharge { booster, count, coins })
}

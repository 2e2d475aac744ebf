// Works out the stock of boosters from the lines of the explanation, as the wallet does for coins.

part proofs/stock

import ./adjustments { Adjustment, OveruseCharge, total, total_of }
import ./boosters { BoosterCount }
import ./errors { MergeError }
import ./once
import ./values { Coins, Count, Id }

// One booster that was taken from stock. The id tells it from the player's other uses on any
// device. One that comes again with the same id and booster is a repeat.
pub data BoosterUse { id: Id, booster: Id }

BoosterUse is Ordered

// What each use of a booster costs when the stock doesn't cover it.
pub data BoosterPrice { booster: Id, price: Coins }

// Every use is kept, and has one line that counts it unless it was saved.
pub spec fn are_counted_once(
  lines: [Adjustment],
  saved: [BoosterUse],
  reported: [BoosterUse],
  kept: [BoosterUse],
) -> Bool {
  every use: BoosterUse {
    kept.has(use) == (saved.has(use) or reported.has(use))
      and lines.count_of(:use_counted(use))
        == if reported.has(use) and not saved.has(use) { 1 } else { 0 }
  }
}

// Returns every use in order of id, and a line for each in `reported`.
pub fn merge_uses(
  saved: [BoosterUse],
  reported: [BoosterUse],
) -> (List<BoosterUse>, List<Adjustment>) {
  claim once.is_rising(result.0)
  claim are_counted_once(result.1, saved, reported, result.0)
  claim every line in result.1 { line is :use_counted(_) | :use_repeated(_) }
  claim every prices: List<BoosterPrice> {
    full_cost(result.1, prices) <= reported.sum(use => price_of(prices, use.booster))
  }

  sifted = once.sift(saved, reported)
  counted = sifted.fresh.map(use => Adjustment.use_counted(use))
  repeated = sifted.repeats.map(use => Adjustment.use_repeated(use))
  (sifted.all, counted + repeated)
}

pub spec fn is_move(line: Adjustment) -> Bool {
  line is :booster_added(_) | :use_counted(_) | :use_repeated(_)
}

pub spec fn is_overuse(line: Adjustment) -> Bool {
  line is :overuse_charged(_) | :overuse_forgiven(_)
}

pub spec fn count_in(stock: [BoosterCount], booster: Id) -> Int {
  stock.sum(entry => if entry.booster == booster { entry.count } else { 0 })
}

pub spec fn price_of(prices: [BoosterPrice], booster: Id) -> Int {
  claim result >= 0

  prices.sum(entry => if entry.booster == booster { entry.price } else { 0 })
}

// What the uses that these lines count would cost, if the player had no boosters at all.
pub spec fn full_cost(lines: [Adjustment], prices: [BoosterPrice]) -> Int {
  lines.sum(line => if line is :use_counted(use) { price_of(prices, use.booster) } else { 0 })
}

pub spec fn is_tidy(stock: [BoosterCount]) -> Bool {
  once.is_rising(stock.map(entry => entry.booster)) and every entry in stock { entry.count > 0 }
}

// Each booster's lines add up to the change in its count.
pub spec fn adds_up(lines: [Adjustment], opening: [BoosterCount], closing: [BoosterCount]) -> Bool {
  every booster: Id {
    count_in(closing, booster) == count_in(opening, booster) + total_of(booster, lines)
  }
}

// A booster has at most one line of overuse, which brings its count up to zero and no further. It's
// charged at the booster's price, or forgiven if there's none.
pub spec fn is_overuse_exact(
  lines: [Adjustment],
  closing: [BoosterCount],
  prices: [BoosterPrice],
) -> Bool {
  (every booster: Id {
    lines.count(line => is_overuse(line) and line.booster() == booster) <= 1
  })
    and every line in lines {
      if is_overuse(line) {
        line.count() > 0
          and is_priced_right(line, prices)
          and every entry in closing { entry.booster != line.booster() }
      }
    }
}

spec fn is_priced_right(line: Adjustment, prices: [BoosterPrice]) -> Bool {
  match line {
    :overuse_charged(overuse) => prices.any(entry => entry.booster == overuse.booster)
      and overuse.coins == overuse.count * price_of(prices, overuse.booster)
    :overuse_forgiven(overuse) => not prices.any(entry => entry.booster == overuse.booster)
    else => true
  }
}

// A booster's count after `moves`, which is negative if it's overused.
spec fn net(booster: Id, opening: [BoosterCount], moves: [Adjustment]) -> Int {
  count_in(opening, booster) + total_of(booster, moves)
}

// Whether each booster's final stock, or the charge for its overuse, fits in 64 bits.
pub spec fn fits(opening: [BoosterCount], moves: [Adjustment], prices: [BoosterPrice]) -> Bool {
  every booster: Id {
    net(booster, opening, moves) <= Int.max_value()
      and -net(booster, opening, moves) * price_of(prices, booster) <= Int.max_value()
  }
}

pub spec fn names_misfit(
  error: MergeError,
  opening: [BoosterCount],
  moves: [Adjustment],
  prices: [BoosterPrice],
) -> Bool {
  match error {
    :too_many_boosters(booster) => net(booster, opening, moves) > Int.max_value()
    :overuse_too_costly(booster) =>
      -net(booster, opening, moves) * price_of(prices, booster) > Int.max_value()
    else => false
  }
}

// Returns the closing stock, and `moves` in order of booster, each followed by any overuse. All the
// gains count before any use does, since two offline clocks can't say what came first.
pub fn settle(
  opening: [BoosterCount],
  moves: [Adjustment],
  prices: [BoosterPrice],
) -> (List<BoosterCount>, List<Adjustment>) {
  proved require boosters.is_distinct(opening), prices.all_distinct(entry => entry.booster)
  proved require every line in moves { is_move(line) }
  claim succeeds == fits(opening, moves, prices)
  claim if fails error { names_misfit(error, opening, moves, prices) }
  claim if succeeds { is_tidy(result.0) and adds_up(result.1, opening, result.0) }
  claim if succeeds { is_overuse_exact(result.1, result.0, prices) }
  claim if succeeds {
    is_permutation(result.1.filter(line => not is_overuse(line)), moves)
  }

  claim if succeeds { 0 <= -total(result.1) <= full_cost(result.1, prices) }

  saved = Map.of(opening, entry => (entry.booster, entry.count))
  priced = Map.of(prices, entry => (entry.booster, entry.price))
  groups = moves.group_by(line => line.booster())
  named = boosters_in(opening, moves)

  var closing = List<BoosterCount>(), lines = List<Adjustment>()
  for at, booster in named {
    invariant is_tidy(closing) and every entry in closing { named[..at].has(entry.booster) }
    invariant every line in lines { named[..at].has(line.booster()) }
    invariant every id: Id {
      count_in(closing, id)
        == (if named[..at].has(id) { count_in(opening, id) } else { 0 }) + total_of(id, lines)
    }

    invariant every id in named[..at] {
      net(id, opening, moves) <= Int.max_value()
        and -net(id, opening, moves) * price_of(prices, id) <= Int.max_value()
    }

    invariant is_overuse_exact(lines, closing, prices)
    invariant every line in moves {
      lines.count_of(line)
        == if named[..at].any(id => id == line.booster()) { moves.count_of(line) } else { 0 }
    }

    invariant every line in lines { is_overuse(line) or moves.has(line) }
    invariant 0 <= -total(lines) <= full_cost(lines, prices)

    own = groups.get(booster) else []
    prove own == moves.filter(line => line.booster() == booster)
    prove (saved.get(booster) else 0) == count_in(opening, booster)
    prove (priced.get(booster) else 0) == price_of(prices, booster)
    prove own.sum(line => line.count()) == total_of(booster, moves)
    prove every id in named[..at] { id < booster }
    prove not named[..at].has(booster)
    prove every entry in closing { entry.booster < booster }
    prove every line in lines { line.booster() != booster }
    prove every line in own { line.booster() == booster and is_move(line) }
    prove total_of(booster, own) == total_of(booster, moves)
    (count, overuse) = settle_one(booster, saved.get(booster) else 0, own, priced.get(booster))
    proof overuse_costs_no_more_than_its_uses(
      booster,
      count_in(opening, booster),
      own,
      overuse,
      prices,
    )
    proof overuse_stays_exact(booster, count, lines, own, overuse, closing, prices)
    prove every id: Id {
      id == booster or (total_of(id, own) == 0 and total_of(id, overuse) == 0)
    }

    prove count == count_in(opening, booster) + total_of(booster, own) + total_of(booster, overuse)
    prove every id: Id {
      named[..at + 1].has(id) == (named[..at].has(id) or id == booster)
    }

    prove every id: Id {
      total_of(id, lines + own + overuse)
        == total_of(id, lines) + total_of(id, own) + total_of(id, overuse)
    }

    if count > 0 { closing.push(BoosterCount { booster, count }) }
    lines.extend(own)
    lines.append(overuse)
  }

  prove every id: Id {
    named.has(id) or (count_in(opening, id) == 0 and total_of(id, moves) == 0)
  }

  prove every line in moves { lines.count_of(line) == moves.count_of(line) }
  proof moves_are_kept(lines, moves)
  (closing, lines)
}

// Returns each booster that's in the stock or in a line, sorted.
fn boosters_in(stock: [BoosterCount], moves: [Adjustment]) -> List<Id> {
  proved require every line in moves { is_move(line) }
  claim result.strictly_sorted((a, b) => a < b)
  claim every entry in stock { result.has(entry.booster) }
  claim every line in moves { result.any(id => id == line.booster()) }

  Set.of(stock.map(entry => entry.booster) + moves.map(line => Id(line.booster()))).keys().sorted()
}

// Returns a booster's closing count, and the line that charges for or forgives any overuse.
fn settle_one(
  booster: Id,
  opening: Count,
  moves: [Adjustment],
  price: Coins?,
) -> (Count, List<Adjustment>) {
  spec left = opening + moves.sum(line => line.count())

  claim if left > Int.max_value() {
    fails MergeError.too_many_boosters(booster)
  } else if -left * (price else 0) > Int.max_value() {
    fails MergeError.overuse_too_costly(booster)
  } else {
    succeeds
  }

  claim if succeeds { result.0 == max(left, 0) }
  claim if succeeds {
    if left >= 0 {
      result.1.is_empty()
    } else if price is some(each_costs) {
      result.1 is [:overuse_charged(overuse)]
        and overuse.booster == booster
        and overuse.count == -left
        and overuse.coins == -left * each_costs
    } else {
      result.1 is [:overuse_forgiven(overuse)]
        and overuse.booster == booster
        and overuse.count == -left
    }
  }

  balance = opening + moves.sum(line => i128(line.count()))
  count = Count.of(balance.abs()) else fail MergeError.too_many_boosters(booster)
  if balance >= 0 { return (count, []) }

  each_costs = price else return (0, [:overuse_forgiven(BoosterCount { booster, count })])
  coins = each_costs.checked_mul(count) else fail MergeError.overuse_too_costly(booster)
  (0, [:overuse_charged(OveruseCharge { booster, count, coins })])
}

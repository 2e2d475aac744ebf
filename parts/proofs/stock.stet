// Lemmas about the stock: those that `settle` needs for each booster, and then those for resending
// and retrying.

part of stock

proof fn each_use_costs_its_price(booster: Id, moves: [Adjustment], prices: [BoosterPrice]) {
  require every line in moves { is_move(line) and line.booster() == booster }
  claim full_cost(moves, prices) >= -moves.sum(line => line.count()) * price_of(prices, booster)
  decreases moves.size

  if moves.last() is some(last) {
    each_use_costs_its_price(booster, moves[..moves.size - 1], prices)
  }
}

proof fn overuse_costs_no_more_than_its_uses(
  booster: Id,
  opening: Int,
  moves: [Adjustment],
  overuse: [Adjustment],
  prices: [BoosterPrice],
) {
  require opening >= 0, overuse.size <= 1
  require every line in moves { is_move(line) and line.booster() == booster }
  require every line in overuse {
    is_overuse(line)
      and line.booster() == booster
      and is_priced_right(line, prices)
      and line.count() == -(opening + moves.sum(other => other.count()))
  }

  claim total(moves) == 0 and full_cost(overuse, prices) == 0
  claim 0 <= -total(overuse) <= full_cost(moves, prices)

  each_use_costs_its_price(booster, moves, prices)
}

proof fn overuse_stays_exact(
  booster: Id,
  count: Count,
  lines: [Adjustment],
  moves: [Adjustment],
  overuse: [Adjustment],
  closing: [BoosterCount],
  prices: [BoosterPrice],
) {
  require is_overuse_exact(lines, closing, prices), overuse.size <= 1
  require every line in lines { line.booster() != booster }
  require every entry in closing { entry.booster != booster }
  require every line in moves { is_move(line) }
  require every line in overuse {
    line.booster() == booster and line.count() > 0 and is_priced_right(line, prices) and count == 0
  }

  claim if count == 0 { is_overuse_exact(lines + moves + overuse, closing, prices) }
  claim if count > 0 {
    is_overuse_exact(lines + moves + overuse, closing + [BoosterCount { booster, count }], prices)
  }
}

proof fn moves_are_kept(lines: [Adjustment], moves: [Adjustment]) {
  require every line in moves {
    is_move(line) and lines.count_of(line) == moves.count_of(line)
  }

  require every line in lines { is_overuse(line) or moves.has(line) }
  claim is_permutation(lines.filter(line => not is_overuse(line)), moves)
}

pub proof fn counts_are_those_listed(stock: [BoosterCount]) {
  require boosters.is_distinct(stock)
  claim every entry in stock { count_in(stock, entry.booster) == entry.count }
  claim every id: Id {
    count_in(stock, id) == 0 or any entry in stock { entry.booster == id }
  }

  claim every id: Id { 0 <= count_in(stock, id) <= Int.max_value() }
}

pub proof fn same_counts_are_equal(a: [BoosterCount], b: [BoosterCount]) {
  require is_tidy(a), is_tidy(b)
  require every id: Id { count_in(a, id) == count_in(b, id) }
  claim identical(a, b)

  counts_are_those_listed(a)
  counts_are_those_listed(b)
  once.same_entries_are_equal(a, b)
}

pub proof fn overuse_needs_a_use(
  lines: [Adjustment],
  opening: [BoosterCount],
  closing: [BoosterCount],
  prices: [BoosterPrice],
) {
  require adds_up(lines, opening, closing), is_overuse_exact(lines, closing, prices)
  require every line in lines { line is not :use_counted(_) }
  claim every line in lines { not is_overuse(line) }
}

pub proof fn repeats_fit(opening: [BoosterCount], moves: [Adjustment], prices: [BoosterPrice]) {
  require boosters.is_distinct(opening)
  require every line in moves { line.count() == 0 }
  claim fits(opening, moves, prices)
}

pub proof fn known_uses_are_not_counted(
  lines: [Adjustment],
  saved: [BoosterUse],
  reported: [BoosterUse],
  kept: [BoosterUse],
) {
  require are_counted_once(lines, saved, reported, kept)
  require every use in reported { saved.has(use) }
  claim every line in lines { line is not :use_counted(_) }

  prove every line in lines { line is not :use_counted(_) } by {
    if line is :use_counted(use) { prove lines.count_of(:use_counted(use)) > 0 }
  }
}

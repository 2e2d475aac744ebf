const pack = Purchase { transaction: "t1", product: "small-pack", coins: 100 }
const no_ads = Purchase { transaction: "t2", product: "no-ads", coins: 0 }

test "a purchase that both devices report is credited once" {
  (kept, lines) = merge([], [pack, pack])
  expect kept == [pack]
  expect lines.map(line => (line.coins(), line.explain())) == [
    (100, "Credited 100 coins for small-pack (transaction t1)."),
    (0, "Didn't credit small-pack (transaction t1) again."),
  ]
}

test "a saved purchase is kept, and isn't credited again" {
  expect merge([no_ads, pack], [pack]) == ([pack, no_ads], [:purchase_repeated(pack)])
}

test "a product that's bought twice is credited twice" {
  again = Purchase { ..pack, transaction: "t3" }
  expect merge([pack], [again]) == ([pack, again], [:purchase_credited(again)])
}

test "one transaction with two meanings is refused" {
  other = each(Purchase { ..pack, coins: 500 }, Purchase { ..pack, product: "big-pack" })
  expect merge([pack], [other]) fails :conflicting_purchase("t1")
  expect merge([], [pack, no_ads, other]) fails :conflicting_purchase("t1")
}

test "of several conflicts, the one with the lowest transaction id is named" {
  others = [Purchase { ..no_ads, coins: 1 }, Purchase { ..pack, coins: 1 }]
  expect merge([no_ads, pack], others) fails :conflicting_purchase("t1")
}

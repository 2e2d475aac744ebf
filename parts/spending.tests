const hint = Spend { id: "phone-1", item: "hint", price: 10 }

fn statement(lines: [Adjustment]) -> List<(Int, Text)> {
  lines.map(line => (line.coins(), line.explain()))
}

test "a spend that's reported twice is charged once" {
  (kept, lines) = merge_spends([], [hint, hint])
  expect kept == [hint]
  expect statement(lines) == [
    (-10, "Charged 10 coins for hint (spend phone-1)."),
    (0, "Didn't charge for hint (spend phone-1) again."),
  ]
}

test "a saved spend isn't charged again" {
  expect merge_spends([hint], [hint]) == ([hint], [:spend_repeated(hint)])
}

test "a spend with another id or item is charged" {
  other = each(Spend { ..hint, id: "tablet-1" }, Spend { ..hint, item: "undo" })
  expect merge_spends([hint], [other]) == ([hint, other], [:spend_charged(other)])
}

test "a saved spend keeps the price that was charged" {
  other = Spend { ..hint, price: 11 }
  expect merge_spends([hint], [other]) == ([hint], [:spend_repeated(other)])
}

test "a save that has a spend at two prices keeps both, and isn't charged a third" {
  saved = [hint, Spend { ..hint, price: 11 }]
  other = Spend { ..hint, price: 9 }
  expect merge_spends(saved, [other]) == (saved, [:spend_repeated(other)])
}

test "an item that's unlocked twice costs the lower price" {
  (owned, lines) =
    merge_unlocks([], [Unlock { item: "night", price: 80 }, Unlock { item: "night", price: 60 }])
  expect owned == ["night"]
  expect statement(lines) == [
    (-60, "Charged 60 coins to unlock night."),
    (0, "Didn't charge 80 coins to unlock night again."),
  ]
}

test "an item that's already owned costs nothing" {
  night = Unlock { item: "night", price: 80 }
  expect merge_unlocks(["sea", "night"], [night]) == (["night", "sea"], [:unlock_repeated(night)])
}

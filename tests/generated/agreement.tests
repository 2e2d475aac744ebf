// Compares merges with the model, on generated play and rules.

import ../../savemerge { Merged, Save, merge }
import ../../parts/adjustments { Adjustment }
import ./generators { Action, Item, Name, Season, Small, finishing, history, usual_rules }
import ./model { Move, finish_payments, joined, notices, predict, save_after }

fn forgiven(merged: Merged) -> List<Int> {
  merged.adjustments.filter(line => line is :overspending_forgiven(_)).map(line => line.coins())
}

test "a merge agrees with the model" (
  coins: u32,
  earlier: List<Action>,
  phone: List<Action>,
  tablet: List<Action>,
  season: Season,
) {
  rules = each(usual_rules, season.rules())
  shared = save_after(coins, earlier)
  expected = predict(shared, joined(phone, tablet), rules)
  merged = merge(shared, history(phone), history(tablet), rules)
  expect merged.save == expected.save
  expect forgiven(merged) == if expected.forgiven > 0 { [expected.forgiven] } else { [] }
  expect shared.coins + merged.adjustments.sum(line => line.coins()) == expected.save.coins
}

// Each booster's gains, uses and overuse come after all the other lines but forgiven coins.
fn place(line: Adjustment) -> (Int, Text, Int) {
  match line {
    :booster_added(_) => (1, line.booster(), 0)
    :use_counted(_) | :use_repeated(_) => (1, line.booster(), 1)
    :overuse_charged(_) | :overuse_forgiven(_) => (1, line.booster(), 2)
    :overspending_forgiven(_) => (2, "", 0)
    else => (0, "", 0)
  }
}

test "the boosters' lines agree with the model, and are in order" (
  earlier: List<Action>,
  phone: List<Action>,
  tablet: List<Action>,
  season: Season,
  uses: List<(Name, Item)>,
) {
  // The extra uses make overuse common.
  busy = tablet + uses.map(((name, item)) => Action.use(name, item))
  rules = each(usual_rules, season.rules())
  shared = save_after(10, each([], earlier))
  lines = merge(shared, history(phone), history(busy), rules).adjustments
  moves = lines.filter(line => line.booster() != "" or line.count() != 0).map(line => Move {
    text: line.explain(),
    subject: line.subject(),
    booster: line.booster(),
    count: line.count(),
    coins: line.coins(),
  })

  expect moves.sorted() == predict(shared, joined(phone, busy), rules).moves.sorted()
  expect lines.map(line => place(line)).is_sorted()
}

test "each change, repeat and refusal has its line, and there are no others" (
  earlier: List<Action>,
  phone: List<Action>,
  tablet: List<Action>,
  season: Season,
) {
  rules = each(usual_rules, season.rules())
  shared = save_after(10, earlier)

  // Of copies that differ only in boosters, the one that sorts first isn't called a repeat.
  var played = history(phone + tablet)
  played.verified_purchases.sort()
  played.spends.sort()
  expected = notices(shared, predict(shared, joined(phone, tablet), rules).save, played, rules)
  lines = merge(shared, history(phone), history(tablet), rules).adjustments
    .filter(line => what_it_counts(line) is none and line is not :overspending_forgiven(_))
    .filter(line => line.booster() == "")         // The test above has these.
    .filter(line => line is not :finish_paid(_))  // And the one below has these.
  expect lines.size == expected.size
  for line in expected {
    expect lines.count(other => other == line) == expected.count(other => other == line)
  }
}

test "each finish that the model pays has its line, straight after those about levels" (
  earlier: List<Action>,
  phone: List<Action>,
  tablet: List<Action>,
  season: Season,
  replays: [List<(Name?, Name, Small)>; 3],
) {
  // The extra finishes make equal ones common, in the save and on both devices.
  rules = each(usual_rules, season.rules())
  shared = save_after(10, earlier + finishing(replays[0]))
  (first, second) = (phone + finishing(replays[1]), tablet + finishing(replays[2]))
  expected = predict(shared, joined(first, second), rules).save
  paid = finish_payments(shared, expected, history(first + second), rules)

  lines = merge(shared, history(first), history(second), rules).adjustments
  start = lines.count(line => line is :level_finished(_) | :level_improved(_))
  expect lines.count(line => line is :finish_paid(_)) == paid.size

  // Lines that tie read the same, so they may come in any order.
  shown = lines[start..start + paid.size].filter_map(line => if line is :finish_paid(bonus) {
    bonus
  } else {
    none
  })

  expect shown.map(bonus => bonus.finish) == paid.map(bonus => bonus.finish).sorted()
  for bonus in paid {
    expect shown.count(other => other == bonus) == paid.count(other => other == bonus)
  }
}

// One merge of several. With `resends`, the phone also sends all the play that came before.
data Round { phone: List<Action>, tablet: List<Action>, resends: Bool, season: Season }

test "merges agree with the model as the rules change and old play is sent again" (
  rounds: [Round; 4],
) {
  var save = Save {}, played = List<Action>(), paid = Set<Text>()
  for round in rounds {
    rules = round.season.rules()
    phone = if round.resends { played + round.phone } else { copy round.phone }
    merged = merge(save, history(phone), history(round.tablet), rules)
    expect merged.save == predict(save, joined(phone, round.tablet), rules).save
    for name in merged.adjustments.filter_map(line => what_it_counts(line)) {
      expect paid.add(name)
    }

    save = merged.save
    played += round.phone + round.tablet
  }
}

fn what_it_counts(line: Adjustment) -> Text? {
  match line {
    :purchase_credited(purchase) => "purchase {purchase.transaction}"
    :finish_paid(bonus) => "play {try bonus.id} of {bonus.finish.id}"
    :check_in_paid(bonus) => "day {bonus.day}"
    :reward_granted(reward) => "reward {reward.id}"
    :spend_charged(spend) => "spend {spend.id} on {spend.item}"
    :unlock_charged(unlock) => "unlock {unlock.item}"
    :use_counted(use) => "use {use.id} of {use.booster}"
    else => none
  }
}

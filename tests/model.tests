// Compares merges with a plain model, which plays one action at a time on an unsorted save. There
// are few names and days, so the save and the two devices often overlap.

import ../savemerge { Merged, Rules, Save, merge }
import ../parts/adjustments { Adjustment, Improvement, StreakChange }
import ../parts/histories { History }
import ../parts/levels { Level }
import ../parts/purchases { Purchase }
import ../parts/rewards { Goal, LevelGoal, Reward }
import ../parts/spending { Spend, Unlock }
import ../parts/streaks { Calendar, Streak }

type Name = a | b | c
type Item = hint | undo
type Small = u8 where it <= 3
type Weekday = i32 where 0 <= it <= 7
type Offer = Int where 0 <= it <= 5

type Action =
  | finish(Name, Small, Small)
  | buy(Name)
  | check_in(Weekday)
  | take_reward(Offer)
  | spend(Name, Item, Small)
  | unlock(Name, Small)

// Days 0 and 7 are outside the calendar, and the reward r5 isn't offered.
const usual_rules = Rules {
  calendar: Calendar { earliest: 1, today: 6 },
  daily_bonus: 3,
  rewards: [
    Reward { id: "r3", goal: :streak(2), coins: 13 },
    Reward { id: "r0", goal: :gift, coins: 7 },
    Reward { id: "r1", goal: :level(LevelGoal { id: "a", stars: 2 }), coins: 11 },
    Reward { id: "r2", goal: :total_stars(4), coins: 17 },
    Reward { id: "r4", goal: :level(LevelGoal { id: "b", stars: 0 }), coins: 0 },
  ],
}

type Target = gift | level(Name, Small) | total_stars(Small, Small) | streak(Small)

// Makes rules that the actions can meet, with any calendar and amounts.
data Season { days: (Weekday, Weekday), bonus: u32, offers: [(Target, u16)?; 6] }

fn Season.rules(self) -> Rules {
  var rewards = List<Reward>()
  for number, offer in reverse @offers {
    (target, coins) = offer else continue
    goal: Goal = match target {
      :gift => :gift
      :level(name, stars) => :level(LevelGoal { id: name.name, stars })
      :total_stars(threes, ones) => :total_stars(3 * threes + ones)
      :streak(days) => :streak(days)
    }

    rewards.push(Reward { id: "r{number}", goal, coins })
  }

  (one, other) = @days
  calendar = Calendar { earliest: min(one, other), today: max(one, other) }
  Rules { calendar, daily_bonus: @bonus, rewards }
}

fn pack(name: Name) -> Purchase {
  Purchase { transaction: name.name, product: "pack", coins: 20 * Int(name) }
}

fn spent(name: Name, item: Item, tens: Small) -> Spend {
  Spend { id: name.name, item: item.name, price: 10 * Int(tens) }
}

fn prices_of(spend: Spend, spends: [Spend]) -> List<Int> {
  spends
    .filter(other => other.id == spend.id and other.item == spend.item)
    .map(other => Int(other.price))
}

fn history(actions: [Action]) -> History {
  var played = History {}
  for action in actions {
    match action {
      :finish(name, stars, score) => played.finishes.push(Level { id: name.name, stars, score })
      :buy(name) => played.verified_purchases.push(pack(name))
      :check_in(day) => played.check_ins.push(day)
      :take_reward(offer) => played.claims.push("r{offer}")
      :spend(name, item, tens) => played.spends.push(spent(name, item, tens))
      :unlock(name, tens) => played.unlocks.push(Unlock { item: name.name, price: 10 * Int(tens) })
    }
  }

  played
}

// Returns the next save, and how many coins were forgiven.
fn model(shared: Save, actions: [Action], rules: Rules) -> (Save, Int) {
  Calendar { earliest, today } = rules.calendar
  spends = history(actions).spends
  var save = shared, balance: Int = shared.coins
  for action in actions {
    match action {
      :finish(name, stars, score) => if save.levels.find_where(level => level.id == name.name)
          is some(at) {
        if stars > save.levels[at].stars { save.levels[at].stars = stars }
        if score > save.levels[at].score { save.levels[at].score = score }
      } else {
        save.levels.push(Level { id: name.name, stars, score })
      }
      :buy(name) => if not save.purchases.has(pack(name)) {
        save.purchases.push(pack(name))
        balance += pack(name).coins
      }
      :check_in(day) => if earliest <= day <= today and not save.days.has(day) {
        save.days.push(day)
        balance += rules.daily_bonus
      }
      :take_reward(_) => {}
      :spend(name, item, tens) => {
        spend = spent(name, item, tens)
        is_cheapest = prices_of(spend, spends).min() == spend.price
        if is_cheapest and prices_of(spend, save.spends).is_empty() {
          save.spends.push(spend)
          balance -= spend.price
        }
      }
      :unlock(name, tens) => {
        is_cheapest =
          not actions.any(other => other is :unlock(item, price) and item == name and price < tens)
        if is_cheapest and not save.unlocks.has(name.name) {
          save.unlocks.push(name.name)
          balance -= 10 * Int(tens)
        }
      }
    }
  }

  save.streak = Streak {
    current: run_ending(save.days, if save.days.has(today) { today } else { today - 1 }),
    longest: save.days.map(day => run_ending(save.days, day)).max() else 0,
  }

  for reward in rules.rewards {
    is_earned = match reward.goal {
      :gift => actions.any(action => action is :take_reward(offer) and "r{offer}" == reward.id)
      :level(goal) => save.levels.any(level => level.id == goal.id and level.stars >= goal.stars)
      :total_stars(stars) => save.levels.sum(level => Int(level.stars)) >= stars
      :streak(days) => save.streak.longest >= days
    }

    if is_earned and not save.rewards.has(reward.id) {
      save.rewards.push(reward.id)
      balance += reward.coins
    }
  }

  save.coins = max(balance, 0)
  (in_order(save), max(-balance, 0))
}

fn run_ending(days: [i32], last: i32) -> Size {
  if days.has(last) { 1 + run_ending(days, last - 1) } else { 0 }
}

fn in_order(take save: Save) -> Save {
  save.levels.sort()
  save.purchases.sort()
  save.days.sort()
  save.rewards.sort()
  save.spends.sort()
  save.unlocks.sort()
  save
}

fn save_after(coins: u32, earlier: [Action]) -> Save {
  model(Save { coins }, earlier, usual_rules).0
}

fn forgiven(merged: Merged) -> List<Int> {
  merged.adjustments.filter(line => line is :overspending_forgiven(_)).map(line => line.coins())
}

test "a merge agrees with the model" (
  coins: u32,
  earlier: List<Action>,
  phone: List<Action>,
  tablet: List<Action>,
  season: Season,
) {
  rules = each(usual_rules, season.rules())
  shared = save_after(coins, earlier)
  (expected, shortfall) = model(shared, phone + tablet, rules)
  merged = merge(shared, history(phone), history(tablet), rules)
  expect merged.save == expected
  expect forgiven(merged) == if shortfall > 0 { [shortfall] } else { [] }
  expect shared.coins + merged.adjustments.sum(line => line.coins()) == expected.coins
}

// Returns the lines that neither pay nor charge, in any order, from the saves before and after.
fn notices(before: Save, after: Save, played: History, rules: Rules) -> List<Adjustment> {
  var lines = List<Adjustment>()
  for level in after.levels {
    match before.levels.first_where(saved => saved.id == level.id) {
      none => lines.push(:level_finished(level))
      some(saved) => if saved != level {
        lines.push(:level_improved(Improvement { before: saved, after: level }))
      }
    }
  }

  if before.streak != after.streak {
    lines.push(:streak_rebuilt(StreakChange { before: before.streak, after: after.streak }))
  }

  for at, purchase in played.verified_purchases {
    if (before.purchases + played.verified_purchases[..at]).has(purchase) {
      lines.push(:purchase_repeated(purchase))
    }
  }

  for at, day in played.check_ins {
    if not after.days.has(day) {
      lines.push(:check_in_refused(day))
    } else if (before.days + played.check_ins[..at]).has(day) {
      lines.push(:check_in_repeated(day))
    }
  }

  for at, id in played.claims {
    if after.rewards.has(id) {
      if (before.rewards + played.claims[..at]).has(id) { lines.push(:reward_repeated(id)) }
    } else if rules.rewards.any(reward => reward.id == id) {
      lines.push(:reward_unearned(id))
    } else {
      lines.push(:reward_unknown(id))
    }
  }

  for at, spend in played.spends {
    is_saved = not prices_of(spend, before.spends).is_empty()
    is_undercut = prices_of(spend, played.spends).any(price => price < spend.price)
    if is_saved or is_undercut or played.spends[..at].has(spend) {
      lines.push(:spend_repeated(spend))
    }
  }

  for at, unlock in played.unlocks {
    is_undercut =
      played.unlocks.any(other => other.item == unlock.item and other.price < unlock.price)
    if before.unlocks.has(unlock.item) or is_undercut or played.unlocks[..at].has(unlock) {
      lines.push(:unlock_repeated(unlock))
    }
  }

  lines
}

test "each change, repeat and refusal has its line, and there are no others" (
  earlier: List<Action>,
  phone: List<Action>,
  tablet: List<Action>,
  season: Season,
) {
  rules = each(usual_rules, season.rules())
  shared = save_after(10, earlier)
  expected = notices(shared, model(shared, phone + tablet, rules).0, history(phone + tablet), rules)
  lines = merge(shared, history(phone), history(tablet), rules).adjustments
    .filter(line => what_it_counts(line) is none and line is not :overspending_forgiven(_))
  expect lines.size == expected.size
  for line in expected {
    expect lines.count(other => other == line) == expected.count(other => other == line)
  }
}

test "neither the device nor the order of its play matters" (
  earlier: List<Action>,
  phone: List<Action>,
  tablet: List<Action>,
  season: Season,
) {
  rules = each(usual_rules, season.rules())
  shared = save_after(10, earlier)
  merged = merge(shared, history(phone), history(tablet), rules)
  expect merge(shared, history(tablet), history(phone), rules) == merged
  expect merge(shared, History {}, history((phone + tablet).reversed()), rules) == merged
}

test "play that's sent again changes nothing" (
  earlier: List<Action>,
  phone: List<Action>,
  tablet: List<Action>,
  season: Season,
) {
  rules = each(usual_rules, season.rules())
  save = merge(save_after(10, earlier), history(phone), history(tablet), rules).save
  again = merge(save, history(phone), history(tablet), rules)
  expect again.save == save
  expect again.adjustments.all(line => line.coins() == 0)
  expect merge(save, History {}, History {}, rules) == Merged { save, adjustments: [] }
}

// One merge of several. With `resends`, the phone also sends all the play that came before.
data Round { phone: List<Action>, tablet: List<Action>, resends: Bool, season: Season }

test "merges agree with the model as the rules change and old play is sent again" (
  rounds: [Round; 4],
) {
  var save = Save {}, played = List<Action>(), paid = Set<Text>()
  for round in rounds {
    rules = round.season.rules()
    phone = if round.resends { played + round.phone } else { copy round.phone }
    merged = merge(save, history(phone), history(round.tablet), rules)
    expect merged.save == model(save, phone + round.tablet, rules).0
    for name in merged.adjustments.filter_map(line => what_it_counts(line)) {
      expect paid.add(name)
    }

    save = merged.save
    played += round.phone + round.tablet
  }
}

fn what_it_counts(line: Adjustment) -> Text? {
  match line {
    :purchase_credited(purchase) => "purchase {purchase.transaction}"
    :check_in_paid(bonus) => "day {bonus.day}"
    :reward_granted(reward) => "reward {reward.id}"
    :spend_charged(spend) => "spend {spend.id} on {spend.item}"
    :unlock_charged(unlock) => "unlock {unlock.item}"
    else => none
  }
}

test "devices that sync one after the other end with the same progress" (
  phone: List<Action>,
  tablet: List<Action>,
  season: Season,
) {
  rules = each(usual_rules, season.rules())
  together = merge(Save {}, history(phone), history(tablet), rules).save
  halfway = merge(Save {}, history(phone), History {}, rules).save
  in_turn = merge(halfway, History {}, history(tablet), rules).save

  // The coins can differ, as the first merge can't know of the tablet's income or its lower prices.
  expect Save { ..in_turn, coins: together.coins, spends: together.spends } == together
  expect in_turn.spends.map(spend => (spend.id, spend.item))
    == together.spends.map(spend => (spend.id, spend.item))
  for spend in in_turn.spends {
    expect spend.price
      == (prices_of(spend, history(phone).spends).min()
        else prices_of(spend, history(tablet).spends).min())
  }
}

// Returns the merge, or the reason that it's refused, for any values that a caller can pass.
fn outcome(shared: Save, first: History, second: History, any_rules: Rules) -> (Merged?, Text) {
  merged = merge(shared, first, second, any_rules) catch error { return (none, error.explain()) }
  (merged, merged.adjustments.map(line => line.subject() + line.explain()).join("\n"))
}

test "any input is merged or refused the same way when it's swapped" (
  shared: Save,
  first: History,
  second: History,
  any_rules: Rules,
) {
  expect outcome(shared, first, second, any_rules) == outcome(shared, second, first, any_rules)
}

// Compares merges with a plain model, which plays one action at a time on an unsorted save. There
// are few names and days, so the save and the two devices often overlap.

import ../savemerge { Merged, Rules, Save, merge }
import ../parts/adjustments { Adjustment, FinishBonus, Improvement, StreakChange }
import ../parts/boosters { BoosterCount }
import ../parts/finishes { IdentifiedFinish, PlayKey }
import ../parts/histories { History }
import ../parts/levels { Level }
import ../parts/purchases { Purchase }
import ../parts/rewards { Goal, LevelGoal, Reward }
import ../parts/spending { Spend, Unlock }
import ../parts/stock { BoosterPrice, BoosterUse }
import ../parts/streaks { Calendar, Streak }

type Name = a | b | c
type Item = hint | undo
type Small = u8 where it <= 3
type Weekday = i32 where 0 <= it <= 8
type Offer = Int where 0 <= it <= 5

// The boosters that something carries.
data Bundle { hints: Small?, undos: Small? }

fn Bundle.counts(self) -> List<BoosterCount> {
  [("undo", @undos), ("hint", @hints)].filter_map(((booster, count)) => BoosterCount {
    booster,
    count: try count,
  })
}

type Action =
  | finish(Name, Small, Small)
  // A finish that has an id, which comes first.
  | play(Name, Name, Small, Small)
  | buy(Name, Bundle)
  | check_in(Weekday)
  | take_reward(Offer)
  | spend(Name, Item, Small, Bundle)
  | unlock(Name, Small)
  | use(Name, Item)

// Day 7 is tomorrow, days 0 and 8 are refused, and the reward r5 isn't offered.
const usual_rules = Rules {
  calendar: Calendar { earliest: 1, today: 6 },
  daily_bonus: 3,
  rewards: [
    Reward { id: "r3", goal: :streak(2), coins: 13 },
    Reward {
      id: "r0",
      goal: :gift,
      coins: 7,
      boosters: [BoosterCount { booster: "hint", count: 1 }],
    },
    Reward { id: "r1", goal: :level(LevelGoal { id: "a", stars: 2 }), coins: 11 },
    Reward { id: "r2", goal: :total_stars(4), coins: 17 },
    Reward { id: "r4", goal: :level(LevelGoal { id: "b", stars: 0 }), coins: 0 },
  ],
  booster_prices: [BoosterPrice { booster: "hint", price: 9 }],
  finish_bonus: 2,
}

type Target = gift | level(Name, Small) | total_stars(Small, Small) | streak(Small)

// Makes rules that the actions can meet, with any calendar and amounts.
data Season {
  days: (Weekday, Weekday),
  bonus: u32,
  offers: [(Target, u16, Bundle)?; 6],
  daily: Bundle,
  hint_price: u16?,
  undo_price: u16?,
  finish_bonus: u16?,
}

fn Season.rules(self) -> Rules {
  var rewards = List<Reward>()
  for number, offer in reverse @offers {
    (target, coins, bundle) = offer else continue
    goal: Goal = match target {
      :gift => :gift
      :level(name, stars) => :level(LevelGoal { id: name.name, stars })
      :total_stars(threes, ones) => :total_stars(3 * threes + ones)
      :streak(days) => :streak(days)
    }

    rewards.push(Reward { id: "r{number}", goal, coins, boosters: bundle.counts() })
  }

  (one, other) = @days
  calendar = Calendar { earliest: min(one, other), today: max(one, other) }
  booster_prices = [("undo", @undo_price), ("hint", @hint_price)].filter_map(
    ((booster, price)) => BoosterPrice { booster, price: try price }
  )
  Rules {
    calendar,
    daily_bonus: @bonus,
    rewards,
    daily_boosters: @daily.counts(),
    booster_prices,
    finish_bonus: @finish_bonus else 0,
  }
}

fn bought(name: Name, boosters: [BoosterCount]) -> Purchase {
  Purchase { transaction: name.name, product: "pack", coins: 20 * Int(name), boosters }
}

fn spent(name: Name, item: Item, tens: Small, boosters: [BoosterCount]) -> Spend {
  Spend { id: name.name, item: item.name, price: 10 * Int(tens), boosters }
}

fn most_of(bundles: [Bundle]) -> List<BoosterCount> {
  hints = bundles.filter_map(bundle => bundle.hints).max()
  undos = bundles.filter_map(bundle => bundle.undos).max()
  Bundle { hints, undos }.counts().reversed()
}

fn prices_of(spend: Spend, spends: [Spend]) -> List<Int> {
  spends
    .filter(other => other.id == spend.id and other.item == spend.item)
    .map(other => Int(other.price))
}

fn history(actions: [Action]) -> History {
  var played = History {}
  for action in actions {
    match action {
      :finish(name, stars, score) => played.finishes.push(Level { id: name.name, stars, score })
      :play(id, name, stars, score) => played.identified_finishes.push(IdentifiedFinish {
        id: id.name,
        level: Level { id: name.name, stars, score },
      })
      :buy(name, bundle) => played.verified_purchases.push(bought(name, bundle.counts()))
      :check_in(day) => played.check_ins.push(day)
      :take_reward(offer) => played.claims.push("r{offer}")
      :spend(name, item, tens, bundle) =>
        played.spends.push(spent(name, item, tens, bundle.counts()))
      :unlock(name, tens) => played.unlocks.push(Unlock { item: name.name, price: 10 * Int(tens) })
      :use(name, item) => played.uses.push(BoosterUse { id: name.name, booster: item.name })
    }
  }

  played
}

// The play of both devices, without the tablet's copies of the phone's finishes that have no id.
fn joined(phone: [Action], tablet: [Action]) -> List<Action> {
  var rest = copy tablet
  for action in phone {
    if action is :finish(_, _, _) and rest.find(action) is some(at) { _ = rest.remove(at) }
  }

  phone + rest
}

// What a line says of a booster: its text and subject, its booster and count, and its coins.
data Move { text: Text, subject: Text, booster: Text, count: Int, coins: Int = 0 }

Move is Ordered

fn gained(counts: [BoosterCount], noun: Str, subject: Str) -> List<Move> {
  counts.filter(entry => entry.count != 0).map(BoosterCount { booster, count } => Move {
    text: "Added {count} x {booster} ({noun} {subject}).",
    subject,
    booster,
    count,
  })
}

// The next save, how many coins were forgiven, and the boosters' lines in any order.
data Prediction { save: Save, forgiven: Int, moves: List<Move> }

fn predict(shared: Save, actions: [Action], rules: Rules) -> Prediction {
  var player = Player { save: shared, balance: shared.coins }
  for action in actions {
    match action {
      :finish(name, stars, score) | :play(_, name, stars, score) =>
        player.finish(name, stars, score)
      :buy(name, _) => player.buy(name, actions)
      :check_in(day) => player.check_in(day, rules)
      :take_reward(_) => {}
      :spend(name, item, tens, _) => player.spend(name, item, tens, actions)
      :unlock(name, tens) => player.unlock(name, tens, actions)
      :use(name, item) => player.use(name, item)
    }
  }

  played = history(actions)
  player.pay_anonymous(played.finishes, rules.finish_bonus)
  player.pay_identified(played.identified_finishes, rules.finish_bonus)
  player.count_streak(rules.calendar.today)
  player.grant_rewards(rules.rewards, actions)
  player.count_stock(rules.booster_prices)

  Player { save, balance, moves } = take player
  Prediction {
    save: in_order(Save { ..save, coins: max(balance, 0) }),
    forgiven: max(-balance, 0),
    moves,
  }
}

// A merge that's under way. The save's coins and stock stay as they were until its end.
type Player { save: Save, balance: Int, moves: List<Move> = [] }

fn Player.finish(edit self, name: Name, stars: Small, score: Small) {
  if @save.levels.find_where(level => level.id == name.name) is some(at) {
    if stars > @save.levels[at].stars { @save.levels[at].stars = stars }
    if score > @save.levels[at].score { @save.levels[at].score = score }
  } else {
    @save.levels.push(Level { id: name.name, stars, score })
  }
}

fn Player.buy(edit self, name: Name, actions: [Action]) {
  if @save.purchases.any(saved => saved.transaction == name.name) { return }

  copies = actions.filter_map(other => if other is :buy(id, bundle) and id == name {
    bundle
  } else {
    none
  })

  purchase = bought(name, most_of(copies))
  @save.purchases.push(purchase)
  @balance += purchase.coins
  @moves += gained(purchase.boosters, "transaction", name.name)
}

fn Player.check_in(edit self, day: Weekday, rules: Rules) {
  if rules.calendar.earliest <= day <= rules.calendar.today + 1 and not @save.days.has(day) {
    @save.days.push(day)
    @balance += rules.daily_bonus
    @moves += gained(rules.daily_boosters, "check-in", "1970-01-0{day + 1}")
  }
}

fn Player.spend(edit self, name: Name, item: Item, tens: Small, actions: [Action]) {
  copies = actions.filter_map(
    other => if other is :spend(id, what, _, bundle) and (id, what) == (name, item) {
      bundle
    } else {
      none
    }
  )
  spend = spent(name, item, tens, most_of(copies))
  is_cheapest = not actions.any(
    other => other is :spend(id, what, price, _) and (id, what) == (name, item) and price < tens
  )
  if is_cheapest and prices_of(spend, @save.spends).is_empty() {
    @save.spends.push(spend)
    @balance -= spend.price
    @moves += gained(spend.boosters, "spend", name.name)
  }
}

fn Player.unlock(edit self, name: Name, tens: Small, actions: [Action]) {
  is_cheapest =
    not actions.any(other => other is :unlock(item, price) and item == name and price < tens)
  if is_cheapest and not @save.unlocks.has(name.name) {
    @save.unlocks.push(name.name)
    @balance -= 10 * Int(tens)
  }
}

fn Player.use(edit self, name: Name, item: Item) {
  (id, booster) = (name.name, item.name)
  (text, count) = if @save.uses.has(BoosterUse { id, booster }) {
    ("Didn't count {booster} (use {id}) again.", 0)
  } else {
    @save.uses.push(BoosterUse { id, booster })
    ("Used {booster} (use {id}).", -1)
  }

  @moves.push(Move { text, subject: id, booster, count })
}

fn Player.pay_anonymous(edit self, sent: [Level], bonus: Int) {
  var sent_again = copy @save.paid_finishes
  for finish in sent {
    if sent_again.find(finish) is some(at) {
      _ = sent_again.remove(at)
    } else if bonus > 0 {
      @save.paid_finishes.push(finish)
      @balance += bonus
    }
  }
}

fn Player.pay_identified(edit self, sent: [IdentifiedFinish], bonus: Int) {
  for finish in sent {
    play = PlayKey { id: finish.id, level: finish.level.id }
    if bonus > 0 and not @save.paid_plays.has(play) {
      @save.paid_plays.push(play)
      @balance += bonus
    }
  }
}

fn Player.count_streak(edit self, today: i32) {
  days = @save.days
  @save.streak = Streak {
    current: run_ending(days, if days.has(today) { today } else { today - 1 }),
    longest: days.map(day => run_ending(days, day)).max() else 0,
  }
}

fn Player.grant_rewards(edit self, offered: [Reward], actions: [Action]) {
  for reward in offered {
    is_earned = match reward.goal {
      :gift => actions.any(action => action is :take_reward(offer) and "r{offer}" == reward.id)
      :level(goal) => @save.levels.any(level => level.id == goal.id and level.stars >= goal.stars)
      :total_stars(stars) => @save.levels.sum(level => Int(level.stars)) >= stars
      :streak(days) => @save.streak.longest >= days
    }

    if is_earned and not @save.rewards.has(reward.id) {
      @save.rewards.push(reward.id)
      @balance += reward.coins
      @moves += gained(reward.boosters, "reward", reward.id)
    }
  }
}

fn Player.count_stock(edit self, prices: [BoosterPrice]) {
  opening = replace(edit @save.stock, [])
  for booster in ["hint", "undo"] {
    left = count_in(opening, booster)
      + @moves.filter(move => move.booster == booster).sum(move => move.count)
    if left > 0 { @save.stock.push(BoosterCount { booster, count: left }) }
    if left >= 0 { continue }

    price = prices.first_where(entry => entry.booster == booster)?.price
    cost = -left * (price else 0)
    verb = if price is none { "Forgave" } else { "Charged {cost.with_noun("coin")} for" }
    text = "{verb} overusing {booster} by {-left}."
    @moves.push(Move { text, subject: booster, booster, count: -left, coins: -cost })
    @balance -= cost
  }
}

fn count_in(stock: [BoosterCount], booster: Str) -> Int {
  stock.first_where(entry => entry.booster == booster)?.count else 0
}

fn run_ending(days: [i32], last: i32) -> Size {
  if days.has(last) { 1 + run_ending(days, last - 1) } else { 0 }
}

fn in_order(take save: Save) -> Save {
  save.levels.sort()
  save.purchases.sort()
  save.days.sort()
  save.rewards.sort()
  save.spends.sort()
  save.unlocks.sort()
  save.uses.sort()
  save.paid_finishes.sort()
  save.paid_plays.sort()
  save
}

fn save_after(coins: u32, earlier: [Action]) -> Save {
  predict(Save { coins }, earlier, usual_rules).save
}

fn forgiven(merged: Merged) -> List<Int> {
  merged.adjustments.filter(line => line is :overspending_forgiven(_)).map(line => line.coins())
}

test "a merge agrees with the model" (
  coins: u32,
  earlier: List<Action>,
  phone: List<Action>,
  tablet: List<Action>,
  season: Season,
) {
  rules = each(usual_rules, season.rules())
  shared = save_after(coins, earlier)
  expected = predict(shared, joined(phone, tablet), rules)
  merged = merge(shared, history(phone), history(tablet), rules)
  expect merged.save == expected.save
  expect forgiven(merged) == if expected.forgiven > 0 { [expected.forgiven] } else { [] }
  expect shared.coins + merged.adjustments.sum(line => line.coins()) == expected.save.coins
}

// Each booster's gains, uses and overuse come after all the other lines but forgiven coins.
fn place(line: Adjustment) -> (Int, Text, Int) {
  match line {
    :booster_added(_) => (1, line.booster(), 0)
    :use_counted(_) | :use_repeated(_) => (1, line.booster(), 1)
    :overuse_charged(_) | :overuse_forgiven(_) => (1, line.booster(), 2)
    :overspending_forgiven(_) => (2, "", 0)
    else => (0, "", 0)
  }
}

test "the boosters' lines agree with the model, and are in order" (
  earlier: List<Action>,
  phone: List<Action>,
  tablet: List<Action>,
  season: Season,
  uses: List<(Name, Item)>,
) {
  // The extra uses make overuse common.
  busy = tablet + uses.map(((name, item)) => Action.use(name, item))
  rules = each(usual_rules, season.rules())
  shared = save_after(10, each([], earlier))
  lines = merge(shared, history(phone), history(busy), rules).adjustments
  moves = lines.filter(line => line.booster() != "" or line.count() != 0).map(line => Move {
    text: line.explain(),
    subject: line.subject(),
    booster: line.booster(),
    count: line.count(),
    coins: line.coins(),
  })

  expect moves.sorted() == predict(shared, joined(phone, busy), rules).moves.sorted()
  expect lines.map(line => place(line)).is_sorted()
}

// Returns the lines that neither pay nor charge, in any order, from the saves before and after.
fn notices(before: Save, after: Save, played: History, rules: Rules) -> List<Adjustment> {
  var lines = List<Adjustment>()
  for level in after.levels {
    match before.levels.first_where(saved => saved.id == level.id) {
      none => lines.push(:level_finished(level))
      some(saved) => if saved != level {
        lines.push(:level_improved(Improvement { before: saved, after: level }))
      }
    }
  }

  if before.streak != after.streak {
    lines.push(:streak_rebuilt(StreakChange { before: before.streak, after: after.streak }))
  }

  for at, purchase in played.verified_purchases {
    known = before.purchases + played.verified_purchases[..at]
    if known.any(other => other.transaction == purchase.transaction) {
      lines.push(:purchase_repeated(purchase))
    }
  }

  for at, day in played.check_ins {
    if not after.days.has(day) {
      lines.push(:check_in_refused(day))
    } else if (before.days + played.check_ins[..at]).has(day) {
      lines.push(:check_in_repeated(day))
    }
  }

  for at, id in played.claims {
    if after.rewards.has(id) {
      if (before.rewards + played.claims[..at]).has(id) { lines.push(:reward_repeated(id)) }
    } else if rules.rewards.any(reward => reward.id == id) {
      lines.push(:reward_unearned(id))
    } else {
      lines.push(:reward_unknown(id))
    }
  }

  for at, spend in played.spends {
    is_saved = not prices_of(spend, before.spends).is_empty()
    is_undercut = prices_of(spend, played.spends).any(price => price < spend.price)
    if is_saved or is_undercut or prices_of(spend, played.spends[..at]).has(spend.price) {
      lines.push(:spend_repeated(spend))
    }
  }

  for at, unlock in played.unlocks {
    is_undercut =
      played.unlocks.any(other => other.item == unlock.item and other.price < unlock.price)
    if before.unlocks.has(unlock.item) or is_undercut or played.unlocks[..at].has(unlock) {
      lines.push(:unlock_repeated(unlock))
    }
  }

  lines
}

test "each change, repeat and refusal has its line, and there are no others" (
  earlier: List<Action>,
  phone: List<Action>,
  tablet: List<Action>,
  season: Season,
) {
  rules = each(usual_rules, season.rules())
  shared = save_after(10, earlier)

  // Of copies that differ only in boosters, the one that sorts first isn't called a repeat.
  var played = history(phone + tablet)
  played.verified_purchases.sort()
  played.spends.sort()
  expected = notices(shared, predict(shared, joined(phone, tablet), rules).save, played, rules)
  lines = merge(shared, history(phone), history(tablet), rules).adjustments
    .filter(line => what_it_counts(line) is none and line is not :overspending_forgiven(_))
    .filter(line => line.booster() == "")         // The test above has these.
    .filter(line => line is not :finish_paid(_))  // And the one below has these.
  expect lines.size == expected.size
  for line in expected {
    expect lines.count(other => other == line) == expected.count(other => other == line)
  }
}

test "each finish that the model pays has its line, straight after those about levels" (
  earlier: List<Action>,
  phone: List<Action>,
  tablet: List<Action>,
  season: Season,
  replays: [List<(Name?, Name, Small)>; 3],
) {
  // The extra finishes make equal ones common, in the save and on both devices.
  rules = each(usual_rules, season.rules())
  shared = save_after(10, earlier + finishing(replays[0]))
  (first, second) = (phone + finishing(replays[1]), tablet + finishing(replays[2]))
  expected = predict(shared, joined(first, second), rules).save
  var paid = expected.paid_finishes.map(finish => FinishBonus { finish, coins: rules.finish_bonus })
  for finish in shared.paid_finishes {
    _ = paid.remove(paid.find_where(bonus => bonus.finish == finish) else panic("it's kept"))
  }

  for play in expected.paid_plays.filter(play => not shared.paid_plays.has(play)) {
    copies = history(first + second).identified_finishes
      .filter(sent => sent.id == play.id and sent.level.id == play.level)
    best = copies.max_by(sent => (sent.level.stars, sent.level.score)) else panic("it was sent")
    paid.push(FinishBonus { finish: best.level, coins: rules.finish_bonus, id: play.id })
  }

  lines = merge(shared, history(first), history(second), rules).adjustments
  start = lines.count(line => line is :level_finished(_) | :level_improved(_))
  expect lines.count(line => line is :finish_paid(_)) == paid.size

  // Lines that tie read the same, so they may come in any order.
  shown = lines[start..start + paid.size].filter_map(line => if line is :finish_paid(bonus) {
    bonus
  } else {
    none
  })

  expect shown.map(bonus => bonus.finish) == paid.map(bonus => bonus.finish).sorted()
  for bonus in paid {
    expect shown.count(other => other == bonus) == paid.count(other => other == bonus)
  }
}

fn finishing(replays: [(Name?, Name, Small)]) -> List<Action> {
  replays.map(((given, name, score)) => match given {
    none => Action.finish(name, 3, score)
    some(id) => Action.play(id, name, 3, score)
  })
}

test "neither the device nor the order of its play matters" (
  earlier: List<Action>,
  phone: List<Action>,
  tablet: List<Action>,
  season: Season,
) {
  rules = each(usual_rules, season.rules())
  shared = save_after(10, earlier)
  merged = merge(shared, history(phone), history(tablet), rules)
  expect merge(shared, history(tablet), history(phone), rules) == merged
  expect merge(shared, History {}, history(joined(phone, tablet).reversed()), rules) == merged

  // Only the finish bonus can tell a finish on both devices from two on one.
  unpaid = Rules { ..rules, finish_bonus: 0 }
  expect merge(shared, History {}, history((phone + tablet).reversed()), unpaid)
    == merge(shared, history(phone), history(tablet), unpaid)
}

test "play that's sent again changes nothing" (
  earlier: List<Action>,
  phone: List<Action>,
  tablet: List<Action>,
  season: Season,
) {
  rules = each(usual_rules, season.rules())
  save = merge(save_after(10, earlier), history(phone), history(tablet), rules).save
  again = merge(save, history(phone), history(tablet), rules)
  expect again.save == save
  expect again.adjustments.all(line => line.coins() == 0 and line.count() == 0)
  expect merge(save, History {}, History {}, rules) == Merged { save, adjustments: [] }
}

// One merge of several. With `resends`, the phone also sends all the play that came before.
data Round { phone: List<Action>, tablet: List<Action>, resends: Bool, season: Season }

test "merges agree with the model as the rules change and old play is sent again" (
  rounds: [Round; 4],
) {
  var save = Save {}, played = List<Action>(), paid = Set<Text>()
  for round in rounds {
    rules = round.season.rules()
    phone = if round.resends { played + round.phone } else { copy round.phone }
    merged = merge(save, history(phone), history(round.tablet), rules)
    expect merged.save == predict(save, joined(phone, round.tablet), rules).save
    for name in merged.adjustments.filter_map(line => what_it_counts(line)) {
      expect paid.add(name)
    }

    save = merged.save
    played += round.phone + round.tablet
  }
}

fn what_it_counts(line: Adjustment) -> Text? {
  match line {
    :purchase_credited(purchase) => "purchase {purchase.transaction}"
    :finish_paid(bonus) => "play {try bonus.id} of {bonus.finish.id}"
    :check_in_paid(bonus) => "day {bonus.day}"
    :reward_granted(reward) => "reward {reward.id}"
    :spend_charged(spend) => "spend {spend.id} on {spend.item}"
    :unlock_charged(unlock) => "unlock {unlock.item}"
    :use_counted(use) => "use {use.id} of {use.booster}"
    else => none
  }
}

test "devices that sync one after the other end with the same progress" (
  phone: List<Action>,
  tablet: List<Action>,
  season: Season,
) {
  rules = each(usual_rules, season.rules())
  together = merge(Save {}, history(phone), history(tablet), rules).save
  halfway = merge(Save {}, history(phone), History {}, rules).save
  in_turn = merge(halfway, History {}, history(tablet), rules).save

  // The coins can differ, as the first merge can't know of the tablet's income or its lower prices.
  // So can the stock, and the boosters that a purchase brought.
  Save { coins, spends, stock, purchases, .. } = together
  expect Save { ..in_turn, coins, spends, stock, purchases } == together
  expect in_turn.purchases.map(purchase => Purchase { ..purchase, boosters: [] })
    == purchases.map(purchase => Purchase { ..purchase, boosters: [] })
  expect in_turn.spends.map(spend => (spend.id, spend.item))
    == together.spends.map(spend => (spend.id, spend.item))
  for spend in in_turn.spends {
    expect spend.price
      == (prices_of(spend, history(phone).spends).min()
        else prices_of(spend, history(tablet).spends).min())
  }
}

// Returns the merge, or the reason that it's refused, for any values that a caller can pass.
fn outcome(shared: Save, first: History, second: History, any_rules: Rules) -> (Merged?, Text) {
  merged = merge(shared, first, second, any_rules) catch error { return (none, error.explain()) }
  (merged, merged.adjustments.map(line => line.subject() + line.explain()).join("\n"))
}

test "any input is merged or refused the same way when it's swapped" (
  shared: Save,
  first: History,
  second: History,
  any_rules: Rules,
) {
  expect outcome(shared, first, second, any_rules) == outcome(shared, second, first, any_rules)
}

// A plain model of a merge, which plays one action at a time on an unsorted save. It checks the
// library, so it mustn't share anything with it but types.

import ../../savemerge { Rules, Save }
import ../../parts/adjustments { Adjustment, FinishBonus, Improvement, StreakChange }
import ../../parts/boosters { BoosterCount }
import ../../parts/finishes { IdentifiedFinish, PlayKey }
import ../../parts/histories { History }
import ../../parts/levels { Level }
import ../../parts/rewards { Reward }
import ../../parts/spending { Spend }
import ../../parts/stock { BoosterPrice, BoosterUse }
import ../../parts/streaks { Streak }
import ./generators {
  Action, Bundle, Item, Name, Small, Weekday, bought, history, spent, usual_rules,
}

// The next save, how many coins were forgiven, and the boosters' lines in any order.
pub data Prediction { save: Save, forgiven: Int, moves: List<Move> }

// What a line says of a booster: its text and subject, its booster and count, and its coins.
pub data Move { text: Text, subject: Text, booster: Text, count: Int, coins: Int = 0 }

Move is Ordered

pub fn predict(shared: Save, actions: [Action], rules: Rules) -> Prediction {
  var player = Player { save: shared, balance: shared.coins }
  for action in actions {
    match action {
      :finish(name, stars, score) | :play(_, name, stars, score) =>
        player.finish(name, stars, score)
      :buy(name, _) => player.buy(name, actions)
      :check_in(day) => player.check_in(day, rules)
      :take_reward(_) => {}
      :spend(name, item, tens, _) => player.spend(name, item, tens, actions)
      :unlock(name, tens) => player.unlock(name, tens, actions)
      :use(name, item) => player.use(name, item)
    }
  }

  played = history(actions)
  player.pay_anonymous(played.finishes, rules.finish_bonus)
  player.pay_identified(played.identified_finishes, rules.finish_bonus)
  player.count_streak(rules.calendar.today)
  player.grant_rewards(rules.rewards, actions)
  player.count_stock(rules.booster_prices)

  Player { save, balance, moves } = take player
  Prediction {
    save: in_order(Save { ..save, coins: max(balance, 0) }),
    forgiven: max(-balance, 0),
    moves,
  }
}

// The play of both devices, without the tablet's copies of the phone's finishes that have no id.
pub fn joined(phone: [Action], tablet: [Action]) -> List<Action> {
  var rest = copy tablet
  for action in phone {
    if action is :finish(_, _, _) and rest.find(action) is some(at) { _ = rest.remove(at) }
  }

  phone + rest
}

pub fn save_after(coins: u32, earlier: [Action]) -> Save {
  predict(Save { coins }, earlier, usual_rules).save
}

// A merge that's under way. The save's coins and stock stay as they were until its end.
type Player { save: Save, balance: Int, moves: List<Move> = [] }

fn Player.finish(edit self, name: Name, stars: Small, score: Small) {
  if @save.levels.find_where(level => level.id == name.name) is some(at) {
    if stars > @save.levels[at].stars { @save.levels[at].stars = stars }
    if score > @save.levels[at].score { @save.levels[at].score = score }
  } else {
    @save.levels.push(Level { id: name.name, stars, score })
  }
}

fn Player.buy(edit self, name: Name, actions: [Action]) {
  if @save.purchases.any(saved => saved.transaction == name.name) { return }

  copies = actions.filter_map(other => if other is :buy(id, bundle) and id == name {
    bundle
  } else {
    none
  })

  purchase = bought(name, most_of(copies))
  @save.purchases.push(purchase)
  @balance += purchase.coins
  @moves += gained(purchase.boosters, "transaction", name.name)
}

fn Player.check_in(edit self, day: Weekday, rules: Rules) {
  if rules.calendar.earliest <= day <= rules.calendar.today + 1 and not @save.days.has(day) {
    @save.days.push(day)
    @balance += rules.daily_bonus
    @moves += gained(rules.daily_boosters, "check-in", "1970-01-0{day + 1}")
  }
}

fn Player.spend(edit self, name: Name, item: Item, tens: Small, actions: [Action]) {
  copies = actions.filter_map(
    other => if other is :spend(id, what, _, bundle) and (id, what) == (name, item) {
      bundle
    } else {
      none
    }
  )
  spend = spent(name, item, tens, most_of(copies))
  is_cheapest = not actions.any(
    other => other is :spend(id, what, price, _) and (id, what) == (name, item) and price < tens
  )
  if is_cheapest and prices_of(spend, @save.spends).is_empty() {
    @save.spends.push(spend)
    @balance -= spend.price
    @moves += gained(spend.boosters, "spend", name.name)
  }
}

fn Player.unlock(edit self, name: Name, tens: Small, actions: [Action]) {
  is_cheapest =
    not actions.any(other => other is :unlock(item, price) and item == name and price < tens)
  if is_cheapest and not @save.unlocks.has(name.name) {
    @save.unlocks.push(name.name)
    @balance -= 10 * Int(tens)
  }
}

fn Player.use(edit self, name: Name, item: Item) {
  (id, booster) = (name.name, item.name)
  (text, count) = if @save.uses.has(BoosterUse { id, booster }) {
    ("Didn't count {booster} (use {id}) again.", 0)
  } else {
    @save.uses.push(BoosterUse { id, booster })
    ("Used {booster} (use {id}).", -1)
  }

  @moves.push(Move { text, subject: id, booster, count })
}

fn Player.pay_anonymous(edit self, sent: [Level], bonus: Int) {
  var sent_again = copy @save.paid_finishes
  for finish in sent {
    if sent_again.find(finish) is some(at) {
      _ = sent_again.remove(at)
    } else if bonus > 0 {
      @save.paid_finishes.push(finish)
      @balance += bonus
    }
  }
}

fn Player.pay_identified(edit self, sent: [IdentifiedFinish], bonus: Int) {
  for finish in sent {
    play = PlayKey { id: finish.id, level: finish.level.id }
    if bonus > 0 and not @save.paid_plays.has(play) {
      @save.paid_plays.push(play)
      @balance += bonus
    }
  }
}

fn Player.count_streak(edit self, today: i32) {
  days = @save.days
  @save.streak = Streak {
    current: run_ending(days, if days.has(today) { today } else { today - 1 }),
    longest: days.map(day => run_ending(days, day)).max() else 0,
  }
}

fn Player.grant_rewards(edit self, offered: [Reward], actions: [Action]) {
  for reward in offered {
    is_earned = match reward.goal {
      :gift => actions.any(action => action is :take_reward(offer) and "r{offer}" == reward.id)
      :level(goal) => @save.levels.any(level => level.id == goal.id and level.stars >= goal.stars)
      :total_stars(stars) => @save.levels.sum(level => Int(level.stars)) >= stars
      :streak(days) => @save.streak.longest >= days
    }

    if is_earned and not @save.rewards.has(reward.id) {
      @save.rewards.push(reward.id)
      @balance += reward.coins
      @moves += gained(reward.boosters, "reward", reward.id)
    }
  }
}

fn Player.count_stock(edit self, prices: [BoosterPrice]) {
  opening = replace(edit @save.stock, [])
  for booster in ["hint", "undo"] {
    left = count_in(opening, booster)
      + @moves.filter(move => move.booster == booster).sum(move => move.count)
    if left > 0 { @save.stock.push(BoosterCount { booster, count: left }) }
    if left >= 0 { continue }

    price = prices.first_where(entry => entry.booster == booster)?.price
    cost = -left * (price else 0)
    verb = if price is none { "Forgave" } else { "Charged {cost.with_noun("coin")} for" }
    text = "{verb} overusing {booster} by {-left}."
    @moves.push(Move { text, subject: booster, booster, count: -left, coins: -cost })
    @balance -= cost
  }
}

fn gained(counts: [BoosterCount], noun: Str, subject: Str) -> List<Move> {
  counts.filter(entry => entry.count != 0).map(BoosterCount { booster, count } => Move {
    text: "Added {count} x {booster} ({noun} {subject}).",
    subject,
    booster,
    count,
  })
}

fn most_of(bundles: [Bundle]) -> List<BoosterCount> {
  hints = bundles.filter_map(bundle => bundle.hints).max()
  undos = bundles.filter_map(bundle => bundle.undos).max()
  Bundle { hints, undos }.counts().reversed()
}

pub fn prices_of(spend: Spend, spends: [Spend]) -> List<Int> {
  spends
    .filter(other => other.id == spend.id and other.item == spend.item)
    .map(other => Int(other.price))
}

fn count_in(stock: [BoosterCount], booster: Str) -> Int {
  stock.first_where(entry => entry.booster == booster)?.count else 0
}

fn run_ending(days: [i32], last: i32) -> Size {
  if days.has(last) { 1 + run_ending(days, last - 1) } else { 0 }
}

fn in_order(take save: Save) -> Save {
  save.levels.sort()
  save.purchases.sort()
  save.days.sort()
  save.rewards.sort()
  save.spends.sort()
  save.unlocks.sort()
  save.uses.sort()
  save.paid_finishes.sort()
  save.paid_plays.sort()
  save
}

// Returns the lines that neither pay nor charge, in any order, from the saves before and after.
pub fn notices(before: Save, after: Save, played: History, rules: Rules) -> List<Adjustment> {
  var lines = List<Adjustment>()
  for level in after.levels {
    match before.levels.first_where(saved => saved.id == level.id) {
      none => lines.push(:level_finished(level))
      some(saved) => if saved != level {
        lines.push(:level_improved(Improvement { before: saved, after: level }))
      }
    }
  }

  if before.streak != after.streak {
    lines.push(:streak_rebuilt(StreakChange { before: before.streak, after: after.streak }))
  }

  for at, purchase in played.verified_purchases {
    known = before.purchases + played.verified_purchases[..at]
    if known.any(other => other.transaction == purchase.transaction) {
      lines.push(:purchase_repeated(purchase))
    }
  }

  for at, day in played.check_ins {
    if not after.days.has(day) {
      lines.push(:check_in_refused(day))
    } else if (before.days + played.check_ins[..at]).has(day) {
      lines.push(:check_in_repeated(day))
    }
  }

  for at, id in played.claims {
    if after.rewards.has(id) {
      if (before.rewards + played.claims[..at]).has(id) { lines.push(:reward_repeated(id)) }
    } else if rules.rewards.any(reward => reward.id == id) {
      lines.push(:reward_unearned(id))
    } else {
      lines.push(:reward_unknown(id))
    }
  }

  for at, spend in played.spends {
    is_saved = not prices_of(spend, before.spends).is_empty()
    is_undercut = prices_of(spend, played.spends).any(price => price < spend.price)
    if is_saved or is_undercut or prices_of(spend, played.spends[..at]).has(spend.price) {
      lines.push(:spend_repeated(spend))
    }
  }

  for at, unlock in played.unlocks {
    is_undercut =
      played.unlocks.any(other => other.item == unlock.item and other.price < unlock.price)
    if before.unlocks.has(unlock.item) or is_undercut or played.unlocks[..at].has(unlock) {
      lines.push(:unlock_repeated(unlock))
    }
  }

  lines
}

// Returns the payments for finishes, in any order, from the saves before and after.
pub fn finish_payments(
  before: Save,
  after: Save,
  played: History,
  rules: Rules,
) -> List<FinishBonus> {
  var paid = after.paid_finishes.map(finish => FinishBonus { finish, coins: rules.finish_bonus })
  for finish in before.paid_finishes {
    _ = paid.remove(paid.find_where(bonus => bonus.finish == finish) else panic("it's kept"))
  }

  for play in after.paid_plays.filter(play => not before.paid_plays.has(play)) {
    copies =
      played.identified_finishes.filter(sent => sent.id == play.id and sent.level.id == play.level)
    best = copies.max_by(sent => (sent.level.stars, sent.level.score)) else panic("it was sent")
    paid.push(FinishBonus { finish: best.level, coins: rules.finish_bonus, id: play.id })
  }

  paid
}

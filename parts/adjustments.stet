// The lines of a merge's explanation.

import time
import ./boosters { BoosterCount }
import ./gains { Gain, Source }
import ./levels { Level }
import ./purchases { Purchase }
import ./rewards { Reward }
import ./spending { Spend, Unlock }
import ./stock { BoosterUse }
import ./streaks { Streak }
import ./values { Coins, Count, Day, Id }

// One thing that a merge changed, or declined to change.
pub type Adjustment =
  // The shared save didn't have this level.
  | level_finished(Level)
  // The level has more stars or a higher score than it had in the shared save.
  | level_improved(Improvement)
  // The purchase was added to the save, and its coins to the balance.
  | purchase_credited(Purchase)
  // The purchase has been credited already, in the shared save or by another line.
  | purchase_repeated(Purchase)
  // The day was added to the save, and its bonus to the balance.
  | check_in_paid(DailyBonus)
  // The day's bonus has been paid already, in the shared save or by another line.
  | check_in_repeated(Day)
  // The day is new, and too early or after tomorrow, so it earns no bonus and adds to no streak.
  | check_in_refused(Day)
  // The streak isn't what it was in the shared save.
  | streak_rebuilt(StreakChange)
  // The reward was added to the save, and its coins to the balance.
  | reward_granted(Reward)
  // A device claimed a reward that has been granted already, in the shared save or by another line.
  | reward_repeated(Id)
  // A device claimed a reward whose goal the merged progress doesn't meet.
  | reward_unearned(Id)
  // A device claimed a reward that isn't in the rules.
  | reward_unknown(Id)
  // The spend was added to the save, and its price taken from the balance.
  | spend_charged(Spend)
  // The spend has been charged already, in the shared save or by another line.
  | spend_repeated(Spend)
  // The item was added to the save, and its price taken from the balance.
  | unlock_charged(Unlock)
  // The player owns the item already, so this price isn't charged.
  | unlock_repeated(Unlock)
  // The player spent this many more coins than they had, and keeps what they bought.
  | overspending_forgiven(Coins)
  // These boosters were added to the stock, for something that an earlier line paid or charged.
  | booster_added(Gain)
  // The use was added to the save, and one of its booster taken from the stock.
  | use_counted(BoosterUse)
  // The use has been counted already, in the shared save or by another line.
  | use_repeated(BoosterUse)
  // The player used more of a booster than they had, and its price for each is taken from the
  // balance.
  | overuse_charged(OveruseCharge)
  // The player used this many more of a booster than they had, and the rules give it no price.
  | overuse_forgiven(BoosterCount)
  // The finish was added to the save's paid finishes or plays, and its bonus to the balance.
  | finish_paid(FinishBonus)

pub data Improvement { before: Level, after: Level }
pub data DailyBonus { day: Day, coins: Coins }
pub data FinishBonus { finish: Level, coins: Coins, id: Id? = none }
pub data StreakChange { before: Streak, after: Streak }
pub data OveruseCharge { booster: Id, count: Count, coins: Coins }

// Returns what this line added to the balance, which is negative for a charge.
export fn Adjustment.coins(self) -> Int {
  // A line about a repeat or a refusal never moves a coin.
  claim if result > 0 {
    self is :purchase_credited(_)
      | :check_in_paid(_)
      | :finish_paid(_)
      | :reward_granted(_)
      | :overspending_forgiven(_)
  }

  claim if result < 0 {
    self is :spend_charged(_) | :unlock_charged(_) | :overuse_charged(_)
  }

  // Every other line moves the whole amount that it names.
  claim if self is :purchase_credited(purchase) { result == purchase.coins }
  claim if self is :check_in_paid(bonus) { result == bonus.coins }
  claim if self is :finish_paid(bonus) { result == bonus.coins }
  claim if self is :reward_granted(reward) { result == reward.coins }
  claim if self is :spend_charged(spend) { result == -spend.price }
  claim if self is :unlock_charged(unlock) { result == -unlock.price }
  claim if self is :overspending_forgiven(coins) { result == coins }
  claim if self is :overuse_charged(overuse) { result == -overuse.coins }

  match self {
    :purchase_credited(purchase) => purchase.coins
    :check_in_paid(bonus) => bonus.coins
    :finish_paid(bonus) => bonus.coins
    :reward_granted(reward) => reward.coins
    :spend_charged(spend) => -spend.price
    :unlock_charged(unlock) => -unlock.price
    :overspending_forgiven(coins) => coins
    :overuse_charged(overuse) => -overuse.coins
    :level_finished(_) | :level_improved(_) | :streak_rebuilt(_) => 0
    :check_in_repeated(_) | :check_in_refused(_) => 0
    :reward_repeated(_) | :reward_unearned(_) | :reward_unknown(_) => 0
    :purchase_repeated(_) | :spend_repeated(_) | :unlock_repeated(_) => 0
    :booster_added(_) | :use_counted(_) | :use_repeated(_) | :overuse_forgiven(_) => 0
  }
}

// What these lines add to the balance.
pub spec fn total(lines: [Adjustment]) -> Int { lines.sum(line => line.coins()) }

// Returns the booster that this line is about, or an empty text if there's none.
export fn Adjustment.booster(self) -> Text {
  // The stock and its claims both rely on this to name the right one.
  claim if self is :booster_added(gain) { result == gain.booster }
  claim if self is :use_counted(use) | :use_repeated(use) { result == use.booster }
  claim if self is :overuse_charged(overuse) { result == overuse.booster }
  claim if self is :overuse_forgiven(overuse) { result == overuse.booster }

  match self {
    :booster_added(gain) => gain.booster
    :use_counted(use) | :use_repeated(use) => use.booster
    :overuse_charged(overuse) => overuse.booster
    :overuse_forgiven(overuse) => overuse.booster
    else => ""
  }
}

// Returns what this line added to the stock of its booster, which is negative for a use.
export fn Adjustment.count(self) -> Int {
  // A repeat never moves a booster, and nor does any line that's only about coins or progress.
  claim if result > 0 {
    self is :booster_added(_) | :overuse_charged(_) | :overuse_forgiven(_)
  }

  claim (result < 0) == (self is :use_counted(_)) and result >= -1

  // Every other line moves the whole count that it names.
  claim if self is :booster_added(gain) { result == gain.count }
  claim if self is :overuse_charged(overuse) { result == overuse.count }
  claim if self is :overuse_forgiven(overuse) { result == overuse.count }

  match self {
    :booster_added(gain) => gain.count
    :use_counted(_) => -1
    :overuse_charged(overuse) => overuse.count
    :overuse_forgiven(overuse) => overuse.count
    else => 0
  }
}

// What these lines add to the stock of a booster.
pub spec fn total_of(booster: Id, lines: [Adjustment]) -> Int {
  lines.sum(line => if line.booster() == booster { line.count() } else { 0 })
}

// Returns the id or the date that this line is about. It's empty for a streak or forgiven coins.
export fn Adjustment.subject(self) -> Text {
  match self {
    :level_finished(level) => level.id
    :level_improved(improvement) => improvement.after.id
    :finish_paid(bonus) => bonus.finish.id
    :purchase_credited(purchase) | :purchase_repeated(purchase) => purchase.transaction
    :check_in_paid(bonus) => date(bonus.day)
    :check_in_repeated(day) | :check_in_refused(day) => date(day)
    :reward_granted(reward) => reward.id
    :reward_repeated(id) | :reward_unearned(id) | :reward_unknown(id) => id
    :spend_charged(spend) | :spend_repeated(spend) => spend.id
    :unlock_charged(unlock) | :unlock_repeated(unlock) => unlock.item
    :streak_rebuilt(_) | :overspending_forgiven(_) => ""
    :booster_added(gain) => origin(gain.source).1
    :use_counted(use) | :use_repeated(use) => use.id
    :overuse_charged(overuse) => overuse.booster
    :overuse_forgiven(overuse) => overuse.booster
  }
}

// Says what happened, in an English sentence.
export fn Adjustment.explain(self) -> Text {
  match self {
    :level_finished(level) => "Finished level {level.id} with {outcome(level)}."
    :level_improved(Improvement { before, after }) =>
      "Improved level {after.id} from {outcome(before)} to {outcome(after)}."
    :finish_paid(FinishBonus { finish, coins, id: _ }) =>
      "Paid {amount(coins)} for finishing level {finish.id} with {outcome(finish)}."
    :purchase_credited(purchase) => "Credited {amount(purchase.coins)} for {receipt(purchase)}."
    :purchase_repeated(purchase) => "Didn't credit {receipt(purchase)} again."
    :check_in_paid(bonus) => "Paid {amount(bonus.coins)} for checking in on {date(bonus.day)}."
    :check_in_repeated(day) => "Didn't pay again for checking in on {date(day)}."
    :check_in_refused(day) =>
      "Refused a check-in on {date(day)}, which is too early or in the future."
    :streak_rebuilt(StreakChange { before, after }) =>
      "Rebuilt the streak from {lengths(before)} to {lengths(after)}."
    :reward_granted(reward) => "Granted the reward {reward.id}, worth {amount(reward.coins)}."
    :reward_repeated(id) => "Didn't grant the reward {id} again."
    :reward_unearned(id) => "Refused the reward {id}, whose goal hasn't been met."
    :reward_unknown(id) => "Refused the reward {id}, which isn't in the rules."
    :spend_charged(spend) => "Charged {amount(spend.price)} for {spend.item} (spend {spend.id})."
    :spend_repeated(spend) => "Didn't charge for {spend.item} (spend {spend.id}) again."
    :unlock_charged(unlock) => "Charged {amount(unlock.price)} to unlock {unlock.item}."
    :unlock_repeated(unlock) =>
      "Didn't charge {amount(unlock.price)} to unlock {unlock.item} again."
    :overspending_forgiven(coins) => "Forgave {amount(coins)} of overspending."
    :booster_added(gain) => {
      (noun, subject) = origin(gain.source)
      "Added {gain.count.with_commas()} x {gain.booster} ({noun} {subject})."
    }
    :use_counted(use) => "Used {use.booster} (use {use.id})."
    :use_repeated(use) => "Didn't count {use.booster} (use {use.id}) again."
    :overuse_charged(OveruseCharge { booster, count, coins }) =>
      "Charged {amount(coins)} for overusing {booster} by {count.with_commas()}."
    :overuse_forgiven(overuse) =>
      "Forgave overusing {overuse.booster} by {overuse.count.with_commas()}."
  }
}

pub data Summary { subject: Text, coins: Int, text: Text, booster: Text, count: Int }

// Returns all of the above. Each call from C tests the whole line, so this is quicker than five.
export fn Adjustment.summary(self) -> Summary {
  Summary {
    subject: @subject(),
    coins: @coins(),
    text: @explain(),
    booster: @booster(),
    count: @count(),
  }
}

fn outcome(level: Level) -> Text {
  "{Int(level.stars).with_noun("star")} and {level.score.with_noun("point")}"
}

fn amount(coins: Int) -> Text { coins.with_noun("coin") }

fn receipt(purchase: Purchase) -> Text { "{purchase.product} (transaction {purchase.transaction})" }

// Returns the word for a gain's source, and its id or date.
fn origin(source: Source) -> (Text, Text) {
  match source {
    :purchase(transaction) => ("transaction", transaction)
    :spend(id) => ("spend", id)
    :reward(id) => ("reward", id)
    :check_in(day) => ("check-in", date(day))
  }
}

fn lengths(streak: Streak) -> Text {
  "{streak.current.with_noun("day")} (longest {streak.longest})"
}

// A broken clock can give a day that has no four-digit year.
fn date(day: Day) -> Text {
  number = time.DayNumber.of(day) else return "day {day}"
  "{time.Date.from_day_number(number)}"
}

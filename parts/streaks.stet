// Rebuilds the daily streak from the days that were played, and pays each day's bonus.

part proofs/streaks

import ./adjustments { Adjustment, DailyBonus, StreakChange, total }
import ./once
import ./values { Coins, Day }

// Lengths of runs of consecutive days.
pub data Streak {
  // The run that ends today, or yesterday if the player hasn't checked in yet today.
  current: Size = 0,
  longest: Size = 0,
}

// The days on which a check-in is believed. An offline device's clock can say anything.
pub data Calendar {
  // The day that the account was made, or a later one to limit how far back a device can claim.
  earliest: Day,
  // Today, where the player is. A check-in on the next day is believed too, but none after that.
  today: Day,
} where earliest <= today, "the earliest day can't be after today"

// A player who has flown west may have checked in on what's now tomorrow.
fn Calendar.allows(self, day: Day) -> Bool { @earliest <= day <= Int(@today) + 1 }

// The saved days are kept, and each check-in from the earliest day to tomorrow is added.
pub spec fn are_kept(kept: [Day], saved: [Day], check_ins: [Day], calendar: Calendar) -> Bool {
  every day: Day {
    kept.has(day)
      == (saved.has(day) or (check_ins.has(day) and calendar.earliest <= day <= calendar.today + 1))
  }
}

// A day has one paying line if it's newly in the save, and otherwise none.
pub spec fn are_paid_once(lines: [Adjustment], before: [Day], after: [Day]) -> Bool {
  every day: Day {
    lines.count(line => line is :check_in_paid(bonus) and bonus.day == day)
      == if after.has(day) and not before.has(day) { 1 } else { 0 }
  }
}

pub spec fn are_paid_in_full(lines: [Adjustment], bonus: Coins) -> Bool {
  every line in lines {
    if line is :check_in_paid(paid) { paid.coins == bonus }
  }
}

// A player is never told that a day was refused when their save has it.
pub spec fn are_refusals_true(lines: [Adjustment], kept: [Day]) -> Bool {
  every line in lines {
    if line is :check_in_refused(day) { not kept.has(day) }
  }
}

// Returns the days that were played, sorted, and a line for each of `check_ins`.
pub fn merge_days(
  saved: [Day],
  check_ins: [Day],
  calendar: Calendar,
  bonus: Coins,
) -> (List<Day>, List<Adjustment>) {
  claim once.is_rising(result.0)
  claim are_kept(result.0, saved, check_ins, calendar)
  claim are_paid_once(result.1, saved, result.0)
  claim are_paid_in_full(result.1, bonus)
  claim are_refusals_true(result.1, result.0)
  claim 0 <= total(result.1) <= check_ins.size * bonus
  claim every line in result.1 {
    line is :check_in_paid(_) | :check_in_repeated(_) | :check_in_refused(_)
  }

  // The calendar may have moved off a day since it was paid, and it's still a repeat.
  had = Set.of(saved)
  believed = check_ins.filter(day => had.has(day) or calendar.allows(day))
  doubted = check_ins.filter(day => not had.has(day) and not calendar.allows(day))

  sifted = once.sift(saved, believed)
  paid = sifted.fresh.map(day => Adjustment.check_in_paid(DailyBonus { day, coins: bonus }))
  repeated = sifted.repeats.map(day => Adjustment.check_in_repeated(day))
  refused = doubted.map(day => Adjustment.check_in_refused(day))
  prove are_paid_once(paid, saved, sifted.all)
  prove total(paid) == paid.size * bonus
  prove total(repeated + refused) == 0
  (sifted.all, paid + repeated + refused)
}

// How many days in a row were played, counting back from `last`.
spec fn run_ending(days: [Day], last: Int) -> Int {
  decreases last - i32.min_value() + 1
  claim result >= 0

  if days.any(day => day == last) { 1 + run_ending(days, last - 1) } else { 0 }
}

pub spec fn is_streak_of(streak: Streak, days: [Day], today: Day) -> Bool {
  streak.current == run_ending(days, if days.has(today) { today } else { today - 1 })
    and (every day in days { run_ending(days, day) <= streak.longest })
    and (streak.longest == 0 or any day in days { run_ending(days, day) == streak.longest })
}

// Returns the streak that `days` make, and a line if it isn't the saved one.
pub fn rebuild(saved: Streak, days: [Day], today: Day) -> (Streak, List<Adjustment>) {
  proved require once.is_rising(days)
  claim is_streak_of(result.0, days, today)
  claim every line in result.1 { line is :streak_rebuilt(_) }

  var streak = Streak {}, run: Size = 0
  prove every j in 0..days.size {
    every i in 0..j { days[i] < days[j] }
  }

  for at, day in days {
    invariant run <= at and (at == 0 or run == run_ending(days, days[at - 1]))
    invariant every done in days[..at] { run_ending(days, done) <= streak.longest }
    invariant streak.longest == 0 or any done in days { run_ending(days, done) == streak.longest }
    invariant streak.current
      == if days[..at].has(today) {
        run_ending(days, today)
      } else if days[..at].any(done => done == today - 1) {
        run_ending(days, today - 1)
      } else {
        0
      }

    run = if at > 0 and Int(days[at - 1]) + 1 == day { run + 1 } else { 1 }
    streak.longest = max(streak.longest, run)
    if Int(today) - 1 <= day <= today { streak.current = run }
  }

  if streak == saved { return (streak, []) }
  (streak, [:streak_rebuilt(StreakChange { before: saved, after: streak })])
}

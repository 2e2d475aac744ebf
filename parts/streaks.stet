// Rebuilds the daily streak from the days that were played, and pays each day's bonus.

import ./adjustments { Adjustment, DailyBonus, StreakChange }
import ./once
import ./values { Coins, Day }

// Lengths of runs of consecutive days.
pub data Streak {
  // The run that ends today, or yesterday if the player hasn't checked in yet today.
  current: Size = 0,
  longest: Size = 0,
}

// The days on which a check-in is believed. An offline device's clock can say anything.
pub data Calendar {
  // The day that the account was made, or a later one to limit how far back a device can claim.
  earliest: Day,
  // Today, where the player is.
  today: Day,
} where earliest <= today, "the earliest day can't be after today"

fn Calendar.allows(self, day: Day) -> Bool { @earliest <= day <= @today }

// Returns the days that were played, sorted, and a line for each of `check_ins`.
pub fn merge_days(
  saved: [Day],
  check_ins: [Day],
  calendar: Calendar,
  bonus: Coins,
) -> (List<Day>, List<Adjustment>) {
  claim every line in result.1 {
    line is :check_in_paid(_) | :check_in_repeated(_) | :check_in_refused(_)
  }

  sifted = once.sift(saved, check_ins.filter(day => calendar.allows(day)))
  paid = sifted.fresh.map(day => Adjustment.check_in_paid(DailyBonus { day, coins: bonus }))
  repeated = sifted.repeats.map(day => Adjustment.check_in_repeated(day))
  refused =
    check_ins.filter(day => not calendar.allows(day)).map(day => Adjustment.check_in_refused(day))
  (sifted.all, paid + repeated + refused)
}

// Returns the streak that `days` make, and a line if it isn't the saved one. The days are sorted
// and have no repeats.
pub fn rebuild(saved: Streak, days: [Day], today: Day) -> (Streak, List<Adjustment>) {
  claim every line in result.1 { line is :streak_rebuilt(_) }

  var streak = Streak {}, run: Size = 0
  for at, day in days {
    run = if at > 0 and Int(days[at - 1]) + 1 == day { run + 1 } else { 1 }
    streak.longest = max(streak.longest, run)
    if Int(today) - 1 <= day <= today { streak.current = run }
  }

  if streak == saved { return (streak, []) }
  (streak, [:streak_rebuilt(StreakChange { before: saved, after: streak })])
}

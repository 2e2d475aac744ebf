// Lemmas about the daily bonus.

part of streaks

pub proof fn others_pay_no_day(
  above: [Adjustment],
  own: [Adjustment],
  below: [Adjustment],
  before: [Day],
  after: [Day],
) {
  require are_paid_once(own, before, after)
  require every line in above + below { line is not :check_in_paid(_) }
  claim are_paid_once(above + own + below, before, after)
}

pub proof fn known_days_are_not_paid(lines: [Adjustment], before: [Day], after: [Day]) {
  require are_paid_once(lines, before, after)
  require every day in after { before.has(day) }
  claim every line in lines { line is not :check_in_paid(_) }

  prove every line in lines { line is not :check_in_paid(_) } by {
    if line is :check_in_paid(bonus) {
      prove lines.count(other => other is :check_in_paid(paid) and paid.day == bonus.day) > 0
    }
  }
}

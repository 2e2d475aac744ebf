// Lemmas about the daily bonus.

part of streaks

pub proof fn others_pay_no_day(
  above: [Adjustment],
  own: [Adjustment],
  below: [Adjustment],
  before: [Day],
  after: [Day],
) {
  require are_paid_once(own, before, after)
  require every line in above + below { line is not :check_in_paid(_) }
  claim are_paid_once(above + own + below, before, after)
}

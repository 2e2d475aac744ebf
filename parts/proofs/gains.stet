// Lemmas about the boosters that arrive.

part of gains

pub proof fn each_gain_was_brought(
  gained: [Adjustment],
  lines: [Adjustment],
  daily: [BoosterCount],
) {
  require are_added_once(gained, lines, daily)
  claim every line in gained {
    if line is :booster_added(gain) {
      any cause in lines { times_brought(gain, cause, daily) > 0 }
    }
  }
}

// Finds the boosters that arrive from the lines that pay for them, so a repeat or a refusal brings
// none.

part proofs/gains

import ./adjustments { Adjustment }
import ./boosters { BoosterCount }
import ./values { Count, Day, Id }

pub data Gain { booster: Id, count: Count, source: Source }

// What brought a gain.
pub type Source = purchase(Id) | spend(Id) | reward(Id) | check_in(Day)

// Each booster that a line brings has a line of its own, and there are no other gains.
pub spec fn are_added_once(
  gained: [Adjustment],
  lines: [Adjustment],
  daily: [BoosterCount],
) -> Bool {
  every gain: Gain {
    gained.count_of(:booster_added(gain)) == lines.sum(line => times_brought(gain, line, daily))
  }
}

pub spec fn times_brought(gain: Gain, line: Adjustment, daily: [BoosterCount]) -> Int {
  claim result >= 0

  match (line, gain.source) {
    (:purchase_credited(purchase), :purchase(id)) if purchase.transaction == id =>
      times_listed(gain, purchase.boosters)
    (:spend_charged(spend), :spend(id)) if spend.id == id => times_listed(gain, spend.boosters)
    (:reward_granted(reward), :reward(id)) if reward.id == id => times_listed(gain, reward.boosters)
    (:check_in_paid(bonus), :check_in(day)) if bonus.day == day => times_listed(gain, daily)
    else => 0
  }
}

spec fn times_listed(gain: Gain, counts: [BoosterCount]) -> Int {
  counts.count(
    entry => entry.booster == gain.booster and entry.count == gain.count and gain.count > 0
  )
}

// Returns a line for each booster that one of `lines` brings. Each paid day brings `daily`.
pub fn collect(lines: [Adjustment], daily: [BoosterCount]) -> List<Adjustment> {
  claim are_added_once(result, lines, daily)
  claim every line in result { line is :booster_added(_) }

  lines.flat_map(line => brought_by(line, daily))
}

fn brought_by(line: Adjustment, daily: [BoosterCount]) -> List<Adjustment> {
  claim every gain: Gain {
    result.count_of(:booster_added(gain)) == times_brought(gain, line, daily)
  }

  claim every other in result { other is :booster_added(_) }

  match line {
    :purchase_credited(purchase) => added(purchase.boosters, :purchase(purchase.transaction))
    :spend_charged(spend) => added(spend.boosters, :spend(spend.id))
    :reward_granted(reward) => added(reward.boosters, :reward(reward.id))
    :check_in_paid(bonus) => added(daily, :check_in(bonus.day))
    else => []
  }
}

fn added(counts: [BoosterCount], source: Source) -> List<Adjustment> {
  claim every gain: Gain {
    result.count_of(:booster_added(gain))
      == if gain.source == source { times_listed(gain, counts) } else { 0 }
  }

  claim every line in result { line is :booster_added(_) }

  counts.filter(entry => entry.count > 0).map(entry => Adjustment.booster_added(Gain {
    booster: entry.booster,
    count: entry.count,
    source,
  }))
}

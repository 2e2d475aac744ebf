// Finds the boosters that arrive from the lines that pay for them, so a repeat or a refusal brings
// none.

import ./adjustments { Adjustment }
import ./boosters { BoosterCount }
import ./values { Count, Day, Id }

pub data Gain { booster: Id, count: Count, source: Source }

// What brought a gain.
pub type Source = purchase(Id) | spend(Id) | reward(Id) | check_in(Day)

// Returns a line for each booster that one of `lines` brings. Each paid day brings `daily`.
pub fn collect(lines: [Adjustment], daily: [BoosterCount]) -> List<Adjustment> {
  lines.flat_map(line => brought_by(line, daily))
}

fn brought_by(line: Adjustment, daily: [BoosterCount]) -> List<Adjustment> {
  match line {
    :purchase_credited(purchase) => added(purchase.boosters, :purchase(purchase.transaction))
    :spend_charged(spend) => added(spend.boosters, :spend(spend.id))
    :reward_granted(reward) => added(reward.boosters, :reward(reward.id))
    :check_in_paid(bonus) => added(daily, :check_in(bonus.day))
    else => []
  }
}

fn added(counts: [BoosterCount], source: Source) -> List<Adjustment> {
  counts.filter(entry => entry.count > 0).map(entry => Adjustment.booster_added(Gain {
    booster: entry.booster,
    count: entry.count,
    source,
  }))
}

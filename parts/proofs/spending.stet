// Lemmas about spends and unlocks.

part of spending

pub proof fn merged_spends_are_known(
  lines: [Adjustment],
  saved: [Spend],
  reported: [Spend],
  kept: [Spend],
) {
  require are_charged_once(lines, saved, reported, kept)
  claim every spend in reported { has_spend(kept, spend.id, spend.item) }

  prove every spend in reported { has_spend(kept, spend.id, spend.item) } by {
    if not has_spend(saved, spend.id, spend.item) {
      prove lines.count(
        line => line is :spend_charged(done) and done.id == spend.id and done.item == spend.item
      ) == 1
      if lines.find_where(
        line => line is :spend_charged(done) and done.id == spend.id and done.item == spend.item
      ) is some(at) {
        if lines[at] is :spend_charged(done) { prove kept.has(done) }
      }
    }
  }
}

pub proof fn known_spends_are_not_charged(
  lines: [Adjustment],
  saved: [Spend],
  reported: [Spend],
  kept: [Spend],
) {
  require are_charged_once(lines, saved, reported, kept)
  require every spend in reported { has_spend(saved, spend.id, spend.item) }
  claim every line in lines { line is not :spend_charged(_) }

  prove every line in lines { line is not :spend_charged(_) } by {
    if line is :spend_charged(spend) {
      prove lines.count(
        other => other is :spend_charged(done) and done.id == spend.id and done.item == spend.item
      ) > 0
    }
  }
}

pub proof fn known_unlocks_are_not_charged(
  lines: [Adjustment],
  saved: [Id],
  reported: [Unlock],
  kept: [Id],
) {
  require are_unlocked_once(lines, saved, reported, kept)
  require every unlock in reported { saved.has(unlock.item) }
  claim every line in lines { line is not :unlock_charged(_) }

  prove every line in lines { line is not :unlock_charged(_) } by {
    if line is :unlock_charged(unlock) {
      prove lines.count(other => other is :unlock_charged(done) and done.item == unlock.item) > 0
    }
  }
}

pub proof fn others_charge_no_spend(
  above: [Adjustment],
  own: [Adjustment],
  below: [Adjustment],
  saved: [Spend],
  reported: [Spend],
  kept: [Spend],
) {
  require are_charged_once(own, saved, reported, kept)
  require every line in above + below { line is not :spend_charged(_) }
  claim are_charged_once(above + own + below, saved, reported, kept)
}

pub proof fn others_charge_no_unlock(
  above: [Adjustment],
  own: [Adjustment],
  below: [Adjustment],
  saved: [Id],
  reported: [Unlock],
  kept: [Id],
) {
  require are_unlocked_once(own, saved, reported, kept)
  require every line in above + below { line is not :unlock_charged(_) }
  claim are_unlocked_once(above + own + below, saved, reported, kept)
}

// The prover only sees that lists of boosters have one order if it's asked in a lemma.
pub proof fn spends_are_sortable(spends: [Spend]) { claim once.are_sortable(spends) }

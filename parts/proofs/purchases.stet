// Lemmas about purchases.

part of purchases

// The prover only sees that lists of boosters have one order if it's asked in a lemma.
pub proof fn purchases_are_sortable(purchases: [Purchase]) { claim once.are_sortable(purchases) }

pub proof fn others_credit_nothing(
  above: [Adjustment],
  own: [Adjustment],
  below: [Adjustment],
  saved: [Purchase],
  verified: [Purchase],
  kept: [Purchase],
) {
  require are_credited_once(own, saved, verified, kept)
  require every line in above + below { line is not :purchase_credited(_) }
  claim are_credited_once(above + own + below, saved, verified, kept)
}

pub proof fn known_purchases_are_not_credited(
  lines: [Adjustment],
  saved: [Purchase],
  verified: [Purchase],
  kept: [Purchase],
) {
  require are_credited_once(lines, saved, verified, kept)
  require every purchase in verified { has_transaction(saved, purchase.transaction) }
  claim every line in lines { line is not :purchase_credited(_) }

  prove every line in lines { line is not :purchase_credited(_) } by {
    if line is :purchase_credited(purchase) {
      prove lines.count(
        other => other is :purchase_credited(done) and done.transaction == purchase.transaction
      ) > 0
    }
  }
}

// Lemmas about the balance.

part of wallet

pub proof fn income_needs_no_forgiveness(lines: [Adjustment], opening: Coins, closing: Coins) {
  require every line in lines { line.coins() >= 0 }
  require closing == opening + total(lines), is_forgiveness_exact(lines, closing)
  claim closing >= opening and every line in lines { line is not :overspending_forgiven(_) }
}

import ./values { Id }

// Why a merge was refused. In each case, any save that it returned would have been a guess.
pub type MergeError =
  // Two purchases have this transaction id, but differ in their product or coins.
  | conflicting_purchase(Id)
  // The rules list two rewards with this id.
  | repeated_reward(Id)
  // The balance, or the amount to forgive, doesn't fit in 64 bits.
  | too_many_coins
  // One list of counts or prices names this booster twice.
  | repeated_booster(Id)
  // The final stock of this booster doesn't fit in 64 bits.
  | too_many_boosters(Id)
  // The charge for overusing this booster doesn't fit in 64 bits.
  | overuse_too_costly(Id)

// Says what's wrong, in English. Each zero byte in an id is written as \0.
export fn MergeError.explain(self) -> Text {
  // C++ hands this on as a C string, which would end at a zero byte.
  claim not result.bytes.has(0)

  sentence: Text = match self {
    :conflicting_purchase(id) => "transaction {id} is given with different products or coins"
    :repeated_reward(id) => "the rules list the reward {id} more than once"
    :too_many_coins => "the balance doesn't fit in 64 bits"
    :repeated_booster(id) => "a list names the booster {id} more than once"
    :too_many_boosters(id) => "the stock of {id} doesn't fit in 64 bits"
    :overuse_too_costly(id) => "the charge for overusing {id} doesn't fit in 64 bits"
  }

  sentence.replace("\0", `\0`)
}

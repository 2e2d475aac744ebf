// What the tests of whole merges share.

import ../savemerge { Merged }
import ../parts/boosters { BoosterCount }
import ../parts/histories { History }
import ../parts/purchases { Purchase }
import ../parts/spending { Spend }
import ../parts/stock { BoosterUse }
import ../parts/streaks { Calendar }
import ../parts/values { Coins, Count, Day, Id }

pub fn texts(merged: Merged) -> List<Text> { merged.adjustments.map(line => line.explain()) }

// A day of January 2027.
pub fn january(date: u8) -> Day { 20_818 + Day(date) }

pub fn up_to_january(date: u8) -> Calendar {
  Calendar { earliest: january(1), today: january(date) }
}

pub fn hints(count: Count) -> BoosterCount { BoosterCount { booster: "hint", count } }
pub fn undos(count: Count) -> BoosterCount { BoosterCount { booster: "undo", count } }

pub fn pack(transaction: Id, coins: Coins, boosters: [BoosterCount] = []) -> Purchase {
  Purchase { transaction, product: "pack", coins, boosters }
}

pub fn buying(transaction: Id, coins: Coins, boosters: [BoosterCount] = []) -> History {
  History { verified_purchases: [pack(transaction, coins, boosters)] }
}

pub fn paying(id: Id, price: Coins) -> History {
  History { spends: [Spend { id, item: "hint", price }] }
}

pub fn using(booster: Id, ids: [Id]) -> History {
  History { uses: ids.map(id => BoosterUse { id, booster }) }
}

// What the devices did while they were apart.

part proofs/histories

import ./finishes { IdentifiedFinish }
import ./levels { Level }
import ./once
import ./purchases { Purchase }
import ./spending { Spend, Unlock }
import ./stock { BoosterUse }
import ./values { Day, Id }

// Each booster that arrives has a line that quotes the id of its purchase or spend. With no limit,
// one long id and one long list would take memory in proportion to their product.
pub const max_boosters = 100

// What one device did since it last got a save. The order of each list doesn't matter.
pub data History {
  // The finishes that have no id. List each once for each time that it was played.
  finishes: List<Level> = [],
  // Leave out a purchase until it's verified, and pass it to a later merge. Meanwhile don't store a
  // merge that forgives overspending or overuse, or the player could have that purchase's coins or
  // boosters twice. Nor store one that charges for overuse, or they could pay twice for a booster.
  verified_purchases: List<Purchase> = [],
  // The days that the device counted toward the streak, and paid the daily bonus for.
  check_ins: List<Day> = [],
  // The one-time rewards that the device gave the player.
  claims: List<Id> = [],
  spends: List<Spend> = [],
  unlocks: List<Unlock> = [],
  uses: List<BoosterUse> = [],
  // The finishes that have an id. Don't list them in `finishes` too.
  identified_finishes: List<IdentifiedFinish> = [],
}
  where verified_purchases.all(purchase => purchase.boosters.size <= max_boosters)
    and spends.all(spend => spend.boosters.size <= max_boosters)

// The level, stars and score of each finish, with or without an id.
pub spec fn History.all_finishes(self) -> [Level] {
  @finishes + @identified_finishes.map(finish => finish.level)
}

// Makes one history of two. Sorting leaves no trace of which device an entry came from, so nothing
// after this can favor either.
pub fn pool(first: History, second: History) -> History {
  claim result.finishes.is_sorted()

  claim every finish: Level {
    result.finishes.has(finish) == (first.finishes.has(finish) or second.finishes.has(finish))
  }

  // With no id, a finish that both devices send is the same play, but equal ones in one history are
  // replays.
  claim every finish: Level {
    result.finishes.count_of(finish)
      == max(first.finishes.count_of(finish), second.finishes.count_of(finish))
  }

  claim is_permutation(
    result.verified_purchases,
    first.verified_purchases + second.verified_purchases,
  )
  claim is_permutation(result.check_ins, first.check_ins + second.check_ins)
  claim is_permutation(result.claims, first.claims + second.claims)
  claim is_permutation(result.spends, first.spends + second.spends)
  claim is_permutation(result.unlocks, first.unlocks + second.unlocks)
  claim is_permutation(result.uses, first.uses + second.uses)
  claim is_permutation(
    result.identified_finishes,
    first.identified_finishes + second.identified_finishes,
  )

  History {
    finishes: overlay(first.finishes.sorted(), second.finishes.sorted()),
    verified_purchases: combine(first.verified_purchases, second.verified_purchases),
    check_ins: combine(first.check_ins, second.check_ins),
    claims: combine(first.claims, second.claims),
    spends: combine(first.spends, second.spends),
    unlocks: combine(first.unlocks, second.unlocks),
    uses: combine(first.uses, second.uses),
    identified_finishes: combine(first.identified_finishes, second.identified_finishes),
  }
}

fn combine<T: Copy + Ordered>(first: [T], second: [T]) -> List<T> { (first + second).sorted() }

// Joins two sorted lists into one, taking just one of each equal pair that they share. This runs
// even with no finish bonus, so it avoids the hashing in `once.surplus`.
fn overlay(first: [Level], second: [Level]) -> List<Level> {
  proved require first.is_sorted(), second.is_sorted()
  claim result.is_sorted()
  claim every finish: Level {
    result.count_of(finish) == max(first.count_of(finish), second.count_of(finish))
  }

  var all = List<Level>(), i: Size = 0, j: Size = 0
  all.reserve(first.size + second.size)
  while i < first.size or j < second.size {
    invariant i <= first.size and j <= second.size and all.is_sorted()
    invariant if i < first.size {
      every done in all { done <= first[i] }
    }

    invariant if j < second.size {
      every done in all { done <= second[j] }
    }

    invariant every finish: Level {
      all.count_of(finish) + max(first[i..].count_of(finish), second[j..].count_of(finish))
        == max(first.count_of(finish), second.count_of(finish))
    }

    if j == second.size or (i < first.size and first[i] < second[j]) {
      prove second[j..].count_of(first[i]) == 0
      prove first[i..] == [first[i]] + first[i + 1..]
      all.push(first[i])
      i += 1
    } else {
      prove if i < first.size and first[i] != second[j] { first[i..].count_of(second[j]) == 0 }
      all.push(second[j])
      if i < first.size and first[i] == second[j] { i += 1 }
      j += 1
    }
  }

  all
}

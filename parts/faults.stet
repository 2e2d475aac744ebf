// Says which rule a bad value breaks. A call that's given one stops before it begins, and doesn't
// say which value it was. So the C++ layer asks these about each value. A good one gives none.

import ./histories { max_boosters }
import ./values { Coins, Count, Day, Id }

export fn id_fault(bytes: [u8]) -> Str? {
  claim (result is none) == (bytes.utf8() is some(text) and Id.of(text) is not none)

  // `Id.of` would copy the text, and these are called with no way to survive a lack of memory.
  claim never allocates

  text = bytes.utf8() else return "isn't UTF-8"
  if text.is_empty() { "can't be empty" } else { none }
}

export fn coins_fault(coins: Int) -> Str? {
  if Coins.of(coins) is none { "can't be negative" } else { none }
}

export fn count_fault(count: Int) -> Str? {
  if Count.of(count) is none { "can't be negative" } else { none }
}

// For a goal's total of stars, or the length of a streak.
export fn size_fault(size: Int) -> Str? {
  if Size.of(size) is none { "has to be from 0 to 2^56" } else { none }
}

export fn earliest_fault(earliest: Day, today: Day) -> Str? {
  if earliest > today { "can't be after today" } else { none }
}

const list_too_long: Text = "can't list more than {max_boosters} boosters"

// For how many boosters a purchase or a spend lists, in a history.
export fn booster_list_fault(size: Int) -> Str? {
  if size > max_boosters { list_too_long } else { none }
}

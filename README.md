# savemerge
Merges the puzzle progress that a player made offline on two devices. A C++ server passes in the
last shared save, both play histories and the reward rules, and gets back one save and a line that
explains each adjustment. Storage and purchase verification stay with the server.

## Build it
You need Stet, make and a C++20 compiler that takes GNU C, such as gcc or clang.
```sh
stet release savemerge.stet --lib c -o dist/c
make -f hosts/cpp/Makefile
dist/cpp/example
```
That runs [example.cpp](hosts/cpp/example.cpp), which prints [this explanation](hosts/cpp/example.txt).
Its tests are `dist/cpp/tests`, `dist/cpp/bad_values` and `dist/cpp/memory`.

## Call it
```cpp
#include <iostream>
#include "savemerge.hpp"

int main() {
  using namespace savemerge;
  const Day today = 20825;  // 2027-01-07, in days from 1970-01-01.
  const Rules rules{.calendar = {.earliest = today - 30, .today = today},
                    .rewards = {{"welcome", Gift{}, 50}}};
  const Save shared{.coins = 30};
  const History phone{.claims = {"welcome"}, .spends = {{"phone-1", "hint", 70}}};
  const History tablet{.claims = {"welcome"}, .spends = {{"tablet-1", "undo", 40}}};

  const Merged merged = merge(shared, phone, tablet, rules);
  for (const Adjustment& line : merged.adjustments) std::cout << line.text << '\n';
}
```
Save that as server.cpp, and run it:
```sh
c++ -std=c++20 -Ihosts/cpp -Idist/c server.cpp dist/cpp/savemerge*.o dist/c/libsavemerge.a -pthread -o dist/server
dist/server
```
```text
Granted the reward welcome, worth 50 coins.
Didn't grant the reward welcome again.
Charged 70 coins for hint (spend phone-1).
Charged 40 coins for undo (spend tablet-1).
Forgave 30 coins of overspending.
```
[savemerge.hpp](hosts/cpp/savemerge.hpp) has the types. Each line also has a `kind`, a `subject`, its
`coins`, and a `booster` with the `count` that it added to the stock. `merge` keeps no state, so
threads can call it at once.

It throws `std::invalid_argument` for a bad value. The message names the input, the field, its
position in any list (from 0) and the rule, as in `in the second history, spends[1].price can't be
negative`. If there are several, it names one. Only this message can change when the devices are swapped.

| Value | What's checked |
|-|-|
| Every id, including an item, a product, a booster and a claim | It's UTF-8, and isn't empty. |
| Every amount of coins, price, bonus and count of boosters | It's from 0 to 2^63 - 1. |
| A goal's total of stars or days, and a saved streak's `current` and `longest` | It's from 0 to 2^56. |
| The calendar | `earliest` isn't after `today`. |
| The boosters of a purchase or a spend in a history | There are at most 100 in the list. |
| A level's or a level goal's stars, a score and a day | Nothing, so any value of its C++ type is good. |

It throws `MergeError` if:
- one transaction is given with different products or coins
- the rules list a reward twice
- one list of counts or prices names a booster twice
- a booster's final stock, or the charge for its overuse, doesn't fit in 64 bits
- the balance or the shortfall doesn't fit in 64 bits

Its message writes each zero byte in an id as `\0`. The explanation's lines quote ids as they are.

Boosters are optional, and example.cpp shows them. A purchase, a spend or a reward may carry
`boosters`, the rules may have `daily_boosters` and `booster_prices`, and a history lists its `uses`.
The save has the `stock`, and the `uses` that have been counted. A purchase or a spend in a history
may list at most 100 boosters, and more is a bad value. The save and the rules have no such limit.

The rules' `finish_bonus` is optional too. It pays for each finish, even a replay, in a `finish_paid`
line. Give each finish an id, and list it in a history's `identified_finishes`, as example.cpp does.
The save keeps its `paid_plays` to know those that are sent again.

A finish with no id goes in `finishes`, and the save keeps it in `paid_finishes`. **Without an id, a
replay can go unpaid:** if it has exactly the level, stars and score of one that's been paid, or of
one on the other device, it looks like that one sent again. A finish with no id never matches one
that has an id. [NOTES.md](NOTES.md) has the details.

The server has to:
- cap the size of an upload, since a merge can take some hundreds of times as much memory (see below)
- pass only the purchases that it has verified. While one is waiting to be verified, it mustn't store
  a merge that forgives overspending, or that forgives or charges for overuse. The player may have
  used that purchase's coins or boosters, and would get them again or pay for them twice. It should
  merge again once the store has answered.
- give a transaction the same product and coins every time, even if the pack has since changed
- give each spend, each use and each identified finish an id that's unique over all the player's devices
- send a finish with the same id every time, or always with none, or else it's paid twice
- list a finish that has no id once for each time that it was played, so not join two uploads that overlap
- check the histories for tampering, since a device is believed and forgiveness has no limit
- fill in the days of an older save that only has a streak
- store the whole merged save, and only if the stored one is still the one that it passed in.
  Otherwise it should merge again with the newer one, which is safe even if that has the same play.

## How it merges
| What | Rule |
|-|-|
| Levels | Each keeps its most stars and its highest score, even from different finishes. |
| Finishes | Each earns the finish bonus once, on top of any reward. Those with the same id and level are one play, whose line shows the copy with the most stars, then the highest score. Equal finishes with no id count as often as the history that has more of them, less those that the save has paid for. |
| Purchases | Each transaction is kept, and credited once. |
| Check-ins | Each day earns the daily bonus once. That includes the day after the calendar's `today`, since the player may have flown west. A new one that's later, or before `earliest`, is refused, since a device's clock may be wrong. The save doesn't keep a refused day, so it counts only if it's sent again once the calendar allows it. |
| Streak | It's rebuilt from all the days. The current one ends today or yesterday, and the longest counts every saved day, even tomorrow. |
| One-time rewards | Each is granted once, as soon as the merged progress meets its goal: a level, a total of stars or a streak. A gift is granted when a device claims it. |
| Spends | Each is kept, and charged once, at the lowest price in the two histories. The same id and item mean the same spend. |
| Unlocks | An item that's owned for good is charged once, at the lowest price in the two histories. |
| Gains | Boosters arrive just when the thing that carries them is credited, charged, granted or paid. If copies of a new purchase or spend differ, it brings the most of each. |
| Uses | Each is kept, and takes one booster from stock once. The same id and booster mean the same use. |
| Stock | Each booster's count changes by the sum of its lines, which go in order of booster: gains, uses, repeats and overuse. Uses that the stock and all the gains don't cover are charged at the rules' price, or forgiven if there's none. |
| Coins | The shared balance changes by the sum of the lines. A shortfall is forgiven in the last line, and the player keeps what was bought. |

Time and memory grow about in step with the input plus the explanation, which can be much the larger.
A line takes about 700 bytes and a microsecond or two, and five more bytes for each byte of the ids
that it quotes. `dist/cpp/scale 1000` times a merge on your machine.
- Each booster that arrives has a line that quotes the id of what brought it. So an id in a history
  can be quoted 100 times over, and **an upload of 1 MB can take about 500 MB to merge.**
- Each new day has a line for each of the rules' `daily_boosters`, and each reward that's granted for
  each of its boosters. Only the rules limit those, by their lists and their calendar.

## What's proved
These hold for every valid input to the library's `merge`. The claims are in savemerge.stet and parts/,
and those about one merge after another are in [proofs/resending.stet](proofs/resending.stet).

Progress and coins:
- No finished level is lost, and each has exactly the best stars and score that any copy of a finish reached.
- A finish earns the whole finish bonus, however poor it is, unless it's taken for a repeat (see below).
  Each payment has one line and one entry in the save, and a bonus of 0 has neither.
- Finishes with the same id and level are paid once, whatever they tie with, unless the save has paid
  for that play. The line shows the copy with the most stars, then the highest score.
- Finishes with no id that tie in level, stars and score are paid as often as the history with more
  of them lists them, less the times that the save has already paid for one with no id.
- No verified purchase is lost. Each new one has one line that credits it, and a saved one has none.
- The save has just the rewards that it had and those that are earned. Each new one has one line that
  grants it, and a saved one has none.
- Likewise, each new spend, unlocked item and check-in from `earliest` to the day after `today` is
  kept, and has one line that charges or pays for it. No other day is added.
- Each of those lines moves the right amount: the purchase's coins, the rules' bonus or reward, or
  the lowest price that either device gave for the spend or the unlocked item.
- Coins never go below zero, and the lines add up to the change in the balance. A line about a repeat
  or a refusal moves no coins. Forgiven coins have one line, which only brings the balance up to zero.
- No line says that a day or a reward was refused when the save has it.
- The current and longest streaks are exactly those of the saved days.

Boosters:
- A new purchase or spend carries exactly the most of each booster that any of its copies gives.
- Boosters arrive only with a purchase that's credited, a spend that's charged, a reward that's
  granted or a day that's paid. Each has one line that adds its whole count, unless that's 0.
- Each use is kept. A new one has one line that takes one of its booster, and a saved one takes none.
- The stock never goes below zero, and each booster's lines add up to the change in its count.
- A booster's overuse has one line, which only brings its count up to zero. It's charged at the
  rules' price for each use, or forgiven if there's none.

From one merge to the next, so long as each save comes whole from the one before:
- No transaction, day, reward, spend, unlocked item, use or finish with an id counts twice, in coins
  or in boosters, whatever the devices send and however the rules, and so the date, have changed.
- A finish with no id that's sent again isn't paid again. Two merges together never pay for it more
  often than it's listed in the history that has most of it.
- Sending the same histories again costs the player no coins or boosters. It can only bring what they
  haven't had yet: a day's bonus or a reward, with its boosters, or the finish bonus if that was 0
  the first time.
- Merging the same play into its own result, under the same rules, succeeds, gives the same save and
  moves no coins or boosters.

The merge as a whole:
- Swapping the devices gives the same save and the same explanation, or the same refusal.
- The save's lists come back sorted, and the stock has no zero counts. Only `paid_finishes` can have
  two identical entries.
- A merge is refused exactly when one of the five reasons for `MergeError` holds. Its error names a
  reason that does, with any transaction, reward or booster at fault. Its message has no zero byte.
- It's never refused for its coins if two totals each fit in 64 bits: the balance plus all that the
  player could gain, and all that they could be charged, counting every use as overuse.
- A merge never panics, unless memory runs out.

**A replay with no id isn't always paid.** If it ties with a paid finish that had none, or with one on
the other device, it can be taken for a repeat, and then it earns nothing and has no line. The other
way round, one that's sent again with other stars or points counts as new, as does a finish with
another id or level, and a spend or a use with another id, item or booster. Nor can the proofs show
that the server does its part, as listed above.

These are only tested, by examples and in part against a plain model on generated play and rules:
- that each new or better level, changed streak, repeat and refusal has a line, with the right details
- each line's subject and wording, each error's wording, and the order of the lines, apart from
  forgiven coins being last
- handing the arguments and results between C++ and the library, including each line's `coins`,
  `booster` and `count`. The tests have ids of up to 2 MB, numbers of up to 64 bits and several threads.
- that a bad value's message names the right place and rule, for each field that can be bad
- that the memory for an upload stays within 1,000 times its size, for long ids, long lists and many
  copies, under rules that give no boosters
- that a merge frees its memory however it ends, and throws `std::bad_alloc` if there isn't enough

Ids, ranges, UTF-8 and the limit of 100 boosters are checked on every call.

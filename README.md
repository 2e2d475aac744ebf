# savemerge
This library is for the server of a puzzle game that someone plays on two devices, such as a phone and
an offline tablet. The server, which is in C++, passes in the last save that the devices shared, what
was played on each since then, and the game's reward rules. It gets back one save, and a line that
explains each adjustment.

A merge keeps the best results, rebuilds the daily streak, grants each reward once, and settles the
coins and the boosters (such as hints) that were spent on both devices. The server still stores the
saves and verifies the purchases.

## Run a merge
You need Stet, make and a C++20 compiler that takes GNU C, such as gcc or clang. Build the library from
the top of this project:
```sh
stet release savemerge.stet --lib c -o dist/c
make -f hosts/cpp/Makefile
```
Save this program there as server.cpp. Its player has 30 coins, claims a welcome gift of 50 on both
devices, and spends 110 in all.
```cpp
#include <iostream>
#include "savemerge.hpp"

int main() {
  using namespace savemerge;
  const Day today = 20825;  // 2027-01-07, in days from 1970-01-01.
  const Rules rules{.calendar = {.earliest = today - 30, .today = today},
                    .rewards = {{"welcome", Gift{}, 50}}};
  const Save shared{.coins = 30};
  const History phone{.claims = {"welcome"}, .spends = {{"phone-1", "hint", 70}}};
  const History tablet{.claims = {"welcome"}, .spends = {{"tablet-1", "undo", 40}}};

  const Merged merged = merge(shared, phone, tablet, rules);
  for (const Adjustment& line : merged.adjustments) std::cout << line.text << '\n';
}
```
Then compile it and run it:
```sh
c++ -std=c++20 -Ihosts/cpp -Idist/c server.cpp dist/cpp/savemerge*.o dist/c/libsavemerge.a -pthread -o dist/server
dist/server
```
It prints the explanation:
```text
Granted the reward welcome, worth 50 coins.
Didn't grant the reward welcome again.
Charged 70 coins for hint (spend phone-1).
Charged 40 coins for undo (spend tablet-1).
Forgave 30 coins of overspending.
```
[example.cpp](hosts/cpp/example.cpp) is a fuller merge, with levels, streaks and boosters. Run it as
`dist/cpp/example`, and it prints [this explanation](hosts/cpp/example.txt).

## What a merge takes and returns
`merge` takes a save, two histories and the rules. It keeps no state, so threads can call it at once.
[savemerge.hpp](hosts/cpp/savemerge.hpp) declares the types.

A **save** is all of a player's progress, and a new player's is empty.
- It holds their `coins`, their best result on each of their `levels`, their `stock` of boosters, and
  the `unlocks` that they own for good.
- It holds the `days` that they checked in on, and the `streak` that those make.
- It lists the `purchases`, `rewards`, `spends` and `uses` that have been counted, so that none counts
  again. Likewise, `paid_plays` lists the paid finishes that have an id, and `paid_finishes` the rest.

A **history** is what one device did since it last got a save, in any order.
- It lists each finish of a level, with its stars and score. Those that have an id of their own go in
  `identified_finishes`, and the rest go in `finishes`.
- It lists the player's `verified_purchases`, their daily `check_ins` and their `claims` of rewards.
- It lists the coins that went on `spends`, which can be bought again, and on `unlocks`, which can't.
- It lists the `uses` of boosters.

The **rules** say what play earns and costs. Only the calendar is required.
- The `calendar` gives the `earliest` day on which a check-in counts, and `today` where the player is.
- Each day's check-in earns the `daily_bonus` of coins, and the `daily_boosters`.
- Each finish earns the `finish_bonus`.
- Each of the one-time `rewards` has a goal, and the coins that it's worth.
- The `booster_prices` are charged for overuse, which is using more of a booster than the player had.

A purchase, a spend or a reward may also bring `boosters`.

The result has the merged `save` and its `adjustments`, which are the lines of the explanation. Each
line has a `kind`, a `subject`, an English `text` and the `coins` that it added to the balance. If it's
about a `booster`, it also has the `count` that it added to the stock.

## What the server has to do
The library can't check these for you.
- **Store the whole merged save,** and only if the stored one is still the one that you passed in.
  Otherwise merge again with the newer one, which is safe even if that has the same play.
- **Pass only the purchases that you've verified.** While one is waiting to be verified, don't store a
  merge that forgives overspending, or that forgives or charges for overuse. The player may have used
  that purchase's coins or boosters, and would get them again or pay for them twice. Merge again once
  the store has answered.
- **Give a transaction the same product and coins every time,** even if the pack has since changed.
- **Give each spend, use and identified finish an id that's unique** over all the player's devices.
- **Send a finish with the same id every time,** or always with none, or else it's paid twice.
- **List a finish that has no id once for each time that it was played,** so don't join two uploads
  that overlap.
- **Check the histories for tampering.** A device is believed about its levels, prices and boosters,
  and forgiveness has no limit.
- **Cap the size of an upload,** since a merge can take [far more memory](#time-and-memory).
- **Fill in the days of an older save** that only has a streak.

## How it merges
| What | Rule |
|-|-|
| Levels | Each keeps its most stars and its highest score, even from different finishes. |
| Finishes | Each earns the finish bonus once, even if it's a replay, on top of any reward and with no daily limit. Those with the same id and level are copies of one play, whose line shows the copy with the most stars, then the highest score. |
| Purchases | Each transaction is kept, and credited once. |
| Check-ins | Each day earns the daily bonus once. That includes the day after the calendar's `today`, since the player may have flown west. A new one that's later, or before `earliest`, is refused, since a device's clock may be wrong. The save doesn't keep a refused day, so it counts only if it's sent again once the calendar allows it. |
| Streak | It's rebuilt from the days alone, and replaces the saved one. The current one ends today or yesterday, and the longest counts every saved day, even tomorrow. |
| One-time rewards | Each is granted once, as soon as the merged progress meets its goal: a level, a total of stars or a streak. A gift is granted when a device claims it. |
| Spends | Each is kept, and charged once, at the lowest price in the two histories. The same id and item mean the same spend. |
| Unlocks | An item that's owned for good is charged once, at the lowest price in the two histories. |
| Gains | Boosters arrive just when the thing that carries them is credited, charged, granted or paid. If copies of a new purchase or spend differ, it brings the most of each. |
| Uses | Each is kept, and takes one booster from stock once. The same id and booster mean the same use. |
| Stock | Each booster's count changes by the sum of its lines, which go in order of booster: gains, uses, repeats and overuse. Uses that the stock and all the gains don't cover are charged at the rules' price, or forgiven if there's none. |
| Coins | The shared balance changes by the sum of the lines. A shortfall is forgiven in the last line, and the player keeps what was bought. |

### Finishes with no id
Give each finish an id if you can, because **without one, a replay can go unpaid.** Such a finish is
known only by its level, stars and score. Equal ones count as often as the history that has more of
them, less those that the save has paid for. So a replay that ties with one that's been paid, or with
one on the other device, can be taken for that one sent again, and then it earns nothing. A finish
with no id never matches one that has an id.

## When a merge is refused
`merge` throws `std::invalid_argument` for a bad value, which is one that breaks a rule in this table.

| Value | What's checked |
|-|-|
| Every id, including an item, a product, a booster and a claim | It's UTF-8, and isn't empty. |
| Every amount of coins, price, bonus and count of boosters | It's from 0 to 2^63 - 1. |
| A goal's total of stars or days, and a saved streak's `current` and `longest` | It's from 0 to 2^56. |
| The calendar | `earliest` isn't after `today`. |
| The boosters of a purchase or a spend in a history | There are at most 100 in the list. |
| A level's or a level goal's stars, a score and a day | Nothing, so any value of its C++ type is good. |

The message names the input, the field, its position in any list (from 0) and the rule, as in `in the
second history, spends[1].price can't be negative`. If there are several bad values, it names one.
Only this message can change when the devices are swapped.

It throws `MergeError` when the values are good but have no right answer, for one of five reasons:
- One transaction is given with different products or coins.
- The rules list a reward twice.
- One list of counts or prices names a booster twice.
- A booster's final stock, or the charge for its overuse, doesn't fit in 64 bits.
- The balance or the shortfall doesn't fit in 64 bits.

That error's message writes each zero byte in an id as `\0`. The explanation quotes ids as they are.

## Time and memory
Time and memory grow about in step with the input plus the explanation, which can be much the larger.
A line takes about 700 bytes and a microsecond or two, and five more bytes for each byte of the ids
that it quotes. `dist/cpp/scale 1000` times a merge on your machine.
- Each booster that arrives has a line that quotes the id of what brought it. So an id in a history
  can be quoted 100 times over, and **an upload of 1 MB can take about 500 MB to merge.**
- Each new day has a line for each of the rules' `daily_boosters`, and each reward that's granted for
  each of its boosters. Only the rules limit those, by their lists and their calendar.

## What's proved
Stet's compiler proves that these hold for every valid input to the library's `merge`.

### Progress and coins
- No finished level is lost, and each has exactly the best stars and score that any copy of a finish reached.
- A finish earns the whole finish bonus, however poor it is, unless it's taken for a repeat.
  Each payment has one line and one entry in the save, and a bonus of 0 has neither.
- Finishes with the same id and level are paid once, whatever they tie with, unless the save has paid
  for that play. The line shows the copy with the most stars, then the highest score.
- Finishes with no id are paid exactly as often as [their rule](#finishes-with-no-id) says.
- No verified purchase is lost. Each new one has one line that credits it, and a saved one has none.
- The save has just the rewards that it had and those that are earned. Each new one has one line that
  grants it, and a saved one has none.
- Likewise, each new spend, unlocked item and check-in from `earliest` to the day after `today` is
  kept, and has one line that charges or pays for it. No other day is added.
- Each of those lines moves the right amount: the purchase's coins, the rules' bonus or reward, or
  the lowest price that either device gave for the spend or the unlocked item.
- Coins never go below zero, and the lines add up to the change in the balance. A line about a repeat
  or a refusal moves no coins. Forgiven coins have one line, which only brings the balance up to zero.
- No line says that a day or a reward was refused when the save has it.
- The current and longest streaks are exactly those of the saved days.

### Boosters
- A new purchase or spend carries exactly the most of each booster that any of its copies gives.
- Boosters arrive only with a purchase that's credited, a spend that's charged, a reward that's
  granted or a day that's paid. Each has one line that adds its whole count, unless that's 0.
- Each use is kept. A new one has one line that takes one of its booster, and a saved one takes none.
- The stock never goes below zero, and each booster's lines add up to the change in its count.
- A booster's overuse has one line, which only brings its count up to zero. It's charged at the
  rules' price for each use, or forgiven if there's none.

### From one merge to the next
These hold so long as each save comes whole from the one before.
- No transaction, day, reward, spend, unlocked item, use or finish with an id counts twice, in coins
  or in boosters, whatever the devices send and however the rules, and so the date, have changed.
- A finish with no id that's sent again isn't paid again. Two merges together never pay for it more
  often than it's listed in the history that has most of it.
- Sending the same histories again costs the player no coins or boosters. It can only bring what they
  haven't had yet: a day's bonus or a reward, with its boosters, or the finish bonus if that was 0
  the first time.
- Merging the same play into its own result, under the same rules, succeeds, gives the same save and
  moves no coins or boosters.

### The merge as a whole
- Swapping the devices gives the same save and the same explanation, or the same refusal.
- The save's lists come back sorted, and the stock has no zero counts. Only `paid_finishes` can have
  two identical entries.
- A merge is refused exactly when one of the five reasons for `MergeError` holds. Its error names a
  reason that does, with any transaction, reward or booster at fault. Its message has no zero byte.
- It's never refused for its coins if two totals each fit in 64 bits: the balance plus all that the
  player could gain, and all that they could be charged, counting every use as overuse.
- A merge never panics, unless memory runs out.

The proofs can't show that [the server does its part](#what-the-server-has-to-do), and they only know
play by what it's sent as. So a finish that's sent again with another id or level counts as new. So
does one with no id whose stars or points have changed, and a spend or a use with another id, item or
booster.

## What's only tested
These are tested by examples, and in part against a plain model on generated play and rules.
- Each new or better level, changed streak, repeat and refusal has a line, with the right details.
- Each line has the right subject and wording, and each error has the right wording.
- The lines come in the right order. It's only proved that forgiven coins are last.
- The arguments and results cross whole between C++ and the library, including each line's `coins`,
  `booster` and `count`. The tests have ids of up to 2 MB, numbers of up to 64 bits and several threads.
- A bad value's message names the right place and rule, for each field that can be bad. The values
  themselves are checked on every call.
- The memory for an upload stays within 1,000 times its size, for long ids, long lists and many
  copies, under rules that give no boosters.
- A merge frees its memory however it ends, and throws `std::bad_alloc` if there isn't enough.

To check it all, run `stet prove --thorough` and then `stet test --thorough --scripts`. If you're going
to change the library, [AGENTS.md](AGENTS.md) says where things are, and [NOTES.md](NOTES.md) has the
rules that must always hold and the finer ones.

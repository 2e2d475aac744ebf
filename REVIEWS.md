# Reviews

## 2027-01-07, after the finish bonus (d4220d0)
**I found no bug.** But a replay can lose its coins in two ways that NOTES.md allows and the ticket
doesn't. They're the first two questions below.

### What I tried
All of it went through the C++ interface, from callers that aren't committed.
- 500,000 generated merges against a model of my own, comparing the save, each line's text and
  amounts, and whether the merge is refused. They ran in chains of five, with changing rules, resent
  play, shuffled saves, many ties, odd ids, and amounts and days at their limits. Each that succeeded
  was also swapped and retried. All agreed, and 20,000 ran clean with sanitizers on the C++ side.
- Empty ids, bad UTF-8, a negative bonus, dates around the years 0 and 9999, and README.md's sample.
- Eight threads at once, mixing good and bad calls.
- Fourteen lopsided inputs, such as all finishes equal or one purchase in many copies, with 4,000 to
  400,000 entries. Time grew about in step with the input, and the slowest took 2.8 s.

### For the owner to decide
The finish bonus is 10, and a "top finish" is forest-1 with 3 stars and 950 points.

1. **May a replay go unpaid because it ties an earlier one?** Three top finishes are merged on Monday
   and paid, and the player spends the coins. On Tuesday they make three more and buy a hint for 25.
   The ticket would leave them 5 coins. They get none, no line mentions the replays, and the last says
   "Forgave 25 coins of overspending.", which is the very complaint in the ticket. One top finish a
   day, merged daily for 30 days, earns 10 coins in all and not 300. This breaks rule 10 in NOTES.md
   to keep rule 7, since the library can't tell such a replay from play that's sent again. It's the
   open question there, and matters most if a level has a top score that players often reach.
2. **Are equal finishes on the two devices one play or two?** The phone has two top finishes, and the
   tablet has one and a spend of 25. The ticket says that "each finish in either history earns it",
   which gives 30 coins and leaves 5. The merge pays 20 and forgives 5, with no line about the third
   finish. With all three on the phone it pays 30. Unlike the first, retrying doesn't force this. It
   only protects a server that can pass the same play in both histories.
3. **Should play from before the bonus earn it when it's sent again?** At a bonus of 0, a finish and a
   spend of 10 are merged, and 10 coins are forgiven. Sent again at a bonus of 10, the finish is paid.
   The player then has the hint and 10 coins, where one merge at that bonus would have left 0.
4. **Can the server keep to what README.md asks of it?** Nothing warns it if it doesn't.
   - If it doesn't store the new `paid_finishes`, or joins two uploads that overlap, a finish is paid
     twice. That list gains an entry for every payment and never shrinks. At 40,000 entries, a merge
     of one new finish took 12 ms.
   - If two devices give different spends of one item the same id, only one is charged, and only one
     lot of boosters arrives. Copies at 3 coins for 1 hint and 30 for 10 give 10 hints for 3 coins.
   - If its calendar goes back 30 days, a tablet that was offline for 40 has its older check-ins refused.

I also tried these gaps, which the ticket on boosters settled, and each does what NOTES.md says.
Overuse isn't refunded when the pack arrives in a later merge. A saved purchase gains nothing from a
later copy that has boosters. One conflicting purchase refuses the whole merge, with its new levels.

## 2027-01-07, a second look (d89cde3)
**I found no bug.** I looked where the review above didn't, and its four questions still stand.

### What I tried
All of it used the library that `stet release` builds, from C++ callers that aren't committed.
- **Upgrading.** With no finish bonus, 100,000 generated merges gave the same coins, progress, lines
  and errors as the version before the bonus. Another 100,000 matched the version before boosters.
- **Racing syncs.** 1,500 players each played for 61 days on two devices, with no tied finishes and no
  overspending. Four threads merged their uploads, shuffled and resent, and retried as README.md
  says. Coins, stock, best results and longest streaks all matched a ledger of what was played. When
  some copies of a purchase lacked its boosters, the stock fell short, as NOTES.md says that it can.
- **Bad values.** I spoiled each of 64 ids and amounts alone, at each place in its list, with bad UTF-8
  at many offsets. All 379,008 calls threw `std::invalid_argument`.
- **The server around it.** Merges worked on 16 KB threads and fibers, after a fork, under signals,
  before and after `main`, and in a plugin that was reloaded. Memory stayed level over 60,000 threads
  and 600,000 calls. The C++ tests passed under five sets of flags, including LTO and ThreadSanitizer.
- **Hostile shapes.** 100,000 entries in patterns that can slow hashing or sorting took at most 1.6 s.
  A save with ten years of heavy play took 60 ms. The one exception is question 5.

### For the owner to decide
5. **Should an id's length, or a spend's list of boosters, have a limit?** README.md says that time and
   memory grow about in step with the input, but they grow with the explanation, and each booster's
   line quotes its spend's id. One spend with an id of 80,000 bytes and 8,000 boosters is about 120 KB
   of text, and took 3 GB and 4 s. Half of each took 770 MB. No honest player has such a spend, but
   one tampered device could use up the server's memory, and README.md doesn't say to limit sizes.
6. **Who sends a refused check-in again?** The save has January 1 to 6, a day pays 5 coins, and a
   seven-day streak pays 70. The player checks in on the 7th, flies west, and syncs where it's still
   the 6th, so that day is refused. They next play on the 8th. If the 7th is sent again, they have a
   streak of 8 and 80 coins. If not, they have a streak of 1 and 5 coins. The save doesn't keep the
   day, a history is only the play since the last save, and README.md doesn't ask the server to keep it.
7. **Should the balance depend on which device syncs first?** NOTES.md allows it, and the ticket on
   boosters settled that forgiveness isn't taken back, but replays now make it easy to farm. Take the
   ticket's case 3, with three replays on the phone and a hint for 25 on the tablet. Merged together,
   they leave 5 coins. If the tablet syncs first, 25 are forgiven, and the phone's sync leaves 30.

I also tried these gaps, which the ticket on boosters settled, and each does what NOTES.md says. A
gift of 100 coins that's withdrawn before a sync is refused, and what it bought is still charged. A
saved streak of 200 with no days becomes 1. A made-up level with 255 stars earns a reward for 30.

# Reviews

## 2027-01-07, after the finish bonus (d4220d0)
**I found no bug.** But a replay can lose its coins in two ways that NOTES.md allows and the ticket
doesn't. They're the first two questions below.

### What I tried
All of it went through the C++ interface, from callers that aren't committed.
- 500,000 generated merges against a model of my own, comparing the save, each line's text and
  amounts, and whether the merge is refused. They ran in chains of five, with changing rules, resent
  play, shuffled saves, many ties, odd ids, and amounts and days at their limits. Each that succeeded
  was also swapped and retried. All agreed, and 20,000 ran clean with sanitizers on the C++ side.
- Empty ids, bad UTF-8, a negative bonus, dates around the years 0 and 9999, and README.md's sample.
- Eight threads at once, mixing good and bad calls.
- Fourteen lopsided inputs, such as all finishes equal or one purchase in many copies, with 4,000 to
  400,000 entries. Time grew about in step with the input, and the slowest took 2.8 s.

### For the owner to decide
The finish bonus is 10, and a "top finish" is forest-1 with 3 stars and 950 points.

1. **May a replay go unpaid because it ties an earlier one?** Three top finishes are merged on Monday
   and paid, and the player spends the coins. On Tuesday they make three more and buy a hint for 25.
   The ticket would leave them 5 coins. They get none, no line mentions the replays, and the last says
   "Forgave 25 coins of overspending.", which is the very complaint in the ticket. One top finish a
   day, merged daily for 30 days, earns 10 coins in all and not 300. This breaks rule 10 in NOTES.md
   to keep rule 7, since the library can't tell such a replay from play that's sent again. It's the
   open question there, and matters most if a level has a top score that players often reach.
2. **Are equal finishes on the two devices one play or two?** The phone has two top finishes, and the
   tablet has one and a spend of 25. The ticket says that "each finish in either history earns it",
   which gives 30 coins and leaves 5. The merge pays 20 and forgives 5, with no line about the third
   finish. With all three on the phone it pays 30. Unlike the first, retrying doesn't force this. It
   only protects a server that can pass the same play in both histories.
3. **Should play from before the bonus earn it when it's sent again?** At a bonus of 0, a finish and a
   spend of 10 are merged, and 10 coins are forgiven. Sent again at a bonus of 10, the finish is paid.
   The player then has the hint and 10 coins, where one merge at that bonus would have left 0.
4. **Can the server keep to what README.md asks of it?** Nothing warns it if it doesn't.
   - If it doesn't store the new `paid_finishes`, or joins two uploads that overlap, a finish is paid
     twice. That list gains an entry for every payment and never shrinks. At 40,000 entries, a merge
     of one new finish took 12 ms.
   - If two devices give different spends of one item the same id, only one is charged, and only one
     lot of boosters arrives. Copies at 3 coins for 1 hint and 30 for 10 give 10 hints for 3 coins.
   - If its calendar goes back 30 days, a tablet that was offline for 40 has its older check-ins refused.

I also tried these gaps, which the ticket on boosters settled, and each does what NOTES.md says.
Overuse isn't refunded when the pack arrives in a later merge. A saved purchase gains nothing from a
later copy that has boosters. One conflicting purchase refuses the whole merge, with its new levels.

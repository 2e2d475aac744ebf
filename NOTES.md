# Notes

## Open questions
- **Should forgiven coins be taken back from income that arrives later?** They aren't. A player who
  spends a pack of 1,000 coins before it's verified can be forgiven 1,000 and then credited 1,000.
  README.md tells the server how to avoid that, but nothing enforces it. The balance can likewise
  depend on which device syncs first, if they're merged one at a time. The save could carry a debt.
- **How far should a device be believed?** All overspending is forgiven, as the spec gives no limit,
  and the rules list no levels or prices. So a tampered device can get things for nothing, or earn a
  reward with 255 stars on a made-up level. For now the server has to check histories, and can refuse
  a merge by its line of forgiveness. The rules could carry a limit, and the levels and prices.
- **Should one bad entry refuse the whole merge?** It does. If a saved transaction comes again with
  other coins, or an id is empty, the player's new levels and purchases wait until the server mends
  or drops that entry. The merge could skip it, with a line that says so.
- **Should offline play be judged by the rules of its day?** It's judged by those given to the merge.
  A gift that was withdrawn before the tablet synced is refused, what it bought is still charged, and
  every late check-in gets today's bonus. Rewards and bonuses could have dates.
- **Will any saves come from before this library?** One with a streak of 200 but no list of days loses
  that streak at its first merge. The server has to fill in the days, or the merge could trust it.
- **Is a spend's id enough to tell it by?** The same id with another item is charged as a new spend,
  in case a device reused the id. So a spend that's sent again after its item was renamed is charged
  twice. Going by the id alone would instead make the second item free.
- **Can coins be earned again and again,** as by replaying a level or watching an advert? The spec
  names no such source, so coins come only from purchases, one-time rewards and the daily bonus.

## Rules that must always hold
1. I never lose a level that I finished, or my best stars or score on it.
2. I never lose a purchase that I paid for, and its coins arrive once.
3. I get each one-time reward that I've earned, and each day's bonus, once and only once.
4. It makes no difference which of my devices is called the first.
5. My coins never go below zero, and overspending that's forgiven has a line of its own.
6. The explanation accounts for every coin that I gained or lost.
7. If my devices send the same play again, nothing is paid or charged a second time.

## Other rules
- All of a merge's income, from either device, pays for its spending before any is forgiven. What's
  forgiven is never taken back from later income.
- Spends that share an id but differ in item are different spends, and each is charged.
- Once a spend or an unlock has been charged, a lower price in a later merge brings no refund.
- Only a check-in makes a day count, so a finish alone doesn't. A check-in that arrives late still
  fills its gap in a streak, and one that was refused counts if it's sent again once it's allowed.
- A day's bonus is the one in the rules of the merge that pays it, whenever the check-in was made.
- The streak comes from the save's days alone. A saved streak that they don't bear out is replaced.
- A reward that's added to the rules goes to a player who met its goal earlier, at their next merge.
- A reward that has left the rules stays in the saves that have it, but a new claim for it is
  refused, even if the device made that claim while the reward was on offer.

# Notes

## Open questions
- **Should forgiveness have a limit?** The spec gives none, so all overspending is forgiven and the
  player keeps what was bought. A tampered device could use that to get things for nothing. The
  amount has its own line, so the server can refuse or flag a merge before it stores the save.
- **Can coins be earned again and again,** as by replaying a level or watching an advert? The spec
  names no such source, so coins come only from purchases, one-time rewards and the daily bonus.

## Rules that must always hold
1. I never lose a level that I finished, or my best stars or score on it.
2. I never lose a purchase that I paid for, and its coins arrive once.
3. I get each one-time reward that I've earned, and each day's bonus, once and only once.
4. It makes no difference which of my devices is called the first.
5. My coins never go below zero, and overspending that's forgiven has a line of its own.
6. The explanation accounts for every coin that I gained or lost.
7. If my devices send the same play again, nothing is paid or charged a second time.

## Other rules
- All of a merge's income, from either device, pays for its spending before any is forgiven. What's
  forgiven is never taken back from later income.
- Spends that share an id but differ in item are different spends, and each is charged.
- Once a spend or an unlock has been charged, a lower price in a later merge brings no refund.
- Only a check-in makes a day count, so a finish alone doesn't. A check-in that arrives late still
  fills its gap in a streak, and one that was refused counts if it's sent again once it's allowed.
- The streak comes from the save's days alone. A saved streak that they don't bear out is replaced.
- A reward that's added to the rules goes to a player who met its goal earlier, at their next merge.
- A reward that has left the rules stays in the saves that have it, but a new claim for it is
  refused, even if the device made that claim while the reward was on offer.

# Notes

## Open questions
None.

## Rules that must always hold
1. I never lose a level that I finished, or my best stars or score on it.
2. I never lose a purchase that I paid for, and its coins arrive once.
3. I get each one-time reward that I've earned, and each day's bonus, once and only once, wherever
   I sync.
4. It makes no difference which of my devices is called the first.
5. My coins never go below zero, and overspending that's forgiven has a line of its own.
6. The explanation accounts for every coin that I gained or lost.
7. If my devices send the same play again, nothing is paid or charged a second time.
8. My stock never goes below zero, and each booster's lines add up to the change in its count.
9. I get the boosters that I paid for or earned once, and no use is counted or charged twice, however
   often my play is sent.
10. A replay earns its coins even when it doesn't beat my best, and my best stars and score stay. One
    with no id that ties with another can look like play that's sent again, and there rule 7 wins.
11. Each finish that has an id earns its bonus once, whatever it ties with and however often it's sent.

## Other rules
- A finish with no id is known by its level, stars and score. One that a history lists three times was
  played three times, and earns three bonuses, less any that the save has already paid for it.
- A finish with no id that's in both histories is the same play sent twice, as a spend would be. It
  counts as often as the history that has more of it.
- The save only records a finish when it's paid, with or without an id. So one that was merged with no
  bonus, or before there was one, is paid once if it's sent again when there is.
- A better copy of a play that's been paid can improve the level, but earns nothing more.
- A finish that isn't paid again has no line to say so.
- Finishes earn coins with no daily limit, and adverts earn none.
- All of a merge's income, from either device, pays for its spending before any is forgiven.
- Forgiveness, of coins or of uses, has no limit and is never taken back from what arrives later. So
  the balance and the stock can depend on which device syncs first, if they're merged one at a time.
- A device is believed about its levels, prices and boosters. The server checks for tampering.
- One bad entry refuses the whole merge. That includes a list that names a booster twice, even with a
  count of 0, or on something that's saved, repeated or not earned. A bad value is reported ahead of
  any other reason.
- Spends that share an id but differ in item are different spends, and each is charged. Likewise,
  uses that share an id but differ in booster are each counted.
- Once a spend or an unlock has been charged, a lower price in a later merge brings no refund.
- A spend's lowest price and its most boosters may come from different copies.
- The limit of 100 boosters is on each copy's list, and includes counts of 0. So the copies of a
  purchase or a spend may together bring more.
- The save keeps a purchase or a spend with the boosters that it brought. A copy with more in a later
  merge adds none.
- A booster's price of 0 is still a price, so its overuse is charged 0 coins and not forgiven.
- Overuse that was charged isn't refunded when boosters arrive in a later merge.
- A line's text writes a count of boosters with commas, as it does coins.
- Only a check-in makes a day count, so a finish alone doesn't. A check-in that arrives late still
  fills its gap in a streak.
- Play is judged by the rules given to the merge, whenever it was played. That goes for a day's
  bonus, the finish bonus, a reward's coins and boosters, and the price of overuse.
- The streak comes from the save's days alone. A saved streak that they don't bear out is replaced,
  so the server fills in the days of an older save.
- A reward that's added to the rules goes to a player who met its goal earlier, at their next merge.
- A reward that has left the rules stays in the saves that have it, but a new claim for it is
  refused, even if the device made that claim while the reward was on offer.

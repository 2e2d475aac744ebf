# Notes

## Open questions
None.

## Rules that must always hold
1. I never lose a level that I finished, my best stars or score on it, or a purchase that I paid for.
2. I get the coins and boosters that I paid for, each one-time reward that I've earned and each day's
   bonus, wherever I sync. Each finish earns its bonus too, even a replay that doesn't beat my best.
3. Nothing is paid, granted, charged or counted twice, however often my play is sent. A finish that
   has an id is paid once, whatever it ties with. One with no id that ties with another can look like
   play that's sent again, and there this rule wins over rule 2.
4. It makes no difference which of my devices is called the first.
5. My coins and my stock never go below zero, and overspending that's forgiven has a line of its own.
6. The explanation accounts for every coin and every booster that I gained or lost.

## Other rules
Finishes:
- The save only records a finish when it's paid, with or without an id. So one that was merged with no
  bonus, or before there was one, is paid once if it's sent again when there is.
- A better copy of a play that's been paid can improve the level, but earns nothing more.
- A finish that isn't paid again has no line to say so.

Coins and boosters:
- All of a merge's income, from either device, pays for its spending before any is forgiven.
- Forgiveness, of coins or of uses, is never taken back from what arrives later, and a charge for
  overuse is never refunded. So the balance and the stock can depend on which device syncs first, if
  they're merged one at a time.
- A spend's lowest price and its most boosters may come from different copies.
- The save keeps a purchase or a spend with the boosters that it brought. A copy with more in a later
  merge adds none, and a lower price for a spend or an unlock that's been charged brings no refund.
- A booster's price of 0 is still a price, so its overuse is charged 0 coins and not forgiven.
- A line's text writes a count of boosters with commas, as it does coins.

Days and rewards:
- Only a check-in makes a day count, so a finish alone doesn't. A check-in that arrives late still
  fills its gap in a streak.
- Play is judged by the rules given to the merge, whenever it was played. That goes for a day's
  bonus, the finish bonus, a reward's coins and boosters, and the price of overuse.
- A reward that's added to the rules goes to a player who met its goal earlier, at their next merge.
- A reward that has left the rules stays in the saves that have it, but a new claim for it is
  refused, even if the device made that claim while the reward was on offer.

Refusals:
- One bad entry refuses the whole merge. That includes a list that names a booster twice, even with a
  count of 0, or on something that's saved, repeated or not earned. A bad value is reported ahead of
  any other reason.
- The limit on a list of boosters is on each copy, and includes counts of 0. So the copies of a
  purchase or a spend may together bring more.

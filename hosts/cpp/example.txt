  200  Shared save
   +0  Improved level forest-1 from 2 stars and 800 points to 3 stars and 950 points.
   +0  Finished level forest-2 with 2 stars and 400 points.
  +10  Paid 10 coins for finishing level forest-1 with 1 star and 500 points.
  +10  Paid 10 coins for finishing level forest-1 with 3 stars and 950 points.
  +10  Paid 10 coins for finishing level forest-2 with 1 star and 400 points.
  +10  Paid 10 coins for finishing level forest-2 with 2 stars and 350 points.
 +100  Credited 100 coins for small-pack (transaction store-7041).
   +5  Paid 5 coins for checking in on 2027-01-05.
   +5  Paid 5 coins for checking in on 2027-01-06.
   +5  Paid 5 coins for checking in on 2027-01-07.
   +0  Didn't pay again for checking in on 2027-01-07.
   +0  Rebuilt the streak from 1 day (longest 1) to 4 days (longest 4).
  +50  Granted the reward forest-cleared, worth 50 coins.
  +20  Granted the reward four-day-streak, worth 20 coins.
   +0  Didn't grant the reward forest-cleared again.
 -280  Charged 280 coins for hint-bundle (spend phone-1).
  -90  Charged 90 coins for extra-moves (spend tablet-1).
  -60  Charged 60 coins to unlock night-theme.
   +0  Didn't charge 60 coins to unlock night-theme again.
   +0  Added 2 x hint (transaction store-7041).
   +0  Added 10 x hint (spend phone-1).
   +0  Used hint (use phone-2).
   +0  Used hint (use tablet-2).
   +0  Added 1 x undo (reward four-day-streak).
   +0  Used undo (use phone-3).
   +0  Used undo (use tablet-3).
  -15  Charged 15 coins for overusing undo by 1.
  +20  Forgave 20 coins of overspending.
    0  Merged save
       with 11 x hint

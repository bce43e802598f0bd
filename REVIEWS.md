# Reviews

## 2027-01-09, at 2ff3eda
I tried the built program on:
- The 30 given cases, which all match, and about 50 odd files, lifts, names and options.
- 3,000 random stores with all of the lists. None panicked or depended on the order of rows. No lift changed
  an episode or its cause, or took a loss over its baskets.
- About 60 kinds of promotion and delisting, each with 100 simulated products whose real loss was known.
- A year of 20,000 products with 100,000 promotions, which took 18 s and 0.83 GB.

The stores below are open daily from 08:00 to 20:00, from 2026-09-07 to 2026-10-18. Every basket has a bag,
and every purchase is one unit.

### Bugs
**1. Listing a promotion can hide a week of empty shelf.** There's a basket every minute. Tea sells at :00, :20
and :40, except in its promotion, `tea,2026-09-28,2026-10-04,8`. It's counted at 756 on 09-07 07:00, so its
book is 0 when that begins. 12 are delivered on 09-30 10:30, and sell every third minute from 10:30 to 11:03.
600 come on 10-05 07:00.
- Right: two out-of-stock episodes, before and after those sales. Without promotions.csv, the program finds
  both, and they lose 79 and 170 units. The promotion sold faster than usual, which can only make its
  silences less likely.
- It printed "No episodes were found", with or without the lift. With 13 sales, to 11:06, it finds only the
  second. Of 100 random products whose goods lasted from 10:20 to 11:10, 27 had no episode. All were found
  without promotions.csv.

**2. A promotion that sold out within an hour is lost at the usual share.** It's the same store, but 28 are
delivered at 10:05, and sell every second minute from 10:05 to 10:59.
- Right: about 790 and 1,700 lost units, at its pace of one basket in two. README.md lets the usual share stand
  in only for fewer than ten purchases, or a lower pace.
- It gave 78 and 170, as if there were no promotion. With sales every third minute from 10:30, nine of them
  give 636 and 1,369 by the lift, and ten give 79 and 170.

**3. The back room is blamed for goods that were written off.** There's a basket every ten minutes. Milk sells
on the hour, except from 09-28 to 10-04. It's counted at 272 on 09-07 07:00. After closing on 09-27, it's counted
at 20 at 21:00, and all 20 are written off at 21:05. 500 come on 10-05 07:00.
- Right: out of stock, as it says without the second count. The book was 0 for all but 5 of the 509 baskets, and
  no count came after the write-off.
- It said "back room: the count at 2026-09-27 21:00 found 20", for all 84 units. If the records end on 10-04,
  that sends someone to look for milk that `shelf stock` puts at 0.
- It says the same if the count and the write-off fall in a delisting, and the shelf is empty after relisting.
- With no count that night, deliver 100 at 21:00 and write off all 120 at 22:00. It says phantom stock, as "the
  book said 20". A correct count of 464 on 10-07 21:00 turns that into back room.

**4. Many sell-outs among substitutes take minutes.** Take a year of 1,000 baskets a day, and 80 bakery lines
that each substitute for all the others. Each is in 8% of baskets until its 40 for the day are gone. That's 1.5
million rows and 29,000 episodes.
- Right: seconds. It takes 5 s without substitutes.csv, and README.md gives 20 s for 10 million rows.
- It took 271 s. 60 lines took 95 s, and 20 took 8 s.

**5. A count that's listed twice is no longer a correction.** Take bug 3's sales and first count, with no
deliveries, and `2026-10-05 07:00,milk,300` twice in counts.csv.
- Right: "Ended by a count correction", as with one row, since the book said 20.
- It said "Ended by a count".

### For the owner to decide
I saw each of these. README.md or NOTES.md already names those in the first list.
- **A loss can exceed its baskets.** With no lists, a product that's in most baskets lost 249 purchases in 179.
- **Ten sales of old stock set a lift aside.** With lift 4, and the promotion's goods never coming, nine such
  sales give 302 lost units, and ten give 74. The ticket asks for this.
- **Some empty promotions get no mention,** not even as too seldom to judge: a once-a-day seller's week with
  lift 20, and the second week of a line that only sells on promotion.
- **So do some other empty shelves:** a daily sell-out that leaves the book at 1, and, with no book stock, two
  gaps of two days in a slow seller's promoted week (found for 2 products in 100).
- **A misspelt product in promotions.csv is passed over in silence.** `Tea` for `tea` gave 84 units, not 252.
- **Erratic products give false alarms:** 37 for 100 full shelves in a quarter.
- **One order of 999** made 84 lost units 283.
- **The back room is blamed on thin evidence:** for all 84 units when a count found 3, and for 59 of them when a
  booked delivery never came.

These aren't named:
- **Should a broken link count as a missing optional file?** It does, with no warning. With outages.csv as one,
  a week's outage was reported as an empty shelf.
- **Should a substitute with no usual share show a shift?** All of its sales count, up to the loss. One that sold
  the same every week, and was listed as promoted in all but the episode's, took 84 of 84 lost purchases. So
  did a line that was launched that week, with 85 of 85.
- **Should a count after a product left the range change its cause?** A count of 20 during the episode made it
  back room. The goods were then sent away, and a count of 0 a month after the delisting made it out of stock.
- **A file that's cut inside its last number is read as whole.** A delivery of 500 became 50.

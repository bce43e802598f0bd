# Reviews

## 2027-01-09, at 2ff3eda
I tried the built program on:
- The 30 given cases, which all match, and about 50 odd files, lifts, names and options.
- 3,000 random stores with all of the lists. None panicked or depended on the order of rows. No lift changed
  an episode or its cause, or took a loss over its baskets.
- About 60 kinds of promotion and delisting, each with 100 simulated products whose real loss was known.
- A year of 20,000 products with 100,000 promotions, which took 18 s and 0.83 GB.

The stores below are open daily from 08:00 to 20:00, from 2026-09-07 to 2026-10-18. Every basket has a bag,
and every purchase is one unit.

### Bugs
**1. Listing a promotion can hide a week of empty shelf.** There's a basket every minute. Tea sells at :00, :20
and :40, except in its promotion, `tea,2026-09-28,2026-10-04,8`. It's counted at 756 on 09-07 07:00, so its
book is 0 when that begins. 12 are delivered on 09-30 10:30, and sell every third minute from 10:30 to 11:03.
600 come on 10-05 07:00.
- Right: two out-of-stock episodes, before and after those sales. Without promotions.csv, the program finds
  both, and they lose 79 and 170 units. The promotion sold faster than usual, which can only make its
  silences less likely.
- It printed "No episodes were found", with or without the lift. With 13 sales, to 11:06, it finds only the
  second. Of 100 random products whose goods lasted from 10:20 to 11:10, 27 had no episode. All were found
  without promotions.csv.

**2. A promotion that sold out within an hour is lost at the usual share.** It's the same store, but 28 are
delivered at 10:05, and sell every second minute from 10:05 to 10:59.
- Right: about 790 and 1,700 lost units, at its pace of one basket in two. README.md lets the usual share stand
  in only for fewer than ten purchases, or a lower pace.
- It gave 78 and 170, as if there were no promotion. With sales every third minute from 10:30, nine of them
  give 636 and 1,369 by the lift, and ten give 79 and 170.

**3. The back room is blamed for goods that were written off.** There's a basket every ten minutes. Milk sells
on the hour, except from 09-28 to 10-04. It's counted at 272 on 09-07 07:00. After closing on 09-27, it's counted
at 20 at 21:00, and all 20 are written off at 21:05. 500 come on 10-05 07:00.
- Right: out of stock, as it says without the second count. The book was 0 for all but 5 of the 509 baskets, and
  no count came after the write-off.
- It said "back room: the count at 2026-09-27 21:00 found 20", for all 84 units. If the records end on 10-04,
  that sends someone to look for milk that `shelf stock` puts at 0.
- It says the same if the count and the write-off fall in a delisting, and the shelf is empty after relisting.
- With no count that night, deliver 100 at 21:00 and write off all 120 at 22:00. It says phantom stock, as "the
  book said 20". A correct count of 464 on 10-07 21:00 turns that into back room.

**4. Many sell-outs among substitutes take minutes.** Take a year of 1,000 baskets a day, and 80 bakery lines
that each substitute for all the others. Each is in 8% of baskets until its 40 for the day are gone. That's 1.5
million rows and 29,000 episodes.
- Right: seconds. It takes 5 s without substitutes.csv, and README.md gives 20 s for 10 million rows.
- It took 271 s. 60 lines took 95 s, and 20 took 8 s.

**5. A count that's listed twice is no longer a correction.** Take bug 3's sales and first count, with no
deliveries, and `2026-10-05 07:00,milk,300` twice in counts.csv.
- Right: "Ended by a count correction", as with one row, since the book said 20.
- It said "Ended by a count".

### For the owner to decide
I saw each of these. README.md or NOTES.md already names those in the first list.
- **A loss can exceed its baskets.** With no lists, a product that's in most baskets lost 249 purchases in 179.
- **Ten sales of old stock set a lift aside.** With lift 4, and the promotion's goods never coming, nine such
  sales give 302 lost units, and ten give 74. The ticket asks for this.
- **Some empty promotions get no mention,** not even as too seldom to judge: a once-a-day seller's week with
  lift 20, and the second week of a line that only sells on promotion.
- **So do some other empty shelves:** a daily sell-out that leaves the book at 1, and, with no book stock, two
  gaps of two days in a slow seller's promoted week (found for 2 products in 100).
- **A misspelt product in promotions.csv is passed over in silence.** `Tea` for `tea` gave 84 units, not 252.
- **Erratic products give false alarms:** 37 for 100 full shelves in a quarter.
- **One order of 999** made 84 lost units 283.
- **The back room is blamed on thin evidence:** for all 84 units when a count found 3, and for 59 of them when a
  booked delivery never came.

These aren't named:
- **Should a broken link count as a missing optional file?** It does, with no warning. With outages.csv as one,
  a week's outage was reported as an empty shelf.
- **Should a substitute with no usual share show a shift?** All of its sales count, up to the loss. One that sold
  the same every week, and was listed as promoted in all but the episode's, took 84 of 84 lost purchases. So
  did a line that was launched that week, with 85 of 85.
- **Should a count after a product left the range change its cause?** A count of 20 during the episode made it
  back room. The goods were then sent away, and a count of 0 a month after the delisting made it out of stock.
- **A file that's cut inside its last number is read as whole.** A delivery of 500 became 50.

## 2027-01-09, second review, at 541fde0
The code hasn't changed, so the five bugs above stand. That review looked mostly at promotions and lifts. No bug
below needs promotions.csv or delistings.csv. I tried the built program on:
- About 40 arrangements of counts, deliveries, write-offs and returns around one empty week.
- About 150 simulations with known losses: weekly rhythms, trends, sell-outs, slow sellers and coarse times.
- 4,000 random stores with many ties, overnight hours, dates around 1970 and huge units, at three `--odds`. None
  panicked, and `shelf stock --at` always agreed with a separate sum.
- About 30 odd files and names, and stores of 2 to 7 million rows with seasons, erratic demand, daily lists or
  groups of ten substitutes. The slowest, three years of a store that never shuts, took 39 s.

The stores are as above, with a basket every ten minutes unless it says otherwise. In *the milk store*, milk sells on
the hour, except from 09-28 to 10-04. It's counted on 09-07 07:00, at 252 more than its book in that week.

### Bugs
**6. Nightly counts of none turn a slow seller's ordinary silence into an episode.** The records run to 11-29. Three
cakes are delivered daily at 07:00. What's left is thrown out at closing with no write-off, so the count at 21:00 is
0. One sells daily at 12:00, except from 10-19 to 10-26.
- Right: no episode, as SPEC.md says. Eight purchases were missed, and README.md asks for 15 to 20. It finds none
  without the counts, or if the leftovers are written off at 20:30.
- It reported phantom stock, and 20 lost units in those eight days. Twelve days give 29 units, where 12 is right.
- Of 100 such products that sold at random, once a day for a quarter, and were never out, 28 had episodes, which
  lost 669 units. Booking the write-offs just after the count didn't help. With them before it, none had any.

**7. A daily sell-out is missed or halved, by the minute at which its goods come.** There's a basket every minute.
Rolls are counted at 0 on 09-07 07:00. Each day 20 are delivered at 10:15, and sell every second minute from 10:15
to 10:53. So the book is 0 for over 11 of the 12 open hours.
- Right: an out-of-stock episode every day. README.md says that such a product may be missed "unless the book or a
  count shows that it had no stock". With the same rolls from 10:00, it finds 42 episodes and 13,845 lost units.
- It printed "No episodes were found", and didn't call rolls too seldom to judge. From 10:01 it's the same, and from
  10:30 it gives 7,062 units. In simulation, goods that came at a random minute and lasted for 20 got 57% of their loss.
- As a substitute for a line that's out for a week, the rolls take 84 of its 84 lost purchases, though they sell
  the same 20 every day.
- This is like bugs 1 and 2, but there's no promotion, so try it when those are fixed.

**8. One returned unit turns the back room into phantom stock.** Take the milk store with a book of 400, and no
deliveries. A customer returns one on 10-04 17:05. From 10-05, 168 sell.
- Right: back room, as it says with no return, or one on 10-01. README.md gives that for "sales began again with no
  delivery", and one return can't have supplied 168 sales.
- It said "phantom stock: the book said 400, and nothing sold until more arrived". Nothing arrived.
- A slip at the till does it too: in place of the return, add milk rows of 1 and -1 to the receipt of 10-05 08:00.
- With a book of 0, the return turns unrecorded stock into out of stock.

**9. A book of 1 puts six days without goods down to the back room.** Take the milk store with a book of 1. 500 are
delivered on 10-04 07:00, and wait a day. There's no later count.
- Right: 73 units for missing goods, and 11 for the back room. README.md says that such a loss is split. It is with
  a book of 0, and with a correct count on 10-18 21:00, whether that finds the one unit (333) or not (332).
- It gave all 84 to the back room, as "the book said 1, and a delivery didn't bring sales back". It does the same
  for a product that has never been counted.

**10. Goods that were counted in the store are reported as missing.** Take the milk store with a book of 400, and end
its records on 10-04. Counts on 09-28 12:05 and 10-04 12:05 both find 190.
- Right: back room. Two weeks' supply was in the store while nothing sold, which is what SPEC.md asks it to tell.
  README.md's table fits both causes here. But with one count on 10-01, 190 is back room if the book was 0, or once
  sales begin again, and so is 200.
- It said "phantom stock: the count at 2026-09-28 12:05 found 190, when the book said 400", and gave the back room
  none of the 85 units. So nobody is sent to fetch them.
- With a book of 0, a delivery of 500 on 09-29 07:00, and one count of 240 on 10-02 07:30, it says only "out of stock:
  the book said 0". NOTES.md has a rule for that, but README.md says that out of stock needs "no count said otherwise".

**11. A delivery that was sent back is said to have ended the episode.** Take the milk store with a book of 400. 500
come on 10-05 07:00, and all go back at 07:30, before it opens.
- Right: ended by a sale, with nothing recorded just before it.
- It said "sales began again with no delivery", and on the next line "Ended by a delivery at 2026-10-05 07:00".

### For the owner to decide
I saw each of these. README.md or NOTES.md already names those in the first list.
- **A shortage is passed over while the book shows stock.** Products that sold steadily for six weeks, and then for
  just one day in each of seven, had no episode. Of two gaps of three weeks, a week apart, 44 in 200 were missed.
- **A small shortfall at a later count clears the back room.** 24 units waited six days, and all sold before the next
  delivery, of 500. That cost the back room 71 units, or none if a count two weeks later was short by 13.
- **A count of none outweighs the other records.** Milk that was counted at 400 in the empty week, then written off
  and counted at 0, was out of stock. A count of 0 also made phantom stock of milk that then sold 168 with no delivery.
- **A delivery that's booked at 00:30 makes a sell-out unrecorded stock,** where 23:30 gives out of stock.
- **Full shelves are reported at a season's end** (100 products in 100), and after a promotion that's listed two days
  too long (87 in 100). A gap of three days in a week's unlisted promotion was found for none.

I couldn't get a false alarm from a fading promotion, or from a rush in three or four weeks of records.

These aren't named:
- **Should a substitute's earlier rise count as a shift?** Oat milk doubled two weeks before milk ran out, and sold no
  faster during that last week. It took 85 of 85 lost purchases. With three weeks between, it took none.
- **What if an empty shelf takes its baskets with it?** Milk was the only item in half of a shop's baskets. Its empty
  week cost 504 units, and was reported as 252. 84 of them shifted to bread, which sold just what it always did.
- **Should sales that are in the file twice be noticed?** Two copies of one export doubled the lost units and made
  the book -252, with no warning, and the same number of baskets.
- **Should a surplus at the next count change the cause?** With a book of 1, a delivery of 12 and then a count of 202,
  it says "out of stock: the count at 2026-10-05 07:30 found 202, when the book said 13".
- **Should lower odds keep every episode?** In 8 of the 4,000 random stores, `--odds 100` dropped one that 1000 found.

# The Shelf Was Empty

A store's system says that twelve are in stock, yet none has sold for days. `shelf` is a command that finds
such empty shelves in the store's sales, deliveries and stock counts. For each one, it tells a planner the
likely cause, what ended it, the sales that were lost, and the purchases that shifted to substitutes.

## Running it
These commands build the program, which takes a few minutes, and run it on four weeks of a simulated store:

    stet release -o out/shelf
    python3 example/make_store.py tmp/demo
    out/shelf episodes tmp/demo

The report lists the costliest empty shelves first, and ends with totals by cause. Its second entry reads:

    butter: no sale from 2026-11-22 12:04:21 to 2026-11-26 08:00:42, in 1,505 baskets
      Cause     phantom stock: the count at 2026-11-25 18:00 found 0, when the book said 12
      Ended by  a delivery at 2026-11-26 07:00
      Lost      about 116 units, in 90 purchases
      Shifted   about 37 purchases to margarine

You can also run it in these ways:

    out/shelf episodes tmp/demo --csv                  # print a row for each entry
    out/shelf episodes tmp/demo --product butter       # list only one product's
    out/shelf episodes tmp/demo --odds 100             # find more, with more false alarms
    out/shelf stock tmp/demo --at "2026-11-24 12:00"   # list the stock that the records imply

It exits with 0 whether or not it finds anything, and with 2 for a bad option or file. A year of a
supermarket, with 10 million rows of sales and 20,000 products, takes about 20 seconds and 1 GB, and up to
half as long again with 100,000 promotions.

## Reading the report
The report and this page use these terms:
- A *basket* is one visit to the till, and a *purchase* is a basket that has the product in it. A product's
  *usual share* is the part of all baskets that normally have it.
- A *silence* runs from one sale of a product to the next. An *episode* is a silence that's too long and too
  improbable for a stocked shelf. Each entry of the report is one.
- The *book*, or book stock, is what the records say the store has: the last count, plus what has come in
  since, less what has gone out.
- A *remnant* is too few units to stock a shelf: at most twice the product's mean units per purchase.

Each episode has one of five causes:

| Cause | Where the goods were | What shows it |
|-|-|-|
| out of stock | They were missing. | The book had none, or was written off before half of the episode's baskets, and no count since said otherwise. Or a count found or confirmed only a remnant. |
| phantom stock | They were missing, though the book had them. | A count found none. Or it found most of them gone, and either left only a remnant or came after a delivery or the episode. Or they were written off late. With no count, nothing sold until more arrived. |
| back room | They were in the store. | A count found more than a remnant, however short of the book. Or sales began again with no delivery, or a delivery didn't bring sales back. |
| unrecorded stock | They were in the store, though the book had none. | Sales began again with no delivery. |
| unexplained | That isn't known, so go and count. | It's still going on, and no record explains it. |

The lines after the cause say this:
- **Then** appears if goods were missing and their delivery then waited in the back room. The loss is split
  between the two causes.
- **Ended by** names the delivery, count or customer's return that came just before the next sale. If no sale
  ended the episode, and the store no longer carries the product at its last basket, this is "leaving the
  range", or `left_range` in the CSV. The cause is then judged as if it were still going on.
- **Lost** estimates the purchases that were missed, which are never more than the episode's baskets. The lost
  units are those purchases times the product's mean units per purchase.
- **Promoted** gives the lost units times the fraction of the expected purchases that fell in promotions.
  These *promoted units* are also summed under the totals, and are the CSV's last column, `promoted_units`.
- **Shifted** gives the lost purchases that went to a listed substitute.

## The files
A folder holds one store's CSV files. Columns are found by name, other columns are ignored, and rows may be in
any order. Times are the store's own, as in `2027-01-04 09:30` or `2027-01-04T09:30:15`. Units are whole
numbers, so give weighed goods in grams.

| File | Columns | What it holds |
|-|-|-|
| sales.csv | time, receipt, product, units | All of the store's sales, since they measure its traffic. Rows with one time and receipt are a basket. Negative units are a return. |
| deliveries.csv | time, product, units | A product's rows with one time are one delivery. Negative units are a *write-off*, of goods that were thrown out or sent away. |
| counts.csv | time, product, units | What was found in the whole store, back room included. |
| hours.csv | day, opens, closes | As in `mon,08:00,21:00` or `fri,18:00,02:00`. A day may have several rows, or none if it's closed. A date's rows replace its weekday's, and `2026-12-25,,` is a holiday. |
| outages.csv (optional) | from, to | When the registers were down. |
| substitutes.csv (optional) | product, substitute | What shoppers take when `product` is missing. It goes one way. |
| promotions.csv (optional) | product, from, to, lift (optional) | When it was promoted. Its *lift* is how many times its usual share it's planned to sell: a number from 1 to 100, such as `2.5`, or blank for no plan. Promotions that overlap are one, with the highest of their lifts, and those that only touch aren't. |
| delistings.csv (optional) | product, from, to | When it wasn't carried. An empty `to` never ends. Delistings that overlap or touch are one. |

A promotion or a delisting includes its start, and not its end. A bare date means that whole day, so
`2026-09-21,2026-09-27` is a week. Time that's in both lists is delisted. A promotion with no end, a period
that ends before it begins, or any other lift, is refused. A good row for a product that no other record names
is passed over, so check the spelling if a row seems to do nothing.

## How it decides
A product's *pace* is the share of baskets that have it over some time, such as a promotion or a season. Its
usual share is its pace in ordinary times. NOTES.md has the finer rules of all that follows.

### Episodes
A silence is measured in the baskets that were rung up while the store was open, its registers worked and the
product wasn't delisted. A product's *usual silences* are those between its sales in that time, outside
promotions. A silence is an episode if it passes two tests:
- It's *long* if the product has at least ten usual silences, and this one is at least eight times as long as
  most of them. It's also long if its part in a promotion is that long beside the promotion's own silences, of
  which there are at least ten.
- It's *improbable* if a steady seller that was never out would show such a silence in only about one run of
  1,000, or of the number after `--odds`.

The usual share comes from about four weeks on each side of the silence, or more for a slow seller, by hour
and weekday. It leaves out promotions, times without stock and the hours in which the product is never sold,
and allows for purchases that come in bursts. Goods that sell out in minutes are learned from those minutes,
whenever in the hour they come.

The records don't say when the goods went that a count found missing. So in learning the share, they're taken
to have been on the shelf until the count, unless the time since the product's last record should have brought
ten purchases, at the pace of the week up to its last sale. The same goes for the time after a count of none,
if sales follow with no delivery booked that day.

### Seasons
A seasonal product has a busy pace for part of its records. Its *slow weeks* are the spells of a week or more
in which it sold far below that, wherever in the records they fall. *Brisk sales* surround a silence if the
product sold at the busy pace just before it and, if it has ended, just after it too. That takes about six
purchases on each side.

Only a silence that brisk sales surround is judged at the busy pace. Any other has to pass both tests in the
slow weeks, and its loss is estimated at their pace. So a gap inside a season is reported, and the slow weeks'
ordinary pauses aren't.

### Promotions and delistings
For its product alone, delisted time is like an outage: its baskets aren't counted or learned from, and
nothing is lost in it. A sale there still ends an episode and moves the book.

The usual share, the usual silences and seasons are learned outside promotions. Each promotion has its own
pace, which is learned in the same way. The usual share stands in if it has fewer than ten purchases, or a
lower pace. A silence stays whole across the start or end of a promotion or a delisting, and each part of it
is expected at its own pace.

If a promotion has a lift and fewer than ten purchases, its loss is estimated at its *planned pace*: the lift
times the usual share, but at most one purchase a basket. A lift only changes losses. Whether a silence is an
episode, its cause and what ended it are still judged at the usual share. From its tenth purchase, a promotion
goes by its sales, whatever its lift.

A shift is measured only while the missing product wasn't delisted, and the substitute was neither promoted
nor delisted. So one to a substitute that was promoted throughout isn't shown.

### Sales that don't show a stocked shelf
- **A return** by a customer, or a slip that's taken off at the till, may be named as what ended an episode.
  It doesn't change the cause if more than that then sells before the next delivery or count.
- **A stray sale** isn't a restocked shelf. An episode may be back room or unrecorded stock only because sales
  began again. If no more than a remnant then sold before the next episode, with no delivery or count between,
  it takes that one's cause and evidence.
- **A late booking** is a delivery that was shelved before it was booked. If the book had a remnant or less
  just before the sale that ended an episode, and nothing was delivered during it, the first delivery that's
  booked later on that date is taken to have ended it. The report and the book stock go by the booked time.

## Limits
### Limits of the files and of speed
- An optional file that's a broken link is taken as absent. A file that's cut inside its last number is read
  as whole. Sales that are listed twice double the loss.
- Many sell-outs among goods that all substitute for each other take minutes. A year of 80 such lines that
  sold out daily took over four.

### Empty shelves that are missed, and false alarms
- **A small gap is missed.** A product is noticed once it has missed about 15 to 20 purchases, or more if it's
  erratic.
- **A frequent gap may pass for the way a product sells.** One that's out for over two fifths of the time, in
  silences of like length, or at the same hours every week, may not be noticed at all, unless the book or a
  count shows that it had no stock. Three gaps of two weeks in a quarter give no episode while the book shows
  stock, and nor does a daily sell-out that leaves the book at 1.
- **Demand that swings widely from day to day gives false alarms.** There were about 40 for every 100 such
  products in a simulated quarter, where the swings were as large as the demand itself.
- **So do short records.** A slow seller is judged even on under five weeks of them. With a rush of up to a
  week in them, 100 full shelves get about 44 episodes on three weeks, 11 on four, 4 on five and none on
  eight.
- **A product that's no longer carried stays an ongoing episode,** whose loss keeps growing, until it's put in
  delistings.csv.
- **A small sell-out looks like leftovers.** If five of six cakes sell by noon each day, and the sixth has
  vanished, a nightly count of none doesn't show the empty afternoons. A real gap is estimated at five a day.
- **A brisk seller's leftovers look like a sell-out.** If forty rolls are wanted only in the morning, and the
  rest are thrown out and counted at none, each afternoon is reported. So are a Saturday line's weekdays, if
  it sells a dozen or more and is next counted on Friday. Book the write-offs to prevent that.

### Causes and endings that can be wrong
- **A count of none is believed,** even if sales then begin again with no delivery. It may have overlooked the
  back room instead. Goods that vanish just after a count found them may be put down to the back room.
- **A remnant is only a guess.** Those few units may really have been in the back room, or the count may have
  overlooked more. One unit over a remnant still puts the whole loss down to the back room. A bulk order
  raises the mean, and so makes a larger stock pass for a remnant. If a counted remnant is written off early,
  the cause is out of stock even if sales then begin again with no delivery.
- **A later count can mislead.** A count after a product left the range can change its cause. A surplus at the
  next count can be cited as the evidence for out of stock.
- **A delivery may be blamed for waiting when it didn't.** Until the next count, one that was booked and never
  came looks the same. A count during the episode that finds more than a remnant of it shows that it came, so
  a few old units that turn up can pass for a delivery that was lost. In simulation, about 1 in 100 deliveries
  that were shelved at once is said to have waited, as the next shopper was slow to come.
- **A loss isn't always split.** Unless the book was empty, a delivery that waits takes the whole loss to the
  back room if no count follows. That's so even if the book had just one unit, or the product was never
  counted.
- **The rule for stray sales** is wrong if the goods were in the store at first, and vanished later. A stray
  sale still passes for restocking if the silence after it isn't an episode, as when it's short.
- **The rule for late bookings** hides goods that really turned up unrecorded that day. A delivery that's
  booked after midnight isn't recognized, nor one of a product that has more on its book, or has never been
  counted.
- **An ending can be misnamed.** A delivery that was sent straight back may be said to have ended the episode.
  A count that's listed twice is called a count, and not a count correction.

### Losses and shifts that can be wrong
- **A bulk order raises the lost units,** since it counts toward the mean units per purchase. So does a slip
  that's put right later, so one order of 999 can make 41 lost units 367. A slip that's taken off with the
  same time and receipt doesn't count.
- **An empty shelf may take its baskets with it.** Its loss is then understated, and other goods can show a
  shift.
- **A substitute can show a false shift** if it's promoted at all other times, or rose just before the
  episode.

### Limits of seasons
- **A season's end can look like an empty shelf.** A silence that starts straight from brisk sales and is
  still going on may be either, and it's reported. So is one between two busy spells, with no sale in it.
- **The records need enough slow selling: allow four slow weeks, with ten sales in them.** The least that can
  work is two weeks with three sales, or four if there are brisk sales on both sides. Only spells of a week or
  more count. With less, slow selling can't be told from an empty shelf with a few stray sales, and its pauses
  may be reported. In turn, two weeks of an empty shelf with that many stray sales may be taken for slow
  weeks. In simulation, at 0.4 purchases a day, up to 2 in 100 products had a false alarm with four slow
  weeks, and up to 8 in 100 with three.
- **A short season is taken for a promotion that isn't listed.** A gap in it is judged at the usual share, and
  may be missed, if the rest of it is under two weeks, or has only a small part of the product's purchases. A
  gap of three days inside a week's promotion is nearly always missed, unless the promotion is listed.
- **A mild season may not be told apart.** At two or three times the slow pace, up to 3 in 100 slow sellers
  had a false alarm in simulation. At ten times, for four weeks of thirteen, about 1 in 1,000 had one, leaving
  aside the silences at a season's end.

### Limits of promotions and delistings
The lists are believed, even where they're wrong.
- **Without a lift, a promotion that hardly sold has its loss understated.** If its shelf was empty from the
  start, its loss is estimated at the usual share. In simulation, with promotions that sold two to six times
  the usual, that was a quarter of the real loss. With the right lifts, it was within 2%.
- **A wrong lift makes the loss wrong in proportion.** One that's twice the real lift doubles what's lost in
  the promotion, up to one purchase a basket, and one that's too low understates it. The promoted units, the
  back room's part, the report's order and its totals go wrong with it, and so may the shifts to a substitute.
  It never adds or hides an episode.
- **A lift can't help a line that only sells on promotion.** Its usual share is nothing, and so is any
  multiple of that. If its promotion hardly sold, that isn't reported at all.
- **A slow seller's empty promotion may be missed, even with a lift.** It has to miss about 15 to 20 purchases
  at its usual share. In simulation, a quarter to a third of the empty weeks that cost 50 units or more
  weren't reported.
- **A promotion that's listed for too long can look like an empty shelf.** The ordinary days at its start or
  end are judged at its pace, and they lower that pace for its real gaps.
- **One that's listed for too short a time raises the usual share,** unless the days left out stand far enough
  above the rest to be dropped. A gap in those days may be missed, and a substitute's may pass for a shift.
- **A delisting that's too early or too long hides real losses.** One that's too late, or ends too soon, has
  the time when the product wasn't carried reported as an empty shelf.
- **A promotion that sold out quickly has a rough pace.** In simulation, a dozen purchases at random gave
  between half and twice the real loss, though the mean was right.
- **A promotion has one pace.** If it opens with a rush and then fades, its last days' pauses may be reported.
  In simulation, where the rush was eight times the usual and had faded within the week, about 1 such
  promotion in 100 had a false alarm.

## What's proved, and what's tested
`stet prove` checks the proofs, and `stet test --scripts` runs the tests.

The proofs hold for every store, if the run finishes. They begin with the records as they were read. So
reading the files, grouping sales into baskets and working out a date's weekday are only tested. That the
order of a file's rows changes no answer is only tested too.

### Episodes
These are proved:
- An episode's baskets are exactly those rung up during it in open hours, outside outages, and while its
  product wasn't delisted.
- No sale falls inside an episode, and one that has ended did so at a sale. No two of a product's episodes
  overlap.
- Every episode is long: it has at least eight times the baskets of most of the product's usual silences, or
  its part in a promotion has eight times those of most of that promotion's. Either way, there are at least
  ten to compare it with.
- No usual silence ends at a sale in closed hours, an outage, a delisting or a promotion.
- If a product has slow weeks, an episode is long and improbable in those too, unless brisk sales surround it.
  A part that's long for its promotion counts as long there.
- A silence that's long and judged improbable is always an episode, unless the product has slow weeks and no
  brisk sales surround it.

These prove what's done with each judgment, and not that the judgment is right. Collecting the silences to
compare with, learning the share and the paces, working out how improbable a silence is, and finding brisk
sales and slow weeks are only tested. So it isn't proved that an empty shelf is found, or that a full one
isn't reported. Tests show that a steady seller's gap of thirty purchases is found, and that a seasonal
product's full shelf isn't reported, within the limits above. They also show that counts of none change
nothing for a product that sells up to nine times a week, and that an even sell-out of ten to twenty units is
estimated within a tenth, at whatever minute its goods come.

### Causes and losses
These are proved:
- If a count during an episode found 0, and no delivery or count followed before it ended, the cause is out of
  stock or phantom stock, and none of the loss is put down to the back room.
- If an episode's last count found a remnant, and no delivery followed by the end of the episode's last day,
  the cause isn't back room or unrecorded stock, and none of the loss is put down to the back room. How large
  a remnant is comes from the mean units per purchase, which is only tested.
- If a write-off emptied the book before half of an episode's baskets, with no count after it and no return
  during the episode, its own records don't make the cause back room. A delivery's wait may still be put down
  to the back room. Finding the middle basket is only tested, and so is taking the next episode's cause after
  a stray sale.
- The back room's units are never more than the episode's lost units.
- Promotions that were made one have the highest lift of their rows, and none if no row has one.
- A planned pace is at most one purchase a basket.
- No episode loses more purchases than it has baskets, up to a trillion baskets.
- A product's episodes, causes and lost units come from the store's traffic and its own records, so no other
  product's promotions or delistings can change them.
- An episode's shifted purchases never add up to more than its lost purchases.
- Purchases shift only to a listed substitute, and no more than it had during the episode while neither
  product was delisted and it wasn't promoted. Over the whole report, no more shift to a product than it had
  during the episodes.

These mostly set limits, which a report that ignored lifts, and never named the back room or a substitute,
would meet. The rest is only tested:
- The other rules for causes, such as those for counted goods, returns, stray sales and late bookings.
- How near the estimates are.
- Which promotions get a planned pace, and that it's the lift times the usual share.
- That lifts never change which silences are episodes, or their causes. In an episode with no planned pace,
  they change only the shifts.
- That nothing is lost in delisted time, and when a product has left the range.

Two things are checked on every run, and the program stops if either fails: no estimate is negative, and an
episode's promoted units are never more than its lost units.

### Book stock and the reports
These are proved:
- Book stock at any time is the last count plus the deliveries and returns since, less the sales and
  write-offs. Records with the same time take effect in the order that NOTES.md gives.
- The stock table has a row for each product, with its name and that stock.
- `--product` keeps just that product's episodes, with the figures that they have in the whole report.
- The totals by cause add up to the episodes and their lost units. Each loss is under its episode's cause,
  apart from what an unshelved delivery cost, which is under the back room.

These stop at the tables' cells, and at the episodes that are handed over to be printed. Reading the options,
laying out the tables, writing each episode as text or CSV, and adding up the promoted units are only tested.

### Simulated supermarkets
Four scripts compare the built program's report with what really happened. test/accuracy.py has promotions
that aren't listed, an outage and substitutes. test/lists.py has listed promotions and dropped lines.
test/lifts.py has promotions whose goods never arrive. test/reordering.py reorders and counts regularly, and
has late suppliers, theft, lost deliveries and goods that aren't shelved.

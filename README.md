# The Shelf Was Empty

The system says that twelve are in stock, yet none has sold for days. `shelf` learns each product's
usual share of a store's baskets, and finds the silences that are too improbable for a stocked shelf.
For each, it gives the likely cause, what ended it, the lost sales, and the purchases that shifted to
substitutes.

    stet release -o out/shelf                  # build it
    python3 example/make_store.py tmp/demo     # simulate four weeks of a small store
    out/shelf episodes tmp/demo

The report lists the costliest episodes first, and ends with totals by cause. One of them reads:

    butter: no sale from 2026-11-22 12:04:21 to 2026-11-26 08:00:42, in 1,505 baskets
      Cause     phantom stock: the count at 2026-11-25 18:00 found 0, when the book said 12
      Ended by  a delivery at 2026-11-26 07:00
      Lost      about 116 units, in 90 purchases
      Shifted   about 37 purchases to margarine

Other ways to run it:

    out/shelf episodes tmp/demo --csv               # a row for each episode
    out/shelf episodes tmp/demo --product butter
    out/shelf episodes tmp/demo --odds 100          # more episodes, and more false alarms
    out/shelf stock tmp/demo --at "2026-11-24 12:00"   # book stock

It exits with 0 whether or not it finds episodes, and with 2 for a bad option or file. A year of a
supermarket, with 10 million rows of sales and 20,000 products, takes about 20 seconds and 1 GB, and up
to half as long again with 100,000 promotions.

## The files
A folder holds one store's CSV files. Columns are found by name, other columns are ignored, and rows
may be in any order. Times are the store's own, as in `2027-01-04 09:30` or `2027-01-04T09:30:15`.
Units are whole numbers, so give weighed goods in grams.

| File | Columns | |
|-|-|-|
| sales.csv | time, receipt, product, units | All of the store's sales, since they measure its traffic. Rows with one time and receipt are a basket. Negative units are a return. |
| deliveries.csv | time, product, units | A product's rows with one time are one delivery. Negative units are a write-off, or goods sent away. |
| counts.csv | time, product, units | What was found in the whole store, back room included. |
| hours.csv | day, opens, closes | As in `mon,08:00,21:00` or `fri,18:00,02:00`. A day may have several rows, or none if it's closed. A date's rows replace its weekday's, and `2026-12-25,,` is a holiday. |
| outages.csv (optional) | from, to | When the registers were down. |
| substitutes.csv (optional) | product, substitute | What shoppers take when `product` is missing. It goes one way. |
| promotions.csv (optional) | product, from, to, lift (optional) | When it was promoted, and how many times its usual share it's planned to sell: a number from 1 to 100, such as `2.5`, or blank for no plan. Promotions that overlap are one, with the highest of their lifts, and those that only touch aren't. |
| delistings.csv (optional) | product, from, to | When it wasn't carried. An empty `to` never ends. Delistings that overlap or touch are one. |

A period in the last two includes its start, and not its end. A bare date means that whole day, so
`2026-09-21,2026-09-27` is a week. Time that's in both lists is delisted. A promotion with no end, a
period that ends before it begins, or any other lift, is refused. A good row for a product that no other
record names is passed over, so check the spelling if a row seems to do nothing.

## How it decides
A silence runs from one sale of a product to the next. It's measured in the baskets that were rung up
while the store was open, its registers worked and the product wasn't delisted. It's an episode if it
passes two tests:
- **It's long.** The product has had at least ten silences between its sales in trading time outside
  promotions, and this one is at least eight times as long as most of them. Or its part in a promotion
  is that long beside the promotion's own silences, of which there are at least ten.
- **It's improbable.** The share comes from about four weeks on each side, or more for a slow seller,
  by hour and weekday. It leaves out promotions, times without stock and the hours in which the product
  is never sold, and allows for purchases that come in bursts. Goods that sell out in minutes are
  learned from those minutes, whenever in the hour they come. A steady seller that was never out
  shows such a silence in about one run of 1,000, or of the number after `--odds`. A product whose
  demand swings widely from day to day does so far more often: about 40 times for every 100 such
  products in a simulated quarter, where the swings were as large as the demand itself.

So a product is noticed once it has missed about 15 to 20 purchases, or more if it's erratic. One that's
out for over two fifths of the time, or at the same hours every week, may not be noticed at all, unless
the book or a count shows that it had no stock. Three gaps of two weeks in a quarter give no episode
while the book shows stock, and nor does a daily sell-out that leaves the book at 1.

The records don't say when the goods went that a count found missing. So they're taken to have been on the
shelf until the count, unless the time since the product's last record should have brought ten purchases,
at the pace of the week up to its last sale. The same goes for the time after a count of none, if sales
follow with no delivery booked that day. This only affects what the share is learned from, and it has limits:
- **A small sell-out looks like leftovers.** If five of six cakes sell by noon each day, and the sixth has
  vanished, a nightly count of none doesn't show the empty afternoons. A real gap is estimated at five a day.
- **A brisk seller's leftovers look like a sell-out.** If forty rolls are wanted only in the morning, and the
  rest are thrown out and counted at none, each afternoon is reported. So are a Saturday line's weekdays, if
  it sells a dozen or more and is next counted on Friday. Book the write-offs to prevent that.

A slow seller is judged even on under five weeks of records, which gives false alarms. With a rush of up
to a week in them, 100 full shelves get about 44 episodes on three weeks, 11 on four, 4 on five and none
on eight. A product that's no longer carried stays an ongoing episode, whose loss keeps growing, until
it's put in delistings.csv.

An episode's lost purchases are cut to its baskets, with a lift or without. Its lost units are those
purchases times the product's mean units per purchase. A slip that's taken off with the same time and
receipt doesn't count toward that mean. A real bulk order does, and so does a slip that's put right later,
so one order of 999 can make 41 lost units 367.

### Promotions and delistings
For its product alone, delisted time is like an outage: its baskets aren't counted or learned from, and
nothing is lost in it. A sale there still ends an episode and moves the book. If no sale ended an episode,
and the product is delisted at the store's last basket, it's ended by "leaving the range", or `left_range`
in the CSV. Its cause is judged as if it were still going on.

The usual share, the usual silences and seasons are learned outside promotions. Each promotion has its own
pace, which is learned in the same way. The usual share stands in if it has fewer than ten purchases, or
a lower pace. A silence stays whole across the start or end of either kind of period, and each part of it
is expected at its own pace.

If a promotion has a lift and fewer than ten purchases, its loss is estimated at its *planned pace*: the
lift times the usual share, but at most one purchase a basket. A lift only changes losses. Whether a
silence is an episode, its cause and what ended it are still judged at the usual share. From its tenth
purchase, a promotion goes by its sales, whatever its lift.

An episode's *promoted units* are its lost units times the fraction of its expected purchases that fell
in promotions. They're on its Promoted line, in a sum under the totals, and in the CSV's last column,
`promoted_units`. A shift is measured only while the missing product was listed, and the substitute was
neither promoted nor delisted, so one to a substitute that was promoted throughout isn't shown.

The lists are believed, which has limits:
- **Without a lift, a promotion that hardly sold has its loss understated.** If its shelf was empty from
  the start, its loss is estimated at the usual share. In simulation, with promotions that sold two to six
  times the usual, that was a quarter of the real loss. With the right lifts, it was within 2%.
- **A wrong lift makes the loss wrong in proportion.** One that's twice the real lift doubles what's lost in
  the promotion, up to one purchase a basket, and one that's too low understates it. The promoted units,
  the back room's part, the report's order and its totals go wrong with it, and so may the shifts to a
  substitute. It never adds or hides an episode.
- **A lift can't help a line that only sells on promotion.** Its usual share is nothing, and so is any
  multiple of that. If its promotion hardly sold, that isn't reported at all.
- **A slow seller's empty promotion may be missed, even with a lift.** It has to miss about 15 to 20
  purchases at its usual share. In that simulation, a quarter to a third of the empty weeks that cost 50
  units or more weren't reported.
- **A promotion that's listed for too long can look like an empty shelf.** The ordinary days at its start
  or end are judged at its pace, and they lower that pace for its real gaps.
- **One that's listed for too short a time raises the usual share,** unless the days left out stand far
  enough above the rest to be dropped. A gap in those days may be missed, and a substitute's may pass for
  a shift.
- **A delisting that's too early or too long hides real losses.** One that's too late, or ends too soon,
  has the time when the product wasn't carried reported as an empty shelf.
- **A promotion that sold out quickly has a rough pace.** In simulation, a dozen purchases at random gave
  between half and twice the real loss, though the mean was right.
- **A promotion has one pace.** If it opens with a rush and then fades, its last days' pauses may be
  reported. In simulation, where the rush was eight times the usual and had faded within the week, about
  1 such promotion in 100 had a false alarm.

### Seasons
A silence is judged at a busy spell's pace only if the product sold at that pace just before it and,
if it has ended, just after it too. That takes about six purchases on each side. Any other silence
has to pass both tests in the product's slow weeks, wherever in the records they fall, and its loss is
estimated at their pace. So a gap inside a season is reported, and the slow weeks' ordinary pauses
aren't. This has limits:
- **A season's end can look like an empty shelf.** A silence that starts straight from brisk sales and
  is still going on may be either, and it's reported. So is one between two busy spells, with no sale
  in it.
- **The records need enough slow selling: allow four slow weeks, with ten sales in them.** The least
  that can work is two weeks with three sales, or four if there are brisk sales on both sides. Only
  spells of a week or more count. With less, slow selling can't be told from an empty shelf with a few
  stray sales, and its pauses may be reported. In turn, two weeks of an empty shelf with that many stray
  sales may be taken for slow weeks. In simulation, at 0.4 purchases a day, up to 2 in 100 products had
  a false alarm with four slow weeks, and up to 8 in 100 with three.
- **A short season is taken for a promotion that isn't listed.** A gap in it is judged at the usual
  share, and may be missed, if the rest of it is under two weeks, or has only a small part of the
  product's purchases. A gap of three days inside a week's promotion is nearly always missed, unless the
  promotion is listed.
- **A mild season may not be told apart.** At two or three times the slow pace, up to 3 in 100 slow
  sellers had a false alarm in simulation. At ten times, for four weeks of thirteen, about 1 in 1,000
  had one, leaving aside the silences at a season's end.

### Causes
| Cause | Where the goods were | What shows it |
|-|-|-|
| out of stock | missing | The book had none, or was written off before half of the episode's baskets, and no count since said otherwise. Or a count found or confirmed only a remnant. |
| phantom stock | missing, though the book had them | A count found none. Or it found most of them gone, and either left only a remnant or came after a delivery or the episode. Or they were written off late. With no count, nothing sold until more arrived. |
| back room | in the store | A count found more than a remnant, however short of the book. Or sales began again with no delivery, or a delivery didn't bring sales back. |
| unrecorded stock | in the store, though the book had none | Sales began again with no delivery. |
| unexplained | unknown | It's still going on, and no record explains it. Go and count. |

If goods were missing and their delivery then waited in the back room, the loss is split between the
two causes. Until the next count, a delivery that was booked and never came looks the same. A count
during the episode that finds more than a remnant of it shows that it came, so a few old units that turn up
can pass for a delivery that was lost.

A customer's return, or a slip that's taken off at the till, may be named as what ended an episode. It doesn't
change the cause if more than that then sells before the next delivery or count.

A count of none is believed, even if sales then begin again with no delivery. It may have overlooked the
back room instead.

A *remnant* is at most twice the product's mean units per purchase. Three rules use it, and each can
guess wrong:
- **A remnant isn't a stocked back room.** If a count found or confirmed no more than that, the cause is
  out of stock. Those few units may really have been in the back room, or the count may have overlooked
  more. One unit over a remnant still puts the whole loss down to the back room. A bulk order raises the
  mean, and so makes a larger stock pass for a remnant.
- **A stray sale isn't a restocked shelf.** An episode may be back room or unrecorded stock only because
  sales began again. If no more than a remnant then sold before the next episode, with no delivery or count
  between, it takes that one's cause and evidence. That's wrong if the goods were in the store at first,
  and vanished later. A stray sale still passes for restocking if the silence after it isn't an episode,
  as when it's short.
- **A delivery may be booked after it's shelved.** If the book had a remnant or less just before the sale
  that ended an episode, and nothing was delivered during it, the first delivery that's booked later on
  that date is taken to have ended it. That hides goods that really turned up unrecorded that day. A
  delivery that's booked after midnight isn't recognized, nor one of a product that has more on its book,
  or has never been counted. The report and the book stock go by the booked time.

## What's proved, and what's tested
The proofs hold for every store, if the run finishes. They begin with the records as they were
read. So reading the files, grouping sales into baskets and working out a date's weekday are only tested.
That the order of a file's rows changes no answer is only tested too.

**Episodes**
- An episode's baskets are exactly those rung up during it in open hours, outside outages, and while its
  product wasn't delisted.
- No sale falls inside an episode, and one that has ended did so at a sale. No two of a product's
  episodes overlap.
- Every episode is long: it has at least eight times the baskets of most of the product's usual silences,
  or its part in a promotion has eight times those of most of that promotion's. Either way, there are at
  least ten to compare it with.
- No usual silence ends at a sale in closed hours, an outage, a delisting or a promotion.
- If a product has slow weeks, an episode is long and improbable in those too, unless brisk sales surround
  it. A part that's long for its promotion counts as long there.
- A silence that's long and judged improbable is always an episode, unless the product has slow weeks and
  no brisk sales surround it.

These prove what's done with each judgment, and not that the judgment is right. Collecting the silences to
compare with, learning the share and the paces, working out how improbable a silence is, and finding brisk
sales and slow weeks are only tested. So it isn't proved that an empty shelf is found, or that a full one
isn't reported. Tests show that a steady seller's gap of thirty purchases is found, and that a seasonal
product's full shelf isn't reported, within the limits under Seasons. They also show that counts of none
change nothing for a product that sells up to nine times a week, and that an even sell-out of ten to
twenty units is estimated within a tenth, at whatever minute its goods come.

**Causes and losses**
- If a count during an episode found 0, and no delivery or count followed before it ended, the
  cause is out of stock or phantom stock, and none of the loss is put down to the back room.
- If an episode's last count found a remnant, and no delivery followed by the end of the episode's last day,
  the cause isn't back room or unrecorded stock, and none of the loss is put down to the back room. How
  large a remnant is comes from the mean units per purchase, which is only tested.
- If a write-off emptied the book before half of an episode's baskets, with no count after it and no return
  during the episode, its own records don't make the cause back room. A delivery's wait may still be put down
  to the back room. Finding the middle basket is only tested, and so is taking the next episode's cause after
  a stray sale.
- The back room's units are never more than the episode's lost units.
- Promotions that were made one have the highest lift of their rows, and none if no row has one.
- A planned pace is at most one purchase a basket.
- No episode loses more purchases than it has baskets, up to a trillion baskets.
- A product's episodes, causes and lost units come from the store's traffic and its own records, so no other
  product's promotions or delistings can change them.
- An episode's shifted purchases never add up to more than its lost purchases.
- Purchases shift only to a listed substitute, and no more than it had during the episode while neither
  product was delisted and it wasn't promoted. Over the whole report, no more shift to a product than it
  had during the episodes.

These mostly set limits, which a report that ignored lifts, and never named the back room or a substitute,
would meet. The rest is only tested:
- The other rules for causes, such as those for counted goods, returns, stray sales and late bookings.
- How near the estimates are.
- Which promotions get a planned pace, and that it's the lift times the usual share.
- That lifts never change which silences are episodes, or their causes. In an episode with no planned pace,
  they change only the shifts.
- That nothing is lost in delisted time, and when a product has left the range.

Two things are checked on every run, and the program stops if either fails: no estimate is negative, and an
episode's promoted units are never more than its lost units.

**Book stock and the reports**
- Book stock at any time is the last count plus the deliveries and returns since, less the sales and
  write-offs. Records with the same time take effect in the order that NOTES.md gives.
- The stock table has a row for each product, with its name and that stock.
- `--product` keeps just that product's episodes, with the figures that they have in the whole report.
- The totals by cause add up to the episodes and their lost units. Each loss is under its episode's
  cause, apart from what an unshelved delivery cost, which is under the back room.

These stop at the tables' cells, and at the episodes that are handed over to be printed. Reading the
options, laying out the tables, writing each episode as text or CSV, and adding up the promoted units are
only tested.

**Simulated supermarkets.** Four scripts compare the built program's report with what really happened.
test/accuracy.py has promotions that aren't listed, an outage and substitutes. test/lists.py has listed
promotions and dropped lines. test/lifts.py has promotions whose goods never arrive. test/reordering.py
reorders and counts regularly, and has late suppliers, theft, lost deliveries and goods that aren't
shelved. There, about 1 in 100 deliveries that were shelved at once is still said to have waited, as the
next shopper was slow to come. Goods that vanish just after a count found them may be put down to the back
room.

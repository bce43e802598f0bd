# Notes

## Open questions
- Should a recount of a remnant overrule an earlier count of more, if a delivery then follows? The ticket says
  that such counts "still overrule", but they only did so if no delivery followed. So those records keep the
  cause that they had: back room if the first count confirmed the book, and phantom stock if it was far short.
- Should goods be sought if a counted remnant is written off early, and sales then begin again with no delivery?
  An empty book would make that unrecorded stock, but rule 10 forbids it, so it's out of stock.

## Rules that must always hold
1. Closed hours and register outages never count as evidence that a shelf was empty.
2. A sale always ends an episode.
3. A slow seller's ordinary silence never starts an episode, however often it's counted, and even if the
   product also has a busy season.
4. Book stock always equals the last count plus the recorded movements since. It goes by the times that
   were booked.
5. Nobody is sent to the back room for goods that a count found missing, unless a delivery or
   another count has come since.
6. No more purchases shift to substitutes than were lost.
7. Purchases shift only to a listed substitute, and never more than it sold meanwhile. None of its
   purchases counts for two episodes.
8. The back room's part of a loss is within that loss.
9. The order of a file's rows never changes an answer.
10. Nobody is sent to the back room for a remnant that an episode's count found, unless a delivery or
    another count has come since. A remnant is at most twice the product's mean units per purchase.
11. Delisted time never counts as evidence of an empty shelf, and nothing is lost in it.
12. An episode's promoted units are never more than its lost units.
13. One product's promotions and delistings never change another's episodes, causes or lost units.
14. No episode loses more purchases than it has baskets.

## Other rules
- A silence is ordinary unless it's both long and improbable, as README.md defines them. One that's
  judged by the slow weeks is compared with just their silences, so it's ordinary if they have fewer
  than ten, unless its part in a promotion is long for that promotion.
- If a product has seasons of different paces, a silence is judged by each slower pace in turn, until
  one that was kept around it, or the slowest.
- A gap in a season keeps the usual share's verdict and estimate, unless the season's pace is at least a
  quarter higher. A string of one-day rushes isn't a season.
- Hours in which the book or a count shows no stock aren't slow selling. A book below zero shows that
  from the last sale before it's above zero again. README.md says when a count of none shows it.
- The part of an hour in which there were goods is learned from, whenever they came. If a sale is all that
  shows when they came, that's from just after it. The rest of such an hour is taken to sell at the
  product's mean share, so a few minutes don't set the share of the whole hour.
- For learning the share, a write-off that comes straight after a count of none is passed over, since the
  count has already taken its goods off. The book still goes by it.
- A product that's silent for over two fifths of the time, in silences of like length, or always at the
  same hours, is taken to sell that way. It isn't reported, unless the book or a count shows that it had
  no stock. Hours of one weekday, such as Sunday mornings, take three or four weeks of records to learn,
  and only whole hours on the clock are learned.
- Records with the same time take effect in this order: deliveries, returns, sales, write-offs, counts.
- A product's delivery rows with one time are one delivery, and its negative ones are one write-off.
- Two different counts of a product at the same time are refused.
- A product has no book stock until its first count. Book stock may be negative. If a product with none
  sells again right after a delivery, it was out of stock.
- A sale in closed hours or an outage ends an episode and moves the book, but isn't traffic. It
  doesn't count toward the product's usual silences, or its units per purchase. The same goes for a sale
  in delisted time, except that it's traffic for other products. A return moves the book, and is neither
  a sale nor traffic. A row with zero units is nothing.
- Opening hours and outages include their start, and not their end. Equal opening and closing times are
  refused, as they could mean always or never.
- Whole weeks with no traffic don't count as weeks of records, whether the store was shut or a basket
  was misdated.
- Times have no zone. When the clocks go back, the repeated hour is read as one.
- Before its first sale, a product can have an episode only from its first delivery or its first count
  of some goods, and from the store's first basket in which it wasn't delisted.
- Nothing is estimated as lost during closed hours or an outage. An episode during a promotion that isn't
  listed, and is too short to be a season, is estimated at the usual share, so its loss is understated.
- A bad period in promotions.csv or delistings.csv is refused even if no record names its product. One
  whose two times are equal is nothing, and nor is its lift. Swapped days, as in `2026-09-22,2026-09-21`,
  are refused, although as times they're equal.
- A lift is a number from 1 to 100, or blank. It may be written as `+3`, `3.` or `1e1` too. Promotions that
  overlap have the highest of their lifts. In delistings.csv, the column is ignored.
- A promotion with a lift and fewer than ten purchases is lost at its planned pace: the lift times the usual
  share, but at most one purchase a basket in each hour. Only its purchases in trading time count toward the
  ten, and not those in delisted time. If a season's or the slow weeks' pace has replaced the usual share for
  an episode, the lift multiplies that.
- A learned share can be over one purchase a basket in some hours. It's an episode's whole loss that's cut to
  its baskets, and whether it's an episode goes by the share as it was learned.
- The back room's part of a loss goes by the planned pace too, and so does the limit on what shifted.
- Whether a product has left the range goes by the store's last basket in trading time.
- A promotion that a delisting interrupts is still one promotion.
- The usual silences run from one sale outside promotions to the next, and count only the baskets outside
  them. A promotion's own silences are the parts that fall in it, with those at its start and end.
- A product has sold too seldom to judge if it has fewer than ten usual silences, and so has each of its
  promotions. That includes one that was delisted all along.
- Whether a promotion's pace is lower than the usual share goes by what each expects of the whole
  promotion. Time in which the usual share stands in still counts toward the promoted units.
- Hours of the day or of the week in which a product is never sold stay so in a promotion, unless that
  sold in such an hour at the same time of day.
- A silence with several paces is as likely as all of its parts being silent, since each pace has its own
  bursts and certainty.
- A delivery, count or return ended an episode if the wait from it to the next sale had a chance of at
  least 1 in 100. If several did, a delivery is named first, and then a count.
- If a count during an episode, before any delivery, finds more than a remnant, the cause is back room,
  however short of the book that is. If a recount finds only a remnant and a delivery follows, the next rule
  decides.
- If goods arrived during an episode, the next count shows whether the book's goods existed, even if it
  came after the end. They didn't if it's short by more than half of them.
- A delivery isn't taken to have waited in the back room if the next count finds more than half of it
  missing. The loss then stays with the first cause, until a later delivery waits. But it came if that count
  is during the episode and finds more than a remnant of it. Of several counts with no delivery between,
  the last has to find that much. If a count is short after several deliveries, the earliest are taken to
  be the missing ones.
- A delivery waits in the back room only until it has all been written off or sent away, or all that a count
  found has. The rest of the loss goes to the first cause.
- What customers return during an episode doesn't show that the store had goods. A count that finds no
  more than that is a count of none, and selling no more than that isn't a sign of other stock.
- If more sells before the next delivery or count than was returned, the cause is as it would be with no
  return. The return may still be what ended the episode.
- A book that write-offs leave with nothing but the episode's returns is empty, and is reported as 0. One that
  has more is taken as it is, since it may be the returns that were written off.
- If write-offs empty the book by the middle one of an episode's baskets, its cause is judged as if the book
  had been empty, whatever was counted or delivered before them. The book stock that's reported is from then
  on. A delivery's wait before them still counts, so if it was long and sales begin again with no delivery,
  the cause is out of stock, and not unrecorded stock. A later count of none clears that wait, as it does any
  other, and rules 5 and 10 still hold.
- If a write-off empties the book after half of an episode's baskets, and before any delivery or count,
  the cause is phantom stock rather than out of stock.
- A count of none, or of a remnant, is overruled if a later count in the episode finds more than a
  remnant, with no delivery between.
- If the goods that a count found or confirmed were a remnant, apart from the episode's returns, the
  cause is out of stock where it would have been the back room. The evidence is the count if it was during
  the episode, and otherwise the book. Phantom stock stays so, and a late write-off still makes it that.
- If an episode's last count found a remnant, and no delivery followed, an earlier count of more or an
  earlier delivery doesn't put any of the loss in the back room, or make it unrecorded stock.
- A remnant that was counted before a delivery isn't taken for part of it at the next count.
- An episode that's back room or unrecorded stock only because sales began again with no delivery takes
  the next episode's cause and evidence, if no more than a remnant sold before that began, with no delivery
  or count between. It keeps its own ending, book stock and loss, and has no unshelved delivery. A run
  of such episodes all take the last one's. Units that are taken off at the time of a sale didn't sell.
- If the book had a remnant or less just before the sale that ended an episode, and nothing was delivered
  during it, the first delivery that's booked later on that date is judged to have come just before the
  sale. The report gives its booked time. This isn't done for a product that has no book stock yet.
- Lost units are the lost purchases times the product's mean units per purchase in trading time. They
  include those that shifted.
- For that mean, a product's negative rows are taken off the purchase that has their time and receipt.
  A purchase that comes to nothing or less is left out, and the mean is 1 if none is left. For every
  other purpose, the rows are still a sale and a return.
- A substitute's rise counts only if it's more than two standard deviations, so small shifts to a big
  seller aren't shown. Shelves that are empty at once share the rise by what each lost in the baskets
  that are measured, taking a loss to follow its product's traffic. Substitutes are listed by name.
- A row of substitutes.csv is passed over if no record names one of its products.
- With --csv, the notes on what was read go to standard error, and a name that a spreadsheet would run
  as a formula gets a ' before it.

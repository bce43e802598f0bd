# Notes
README.md defines the terms that are used here.

## Rules that must always hold
1. Closed hours, register outages and delisted time never count as evidence that a shelf was empty, and
   nothing is lost in them.
2. A sale always ends an episode.
3. A slow seller's ordinary silence never starts an episode, however often it's counted, and even if the
   product also has a busy season.
4. Book stock always equals the last count plus the recorded movements since. It goes by the times that
   were booked.
5. Nobody is sent to the back room for goods that a count found missing, or for a remnant that an episode's
   count found, unless a delivery or another count has come since.
6. No episode loses more purchases than it has baskets. The back room's part of its lost units is within
   them, and so is the promoted part.
7. Purchases shift only to a listed substitute. No more shift than were lost, or than it sold meanwhile, and
   none of its purchases counts for two episodes.
8. The order of a file's rows never changes an answer.
9. One product's promotions and delistings never change another's episodes, causes or lost units.

## Other rules
### Records
- Records with the same time take effect in this order: deliveries, returns, sales, write-offs, counts.
- A product's negative delivery rows with one time are one write-off. Two different counts of it at one time
  are refused. A row of sales or deliveries with zero units is nothing.
- A product has no book stock until its first count. Book stock may be negative.
- A sale in closed hours, an outage or a delisting ends an episode and moves the book, but doesn't count
  toward the product's traffic, usual silences or units per purchase. One in a delisting is traffic for other
  products. A return moves the book, and is neither a sale nor traffic.
- Opening hours and outages include their start, and not their end. Equal opening and closing times are
  refused, as they could mean always or never.
- Times have no zone. When the clocks go back, the repeated hour is read as one.
- A bad period in promotions.csv or delistings.csv is refused even if no record names its product. One
  whose two times are equal is nothing, and nor is its lift. Swapped days, as in `2026-09-22,2026-09-21`,
  are refused, although as times they're equal.
- A lift may also be written as `+3`, `3.` or `1e1`.
- A row of substitutes.csv is passed over if no record names one of its products.

### Silences
- Before its first sale, a product can have an episode only from its first delivery or its first count
  of some goods, and from the store's first basket in which it wasn't delisted.
- The usual silences run from one sale outside promotions to the next, and count only the baskets outside
  them. A promotion's own silences are the parts that fall in it, with those at its start and end. A product
  has sold too seldom to judge if it has fewer than ten usual silences, and so has each of its promotions.
  That includes one that was delisted all along.
- A silence that's judged by the slow weeks is compared with just their silences. So it's ordinary if they
  have fewer than ten, unless its part in a promotion is long for that promotion.
- If a product has seasons of different paces, a silence is judged by each slower pace in turn, until
  one that was kept around it, or the slowest.
- A gap in a season keeps the usual share's verdict and estimate, unless the season's pace is at least a
  quarter higher. A string of one-day rushes isn't a season.
- A silence with several paces is as likely as all of its parts being silent, since each pace has its own
  bursts and certainty.

### Learning a pace
- Hours in which the book or a count shows no stock aren't slow selling. A book below zero shows that from
  the last sale before it's above zero again. Here, a write-off that comes straight after a count of none is
  passed over, since the count has already taken its goods off.
- The part of an hour in which there were goods is learned from. If a sale is all that shows when they came,
  that's from just after it. The rest of such an hour is taken to sell at the product's mean share, so a few
  minutes don't set the share of the whole hour.
- It takes three or four weeks of records to learn that a product isn't sold in some hours of one weekday,
  such as Sunday mornings, and only whole hours on the clock are learned. Hours in which it's never sold stay
  so in a promotion, unless that sold in such an hour at the same time of day.
- Whole weeks with no traffic don't count as weeks of records, whether the store was shut or a basket
  was misdated.
- A learned share can be over one purchase a basket in some hours. A silence is judged at that share, and
  only its whole loss is cut to its baskets.
- A promotion is one promotion even if a delisting interrupts it. Only its purchases in trading time, and
  outside delistings, count toward the ten that give it a pace. Whether that's lower than the usual share
  goes by what each expects of the whole promotion.

### Causes
- **Counts before any delivery.** If one during the episode finds more than a remnant, the cause is back room,
  however short of the book that is. That overrules an earlier count of none or of a remnant, with no delivery
  between. If a recount then finds only a remnant, and a delivery follows that isn't soon sent back, the first
  count decides: it's phantom stock if that was short by more than half of the book's goods, and otherwise
  back room.
- **Counts after a delivery.** If goods arrived during an episode, the next count shows whether the book's goods
  existed, even if it came after the end. They didn't if it's short by more than half of them.
- **Remnants.** Goods that a count found or confirmed are out of stock, and not back room, if they're only a
  remnant. The evidence is the count if it was during the episode, and otherwise the book. If the episode's
  last count found a remnant and no delivery followed, nothing before it puts any of the loss in the back room
  or makes it unrecorded stock. That holds even if the remnant is written off early and sales then begin again.
- **Returns.** What customers return during an episode doesn't show that the store had goods. It's taken off
  a count or the book before that's called none or a remnant, and selling no more than that isn't a sign of
  other stock. A book that write-offs leave with nothing but those returns is empty, and is reported as 0. One
  that has more is taken as it is, since it may be the returns that were written off.
- **Write-offs.** If they empty the book by the middle one of an episode's baskets, the cause and the reported
  book stock go by what followed, as if the book had been empty. A delivery's wait before them counts, unless a
  later count finds none. So if that wait was long and sales begin again with no delivery, the cause is out of
  stock, and not unrecorded stock. If they empty it later, and before any delivery or count, what would be out
  of stock is phantom stock.
- **No book stock.** If a product that has never been counted sells again right after a delivery, it was out
  of stock.
- **Stray sales.** An episode that takes the next one's cause keeps its own ending, book stock and loss, and
  has no unshelved delivery. A run of such episodes all take the last one's. Units that are taken off at the
  time of a sale didn't sell.

### Endings and waits
- A delivery, count or return ended an episode if the wait from it to the next sale had a chance of at
  least 1 in 100. If several did, a delivery is named first, and then a count.
- Whether a product has left the range goes by the store's last basket in trading time.
- A delivery waits in the back room only until it has all been written off or sent away, or all that a count
  found has. The rest of the loss goes to the first cause.
- A delivery didn't wait if the next count finds more than half of it missing. The loss then stays with the
  first cause, until a later delivery waits. But it came if that count is during the episode and finds more
  than a remnant of it. Of several counts with no delivery between, the last has to find that much. A remnant
  that was counted before the delivery isn't taken for part of it. If a count is short after several
  deliveries, the earliest are taken to be the missing ones.

### Losses and shifts
- For the mean units per purchase, only purchases in trading time count, and a product's negative rows are
  taken off the purchase that has their time and receipt. A purchase that comes to nothing or less is left
  out, and the mean is 1 if none is left. Anywhere else, such rows are a sale and a return.
- Lost units include those that shifted.
- A planned pace is cut to one purchase a basket in each hour. If a season's or the slow weeks' pace has
  replaced the usual share for an episode, the lift multiplies that. The back room's part of a loss goes by the
  planned pace too, and so does the limit on what shifted.
- Time in a promotion counts toward the promoted units even if the usual share stands in for its pace.
- An episode during a promotion that isn't listed, and is too short to be a season, is estimated at the usual
  share, so its loss is understated.
- A substitute's rise counts only if it's more than two standard deviations, so small shifts to a big
  seller aren't shown. Shelves that are empty at once share the rise by what each lost in the baskets
  that are measured, taking a loss to follow its product's traffic. Substitutes are listed by name.

### Output
- With --csv, the notes on what was read go to standard error, and a name that a spreadsheet would run
  as a formula gets a ' before it.

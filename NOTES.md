# Notes

## Open questions about the spec
- **What is a slow seller's "ordinary" silence?** Any silence can happen by chance, so "never" needs
  a line. Here a silence is ordinary unless it's at least eight times as long, in baskets, as most of
  the product's silences. Past that line it must also be improbable.
- **What do the files look like?** The spec doesn't say. They're CSV files in one folder for each
  store, in local time, with whole units.

## Rules that must always hold
1. Closed hours and register outages never count as evidence that a shelf was empty.
2. A sale always ends an episode.
3. A slow seller's ordinary silence never starts an episode.
4. Book stock always equals the last count plus the recorded movements since.
5. Nobody is sent to the back room for goods that a count found missing, unless a delivery or
   another count has come since.
6. No more purchases shift to substitutes than were lost.

# Notes

## Open questions about the spec
- **What should the replay do with a day that doesn't count?** It skips it, with its sales and its deliveries, so rule 6 only covers the days that count. That can hide a shortage: at a level of 31 and two days' lead, sales of 6, 13, 9, 12 and 6 are 3 short, but if the 9 sold out and the average is 10, the replay finds none. It can also invent one, as when a four-day delivery is still on its way after 30 skipped days. Replaying each day at what it sold would mend both, but would take an empty shelf for zero demand. Replaying each day that sold anything would mend the first.
- **Should `--gaps zero` keep an item unavailable after a `no` row?** It does, so that an empty shelf is never zero demand. But an item that sells out of 12 once a month, with no rows between, is then taken to sell 12 a day, and gets a level of 61 where 11 would do. The alternative is to require a `no` row for every day out.
- **Should an unlisted item's row set the last date?** It does, since it shows that the shop was trading. But under `--gaps zero`, one such row that's dated six months late took another item from 10 a day to 1.41, and its level from 51 to 23. The alternatives are to go by listed items alone, or to ask for the date.
- **Are three models of independent days enough?** An item that sells 1 a day, and 12 every 30th day, gets Poisson. With seven days' lead, 27% of stretches then outrun its level, where 5% was asked. Busy weekends do likewise. The replay shows these shortages, but the level doesn't learn from them.
- **Should the replay be a fair trial?** The spec replays "that level", so the replayed weeks are among those that the level was set from, and the result is flattering. For simulated bursty items, fresh weeks had a fifth more units short than the replay with a year of history, and twice as many with eight weeks. Setting a second level from earlier weeks alone would be fairer, but wouldn't try the level that's printed.
- **What's the chance of running out a chance of?** It's taken to be the chance, on an evening when stock is just at the reorder level, that demand outruns it before the next evening's order could arrive. It isn't a chance per year, or a share of units. At 5%, a steady seller that's ordered daily was short on about 12 days a year.
- **How much should be bought?** The spec gives no costs, so it's the fewest packs that restore the level. A fast seller in small packs is then ordered most days.

## Rules that must always hold
1. I'm only ever told to buy whole packs: enough to reach the reorder level, and not a pack more.
2. Stock that's already on its way is counted, so I never buy it twice.
3. A day when an item was unavailable never counts as zero demand.
4. Asking for fewer shortages never lowers a reorder level.
5. The reorder level is the lowest at which the chosen model's chance of running out is one that I accept.
6. The replay hides no shortage: each unit that customers wanted is either sold or reported as short.

## Other rules
- A day marked unavailable counts as demand only if it sold more than the average available day, as when a burst empties the shelf. It then counts as what it sold, with a warning. If no day was available, each day that sold anything counts.
- The replay skips the days that don't count as demand, so deliveries don't advance on them either.
- The replay starts with just the level on the shelf and nothing on order. A sale that's missed is lost, and isn't made up later.
- Stock on order is taken to arrive within the lead time.
- "In about N days" counts from the last date in the sales file, at the item's average sales, to the first day when the stock is below the level, and not just at it.
- The history and the replay end on the last date in the sales file, whichever item has it. An item's history starts no earlier than its first row, so a file that leaves out zeros should have a row for the day when each item was first stocked.
- An item with no day that counts gets no advice, and not a level of zero. The exit code is still 0.
- With fewer than four days that count, the model is Poisson. With fewer than 28, there's a warning.
- The bell curve is only considered if the mean is at least twice the standard deviation, and the bursty model if the variance is more than 1% above the mean.
- A level of zero means that the item is never reordered. If it does sell, there's a warning.
- The history and the replay are each from 1 to 5,200 weeks, and the replay is no longer than the history.
- These are refused: an item that's listed twice, two rows for one item and day, negative sales, a date later than tomorrow in UTC, and a file with no rows.
- Sales of items that aren't listed are ignored, with a line on standard error.
- Headings ignore case, spaces and tabs around a cell are dropped even if it's quoted, and other columns are ignored even if they share a heading. A column that's used is refused if it comes twice.

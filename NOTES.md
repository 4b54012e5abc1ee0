# Notes

## Rules that must always hold
1. I'm only ever told to buy whole packs: enough to reach the reorder level, and not a pack more.
2. Stock that's already on its way is counted, so I never buy it twice.
3. A day when an item was unavailable never counts as zero demand. In the replay, the days out that don't count are never given less than average demand in all.
4. Asking for fewer shortages never lowers a reorder level, raised or not.
5. The model's level is the lowest at which its chance of running out is one that I accept, and the reorder level is never below it. With 28 stretches or more, the share that outran the reorder level is never more than 5 points above my risk. It's only raised as far as that takes.
6. The replay hides no shortage: it skips no date, never takes a day for less than it sold, and reports each unit as sold or short.
7. No order is advised or replayed for an evening when its supplier takes none.
8. "Orders tonight" has just what the advice says to buy now, once each, under the right supplier.
9. A supplier with all seven days leaves its items' advice, replay and warnings as they are without `--suppliers`.
10. A supplier's minimum never adds, drops or delays a pack, tonight or in the replay.
11. `--closed` never changes or drops a row of my sales file.
12. Without `--gaps`, a day that's missing from an item's history on a weekday when I'm open is refused.
13. If I ask after each open day, I'm told how much to buy for every order evening when an item is below its level, even if I'm closed then.

## Other rules
- A day marked unavailable counts as demand only if it sold more than the average available day, as when a burst empties the shelf. It then counts as what it sold, with a warning. If no day was available, each day that sold anything counts.
- A sold-out day that counts is replayed at what it sold, even if other bursts have lifted "Per day" above that. It's in the "Days out" column, but not among the days out in the warning that the replay takes average sales.
- The replay starts with just the level on the shelf and nothing on order. A sale that's missed is lost, and isn't made up later.
- The risk is the chance, on an order evening when stock is just at the reorder level, that demand outruns it before the next order could arrive. That's for the supplier's longest wait, so it's less before a shorter one. It isn't a chance per year, or a share of units.
- Stock on order is taken to arrive within the lead time.
- "In about N days" counts from the last date in the sales file, at the item's average sales, to the first order evening when the stock is below the level, and not just at it.
- Only an item that's `due` is warned that it may run out before an order could arrive. That goes by its exact average, and not by the rounded "Per day".
- The history and the replay end on the last date in the sales file, whichever item has it, listed or not. An item's history starts no earlier than its first row, so a file that leaves out zeros should have a row for the day when each item was first stocked.
- An item gets no advice, and not a level of zero, if no day counts or only closed days with no row do. It then shows 0 days used. The exit code is still 0.
- With fewer than four days that count, the model is Poisson. With fewer than 28, there's a warning.
- The bell curve is only considered if the mean is at least twice the standard deviation, and the bursty model if the variance is more than 1% above the mean.
- A level of zero means that the item is never reordered. If it does sell, there's a warning.
- A closed day with no row stays out after a `no` row, or after an open day that `--gaps unavailable` takes as out, even if that day is older than the history.
- The warning of days taken as out counts the days out with no row that are closed, or all of them under `--gaps zero`. It counts those in the history, even if the `no` row is older. An item with no advice doesn't get it.
- `--closed` may name all seven days, and then no missing day is refused.
- A stretch is any `lead_days` + the wait consecutive dates in the history that all count, whatever weekday it starts on, and stretches overlap.
- The history and the replay are each from 1 to 5,200 weeks, and asking for a replay longer than the history is refused.
- These are refused: an item or a supplier that's listed twice, two rows for one item and day, negative sales, a date later than tomorrow in UTC, and a file with no rows.
- Sales of items that aren't listed are ignored, with a line on standard error.
- The days in `order_days` and `--closed` may have several spaces between them, but nothing else, not even a tab.
- `available` may also be y, true, t, on or 1, or n, false, f, off or 0, in either case.
- Headings ignore case, spaces and tabs around a cell are dropped even if it's quoted, and other columns are ignored even if they share a heading. A column that's used is refused if it comes twice.

# Notes

## Rules that must always hold
1. I'm only ever told to buy whole packs: enough to reach the reorder level, and not a pack more.
2. Stock that's already on its way is counted, so I never buy it twice.
3. A day when an item was unavailable never counts as zero demand. In the replay, the days out that don't count are never given less than average demand in all.
4. Asking for fewer shortages never lowers a reorder level, raised or not.
5. The model's level is the lowest at which its chance of running out is one that I accept, and the reorder level is never below it. With 28 stretches or more, the share that outran the reorder level is never more than 5 points above my risk. It's only raised as far as that takes.
6. The replay hides no shortage: it skips no date, never takes a day for less than it sold, and reports each unit as sold or short.
7. No order is advised or replayed for an evening when its supplier takes none.
8. "Orders tonight" has just what the advice says to buy now, once each, under the right supplier.
9. A supplier with all seven days leaves its items' advice, replay and warnings as they are without `--suppliers`.
10. A supplier's minimum never adds, drops or delays a pack, tonight or in the replay.
11. `--closed` never changes or drops a row of my sales file.
12. Without `--gaps`, a day that's missing from an item's history on a weekday when I'm open is refused.
13. If I ask after each open day, I'm told how much to buy for every order evening when an item is below its level, even if I'm closed then.

## Other rules
- The last date in the sales file ends every item's history and replay, whichever item has it, listed or not.
- The risk is the chance, on an order evening when stock is just at the reorder level, that demand outruns it before the next order could arrive. That's for the supplier's longest wait, so it's less before a shorter one. It isn't a chance per year, or a share of units. Stock on order is taken to arrive within the lead time.
- A sold-out day that counts is taken at what it sold, with a warning, even if other bursts have lifted "Per day" above that. It's in the "Days out" column, but not among the days out in the warning that the replay takes average sales. If no day was available, each day that sold anything counts.
- With fewer than four days that count, the model is Poisson. Otherwise the bell curve is only considered if the mean is at least twice the standard deviation, and the bursty model if the variance is more than 1% above the mean.
- There's a warning if fewer than 28 days count, and if an item sells but has a level of zero. Only an item that's `due` is warned that it may run out, and that goes by its exact average, not the rounded "Per day".
- An item stays out over days with no row even if it ran out before the history starts. The warning of days taken as out counts only those in the history, and leaves out the open days that `--gaps unavailable` takes as out.
- An item with no advice shows 0 days used, and its only warning is that it has none. The exit code is still 0.
- These are refused: an item or a supplier that's listed twice, two rows for one item and day, a date later than tomorrow in UTC, a file with no rows, and a column that's used and comes twice.
- Sales of items that aren't listed are ignored, with a line on standard error.
- Headings ignore case, spaces and tabs around a cell are dropped even if it's quoted, and other columns are ignored even if they share a heading.
- `available` may also be y, true, t, on or 1, or n, false, f, off or 0, in either case. The days in `order_days` and `--closed` may have several spaces between them, but nothing else, not even a tab.

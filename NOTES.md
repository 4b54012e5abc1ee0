# Notes

## Open questions about the spec
- **Should the replay be a fair trial?** The spec replays "that level", so the replayed weeks are among those that the level was set from, and the result is a little flattering. Setting a second level from earlier weeks alone would be fairer, but wouldn't try the level that's printed.
- **What's the chance of running out a chance of?** It's taken to be the chance, on an evening when stock is just at the reorder level, that demand outruns it before the next evening's order could arrive. It isn't a chance per year, or a share of units.
- **How much should be bought?** The spec gives no costs, so it's the fewest packs that restore the level. A fast seller in small packs is then ordered most days.

## Rules that must always hold
1. I'm only ever told to buy whole packs: enough to reach the reorder level, and not a pack more.
2. Stock that's already on its way is counted, so I never buy it twice.
3. A day when an item was unavailable never counts as zero demand.
4. Asking for fewer shortages never lowers a reorder level.
5. The reorder level is the lowest at which the chosen model's chance of running out is one that I accept.
6. The replay hides no shortage: each unit that customers wanted is either sold or reported as short.

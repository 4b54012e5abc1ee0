# Reorder Point Adviser

Chooses a demand model for each stocked item, sets its reorder level, says what to buy, and replays recent sales to show how that level would have fared. The models' tails use the GNU C library's `erfc` and `lgamma`.

## Running it
Building needs a C compiler. Keep the folder main.foreign beside the program.

    stet build
    tmp/main example/items.csv example/sales.csv

```text
Advice from sales up to 2026-12-31
Item           Model       Days used  Days out  Per day  Level  On hand  On order  Reorder
Milk           bell curve         84         0    40.63    132       45        48  now: buy 4 packs (48 units)
Olive oil      Poisson            77         7     1.58     19       11        12  in about 3 days
Party candles  bursty             84         0     0.36      7        8         0  in about 3 days

Replay from 2026-11-06
Item           Days  Orders  Sold  Days short  Units short
Milk             56      56  2285           0            0
Olive oil        56      16    93           1            1
Party candles    56       2    20           1            3

Shortages in the replay
Item           Date        Units short
Olive oil      2026-12-06            1
Party candles  2026-11-20            3

Warnings
Olive oil      the replay takes average sales for 7 days out
Party candles  past sales outran its level in 12 of 79 stretches
```

Reorder when the stock on hand plus the stock on order is **below** the level.

The items file is a CSV file with a row for each item:

| Column | What it holds |
|-|-|
| `item` | Its name or code, spelled just as in the sales file |
| `lead_days` | The days of sales between an evening's order and its reaching the shelf, 0 to 999 |
| `pack_size` | The units in a pack, 1 to a million |
| `risk_percent` | The acceptable chance of running out before a delivery, 0.0001 to 99.9999. Write 5 for 5% |
| `on_hand`, `on_order` | The units on the shelf, and on their way, after the last day of sales, 0 to a trillion |

The sales file has a row for each item and day, in any order:

| Column | What it holds |
|-|-|
| `item`, `date` | The item, and a date such as 2026-12-31 |
| `sold` | The units sold, 0 to a million |
| `available` | `yes`, or `no` if the item was out for any part of the day |

| Option | What it does |
|-|-|
| `--history-weeks N` | Learns from the last N weeks, 52 by default |
| `--replay-weeks N` | Replays the last N of those. By default it's 8, or all of them if there are fewer |
| `--gaps zero` | Takes a day with no row to have had no sales. After a `no` row, the item stays unavailable until its next row, so add a `yes` row for the day when it's back |
| `--gaps unavailable` | Takes a day with no row to be one when the item was unavailable |

`--gaps zero` can set a level far too high, since the file can't say when an item came back. One that sells out of 12 once a month, with no rows between, is taken to be out on all the other days, and so to sell 12 a day. A warning says how many days with no row were taken as out.

Without `--gaps`, a missing day is an error. The exit code is 1 for a mistake in a file, 2 for a wrong option or an unreadable file, and 3 if output was lost.

## How it decides
The candidates are a **bell curve** for steady sellers, **Poisson** for customers who come independently, and a negative binomial, shown as **bursty**. Each is given the sales' mean and, apart from Poisson, their variance, and the one with the best AICc is chosen. The level is the least stock that covers the lead time and one more day at the accepted risk.

The models take days to be independent and alike. They know nothing of weekends, seasons or trends, and don't allow for error in their own estimates. So a level can be far too low, as for an item that sells 1 a day and 12 every 30th day. There's a warning if the item's own history has at least 28 stretches of the lead time and one more day, and the share of them that sold more than the level is over 5 percentage points above the risk.

A day **counts** as demand if the item was available, or if it sold out at more than the average available day. Only those days feed the model.

The replay covers every date from its start, or the item's first row if that's later, and deliveries advance on all of them. A day that counts is replayed at what it sold. The others are replayed at the exact "Per day", in whole units, with a warning: the first k of them add up to k times that average, rounded up. At 0.4 a day, they are 1, 0, 1, 0, 0. An item with no recent day that counts isn't replayed.

The replay tries the printed level on weeks that it was set from. That flatters it, most of all on a short history, so expect more shortages in the weeks to come.

## What's proved
The proofs start from the items and the histories as they were read, and end at each item's advice.

- **Orders.** An item that gets advice is ordered just when its stock on hand and on order is below its level, and then in the fewest whole packs that reach it. Once that order is on its way, the same level buys nothing more. "In about N days" is the first day when average sales take the stock below the level.
- **Gaps.** An item's history has each date of the chosen weeks once, from its first row on, and a day with a row is as it was recorded. A day with no row is refused without `--gaps`. It's only taken to be available under `--gaps zero`, and then just when the row before it says `yes`.
- **Days that count.** These are the available days, and the unavailable ones that sold more than the average available day, so never an unavailable day with no sales. The model is given just those days, once each. An item gets advice just when it has such a day.
- **The level.** By the chances that its model gives for the lead time and one more day, an item's level meets its own risk, and one unit less doesn't. If those chances never rise with more stock, no lower level meets it either.
- **Less risk never lowers the advised level,** given the same model and the same chances, whatever their rounding errors. The model is chosen from the sales alone, and the chances don't depend on the risk. That working them out twice gives the same answers is supposed, and only tested, since it takes calls to C.
- **The days replayed.** If a recent day counts, the replay has every recent day of the history, in order, and takes none for less than it sold. Otherwise it has none. A day that counts is replayed as it was. Up to any date, the others add up to their number times the exact average of the days that count, rounded up, and so never to less than average demand.
- **The replay** uses the advised level, and the item's lead time and pack size. Each evening it orders the fewest whole packs that restore the level, counting what's on its way. It reports a shortage just when a day's demand is more than the shelf has, with that date and the difference, so the units sold and short add up to the demand. In all, it orders what it sells and less than a pack more. It's never short if the level covers the demand of every stretch of the lead time and one more day.

The proofs are about runs that finish, and don't rule out a crash. These are checked on every call: that each model's AICc is finite, that each chance is from 0 to 1, that the tail's continued fraction stays finite, and that the search's upper end is high enough.

## What's only tested
- **The C code, the tails and the choice of model,** against known values, plain sums and simulated shops, and on each side of each threshold.
- **That the chances never rise with more stock,** for up to about a thousand units over a delivery. Rounding can put a larger level slightly off. Near a million, one was found to be a unit too high. Near a billion, one was 14 units too high, and others were too low, with a chance that passed the risk by up to a hundred-thousandth of it.
- **Reading the files and printing the report,** with its warnings, its counts of days out and of stretches, the replay's default length and the exit codes.
- **The whole report,** cell by cell, against a plain version in Python. Its shops have sold-out days, gaps, and short and long histories.

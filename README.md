# Reorder Point Adviser

Chooses a demand model for each stocked item, sets its reorder level, says what to buy, and replays recent sales to show how that level would have fared. The models' tails use the GNU C library's `erfc` and `lgamma`.

## Running it
Building needs a C compiler. Keep the folder main.foreign beside the program.

    stet build
    tmp/main example/items.csv example/sales.csv

```text
Advice from sales up to 2026-12-31
Item           Model       Days used  Days out  Per day  Level  On hand  On order  Reorder
Milk           bell curve         84         0    40.63    132       45        48  now: buy 4 packs (48 units)
Olive oil      Poisson            77         7     1.58     19       11        12  in about 3 days
Party candles  bursty             84         0     0.36      7        8         0  in about 3 days

Replay from 2026-11-06
Item           Days  Orders  Sold  Days short  Units short
Milk             56      56  2285           0            0
Olive oil        49      14    81           1            1
Party candles    56       2    20           1            3

Shortages in the replay
Item           Date        Units short
Olive oil      2026-12-06            1
Party candles  2026-11-20            3
```

Reorder when the stock on hand plus the stock on order is **below** the level.

The items file is a CSV file with a row for each item:

| Column | What it holds |
|-|-|
| `item` | Its name or code, spelled just as in the sales file |
| `lead_days` | The days of sales between an evening's order and its reaching the shelf, 0 to 999 |
| `pack_size` | The units in a pack, 1 to a million |
| `risk_percent` | The acceptable chance of running out before a delivery, 0.0001 to 99.9999. Write 5 for 5% |
| `on_hand`, `on_order` | The units on the shelf, and on their way, after the last day of sales, 0 to a trillion |

The sales file has a row for each item and day, in any order:

| Column | What it holds |
|-|-|
| `item`, `date` | The item, and a date such as 2026-12-31 |
| `sold` | The units sold, 0 to a million |
| `available` | `yes`, or `no` if the item was out for any part of the day |

| Option | What it does |
|-|-|
| `--history-weeks N` | Learns from the last N weeks, 52 by default |
| `--replay-weeks N` | Replays the last N of those, 8 by default |
| `--gaps zero` | Takes a day with no row to have had no sales. After a `no` row, the item stays unavailable until its next row |
| `--gaps unavailable` | Takes a day with no row to be one when the item was unavailable |

Without `--gaps`, a missing day is an error. The exit code is 1 for a mistake in a file, 2 for a wrong option or an unreadable file, and 3 if output was lost.

## How it decides
The candidates are a **bell curve** for steady sellers, **Poisson** for customers who come independently, and a negative binomial, shown as **bursty**. Each is given the sales' mean and, apart from Poisson, their variance, and the one with the best AICc is chosen. The level is the least stock that covers the lead time and one more day at the accepted risk.

The models take days to be independent and alike. They know nothing of weekends, seasons or trends, and don't allow for error in their own estimates.

## What's proved
- An item that gets advice is ordered just when its stock on hand and on order is below its level, and then in the fewest whole packs that reach it. Once that order is on its way, the same level buys nothing more.
- Of an item's days, those that are picked to count as demand include every available one, and no unavailable one with zero sales. Filling in gaps, and passing just those days to the model and the replay, are only tested.
- The search for a level finds one that meets the risk, where one unit less doesn't, and a lower risk never makes it find a lower level. That holds for any tail that always gives the same answer to the same question, whatever its rounding errors. That the search's upper end is high enough is checked on every call. That it's given the right tail, from a model that doesn't depend on the risk, is only tested.
- In a replay, the units sold and the units short add up to the demand, every order is whole packs, and the total sold is no more than the starting stock and the deliveries. Which days are short is only tested, against a plain model.

Nothing is proved about the C code, the tails or the choice of model. They're tested against known values, plain sums, simulated shops and a separate version in Python. Reading the files and printing the report are only tested.

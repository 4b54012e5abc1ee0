# Reorder Point Adviser

Chooses a demand model for each stocked item, sets its reorder level, says what to buy, and replays recent sales to show how that level would have fared. The models' tails use the GNU C library's `erfc` and `lgamma`.

## Running it
Building needs a C compiler. Keep the folder main.foreign beside the program.

    stet build
    tmp/main example/items.csv example/sales.csv

```text
Advice from sales up to 2026-12-31
Item           Model       Days used  Days out  Per day  Level  On hand  On order  Reorder
Milk           bell curve         84         0    40.63    132       45        48  now: buy 4 packs (48 units)
Olive oil      Poisson            77         7     1.58     19       11        12  in about 3 days
Party candles  bursty             84         0     0.36      9        8         0  now: buy 1 pack (10 units)

Replay from 2026-11-06
Item           Days  Orders  Sold  Days short  Units short
Milk             56      56  2285           0            0
Olive oil        56      16    93           1            1
Party candles    56       3    22           1            1

Shortages in the replay
Item           Date        Units short
Olive oil      2026-12-06            1
Party candles  2026-11-20            1

Warnings
Olive oil      the replay takes average sales for 7 days out
Party candles  its level was raised from 7, which past sales outran in 12 of 79 stretches
```

Reorder when the stock on hand plus the stock on order is **below** the level.

The items file is a CSV file with a row for each item:

| Column | What it holds |
|-|-|
| `item` | Its name or code, spelled just as in the sales file |
| `lead_days` | The days of sales between an evening's order and its reaching the shelf, 0 to 999 |
| `pack_size` | The units in a pack, 1 to a million |
| `risk_percent` | The acceptable chance of running out before a delivery, 0.0001 to 99.9999. Write 5 for 5% |
| `on_hand`, `on_order` | The units on the shelf, and on their way, after the last day of sales, 0 to a trillion |

The sales file has a row for each item and day, in any order:

| Column | What it holds |
|-|-|
| `item`, `date` | The item, and a date such as 2026-12-31 |
| `sold` | The units sold, 0 to a million |
| `available` | `yes`, or `no` if the item was out for any part of the day |

| Option | What it does |
|-|-|
| `--suppliers FILE` | Orders from each supplier only on its own days, as below. Without it, any evening will do |
| `--history-weeks N` | Learns from the last N weeks, 52 by default |
| `--replay-weeks N` | Replays the last N of those. By default it's 8, or all of them if there are fewer |
| `--closed DAYS` | Names the weekdays when the shop is closed, which then need no rows, as below |
| `--gaps zero` | Takes an open day with no row to have had no sales. After a `no` row, the item stays unavailable until its next row, so add a `yes` row for the day when it's back |
| `--gaps unavailable` | Takes an open day with no row to be one when the item was unavailable |

`--gaps zero` can set a level far too high, since the file can't say when an item came back. One that sells out of 12 once a month, with no rows between, is taken to be out on all the other days, and so to sell 12 a day. A warning says how many days with no row were taken as out.

An option that's given twice is refused, even with the same value. Without `--gaps`, a missing day is an error, unless the shop is closed on that weekday. The exit code is 1 for a mistake in a file, 2 for a wrong option or an unreadable file, and 3 if output was lost.

## Closed days
    tmp/main items.csv sales.csv --closed "Sun Mon"

The days are one or more of `Mon Tue Wed Thu Fri Sat Sun`, in any order or case, with spaces between and none twice.

On those weekdays, a day with no row is an ordinary day with no sales, with or without `--gaps`. It's among the "Days used", lowers "Per day", can be part of a stretch, and is replayed as 0. A row on a closed weekday is used as it's written. Closed days still count in lead times, waits and `in about N days`, and orders and deliveries can fall on them.

**An item that's out stays out while the shop is closed.** After a `no` row, or an open day that `--gaps unavailable` takes as out, closed days with no row are days out too, with a warning. Otherwise an item that had been out for weeks would look like one that nobody wants. If it was back by then, add a row with `0` and `yes` for the closed day.

Closed days with no row aren't enough for advice. If they're the only days that count, the item gets `no advice`, just like one with no day that counts.

## Suppliers
    tmp/main example/items.csv example/sales.csv --suppliers example/suppliers.csv

```text
Advice from sales up to 2026-12-31
Item           Model       Days used  Days out  Per day  Level  On hand  On order  Reorder
Milk           bell curve         84         0    40.63    258       45        48  now: buy 14 packs (168 units)
Olive oil      Poisson            77         7     1.58     30       11        12  due on Tue
Party candles  bursty             84         0     0.36     12        8         0  due on Tue

Orders tonight
Supplier  Item  Packs  Units
Dairy     Milk     14    168

Suppliers
Supplier  Next order  Packs tonight  Minimum  Under by  Replay orders  Under minimum
Dairy     tonight                14       15         1             16             15
Grocer    Tue                     0        3         0              8              6

Replay from 2026-11-06
Item           Days  Orders  Sold  Days short  Units short
Milk             56      16  2285           0            0
Olive oil        56       8    94           0            0
Party candles    56       3    23           0            0

The replay found no shortages.

Warnings
Olive oil  the replay takes average sales for 7 days out
```

The suppliers file has a row for each supplier, such as `Dairy,Mon Thu,15`:

| Column | What it holds |
|-|-|
| `supplier` | Its name |
| `order_days` | The evenings when it takes orders: one or more of `Mon Tue Wed Thu Fri Sat Sun`, in any order or case, with spaces between and none twice |
| `minimum_packs` | Its smallest order over all items, 0 to a million |

The items file then needs a `supplier` column, where each item names a listed supplier, spelled the same. Without `--suppliers`, that column is ignored.

A supplier's **wait** is the most days from one of its order evenings to the next: 7 for `Mon`, 4 for `Mon Thu`, and 1 for all seven, or without `--suppliers`. An item's level covers its lead time and that wait.

**Tonight** is the last date in the sales file. An item that's below its level is bought `now` if tonight is an order evening. Otherwise it's `due` on the next one, with no amount, so ask again then. But if every day after tonight through that evening is a `--closed` weekday, there will be no more sales to ask with, so it gets its amount now, as in `due on Sun: buy 29 packs (348 units)`. That isn't among "Orders tonight", or in the Suppliers table. An item that's due gets a warning if its stock on hand and on order is less than its average sales until that evening and over the lead time. `in about N days` counts to an order evening too. The replay orders only on those evenings, but a delivery can come on any day.

| In the Suppliers table | What it shows |
|-|-|
| Under by | The packs that tonight's order lacks to reach the minimum, or 0 if there's no order |
| Replay orders | The dates on which the replay ordered any of the supplier's items |
| Under minimum | How many of those had fewer packs in all than the minimum |

**A minimum never adds, drops or delays a pack,** tonight or in the replay. It's only reported, and the replay takes an order that's under it to be delivered like any other.

## How it decides
The candidates are a **bell curve** for steady sellers, **Poisson** for customers who come independently, and a negative binomial, shown as **bursty**. Each is given the sales' mean and, apart from Poisson, their variance, and the one with the best AICc is chosen. The model's level is the least stock that covers the lead time and the wait at the accepted risk.

The models take days to be independent and alike. They know nothing of weekends, seasons or trends, and don't allow for error in their own estimates. So a model's level can be far too low, as for an item that sells 1 a day and 12 every 30th day, or 2 a day and once 5,000.

That level is therefore checked against the item's own **stretches** of the lead time and the wait. If the share of them that sold more than it is over 5 percentage points above the risk, it's **raised** to the lowest level for which that's no longer so. The advice, the replay and the other warnings all use the raised level, and a warning gives the model's, with the stretches that outran it. The rule has limits:

- **It needs 28 stretches.** With fewer, as with a short history, a long lead time or frequent days out, the model's level stands, however often it was outrun.
- **It keeps the margin of 5 points.** At a risk of 1, up to 6% of the stretches may have outrun the level, with no warning.
- **It doesn't stop one huge sale from setting a level too high.** It never lowers a level, and if enough of the stretches include that sale, it raises the level to cover it.

A day **counts** as demand if the item was available, or if it sold out at more than the average available day. Only those days feed the model.

The replay covers every date from its start, or the item's first row if that's later, and deliveries advance on all of them. A day that counts is replayed at what it sold. The others are replayed at the exact "Per day", in whole units, with a warning: the first k of them add up to k times that average, rounded up. At 0.4 a day, they are 1, 0, 1, 0, 0. An item with no recent day that counts isn't replayed.

The replay tries the printed level on weeks that it was set from. That flatters it, most of all on a short history, so expect more shortages in the weeks to come.

## What's proved
The proofs start from the files as they were read, and end at each item's advice and each supplier's purchases. Reading, fitting the model and printing are only tested. Nothing proves that a model suits an item's real sales.

- **Orders.** An item that gets advice is ordered just when its stock on hand and on order is below its level and tonight is one of its order evenings. It gets the fewest whole packs that reach the level. Once that order is on its way, the same level buys nothing more.
- **Later orders.** An item that's below its level on another evening is due on the next order evening. It gets an amount just when the shop is closed from tomorrow through that evening, and that too is the fewest whole packs that reach the level. It "may run out" just when its stock is less than its average sales until then and over the lead time. "In about N days" is the first order evening by which average sales have taken the stock below the level.
- **The wait** is the most days from one order evening to the next. With all seven days it's 1, and no order waits for a later evening.
- **Tonight's purchases** from a supplier are just what the advice says to buy now of its items, once each and in their order, whatever its minimum.
- **The history** has each date of the chosen weeks once, from the item's first row on. A day with a row is as it was written, even on a closed weekday.
- **Gaps.** A history is refused just when one of its open days has no row and there's no `--gaps`. An item with no rows at all isn't refused, but gets no advice. With `--gaps`, a missing open day is taken as out, unless it's `--gaps zero` and the row before it says `yes`.
- **Closed days.** A closed day with no row is an available day with no sales, unless the item was out the day before. Then it's a day out too, so it doesn't count, and **it's replayed at average sales though the shop was closed.**
- **Days that count.** These are the available days, and the unavailable ones that sold more than the average available day, so never an unavailable day with no sales. The model is given just those days, once each. An item gets advice just when one of them has a row, or is on a weekday when the shop is open.
- **The model's level.** By the chances that the model gives for the lead time and the wait, its level meets the item's own risk, and one unit less doesn't. If those chances never rise with more stock, no lower level meets it either.
- **The advised level** is never below the model's. With 28 stretches or more, the share that sold more than it is never over 5 points above the risk, and it's the lowest such level from the model's on. With fewer, it's the model's.
- **Less risk never lowers the advised level,** raised or not, whatever the rounding errors in the chances. The proof supposes that the same sales give the same model and chances each time. That part is only tested, since it calls C.
- **The days replayed.** For an item with advice, if any day in the replay's weeks counts, every day of the history in those weeks is replayed, in order, and none at less than it sold. Otherwise the item isn't replayed. A day that counts is replayed as it was. Up to any date, the others add up to their number times the exact average of the days that count, rounded up.
- **The replay's orders.** It starts with the advised level on the shelf, and uses the item's lead time, pack size and order days. On each order evening it orders the fewest whole packs that restore the level, counting what's on its way, and on other evenings it orders nothing. Its orders add up to less than its sales plus one pack, and to at least its sales less the demand after its last order evening.
- **The replay's shortages.** It reports one just when a day's demand is more than the shelf has, with that date and the difference, so the units sold and short add up to the demand. It's never short if the level covers every run of replayed days that's no longer than the lead time and the wait. That includes the days out, at their average sales.

The proofs are about runs that finish, and don't rule out a crash. These are checked on every call: that each model's AICc is finite, that each chance is from 0 to 1, that the tail's continued fraction stays finite, and that the search's upper end is high enough.

## What's only tested
- **The C code, the tails and the choice of model,** with its mean and variance, against known values, plain sums and simulated shops, and on each side of each threshold.
- **That the chances never rise with more stock,** for up to about a thousand units over a delivery. Rounding can put a larger level slightly off. Near a million, one was found to be a unit too high. Near a billion, one was 14 units too high, and others were too low, with a chance that passed the risk by up to a hundred-thousandth of it.
- **Reading the files and printing the report,** with its warnings, the counts of days out and of stretches that it shows, the replay's default length and the exit codes. That includes finding tonight's date, giving each item its supplier's order days, and reading the days in `--closed`.
- **That a buyer who asks after each open day** is told the amount for every order evening, by following the advice for eight days.
- **The numbers in the Suppliers table,** and that a supplier with all seven days leaves the rest of the report as it is without `--suppliers`.
- **The whole report,** cell by cell, against a plain version in Python. Its shops have sold-out days, gaps, closed days, short and long histories, and suppliers with every choice of order days.

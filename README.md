# Reorder Point Adviser

This command tells a shop's buyer when to reorder each item, and how many packs to buy. You give it your past sales, how long each delivery takes, and how much risk of running out you accept.

For each item it sets a **reorder level**: when the stock on the shelf plus the stock on its way is below that number, it's time to order. It then **replays** your recent sales against that level, to show how often you would have run out.

## A first run
The tool reads two CSV files. The first, example/items.csv, lists what you stock:

```csv
item,lead_days,pack_size,risk_percent,on_hand,on_order,supplier
Milk,2,12,2,45,48,Dairy
Olive oil,7,6,5,11,12,Grocer
Party candles,5,10,10,8,0,Grocer
```

So milk takes 2 days to arrive and comes in packs of 12, and you accept a 2% chance of running out before a delivery. There are 45 on the shelf, and 48 on their way. The `supplier` column isn't used yet.

The second, example/sales.csv, says what each item sold on each day, and whether it was there to be bought. These are a few of its rows:

```csv
item,date,sold,available
Milk,2026-10-09,36,yes
Milk,2026-10-10,41,yes
Olive oil,2026-11-17,2,yes
Olive oil,2026-11-18,0,no
Party candles,2026-11-20,10,yes
```

Build the tool with `stet build`, which needs a C compiler. If you move the program, keep the folder main.foreign beside it. Then run it:

    tmp/main example/items.csv example/sales.csv

```text
Advice from sales up to 2026-12-31
Item           Model       Days used  Days out  Per day  Level  On hand  On order  Reorder
Milk           bell curve         84         0    40.63    132       45        48  now: buy 4 packs (48 units)
Olive oil      Poisson            77         7     1.58     19       11        12  in about 3 days
Party candles  bursty             84         0     0.36      9        8         0  now: buy 1 pack (10 units)

Replay from 2026-11-06
Item           Days  Orders  Sold  Days short  Units short
Milk             56      56  2285           0            0
Olive oil        56      16    93           1            1
Party candles    56       3    22           1            1

Shortages in the replay
Item           Date        Units short
Olive oil      2026-12-06            1
Party candles  2026-11-20            1

Warnings
Olive oil      the replay takes average sales for 7 days out
Party candles  its level was raised from 7, which past sales outran in 12 of 79 stretches
```

**The advice** is for tonight, which means the last date in the sales file. Milk's level is 132, and it has only 93 on hand and on order, so you should buy 4 packs now. Olive oil has 23, and at its average sales it will be below its level of 19 in about 3 days.

| Column | What it shows |
|-|-|
| Model | The pattern that fits the item's sales best: a bell curve for a steady seller, Poisson for customers who come independently, or bursty |
| Days used, Per day | How many days the level rests on, and their average sales |
| Days out | How many days the item was unavailable. These are never taken to mean that nobody wanted it |
| Reorder | When to order. It says `not needed` if the level is zero, and `no advice` if no day shows the item's demand |

**The replay** shows what would have happened in the last eight weeks, had you followed that level each evening. Milk would never have run out, and the other two would each have been one unit short on one day. The next section gives those dates.

**The warnings** say where to be careful. Olive oil was out for a week, so the replay had to guess its demand then. Party candles' own sales often outran the level that its model gave, so that level was raised.

## The files and the options
The items file has a row for each item:

| Column | What it holds |
|-|-|
| `item` | Its name or code, spelled just as in the sales file |
| `lead_days` | Its lead time, which is the days of sales between an evening's order and its reaching the shelf, 0 to 999 |
| `pack_size` | The units in a pack, 1 to a million |
| `risk_percent` | The acceptable chance of running out before a delivery, 0.0001 to 99.9999. Write 5 for 5% |
| `on_hand`, `on_order` | The units on the shelf, and on their way, after the last day of sales, 0 to a trillion |

The sales file has a row for each item and day, in any order:

| Column | What it holds |
|-|-|
| `item`, `date` | The item, and a date such as 2026-12-31 |
| `sold` | The units sold, 0 to a million |
| `available` | `yes`, or `no` if the item was out for any part of the day |

The options can all be left out:

| Option | What it does |
|-|-|
| `--history-weeks N` | Learns from the last N weeks, 1 to 5,200. By default it's 52 |
| `--replay-weeks N` | Replays the last N of those, and can't ask for more. By default it's 8, or all of them if there are fewer |
| `--gaps NAME` | Says what a day with no row means, as below |
| `--closed DAYS` | Names the weekdays when the shop is closed, which then need no rows, as below |
| `--suppliers FILE` | Orders from each supplier only on its own days, as below. Without it, any evening will do |

An option that's given twice is refused, even with the same value. The exit code is 1 for a mistake in a file, 2 for a wrong option or an unreadable file, and 3 if output was lost.

## Missing days
An item's history starts no earlier than its first row, so give it a row for the day when it was first stocked. After that, `--gaps` says what it means if a day in the history has no row, though the shop was open:

- **`--gaps refuse`** is the default. The run stops, with a message that names the item and the day.
- **`--gaps unavailable`** takes the item to have been out on that day.
- **`--gaps zero`** takes it to have had no sales. After a `no` row, the item stays unavailable until its next row, so add a `yes` row for the day when it's back.

`--gaps zero` can set a level far too high, since the file can't say when an item came back. One that sells out of 12 once a month, with no rows between, is taken to be out on all the other days, and so to sell 12 a day. A warning says how many days with no row were taken as out.

## Closed days
The bakery in example/bakery is closed on Sundays and Mondays, and its sales file has no rows for them:

    tmp/main example/bakery/items.csv example/bakery/sales.csv --closed "Sun Mon"

```text
Advice from sales up to 2026-12-31
Item    Model   Days used  Days out  Per day  Level  On hand  On order  Reorder
Butter  bursty         28         0     4.71     25       14         0  now: buy 2 packs (20 units)

Replay from 2026-11-06
Item    Days  Orders  Sold  Days short  Units short
Butter    28      14   132           0            0

The replay found no shortages.
```

The days are one or more of `Mon Tue Wed Thu Fri Sat Sun`, in any order or case, with spaces between and none twice.

On those weekdays, a day with no row is an ordinary day with no sales, with or without `--gaps`. It's among the "Days used", lowers "Per day", and is replayed as 0. A row on a closed weekday is used as it's written. Closed days still count in lead times, in suppliers' waits and in `in about N days`, and orders and deliveries can fall on them.

**An item that's out stays out while the shop is closed.** After a `no` row, or an open day that `--gaps unavailable` takes as out, closed days with no row are days out too, with a warning. Otherwise an item that had been out for weeks would look like one that nobody wants. If it was back by then, add a row with `0` and `yes` for the closed day.

Closed days with no row aren't enough for advice. If they're the only days that count, the item gets `no advice`, just like one with no day that counts.

## Suppliers
Some suppliers only take orders on certain evenings. List them in a third file, such as example/suppliers.csv:

```csv
supplier,order_days,minimum_packs
Dairy,Mon Thu,15
Grocer,Tue,3
```

| Column | What it holds |
|-|-|
| `supplier` | Its name |
| `order_days` | The evenings when it takes orders, written just as for `--closed` |
| `minimum_packs` | Its smallest order over all items, 0 to a million |

The items file then needs a `supplier` column, where each item names a listed supplier, spelled the same. Without `--suppliers`, that column is ignored.

    tmp/main example/items.csv example/sales.csv --suppliers example/suppliers.csv

```text
Advice from sales up to 2026-12-31
Item           Model       Days used  Days out  Per day  Level  On hand  On order  Reorder
Milk           bell curve         84         0    40.63    258       45        48  now: buy 14 packs (168 units)
Olive oil      Poisson            77         7     1.58     30       11        12  due on Tue
Party candles  bursty             84         0     0.36     12        8         0  due on Tue

Orders tonight
Supplier  Item  Packs  Units
Dairy     Milk     14    168

Suppliers
Supplier  Next order  Packs tonight  Minimum  Under by  Replay orders  Under minimum
Dairy     tonight                14       15         1             16             15
Grocer    Tue                     0        3         0              8              6

Replay from 2026-11-06
Item           Days  Orders  Sold  Days short  Units short
Milk             56      16  2285           0            0
Olive oil        56       8    94           0            0
Party candles    56       3    23           0            0

The replay found no shortages.

Warnings
Olive oil  the replay takes average sales for 7 days out
```

A supplier's **wait** is the most days from one of its order evenings to the next: 7 for `Mon`, 4 for `Mon Thu`, and 1 for all seven, or without `--suppliers`. An item's level covers its lead time and that wait. That's why these levels are higher than in the first run.

An item that's below its level is bought `now` if tonight is an order evening. Otherwise it's `due` on the next one, with no amount, so ask again then. It gets a warning if its stock on hand and on order is less than its average sales until that evening and over the lead time.

If every day after tonight through that evening is a `--closed` weekday, there will be no more sales to ask with. The item then gets its amount now, as in `due on Sun: buy 29 packs (348 units)`. That isn't among "Orders tonight", or in the Suppliers table.

`in about N days` counts from tonight to the first order evening when average sales will have taken the stock below the level. The replay orders only on order evenings too, but a delivery can come on any day.

| In the Suppliers table | What it shows |
|-|-|
| Under by | The packs that tonight's order lacks to reach the minimum, or 0 if there's no order |
| Replay orders | The dates on which the replay ordered any of the supplier's items |
| Under minimum | How many of those had fewer packs in all than the minimum |

**A minimum never adds, drops or delays a pack,** tonight or in the replay. It's only reported, and the replay takes an order that's under it to be delivered like any other.

## How it decides
### The days that count
A day **counts** as demand if the item was available, or if it sold out at more than the average available day, as when a burst empties the shelf. Only those days feed the model.

### The model's level
A **model** gives the chance of each number of units being wanted. The candidates are a bell curve, Poisson, and a negative binomial, which is shown as bursty. Each is given the sales' mean and, apart from Poisson, their variance. The one with the best AICc is chosen, which is a score that weighs how well a model fits against how simple it is. The chances are worked out with the GNU C library's `erfc` and `lgamma`.

The **model's level** is the least stock that covers the lead time and the wait at the accepted risk.

### Raising the level
The models take days to be independent and alike. They know nothing of weekends, seasons or trends, and don't allow for error in their own estimates. So a model's level can be far too low, as for an item that sells 1 a day and 12 every 30th day, or 2 a day and once 5,000.

That level is therefore checked against the item's own **stretches**. A stretch is any consecutive dates that all count, as many as the lead time and the wait. It may start on any weekday and include closed days, and stretches overlap. If the share of them that sold more than the level is over 5 percentage points above the risk, it's **raised** to the lowest level for which that's no longer so. The advice, the replay and the other warnings all use the raised level, and a warning gives the model's, with the stretches that outran it. The rule has limits:

- **It needs 28 stretches.** With fewer, as with a short history, a long lead time or frequent days out, the model's level stands, however often it was outrun.
- **It keeps the margin of 5 points.** At a risk of 1, up to 6% of the stretches may have outrun the level, with no warning.
- **It doesn't stop one huge sale from setting a level too high.** It never lowers a level, and if enough of the stretches include that sale, it raises the level to cover it.

### The replay
The replay starts with just the level on the shelf and nothing on order, and a sale that's missed is lost. It covers every date from its start, or the item's first row if that's later, and deliveries advance on all of them. A day that counts is replayed at what it sold. The others are replayed at the exact "Per day", in whole units, with a warning: the first k of them add up to k times that average, rounded up. At 0.4 a day, they are 1, 0, 1, 0, 0. An item with no recent day that counts isn't replayed.

The replay tries the printed level on weeks that it was set from. That flatters it, most of all on a short history, so expect more shortages in the weeks to come.

## What's proved
The proofs start from the files as they were read, and end at each item's advice and each supplier's purchases. Reading, fitting the model and printing are only tested. The proved rules hold for every input:

- **Orders** come just when the rules above say, and an item that's due is found to be running out just when they say so. Each amount is the fewest whole packs that reach the level, counting what's on its way, so nothing is bought twice. Tonight's purchases from a supplier are just what the advice says to buy now, whatever its minimum.
- **The history** has each date of the chosen weeks once, from the item's first row on, with any row as it was written. Missing and closed days are refused or filled in just as described above.
- **The model is given just the days that count,** so an unavailable day never counts as zero demand. An item gets advice just when one of those days has a row, or is an open day.
- **The model's level** meets the risk over the lead time and the supplier's longest wait, by the model's chances, and one unit less doesn't. It's raised just when and as far as the stretches call for.
- **Less risk never lowers a level,** raised or not, whatever the rounding errors in the chances.
- **The replay** skips no date, takes no day for less than it sold, and gives the days that don't count average demand. It uses the item's own terms and advised level, orders the fewest whole packs that restore that level on each order evening and nothing on others, and reports just the shortages that follow. It's never short if the level covers every run of replayed days, including days out, that's no longer than the lead time and the wait.

The proofs suppose two things, which are only tested because they depend on C:

- The same sales give the same model and chances each time. "Less risk never lowers a level" rests on that.
- The chances never rise with more stock. Only then is it proved that no lower level at all meets the risk.

They also have these limits:

- Nothing proves that a model suits an item's real sales.
- A closed day with no row is a day out if the item was out the day before, so **it's replayed at average sales though the shop was closed.**
- An item with no rows at all isn't refused for its missing days, but gets no advice. One with no recent day that counts isn't replayed, so it shows no shortage.
- They're about runs that finish, and don't rule out a crash. These are checked on every call: that each model's AICc is finite, that each chance is from 0 to 1, that the tail's continued fraction stays finite, and that the search's upper end is high enough.

## What's only tested
- **The C code, the tails and the choice of model,** with its mean and variance, against known values, plain sums and simulated shops, and on each side of each threshold.
- **That the chances never rise with more stock,** for up to about a thousand units over a delivery. Rounding can put a larger level slightly off. Near a million, one was found to be a unit too high. Near a billion, one was 14 units too high, and others were too low, with a chance that passed the risk by up to a hundred-thousandth of it.
- **Reading the files and printing the report,** with its warnings, the counts of days out and of stretches that it shows, the replay's default length and the exit codes. That includes finding tonight's date, giving each item its supplier's order days, and reading the days in `--closed`.
- **That a buyer who asks after each open day** is told the amount for every order evening, by following the advice for eight days.
- **The numbers in the Suppliers table,** and that a supplier with all seven days leaves the rest of the report as it is without `--suppliers`.
- **The whole report,** cell by cell, against a plain version in Python. Its shops have sold-out days, gaps, closed days, short and long histories, and suppliers with every choice of order days.

`stet prove` checks the proofs, and `stet test --scripts` runs the tests. Those of one module are beside it in src/, those of the whole tool are in src/end_to_end/ by subject, and the scripts in test/ run the built program.

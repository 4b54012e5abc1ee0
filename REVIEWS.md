# Reviews

## 2027-01-06, after `--closed`
**No bug found.** Each answer below is what README.md and NOTES.md say, but some could hurt.

### What was tried
- **Levels.** 1,500 made-up histories, each at seven risks from 0.0001 to 99.9999, with up to a million a day and 999 lead days. None crashed, and less risk never lowered a level. 5,810 of the levels were checked against 40-digit arithmetic, and all were exact. That check left out Poisson and bursty histories with a level over 30,000.
- **Files.** Byte-order marks, line endings, other encodings, repeated headings, odd names, numbers and dates, the same sales twice, files cut short, links and pipes. Each was read as written, or refused with a message.
- **Closed days,** with sell-outs, long outages, `--gaps unavailable`, a history that starts on one, and wrong or repeated options.
- **Size.** 10,000 items over a year took 8 s and 550 MB, 50,000 over a week 10 s, and 20 at the limits over 5,200 weeks 7 s.

### For the owner to decide
Worst first. Unless it says otherwise, an item has 2 lead days and a risk of 5, and the sales end on 2026-12-31.

1. **After a sell-out, the replay sells on closed days, and the level can be far too high.** The ticket has every closed day with no row replayed as 0. The program departs from that to keep SPEC.md's rule on unavailable days. That's the open question in NOTES.md, but it can cost more than the one Sunday named there.
   - A stall has `40,no` each Friday and Saturday for the 12 weeks to 2026-12-26, with 6 lead days and `--closed "Sun Mon Tue Wed Thu"`. It sells 80 a week, and is told to buy 281 to cover a week. The replay sells 2,240, where the till sold 640. With `40,yes`, they're 178 and 640.
   - Milk has `10,yes` on 2026-12-18, `60,no` on the 19th and `10,yes` on the 21st, with 1 lead day, packs of 1 and `--closed Sun`. The replay is 17 units short on Sunday the 20th, when the shop was shut.

   Both get the "taken as out" warning. Should a closed day ever have demand?
2. **An item that was out on every open day can still be "not needed".** Tea has `40,yes` up to Saturday 2026-11-28, and `0,no` from Monday the 30th to 2026-12-26, with no Sunday rows. With `--closed Sun --history-weeks 4`, the one day used is Sunday the 29th, so its level is 0 with an empty shelf. It's warned that the level "rests on only 1 day". With `--gaps unavailable` in place of `--closed`, it gets "no advice". Should closed days alone be enough for advice?
3. **Under `--gaps zero`, a mistyped year or lost rows lower a level, and nothing says how many days were filled in.** Tea with 56 days of `40,yes` has a level of 121. One more row, dated 2016-11-05, makes it 69. If the 56 days end on 2025-12-31, and an unlisted item has a row for 2026-12-31, tea is "not needed", with no warning in the report.
4. **`--gaps zero` can also raise a level, as README.md says.** `12,no` every 30th day, with no rows between, gives 12 a day and a level of 37. This one has a warning.
5. **The real risk can be several times the accepted one, with no warning.** An item sells 12 and then 1 a day for 59 days, six times over. At a risk of 1 its level is 9, which 16 of its 358 stretches outran. That's 4.5%, within the warning's margin of 5 points.
6. **A level can be too high, too.** A year of 10 a day with one day of 5,000 gives 222, with no warning, where three usual days sell 30. And closed days are taken for random variation: exactly 40 on each open day, with `--closed "Sun Mon"` and a risk of 1, is "bursty" with a level of 174, though no three days sold over 120.
7. **`--closed Sun --closed Mon` silently drops Sunday.** With `--gaps unavailable`, both days are then out every week, and are replayed at average sales. Should a repeat be refused?
8. **An items file that's cut short inside its last number is accepted.** An `on_order` of 120, cut to 12, turned "in about 1 day" into "buy 18 packs". Only the missing last newline shows it, and good files often lack that too.

## 2027-01-07, where the last review didn't look
**No bug found.** The cases below follow the tickets, README.md and NOTES.md, but could hurt. The eight above are still open.

### What was tried
- **Suppliers,** with closed days, items that get no advice, large orders, and a buyer who follows the advice every night for eight weeks.
- **Cells and names.** Stray and unclosed quotes, shifted cells, look-alike headings, `1,000`, `1.000`, `5%`, other date formats, and names with control codes or wide letters. Each was read as CSV has it, or refused with its line.
- **The levels that the last review left out.** 343 Poisson and bursty levels from 30,000 to 19 million, with waits of 1, 4 and 7, were checked against 40-digit integrals. All were exact but two, near 250,000 at a risk of 50, which were one unit too high. README.md allows for that.
- **Short histories.** All 6,434 mixes of one to seven days that each sell 0, 1, 2, 3, 4, 6, 8 or 12, at four lead times. None crashed.
- **The C library's process.** The report was the same through a link, with no environment, in 16 runs at once, and after a 35 s pause. With main.foreign missing, or that process killed, there's a message and no report, and the exit code is 2 or 101.
- **Time.** A year of 2,000 items that each sell 200 to 1,000 a day took 8 s, or 20 s on one core. 10,000 items with four weeks of sales took 2 s, or 14 s with `--history-weeks 5200`.

### For the owner to decide
Worst first. Unless it says otherwise, the risk is 5 and the sales end on 2026-12-31.

9. **An order evening on a closed day never comes, though the level and the replay count on it.** Tonight is the last date in the sales file, and the till writes no row on a closed day. So on Sunday it's still Saturday, and on Monday it's too late. Milk sells 40 on each open day, with 1 lead day, packs of 12 and `--closed Sun`.
   - If its supplier takes orders on `Sun`, an empty shelf is "due on Sun" every night of the week, Sunday included. It's never given an amount.
   - With `Wed Sun`, the level of 223 is for a wait of 4, but the real wait is 7. A buyer who asked every night from 2026-11-06 was told to order 8 times, and was 197 units short. The last night's report shows 16 orders, no shortages and no warning.

   Adding a `0,yes` row each Sunday cures both, but README.md doesn't say so, and says that orders can fall on closed days. Should tonight move on over closed days, or should such a supplier get a warning?
10. **One huge sale can make a daily seller "not needed".** Case 6 has an outlier raising a level, but a larger one lowers it. Tea sells 2 a day for 364 days, with 1 lead day and a risk of 10, and its level is 5. Make one of those days 5,000, as a bulk order or a slip at the till would, and the level is 0, beside a "Per day" of 15.73. With no lead days and a risk of 5, a day of 3,000 does it. The warning says "it sells, but so little that the accepted risk allows holding none", and then that sales outran the level in every stretch. Should a level that's always outrun be given at all?
11. **One row dated a day ahead cancels tonight's orders, under `--gaps zero`.** Milk sells 40 a day and has no stock, with 1 lead day, packs of 12 and a `Thu` supplier, so it's "buy 27 packs". Add a row for an unlisted voucher on Friday 2027-01-01, and it's "Nothing to order tonight" and "due on Thu", a week away. It's warned that it may run out. That any row sets the last date was settled before that date chose the suppliers. Should it still?
12. **With a lead time longer than the replay, "no shortages" says little.** The replay starts with the whole level on the shelf, and ends before any order arrives. A rug sells 4 a day for 56 days and then 6 for 56, with 90 lead days and a risk of 50. Its level is 455, where 91 days now sell 546. There's no shortage and no warning, since it has too few stretches. The same line, "The replay found no shortages", is printed when no item was replayed at all.
13. **An empty shelf gets no warning if enough is on order.** Milk sells 40 a day, with 14 lead days, none on hand and 720 on order. It's "in about 3 days", with no shortages and no warning, though it may be out for two weeks. NOTES.md says that only a `due` item is warned.

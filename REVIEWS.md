# Reviews

## 2027-01-06, after `--closed`
**No bug found.** Each answer below is what README.md and NOTES.md say, but some could hurt.

### What was tried
- **Levels.** 1,500 made-up histories, each at seven risks from 0.0001 to 99.9999, with up to a million a day and 999 lead days. None crashed, and less risk never lowered a level. 5,810 of the levels were checked against 40-digit arithmetic, and all were exact. That check left out Poisson and bursty histories with a level over 30,000.
- **Files.** Byte-order marks, line endings, other encodings, repeated headings, odd names, numbers and dates, the same sales twice, files cut short, links and pipes. Each was read as written, or refused with a message.
- **Closed days,** with sell-outs, long outages, `--gaps unavailable`, a history that starts on one, and wrong or repeated options.
- **Size.** 10,000 items over a year took 8 s and 550 MB, 50,000 over a week 10 s, and 20 at the limits over 5,200 weeks 7 s.

### For the owner to decide
Worst first. Unless it says otherwise, an item has 2 lead days and a risk of 5, and the sales end on 2026-12-31.

1. **After a sell-out, the replay sells on closed days, and the level can be far too high.** The ticket has every closed day with no row replayed as 0. The program departs from that to keep SPEC.md's rule on unavailable days. That's the open question in NOTES.md, but it can cost more than the one Sunday named there.
   - A stall has `40,no` each Friday and Saturday for the 12 weeks to 2026-12-26, with 6 lead days and `--closed "Sun Mon Tue Wed Thu"`. It sells 80 a week, and is told to buy 281 to cover a week. The replay sells 2,240, where the till sold 640. With `40,yes`, they're 178 and 640.
   - Milk has `10,yes` on 2026-12-18, `60,no` on the 19th and `10,yes` on the 21st, with 1 lead day, packs of 1 and `--closed Sun`. The replay is 17 units short on Sunday the 20th, when the shop was shut.

   Both get the "taken as out" warning. Should a closed day ever have demand?
2. **An item that was out on every open day can still be "not needed".** Tea has `40,yes` up to Saturday 2026-11-28, and `0,no` from Monday the 30th to 2026-12-26, with no Sunday rows. With `--closed Sun --history-weeks 4`, the one day used is Sunday the 29th, so its level is 0 with an empty shelf. It's warned that the level "rests on only 1 day". With `--gaps unavailable` in place of `--closed`, it gets "no advice". Should closed days alone be enough for advice?
3. **Under `--gaps zero`, a mistyped year or lost rows lower a level, and nothing says how many days were filled in.** Tea with 56 days of `40,yes` has a level of 121. One more row, dated 2016-11-05, makes it 69. If the 56 days end on 2025-12-31, and an unlisted item has a row for 2026-12-31, tea is "not needed", with no warning in the report.
4. **`--gaps zero` can also raise a level, as README.md says.** `12,no` every 30th day, with no rows between, gives 12 a day and a level of 37. This one has a warning.
5. **The real risk can be several times the accepted one, with no warning.** An item sells 12 and then 1 a day for 59 days, six times over. At a risk of 1 its level is 9, which 16 of its 358 stretches outran. That's 4.5%, within the warning's margin of 5 points.
6. **A level can be too high, too.** A year of 10 a day with one day of 5,000 gives 222, with no warning, where three usual days sell 30. And closed days are taken for random variation: exactly 40 on each open day, with `--closed "Sun Mon"` and a risk of 1, is "bursty" with a level of 174, though no three days sold over 120.
7. **`--closed Sun --closed Mon` silently drops Sunday.** With `--gaps unavailable`, both days are then out every week, and are replayed at average sales. Should a repeat be refused?
8. **An items file that's cut short inside its last number is accepted.** An `on_order` of 120, cut to 12, turned "in about 1 day" into "buy 18 packs". Only the missing last newline shows it, and good files often lack that too.

// Open days that have no row: how they're refused, and what --gaps makes of them.
import server/scenarios { CommandResult }
import ../schedule { Weekday, Weekdays }
import ./shop { Shop, december, no_rows, out_for, refusal, selling, sold_out, success, tea_and_jam }

fn missing_day(item: Str, date: Str) -> CommandResult {
  refusal(
    1,
    "sales: {item} has no row for {date}. Name closed weekdays with --closed, "
      + "or say what a missing day means with --gaps zero or --gaps unavailable",
  )
}

test "a missing day is refused until the buyer says what it means" with scenarios {
  shop = tea_and_jam([:yes(1), :no_row, :yes(2)])
  expect shop.run() == missing_day("tea", "2026-12-30 (Wed)")
  expect shop.tea_rows("--gaps zero")[0].starts_with("tea Poisson 3 0 1.00 ")
  expect shop.tea_rows("--gaps unavailable")[0].starts_with("tea Poisson 2 1 1.50 ")
}

test "a file with no Sundays is pointed to --closed" with scenarios {
  shop = Shop { items: [("Tea,2,1,5,0,0", selling([2], days: 17))], closed: [:sun] }
  expect shop.run() == missing_day("Tea", "2026-12-20 (Sun)")
}

test "a shop that's refused for its closed days can learn them all from the messages" (
  closed: Weekdays,
) with scenarios {
  // Two weeks from a Monday, with rows before and after them.
  shop = Shop {
    ..tea_and_jam(selling([2], days: 14)),
    tonight: december(27),
    closed: closed.weekdays,
    extra_sales: ["tea,2026-12-13,2,yes", "tea,2026-12-28,2,yes"],
  }

  var named = List<Weekday>(), outcome = shop.run()
  while outcome.exit_code != 0 {
    expect outcome.exit_code == 1 and outcome.stderr.contains("--closed")
    shown = Weekday.all.filter(day => outcome.stderr.contains("({day.title})"))
    expect shown.size == 1 and not named.has(shown[0])
    named.push(shown[0])
    outcome = shop.run("--closed '{Weekdays { weekdays: named }}'")
  }

  expect named == Weekday.all.filter(day => closed.has(day))
}

test "a missing open day is still refused, or taken as --gaps says" with scenarios {
  var tea = selling([2, 1, 3, 4], days: 18)
  tea[9] = :no_row
  shop = Shop { items: [("Tea,3,6,5,5,0", tea)], closed: [:sun] }
  as_out = """
    Advice from sales up to 2026-12-31
    Item  Model    Days used  Days out  Per day  Level  On hand  On order  Reorder
    Tea   Poisson         17         1     2.24     14        5         0  now: buy 2 packs (12 units)

    Replay from 2026-11-06
    Item  Days  Orders  Sold  Days short  Units short
    Tea     18       7    41           0            0

    The replay found no shortages.

    Warnings
    Tea  its level rests on only 17 days; the replay takes average sales for 1 day out

    """
  as_zero = """
    Advice from sales up to 2026-12-31
    Item  Model    Days used  Days out  Per day  Level  On hand  On order  Reorder
    Tea   Poisson         18         0     2.11     13        5         0  now: buy 2 packs (12 units)

    Replay from 2026-11-06
    Item  Days  Orders  Sold  Days short  Units short
    Tea     18       7    38           0            0

    The replay found no shortages.

    Warnings
    Tea  its level rests on only 18 days

    """
  expect shop.run("--closed Sun --gaps unavailable") == success(as_out)
  expect shop.run("--closed Sun --gaps zero") == success(as_zero)
  expect shop.run("--closed Sun") == missing_day("Tea", "2026-12-23 (Wed)")
}

test "days that --gaps zero takes to be out are pointed out" with scenarios {
  candles = sold_out(12) + no_rows(29)
  lanterns = sold_out(12) + selling([0]) + no_rows(28)
  shop = Shop {
    items: [
      ("Candles,4,6,5,0,0", candles + candles + candles + sold_out(12)),
      ("Lanterns,4,6,5,0,0", lanterns + lanterns + lanterns + sold_out(12)),
    ],
  }

  expected = """
    Advice from sales up to 2026-12-31
    Item      Model       Days used  Days out  Per day  Level  On hand  On order  Reorder
    Candles   bell curve          4        91    12.00     61        0         0  now: buy 11 packs (66 units)
    Lanterns  bursty             91         4     0.53     13        0         0  now: buy 3 packs (18 units)

    Replay from 2026-11-06
    Item      Days  Orders  Sold  Days short  Units short
    Candles     56      56   672           0            0
    Lanterns    56       2    24           0            0

    The replay found no shortages.

    Warnings
    Candles   its level rests on only 4 days; demand may be higher, as it sold out on 4 of the days used; the replay takes average sales for 54 days out; taken as out on 87 days with no row, so add a yes row if it was back sooner
    Lanterns  demand may be higher, as it sold out on 4 of the days used

    """
  expect shop.run("--gaps zero") == success(expected)
}

// Tea's `no` row is before the week, and only the last of the gaps after it is in the week.
test "days taken as out are counted within the history, for items with advice" with scenarios {
  tea = out_for(1) + no_rows(5) + selling([2]) + no_rows(5)
  jam = out_for(1) + no_rows(2) + out_for(1)
  expect tea_and_jam(tea, jam)
    .run("--gaps zero --history-weeks 1").stdout
    .ends_with(
      "; taken as out on 1 day with no row, so add a yes row if it was back sooner\n"
        + "jam  no day shows its demand, so there's no advice\n"
    )
}

// Tea has no row on Saturday the 19th, and Jam none on Monday the 21st. Figs is back on the Sunday.
test "only --gaps zero has an open day among those that are taken as out" with scenarios {
  weekdays = selling([2], days: 5)
  shop = Shop {
    items: [
      ("Tea,1,1,5,4,0", weekdays + no_rows(2) + selling([2], days: 6)),
      ("Jam,1,1,5,4,0", weekdays + out_for(1) + no_rows(2) + weekdays),
      ("Figs,1,1,5,4,0", weekdays + out_for(1) + selling([0]) + selling([2], days: 6)),
    ],
    tonight: december(26),
  }

  as_out = """
    Advice from sales up to 2026-12-26
    Item  Model       Days used  Days out  Per day  Level  On hand  On order  Reorder
    Tea   bell curve         11         2     2.00      5        4         0  now: buy 1 pack (1 unit)
    Jam   bell curve         10         3     2.00      5        4         0  now: buy 1 pack (1 unit)
    Figs  bell curve         12         1     1.83      5        4         0  now: buy 1 pack (1 unit)

    Replay from 2026-11-01
    Item  Days  Orders  Sold  Days short  Units short
    Tea     13      13    26           0            0
    Jam     13      13    26           0            0
    Figs    13      12    24           0            0

    The replay found no shortages.

    Warnings
    Tea   its level rests on only 11 days; the replay takes average sales for 2 days out; taken as out on 1 day with no row, so add a yes row if it was back sooner
    Jam   its level rests on only 10 days; the replay takes average sales for 3 days out; taken as out on 1 day with no row, so add a yes row if it was back sooner
    Figs  its level rests on only 12 days; the replay takes average sales for 1 day out

    """
  as_zero = """
    Advice from sales up to 2026-12-26
    Item  Model       Days used  Days out  Per day  Level  On hand  On order  Reorder
    Tea   bell curve         13         0     1.69      5        4         0  now: buy 1 pack (1 unit)
    Jam   bell curve         10         3     2.00      5        4         0  now: buy 1 pack (1 unit)
    Figs  bell curve         12         1     1.83      5        4         0  now: buy 1 pack (1 unit)

    Replay from 2026-11-01
    Item  Days  Orders  Sold  Days short  Units short
    Tea     13      11    22           0            0
    Jam     13      13    26           0            0
    Figs    13      12    24           0            0

    The replay found no shortages.

    Warnings
    Tea   its level rests on only 13 days
    Jam   its level rests on only 10 days; the replay takes average sales for 3 days out; taken as out on 2 days with no row, so add a yes row if it was back sooner
    Figs  its level rests on only 12 days; the replay takes average sales for 1 day out

    """
  expect shop.run("--closed Sun --gaps unavailable") == success(as_out)
  expect shop.run("--closed Sun --gaps zero") == success(as_zero)
}

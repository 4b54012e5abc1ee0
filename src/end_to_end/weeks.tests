// The weeks that the history and the replay cover.
import time { Date }
import server/scenarios
import ./shop { Shop, refusal, selling, small_shop, success, tea_and_jam }

test "the history and the replay are whole weeks that end on the last date" with scenarios {
  shop = Shop { ..tea_and_jam(selling([0])), extra_sales: ["tea,2018-01-01,500,yes"] }
  expect shop.tea_rows("--gaps zero")
    == ["tea Poisson 364 0 0.00 0 3 5 not needed", "tea 56 0 0 0 0"]
  expect shop.tea_rows("--gaps zero --history-weeks 3 --replay-weeks 1")
    == ["tea Poisson 21 0 0.00 0 3 5 not needed", "tea 7 0 0 0 0"]
}

test "a history of four weeks is replayed in full, with no other option" with scenarios {
  milk = selling([50], days: 7) + selling([20, 22, 19, 21, 18, 20, 20], days: 28)
  expected = """
    Advice from sales up to 2026-12-31
    Item  Model       Days used  Days out  Per day  Level  On hand  On order  Reorder
    Milk  bell curve         28         0    20.00     63       30         0  now: buy 3 packs (36 units)

    Replay from 2026-12-04
    Item  Days  Orders  Sold  Days short  Units short
    Milk    28      28   560           0            0

    The replay found no shortages.

    """
  expect Shop { items: [("Milk,2,12,5,30,0", milk)] }.run("--history-weeks 4") == success(expected)
}

// These are on both sides of the replay's default, and of the history's.
type SomeWeeks = Int where 1 <= it <= 60

test "only a replay that was asked for is refused as too long" (
  history_weeks: SomeWeeks?,
  replay_weeks: SomeWeeks?,
) with scenarios {
  var options = ""
  if history_weeks is some(weeks) { options.add(" --history-weeks {weeks}") }
  if replay_weeks is some(weeks) { options.add(" --replay-weeks {weeks}") }
  learned: Int = history_weeks else 52
  replayed: Int = replay_weeks else min(learned, 8)
  shop = small_shop()
  start = shop.tonight.plus_days(1 - 7 * replayed) else panic("it's a recent date")
  outcome = shop.run(options)
  if replayed > learned {
    expect outcome == refusal(2, "--replay-weeks is more than --history-weeks (see --help)")
  } else {
    expect outcome.exit_code == 0 and outcome.stdout.contains("\nReplay from {start}\n")
  }
}

test "a period is from 1 to 5,200 weeks, and all of the history can be replayed" with scenarios {
  shop = small_shop()
  for weeks in [1, 5200] {
    expect shop.tea_rows("--history-weeks {weeks} --replay-weeks {weeks}") == shop.tea_rows()
  }

  for options in ["--replay-weeks 0", "--history-weeks 5201"] {
    outcome = shop.run(options)
    expect outcome.exit_code == 2 and outcome.stderr.contains("1 to 5200")
  }
}

test "sales on the calendar's first day have no earlier weeks" with scenarios {
  shop = Shop { ..tea_and_jam(selling([2])), tonight: Date { year: 0, month: 1, day: 1 } }
  expect shop.tea_rows()[0].starts_with("tea Poisson 1 0 2.00 15 ")
}

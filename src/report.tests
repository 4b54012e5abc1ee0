import ./advice { Advice }
import ./helpers { amount, march, no_replay, tea, tea_advice }
import ./input { Item }
import ./replay { Replay, Shortage }
import ./stretches { Stretches }

fn report_on(name: Str, advice: Advice?) -> Text {
  entry = Entry { item: Item { ..tea, name }, days_unavailable: 4, days_presumed_out: 0, advice }
  report([entry], [], march(1), march(7))
}

test "the report has the advice, the replay and each shortage" {
  shortages: List<Shortage> = [
    Shortage { date: march(3), units: 4 },
    Shortage { date: march(5), units: 11 },
  ]
  advice = Advice { ..tea_advice, replay: Replay { ..tea_advice.replay, shortages } }
  expect report_on("tea", advice) == """
    Advice from sales up to 2026-03-07
    Item  Model   Days used  Days out  Per day  Level  On hand  On order  Reorder
    tea   bursty         28         4     2.50     17        3         2  now: buy 2 packs (12 units)

    Replay from 2026-03-01
    Item  Days  Orders  Sold  Days short  Units short
    tea      3       2    29           2           15

    Shortages in the replay
    Item  Date        Units short
    tea   2026-03-03            4
    tea   2026-03-05           11

    """
}

test "each kind of order is put in words" {
  expect describe(:now(amount(1, 1))) == "now: buy 1 pack (1 unit)"
  expect describe(:due(:mon, each(false, true), none)) == "due on Mon"
  expect describe(:due(:sun, false, amount(1, 1200))) == "due on Sun: buy 1 pack (1,200 units)"
  expect describe(:in_days(3)) == "in about 3 days"
  expect describe(:not_needed) == "not needed"
}

test "a replay without shortages says so" {
  expect report_on("tea", tea_advice).ends_with("\nThe replay found no shortages.\n")
}

test "an item with no advice is still listed, with a warning" {
  text = report_on("tea", none)
  expect text.lines()[2].words().list().join(" ") == "tea - 0 4 - - 3 2 no advice"
  expect text.ends_with("\nWarnings\ntea  no day shows its demand, so there's no advice\n")
}

test "a short history and an empty replay are pointed out" {
  text = report_on("tea", Advice { ..tea_advice, days_used: 27, replay: no_replay })
  expect text.contains("Units short\n\n")
  expect text.ends_with("tea  its level rests on only 27 days; no recent day could be replayed\n")
}

test "sales that were cut short are pointed out" {
  expect report_on("tea", Advice { ..tea_advice, days_sold_out: 2 })
    .ends_with("tea  demand may be higher, as it sold out on 2 of the days used\n")
}

test "a level of zero is pointed out if the item does sell" {
  expect report_on("tea", Advice { ..tea_advice, model_level: 0, level: 0, order: :not_needed })
    .ends_with("tea  it sells, but so little that the accepted risk allows holding none\n")
}

test "the warnings of a misleading replay or level come last, in order" {
  stretches = Stretches { count: 30, outran: 4 }
  advice = Advice { ..tea_advice, days_sold_out: 1, days_averaged: 2, model_level: 9, stretches }
  entry = Entry { item: tea, days_unavailable: 4, days_presumed_out: 3, advice }
  expect report([entry], [], march(1), march(7)).ends_with(
    "of the days used; the replay takes average sales for 2 days out; "
      + "taken as out on 3 days with no row, so add a yes row if it was back sooner; "
      + "its level was raised from 9, which past sales outran in 4 of 30 stretches\n"
  )
}

test "an item that's due and may run out is warned of, after any other warning" {
  expect not report_on("tea", Advice { ..tea_advice, order: :due(:fri, false, none) })
    .contains("Warn")

  stretches = Stretches { count: 30, outran: 4 }
  expect report_on("tea", Advice {
    ..tea_advice,
    order: :due(:fri, true, none),
    model_level: 9,
    stretches,
  }).ends_with("4 of 30 stretches; may run out before an order on Fri could arrive\n")
}

test "a name can't add a line or send codes to the terminal" {
  text = report_on("a\nb\u{1b}[2J", none)
  expect text.lines().size == report_on("ab", none).lines().size and not text.contains("\u{1b}")
}

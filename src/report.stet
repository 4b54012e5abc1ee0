// Lays out the advice for the buyer.
import time { Date }
import unicode
import ./advice { Entry }
import ./order { Amount, Order }
import ./purchasing { Summary }
import ./schedule { Weekday, weekday_of }

// Advice that rests on fewer days than this comes with a warning.
const reliable_days = 28

// There are no summaries unless the buyer gave a suppliers file.
pub fn report(entries: [Entry], summaries: [Summary], replay_from: Date, last_date: Date) -> Text {
  var sections: List<Text> = ["Advice from sales up to {last_date}\n" + advice_table(entries)]
  if not summaries.is_empty() {
    sections.push(orders_section(summaries))
    sections.push("Suppliers\n" + suppliers_table(summaries, weekday_of(last_date)))
  }

  sections.push("Replay from {replay_from}\n" + replay_table(entries))
  sections.push(shortages_section(entries))
  warnings = entries.filter_map(entry => warning_row(entry))
  if not warnings.is_empty() {
    sections.push("Warnings\n" + unicode.format_table(warnings, []))
  }

  sections.join("\n")
}

fn advice_table(entries: [Entry]) -> Text {
  var rows: List<List<Text>> = [
    [
      "Item", "Model", "Days used", "Days out", "Per day", "Level", "On hand", "On order",
      "Reorder",
    ],
  ]
  for entry in entries {
    item = entry.item
    advice = entry.advice
    rows.push([
      item.name,
      advice?.daily.model.title else "-",
      "{advice?.days_used else 0}",
      "{entry.days_unavailable}",
      advice.map(known => known.daily.mean.to_fixed(2)) else "-",
      advice.map(known => "{known.level}") else "-",
      "{item.on_hand}",
      "{item.on_order}",
      advice.map(known => describe(known.order)) else "no advice",
    ])
  }

  unicode.format_table(rows, [:left, :left, :right, :right, :right, :right, :right, :right])
}

fn describe(order: Order) -> Text {
  match order {
    :now(amount) => "now: {buy(amount)}"
    :due(evening, _, some(amount)) => "due on {evening.title}: {buy(amount)}"
    :due(evening, _, none) => "due on {evening.title}"
    :in_days(days) => "in about {days.with_noun("day", "days")}"
    :not_needed => "not needed"
  }
}

fn buy(amount: Amount) -> Text {
  "buy {amount.packs.with_noun("pack", "packs")} ({amount.units.with_noun("unit", "units")})"
}

fn orders_section(summaries: [Summary]) -> Text {
  var rows: List<List<Text>> = [["Supplier", "Item", "Packs", "Units"]]
  for summary in summaries {
    for purchase in summary.purchases {
      amount = purchase.amount
      rows.push([summary.supplier.name, purchase.item, "{amount.packs}", "{amount.units}"])
    }
  }

  if rows.size == 1 { return "Nothing to order tonight.\n" }
  "Orders tonight\n" + unicode.format_table(rows, [:left, :left, :right, :right])
}

fn suppliers_table(summaries: [Summary], tonight: Weekday) -> Text {
  var rows: List<List<Text>> = [
    [
      "Supplier", "Next order", "Packs tonight", "Minimum", "Under by", "Replay orders",
      "Under minimum",
    ],
  ]
  for summary in summaries {
    supplier = summary.supplier
    days = supplier.order_days.days_until_next(tonight)
    rows.push([
      supplier.name,
      if days == 0 { "tonight" } else { tonight.plus(days).title },
      "{summary.packs_tonight()}",
      "{supplier.minimum_packs}",
      "{summary.under_by()}",
      "{summary.replay_orders.size}",
      "{summary.replay_orders_under_minimum()}",
    ])
  }

  unicode.format_table(rows, [:left, :left, :right, :right, :right, :right, :right])
}

// An item with no days to replay is left out, since a row of zeros would read as no shortages.
fn replay_table(entries: [Entry]) -> Text {
  var rows: List<List<Text>> = [["Item", "Days", "Orders", "Sold", "Days short", "Units short"]]
  for entry in entries {
    replay = entry.advice?.replay else continue
    if replay.day_count() == 0 { continue }

    orders = replay.orders.count(units => units > 0)
    numbers = [replay.day_count(), orders, replay.sold, replay.shortages.size, replay.units_short()]
    var row: List<Text> = [entry.item.name]
    for number in numbers { row.push("{number}") }
    rows.push(row)
  }

  unicode.format_table(rows, [:left, :right, :right, :right, :right, :right])
}

fn shortages_section(entries: [Entry]) -> Text {
  var rows: List<List<Text>> = [["Item", "Date", "Units short"]]
  for entry in entries {
    advice = entry.advice else continue
    for shortage in advice.replay.shortages {
      rows.push([entry.item.name, "{shortage.date}", "{shortage.units}"])
    }
  }

  if rows.size == 1 { return "The replay found no shortages.\n" }
  "Shortages in the replay\n" + unicode.format_table(rows, [:left, :left, :right])
}

fn warning_row(entry: Entry) -> List<Text>? {
  advice =
    entry.advice else return [entry.item.name, "no day shows its demand, so there's no advice"]
  var problems = List<Text>()
  if advice.days_used < reliable_days {
    problems.push("its level rests on only {advice.days_used.with_noun("day", "days")}")
  }

  if advice.days_sold_out > 0 {
    problems.push("demand may be higher, as it sold out on {advice.days_sold_out} of the days used")
  }

  if advice.level == 0 and advice.daily.mean > 0.0 {
    problems.push("it sells, but so little that the accepted risk allows holding none")
  }

  if advice.replay.day_count() == 0 { problems.push("no recent day could be replayed") }
  if advice.days_averaged > 0 {
    days = advice.days_averaged.with_noun("day", "days")
    problems.push("the replay takes average sales for {days} out")
  }

  if entry.days_presumed_out > 0 {
    days = entry.days_presumed_out.with_noun("day", "days")
    problems.push("taken as out on {days} with no row, so add a yes row if it was back sooner")
  }

  if advice.level > advice.model_level {
    stretches = advice.stretches
    problems.push(
      "its level was raised from {advice.model_level}, "
        + "which past sales outran in {stretches.outran} of {stretches.count} stretches"
    )
  }

  if advice.order is :due(evening, true, _) {
    problems.push("may run out before an order on {evening.title} could arrive")
  }

  if problems.is_empty() { none } else { [entry.item.name, problems.join("; ")] }
}

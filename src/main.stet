// reorder ITEMS SALES
//
// Reads the files, advises on each item and prints the report.
import cli
import io
import system
import time { Date, epoch_day }
import ./advice { Entry }
import ./counting { days_that_count }
import ./fit
import ./history { Day, Gaps, History }
import ./input { Item, Sales, Supplier }
import ./purchasing
import ./replay
import ./report
import ./schedule { Weekdays, no_days, weekday_of }

// The rules are proved of `entry_for` and `advise`, so nothing may go round them.
claim never uses advice.advise except [entry_for]
claim never uses fit.best_model except [advice.advise]
claim never uses replay.replay except [advice.advise]

const first_date = Date { year: 0, month: 1, day: 1 }

type Weeks = Int where 1 <= it <= 5200

// Sets a reorder level for each item, and replays recent sales against it.
// ITEMS is a CSV file with the columns item, lead_days, pack_size, risk_percent, on_hand, on_order.
// SALES is a CSV file with the columns item, date, sold, available.
// The suppliers FILE has the columns supplier, order_days, minimum_packs, and ITEMS then needs a
// supplier column too.
// DAYS is one or more of Mon Tue Wed Thu Fri Sat Sun, as in --closed "Sun Mon". On those weekdays,
// a day with no row had no sales, though an item that was out the day before is still out.
data Options {
  items: cli.File,
  sales: cli.File,
  suppliers: cli.File?,        // a CSV file that says when each supplier takes orders
  history_weeks: Weeks = 52,   // how many weeks of sales to learn from
  replay_weeks: Weeks?,        // how many of those weeks to replay, by default 8 or all if fewer
  closed: Weekdays = no_days,  // the weekdays when the shop is closed
  gaps: Gaps = :refuse,        // what an open day with no row in SALES means
}
  where (replay_weeks else history_weeks) <= history_weeks,
    "--replay-weeks is more than --history-weeks"

Options is cli.Cli {
  items as "ITEMS",
  sales as "SALES",
  suppliers as "--suppliers FILE",
  closed as "--closed DAYS",
  gaps as "--gaps"
}

fn Options.weeks_to_replay(self) -> Weeks {
  claim result <= @history_weeks
  claim if @replay_weeks is some(asked) { result == asked }

  @replay_weeks else min(@history_weeks, 8)
}

// The ways that a run can fail. Each one holds the message for the user.
type Failure = invalid_input(Text) | read_failed(Text) | write_failed(Text)

fn main() -> u8 {
  options = cli.read<Options>("reorder", reject_repeats: true) catch e { return cli.report(e) }
  run(options) catch failure {
    (exit_code, message) = match failure {
      :invalid_input(message) => (u8(1), message)
      :read_failed(message) => (u8(2), message)
      :write_failed(message) => (u8(3), message)
    }

    return io.report(exit_code, "reorder: {system.unquoted_line(message)}")
  }

  0
}

fn run(options: Options) {
  // The shop's date may be a day ahead of UTC's.
  tomorrow = time.date(Clock.now() + 24h)
  (suppliers, items) = read_suppliers_and_items(options)
  sales = read_file(options.sales, text => input.read_sales(text, tomorrow))
  warn_of_unlisted(items, sales)

  entries = items.map(item => entry_for(item, sales, options))
  summaries = purchasing.summarize(suppliers, entries)
  replay_from = weeks_back(sales.last_date, options.weeks_to_replay())
  text = report.report(entries, summaries, replay_from, sales.last_date)
  io.with_stdout(add => add(text)) catch e {
    fail Failure.write_failed("the output is incomplete: {e.text()}")
  }
}

fn read_suppliers_and_items(options: Options) -> (List<Supplier>, List<Item>) {
  file =
    options.suppliers else return ([], read_file(options.items, text => input.read_items(text)))
  suppliers = read_file(file, text => input.read_suppliers(text))
  (suppliers.values(), read_file(options.items, text => input.read_supplied_items(text, suppliers)))
}

fn read_file<T: Owned>(file: cli.File, parse: fn(Str) -> T fails input.InvalidFile) -> T {
  text = io.read_text(file.path()) catch e { fail Failure.read_failed("{e}") }
  parse(text) catch e { fail Failure.invalid_input("{file.text()}: {e.message}") }
}

// Such a name may be a misspelling, which takes sales away from a listed item.
fn warn_of_unlisted(items: [Item], sales: Sales) {
  listed = Set.of(items.map(item => item.name))
  unlisted = sales.histories.keys().filter(name => not listed.has(name))
  if unlisted.first() is some(name) {
    Log.line("reorder: ignored the sales of {unlisted.size} unlisted item(s), such as {name}")
  }
}

fn entry_for(item: Item, sales: Sales, options: Options) -> Entry {
  // The item's own history is filled in as the buyer asked, over the weeks that they asked for.
  claim before History.days(filled, first, last, gaps, closed) {
    sales.histories.get(item.name) is some(own)
      and identical(filled, own)
      and first == weeks_back(sales.last_date, options.history_weeks)
      and last == sales.last_date
      and gaps == options.gaps
      and closed == options.closed
  }

  // The advice is for that item and just those days, and is passed on unchanged.
  claim before advice.advise(advised, days, replay_from, tonight, closed) {
    advised == item
      and tonight == sales.last_date
      and closed == options.closed
      and replay_from == weeks_back(sales.last_date, options.weeks_to_replay())
      and if sales.histories.has(item.name) {
        last History.days returned filled and days == filled
      } else {
        days.is_empty()
      }
  }

  claim if succeeds {
    result.item == item and last advice.advise returned given and identical(result.advice, given)
  }

  // In the terms of the buyer's files, there's advice just when a day counts that has a row, or
  // when the shop was open.
  claim if succeeds and result.advice is not none { sales.histories.has(item.name) }
  claim if succeeds and sales.histories.get(item.name) is some(own) {
    last History.days returned days
      and (result.advice is not none) == days_that_count(days).any(day => {
        own.has_record(day.date) or not options.closed.has(weekday_of(day.date))
      })
  }

  days = days_of(item, sales, options)
  prove every day in days_that_count(days) { days.has(day) }
  replay_from = weeks_back(sales.last_date, options.weeks_to_replay())
  Entry {
    item,
    days_unavailable: days.count(day => not day.was_available),
    days_presumed_out: days.count(day => day.is_presumed_out()),
    advice: advice.advise(item, days, replay_from, sales.last_date, options.closed),
  }
}

// Returns the days in the item's history, which are none if it has no rows.
fn days_of(item: Item, sales: Sales, options: Options) -> List<Day> {
  history = sales.histories.get(item.name) else return []
  first = weeks_back(sales.last_date, options.history_weeks)
  history.days(first, sales.last_date, options.gaps, options.closed) catch missing {
    fail Failure.invalid_input(
      "{options.sales.text()}: {item.name} has no row for {missing.date} "
        + "({weekday_of(missing.date).title}). Name closed weekdays with --closed, "
        + "or say what a missing day means with --gaps zero or --gaps unavailable"
    )
  }
}

// Returns the first day of the weeks that end on `last`, or the calendar's first if it's later.
fn weeks_back(last: Date, weeks: Weeks) -> Date {
  claim epoch_day(result) == max(epoch_day(last) - 7 * weeks + 1, epoch_day(first_date))

  last.plus_days(1 - 7 * weeks) else first_date
}

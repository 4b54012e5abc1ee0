// reorder ITEMS SALES
//
// Reads the two files, advises on each item and prints the report.
import cli
import io
import system
import time { Date }
import ./advice
import ./history { Gaps }
import ./input { Item, Sales }
import ./report { Entry }

type Weeks = Int where 1 <= it <= 5200

// Sets a reorder level for each item, and replays recent sales against it.
// ITEMS is a CSV file with the columns item, lead_days, pack_size, risk_percent, on_hand, on_order.
// SALES is a CSV file with the columns item, date, sold, available.
data Options {
  items: cli.File,
  sales: cli.File,
  history_weeks: Weeks = 52,  // how many weeks of sales to learn from
  replay_weeks: Weeks = 8,    // how many of those weeks to replay
  gaps: Gaps = :refuse,       // what a day with no row in SALES means
} where replay_weeks <= history_weeks, "--replay-weeks is more than --history-weeks"

Options is cli.Cli { items as "ITEMS", sales as "SALES", gaps as "--gaps" }

// The ways that a run can fail. Each one holds the message for the user.
type Failure = invalid_input(Text) | read_failed(Text) | write_failed(Text)

fn main() -> u8 {
  options = cli.read<Options>("reorder") catch e { return cli.report(e) }
  run(options) catch failure {
    (exit_code, message) = match failure {
      :invalid_input(message) => (u8(1), message)
      :read_failed(message) => (u8(2), message)
      :write_failed(message) => (u8(3), message)
    }

    return io.report(exit_code, "reorder: {system.unquoted_line(message)}")
  }

  0
}

fn run(options: Options) {
  // The shop's date may be a day ahead of UTC's.
  tomorrow = time.date(Clock.now() + 24h)
  items = read_file(options.items, text => input.read_items(text))
  sales = read_file(options.sales, text => input.read_sales(text, tomorrow))
  warn_of_unlisted(items, sales)

  entries = items.map(item => entry_for(item, sales, options))
  text = report.report(entries, weeks_back(sales.last_date, options.replay_weeks), sales.last_date)
  io.with_stdout(add => add(text)) catch e {
    fail Failure.write_failed("the output is incomplete: {e.text()}")
  }
}

fn read_file<T: Owned>(file: cli.File, parse: fn(Str) -> T fails input.InvalidFile) -> T {
  text = io.read_text(file.path()) catch e { fail Failure.read_failed("{e}") }
  parse(text) catch e { fail Failure.invalid_input("{file.text()}: {e.message}") }
}

// Such a name may be a misspelling, which takes sales away from a listed item.
fn warn_of_unlisted(items: [Item], sales: Sales) {
  listed = Set.of(items.map(item => item.name))
  unlisted = sales.histories.keys().filter(name => not listed.has(name))
  if unlisted.first() is some(name) {
    Log.line("reorder: ignored the sales of {unlisted.size} unlisted item(s), such as {name}")
  }
}

fn entry_for(item: Item, sales: Sales, options: Options) -> Entry {
  history = sales.histories.get(item.name)
    else return Entry { item, days_unavailable: 0, advice: none }
  first = weeks_back(sales.last_date, options.history_weeks)
  days = history.days(first, sales.last_date, options.gaps) catch missing {
    fail Failure.invalid_input(
      "{options.sales.text()}: {item.name} has no row for {missing.date}. "
        + "Say what a missing day means, with --gaps zero or --gaps unavailable"
    )
  }

  Entry {
    item,
    days_unavailable: days.count(day => not day.was_available),
    advice: advice.advise(item, days, weeks_back(sales.last_date, options.replay_weeks)),
  }
}

// Returns the first day of the weeks that end on `last`, or the calendar's first if it's later.
fn weeks_back(last: Date, weeks: Weeks) -> Date {
  last.plus_days(1 - 7 * weeks) else Date { year: 0, month: 1, day: 1 }
}

// The tests in this folder each describe a shop, and run the whole tool on its files.
import time { Date }
import server/scenarios { CommandResult }
import ../main { run_on }
import ../schedule { Weekday, weekday_of }

// What the sales file says of an item on one day: whether it was available, and the units sold.
pub type Sale = yes(Int) | no(Int) | no_row

// Returns available days that sell each number in turn. They start over until there are `days`.
pub fn selling(sold: [Int], days: Size? = none) -> List<Sale> {
  List.filled_by(days else sold.size, at => Sale.yes(sold[at % sold.size]))
}

pub fn sold_out(units: Int) -> List<Sale> { [:no(units)] }
pub fn out_for(days: Size) -> List<Sale> { List.filled(days, Sale.no(0)) }
pub fn no_rows(days: Size) -> List<Sale> { List.filled(days, Sale.no_row) }

// Returns a date in December 2026, when the 6th, 13th, 20th and 27th are Sundays.
pub fn december(day: Int) -> Date { Date.of(2026, 12, day) else panic("it's a day in December") }

pub data Shop {
  // Each item has its row in the items file, and its days, which end tonight. The row is
  // item,lead_days,pack_size,risk_percent,on_hand,on_order and perhaps a supplier.
  items: List<(Text, List<Sale>)>,
  suppliers: List<Text> = [],    // Each row is supplier,order_days,minimum_packs.
  tonight: Date = december(31),  // That's a Thursday.
  closed: List<Weekday> = [],    // These get no rows. It's up to the test to pass --closed.
  extra_sales: List<Text> = [],  // These rows end the sales file, just as they're written.
}

// Tea and jam, with these days, for a test that doesn't depend on the items' terms.
pub fn tea_and_jam(tea: [Sale], jam: [Sale] = []) -> Shop {
  Shop { items: [("tea,4,6,5,3,5", tea), ("jam,1,4,10,9,0", jam)] }
}

// Tea was unavailable for two of its five days.
pub fn small_shop() -> Shop {
  shop = tea_and_jam([:yes(1), :no(0), :yes(2), :no(0), :yes(3)], selling([1, 1]))
  Shop { ..shop, tonight: Date { year: 2020, month: 3, day: 5 } }
}

// Runs the tool, with --suppliers if the shop has any.
pub fn Shop.run(self, options: Str = "") -> CommandResult {
  suppliers = if @suppliers.is_empty() { "" } else { "--suppliers suppliers" }
  run_on(@files(), "items sales {suppliers} {options}")
}

// Runs the tool, and returns tea's rows of the advice and the replay, with single spaces.
pub fn Shop.tea_rows(self, options: Str = "") -> List<Text> {
  outcome = @run(options)
  expect outcome.exit_code == 0
  rows = outcome.stdout.lines().filter(line => line.starts_with("tea"))
  rows.first_items(2).map(line => line.words().list().join(" "))
}

pub fn Shop.files(self) -> Map<Text, Text> {
  var item_headings = "item,lead_days,pack_size,risk_percent,on_hand,on_order"
  if @items[0].0.count(",") > item_headings.count(",") { item_headings.add(",supplier") }
  Map.of_pairs([
    ("items", csv_file(item_headings, @items.map(((row, _)) => row))),
    ("sales", csv_file("item,date,sold,available", @sales_rows() + @extra_sales)),
    ("suppliers", csv_file("supplier,order_days,minimum_packs", @suppliers)),
  ])
}

pub fn Shop.file(self, name: Str) -> Text { @files().get(name) else panic("there's no such file") }

fn Shop.sales_rows(self) -> List<Text> {
  var rows = List<Text>()
  for (row, days) in @items {
    (name, _) = row.cut(',')
    for at, sale in days {
      date = @tonight.plus_days(at + 1 - days.size) else panic("it's in the calendar")
      if @closed.has(weekday_of(date)) { continue }
      match sale {
        :yes(sold) => rows.push("{name},{date},{sold},yes")
        :no(sold) => rows.push("{name},{date},{sold},no")
        :no_row => {}
      }
    }
  }

  rows
}

fn csv_file(headings: Str, rows: [Text]) -> Text {
  "{headings}\n" + rows.map(row => "{row}\n").join("")
}

// A run that prints just this report.
pub fn success(report: Str) -> CommandResult { CommandResult { stdout: report } }

pub fn refusal(exit_code: Int, message: Str) -> CommandResult {
  CommandResult { exit_code, stderr: "reorder: {message}\n" }
}

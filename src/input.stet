// Reads the buyer's CSV files.
import csv
import format
import time { Date }
import ./history { Day, History }
import ./quantities { DailyUnits, LeadDays, MinimumPacks, PackSize, Risk, Stock }
import ./schedule { OrderDays, every_day }

pub type Name = Text where not it.is_empty(), "can't be blank"

pub data Supplier { name: Name, order_days: OrderDays, minimum_packs: MinimumPacks }

Supplier is csv.Csv { name as "supplier" }

// An item doesn't carry its supplier's minimum, so that can't change its advice or its replay.
pub data Item {
  name: Name,
  lead_days: LeadDays,
  pack_size: PackSize,
  risk: Risk,
  on_hand: Stock,
  on_order: Stock,
  supplier: Name? = none,
  order_days: OrderDays = every_day,
}

Item is csv.Csv {
  name as "item", risk as "risk_percent"
  skip supplier
  skip order_days
}

data SuppliedItem { item: format.Flat<Item>, supplier: Name }

SuppliedItem is csv.Csv

// `available` has no default, so that a misspelled heading can't turn empty shelves into no demand.
data SalesRow { item: Name, date: Date, sold: DailyUnits, available: Bool }

SalesRow is csv.Csv

pub data Sales { histories: Map<Text, History>, last_date: Date }

pub data InvalidFile { message: Text }

// Returns the suppliers by name, in the file's order.
pub fn read_suppliers(text: Str) -> Map<Text, Supplier> {
  var suppliers = Map<Text, Supplier>()
  each_row<Supplier>(text, (supplier, line) => {
    if suppliers.has(supplier.name) { fail invalid_line(line, "{supplier.name} is listed twice") }
    suppliers[supplier.name] = supplier
  })

  if suppliers.is_empty() { fail InvalidFile { message: "there are no suppliers" } }
  suppliers
}

// Any `supplier` column is ignored, and each item can be ordered on any evening.
pub fn read_items(text: Str) -> List<Item> { list_items<Item>(text, (item, _) => item) }

pub fn read_supplied_items(text: Str, suppliers: Map<Text, Supplier>) -> List<Item> {
  list_items<SuppliedItem>(text, (row, line) => {
    supplier = suppliers.get(row.supplier)
      else fail invalid_line(line, "supplier: {row.supplier} isn't in the suppliers file")
    Item { ..row.item.value, supplier: supplier.name, order_days: supplier.order_days }
  })
}

fn list_items<Row: csv.Csv + Owned>(
  text: Str,
  item_in: fn(Row, Int) -> Item fails InvalidFile,
) -> List<Item> {
  var items = List<Item>(), names = Set<Text>()
  each_row<Row>(text, (row, line) => {
    item = item_in(row, line)
    if names.has(item.name) { fail invalid_line(line, "{item.name} is listed twice") }
    names.add(item.name)
    items.push(item)
  })

  if items.is_empty() { fail InvalidFile { message: "there are no items" } }
  items
}

// A date after `latest_allowed` is refused, since one mistyped year would make every item's real
// sales look too old to use.
pub fn read_sales(text: Str, latest_allowed: Date) -> Sales {
  var histories = Map<Text, History>(), latest: Date? = none
  each_row<SalesRow>(text, (row, line) => {
    if row.date > latest_allowed { fail invalid_line(line, "{row.date} is in the future") }
    if row.date >= (latest else row.date) { latest = row.date }

    day = Day { date: row.date, sold: row.sold, was_available: row.available, source: :row }
    histories.get_or_insert_by(row.item, () => History.new()).add(day) catch _ {
      fail invalid_line(line, "{row.item} already has a row for {row.date}")
    }
  })

  last_date = latest else fail InvalidFile { message: "there are no sales" }
  Sales { histories, last_date }
}

fn invalid_line(line: Int, problem: Str) -> InvalidFile {
  InvalidFile { message: "{problem}, on line {line}" }
}

// Passes each record to `handle`, with the number of its line.
fn each_row<Row: csv.Csv + Owned>(text: Str, handle: fn(Row, Int) fails InvalidFile) {
  {
    trimmed = csv.repair(text, ',', csv.Leniency { trim_around_quotes: true })
    readable = tell_unused_columns_apart(trimmed, csv.column_names<Row>())
    var reader = csv.named_reader(readable, ',')
    reader.rename_columns(heading => column_name(heading))
    while reader.next() {
      // A spreadsheet saves a blank row as a row of empty cells.
      if reader.row.all(cell => cell.is_blank()) { continue }
      handle(reader.decode<Row>(csv.RecordOptions { trim_cells: true }), reader.line)
    }
  } catch e {
    fail match e {
      csv.ParseError(problem) => invalid_line(problem.line, "{problem.kind.message()}")
      csv.RecordError(problem) => InvalidFile { message: describe(problem) }
      InvalidFile(problem) => problem
    }
  }
}

// The library asks for a Bool as "true or false", though it takes yes and no too. A problem with a
// hint is left alone, since the hint may quote the buyer's own headings.
fn describe(problem: csv.RecordError) -> Text {
  if not problem.hint.is_empty() { return problem.text() }
  problem.text().replace("true or false", "yes or no")
}

fn column_name(heading: Str) -> Text { heading.trim().lower_ascii() }

// The reader refuses any heading that comes twice, but that only matters for a column that's used.
fn tell_unused_columns_apart(text: Str, used: [Text]) -> Text {
  var header = csv.reader(text, ','), seen = Set<Text>(), changes = List<csv.Change>()
  if not header.next() { return text }

  for column, heading in header.row {
    name = column_name(heading)
    if seen.has(name) and not used.has(name) {
      changes.push(:set(header.row_number, column, "{heading} (column {column + 1})"))
    }

    seen.add(name)
  }

  csv.with_changes(text, csv.Writer.for_programs(','), changes) catch csv.MissingRow(_) {
    panic("the header was just read")
  }
}

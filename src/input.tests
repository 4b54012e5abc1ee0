import ./helpers { available, march, out, tea, weekly }
import ./schedule { no_days }

const items_header = "item,lead_days,pack_size,risk_percent,on_hand,on_order\n"
const sales_header = "item,date,sold,available\n"

fn items_problem(rows: Str) -> Text {
  _ = read_items(items_header + rows) catch e { return e.message }
  "accepted"
}

fn sales_problem(text: Str) -> Text {
  _ = read_sales(text, march(20)) catch e { return e.message }
  "accepted"
}

test "columns are found by name, in a file as a spreadsheet saves it" {
  text = "\u{feff}On_Order,note, Item ,risk_percent,pack_size,on_hand,lead_days\r\n"
    + "24,new, Oat milk ,2.5,12,7,3\r\n,,,,,,\r\n"
  expect read_items(text)
    == [Item { name: "Oat milk", lead_days: 3, pack_size: 12, risk: 2.5, on_hand: 7, on_order: 24 }]
}

test "columns that aren't used may share a heading" {
  expect read_items("note,Note, , ," + items_header + "a,b,c,d,tea,3,6,5,0,0")
    == read_items(items_header + "tea,3,6,5,0,0")
  expect sales_problem("item,unit,date,sold,unit,available\ntea,box,2026-03-01,2,kg,yes")
    == "accepted"
}

test "a mistake's line is still right after a repeated heading that takes two lines" {
  header = "\u{feff}\n\"unit\nprice\",\"unit\nprice\"," + sales_header
  expect sales_problem(header + "1,2,tea,2026-03-01,-1,yes")
    == "sold: must be 0 to 1000000, on line 5"
}

// The last four are the names of fields of `Item`, but not of its columns.
table Unused | heading: Str {
  note       | "note"
  upper_note | "NOTE"
  empty      | ""
  space      | " "
  item_name  | "name"
  item_risk  | "risk"
  order_days | "order_days"
  supplier   | "supplier"
}

// Returns the headings and the row of a file for one item, with other columns among its own.
fn tea_among(others: [(u8, Unused)]) -> List<List<Text>> {
  var headings: List<Text> = items_header.trim().split(',').map(heading => "{heading}")
  var cells: List<Text> = ["tea", "4", "6", "5", "3", "2"]
  for (position, other) in others {
    at = Int(position) % (cells.size + 1)
    headings.insert(at, other.heading)
    cells.insert(at, "7")
  }

  [headings, cells]
}

test "other columns change nothing, whatever their headings and places" (
  others: List<(u8, Unused)>,
) {
  expect read_items(tea_among(others).map(row => row.join(",")).join("\n")) == [tea]
}

test "a column that's used can't come twice, since either could be the right one" {
  heading = each("item", "ON_HAND", " on_order ", "risk_percent")
  expect read_items("{heading},{items_header}7,tea,4,6,5,3,2") fails InvalidFile {
    message: "two columns have the same name, on line 1",
  }
}

test "spaces around a cell are dropped, even if it's quoted" {
  heading = each("item", "\"item\" ")
  name = each(" \"Tea, green\"", "\"Tea, green\" ", "\t\" Tea, green \"\t")
  expect read_items(items_header.replace("item", heading) + "{name}, 4, 6, \"5\", 3, 2")
    == [Item { ..tea, name: "Tea, green" }]

  sales = read_sales("date, {heading}, sold, available\n2026-03-01, {name}, 2, yes", march(1))
  expect sales.histories.keys() == ["Tea, green"]
}

test "a stray quote is refused, with its line" {
  rows = "2026-03-01, {each("\"tea", "tea\"", "\"tea\" pot")}, 2, yes\n2026-03-02, tea, 3, yes"
  expect sales_problem("date,item,sold,available\n" + rows).ends_with("on line 2")
}

test "an item's numbers are checked" {
  expect items_problem("tea,0,1,0.0001,0,0") == "accepted"
  expect items_problem("tea,3,0,5,0,0") == "pack_size: must be 1 to 1000000, on line 2"
  expect items_problem(each("tea,3,6,0,0,0", "tea,3,6,100,0,0"))
    == "risk_percent: must be more than 0 and less than 100, on line 2"
  expect items_problem("tea,-1,6,5,0,0") == "lead_days: must be 0 to 999, on line 2"
  expect items_problem("tea,3,6,5,-1,0") == "on_hand: must be 0 to 1000000000000, on line 2"
  expect items_problem("tea,3,6,5,0,")
    == "on_order: is empty, but must be a whole number, on line 2"
  expect items_problem(" ,3,6,5,0,0") == "item: can't be blank, on line 2"
}

test "each item is listed once, and there's at least one" {
  expect items_problem("tea,3,6,5,0,0\ntea,3,6,5,0,0") == "tea is listed twice, on line 3"
  expect items_problem("") == "there are no items"
}

test "sales are sorted into each item's history" {
  rows = "tea,2026-03-02,0,no\njam,2026-03-03,1,yes\ntea,2026-03-01,4,yes\n"
  sales = read_sales(sales_header + rows, march(3))
  expect sales.last_date == march(3)
  expect sales.histories.keys() == ["tea", "jam"]
  history = sales.histories.get("tea") else panic("it's a key")
  expect history.days(march(1), march(2), :refuse, no_days) == [available(1, 4), out(2, 0)]
}

test "availability is never assumed" {
  expect sales_problem("item,date,sold,availble\ntea,2026-03-01,0,no")
    == "available: there's no column with this name (no field matches 'availble'), on line 2"
  expect sales_problem("item,date,sold,true or false\ntea,2026-03-01,0,no")
    .contains("(no field matches 'true or false')")
  expect sales_problem(sales_header + "tea,2026-03-01,0,")
    == "available: is empty, but must be yes or no, on line 2"
}

// Returns what a row's `available` cell is taken to mean, or else the message that refuses it.
fn meaning_of(cell: Str) -> Text {
  row = "tea,2026-03-01,0,\"{cell.replace("\"", "\"\"")}\""
  sales = read_sales(sales_header + row, march(1)) catch e { return e.message }
  history = sales.histories.get("tea") else panic("it has a row")
  if history.days(march(1), march(1), :refuse, no_days)[0].was_available {
    "available"
  } else {
    "out"
  }
}

test "availability has several spellings, in either case" {
  expect meaning_of(each("yes", "Y", "TRUE", "t", "On", "1", " Yes\t")) == "available"
  expect meaning_of(each("no", "N", "FALSE", "f", "Off", "0", " No\t")) == "out"
}

test "any other available cell is refused in README.md's words" (cell: Text) {
  word = cell.trim_chars(ascii_set(" \t"))
  expect meaning_of(cell) == match word.to_bool() {
    some(is_available) => if is_available { "available" } else { "out" }
    none if word.is_empty() => "available: is empty, but must be yes or no, on line 2"
    none => "available: must be yes or no, on line 2"
  }
}

test "sales that can't be right are refused" {
  expect sales_problem(sales_header + "tea,2026-03-21,1,yes")
    == "2026-03-21 is in the future, on line 2"
  expect sales_problem(sales_header + "tea,2026-03-01,1,yes\ntea,2026-03-01,2,yes")
    == "tea already has a row for 2026-03-01, on line 3"
  expect sales_problem(sales_header + "tea,2026-03-01,-1,yes")
    == "sold: must be 0 to 1000000, on line 2"
  expect sales_problem(sales_header + "tea,2026-02-30,1,yes")
    == "date: must be a date, such as 2026-01-02, on line 2"
  expect sales_problem(sales_header + "tea,2026-03-01,1")
    == "a row has a different number of cells than the header, on line 2"
  expect sales_problem(each("", sales_header)) == "there are no sales"
}

const suppliers_header = "supplier,order_days,minimum_packs\n"

fn suppliers_problem(rows: Str) -> Text {
  _ = read_suppliers(suppliers_header + rows) catch e { return e.message }
  "accepted"
}

fn supplied_items(text: Str) -> List<Item> {
  read_supplied_items(text, read_suppliers(suppliers_header + "Dairy,Mon,0\nGrocer,Tue Fri,5"))
}

fn supplied_problem(text: Str) -> Text {
  _ = supplied_items(text) catch e { return e.message }
  "accepted"
}

test "suppliers are read by the same rules as the other files, and keep their order" {
  text = "\u{feff}Minimum_Packs,note,note, Supplier ,order_days\r\n"
    + "1000000,a,b, \"Mill, The\" , sun  THU \r\n,,,,\r\n0,,,Dairy,Mon\r\n"
  expect read_suppliers(text).values() == [
    Supplier { name: "Mill, The", order_days: weekly([:sun, :thu]), minimum_packs: 1_000_000 },
    Supplier { name: "Dairy", order_days: weekly([:mon]), minimum_packs: 0 },
  ]
}

test "order days are the seven short names, with spaces between and none twice" {
  wanted = "must be one or more of Mon Tue Wed Thu Fri Sat Sun, with spaces between and none twice"
  expect suppliers_problem("Dairy,Mon Tue Wed Thu Fri Sat Sun,0") == "accepted"
  cell = each("Mon Thu mon", "Monday", "MonThu", "Mon,Thu", "Mon-Fri", "Mon\tThu", "Mon x", "1", "")
  expect suppliers_problem("Dairy,\"{cell}\",0") == "order_days: {wanted}, on line 2"
}

test "each supplier is listed once with a minimum in range, and there's at least one" {
  expect suppliers_problem("Dairy,Mon,0\nDairy,Tue,1") == "Dairy is listed twice, on line 3"
  expect suppliers_problem(" ,Mon,0") == "supplier: can't be blank, on line 2"
  expect suppliers_problem("Dairy,Mon,{each(-1, 1_000_001)}")
    == "minimum_packs: must be 0 to 1000000, on line 2"
  expect suppliers_problem("") == "there are no suppliers"
}

test "an item gets its own supplier's order days" {
  expect supplied_items(" Supplier ,{items_header} Grocer ,tea,4,6,5,3,2")
    == [Item { ..tea, supplier: "Grocer", order_days: weekly([:tue, :fri]) }]
}

test "with suppliers, each item names one that's listed, spelled the same" {
  header = "supplier," + items_header
  expect supplied_problem(header + "Dairy,tea,4,6,5,3,2\ndairy,jam,3,6,5,1,2")
    == "supplier: dairy isn't in the suppliers file, on line 3"
  expect supplied_problem(header + ",tea,4,6,5,3,2") == "supplier: can't be blank, on line 2"
  expect supplied_problem(items_header + "tea,4,6,5,3,2")
    == "supplier: there's no column with this name, on line 2"
  expect supplied_problem("SUPPLIER,{header}Dairy,Dairy,tea,4,6,5,3,2")
    == "two columns have the same name, on line 1"
}

test "with suppliers, an item's other mistakes are refused as they are without" {
  rows = each(
    "tea,3,0,5,0,0",
    "tea,3,6,100,0,0",
    " ,3,6,5,0,0",
    "tea,3,6,5,0,",
    "tea,3,6,5,0,0\ntea,3,6,5,0,0",
  )
  expect supplied_problem("supplier,{items_header}Dairy," + rows.replace("\n", "\nDairy,"))
    == items_problem(rows)
}

test "with suppliers, only a column that's used is refused if it comes twice" {
  unused = each("note", "name", "risk", "order_days", "minimum_packs")
  expect supplied_items("{unused},{unused},supplier,{items_header}7,7,Dairy,tea,4,6,5,3,2")
    == supplied_items("supplier,{items_header}Dairy,tea,4,6,5,3,2")
  expect supplied_problem("{each("ITEM", "On_Hand")},supplier,{items_header}7,Dairy,tea,4,6,5,3,2")
    == "two columns have the same name, on line 1"
}

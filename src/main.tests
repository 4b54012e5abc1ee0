// These tests run the real main, and the real C library, on a simulated machine.
import server/scenarios { CommandResult, run_command, start_command, write_file }

const items = """
  item,lead_days,pack_size,risk_percent,on_hand,on_order
  tea,4,6,5,3,5
  jam,1,4,10,9,0

  """

// Tea was unavailable for two of its five days.
const sales = """
  item,date,sold,available
  tea,2020-03-01,1,yes
  tea,2020-03-02,0,no
  tea,2020-03-03,2,yes
  tea,2020-03-04,0,no
  tea,2020-03-05,3,yes
  jam,2020-03-04,1,yes
  jam,2020-03-05,1,yes

  """

// Runs a scene on a machine that has the tool and these files, which are given by name.
pub fn with_files(files: Map<Text, Text>, scene: fn()) {
  scenarios.run(main, autostart: false, () => {
    for name, text in files { write_file(name, text) }
    scene()
  })
}

// Runs the tool once on these files.
pub fn run_on(files: Map<Text, Text>, arguments: Str) -> CommandResult {
  var outcome = CommandResult {}
  with_files(files, () => { outcome = run_command(arguments) })
  outcome
}

fn with_tool(scene: fn()) {
  scenarios.run(main, autostart: false, files: [("items", items), ("sales", sales)], scene)
}

fn refusal(exit_code: Int, message: Str) -> CommandResult {
  CommandResult { exit_code, stderr: "reorder: {message}\n" }
}

// Returns an item's rows for the days that end on `last_day` of December 2026. Each day is given as
// its `sold` and `available` cells, or is empty if it has no row.
fn rows_of(name: Str, days: [Text], last_day: Int = 31) -> Text {
  var rows = ""
  for at, cells in days {
    date =
      Date.of(2026, 12, last_day)?.plus_days(at + 1 - days.size) else panic("it's a recent date")
    if not cells.is_empty() { rows.add("{name},{date},{cells}\n") }
  }

  rows
}

fn selling(sold: [Int]) -> List<Text> { sold.map(units => "{units},yes") }

test "the whole report for a small shop" with scenarios {
  expected = """
    Advice from sales up to 2020-03-05
    Item  Model    Days used  Days out  Per day  Level  On hand  On order  Reorder
    tea   Poisson          3         2     2.00     15        3         5  now: buy 2 packs (12 units)
    jam   Poisson          2         0     1.00      4        9         0  in about 6 days

    Replay from 2020-01-10
    Item  Days  Orders  Sold  Days short  Units short
    tea      5       2    10           0            0
    jam      2       1     2           0            0

    The replay found no shortages.

    Warnings
    tea  its level rests on only 3 days; the replay takes average sales for 2 days out
    jam  its level rests on only 2 days

    """
  with_tool(() => {
    expect run_command("items sales") == CommandResult { stdout: expected }
  })
}

test "sales of an item that isn't listed are pointed out" with scenarios {
  with_tool(() => {
    usual = run_command("items sales").stdout
    write_file("sales", sales + "Tea,2020-03-05,9,yes\n")
    expect run_command("items sales") == CommandResult {
      stdout: usual,
      stderr: "reorder: ignored the sales of 1 unlisted item(s), such as Tea\n",
    }
  })
}

test "each way to fail has its message and exit code" with scenarios {
  with_tool(() => {
    expect run_command("items x") == refusal(2, "\"x\": no such file or folder")
    write_file("future", sales + "tea,9020-03-06,1,yes\n")
    expect run_command("items future")
      == refusal(1, "future: 9020-03-06 is in the future, on line 9")
    write_file("twice", items + "tea,1,1,1,1,1\n")
    expect run_command("twice sales") == refusal(1, "twice: tea is listed twice, on line 4")

    too_long = run_command("items sales --history-weeks 4 --replay-weeks 5")
    expect too_long.exit_code == 2
    expect too_long.stderr.contains("--replay-weeks is more than --history-weeks")
  })
}

test "a bad available cell is told to be yes or no, with its file, column and line" with scenarios {
  with_tool(() => {
    write_file("sales", "item,date,sold,available\ntea,2026-12-31,3,maybe\n")
    expect run_command("items sales")
      == refusal(1, "sales: available: must be yes or no, on line 2")
  })
}

// The simulated clock starts on 2027-03-01, just after 09:00 UTC.
test "a sale may be dated tomorrow in UTC, and no later" with scenarios {
  with_tool(() => {
    write_file("sales", "item,date,sold,available\ntea,2027-03-02,1,yes\n")
    expect run_command("items sales").stdout.starts_with("Advice from sales up to 2027-03-02\n")
    write_file("sales", "item,date,sold,available\ntea,2027-03-03,1,yes\n")
    expect run_command("items sales") == refusal(1, "sales: 2027-03-03 is in the future, on line 2")
  })
}

// Changes one byte of a file, or cuts the file off there.
test "damaged input gets a report or a message, and never a crash" (
  is_items: Bool,
  position: u16,
  new_byte: Ascii?,
  gaps: Gaps,
) with scenarios {
  var damaged = copy (if is_items { items } else { sales }).bytes
  index = Int(position) % damaged.size
  if new_byte is some(byte) { damaged[index] = byte } else { damaged.truncate(index) }
  with_tool(() => {
    write_file(if is_items { "items" } else { "sales" }, damaged)
    outcome = run_command("items sales --gaps {gaps.name}")
    expect outcome.exit_code == if outcome.stdout.is_empty() { 1 } else { 0 }
  })
}

test "a reader that goes away ends the tool with 141" with scenarios {
  with_tool(() => {
    process = start_command("items sales")
    process.close_output()
    expect process.wait_for_exit(1m) == 141
  })
}

// Writes the files of a shop with suppliers, and runs the tool on them.
fn run_with_suppliers(
  supplier_rows: Str,
  item_rows: Str,
  sales_rows: Str,
  options: Str = "",
) -> CommandResult {
  write_file("suppliers", "supplier,order_days,minimum_packs\n{supplier_rows}")
  write_file("items", "{items.lines()[0]},supplier\n{item_rows}")
  write_file("sales", "{sales.lines()[0]}\n{sales_rows}")
  run_command("items sales --suppliers suppliers {options}")
}

test "a mistake about a supplier is refused, with its file and line" with scenarios {
  milk = rows_of("Milk", selling([40]))
  with_tool(() => {
    expect run_with_suppliers("Dairy,Mon,0", "Milk,2,12,5,0,0,Diary", milk)
      == refusal(1, "items: supplier: Diary isn't in the suppliers file, on line 2")
    expect run_with_suppliers("Dairy,Mon Thu mon,0", "Milk,2,12,5,0,0,Dairy", milk) == refusal(
      1,
      "suppliers: order_days: must be one or more of Mon Tue Wed Thu Fri Sat Sun, "
        + "with spaces between and none twice, on line 2",
    )
    expect run_with_suppliers("Dairy,Mon,0\nDairy,Thu,0", "Milk,2,12,5,0,0,Dairy", milk)
      == refusal(1, "suppliers: Dairy is listed twice, on line 3")
    expect run_command("items sales --suppliers x") == refusal(2, "\"x\": no such file or folder")
  })
}

test "a damaged suppliers file gets a report or a message, and never a crash" (
  position: u16,
  new_byte: Ascii?,
) with scenarios {
  var damaged = copy "supplier,order_days,minimum_packs\nDairy,Mon Thu,10\nFarm,Sun,0\n".bytes
  index = Int(position) % damaged.size
  if new_byte is some(byte) { damaged[index] = byte } else { damaged.truncate(index) }
  with_tool(() => {
    write_file("items", "{items.lines()[0]},supplier\ntea,4,6,5,3,5,Dairy\njam,1,4,10,9,0,Farm")
    write_file("suppliers", damaged)
    outcome = run_command("items sales --suppliers suppliers")
    expect outcome.exit_code == if outcome.stdout.is_empty() { 1 } else { 0 }
  })
}

test "--closed takes just what order_days does" with scenarios {
  message = "--closed must be one or more of Mon Tue Wed Thu Fri Sat Sun, "
    + "with spaces between and none twice (see --help)"
  with_tool(() => {
    for days in ["Sunday", "Sun sun", "Sun,Mon", "Sun\tMon", "7", " ", ""] {
      expect run_command("items sales --closed '{days}'") == refusal(2, message)
    }

    // No row is missing, so there's nothing to fill in.
    usual = run_command("items sales")
    for days in ["Sun", " mon  SUN ", "Mon Tue Wed Thu Fri Sat Sun"] {
      expect run_command("items sales --closed '{days}'") == usual
    }

    expect run_command("--help").stdout.contains("--closed DAYS")
  })
}

test "an option that's given twice is refused, even with the same value" with scenarios {
  (option, value, other) = each(
    ("--closed", "Sun", "Mon"),
    ("--gaps", "zero", "unavailable"),
    ("--history-weeks", "52", "9"),
    ("--replay-weeks", "8", "1"),
    ("--suppliers", "a", "b"),
  )
  again = "{option}{each(" ", "=")}{each(value, other)}"
  with_tool(() => {
    expect run_command("{option} {value} items sales {again}")
      == refusal(2, "{option} was given twice (see --help)")
  })
}

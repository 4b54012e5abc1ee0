// Files that are refused. input.tests has the finer points of reading each one.
import time { Date }
import server/scenarios
import ../history { Gaps }
import ../main { run_on }
import ./shop { Shop, refusal, selling, small_shop, tea_and_jam }

test "each way to fail has its message and exit code" with scenarios {
  shop = small_shop()
  var files = shop.files()
  files["future"] = Shop { ..shop, extra_sales: ["tea,9020-03-06,1,yes"] }.file("sales")
  files["twice"] = Shop { ..shop, items: shop.items + [("tea,1,1,1,1,1", [])] }.file("items")
  expect run_on(files, "items x") == refusal(2, "\"x\": no such file or folder")
  expect run_on(files, "items future")
    == refusal(1, "future: 9020-03-06 is in the future, on line 9")
  expect run_on(files, "twice sales") == refusal(1, "twice: tea is listed twice, on line 4")
  expect shop.run("--history-weeks 4 --replay-weeks 5")
    == refusal(2, "--replay-weeks is more than --history-weeks (see --help)")
}

test "a bad available cell is told to be yes or no, with its file, column and line" with scenarios {
  expect Shop { ..tea_and_jam([]), extra_sales: ["tea,2026-12-31,3,maybe"] }.run()
    == refusal(1, "sales: available: must be yes or no, on line 2")
}

test "a second row for an item's day is refused, even if it's the same" with scenarios {
  shop = Shop { items: [("Tea,2,1,5,0,0", selling([2]))], extra_sales: ["Tea,2026-12-31,2,yes"] }
  expect shop.run() == refusal(1, "sales: Tea already has a row for 2026-12-31, on line 3")
}

// The simulated clock starts on 2027-03-01, just after 09:00 UTC.
test "a sale may be dated tomorrow in UTC, and no later" with scenarios {
  shop = tea_and_jam(selling([1]))
  expect Shop { ..shop, tonight: Date { year: 2027, month: 3, day: 2 } }.run().stdout
    .starts_with("Advice from sales up to 2027-03-02\n")
  expect Shop { ..shop, tonight: Date { year: 2027, month: 3, day: 3 } }.run()
    == refusal(1, "sales: 2027-03-03 is in the future, on line 2")
}

test "a mistake about a supplier is refused, with its file and line" with scenarios {
  shop = Shop { items: [("Milk,2,12,5,0,0,Dairy", selling([40]))], suppliers: ["Dairy,Mon,0"] }
  expect Shop { ..shop, items: [("Milk,2,12,5,0,0,Diary", selling([40]))] }.run()
    == refusal(1, "items: supplier: Diary isn't in the suppliers file, on line 2")
  expect Shop { ..shop, suppliers: ["Dairy,Mon Thu mon,0"] }.run() == refusal(
    1,
    "suppliers: order_days: must be one or more of Mon Tue Wed Thu Fri Sat Sun, "
      + "with spaces between and none twice, on line 2",
  )
  expect Shop { ..shop, suppliers: ["Dairy,Mon,0", "Dairy,Thu,0"] }.run()
    == refusal(1, "suppliers: Dairy is listed twice, on line 3")
  expect run_on(shop.files(), "items sales --suppliers x")
    == refusal(2, "\"x\": no such file or folder")
}

// Returns the shop's files, with one byte of one changed, or that file cut off there.
fn damaged(shop: Shop, name: Str, position: u16, new_byte: Ascii?) -> Map<Text, Text> {
  var files = shop.files(), bytes = shop.file(name).into_bytes()
  index = Int(position) % bytes.size
  if new_byte is some(byte) { bytes[index] = byte } else { bytes.truncate(index) }
  files[name] = bytes.into_text() else panic("it's all ASCII")
  files
}

test "damaged input gets a report or a message, and never a crash" (
  is_items: Bool,
  position: u16,
  new_byte: Ascii?,
  gaps: Gaps,
) with scenarios {
  files = damaged(small_shop(), if is_items { "items" } else { "sales" }, position, new_byte)
  outcome = run_on(files, "items sales --gaps {gaps.name}")
  expect outcome.exit_code == if outcome.stdout.is_empty() { 1 } else { 0 }
}

test "a damaged suppliers file gets a report or a message, and never a crash" (
  position: u16,
  new_byte: Ascii?,
) with scenarios {
  var shop = Shop { ..small_shop(), suppliers: ["Dairy,Mon Thu,10", "Farm,Sun,0"] }
  for at, supplier in ["Dairy", "Farm"] { shop.items[at].0.add(",{supplier}") }
  files = damaged(shop, "suppliers", position, new_byte)
  outcome = run_on(files, "items sales --suppliers suppliers")
  expect outcome.exit_code == if outcome.stdout.is_empty() { 1 } else { 0 }
}

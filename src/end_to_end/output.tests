// What a run prints, and where.
import server/scenarios { CommandResult, start_command }
import ../main { with_files }
import ./shop { Shop, small_shop, success }

test "the whole report for a small shop" with scenarios {
  expected = """
    Advice from sales up to 2020-03-05
    Item  Model    Days used  Days out  Per day  Level  On hand  On order  Reorder
    tea   Poisson          3         2     2.00     15        3         5  now: buy 2 packs (12 units)
    jam   Poisson          2         0     1.00      4        9         0  in about 6 days

    Replay from 2020-01-10
    Item  Days  Orders  Sold  Days short  Units short
    tea      5       2    10           0            0
    jam      2       1     2           0            0

    The replay found no shortages.

    Warnings
    tea  its level rests on only 3 days; the replay takes average sales for 2 days out
    jam  its level rests on only 2 days

    """
  expect small_shop().run() == success(expected)
}

test "sales of an item that isn't listed are pointed out" with scenarios {
  shop = small_shop()
  expect Shop { ..shop, extra_sales: ["Tea,2020-03-05,9,yes"] }.run() == CommandResult {
    stdout: shop.run().stdout,
    stderr: "reorder: ignored the sales of 1 unlisted item(s), such as Tea\n",
  }
}

test "a reader that goes away ends the tool with 141" with scenarios {
  with_files(small_shop().files(), () => {
    process = start_command("items sales")
    process.close_output()
    expect process.wait_for_exit(1m) == 141
  })
}

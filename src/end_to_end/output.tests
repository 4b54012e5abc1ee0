// What a run prints, and where.
import server/scenarios { CommandResult, start_command }
import ../main { run_on, with_files }
import ./shop { Shop, selling, small_shop, success }

test "the whole report for a small shop" with scenarios {
  expected = """
    Advice from sales up to 2020-03-05
    Item  Model    Days used  Days out  Per day  Level  On hand  On order  Reorder
    tea   Poisson          3         2     2.00     15        3         5  now: buy 2 packs (12 units)
    jam   Poisson          2         0     1.00      4        9         0  in about 6 days

    Replay from 2020-01-10
    Item  Days  Orders  Sold  Days short  Units short
    tea      5       2    10           0            0
    jam      2       1     2           0            0

    The replay found no shortages.

    Warnings
    tea  its level rests on only 3 days; the replay takes average sales for 2 days out
    jam  its level rests on only 2 days

    """
  expect small_shop().run() == success(expected)
}

test "sales of an item that isn't listed are pointed out" with scenarios {
  shop = small_shop()
  expect Shop { ..shop, extra_sales: ["Tea,2020-03-05,9,yes"] }.run() == CommandResult {
    stdout: shop.run().stdout,
    stderr: "reorder: ignored the sales of 1 unlisted item(s), such as Tea\n",
  }
}

test "a reader that goes away ends the tool with 141" with scenarios {
  with_files(small_shop().files(), () => {
    process = start_command("items sales")
    process.close_output()
    expect process.wait_for_exit(1m) == 141
  })
}

test "files are read as a spreadsheet saves them" with scenarios {
  items = "\u{feff}On_Order,note, Item ,risk_percent,pack_size,on_hand,note,LEAD_DAYS\r\n"
    + "5,new, \"Tea, green\" ,5,6,3,,4\r\n,,,,,,,\r\n0,,Jam,10,4,9,old,1\r\n"
  sales = "Date,Item,Available,Sold\r\n"
    + "2026-12-31,\"Tea, green\",TRUE,3\r\n2026-12-27,\"Tea, green\",Y,1\r\n"
    + "2026-12-30,\"Tea, green\",off,0\r\n2026-12-31,jam,yes,1\r\n"
    + "2026-12-28,\"Tea, green\",0,0\r\n2026-12-29,\"Tea, green\",1,2\r\n"
  expected = """
    Advice from sales up to 2026-12-31
    Item        Model    Days used  Days out  Per day  Level  On hand  On order  Reorder
    Tea, green  Poisson          3         2     2.00     15        3         5  now: buy 2 packs (12 units)
    Jam         -                0         0        -      -        9         0  no advice

    Replay from 2026-11-06
    Item        Days  Orders  Sold  Days short  Units short
    Tea, green     5       2    10           0            0

    The replay found no shortages.

    Warnings
    Tea, green  its level rests on only 3 days; the replay takes average sales for 2 days out
    Jam         no day shows its demand, so there's no advice

    """
  expect run_on(Map.of_pairs([("items", items), ("sales", sales)]), "items sales")
    == CommandResult {
      stdout: expected,
      stderr: "reorder: ignored the sales of 1 unlisted item(s), such as jam\n",
    }
}

test "the largest and the smallest terms get a report" with scenarios {
  days = selling([1_000_000], days: 4)
  shop = Shop {
    items: [
      ("Most,999,1000000,0.0001,0,0", days),
      ("Least,0,1,99.9999,1000000000000,1000000000000", days),
    ],
  }

  expected = """
    Advice from sales up to 2026-12-31
    Item   Model       Days used  Days out     Per day       Level        On hand       On order  Reorder
    Most   bell curve          4         0  1000000.00  1000000043              0              0  now: buy 1,001 packs (1,001,000,000 units)
    Least  bell curve          4         0  1000000.00      999999  1000000000000  1000000000000  in about 2,000,000 days

    Replay from 2026-11-06
    Item   Days  Orders     Sold  Days short  Units short
    Most      4       4  4000000           0            0
    Least     4       4  3999996           4            4

    Shortages in the replay
    Item   Date        Units short
    Least  2026-12-28            1
    Least  2026-12-29            1
    Least  2026-12-30            1
    Least  2026-12-31            1

    Warnings
    Most   its level rests on only 4 days
    Least  its level rests on only 4 days

    """
  expect shop.run("--history-weeks 5200") == success(expected)
}

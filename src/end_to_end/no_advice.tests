// Closed days with no row aren't enough for advice.
import server/scenarios
import ../history { Gaps }
import ./shop { Sale, Shop, december, no_rows, out_for, selling, success, tea_and_jam }

// The history starts on Sunday 2026-11-29, when all three were still in stock.
test "an item that was out on every open day gets no advice" with scenarios {
  in_stock = selling([40], days: 6)
  shop = Shop {
    items: [
      ("Tea,2,1,5,0,0", in_stock + out_for(28)),
      ("Mint,2,1,5,0,0", in_stock + out_for(28)),
      ("Sage,2,1,5,0,0", in_stock + out_for(27) + selling([6])),
    ],
    tonight: december(26),
    closed: [:sun],
    extra_sales: ["Mint,2026-11-29,2,yes"],
  }

  expected = """
    Advice from sales up to 2026-12-26
    Item  Model    Days used  Days out  Per day  Level  On hand  On order  Reorder
    Tea   -                0        27        -      -        0         0  no advice
    Mint  Poisson          1        27     2.00     10        0         0  now: buy 10 packs (10 units)
    Sage  Poisson          2        26     3.00     14        0         0  now: buy 14 packs (14 units)

    Replay from 2026-11-29
    Item  Days  Orders  Sold  Days short  Units short
    Mint    28      28    56           0            0
    Sage    28      27    84           0            0

    The replay found no shortages.

    Warnings
    Tea   no day shows its demand, so there's no advice
    Mint  its level rests on only 1 day; the replay takes average sales for 27 days out; taken as out on 3 days with no row, so add a yes row if it was back sooner
    Sage  its level rests on only 2 days; the replay takes average sales for 26 days out; taken as out on 3 days with no row, so add a yes row if it was back sooner

    """
  expect shop.run("--closed Sun --history-weeks 4 --gaps {each(Gaps.all).name}")
    == success(expected)
}

test "a closed day with no sales is enough for advice only if it has a row" with scenarios {
  (sunday, expected) = each(
    (Sale.yes(0), "tea Poisson 1 6 0.00 0 3 5 not needed"),
    (Sale.no_row, "tea - 0 6 - - 3 5 no advice"),
  )
  shop = Shop { ..tea_and_jam(selling([9]) + [sunday] + out_for(6)), tonight: december(26) }
  expect shop.tea_rows("--closed Sun --history-weeks 1")[0] == expected
}

test "an item whose rows stop gets no advice from closed days alone" with scenarios {
  shop = tea_and_jam(selling([9]) + no_rows(40), selling([1]))
  expect shop.tea_rows("--closed Sun --gaps unavailable --history-weeks 4")[0]
    == "tea - 0 28 - - 3 5 no advice"
}

test "in a shop that's always closed, advice takes a row within the history" with scenarios {
  shop = Shop {
    items: [
      ("Old,1,1,5,0,0", selling([9]) + no_rows(60)),
      ("Stall,1,1,5,0,0", selling([3]) + no_rows(5) + selling([4])),
      ("Unsold,1,1,5,0,0", selling([9]) + no_rows(56) + selling([0]) + no_rows(3)),
    ],
  }

  expected = """
    Advice from sales up to 2026-12-31
    Item    Model    Days used  Days out  Per day  Level  On hand  On order  Reorder
    Old     -                0         0        -      -        0         0  no advice
    Stall   bursty           7         0     1.00      7        0         0  now: buy 7 packs (7 units)
    Unsold  Poisson          7         0     0.00      0        0         0  not needed

    Replay from 2026-12-25
    Item    Days  Orders  Sold  Days short  Units short
    Stall      7       2     7           0            0
    Unsold     7       0     0           0            0

    The replay found no shortages.

    Warnings
    Old     no day shows its demand, so there's no advice
    Stall   its level rests on only 7 days
    Unsold  its level rests on only 7 days

    """
  expect shop.run("--closed 'Mon Tue Wed Thu Fri Sat Sun' --history-weeks 1") == success(expected)
}

// How the replay treats the days when an item was unavailable.
import server/scenarios
import ./shop { Shop, no_rows, out_for, selling, sold_out, success }

test "a day that sold out doesn't hide a shortage" with scenarios {
  tea = selling([10], days: 23) + selling([6, 13]) + sold_out(9) + selling([12, 6])
  expected = """
    Advice from sales up to 2026-12-31
    Item  Model       Days used  Days out  Per day  Level  On hand  On order  Reorder
    Tea   bell curve         27         1     9.89     31       40         0  in about 1 day

    Replay from 2026-11-06
    Item  Days  Orders  Sold  Days short  Units short
    Tea     28      28   273           1            4

    Shortages in the replay
    Item  Date        Units short
    Tea   2026-12-30            4

    Warnings
    Tea  its level rests on only 27 days; the replay takes average sales for 1 day out

    """
  expect Shop { items: [("Tea,2,1,25,40,0", tea)] }.run() == success(expected)
}

test "a delivery arrives during days out" with scenarios {
  honey = selling([1], days: 20) + selling([6]) + out_for(30) + selling([6, 1, 1, 1, 1])
  expected = """
    Advice from sales up to 2026-12-31
    Item   Model    Days used  Days out  Per day  Level  On hand  On order  Reorder
    Honey  Poisson         26        30     1.38     13        5         0  now: buy 8 packs (8 units)

    Replay from 2026-11-06
    Item   Days  Orders  Sold  Days short  Units short
    Honey    56      56    78           0            0

    The replay found no shortages.

    Warnings
    Honey  its level rests on only 26 days; the replay takes average sales for 30 days out

    """
  expect Shop { items: [("Honey,4,1,2,5,0", honey)] }.run() == success(expected)
}

test "days out are replayed at the average, unless no recent day counts" with scenarios {
  saffron = selling([0, 1, 0, 0])
    + out_for(1)
    + selling([0, 1, 0, 0, 1, 0, 0, 1])
    + out_for(2)
    + no_rows(1)
    + selling([0, 2, 0])
    + no_rows(2)
  mace = selling([2, 1, 3, 2]) + out_for(1) + no_rows(8) + out_for(1)
  shop = Shop { items: [("Saffron,3,2,10,1,0", saffron), ("Mace,1,1,5,9,0", mace)] }
  expected = """
    Advice from sales up to 2026-12-31
    Item     Model    Days used  Days out  Per day  Level  On hand  On order  Reorder
    Saffron  Poisson         15         6     0.40      3        1         0  now: buy 1 pack (2 units)
    Mace     Poisson          4        10     2.00      8        9         0  in about 1 day

    Replay from 2026-12-25
    Item     Days  Orders  Sold  Days short  Units short
    Saffron     7       2     4           0            0

    The replay found no shortages.

    Warnings
    Saffron  its level rests on only 15 days; the replay takes average sales for 4 days out
    Mace     its level rests on only 4 days; no recent day could be replayed

    """
  expect shop.run("--replay-weeks 1 --gaps unavailable") == success(expected)
}

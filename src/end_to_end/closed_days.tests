// What --closed makes of an item's history.
import server/scenarios
import ../history { Gaps }
import ./shop { Shop, december, out_for, selling, success }

const milk = selling([40, 38, 44, 41, 36], days: 28)

test "closed Sundays are among the days used, and are replayed as no sales" with scenarios {
  shop = Shop { items: [("Milk,2,12,5,45,48", milk)], closed: [:sun] }
  expected = """
    Advice from sales up to 2026-12-31
    Item  Model       Days used  Days out  Per day  Level  On hand  On order  Reorder
    Milk  bell curve         28         0    34.21    144       45        48  now: buy 5 packs (60 units)

    Replay from 2026-11-06
    Item  Days  Orders  Sold  Days short  Units short
    Milk    28      24   958           0            0

    The replay found no shortages.

    """
  expect shop.run("--closed Sun") == success(expected)
}

test "a row on a closed day is used, and a history still starts at its first row" with scenarios {
  shop = Shop {
    items: [("Milk,2,12,5,45,48", milk), ("Tea,3,6,5,20,0", selling([2, 1, 3], days: 11))],
    closed: [:sun],
    extra_sales: ["Milk,2026-12-20,55,yes"],
  }

  expected = """
    Advice from sales up to 2026-12-31
    Item  Model       Days used  Days out  Per day  Level  On hand  On order  Reorder
    Milk  bell curve         28         0    36.18    146       45        48  now: buy 5 packs (60 units)
    Tea   Poisson            11         0     1.73     11       20         0  in about 6 days

    Replay from 2026-11-06
    Item  Days  Orders  Sold  Days short  Units short
    Milk    28      25  1013           0            0
    Tea     11       4    19           0            0

    The replay found no shortages.

    Warnings
    Tea  its level rests on only 11 days

    """
  expect shop.run("--closed Sun") == success(expected)
}

test "a history may start on a closed day, and an order may fall on one" with scenarios {
  shop = Shop {
    items: [
      ("Flour,5,10,5,20,0,Mill", selling([6, 5, 7, 8], days: 19)),
      ("Oats,1,4,5,30,0,Mill", selling([2, 3, 1], days: 19)),
    ],
    suppliers: ["Mill,Mon,5"],
    tonight: december(19),
    closed: [:sun, :mon],
  }

  expected = """
    Advice from sales up to 2026-12-19
    Item   Model    Days used  Days out  Per day  Level  On hand  On order  Reorder
    Flour  bursty          14         0     4.79     77       20         0  due on Mon: buy 6 packs (60 units)
    Oats   Poisson         14         0     1.36     17       30         0  in about 16 days

    Nothing to order tonight.

    Suppliers
    Supplier  Next order  Packs tonight  Minimum  Under by  Replay orders  Under minimum
    Mill      Mon                     0        5         0              1              0

    Replay from 2026-12-06
    Item   Days  Orders  Sold  Days short  Units short
    Flour    14       1    67           0            0
    Oats     14       1    19           0            0

    The replay found no shortages.

    Warnings
    Flour  its level rests on only 14 days; may run out before an order on Mon could arrive
    Oats   its level rests on only 14 days

    """
  expect shop.run("--closed 'mon SUN' --history-weeks 2") == success(expected)
}

test "an item that's out isn't judged by the days when the shop is closed" with scenarios {
  shop = Shop {
    items: [
      ("Figs,1,6,5,0,0", out_for(28)),
      ("Oil,1,6,5,0,0", selling([7], days: 14) + out_for(14)),
    ],
    closed: [:sun],
  }

  expected = """
    Advice from sales up to 2026-12-31
    Item  Model       Days used  Days out  Per day  Level  On hand  On order  Reorder
    Figs  -                   0        28        -      -        0         0  no advice
    Oil   bell curve         14        14     6.00     18        0         0  now: buy 3 packs (18 units)

    Replay from 2026-11-06
    Item  Days  Orders  Sold  Days short  Units short
    Oil     28      26   168           0            0

    The replay found no shortages.

    Warnings
    Figs  no day shows its demand, so there's no advice
    Oil   its level rests on only 14 days; the replay takes average sales for 14 days out; taken as out on 2 days with no row, so add a yes row if it was back sooner

    """
  expect shop.run("--closed Sun --gaps {each(Gaps.all).name}") == success(expected)
}

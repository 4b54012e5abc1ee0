// Ordering on each supplier's own days, and the two sections that --suppliers adds.
import server/scenarios
import ./shop { Shop, december, out_for, selling, success }

const milk = selling([38, 42, 40, 44, 36, 41, 39], days: 28)
const rice = selling([2, 0, 3, 1, 2, 4, 2], days: 28)
const cream = selling([9, 11, 10, 12, 8, 10, 10], days: 28)

test "each item is ordered on its own supplier's days" with scenarios {
  shop = Shop {
    items: [
      ("Milk,2,12,5,130,48,Dairy", milk),
      ("Rice,3,6,5,20,0,Grocer", rice),
      ("Cream,2,6,5,40,0,Dairy", cream),
    ],
    suppliers: ["Dairy,Mon Thu,10", "Grocer,Mon,0"],
  }

  expected = """
    Advice from sales up to 2026-12-31
    Item   Model       Days used  Days out  Per day  Level  On hand  On order  Reorder
    Milk   bell curve         28         0    40.00    250      130        48  now: buy 6 packs (72 units)
    Rice   Poisson            28         0     2.00     28       20         0  due on Mon
    Cream  bell curve         28         0    10.00     65       40         0  now: buy 5 packs (30 units)

    Orders tonight
    Supplier  Item   Packs  Units
    Dairy     Milk       6     72
    Dairy     Cream      5     30

    Suppliers
    Supplier  Next order  Packs tonight  Minimum  Under by  Replay orders  Under minimum
    Dairy     tonight                11       10         0              4              0
    Grocer    Mon                     0        0         0              2              0

    Replay from 2026-12-18
    Item   Days  Orders  Sold  Days short  Units short
    Milk     14       4   560           0            0
    Rice     14       2    28           0            0
    Cream    14       4   140           0            0

    The replay found no shortages.

    """
  expect shop.run("--replay-weeks 2") == success(expected)
}

test "without --suppliers, the supplier column is ignored" with scenarios {
  shop = Shop {
    items: [
      ("Milk,2,12,5,130,48,Dairy", milk),
      ("Rice,3,6,5,20,0,Grocer", rice),
      ("Cream,2,6,5,40,0,", cream),
    ],
  }

  expected = """
    Advice from sales up to 2026-12-31
    Item   Model       Days used  Days out  Per day  Level  On hand  On order  Reorder
    Milk   bell curve         28         0    40.00    127      130        48  in about 2 days
    Rice   Poisson            28         0     2.00     13       20         0  in about 4 days
    Cream  bell curve         28         0    10.00     33       40         0  in about 1 day

    Replay from 2026-12-18
    Item   Days  Orders  Sold  Days short  Units short
    Milk     14      14   560           0            0
    Rice     14       5    28           0            0
    Cream    14      14   140           0            0

    The replay found no shortages.

    """
  expect shop.run("--replay-weeks 2") == success(expected)
}

test "a supplier with all seven days only adds the two sections" with scenarios {
  shop = Shop {
    items: [
      ("Milk,2,12,5,45,48,Dairy", milk),
      ("Rice,3,6,5,20,0,Grocer", rice),
      ("Cream,2,6,5,20,0,Dairy", cream),
    ],
    suppliers: ["Grocer,Mon Tue Wed Thu Fri Sat Sun,0", "Dairy,sun SAT Fri thu  Wed Tue Mon,6"],
  }

  expected = """
    Advice from sales up to 2026-12-31
    Item   Model       Days used  Days out  Per day  Level  On hand  On order  Reorder
    Milk   bell curve         28         0    40.00    127       45        48  now: buy 3 packs (36 units)
    Rice   Poisson            28         0     2.00     13       20         0  in about 4 days
    Cream  bell curve         28         0    10.00     33       20         0  now: buy 3 packs (18 units)

    Orders tonight
    Supplier  Item   Packs  Units
    Dairy     Milk       3     36
    Dairy     Cream      3     18

    Suppliers
    Supplier  Next order  Packs tonight  Minimum  Under by  Replay orders  Under minimum
    Grocer    tonight                 0        0         0              5              0
    Dairy     tonight                 6        6         0             14             10

    Replay from 2026-12-18
    Item   Days  Orders  Sold  Days short  Units short
    Milk     14      14   560           0            0
    Rice     14       5    28           0            0
    Cream    14      14   140           0            0

    The replay found no shortages.

    """
  expect shop.run("--replay-weeks 2") == success(expected)
}

test "between order evenings, items are due or wait for a later one" with scenarios {
  days = selling([10], days: 28)
  shop = Shop {
    items: [
      ("Buns,2,5,5,50,10,Baker", days),
      ("Rolls,2,5,5,49,10,Baker", days),
      ("Bagels,2,5,5,91,0,Baker", days),
      ("Scones,2,5,5,130,0,Baker", days),
      ("Tarts,2,5,5,131,0,Baker", days),
    ],
    suppliers: ["Baker,Mon,4"],
  }

  expected = """
    Advice from sales up to 2026-12-31
    Item    Model       Days used  Days out  Per day  Level  On hand  On order  Reorder
    Buns    bell curve         28         0    10.00     91       50        10  due on Mon
    Rolls   bell curve         28         0    10.00     91       49        10  due on Mon
    Bagels  bell curve         28         0    10.00     91       91         0  in about 4 days
    Scones  bell curve         28         0    10.00     91      130         0  in about 4 days
    Tarts   bell curve         28         0    10.00     91      131         0  in about 11 days

    Nothing to order tonight.

    Suppliers
    Supplier  Next order  Packs tonight  Minimum  Under by  Replay orders  Under minimum
    Baker     Mon                     0        4         0              1              0

    Replay from 2026-12-25
    Item    Days  Orders  Sold  Days short  Units short
    Buns       7       1    70           0            0
    Rolls      7       1    70           0            0
    Bagels     7       1    70           0            0
    Scones     7       1    70           0            0
    Tarts      7       1    70           0            0

    The replay found no shortages.

    Warnings
    Rolls  may run out before an order on Mon could arrive

    """
  expect shop.run("--replay-weeks 1") == success(expected)
}

test "a weekly order's shortages and warnings are reported" with scenarios {
  var flour = selling([1], days: 90)
  for at in [25, 55, 81] { flour[at] = :yes(12) }
  for at in [77, 78] { flour[at] = :no(0) }
  shop = Shop { items: [("Flour,2,4,5,3,0,Mill", flour)], suppliers: ["Mill,Fri,0"] }
  expected = """
    Advice from sales up to 2026-12-31
    Item   Model    Days used  Days out  Per day  Level  On hand  On order  Reorder
    Flour  Poisson         88         2     1.38     20        3         0  due on Fri

    Nothing to order tonight.

    Suppliers
    Supplier  Next order  Packs tonight  Minimum  Under by  Replay orders  Under minimum
    Mill      Fri                     0        0         0              3              0

    Replay from 2026-12-11
    Item   Days  Orders  Sold  Days short  Units short
    Flour    21       3    32           1            1

    Shortages in the replay
    Item   Date        Units short
    Flour  2026-12-27            1

    Warnings
    Flour  the replay takes average sales for 2 days out; its level was raised from 18, which past sales outran in 21 of 72 stretches; may run out before an order on Fri could arrive

    """
  expect shop.run("--replay-weeks 3") == success(expected)
}

test "tonight's orders are listed by supplier, with no commas in numbers" with scenarios {
  shop = Shop {
    items: [
      ("Milk,2,12,5,0,0,Dairy", selling([40], days: 9)),
      ("Salt,0,1,5,0,0,Mine", selling([1000], days: 9)),
    ],
    suppliers: ["Mine,Thu,1000000", "Dairy,Mon Thu,0"],
  }

  expected = """

    Orders tonight
    Supplier  Item  Packs  Units
    Mine      Salt   7001   7001
    Dairy     Milk     21    252

    Suppliers
    Supplier  Next order  Packs tonight  Minimum  Under by  Replay orders  Under minimum
    Mine      tonight              7001  1000000    992999              2              2
    Dairy     tonight                21        0         0              3              0

    """
  expect shop.run().stdout.contains(expected)
  expect Shop { ..shop, suppliers: ["Mine,Fri,0", "Dairy,Mon,0"] }.run().stdout
    .contains("due on Fri\n\nNothing to order tonight.\n\n")
}

test "an order under its minimum is pointed out, and isn't changed" with scenarios {
  shop = Shop {
    items: [
      ("Jam,1,6,5,10,6,Farm", selling([5], days: 28)),
      ("Soap,0,10,5,0,0,Depot", selling([3], days: 28)),
      ("Eggs,1,12,5,30,0,Farm", selling([12], days: 9)),
      ("Figs,1,4,5,0,0,Farm", out_for(1)),
      ("Wicks,0,1,60,0,0,Depot", selling([1]) + selling([0], days: 27)),
    ],
    suppliers: ["Depot,Sun Wed,3", "Cellar,Sat Tue,8", "Farm,Wed Sun,7"],
    tonight: december(27),
  }

  expected = """
    Advice from sales up to 2026-12-27
    Item   Model       Days used  Days out  Per day  Level  On hand  On order  Reorder
    Jam    bell curve         28         0     5.00     26       10         6  now: buy 2 packs (12 units)
    Soap   bell curve         28         0     3.00     13        0         0  now: buy 2 packs (20 units)
    Eggs   bell curve          9         0    12.00     61       30         0  now: buy 3 packs (36 units)
    Figs   -                   0         1        -      -        0         0  no advice
    Wicks  Poisson            28         0     0.04      0        0         0  not needed

    Orders tonight
    Supplier  Item  Packs  Units
    Depot     Soap      2     20
    Farm      Jam       2     12
    Farm      Eggs      3     36

    Suppliers
    Supplier  Next order  Packs tonight  Minimum  Under by  Replay orders  Under minimum
    Depot     tonight                 2        3         1              3              3
    Cellar    Tue                     0        8         0              0              0
    Farm      tonight                 5        7         2              4              3

    Replay from 2026-12-14
    Item   Days  Orders  Sold  Days short  Units short
    Jam      14       4    70           0            0
    Soap     14       3    42           0            0
    Eggs      9       3   108           0            0
    Wicks    14       0     0           0            0

    The replay found no shortages.

    Warnings
    Eggs   its level rests on only 9 days
    Figs   no day shows its demand, so there's no advice
    Wicks  it sells, but so little that the accepted risk allows holding none

    """
  expect shop.run("--replay-weeks 2") == success(expected)
}

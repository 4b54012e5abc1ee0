// A level that an item's own sales outran too often is raised.
import server/scenarios
import ./shop { Shop, selling, success }

test "a level that the item's own history outruns is raised" with scenarios {
  flour = selling(List.filled(29, 1) + [12], days: 120)
  var rice = copy flour
  rice[10] = :no(0)
  shop = Shop { items: [("Flour,7,1,5,20,0", flour), ("Rice,7,1,5,20,0", rice)] }
  expected = """
    Advice from sales up to 2026-12-31
    Item   Model    Days used  Days out  Per day  Level  On hand  On order  Reorder
    Flour  Poisson        120         0     1.37     19       20         0  in about 1 day
    Rice   Poisson        119         1     1.37     19       20         0  in about 1 day

    Replay from 2026-11-06
    Item   Days  Orders  Sold  Days short  Units short
    Flour    56      56    78           0            0
    Rice     56      56    78           0            0

    The replay found no shortages.

    Warnings
    Flour  its level was raised from 17, which past sales outran in 25 of 113 stretches
    Rice   its level was raised from 17, which past sales outran in 25 of 105 stretches

    """
  expect shop.run() == success(expected)
}

test "raising a level takes 28 stretches, and over 5 points more than the risk" with scenarios {
  busy_week = selling([1, 1, 1, 4, 1, 1, 1])
  month = selling([0, 1, 1, 4, 1, 1, 1], days: 21) + busy_week
  shop = Shop {
    items: [
      ("Four,0,1,5,0,0", month + selling([1], days: 12)),
      ("Five,0,1,5,0,0", month + busy_week + selling([1], days: 5)),
      ("Brief,0,1,5,0,0", month[..27]),
      ("Month,0,1,5,0,0", month),
    ],
  }

  expected = """
    Advice from sales up to 2026-12-31
    Item   Model    Days used  Days out  Per day  Level  On hand  On order  Reorder
    Four   Poisson         40         0     1.23      3        0         0  now: buy 3 packs (3 units)
    Five   Poisson         40         0     1.30      4        0         0  now: buy 4 packs (4 units)
    Brief  Poisson         27         0     1.33      3        0         0  now: buy 3 packs (3 units)
    Month  Poisson         28         0     1.32      4        0         0  now: buy 4 packs (4 units)

    Replay from 2026-11-06
    Item   Days  Orders  Sold  Days short  Units short
    Four     40      37    45           4            4
    Five     40      37    52           0            0
    Brief    27      24    32           4            4
    Month    28      25    37           0            0

    Shortages in the replay
    Item   Date        Units short
    Four   2026-11-25            1
    Four   2026-12-02            1
    Four   2026-12-09            1
    Four   2026-12-16            1
    Brief  2026-12-08            1
    Brief  2026-12-15            1
    Brief  2026-12-22            1
    Brief  2026-12-29            1

    Warnings
    Five   its level was raised from 3, which past sales outran in 5 of 40 stretches
    Brief  its level rests on only 27 days
    Month  its level was raised from 3, which past sales outran in 4 of 28 stretches

    """
  expect shop.run() == success(expected)
}

test "one huge sale doesn't make a daily seller not needed" with scenarios {
  var year = selling([2], days: 364)
  year[99] = :yes(5000)
  shop = Shop {
    items: [("Tea,1,1,10,0,0", year), ("Coffee,1,1,1,0,0", year), ("Cocoa,1,1,95,0,0", year)],
  }

  expected = """
    Advice from sales up to 2026-12-31
    Item    Model   Days used  Days out  Per day  Level  On hand  On order  Reorder
    Tea     bursty        364         0    15.73      4        0         0  now: buy 4 packs (4 units)
    Coffee  bursty        364         0    15.73    715        0         0  now: buy 715 packs (715 units)
    Cocoa   bursty        364         0    15.73      0        0         0  not needed

    Replay from 2026-12-25
    Item    Days  Orders  Sold  Days short  Units short
    Tea        7       7    14           0            0
    Coffee     7       7    14           0            0
    Cocoa      7       0     0           7           14

    Shortages in the replay
    Item   Date        Units short
    Cocoa  2026-12-25            2
    Cocoa  2026-12-26            2
    Cocoa  2026-12-27            2
    Cocoa  2026-12-28            2
    Cocoa  2026-12-29            2
    Cocoa  2026-12-30            2
    Cocoa  2026-12-31            2

    Warnings
    Tea    its level was raised from 0, which past sales outran in 363 of 363 stretches
    Cocoa  it sells, but so little that the accepted risk allows holding none

    """
  expect shop.run("--replay-weeks 1") == success(expected)
}

test "a level is raised only as far as it has to be" with scenarios {
  days = selling([2, 2, 1, 5, 2, 2, 2, 1, 2, 5, 2, 2, 1, 2, 2, 6, 2, 1, 2, 2])
    + selling([2, 6, 1, 2, 2, 2, 2, 7, 2, 2, 2, 2, 1, 7, 2, 2, 2, 8, 2, 8])
  shop = Shop {
    items: [
      ("Salt,0,1,5,5,0", days),
      ("Soap,0,4,4.9,5,0", days),
      ("Wax,0,1,10,6,0", days),
      ("Pins,0,1,15,6,0", days),
    ],
  }

  expected = """
    Advice from sales up to 2026-12-31
    Item  Model    Days used  Days out  Per day  Level  On hand  On order  Reorder
    Salt  Poisson         40         0     2.75      6        5         0  now: buy 1 pack (1 unit)
    Soap  Poisson         40         0     2.75      7        5         0  now: buy 1 pack (4 units)
    Wax   Poisson         40         0     2.75      5        6         0  in about 1 day
    Pins  Poisson         40         0     2.75      4        6         0  in about 1 day

    Replay from 2026-12-25
    Item  Days  Orders  Sold  Days short  Units short
    Salt     7       7    26           3            5
    Soap     7       5    31           0            0
    Wax      7       7    23           3            8
    Pins     7       7    20           3           11

    Shortages in the replay
    Item  Date        Units short
    Salt  2026-12-25            1
    Salt  2026-12-29            2
    Salt  2026-12-31            2
    Wax   2026-12-25            2
    Wax   2026-12-29            3
    Wax   2026-12-31            3
    Pins  2026-12-25            3
    Pins  2026-12-29            4
    Pins  2026-12-31            4

    Warnings
    Soap  its level was raised from 6, which past sales outran in 4 of 40 stretches

    """
  expect shop.run("--replay-weeks 1") == success(expected)
}

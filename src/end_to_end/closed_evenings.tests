// Orders that fall due on an evening when the shop is closed.
import server/scenarios { CommandResult }
import ../schedule { OrderDays, Weekday, Weekdays }
import ./shop { Shop, december, selling, success }

test "an order that's due on a closed Sunday gets its amount on Saturday" with scenarios {
  shop = Shop {
    items: [
      ("Milk,1,12,5,0,0,Dairy", selling([40], days: 36)),
      ("Eggs,1,6,5,33,18,Farm", selling([10], days: 36)),
      ("Cream,1,6,5,200,0,Dairy", selling([10], days: 36)),
      ("Rice,1,6,5,5,0,Grocer", selling([2], days: 36)),
      ("Buns,1,5,5,20,0,Baker", selling([10], days: 36)),
    ],
    suppliers: ["Dairy,Sun,2", "Farm,Wed Sun,2", "Grocer,Mon,2", "Baker,Sat Sun,2"],
    tonight: december(26),
    closed: [:sun],
  }

  expected = """
    Advice from sales up to 2026-12-26
    Item   Model       Days used  Days out  Per day  Level  On hand  On order  Reorder
    Milk   bell curve         28         0    34.29    341        0         0  due on Sun: buy 29 packs (348 units)
    Eggs   bell curve         28         0     8.57     56       33        18  due on Sun: buy 1 pack (6 units)
    Cream  bell curve         28         0     8.57     85      200         0  in about 15 days
    Rice   bell curve         28         0     1.71     17        5         0  due on Mon
    Buns   bell curve         28         0     8.57     76       20         0  now: buy 12 packs (60 units)

    Orders tonight
    Supplier  Item  Packs  Units
    Baker     Buns     12     60

    Suppliers
    Supplier  Next order  Packs tonight  Minimum  Under by  Replay orders  Under minimum
    Dairy     Sun                     0        2         0              3              0
    Farm      Sun                     0        2         0              7              0
    Grocer    Mon                     0        2         0              4              1
    Baker     tonight                12        2         0              4              0

    Replay from 2026-11-29
    Item   Days  Orders  Sold  Days short  Units short
    Milk     28       3   960           0            0
    Eggs     28       7   240           0            0
    Cream    28       3   240           0            0
    Rice     28       4    48           0            0
    Buns     28       4   240           0            0

    The replay found no shortages.

    Warnings
    Milk  may run out before an order on Sun could arrive
    Rice  may run out before an order on Mon could arrive

    """
  expect shop.run("--closed Sun --history-weeks 4") == success(expected)
}

test "an order gets no amount while there's an open day to come" with scenarios {
  shop = Shop {
    items: [
      ("Milk,1,12,5,0,0,Dairy", selling([40], days: 35)),
      ("Buns,1,5,5,20,0,Baker", selling([10], days: 35)),
    ],
    suppliers: ["Dairy,Sun,2", "Baker,Sat Sun,2"],
    tonight: december(25),
    closed: [:sun],
  }

  expected = """
    Advice from sales up to 2026-12-25
    Item  Model       Days used  Days out  Per day  Level  On hand  On order  Reorder
    Milk  bell curve         28         0    34.29    341        0         0  due on Sun
    Buns  bell curve         28         0     8.57     76       20         0  due on Sat

    Nothing to order tonight.

    Suppliers
    Supplier  Next order  Packs tonight  Minimum  Under by  Replay orders  Under minimum
    Dairy     Sun                     0        2         0              4              0
    Baker     Sat                     0        2         0              4              0

    Replay from 2026-11-28
    Item  Days  Orders  Sold  Days short  Units short
    Milk    28       4   960           0            0
    Buns    28       4   240           0            0

    The replay found no shortages.

    Warnings
    Milk  may run out before an order on Sun could arrive

    """
  expect shop.run("--closed Sun --history-weeks 4") == success(expected)
}

// Returns the level in tea's advice, and the evening and the units of any amount that it gives.
fn read_advice(outcome: CommandResult, tonight: Weekday) -> (Int, (Weekday, Int)?) {
  words = outcome.stdout.lines()[2].replace("bell curve", "bell").words().map(word => "{word}")
  level = words[5].to_int() else panic("tea has a level")
  at = words.find("buy") else return (level, none)
  units = words[at + 3].trim_prefix("(").to_int() else panic("the units follow the packs")
  evening = Weekday.from_name(words[at - 1].trim_suffix(":").lower_ascii()) else tonight
  (level, (evening, units))
}

// The buyer sells 10 on each open day, asks that night, and buys just what they were last told to.
// They also trade on the first day, since the shop may be closed on all seven.
test "asking after each open day gives the amount for every order evening, and for no other" (
  closed: Weekdays,
  order_days: OrderDays,
  start: Weekday,
  first_stock: u8,
) with scenarios {
  closed_text = Weekdays { weekdays: Weekday.all.filter(day => closed.has(day)) }
  order_text = Weekdays { weekdays: Weekday.all.filter(day => order_days.has(day)) }
  options = if closed.weekdays.is_empty() { "" } else { "--closed '{closed_text}'" }
  var days = selling([10], days: 7), stock = Int(first_stock), level = 0
  var told: (Weekday, Int)? = none
  for later in 0..8 {
    tonight = start.plus(later)
    if later > 0 and closed.has(tonight) {
      days.push(:no_row)
    } else {
      expect told is none  // Today's sales would have made an earlier amount too small.
      days.push(:yes(10))
      stock = max(stock - 10, 0)
      shop = Shop {
        items: [("tea,1,6,5,{stock},0,Grocer", days)],
        suppliers: ["Grocer,{order_text},0"],
        tonight: december(14 + Int(start) + later),  // The 14th is a Monday.
      }

      (level, told) = read_advice(shop.run(options), tonight)
    }

    if order_days.has(tonight) {
      if told is some((evening, units)) {
        expect evening == tonight and units > 0 and units % 6 == 0
        stock += units
        expect stock < level + 6
      }

      expect stock >= level
      told = none
    }
  }
}

test "an amount is the same whether it's bought now or after two closed days" with scenarios {
  var flour = selling([1], days: 89)
  for at in [16, 44, 72] { flour[at] = :yes(14) }
  shop = Shop {
    items: [
      ("Salt,0,1,5,0,0,Mine", selling([1000], days: 40)),
      ("Sand,0,1,5,0,0,Pit", selling([1000], days: 40)),
      ("Flour,1,4,15,3,0,Pit", flour),
    ],
    suppliers: ["Mine,Sat,10000", "Pit,Mon,0"],
    tonight: december(26),
    closed: [:sun, :mon],
  }

  expected = """
    Advice from sales up to 2026-12-26
    Item   Model   Days used  Days out  Per day  Level  On hand  On order  Reorder
    Salt   bursty         40         0   750.00   7292        0         0  now: buy 7,292 packs (7,292 units)
    Sand   bursty         40         0   750.00   7292        0         0  due on Mon: buy 7,292 packs (7,292 units)
    Flour  bursty         89         0     1.17     19        3         0  due on Mon: buy 4 packs (16 units)

    Orders tonight
    Supplier  Item  Packs  Units
    Mine      Salt   7292   7292

    Suppliers
    Supplier  Next order  Packs tonight  Minimum  Under by  Replay orders  Under minimum
    Mine      tonight              7292    10000      2708              1              1
    Pit       Mon                     0        0         0              0              0

    Replay from 2026-12-20
    Item   Days  Orders  Sold  Days short  Units short
    Salt      7       1  5000           0            0
    Sand      7       0  5000           0            0
    Flour     7       0     5           0            0

    The replay found no shortages.

    Warnings
    Sand   may run out before an order on Mon could arrive
    Flour  its level was raised from 16, which past sales outran in 24 of 82 stretches; may run out before an order on Mon could arrive

    """
  expect shop.run("--closed 'Sun Mon' --gaps refuse --replay-weeks 1") == success(expected)
}

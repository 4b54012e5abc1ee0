import ./quantities { DailyUnits }
import ./helpers { Few, ShortLead, days_of }

// None stands for a day that doesn't count.
fn totals_of(sales: [DailyUnits?], lead_days: LeadDays, wait: Wait) -> List<Stock> {
  totals(days_of(sales).filter(day => day.was_available), lead_days, wait)
}

test "stretches overlap, and one that sells just the level doesn't outrun it" {
  expect tally(totals_of([1, 4, 2, 3, 3], 1, 1), 5) == Stretches { count: 4, outran: 2 }
}

test "a stretch is as long as the lead time and the wait" {
  expect tally(totals_of([1, 4, 2, 3, 3], 1, 3), 10) == Stretches { count: 2, outran: 1 }
}

test "no stretch crosses a day that doesn't count" {
  expect tally(totals_of([1, 9, none, 9, 1, 1], 1, 1), 10) == Stretches { count: 3, outran: 0 }
}

test "a history shorter than a stretch has none" {
  expect tally(totals_of([9, 9], each(2, 999), 1), 0) == Stretches { count: 0, outran: 0 }
}

test "matches a plain model" (sales: List<Few?>, lead_days: ShortLead, wait: Wait, level: Few) {
  var expected = Stretches { count: 0, outran: 0 }
  for at in 0..sales.size {
    stretch = sales[at..].first_items(lead_days + wait).filter_map(units => units)
    if stretch.size < lead_days + wait { continue }
    expected.count += 1
    if stretch.sum(units => Int(units)) > level { expected.outran += 1 }
  }

  expect tally(
    totals_of(sales.map(sold => sold.map(units => DailyUnits(units))), lead_days, wait),
    level,
  ) == expected
}

test "raising a level takes at least 28 stretches" {
  expect not Stretches { count: 27, outran: 27 }.outran_too_often(5)
  expect Stretches { count: 28, outran: 3 }.outran_too_often(5)
}

test "raising a level takes more than 5 points above the risk" {
  expect not Stretches { count: 1000, outran: 57 }.outran_too_often(0.7)
  expect Stretches { count: 1000, outran: 57 }.outran_too_often(0.6999)
  expect not Stretches { count: 28, outran: 28 }.outran_too_often(each(95, 99.9999))
}

test "a level is raised to the lowest that few enough stretches outran" {
  // At a risk of 5, four of these 40 may outrun it.
  sales: List<Stock> = List.filled_by(40, at => 10 * (40 - at))
  expect raise(each(0, 359, 360), sales, 5) == 360
  expect raise(361, sales, 5) == 361 and raise(999, sales, 5) == 999
  expect raise(0, sales, 4.9999) == 370
  expect raise(0, sales, 95) == 0
  expect raise(0, sales[..27], 5) == 0 and raise(0, [], 5) == 0
}

test "stretches that tie are all covered together" {
  expect raise(3, List.filled(28, Stock(4)), each(0.0001, 94.9999)) == 4
}

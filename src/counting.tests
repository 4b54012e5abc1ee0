import ./helpers { available, out }

test "a day that ran out only counts if it beat the average available day" {
  days = [available(1, 4), out(2, 0), available(3, 0), out(4, 2), out(5, 3)]
  expect demand_days(days) == [available(1, 4), available(3, 0), out(5, 3)]
}

test "an item that always sold out is judged by what it did sell" {
  expect demand_days([out(1, 6), out(2, 0), out(3, 1)]) == [out(1, 6), out(3, 1)]
}

test "unavailable days never lower the average demand" (days: List<Day>) {
  in_stock = days.filter(day => day.was_available)
  counted = demand_days(days)
  expect units_sold(counted) * in_stock.size >= units_sold(in_stock) * counted.size
}

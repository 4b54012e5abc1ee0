import ./helpers { available, march, out, weekly }
import ./schedule { Weekday, every_day, no_days }

// These are days with no row, as they're filled in.
fn no_sales(day: Int, source: Source) -> Day { Day { ..available(day, 0), source } }
fn taken_as_out(day: Int, source: Source) -> Day { Day { ..out(day, 0), source } }

fn history_of(records: [Day]) -> History {
  var history = History.new()
  for record in records { history.add(record) }
  history
}

test "records are put in order, and those outside the period are left out" {
  history =
    history_of([available(4, 40), available(1, 10), out(3, 0), available(5, 50), available(2, 20)])
  expect history.days(march(2), march(4), :refuse, no_days)
    == [available(2, 20), out(3, 0), available(4, 40)]
}

test "a day can't be recorded twice" {
  expect history_of([available(1, 5), out(1, 0)]) fails RepeatedDay { .. }
}

test "the days before an item's first record aren't gaps" {
  expect history_of([available(9, 1)]).days(march(1), march(9), each(Gaps.all), no_days)
    == [available(9, 1)]
  expect history_of([]).days(march(1), march(9), each(Gaps.all), no_days).is_empty()
}

test "a gap is refused, at the start, in the middle or at the end" {
  missing = each(2, 3, 4)
  history = history_of([1, 2, 3, 4].filter(day => day != missing).map(day => available(day, 1)))
  expect history.days(march(2), march(4), :refuse, no_days) fails MissingDay { date }
    and date == march(missing)
}

test "gaps can be days when the item was unavailable" {
  expect history_of([available(1, 5), available(3, 6)])
      .days(march(1), march(4), :unavailable, no_days)
    == [
      available(1, 5),
      taken_as_out(2, :unavailable_gap),
      available(3, 6),
      taken_as_out(4, :unavailable_gap),
    ]
}

test "gaps can be days with no sales, but not while the shelf is empty" {
  history = history_of([available(1, 5), out(3, 2), available(6, 1)])
  expect history.days(march(1), march(7), :zero, no_days) == [
    available(1, 5),
    no_sales(2, :zero_gap),
    out(3, 2),
    taken_as_out(4, :zero_gap),
    taken_as_out(5, :zero_gap),
    available(6, 1),
    no_sales(7, :zero_gap),
  ]
  expect history.days(march(5), march(6), :zero, no_days)
    == [taken_as_out(5, :zero_gap), available(6, 1)]
}

// March 8 is a Sunday.
test "closed days with no record had no sales, whatever other gaps mean" {
  history = history_of([available(7, 5), available(10, 6)])
  gaps = each(Gaps.all)
  expect history.days(march(1), march(10), gaps, weekly([:sun, :mon]))
    == [available(7, 5), no_sales(8, :closed), no_sales(9, :closed), available(10, 6)]
  expect history.days(march(9), march(9), gaps, weekly([:sun, :mon])) == [no_sales(9, :closed)]
}

test "a record on a closed day is kept" {
  records = [each(available(7, 5), out(7, 0)), each(available(8, 9), available(8, 0), out(8, 2))]
  expect history_of(records).days(march(7), march(8), each(Gaps.all), weekly([:sun])) == records
}

test "an open day with no record is still a gap" {
  history = history_of([available(7, 5)])
  expect history.days(march(8), march(9), :refuse, weekly([:sun])) fails MissingDay { date }
    and date == march(9)
  expect history.days(march(8), march(9), :zero, weekly([:sun]))
    == [no_sales(8, :closed), no_sales(9, :zero_gap)]
  expect history.days(march(8), march(9), :unavailable, weekly([:sun]))
    == [no_sales(8, :closed), taken_as_out(9, :unavailable_gap)]
}

test "an empty shelf stays empty while the shop is closed" {
  history = history_of([out(7, 2), available(10, 6)])
  gaps = each(Gaps.all)
  expect history.days(march(7), march(10), gaps, weekly([:sun, :mon]))
    == [out(7, 2), taken_as_out(8, :closed), taken_as_out(9, :closed), available(10, 6)]
  expect history.days(march(9), march(9), gaps, weekly([:sun, :mon])) == [taken_as_out(9, :closed)]
}

test "a closed day is out after a gap that's taken as out, even one before the period" {
  history = history_of([available(6, 5)])
  expect history.days(march(7), march(8), :unavailable, weekly([:sun]))
    == [taken_as_out(7, :unavailable_gap), taken_as_out(8, :closed)]
  expect history.days(march(8), march(8), :unavailable, weekly([:sun]))
    == [taken_as_out(8, :closed)]
  expect history.days(march(8), march(8), each(:refuse, :zero), weekly([:sun]))
    == [no_sales(8, :closed)]
}

test "one open day in the week is enough for a gap" {
  history = history_of([available(1, 5)])
  expect history.days(march(29), march(29), :unavailable, weekly(Weekday.all[1..]))
    == [taken_as_out(29, :closed)]
  expect history.days(march(29), march(29), each(Gaps.all), every_day) == [no_sales(29, :closed)]
}

test "a day is presumed out unless a row or --gaps unavailable says that it was" {
  expect taken_as_out(8, each(:closed, :zero_gap)).is_presumed_out()
  expect not each(out(8, 0), taken_as_out(8, :unavailable_gap)).is_presumed_out()
  expect not no_sales(8, each(:closed, :zero_gap)).is_presumed_out()
}

fn ordering_on(weekdays: [Weekday]) -> OrderDays { Weekdays { weekdays } }

test "a date has its weekday, even at the ends of the calendar" {
  expect weekday_of(Date { year: 2026, month: 12, day: 31 }) == :thu
  expect weekday_of(Date { year: 2026, month: 12, day: 27 }) == :sun
  expect weekday_of(Date { year: 0, month: 1, day: 1 }) == :sat
  expect weekday_of(Date { year: 9999, month: 12, day: 31 }) == :fri
}

test "counting days from a weekday agrees with the calendar" (date: Date, days: u16) {
  later = date.plus_days(days) else return
  expect weekday_of(date).plus(days) == weekday_of(later)
}

test "the next order evening may be this one, or in the next week" {
  order_days = ordering_on([:thu, :mon])
  expect Weekday.all.map(evening => order_days.days_until_next(evening)) == [0, 2, 1, 0, 3, 2, 1]
}

test "the wait is the most days from one order evening to the next" {
  expect ordering_on([each(Weekday.all)]).wait() == 7
  expect ordering_on([:mon, :thu]).wait() == 4
  expect ordering_on([:sun, :mon]).wait() == 6
  expect ordering_on([:fri, :mon, :wed]).wait() == 3
  expect every_day.wait() == 1
}

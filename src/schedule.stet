// Days of the week, and the waits between the evenings when a supplier takes orders.
import time { Date, epoch_day }

pub table Weekday | title: Str {
  mon             | "Mon"
  tue             | "Tue"
  wed             | "Wed"
  thu             | "Thu"
  fri             | "Fri"
  sat             | "Sat"
  sun             | "Sun"
}

pub fn weekday_of(date: Date) -> Weekday {
  // Days are counted from 1970-01-01, which was a Thursday.
  claim result == Weekday.thu.plus(epoch_day(date))

  Weekday.all[date.weekday() - 1]
}

pub fn Weekday.plus(self, days: Int) -> Weekday {
  claim (Int(self) + days - Int(result)) % 7 == 0

  Weekday.all[(Int(self) + days.floor_mod(7)) % 7]
}

// The days from one order evening to the next.
pub type Wait = Int where 1 <= it <= 7

// Some days of the week, such as those when the shop is closed.
// There may be none, though that can't be written in a file or an option.
pub data Weekdays { weekdays: List<Weekday> }

Weekdays is Shown {
  fn text(self) -> Text { @weekdays.map(weekday => weekday.title).join(" ") }
}

pub Weekdays is FromText {
  misfit = "must be one or more of Mon Tue Wed Thu Fri Sat Sun, with spaces between and none twice"

  fn read(text: Str) -> Weekdays? {
    var weekdays = List<Weekday>()
    for word in text.split(' ') {
      if word.is_empty() { continue }
      weekday = try Weekday.from_name(word.lower_ascii())
      if weekdays.has(weekday) { return none }
      weekdays.push(weekday)
    }

    if weekdays.is_empty() { none } else { Weekdays { weekdays } }
  }
}

pub const no_days = Weekdays { weekdays: [] }
pub const every_day: OrderDays = Weekdays { weekdays: [:mon, :tue, :wed, :thu, :fri, :sat, :sun] }

pub fn Weekdays.has(self, weekday: Weekday) -> Bool { @weekdays.has(weekday) }

// The weekdays on whose evenings a supplier takes orders.
pub type OrderDays = Weekdays where not it.weekdays.is_empty()

// Returns the days to the first order evening on or after this one.
pub fn OrderDays.days_until_next(self, evening: Weekday) -> Int {
  claim 0 <= result < 7 and @has(evening.plus(result))
  claim every sooner in 0..result { not @has(evening.plus(sooner)) }

  for days in 0..7 {
    if @has(evening.plus(days)) { return days }
  }

  panic("every week has an order evening")
}

// Returns the days from tonight to the first order evening that's at least `earliest` days away.
pub fn OrderDays.first_from(self, tonight: Weekday, earliest: Int) -> Int {
  claim result >= earliest and @has(tonight.plus(result))
  claim every sooner in earliest..result { not @has(tonight.plus(sooner)) }

  evening = tonight.plus(earliest)
  first = earliest + @days_until_next(evening)
  prove every days in earliest..=first { tonight.plus(days) == evening.plus(days - earliest) }

  first
}

// Returns the most days from one order evening to the next.
pub fn OrderDays.wait(self) -> Wait {
  // Any that many evenings in a row have an order evening among them.
  claim every evening: Weekday { @days_until_next(evening) < result }

  // After one order evening, the next really is that far off.
  claim any evening in Weekday.all {
    @has(evening) and 1 + @days_until_next(evening.plus(1)) == result
  }

  // The evening that's furthest from the next order evening comes just after one.
  furthest = Weekday.all.max_by(evening => @days_until_next(evening)) else panic("a week has days")
  spec previous = furthest.plus(-1)
  prove @days_until_next(previous) <= @days_until_next(furthest)
  prove @has(previous) and previous.plus(1) == furthest
  1 + @days_until_next(furthest)
}

// With all seven days, in any order, nothing waits for a later evening, and the level covers the
// lead time and one day more.
pub proof fn all_seven_days_delay_nothing(order_days: OrderDays, evening: Weekday) {
  require every weekday: Weekday { order_days.has(weekday) }

  claim order_days.days_until_next(evening) == 0 and order_days.wait() == 1
}

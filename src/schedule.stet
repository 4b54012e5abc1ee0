// The evenings when a supplier takes orders, and the waits between them.
import time { Date }

pub table Weekday | title: Str {
  mon             | "Mon"
  tue             | "Tue"
  wed             | "Wed"
  thu             | "Thu"
  fri             | "Fri"
  sat             | "Sat"
  sun             | "Sun"
}

pub fn weekday_of(date: Date) -> Weekday { Weekday.all[date.weekday() - 1] }

pub fn Weekday.plus(self, days: Int) -> Weekday { Weekday.all[(Int(self) + days).floor_mod(7)] }

// The days from one order evening to the next.
pub type Wait = Int where 1 <= it <= 7

pub data OrderDays { weekdays: List<Weekday> } where not weekdays.is_empty()

OrderDays is Shown {
  fn text(self) -> Text { @weekdays.map(weekday => weekday.title).join(" ") }
}

pub OrderDays is FromText {
  misfit = "must be one or more of Mon Tue Wed Thu Fri Sat Sun, with spaces between and none twice"

  fn read(text: Str) -> OrderDays? {
    var weekdays = List<Weekday>()
    for word in text.split(' ') {
      if word.is_empty() { continue }
      weekday = try Weekday.from_name(word.lower_ascii())
      if weekdays.has(weekday) { return none }
      weekdays.push(weekday)
    }

    if weekdays.is_empty() { none } else { OrderDays { weekdays } }
  }
}

pub const every_day = OrderDays { weekdays: [:mon, :tue, :wed, :thu, :fri, :sat, :sun] }

pub fn OrderDays.has(self, evening: Weekday) -> Bool { @weekdays.has(evening) }

// Returns the days to the first order evening on or after this one.
pub fn OrderDays.days_until_next(self, evening: Weekday) -> Int {
  claim 0 <= result < 7 and @has(evening.plus(result))
  claim every sooner in 0..result { not @has(evening.plus(sooner)) }

  for days in 0..7 {
    if @has(evening.plus(days)) { return days }
  }

  panic("every week has an order evening")
}

// Returns the most days from one order evening to the next.
pub fn OrderDays.wait(self) -> Wait {
  // No evening is followed by that many without an order evening among them.
  claim every evening: Weekday {
    any days in 1..=result { @has(evening.plus(days)) }
  }

  // One order evening really has to wait that long.
  claim any evening in @weekdays {
    every days in 1..result { not @has(evening.plus(days)) }
  }

  var longest: Wait = 1
  for evening in @weekdays {
    longest = max(longest, 1 + @days_until_next(evening.plus(1)))
  }

  longest
}

// An item's rows in the sales file, and what's filled in for the days that have none.
import time { Date, epoch_day }
import ./quantities { DailyUnits }
import ./schedule { Weekdays, weekday_of }

// `was_available` is false if the item couldn't be bought for any part of the day.
pub data Day { date: Date, sold: DailyUnits, was_available: Bool, source: Source }

// Where a day's figures come from. All but the first are days with no row, which were filled in.
pub type Source =
  | row
  | closed           // The shop is closed on that weekday.
  | zero_gap         // It was open, and the buyer said `--gaps zero`.
  | unavailable_gap  // It was open, and the buyer said `--gaps unavailable`.

// Says whether the item is only taken to be out because it was out before, so that it may really
// have been back.
pub fn Day.is_presumed_out(self) -> Bool {
  match @source {
    :closed | :zero_gap => not @was_available
    // Here nothing is presumed, since the buyer said so themselves, in a row or with the option.
    :row | :unavailable_gap => false
  }
}

// What to make of a day that has no record, though the shop was open.
pub type Gaps = refuse | zero | unavailable

pub data RepeatedDay { date: Date }
pub data MissingDay { date: Date }

pub type History { records: Map<Date, Day> = Map() }
  claim every date, record in @records { record.date == date and record.source is :row }

pub fn History.new() -> History { History {} }

pub fn History.add(edit self, day: Day) {
  require day.source is :row

  // A day is recorded once, and no record is ever changed.
  claim fails == (old @records).has(day.date)
  claim if succeeds { @records.get(day.date) == day } else { identical(self, old self) }
  claim every other: Date {
    other == day.date or @records.get(other) == (old @records).get(other)
  }

  if @records.has(day.date) { fail RepeatedDay { date: day.date } }
  @records[day.date] = day
}

pub spec fn History.has_record(self, date: Date) -> Bool { @records.has(date) }

// Says whether the dates rise, so that none comes twice.
spec fn is_in_order(days: [Day]) -> Bool {
  every later in 0..days.size {
    every earlier in 0..later { days[earlier].date < days[later].date }
  }
}

spec fn History.has_begun_by(self, date: Date) -> Bool {
  any recorded, _ in @records { recorded <= date }
}

spec fn History.is_latest_before(self, record: Day, date: Date) -> Bool {
  @records.get(record.date) == record
    and record.date < date
    and every other, _ in @records { other <= record.date or other >= date }
}

// Says whether a day is as it was recorded or, if it has no record, as the buyer said to take it.
// It's only taken to be available if the record before it says so, and under `:unavailable`, only
// if the shop has been closed ever since.
spec fn History.accounts_for(self, day: Day, gaps: Gaps, closed: Weekdays) -> Bool {
  if @records.get(day.date) is some(record) { return day == record }

  (gaps is not :refuse or closed.has(weekday_of(day.date)))
    and day.sold == 0
    and (day.source is :closed) == closed.has(weekday_of(day.date))
    and (day.source is :closed
      or day.source == if gaps is :zero { :zero_gap } else { :unavailable_gap })
    and any _, previous in @records {
      is_taken_as_out = gaps is :unavailable and not stays_closed(previous.date, day.date, closed)
      @is_latest_before(previous, day.date)
        and day.was_available == (previous.was_available and not is_taken_as_out)
    }
}

spec fn stays_closed(since: Date, through: Date, closed: Weekdays) -> Bool {
  every date: Date {
    if since < date <= through { closed.has(weekday_of(date)) }
  }
}

spec fn History.lacks_open_day(self, date: Date, closed: Weekdays) -> Bool {
  @has_begun_by(date) and not @records.has(date) and not closed.has(weekday_of(date))
}

// Returns each day from `first` through `last`, in order, but none before the first record, when
// the item may not have been stocked yet. A day with no record on a `closed` weekday had no sales,
// and the item was available on it just if it was the day before.
pub fn History.days(self, first: Date, last: Date, gaps: Gaps, closed: Weekdays) -> List<Day> {
  claim if succeeds {
    every day in result { @accounts_for(day, gaps, closed) }
  }

  // A day is marked as closed just when it has no record and falls on a closed weekday.
  claim if succeeds {
    every day in result {
      (day.source is :closed) == (not @has_record(day.date) and closed.has(weekday_of(day.date)))
    }
  }

  // No day is left out, repeated or out of order.
  claim if succeeds {
    every date: Date {
      result.any(day => day.date == date) == (first <= date <= last and @has_begun_by(date))
    }
  }

  claim if succeeds { is_in_order(result) }

  // No record is changed or dropped, even on a closed day.
  claim if succeeds {
    every date, record in @records {
      if first <= date <= last { result.has(record) }
    }
  }

  // Closing the shop neither empties a shelf nor passes an empty one off as no demand.
  claim if succeeds {
    every day in result {
      every eve in result {
        if closed.has(weekday_of(day.date))
            and not @records.has(day.date)
            and epoch_day(eve.date) + 1 == epoch_day(day.date) {
          day.was_available == eve.was_available
        }
      }
    }
  }

  // It's refused just when an open day is missing, and the buyer hasn't said what that means.
  claim fails
    == (gaps is :refuse and any date in first.through(last) { @lacks_open_day(date, closed) })

  var latest = @records.values().filter(day => day.date < first).max_by(day => day.date)
  var days = List<Day>()
  dates = first.through(last)
  for at, date in dates {
    invariant every day in days { @accounts_for(day, gaps, closed) }
    invariant is_in_order(days)
    invariant every day in days {
      epoch_day(first) <= epoch_day(day.date) < epoch_day(first) + at
    }

    invariant if latest is some(record) {
      @records.get(record.date) == record and epoch_day(record.date) < epoch_day(first) + at
    }

    invariant every other, _ in @records {
      if epoch_day(other) < epoch_day(first) + at {
        latest is some(record) and other <= record.date
      }
    }

    invariant every day in days { @has_begun_by(day.date) }
    invariant every done in dates[..at] {
      if @has_begun_by(done) { days.any(day => day.date == done) }
    }

    invariant every done in dates[..at] {
      if gaps is :refuse { not @lacks_open_day(done, closed) }
    }

    if @records.get(date) is some(record) {
      latest = record
      days.push(record)
    } else if latest is some(previous) {
      source: Source = match gaps {
        _ if closed.has(weekday_of(date)) => :closed
        :refuse => fail MissingDay { date }
        :zero => :zero_gap
        :unavailable => :unavailable_gap
      }

      // An empty shelf stays empty until a record says otherwise.
      was_available = previous.was_available
        and (gaps is not :unavailable or is_closed_since(previous.date, date, closed))
      days.push(Day { date, sold: 0, was_available, source })
    }
  }

  days
}

// Says whether the shop is closed on every day after `since`, up to and including `today`.
fn is_closed_since(since: Date, today: Date, closed: Weekdays) -> Bool {
  claim result == stays_closed(since, today, closed)

  // Any earlier weeks have the same weekdays as the last one.
  prove every date: Date {
    weekday_of(date) == weekday_of(today).plus(-((epoch_day(today) - epoch_day(date)) % 7))
  }

  for days_ago in 0..min(time.days_between(since, today), 7) {
    invariant every done in 0..days_ago { closed.has(weekday_of(today).plus(-done)) }

    date = today.plus_days(-days_ago) else panic("it's between two dates")
    if not closed.has(weekday_of(date)) { return false }
  }

  true
}

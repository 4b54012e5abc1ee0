// An item's sales, and which of its days say something about demand.
import time { Date }
import ./quantities { DailyUnits }

// `was_available` is false if the item couldn't be bought for any part of the day.
pub data Day { date: Date, sold: DailyUnits, was_available: Bool }

// What to make of a day that has no record.
pub type Gaps = refuse | zero | unavailable

pub data RepeatedDay { date: Date }
pub data MissingDay { date: Date }

pub type History { records: Map<Date, Day> = Map() }

pub fn History.new() -> History { History {} }

pub fn History.add(edit self, day: Day) {
  if @records.has(day.date) { fail RepeatedDay { date: day.date } }
  @records[day.date] = day
}

// Returns each day from `first` through `last`, in order, but none before the first record, when
// the item may not have been stocked yet.
pub fn History.days(self, first: Date, last: Date, gaps: Gaps) -> List<Day> {
  // Each day is as it was recorded, or else is only taken to be available if the buyer said so.
  claim if succeeds {
    every day in result {
      @records.values().has(day) or not day.was_available or gaps is :zero
    }
  }

  var latest = @records.values().filter(day => day.date < first).max_by(day => day.date)
  var days = List<Day>()
  for date in first.through(last) {
    if @records.get(date) is some(record) {
      latest = record
      days.push(record)
    } else if latest is some(previous) {
      was_available = match gaps {
        :refuse => fail MissingDay { date }
        // An empty shelf stays empty until a record says otherwise.
        :zero => previous.was_available
        :unavailable => false
      }

      days.push(Day { date, sold: 0, was_available })
    }
  }

  days
}

// Returns the days whose sales count as demand.
//
// When an item runs out during a day, its sales are less than what was wanted. A low figure then
// says nothing, but a high one is a burst that emptied the shelf, and leaving it out would hide the
// very days that cause shortages. So such a day counts if it beat the average available day.
pub fn demand_days(days: [Day]) -> List<Day> {
  // A day when the item was unavailable never counts as zero demand.
  claim every day in result { days.has(day) and (day.was_available or day.sold > 0) }

  // Every day when it was available counts, even if nothing was sold.
  claim every day in days {
    if day.was_available { result.has(day) }
  }

  available = days.filter(day => day.was_available)
  average = if available.is_empty() { 0 } else { units_sold(available) / available.size }
  days.filter(day => day.was_available or day.sold > average)
}

pub fn units_sold(days: [Day]) -> Size { days.sum(day => Int(day.sold)) }

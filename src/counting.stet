// Chooses the days of a history that count as demand.
import ./history { Day }

// The days that count as demand, each as often as it was given and in the same order: those that
// were available, and those that sold something and more than the available days' exact average.
pub spec fn days_that_count(days: [Day]) -> [Day] { days.filter(day => counts_among(day, days)) }

pub spec fn counts_among(day: Day, days: [Day]) -> Bool {
  day.was_available or beats_average(day, days.filter(other => other.was_available))
}

spec fn beats_average(day: Day, others: [Day]) -> Bool {
  if others.is_empty() { return day.sold > 0 }
  day.sold * others.size > others.sum(other => Int(other.sold))
}

// Returns the days whose sales count as demand.
//
// When an item runs out during a day, its sales are less than what was wanted. A low figure then
// says nothing, but a high one is a burst that emptied the shelf, and leaving it out would hide the
// very days that cause shortages. So such a day counts if it beat the average available day.
pub fn demand_days(days: [Day]) -> List<Day> {
  claim result == days_that_count(days)

  // A day when the item was unavailable never counts as zero demand.
  claim every day in result { days.has(day) and (day.was_available or day.sold > 0) }

  // Every day when it was available counts, even if nothing was sold.
  claim every day in days {
    if day.was_available { result.has(day) }
  }

  usual = usual_sales(days)
  days.filter(day => counts(day, usual))
}

// Returns the average sales of the available days, rounded down.
pub fn usual_sales(days: [Day]) -> Size {
  claim every day in days { counts(day, result) == counts_among(day, days) }

  // The other days that count sold more, so they can only raise the average.
  claim result * days_that_count(days).size <= days_that_count(days).sum(day => Int(day.sold))

  available = days.filter(day => day.was_available)
  average = if available.is_empty() { 0 } else { units_sold(available) / available.size }
  prove every day in days { (day.sold > average) == beats_average(day, available) }
  proof bursts_add_to_the_excess(days, average)
  prove days.filter(day => counts(day, average)) == days_that_count(days)
  average
}

spec fn excess(days: [Day], usual: Int) -> Int {
  days.sum(day => Int(day.sold)) - usual * days.size
}

proof fn bursts_add_to_the_excess(days: [Day], usual: Size) {
  claim excess(days.filter(day => counts(day, usual)), usual)
    >= excess(days.filter(day => day.was_available), usual)

  if not days.is_empty() { bursts_add_to_the_excess(days[..days.size - 1], usual) }
}

pub fn counts(day: Day, usual: Size) -> Bool { day.was_available or day.sold > usual }

pub fn units_sold(days: [Day]) -> Size { days.sum(day => Int(day.sold)) }

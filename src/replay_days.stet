// Chooses the days to replay, and makes up demand for those that don't count.
import time { Date }
import ./counting { counts, counts_among, days_that_count, demand_days, units_sold, usual_sales }
import ./history { Day }

// Says whether the recorded days are replayed in step: each on its date and at no less than it
// sold, and just as it was if it counts.
pub spec fn leaves_nothing_out(replayed: [Day], recorded: [Day], days: [Day]) -> Bool {
  replayed.size == recorded.size and every at in 0..recorded.size {
    replayed[at].date == recorded[at].date
      and replayed[at].sold >= recorded[at].sold
      and if counts_among(recorded[at], days) { replayed[at] == recorded[at] }
  }
}

// Says whether the days that don't count add up to their number times the exact average of the days
// that do, rounded up.
pub spec fn averages_days_out(replayed: [Day], recorded: [Day], days: [Day]) -> Bool {
  days_out = recorded.count(day => not counts_among(day, days))
  replayed.sum(day => Int(day.sold))
    == real_sales(recorded, days) + average_demand(days_out, days_that_count(days))
}

spec fn real_sales(recorded: [Day], days: [Day]) -> Int {
  recorded.sum(day => if counts_among(day, days) { Int(day.sold) } else { 0 })
}

spec fn average_demand(day_count: Int, counted: [Day]) -> Int {
  if counted.is_empty() { return 0 }
  (day_count * counted.sum(day => Int(day.sold))).ceil_div(counted.size)
}

// Returns each day from `first` on, with the demand to replay on it, or no days if none of them
// counts. A day that doesn't count gets average demand, in whole units. It's the running total
// that's rounded up, so these days never fall behind the average, nor get a unit ahead of it.
pub fn days_to_replay(days: [Day], first: Date) -> List<Day> {
  spec recorded = days.filter(day => day.date >= first)
  claim result.is_empty() == not days_that_count(days).any(day => day.date >= first)
  claim result.is_empty() or leaves_nothing_out(result, recorded, days)
  claim result.is_empty()
    or every end in 0..=result.size { averages_days_out(result[..end], recorded[..end], days) }

  counted = demand_days(days)
  if not counted.any(day => day.date >= first) { return [] }

  usual = usual_sales(days)
  units = units_sold(counted)
  var replayed = List<Day>(), days_out = 0, given = 0
  recent = days.filter(day => day.date >= first)
  for at, day in recent {
    invariant days_out == recent[..at].count(done => not counts_among(done, days))
    invariant given == (days_out * units).ceil_div(counted.size)
    invariant leaves_nothing_out(replayed, recent[..at], days)
    invariant replayed.sum(done => Int(done.sold)) == real_sales(recent[..at], days) + given
    invariant every end in 0..=at { averages_days_out(replayed[..end], recent[..end], days) }

    if counts(day, usual) {
      replayed.push(day)
    } else {
      days_out += 1
      due = (days_out * units).ceil_div(counted.size)
      prove due - given >= usual  // So the day gets no less than it sold.
      replayed.push(Day { ..day, sold: due - given })
      given = due
    }
  }

  replayed
}

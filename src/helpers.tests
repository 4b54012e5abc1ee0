// The dates, days, items and advice that the unit tests share.
import time { Date }
import ./advice { Advice }
import ./demand { Demand }
import ./history { Day }
import ./input { Item }
import ./order { Amount }
import ./quantities { DailyUnits }
import ./replay { Replay }
import ./schedule { Weekday, Weekdays }
import ./stretches { Stretches }

// Drawn values are kept small, so that they often meet.
pub type Few = Int where 0 <= it <= 12
pub type ShortLead = Int where 0 <= it <= 4

// March 1 and 8 are Sundays.
pub fn march(day: Int) -> Date { Date.of(2026, 3, day) else panic("it's a day in March") }

pub fn weekly(weekdays: [Weekday]) -> Weekdays { Weekdays { weekdays } }

// These are the rows for a day in March, when the item was available or was out.
pub fn available(day: Int, sold: DailyUnits) -> Day {
  Day { date: march(day), sold, was_available: true, source: :row }
}

pub fn out(day: Int, sold: DailyUnits) -> Day {
  Day { ..available(day, sold), was_available: false }
}

// The first is a Sunday, and a new month begins two days later.
pub fn date_of(index: Int) -> Date {
  Date.of(2026, 8, 30)?.plus_days(index) else panic("it's soon after August 2026")
}

// Returns consecutive days from `date_of(0)`. None stands for a day when the item was unavailable.
pub fn days_of(sales: [DailyUnits?]) -> List<Day> {
  List.filled_by(sales.size, index => Day {
    date: date_of(index),
    sold: sales[index] else 0,
    was_available: sales[index] is not none,
    source: :row,
  })
}

// It can be ordered on any evening. No two of its numbers are the same, so a mix-up shows.
pub const tea = Item { name: "tea", lead_days: 4, pack_size: 6, risk: 5, on_hand: 3, on_order: 2 }

pub fn amount(packs: Size, units: Size) -> Amount { Amount { packs, units } }

pub const no_replay = Replay { sold: 0, shortages: [], orders: [] }

// It comes with no warning.
pub const tea_advice = Advice {
  daily: Demand { model: :negative_binomial, mean: 2.5, variance: 9.0 },
  days_used: 28,
  days_sold_out: 0,
  days_averaged: 0,
  model_level: 17,
  level: 17,
  order: :now(amount(2, 12)),
  replay: Replay { sold: 29, shortages: [], orders: [6, 0, 24] },
  stretches: Stretches { count: 26, outran: 1 },
}

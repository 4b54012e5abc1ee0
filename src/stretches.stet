// Checks a level against an item's own history, which may be burstier than its model.
import time { epoch_day }
import ./history { Day }
import ./quantities { LeadDays, Percent, Risk, Stock }
import ./schedule { Wait }

// Fewer stretches than this, or a share within this many points of the risk, could well be luck.
const enough_stretches = 28
const margin: Percent = 5

// A stretch is `lead_days` + `wait` consecutive dates that all count, which is how long a level has
// to last. It outran the level if it sold more than that.
pub data Stretches { count: Size, outran: Size }

// The units sold in each stretch of this many days, by the day that it ends on.
pub spec fn sales_in_stretches(counted: [Day], length: Int) -> [Int] {
  last = counted.last() else return []
  earlier = sales_in_stretches(counted[..counted.size - 1], length)
  first = counted.get(counted.size - length) else return earlier
  if epoch_day(last.date) - epoch_day(first.date) + 1 != length { return earlier }
  earlier + [counted.last_items(length).sum(day => Int(day.sold))]
}

// Says whether, of 28 stretches or more, the share that sold more than the level is over 5 points
// above the risk.
pub spec fn is_outrun(level: Int, sales: [Int], risk: Risk) -> Bool {
  sales.size >= 28
    and sales.count(sold => sold > level) * 1_000_000 > (risk.units + 50_000) * sales.size
}

// `counted` has the days that count, in order. Stretches overlap, so any of them may end one.
pub fn tally(counted: [Day], lead_days: LeadDays, wait: Wait, level: Stock) -> Stretches {
  first_to_last = lead_days + wait - 1
  var count: Size = 0, outran: Size = 0, sold = 0
  for at, last in counted {
    sold += last.sold
    if at < first_to_last { continue }

    first = counted[at - first_to_last]
    if time.days_between(first.date, last.date) == first_to_last {
      count += 1
      if sold > level { outran += 1 }
    }

    sold -= first.sold
  }

  Stretches { count, outran }
}

// The share is compared in whole chances in a million, so that one just at the margin never warns.
pub fn Stretches.outran_too_often(self, risk: Risk) -> Bool {
  @count >= enough_stretches and @outran * 1_000_000 > (risk.units + margin.units) * @count
}

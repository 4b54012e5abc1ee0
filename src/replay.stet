// Replays past demand against a reorder level, to see how that level would have fared.
import time { Date }
import ./history { Day }
import ./order
import ./quantities { LeadDays, PackSize, Stock }

pub data Shortage { date: Date, units: Size }

pub data Replay {
  sold: Size,
  shortages: List<Shortage>,
  orders: List<Size>,  // The units ordered on each evening, which are often none.
}

pub fn Replay.day_count(self) -> Size { @orders.size }
pub fn Replay.units_short(self) -> Size { @shortages.sum(shortage => shortage.units) }

// The shelf starts with just the level on it, and nothing is on its way. A customer who finds it
// empty doesn't come back. Each evening the shop orders, and then shelves what it ordered
// `lead_days` evenings ago.
pub fn replay(days: [Day], level: Stock, lead_days: LeadDays, pack_size: PackSize) -> Replay {
  // Each unit that was wanted is either sold or reported as short.
  claim result.sold + result.shortages.sum(shortage => shortage.units)
    == days.sum(day => Int(day.sold))

  // Nothing is sold that the shop hadn't received by the last morning.
  claim result.orders.size == days.size
  claim result.sold <= level + result.orders[..max(days.size - 1 - lead_days, 0)].sum()
  claim every units in result.orders { units % pack_size == 0 }

  var on_hand: Size = level, on_order: Size = 0, sold: Size = 0
  var shortages = List<Shortage>(), orders = List<Size>()
  for today, day in days {
    invariant sold + on_hand == level + orders[..max(today - lead_days, 0)].sum()

    served = min(Int(day.sold), on_hand)
    on_hand -= served
    sold += served
    if served < day.sold {
      shortages.push(Shortage { date: day.date, units: day.sold - served })
    }

    units = order.units_to_buy(level, on_hand, on_order, pack_size)
    orders.push(units)
    on_order += units

    if today >= lead_days {
      delivered = orders[today - lead_days]
      on_order -= delivered
      on_hand += delivered
    }
  }

  Replay { sold, shortages, orders }
}

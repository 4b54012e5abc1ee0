// Replays past demand against a reorder level, to see how that level would have fared.
import time { Date }
import ./history { Day }
import ./order
import ./quantities { LeadDays, PackSize, Stock }

pub data Shortage { date: Date, units: Size }

pub data Replay {
  sold: Size,
  shortages: List<Shortage>,
  orders: List<Size>,  // The units ordered on each evening, which are often none.
}

pub fn Replay.day_count(self) -> Size { @orders.size }
pub fn Replay.units_short(self) -> Size { @shortages.sum(shortage => shortage.units) }

// The units on the shelf on the morning after these days, worked out from just their demand and
// their orders, as an auditor would.
spec fn shelf_after(days: [Day], orders: [Size], level: Int, lead_days: Size) -> Int {
  last = days.last() else return level
  earlier = days.size - 1
  morning = shelf_after(days[..earlier], orders.first_items(earlier), level, lead_days)
  max(morning - last.sold, 0) + (orders.get(earlier - lead_days) else 0)
}

// The date and size of each shortage: a day when more was wanted than the shelf had.
spec fn shortages_in(days: [Day], orders: [Size], level: Int, lead_days: Size) -> [(Date, Int)] {
  last = days.last() else return []
  earlier = days.size - 1
  before = shortages_in(days[..earlier], orders.first_items(earlier), level, lead_days)
  morning = shelf_after(days[..earlier], orders.first_items(earlier), level, lead_days)
  if last.sold > morning { before + [(last.date, last.sold - morning)] } else { before }
}

// Says whether each evening's order was the fewest packs that restored the level, counting what
// was left on the shelf and what was on its way.
spec fn restores_level(
  days: [Day],
  orders: [Size],
  level: Int,
  lead_days: Size,
  pack_size: Int,
) -> Bool {
  last = days.last() else return true
  earlier = days.size - 1
  placed = orders.first_items(earlier)
  left = max(shelf_after(days[..earlier], placed, level, lead_days) - last.sold, 0)
  stock = left + placed.last_items(lead_days).sum()
  restores_level(days[..earlier], placed, level, lead_days, pack_size)
    and orders.get(earlier) is some(units)
    and stock + units >= level
    and (units == 0 or stock + units - pack_size < level)
}

// The shelf starts with just the level on it, and nothing is on its way. A customer who finds it
// empty doesn't come back. Each evening the shop orders, and then shelves what it ordered
// `lead_days` evenings ago.
pub fn replay(days: [Day], level: Stock, lead_days: LeadDays, pack_size: PackSize) -> Replay {
  // Each unit that was wanted is either sold or reported as short.
  claim result.sold + result.shortages.sum(shortage => shortage.units)
    == days.sum(day => Int(day.sold))

  // Nothing is sold that the shop hadn't received by the last morning.
  claim result.orders.size == days.size
  claim result.sold <= level + result.orders[..max(days.size - 1 - lead_days, 0)].sum()
  claim every units in result.orders { units % pack_size == 0 }

  // It orders just when it has to, and is short just when the shelf is empty.
  claim restores_level(days, result.orders, level, lead_days, pack_size)
  claim result.shortages.map(shortage => (shortage.date, Int(shortage.units)))
    == shortages_in(days, result.orders, level, lead_days)

  // The shop replaces all that it sells, and never buys as much as a pack more.
  claim result.sold <= result.orders.sum() < result.sold + pack_size

  // Nobody is turned away if the level covers every stretch from an order until its delivery.
  claim if every today in 0..days.size {
    days[max(today - lead_days, 0)..today + 1].sum(day => Int(day.sold)) <= level
  } {
    result.shortages.is_empty()
  }

  var on_hand: Size = level, on_order: Size = 0, sold: Size = 0
  var shortages = List<Shortage>(), orders = List<Size>()
  for today, day in days {
    invariant sold + on_hand == level + orders[..max(today - lead_days, 0)].sum()
    invariant orders.size == today
    invariant on_order == orders[max(today - lead_days, 0)..].sum()
    invariant on_hand == shelf_after(days[..today], orders, level, lead_days)
    invariant restores_level(days[..today], orders, level, lead_days, pack_size)
    invariant shortages.map(shortage => (shortage.date, Int(shortage.units)))
      == shortages_in(days[..today], orders, level, lead_days)
    invariant every since in 0..=today {
      sold <= orders[..since].sum() + days[since..today].sum(day => Int(day.sold))
    }

    served = min(Int(day.sold), on_hand)
    on_hand -= served
    sold += served
    if served < day.sold {
      shortages.push(Shortage { date: day.date, units: day.sold - served })
    }

    units = order.units_to_buy(level, on_hand, on_order, pack_size)
    orders.push(units)
    on_order += units

    if today >= lead_days {
      delivered = orders[today - lead_days]
      on_order -= delivered
      on_hand += delivered
    }
  }

  Replay { sold, shortages, orders }
}

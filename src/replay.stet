// Replays past demand against a reorder level, to see how that level would have fared.
import time { Date, epoch_day }
import ./history { Day }
import ./order
import ./quantities { LeadDays, PackSize, Stock }
import ./schedule { OrderDays, weekday_of }

pub data Shortage { date: Date, units: Size }

pub data Replay {
  sold: Size,
  shortages: List<Shortage>,
  orders: List<Size>,  // The units ordered on each evening, which are often none.
}

pub fn Replay.day_count(self) -> Size { @orders.size }
pub fn Replay.units_short(self) -> Size { @shortages.sum(shortage => shortage.units) }

// The units on the shelf on the morning after these days, worked out from just their demand and
// their orders, as an auditor would.
spec fn shelf_after(days: [Day], orders: [Size], level: Int, lead_days: Size) -> Int {
  last = days.last() else return level
  earlier = days.size - 1
  morning = shelf_after(days[..earlier], orders.first_items(earlier), level, lead_days)
  max(morning - last.sold, 0) + (orders.get(earlier - lead_days) else 0)
}

// The date and size of each shortage: a day when more was wanted than the shelf had.
spec fn shortages_in(days: [Day], orders: [Size], level: Int, lead_days: Size) -> [(Date, Int)] {
  last = days.last() else return []
  earlier = days.size - 1
  before = shortages_in(days[..earlier], orders.first_items(earlier), level, lead_days)
  morning = shelf_after(days[..earlier], orders.first_items(earlier), level, lead_days)
  if last.sold > morning { before + [(last.date, last.sold - morning)] } else { before }
}

// Says whether each order evening's order was the fewest packs that restored the level, counting
// what was left on the shelf and what was on its way.
spec fn restores_level(
  days: [Day],
  orders: [Size],
  level: Int,
  lead_days: Size,
  pack_size: Int,
  order_days: OrderDays,
) -> Bool {
  last = days.last() else return true
  earlier = days.size - 1
  placed = orders.first_items(earlier)
  left = max(shelf_after(days[..earlier], placed, level, lead_days) - last.sold, 0)
  stock = left + placed.last_items(lead_days).sum()
  restores_level(days[..earlier], placed, level, lead_days, pack_size, order_days)
    and orders.get(earlier) is some(units)
    and (stock + units >= level or not order_days.has(weekday_of(last.date)))
    and (units == 0 or stock + units - pack_size < level)
}

// The number of these days up to their last order evening, or zero if they have none.
spec fn through_last_order(days: [Day], order_days: OrderDays) -> Int {
  claim 0 <= result <= days.size
  claim result == 0 or order_days.has(weekday_of(days[result - 1].date))
  claim every at in result..days.size { not order_days.has(weekday_of(days[at].date)) }

  last = days.last() else return 0
  if order_days.has(weekday_of(last.date)) { return days.size }
  through_last_order(days[..days.size - 1], order_days)
}

spec fn is_consecutive(days: [Day]) -> Bool {
  every at in 0..days.size { epoch_day(days[at].date) == epoch_day(days[0].date) + at }
}

// Says whether the level covers the days from each order evening until the next one's delivery.
spec fn covers_each_order(days: [Day], level: Int, lead_days: Size, order_days: OrderDays) -> Bool {
  every today in 0..days.size {
    since = through_last_order(days[..max(today - lead_days, 0)], order_days)
    days[since..today + 1].sum(day => Int(day.sold)) <= level
  }
}

// Says whether the level covers every run of this many replayed days, including any days out.
spec fn covers_each_run(days: [Day], level: Int, length: Size) -> Bool {
  every today in 0..days.size {
    days[max(today + 1 - length, 0)..today + 1].sum(day => Int(day.sold)) <= level
  }
}

proof fn last_order_is_within_the_wait(days: [Day], order_days: OrderDays) {
  require is_consecutive(days)

  claim days.size - through_last_order(days, order_days) < order_days.wait()

  first = days.size - order_days.wait()
  if first >= 0 {
    evening = weekday_of(days[first].date)
    later = order_days.days_until_next(evening)
    prove weekday_of(days[first + later].date) == evening.plus(later)
  }
}

proof fn runs_cover_orders(days: [Day], level: Int, lead_days: LeadDays, order_days: OrderDays) {
  require is_consecutive(days), covers_each_run(days, level, lead_days + order_days.wait())

  claim covers_each_order(days, level, lead_days, order_days)

  prove every today in 0..days.size {
    since = through_last_order(days[..max(today - lead_days, 0)], order_days)
    days[since..today + 1].sum(day => Int(day.sold)) <= level
  } by {
    last_order_is_within_the_wait(days[..max(today - lead_days, 0)], order_days)
  }
}

// The shelf starts with just the level on it, and nothing is on its way. A customer who finds it
// empty doesn't come back. Each evening the shop orders, if it's an order evening, and then shelves
// what it ordered `lead_days` evenings ago.
pub fn replay(
  days: [Day],
  level: Stock,
  lead_days: LeadDays,
  pack_size: PackSize,
  order_days: OrderDays,
) -> Replay {
  // Each unit that was wanted is either sold or reported as short.
  claim result.sold + result.shortages.sum(shortage => shortage.units)
    == days.sum(day => Int(day.sold))

  // Nothing is sold that the shop hadn't received by the last morning.
  claim result.orders.size == days.size
  claim result.sold <= level + result.orders[..max(days.size - 1 - lead_days, 0)].sum()
  claim every units in result.orders { units % pack_size == 0 }

  // Nothing is ordered on an evening when the supplier takes no orders.
  claim every at, day in days {
    order_days.has(weekday_of(day.date)) or result.orders[at] == 0
  }

  // It orders just when it has to, and is short just when the shelf is empty.
  claim restores_level(days, result.orders, level, lead_days, pack_size, order_days)
  claim result.shortages.map(shortage => (shortage.date, Int(shortage.units)))
    == shortages_in(days, result.orders, level, lead_days)

  // The shop replaces all that it sells by its last order evening, and never buys a pack more.
  claim result.sold
    <= result.orders.sum() + days[through_last_order(days, order_days)..].sum(day => Int(day.sold))
  claim result.orders.sum() < result.sold + pack_size

  // Nobody is turned away if the level lasts from each order evening until the next one's delivery,
  // which is never longer than the lead time and the wait.
  claim if covers_each_order(days, level, lead_days, order_days) { result.shortages.is_empty() }
  claim if is_consecutive(days) and covers_each_run(days, level, lead_days + order_days.wait()) {
    result.shortages.is_empty()
  } by {
    runs_cover_orders(days, level, lead_days, order_days)
  }

  var on_hand: Size = level, on_order: Size = 0, sold: Size = 0
  var shortages = List<Shortage>(), orders = List<Size>()
  for today, day in days {
    invariant sold + on_hand == level + orders[..max(today - lead_days, 0)].sum()
    invariant orders.size == today
    invariant on_order == orders[max(today - lead_days, 0)..].sum()
    invariant on_hand == shelf_after(days[..today], orders, level, lead_days)
    invariant restores_level(days[..today], orders, level, lead_days, pack_size, order_days)
    invariant shortages.map(shortage => (shortage.date, Int(shortage.units)))
      == shortages_in(days[..today], orders, level, lead_days)
    invariant every since in 0..=today {
      if since == 0 or order_days.has(weekday_of(days[since - 1].date)) {
        sold <= orders[..since].sum() + days[since..today].sum(day => Int(day.sold))
      }
    }

    // The last order that has arrived restored the level, so only later sales have drawn on it.
    spec ordered = through_last_order(days[..max(today - lead_days, 0)], order_days)
    prove sold <= orders[..ordered].sum() + days[ordered..today].sum(done => Int(done.sold))
    prove on_hand >= level - days[ordered..today].sum(done => Int(done.sold))

    served = min(Int(day.sold), on_hand)
    on_hand -= served
    sold += served
    if served < day.sold {
      shortages.push(Shortage { date: day.date, units: day.sold - served })
    }

    can_order = order_days.has(weekday_of(day.date))
    units = if can_order { order.units_to_buy(level, on_hand, on_order, pack_size) } else { 0 }
    orders.push(units)
    on_order += units

    if today >= lead_days {
      delivered = orders[today - lead_days]
      on_order -= delivered
      on_hand += delivered
    }
  }

  Replay { sold, shortages, orders }
}

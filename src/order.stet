// Decides when to order an item, and how much.
import ./input { Item }
import ./quantities { PackSize, Stock }
import ./schedule { Weekday, Weekdays }

// So many whole packs, and the units that they hold.
pub data Amount { packs: Size, units: Size }

pub type Order =
  | now(Amount)
  // It's below the level, but can't be ordered tonight. The amount is known if the shop is closed
  // until then, so that nothing more will be sold.
  | due(evening: Weekday, may_run_out: Bool, amount: Amount?)
  | in_days(Int)  // The days to the first order evening when it's expected to be below the level.
  | not_needed    // No stock is below a level of zero.

// Average sales, as so many units in so many days. A float would round 66 in 60 up, and so use up
// the stock a day early.
pub data Pace { units: Size, days: Size } where days > 0

// Returns the units to buy tonight.
pub fn units_to_buy(level: Stock, on_hand: Size, on_order: Size, pack_size: PackSize) -> Size {
  claim result % pack_size == 0

  // It's enough to reach the level, counting what's on its way, and one pack less wouldn't be.
  claim on_hand + on_order + result >= level
  claim result == 0 or on_hand + on_order + result - pack_size < level

  missing = level - on_hand - on_order
  if missing <= 0 { 0 } else { missing.round_up(pack_size) }
}

// Once an order is on its way, asking again buys nothing.
pub proof fn nothing_is_bought_twice(
  level: Stock,
  on_hand: Stock,
  on_order: Stock,
  pack_size: PackSize,
) {
  spec bought = units_to_buy(level, on_hand, on_order, pack_size)
  claim units_to_buy(level, on_hand, on_order + bought, pack_size) == 0
}

// Says whether average sales have taken the stock below the level after this many days.
spec fn is_below_after(days: Int, stock: Int, level: Int, pace: Pace) -> Bool {
  stock * pace.days - days * pace.units < level * pace.days
}

spec fn is_amount_to_buy(amount: Amount, level: Stock, item: Item) -> Bool {
  amount.units == amount.packs * item.pack_size
    and amount.units == units_to_buy(level, item.on_hand, item.on_order, item.pack_size)
}

pub fn next_order(
  level: Stock,
  item: Item,
  pace: Pace,
  tonight: Weekday,
  closed: Weekdays,
) -> Order {
  require level == 0 or pace.units > 0

  spec stock = item.on_hand + item.on_order
  claim (result is :now(_)) == (stock < level and item.order_days.has(tonight))
  claim if result is :now(amount) { is_amount_to_buy(amount, level, item) }

  // On another evening it waits for the next order evening, and says if the stock won't last.
  claim (result is :due(_, _, _)) == (stock < level and not item.order_days.has(tonight))
  claim if result is :due(evening, may_run_out, amount) {
    days = item.order_days.days_until_next(tonight)
    evening == tonight.plus(days)
      and may_run_out == is_below_after(days + item.lead_days, stock, 0, pace)
      and (amount is not none) == every ahead in 1..=days { closed.has(tonight.plus(ahead)) }
  }

  claim if result is :due(_, _, some(amount)) { is_amount_to_buy(amount, level, item) }

  // A later order is on the first order evening when the stock is below the level, if there's one.
  claim (result is :not_needed) == (level == 0)
  claim if result is :in_days(days) {
    item.order_days.has(tonight.plus(days))
      and is_below_after(days, stock, level, pace)
      and every sooner in 0..days {
        not (item.order_days.has(tonight.plus(sooner))
          and is_below_after(sooner, stock, level, pace))
      }
  }

  if level == 0 { return :not_needed }

  spare = item.on_hand + item.on_order - level
  if spare >= 0 {
    until_below = spare * pace.days / pace.units + 1
    return :in_days(item.order_days.first_from(tonight, until_below))
  }

  units = units_to_buy(level, item.on_hand, item.on_order, item.pack_size)
  amount = Amount { packs: units / item.pack_size, units }
  until_order = item.order_days.days_until_next(tonight)
  if until_order == 0 { return :now(amount) }

  evening = tonight.plus(until_order)
  may_run_out =
    (item.on_hand + item.on_order) * pace.days < (until_order + item.lead_days) * pace.units
  for ahead in 1..=until_order {
    if not closed.has(tonight.plus(ahead)) { return :due(evening, may_run_out, none) }
  }

  :due(evening, may_run_out, amount)
}

// Decides when to order an item, and how much.
import ./quantities { PackSize, Stock }

pub type Order =
  | now(packs: Size, units: Size)
  | in_days(Int)  // The stock is expected to fall below the level after this many days.
  | not_needed    // No stock is below a level of zero.

// Average sales, as so many units in so many days. A float would round 66 in 60 up, and so use up
// the stock a day early.
pub data Pace { units: Size, days: Size } where days > 0

// Returns the units to buy tonight.
pub fn units_to_buy(level: Stock, on_hand: Size, on_order: Size, pack_size: PackSize) -> Size {
  claim result % pack_size == 0

  // It's enough to reach the level, counting what's on its way, and one pack less wouldn't be.
  claim on_hand + on_order + result >= level
  claim result == 0 or on_hand + on_order + result - pack_size < level

  missing = level - on_hand - on_order
  if missing <= 0 { 0 } else { missing.round_up(pack_size) }
}

// Once an order is on its way, asking again buys nothing.
pub proof fn nothing_is_bought_twice(
  level: Stock,
  on_hand: Stock,
  on_order: Stock,
  pack_size: PackSize,
) {
  spec bought = units_to_buy(level, on_hand, on_order, pack_size)
  claim units_to_buy(level, on_hand, on_order + bought, pack_size) == 0
}

// Says whether average sales have taken the stock below the level after this many days.
spec fn is_below_after(days: Int, stock: Int, level: Int, pace: Pace) -> Bool {
  stock * pace.days - days * pace.units < level * pace.days
}

pub fn next_order(
  level: Stock,
  on_hand: Stock,
  on_order: Stock,
  pack_size: PackSize,
  pace: Pace,
) -> Order {
  require level == 0 or pace.units > 0

  claim (result is :now(_, _)) == (on_hand + on_order < level)
  claim if result is :now(packs, units) {
    units == packs * pack_size and units == units_to_buy(level, on_hand, on_order, pack_size)
  }

  // A later order is due on the first day when the stock is below the level, if there's such a day.
  claim (result is :not_needed) == (level == 0)
  claim if result is :in_days(days) {
    is_below_after(days, on_hand + on_order, level, pace)
      and not is_below_after(days - 1, on_hand + on_order, level, pace)
  }

  if level == 0 { return :not_needed }

  units = units_to_buy(level, on_hand, on_order, pack_size)
  if units > 0 { return :now(units / pack_size, units) }

  spare = on_hand + on_order - level
  :in_days(spare * pace.days / pace.units + 1)
}

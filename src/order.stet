// Decides when to order an item, and how much.
import ./quantities { PackSize, Stock }

pub type Order =
  | now(packs: Size, units: Size)
  | in_days(Int)  // The stock is expected to fall below the level after this many days.
  | not_needed    // No stock is below a level of zero.

// Returns the units to buy tonight.
pub fn units_to_buy(level: Stock, on_hand: Size, on_order: Size, pack_size: PackSize) -> Size {
  claim result % pack_size == 0

  // It's enough to reach the level, counting what's on its way, and one pack less wouldn't be.
  claim on_hand + on_order + result >= level
  claim result == 0 or on_hand + on_order + result - pack_size < level

  missing = level - on_hand - on_order
  if missing <= 0 { 0 } else { missing.round_up(pack_size) }
}

// Once an order is on its way, asking again buys nothing.
pub proof fn nothing_is_bought_twice(
  level: Stock,
  on_hand: Stock,
  on_order: Stock,
  pack_size: PackSize,
) {
  spec bought = units_to_buy(level, on_hand, on_order, pack_size)
  claim units_to_buy(level, on_hand, on_order + bought, pack_size) == 0
}

pub fn next_order(
  level: Stock,
  on_hand: Stock,
  on_order: Stock,
  pack_size: PackSize,
  daily_mean: F64,
) -> Order {
  require level == 0 or daily_mean > 0.0

  claim (result is :now(_, _)) == (on_hand + on_order < level)
  claim if result is :now(packs, units) {
    units == packs * pack_size and units == units_to_buy(level, on_hand, on_order, pack_size)
  }

  if level == 0 { return :not_needed }

  units = units_to_buy(level, on_hand, on_order, pack_size)
  if units > 0 { return :now(units / pack_size, units) }

  spare_days = (F64(on_hand + on_order - level) / daily_mean).floor().to_int()
    else panic("an item that sells at all sells at least once in its history")
  :in_days(spare_days + 1)
}

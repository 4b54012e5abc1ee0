// Gathers the items' orders by supplier. A minimum is only compared with them, and changes none.
import ./advice { Entry }
import ./input { Name, Supplier }
import ./order { Amount }

pub data Purchase { item: Name, amount: Amount }

pub data Summary {
  supplier: Supplier,
  purchases: List<Purchase>,  // What to buy tonight.
  replay_orders: List<Size>,  // The packs in all, for each date when the replay ordered any.
}

pub fn Summary.packs_tonight(self) -> Size { @purchases.sum(purchase => purchase.amount.packs) }

// Returns the packs that tonight's order lacks to reach the minimum, or zero if there's no order.
pub fn Summary.under_by(self) -> Size {
  if @purchases.is_empty() { 0 } else { max(@supplier.minimum_packs - @packs_tonight(), 0) }
}

pub fn Summary.replay_orders_under_minimum(self) -> Size {
  @replay_orders.count(packs => packs < @supplier.minimum_packs)
}

// Returns a summary for each supplier, in the same order.
pub fn summarize(suppliers: [Supplier], entries: [Entry]) -> List<Summary> {
  claim result.size == suppliers.size

  // A supplier gets just what the advice says to buy now of its own items, once each and in order.
  claim every at, summary in result {
    summary.supplier == suppliers[at]
      and summary.purchases == advised_purchases(entries, suppliers[at].name)
  }

  purchases = purchases_by_supplier(entries)
  replayed = replayed_packs_by_supplier(entries)
  suppliers.map(supplier => Summary {
    supplier,
    purchases: purchases.get(supplier.name) else [],
    replay_orders: (replayed.get(supplier.name) else []).filter(packs => packs > 0).reversed(),
  })
}

spec fn advised_purchases(entries: [Entry], supplier: Text) -> [Purchase] {
  last = entries.last() else return []
  earlier = advised_purchases(entries[..entries.size - 1], supplier)
  if last.item.supplier == supplier and last.advice?.order is some(:now(amount)) {
    earlier + [Purchase { item: last.item.name, amount }]
  } else {
    earlier
  }
}

fn purchases_by_supplier(entries: [Entry]) -> Map<Text, List<Purchase>> {
  claim every name: Text {
    (result.get(name) else []) == advised_purchases(entries, name)
  }

  var purchases = Map<Text, List<Purchase>>()
  for at, entry in entries {
    invariant every name: Text {
      (purchases.get(name) else []) == advised_purchases(entries[..at], name)
    }

    supplier = entry.item.supplier else continue
    if entry.advice?.order is some(:now(amount)) {
      purchases.get_or_insert(supplier, []).push(Purchase { item: entry.item.name, amount })
    }
  }

  purchases
}

// Returns the packs that the replay ordered on each evening, from tonight backward. That lines up
// the items' dates, since their replays all end tonight, though a new item's starts later.
fn replayed_packs_by_supplier(entries: [Entry]) -> Map<Text, List<Size>> {
  var replayed = Map<Text, List<Size>>()
  for entry in entries {
    supplier = entry.item.supplier else continue
    orders = entry.advice?.replay.orders else continue
    edit packs = replayed.get_or_insert(supplier, [])
    packs.grow_to(orders.size, 0)
    for at, units in orders { packs[orders.size - 1 - at] += units / entry.item.pack_size }
  }

  replayed
}

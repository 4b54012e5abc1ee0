// Gathers the items' orders by supplier.
import ./advice { Entry }
import ./input { Name, Supplier }

pub data Purchase { item: Name, packs: Size, units: Size }

pub data Summary {
  supplier: Supplier,
  purchases: List<Purchase>,  // What to buy tonight.
}

// Returns a summary for each supplier, in the same order.
pub fn summarize(suppliers: [Supplier], entries: [Entry]) -> List<Summary> {
  claim result.size == suppliers.size

  // A supplier gets just what the advice says to buy now of its own items, once each and in order.
  claim every at, summary in result {
    summary.supplier == suppliers[at]
      and summary.purchases == advised_purchases(entries, suppliers[at].name)
  }

  purchases = purchases_by_supplier(entries)
  suppliers.map(supplier => Summary { supplier, purchases: purchases.get(supplier.name) else [] })
}

spec fn advised_purchases(entries: [Entry], supplier: Text) -> [Purchase] {
  last = entries.last() else return []
  earlier = advised_purchases(entries[..entries.size - 1], supplier)
  if last.item.supplier == supplier and last.advice?.order is some(:now(packs, units)) {
    earlier + [Purchase { item: last.item.name, packs, units }]
  } else {
    earlier
  }
}

fn purchases_by_supplier(entries: [Entry]) -> Map<Text, List<Purchase>> {
  var purchases = Map<Text, List<Purchase>>()
  for entry in entries {
    supplier = entry.item.supplier else continue
    if entry.advice?.order is some(:now(packs, units)) {
      purchases.get_or_insert(supplier, []).push(Purchase { item: entry.item.name, packs, units })
    }
  }

  purchases
}

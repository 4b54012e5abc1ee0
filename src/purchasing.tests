import ./advice { Advice }
import ./helpers { amount, no_replay, tea, tea_advice }
import ./input { Item }
import ./order { Order }
import ./replay { Replay }
import ./schedule { every_day }

fn supplier(name: Name, minimum_packs: Int) -> Supplier {
  Supplier { name, order_days: every_day, minimum_packs }
}

// Its packs hold 6. With no order, it has no advice.
fn entry(name: Name, supplier: Name, order: Order?, replayed: [Size] = []) -> Entry {
  Entry {
    item: Item { ..tea, name, supplier },
    days_unavailable: 0,
    days_presumed_out: 0,
    advice: order.map(known => Advice {
      ..tea_advice,
      order: known,
      replay: Replay { ..no_replay, orders: replayed },
    }),
  }
}

test "each supplier gets its own items that are to be bought now, in order" {
  entries: List<Entry> = [
    entry("tea", "Grocer", :now(amount(2, 12))),
    entry("milk", "Dairy", :now(amount(1, 6))),
    entry("rice", "Grocer", each<Order?>(:due(:mon, true, none), :in_days(1), :not_needed, none)),
    entry("jam", "Grocer", :now(amount(3, 18))),
  ]
  suppliers: List<Supplier> = [supplier("Dairy", 9), supplier("Cellar", 9), supplier("Grocer", 9)]
  expect summarize(suppliers, entries).map(summary => summary.purchases) == [
    [Purchase { item: "milk", amount: amount(1, 6) }],
    [],
    [
      Purchase { item: "tea", amount: amount(2, 12) },
      Purchase { item: "jam", amount: amount(3, 18) },
    ],
  ]
}

test "tonight's order is under the minimum by what it lacks, unless there's no order" {
  entries: List<Entry> = [
    entry("tea", "Grocer", :now(amount(2, 12))),
    entry("jam", "Grocer", :now(amount(3, 18))),
  ]
  (minimum, lacking) = each((0, 0), (4, 0), (5, 0), (6, 1), (1_000_000, 999_995))
  summaries = summarize([supplier("Grocer", minimum), supplier("Cellar", minimum)], entries)
  expect summaries.map(summary => (summary.packs_tonight(), summary.under_by()))
    == [(5, lacking), (0, 0)]
}

test "a supplier's replayed orders are added up by date, though its items start on different ones" {
  entries: List<Entry> = [
    entry("tea", "Grocer", :in_days(1), [12, 0, 6]),
    entry("milk", "Dairy", :in_days(1), [6, 6, 6, 6, 6]),
    entry("jam", "Grocer", :in_days(1), [6, 0, 0, 0, 12]),
    entry("rice", "Grocer", :in_days(1), [6]),
    entry("figs", "Grocer", none),
  ]
  summary = summarize([supplier("Grocer", 2)], entries)[0]
  expect summary.replay_orders == [1, 2, 4]
  expect summary.replay_orders_under_minimum() == 1
}

import ./samples { Event, at, batch, discard, records_of, sale }

fn sold_by_batch(ledger: Ledger) -> Text {
  ledger.lots.map(lot => "{lot.batch.id}={lot.sold()}").join(" ")
}

test "the batch that expires first is sold first, whenever it came" {
  (ledger, balance) = reconcile(ProductRecords {
    opening: [batch("long", 5, -1h, 20h)],
    deliveries: [batch("short", 3, 6h, 12h)],
    sales: [sale(4, 7h), sale(1, 5h)],
  })

  expect sold_by_batch(ledger) == "short=3 long=2"
  expect balance.closing == 3 and not balance.is_counted and balance.discrepancy == 0
}

test "a batch is on sale from the moment it arrives until just before it expires" {
  (ledger, balance) = reconcile(ProductRecords {
    deliveries: [batch("a", 9, 6h, 12h)],
    sales: [sale(1, 6h - 1us), sale(1, 6h), sale(1, 12h - 1us), sale(1, 12h)],
  })

  expect ledger.stray_sales.map(stray => stray.at) == [at(6h - 1us), at(12h)]
  expect balance.discrepancy == -2
}

test "customers who reach for the fresher batch cause no discrepancy" {
  (ledger, balance) = reconcile(ProductRecords {
    deliveries: [batch("old", 5, 6h, 12h), batch("new", 5, 8h, 20h)],
    sales: [sale(7, 9h)],
    discards: [discard("old", 3, 12h)],
    counted: 0,
  })

  expect sold_by_batch(ledger) == "old=2 new=5"
  expect balance.discrepancy == 0 and balance.discarded_without_stock == 0
}

test "discrepancies that cancel out are still shown" {
  (_, balance) = reconcile(ProductRecords {
    deliveries: [batch("a", 5, 6h, 30h)],
    sales: [sale(1, 2h)],
    discards: [discard("unknown", 2, 12h)],
    counted: 2,
  })

  expect balance.discrepancy == 0 and balance.missing_at_count == 3
  expect balance.sold_without_stock == 1 and balance.discarded_without_stock == 2
}

test "matches a model that follows each unit" (events: List<Event>) {
  given = records_of(events)
  var units = List<Batch>(), stray_sales = 0, stray_discards = 0
  for each in given.opening + given.deliveries { units.grow_by(each.units, each) }
  units.sort_by(unit => (unit.expires_at, unit.delivered_at, unit.id[..]))
  for thrown in given.discards {
    for _ in 0..thrown.units {
      found = units.find_where(unit => unit.id == thrown.batch and unit.delivered_at <= thrown.at)
      if found is some(index) { units.remove(index) } else { stray_discards += 1 }
    }
  }

  for bought in given.sales.sorted_by(each => each.at) {
    for _ in 0..bought.units {
      found = units.find_where(unit => unit.delivered_at <= bought.at < unit.expires_at)
      if found is some(index) { units.remove(index) } else { stray_sales += 1 }
    }
  }

  (ledger, balance) = reconcile(given)
  expect balance.sold_without_stock == stray_sales
  expect balance.discarded_without_stock == stray_discards
  expect balance.missing_at_count == units.size - (given.counted else units.size)
  for lot in ledger.lots {
    expect lot.left == units.count(unit => unit.id == lot.batch.id)
  }
}

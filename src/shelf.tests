import ./ledger { reconcile }
import ./samples { at, batch, days, discard, records_of, sale }

// Lists each change of state in one day.
fn story(given: ProductRecords) -> Text {
  (book, _) = reconcile(given)
  var states = history(given, book, days(1)).filter(stretch => stretch.start < stretch.end)
  states.dedup_by(stretch => stretch.state)
  states
    .map(stretch => {
      name: Text = match stretch.state {
        :stocked => "stocked"
        :sold_out(lot) => "out of {book.lots[lot].batch.id}"
        :unclear => "unclear"
        :not_carried => "not carried"
      }

      "{(stretch.start - at(0h)).float_seconds() / 3600.0} {name}"
    })
    .join(", ")
}

test "a sellout lasts from the last sale until the next delivery" {
  given = ProductRecords {
    deliveries: [batch("a", 2, 6h, 20h), batch("b", 1, 15h, 30h)],
    sales: [sale(1, 7h), sale(1, 11.5h)],
  }

  expect story(given) == "0 not carried, 6 stocked, 11.5 out of a, 15 stocked"
}

test "expired food isn't stock, even before it's thrown away" {
  given = ProductRecords { opening: [batch("a", 2, -5h, 10h)], discards: [discard("a", 2, 13h)] }
  expect story(given) == "0 stocked, 10 out of a"
}

test "a batch of no units says that the product is carried, and takes over a sellout" {
  given = ProductRecords { opening: [batch("a", 0, -5h, 10h)], deliveries: [batch("b", 0, 6h, 9h)] }
  expect story(given) == "0 out of a, 6 out of b"
}

test "a withdrawn product isn't sold out until it's delivered again" {
  given = ProductRecords {
    deliveries: [batch("a", 1, 0h, 20h), batch("b", 1, 15h, 20h)],
    sales: [sale(1, 4h), sale(1, 16h)],
    withdrawals: [at(2h)],
  }

  expect story(given) == "0 stocked, 4 not carried, 15 stocked, 16 out of b"
}

test "a unit that's never seen again doesn't make the shelf stocked" {
  given = ProductRecords { deliveries: [batch("a", 3, 0h, 20h)], sales: [sale(2, 9h)] }
  expect story(given) == "0 stocked, 9 unclear, 20 out of a"

  keeps = ProductRecords { ..given, deliveries: [batch("a", 3, 0h, 40h)] }
  expect story(ProductRecords { ..keeps, counted: 1 }) == "0 stocked"
  expect story(ProductRecords { ..keeps, counted: 0 }) == "0 stocked, 9 unclear"
}

test "a shelf that goes on selling isn't sold out" {
  given = ProductRecords {
    deliveries: [batch("a", 1, 0h, 20h), batch("b", 1, 5h, 20h)],
    sales: [sale(1, 2h), sale(1, 9h), sale(1, 12h)],
  }

  expect story(given) == "0 stocked, 2 out of a, 5 stocked, 9 unclear, 12 out of b"
}

test "a batch that arrives expired is never on sale" {
  expect story(ProductRecords { deliveries: [batch("a", 3, 6h, 2h)] })
    == "0 not carried, 6 out of a"
}

fn units_on_sale(book: Ledger, moment: Moment) -> Int {
  book.lots.filter(lot => lot.batch.delivered_at <= moment < lot.batch.expires_at).sum(lot => {
    gone = (lot.sales + lot.discards).filter(removal => removal.at <= moment)
    lot.batch.units - gone.sum(removal => removal.units)
  })
}

test "the stretches cover the period, and agree with the ledger" (events: List<samples.Event>) {
  given = records_of(events)
  (book, balance) = reconcile(given)
  stretches = history(given, book, days(1))
  is_tidy = balance.sold_without_stock == 0
    and balance.missing_at_count <= 0
    and book.lots.all(lot => lot.left == 0 or lot.batch.expires_at >= at(24h))

  var reached = at(0h)
  for stretch in stretches {
    expect stretch.start == reached and stretch.end <= at(1h * (stretch.hour + 1))
    reached = stretch.end
    if stretch.start == stretch.end { continue }
    match stretch.state {
      :stocked => expect units_on_sale(book, stretch.start) > 0
      :sold_out(lot) => {
        expect units_on_sale(book, stretch.start) == 0 and stretch.sold == 0
        latest = book.lots.map(each => each.batch.delivered_at).filter(t => t <= stretch.start)
        expect book.lots[lot].batch.delivered_at == latest.max()
      }
      :unclear => expect not is_tidy
      :not_carried => expect book.lots.all(lot => lot.batch.delivered_at > stretch.start)
    }
  }

  expect reached == at(24h)
  expect stretches.sum(stretch => stretch.sold) == balance.sold
  expect stretches.filter(stretch => stretch.state is :stocked).sum(stretch => stretch.sold)
    >= balance.sold - balance.sold_without_stock
}

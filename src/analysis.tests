import ./samples { Event, at, batch, days, discard, records_of, sale }

fn analyze_one(given: ProductRecords, day_count: Int = 1) -> ProductFindings {
  analyze(Map.of_pairs([("rice", given)]), days(day_count)).products[0]
}

// Customers come evenly through each hour, as many as `popularity` times the hour's busyness. Each
// day's delivery arrives at midnight and keeps for the day.
fn trade(popularity: Int, daily_units: [Int]) -> ProductRecords {
  var made = ProductRecords {}
  for day, units in daily_units {
    midnight = 24h * day
    delivery = batch("{day}", units, midnight, midnight + 24h - 1us)
    made.deliveries.push(records.Batch { ..delivery, slot: "night" })
    var left = units
    for hour in 0..24 {
      customers = popularity * if hour < 12 { 1 } else { 2 }
      for customer in 1..=min(customers, left) {
        made.sales.push(sale(1, midnight + 1h * hour + 1h * customer / customers - 2us))
      }

      left = max(left - customers, 0)
    }

    made.discards.push(discard("{day}", left, midnight + 24h - 1us))
  }

  made
}

test "a sellout is estimated from the same hours on other days" {
  rice = analyze_one(trade(2, [80, 24, 80]), day_count: 3)
  sellout = rice.sellouts.max_by(each => each.loss.sold_out) else panic("it sold out")
  expect sellout.start == at(36h - 2us) and sellout.end == at(48h)
  expect rice.loss.estimate() == :about(48) and rice.loss.borrowed == 0s
  expect rice.loss.demand(rice.balance.sold) == :about(3 * 72)
  expect rice.slots[0].waste() == 16
}

test "rice balls that are gone by noon every day turn out to be the more popular" {
  products: Map<Text, ProductRecords> =
    Map.of_pairs([("rice", trade(5, [60, 60, 60])), ("soup", trade(3, [120, 120, 120]))])
  [rice, soup] = analyze(products, days(3)).products else panic("there are two products")
  expect rice.balance.sold == 180 and rice.loss.demand(180) == :about(540)
  expect soup.balance.sold == 324 and soup.loss.demand(324) == :about(324)
}

type DailyUnits = Int where 0 <= it <= 80

test "however little is delivered on other days, the demand is the same" (
  first: DailyUnits,
  last: DailyUnits,
) {
  rice = analyze_one(trade(2, [first, 80, 80, last]), day_count: 4)
  expect rice.loss.demand(rice.balance.sold) == :about(4 * 72)
}

test "a sellout with no comparable hours isn't said to have missed nothing" {
  alone = analyze_one(trade(5, [60, 60]), day_count: 2)
  expect alone.loss.estimate() is :at_least(_) and alone.loss.unestimated == 24h

  never_stocked = analyze_one(trade(5, [0]))
  expect never_stocked.loss.estimate() == :unknown and never_stocked.loss.demand(0) == :at_least(0)
}

test "waste goes to its batch's slot, and a sellout to the slot before it" {
  rice = analyze_one(ProductRecords {
    opening: [batch("night", 3, -2h, 5h)],
    deliveries: [batch("lunch", 4, 11h, 15h), batch("dawn", 2, 5h, 20h)],
    sales: [sale(1, 1h), sale(2, 8h), sale(1, 12h)],
    discards: [discard("night", 2, 6h), discard("lunch", 1, 15h)],
  })

  expect rice.slots.map(each => "{each.slot} {each.opening}+{each.delivered}").join(", ")
    == "dawn 0+2, lunch 0+4, night 3+0"
  expect rice.slots.map(each => (each.sold, each.discarded, each.expired, each.loss.sold_out))
    == [(2, 0, 0, 3h), (1, 1, 2, 9h), (1, 2, 0, 0s)]
}

test "absurd records are refused, and don't overflow" {
  rush = List.filled(2000, sale(1_000_000, 30m))
  deliveries =
    List.filled_by(2000, id => batch("{id}", 1_000_000, 0h, 2h)) + [batch("x", 1, 0h, 2h)]
  given = ProductRecords { deliveries, sales: rush + [sale(1, 90m)] }
  expect analyze_one(given, day_count: 2) fails sellouts.ImplausibleEstimate {}
}

test "the slots add up to the products" (first: List<Event>, second: List<Event>) {
  products: Map<Text, ProductRecords> =
    Map.of_pairs([("a", records_of(first)), ("b", records_of(second))])
  findings = analyze(products, days(1))
  balances = findings.products.map(product => product.balance)
  expect findings.slots.sum(slot => slot.opening) == balances.sum(each => each.opening)
  expect findings.slots.sum(slot => slot.delivered) == balances.sum(each => each.delivered)
  expect findings.slots.sum(slot => slot.sold)
    == balances.sum(each => each.sold - each.sold_without_stock)
  expect findings.slots.sum(slot => slot.discarded)
    == balances.sum(each => each.discarded - each.discarded_without_stock)

  found = findings.products.flat_map(product => copy product.sellouts)
  expect findings.slots.sum(slot => slot.sellouts) == found.size
  for slot in findings.slots {
    var loss = Loss.new()
    for sellout in found {
      expect sellout.loss.sold_out == sellout.end - sellout.start
      if sellout.slot == slot.slot { loss.add(sellout.loss) }
    }

    expect slot.loss == loss
  }
}

// Rebuilds one product's stock by batch, and balances it.
import ./records { Batch, Discard, ProductRecords, Sale, Units }

pub data Removal { at: Moment, units: Units }

// A batch, and what became of it. `left` is what was neither sold nor discarded.
pub type Lot {
  pub readonly batch: Batch,
  pub readonly sales: List<Removal> = [],
  pub readonly discards: List<Removal> = [],
  pub readonly left: Units,
}
  // No batch gives up more than it held, and none is sold before it arrives or once it has expired.
  claim @batch.units == @sales.sum(sale => sale.units) + @discards.sum(each => each.units) + @left
  claim every sale in @sales { @batch.delivered_at <= sale.at < @batch.expires_at }

pub fn Lot.sold(self) -> Int { @sales.sum(sale => sale.units) }
pub fn Lot.discarded(self) -> Int { @discards.sum(each => each.units) }

// Sells as many of the wanted units as this batch can supply, and returns how many that was.
fn Lot.sell(edit self, at: Moment, wanted: Units) -> Units {
  units = min(wanted, @left)
  if units == 0 or at < @batch.delivered_at or at >= @batch.expires_at { return 0 }
  @sales.push(Removal { at, units })
  @left -= units
  units
}

fn Lot.discard(edit self, at: Moment, wanted: Units) -> Units {
  units = min(wanted, @left)
  if units == 0 or at < @batch.delivered_at { return 0 }
  @discards.push(Removal { at, units })
  @left -= units
  units
}

// A sale or a discard is stray if no batch could have supplied it.
pub type Ledger {
  pub readonly lots: List<Lot>,  // in order of expiry
  pub readonly stray_sales: List<Removal> = [],
  pub readonly stray_discards: List<Removal> = [],
}

spec fn Ledger.received(self) -> Int { @lots.sum(lot => lot.batch.units) }

spec fn Ledger.sold(self) -> Int {
  @lots.sum(lot => lot.sales.sum(sale => sale.units)) + @stray_sales.sum(sale => sale.units)
}

spec fn Ledger.discarded(self) -> Int {
  @lots.sum(lot => lot.discards.sum(each => each.units)) + @stray_discards.sum(each => each.units)
}

// A register doesn't know which batch it sold, so the one that expires first is taken to go first.
fn Ledger.sell(edit self, sale: Sale) {
  claim @sold() == old @sold() + sale.units
  claim @received() == old @received() and @discarded() == old @discarded()

  var wanted = sale.units
  first_fresh = @lots.partition_point(lot => lot.batch.expires_at <= sale.at)
  for index in first_fresh..@lots.size {
    if wanted == 0 { break }
    wanted -= @lots[index].sell(sale.at, wanted)
  }

  if wanted > 0 { @stray_sales.push(Removal { at: sale.at, units: wanted }) }
}

fn Ledger.discard(edit self, discard: Discard) {
  claim @discarded() == old @discarded() + discard.units
  claim @received() == old @received() and @sold() == old @sold()

  var wanted = discard.units
  if @lots.find_where(lot => lot.batch.id == discard.batch) is some(index) {
    wanted -= @lots[index].discard(discard.at, wanted)
  }

  if wanted > 0 {
    @stray_discards.push(Removal { at: discard.at, units: wanted })
  }
}

// In whole units. The discrepancy is positive if stock vanished, and negative if more left the
// store than came in. Its three parts are kept too, since they can cancel out.
pub data Balance {
  opening: Int,
  delivered: Int,
  sold: Int,
  discarded: Int,
  closing: Int,
  is_counted: Bool,  // If it's false, the closing stock is the rebuilt one.
  discrepancy: Int,
  missing_at_count: Int,
  sold_without_stock: Int,
  discarded_without_stock: Int,
}

fn rebuild(records: ProductRecords) -> Ledger {
  claim result.received()
    == records.opening.sum(batch => batch.units) + records.deliveries.sum(batch => batch.units)
  claim result.sold() == records.sales.sum(sale => sale.units)
  claim result.discarded() == records.discards.sum(discard => discard.units)

  batches = (records.opening + records.deliveries).sorted_by(
    batch => (batch.expires_at, batch.delivered_at, batch.id[..])
  )
  var ledger = Ledger { lots: batches.map(batch => Lot { batch, left: batch.units }) }

  // Discards come first, because they name their batch. Units that were thrown away can't have been
  // sold, even if customers reached past them for fresher ones.
  discards = records.discards.sorted_by(discard => discard.at)
  for done, discard in discards {
    invariant ledger.discarded() == discards[..done].sum(each => each.units)
    invariant ledger.sold() == 0

    ledger.discard(discard)
  }

  sales = records.sales.sorted_by(sale => sale.at)
  for done, sale in sales {
    invariant ledger.sold() == sales[..done].sum(each => each.units)

    ledger.sell(sale)
  }

  ledger
}

pub fn reconcile(records: ProductRecords) -> (Ledger, Balance) {
  claim result.1.opening == records.opening.sum(batch => batch.units)
  claim result.1.delivered == records.deliveries.sum(batch => batch.units)
  claim result.1.sold == records.sales.sum(sale => sale.units)
  claim result.1.discarded == records.discards.sum(discard => discard.units)
  claim result.1.closing == (records.counted else result.0.lots.sum(lot => lot.left))
  claim result.1.opening + result.1.delivered
    == result.1.sold + result.1.discarded + result.1.closing + result.1.discrepancy

  ledger = rebuild(records)
  left: Int = ledger.lots.sum(lot => lot.left)
  closing: Int = records.counted else left
  sold_without_stock: Int = ledger.stray_sales.sum(sale => sale.units)
  discarded_without_stock: Int = ledger.stray_discards.sum(discard => discard.units)
  balance = Balance {
    opening: records.opening.sum(batch => batch.units),
    delivered: records.deliveries.sum(batch => batch.units),
    sold: records.sales.sum(sale => sale.units),
    discarded: records.discards.sum(discard => discard.units),
    closing,
    is_counted: records.counted is not none,
    discrepancy: left - closing - sold_without_stock - discarded_without_stock,
    missing_at_count: left - closing,
    sold_without_stock,
    discarded_without_stock,
  }

  (ledger, balance)
}

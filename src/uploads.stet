// Decides whether a store's uploads are complete and make sense, and sorts them by product.
import json { Json }
import ./calendar { Period }
import ./records { Batch, Discard, ProductRecords, Sale, Units }

// `registers` is the chain's own list, so a register that has never been heard from is on it too.
pub data Store is Json { id: Text, time_zone: Text, registers: List<Text> }

// `uploaded_through` promises that nothing before that moment is still to come.
pub data Register is Json { id: Text, uploaded_through: Moment?, sales: List<Sale> }
pub data SalesLog is Json { registers: List<Register> }

pub data Count is Json { product: Text, units: Units }
pub data Withdrawal is Json { product: Text, at: Moment }

pub data StockLog is Json {
  uploaded_through: Moment?,
  opening: List<Batch>,
  deliveries: List<Batch>,
  discards: List<Discard>,
  withdrawals: List<Withdrawal> = [],
  closing: List<Count> = [],
}

// `asked_at` is from before either server was asked.
pub data Uploads { store: Store, sales: SalesLog, stock: StockLog, asked_at: Moment }

// Something that's still to come, with how far it has been uploaded.
pub type Gap = register(id: Text, through: Moment?) | stock_log(through: Moment?) | period_not_over

pub type Refusal = incomplete(List<Gap>) | invalid(Text)

// Every register on the chain's list has answered, and so has the stock log. They've all uploaded
// the whole period, and it really is over, whatever their own clocks say.
pub spec fn Uploads.reach(self, end: Moment) -> Bool {
  (every id in @store.registers {
    any register in @sales.registers { register.id == id }
  })
    and (every register in @sales.registers {
      register.uploaded_through is some(through) and through >= end
    })
    and (@stock.uploaded_through is some(logged) and logged >= end)
    and @asked_at >= end
}

fn falls_short(through: Moment?, end: Moment) -> Bool { through is not some(at) or at < end }

fn Uploads.gaps(self, end: Moment) -> List<Gap> {
  claim result.is_empty() == @reach(end)

  if @asked_at < end { return [:period_not_over] }
  silent = @store.registers.filter(id => not @sales.registers.any(register => register.id == id))
  late = @sales.registers.filter(register => falls_short(register.uploaded_through, end))
  var gaps = silent.map(id => Gap.register(id, none))
    + late.map(register => Gap.register(register.id, register.uploaded_through))
  if falls_short(@stock.uploaded_through, end) { gaps.push(:stock_log(@stock.uploaded_through)) }
  gaps
}

fn refuse_repeats(ids: [Text], noun: Str) {
  var seen = Set<Text>()
  for id in ids {
    if not seen.add(id) { fail Refusal.invalid("{noun} {id} is listed twice") }
  }
}

// A server that sends other days' records has misread the question, so the rest is in doubt too.
fn refuse_outside(period: Period, at: Moment, noun: Str) {
  if not period.has(at) {
    fail Refusal.invalid("a {noun} at {at} is outside the period")
  }
}

fn Uploads.sort_by_product(self, period: Period) -> Map<Text, ProductRecords> {
  if @store.registers.is_empty() { fail Refusal.invalid("the store has no registers listed") }
  refuse_repeats(@sales.registers.map(register => copy register.id), "register")
  refuse_repeats((@stock.opening + @stock.deliveries).map(batch => copy batch.id), "batch")
  refuse_repeats(@stock.closing.map(count => copy count.product), "the count of")

  var products = Map<Text, ProductRecords>()
  for batch in @stock.opening {
    if batch.delivered_at >= period.start {
      fail Refusal.invalid("opening batch {batch.id} wasn't delivered before the period")
    }

    records_for(edit products, batch.product).opening.push(batch)
  }

  for batch in @stock.deliveries {
    refuse_outside(period, batch.delivered_at, "delivery")
    records_for(edit products, batch.product).deliveries.push(batch)
  }

  for discard in @stock.discards {
    refuse_outside(period, discard.at, "discard")
    records_for(edit products, discard.product).discards.push(discard)
  }

  for withdrawal in @stock.withdrawals {
    refuse_outside(period, withdrawal.at, "withdrawal")
    records_for(edit products, withdrawal.product).withdrawals.push(withdrawal.at)
  }

  for count in @stock.closing {
    records_for(edit products, count.product).counted = count.units
  }

  for register in @sales.registers {
    for sale in register.sales {
      refuse_outside(period, sale.at, "sale")
      records_for(edit products, sale.product).sales.push(sale)
    }
  }

  products
}

fn records_for(edit products: Map<Text, ProductRecords>, product: Str) -> edit ProductRecords {
  products.get_or_insert(product, ProductRecords {})
}

pub fn Uploads.accept(self, period: Period) -> Map<Text, ProductRecords> {
  claim if succeeds { @reach(period.end) and not @store.registers.is_empty() }
  claim (fails Refusal.incomplete(_)) == not @reach(period.end)

  gaps = @gaps(period.end)
  if not gaps.is_empty() { fail Refusal.incomplete(gaps) }
  @sort_by_product(period)
}

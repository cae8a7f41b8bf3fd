// Works out when a product was on the shelf, and when it was sold out.
import ./calendar { HourKind, Period }
import ./ledger { Ledger }
import ./records { ProductRecords, Units }

pub type State =
  | stocked
  | sold_out(lot: Size)  // It holds the position in the ledger of the latest delivery.
  | unclear              // A discrepancy leaves it open whether the shelf was empty.
  | not_carried          // The product hadn't been delivered yet, or had been withdrawn.

// A time in which nothing changed, within one hour of the store's clock. `sold` is the size of the
// sale that ended it, if one did.
pub data Stretch { start: Moment, end: Moment, hour: HourKind, state: State, sold: Units }

// What happens at the same moment is taken in the order of `rank`.
type Event =
  | new_hour
  | withdrawn
  | arrived(lot: Size, units: Units)
  | sold_without_stock(Units)
  | sold(Units)
  | discarded(Units)
  | expired(Units)  // These units were never seen again, so they may have gone long before.
  | period_ended

table rank(event: Event) -> Int {
  :new_hour              => 0
  :withdrawn             => 1
  :arrived(_, _)         => 2
  :sold_without_stock(_) => 3
  :sold(_)               => 4
  :discarded(_)          => 5
  :expired(_)            => 6
  :period_ended          => 7
}

data Change { at: Moment, event: Event }

fn changes_of(ledger: Ledger, withdrawals: [Moment], period: Period) -> List<Change> {
  var changes = period.hour_marks().map(at => Change { at, event: :new_hour })
  for at in withdrawals { changes.push(Change { at, event: :withdrawn }) }
  for stray in ledger.stray_sales {
    changes.push(Change { at: stray.at, event: :sold_without_stock(stray.units) })
  }

  for index, lot in ledger.lots {
    // Food is off sale once it expires, however late it's thrown away.
    off_sale = max(lot.batch.expires_at, lot.batch.delivered_at)
    changes.push(Change { at: lot.batch.delivered_at, event: :arrived(index, lot.batch.units) })
    for sale in lot.sales {
      changes.push(Change { at: sale.at, event: :sold(sale.units) })
    }

    for discard in lot.discards {
      changes.push(Change { at: min(discard.at, off_sale), event: :discarded(discard.units) })
    }

    if off_sale < period.end {
      changes.push(Change { at: off_sale, event: :expired(lot.left) })
    }
  }

  changes.push(Change { at: period.end, event: :period_ended })
  changes.sorted_by(change => (change.at, rank(change.event)))
}

// Returns the stretch that leads up to each change, and the units on sale after the last.
fn replay(changes: [Change], period: Period) -> (List<Stretch>, Int) {
  var stretches = List<Stretch>(), start = period.start
  var on_sale = 0, if_empty: State = :not_carried
  for change in changes {
    end = max(change.at, period.start)  // The opening stock arrived before the period.
    state = if on_sale > 0 { State.stocked } else { if_empty }
    sold = if change.event is :sold(units) | :sold_without_stock(units) { units } else { 0 }
    stretches.push(Stretch { start, end, hour: period.hour_kind(start), state, sold })
    start = end

    match change.event {
      :arrived(lot, units) => {
        on_sale += units
        if_empty = :sold_out(lot)
      }
      :sold(units) | :discarded(units) | :expired(units) => on_sale -= units
      :withdrawn => if_empty = :not_carried
      :new_hour | :sold_without_stock(_) | :period_ended => {}
    }
  }

  (stretches, on_sale)
}

// Goes back through time, to hold each stretch against what happened later. A shelf was surely
// stocked only if some of its units were seen again, in a sale, a discard or the closing stock.
// Otherwise a stolen unit would make a sellout look like hours in which nobody wanted any. And a
// shelf that's empty on paper wasn't sold out while it went on selling.
fn mark_unclear(edit stretches: List<Stretch>, changes: [Change], closing: Int) {
  var seen_later = closing, sells_later = false
  for index, change in reverse changes {
    match change.event {
      :arrived(_, units) => seen_later = max(seen_later - units, 0)
      :sold(units) | :discarded(units) => seen_later += units
      :sold_without_stock(_) => sells_later = true
      :new_hour | :withdrawn | :expired(_) | :period_ended => {}
    }

    edit state = stretches[index].state
    match state {
      :stocked => {
        sells_later = false
        if seen_later == 0 { state = :unclear }
      }
      :sold_out(_) => if sells_later { state = :unclear }
      :unclear | :not_carried => {}
    }
  }
}

// Divides the whole period into stretches, in order. Every record has to be inside the period.
pub fn history(records: ProductRecords, ledger: Ledger, period: Period) -> List<Stretch> {
  changes = changes_of(ledger, records.withdrawals, period)
  var (stretches, on_sale) = replay(changes, period)
  mark_unclear(edit stretches, changes, closing: min(on_sale, records.counted else on_sale))
  stretches.retain(stretch => stretch.start < stretch.end or stretch.sold > 0)
  stretches
}

// Short ways for the tests to write records.
import time
import zone
import ./analysis
import ./calendar { Period }
import ./report
import ./uploads
import ./records { Batch, Discard, ProductRecords, Sale, Units }

// Counts from midnight UTC on Monday 2027-01-04.
pub fn at(offset: Duration) -> Moment { Moment.from_seconds(1_799_020_800) + offset }

expect "{at(90m)}" == "2027-01-04T01:30:00.000Z"

// A period in UTC that begins on that Monday.
pub fn days(count: Int) -> Period {
  Period.of(zone.Zone.new_utc(), time.date(at(0h)), time.date(at(24h * (count - 1))))
    else panic("the period has an end")
}

// The batch's slot has the same name as the batch.
pub fn batch(id: Str, units: Units, arrives: Duration, expires: Duration) -> Batch {
  Batch { id, product: "rice", slot: id, units, delivered_at: at(arrives), expires_at: at(expires) }
}

pub fn sale(units: Units, offset: Duration) -> Sale {
  Sale { product: "rice", units, at: at(offset) }
}

pub fn discard(id: Str, units: Units, offset: Duration) -> Discard {
  Discard { product: "rice", batch: id, units, at: at(offset) }
}

// Generated records use few times and few units, so that they often tie and run out.
pub type HalfHours = Int where 0 <= it < 12
pub type Few = Int where 0 <= it <= 4

pub type Event =
  | opens(Few, HalfHours)
  | delivers(Few, HalfHours, HalfHours)
  | sells(Few, HalfHours)
  | discards(Few, HalfHours, Few)
  | counts(Few)

pub fn records_of(events: [Event]) -> ProductRecords {
  var made = ProductRecords {}
  for event in events {
    id = "{made.opening.size + made.deliveries.size}"
    match event {
      :opens(units, expires) => made.opening.push(batch(id, units, -1h, 30m * expires))
      :delivers(units, arrives, keeps) => {
        made.deliveries.push(batch(id, units, 30m * arrives, 30m * (arrives + keeps + 1)))
      }
      :sells(units, when) => made.sales.push(sale(units, 30m * when))
      :discards(units, when, which) => made.discards.push(discard("{which}", units, 30m * when))
      :counts(units) => made.counted = units
    }
  }

  made
}

// One day of a store that has a little of everything, and of two that were left out.
pub fn sample_report() -> report.Report {
  rice = ProductRecords {
    opening: [batch("night", 2, -2h, 9h)],
    deliveries: [batch("noon", 5, 12h, 20h)],
    sales: [sale(2, 1.5h), sale(3, 13.5h)],
    discards: [discard("noon", 1, 21h)],
    counted: 0,
  }

  soup = ProductRecords {
    deliveries: [batch("night", 9, 0h, 22h)],
    sales: [sale(1, 1.5h), sale(2, 3.5h), sale(1, 13.5h)],
    discards: [discard("night", 5, 22h), discard("lost", 2, 22h)],
  }

  findings = analysis.analyze(Map.of_pairs([("soup", soup), ("rice", rice)]), days(1))
  gaps: List<uploads.Gap> = [:register("1", none), :register("2", at(21h)), :stock_log(none)]
  stores: List<report.StoreReport> = [
    report.StoreReport { store: "quay", outcome: :reported(findings) },
    report.StoreReport { store: "hill", outcome: :incomplete(days(1), gaps) },
    report.StoreReport { store: "mall", outcome: :invalid("batch a\nb is listed twice") },
  ]

  report.Report { first_day: time.date(at(0h)), last_day: time.date(at(0h)), stores }
}

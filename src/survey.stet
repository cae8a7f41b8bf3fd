// Fetches and analyzes the records of many stores.
import tasks
import time
import tzdata
import ./analysis
import ./calendar { Period }
import ./report { Outcome, Report, StoreReport }
import ./sellouts
import ./servers { Servers }
import ./uploads { Store, Uploads }

const stores_at_once = 8

// Whatever goes wrong with one store is its outcome, and doesn't stop the others.
fn examine(servers: Servers, store: Store, first_day: time.Date, last_day: time.Date) -> Outcome {
  zone = tzdata.load(store.time_zone)
    else return :invalid("its time zone, {store.time_zone}, is unknown")
  period = Period.of(zone, first_day, last_day) else return :invalid("the calendar ends that day")

  asked_at = Clock.now()
  (sales, stock) = tasks.all(
    () => servers.sales_log(store.id, period),
    () => servers.stock_log(store.id, period),
  ) catch failure {
    return if failure.may_recover {
      :unreachable(failure.message)
    } else {
      :invalid(failure.message)
    }
  }

  outcome_of(Uploads { store, sales, stock, asked_at }, period)
}

fn outcome_of(received: Uploads, period: Period) -> Outcome {
  // A store has figures only if all of its uploads are in.
  claim if result is :reported(_) { received.reach(period.end) }
  claim (result is :incomplete(_, _)) == not received.reach(period.end)

  products = received.accept(period) catch refusal {
    return match refusal {
      :incomplete(gaps) => :incomplete(period, gaps)
      :invalid(reason) => :invalid(reason)
    }
  }

  findings = analysis.analyze(products, period) catch sellouts.ImplausibleEstimate(_) {
    return :invalid("its records imply that one sellout missed over a billion sales")
  }

  :reported(findings)
}

pub fn run(servers: Servers, stores: [Store], first_day: time.Date, last_day: time.Date) -> Report {
  reports = tasks.map(stores, max_tasks: stores_at_once, store => {
    StoreReport { store: store.id, outcome: examine(servers, store, first_day, last_day) }
  })

  Report { first_day, last_day, stores: reports }
}

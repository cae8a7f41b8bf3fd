// Fetches and analyzes the records of many stores, and waits for those that are late.
import tasks
import time
import tzdata
import ./analysis
import ./calendar { Period }
import ./report { Outcome, Report, StoreReport }
import ./sellouts
import ./servers { Servers }
import ./uploads { Store, Uploads }

const stores_at_once = 8
const time_between_rounds = 30s

// Whatever goes wrong with one store is its outcome, and doesn't stop the others.
fn examine(servers: Servers, store: Store, first_day: time.Date, last_day: time.Date) -> Outcome {
  zone = tzdata.load(store.time_zone)
    else return :invalid("its time zone, {store.time_zone}, is unknown")
  period = Period.of(zone, first_day, last_day) else return :invalid("the calendar ends that day")

  asked_at = Clock.now()
  (sales, stock) = tasks.all(
    () => servers.sales_log(store.id, period),
    () => servers.stock_log(store.id, period),
  ) catch failure {
    return if failure.may_recover {
      :unreachable(failure.message)
    } else {
      :invalid(failure.message)
    }
  }

  outcome_of(Uploads { store, sales, stock, asked_at }, period)
}

fn outcome_of(received: Uploads, period: Period) -> Outcome {
  // A store has figures only if all of its uploads are in.
  claim if result is :reported(_) { received.reach(period.end) }
  claim (result is :incomplete(_, _)) == not received.reach(period.end)

  products = received.accept(period) catch refusal {
    return match refusal {
      :incomplete(gaps) => :incomplete(period, gaps)
      :invalid(reason) => :invalid(reason)
    }
  }

  findings = analysis.analyze(products, period) catch sellouts.ImplausibleEstimate(_) {
    return :invalid("its records imply that one sellout missed over a billion sales")
  }

  :reported(findings)
}

fn may_improve(outcome: Outcome, deadline: Moment) -> Bool {
  match outcome {
    :incomplete(period, _) => period.end <= deadline
    :unreachable(_) => true
    :reported(_) | :invalid(_) => false
  }
}

// The wait begins once every store has been asked, so a large chain gets as long as a small one.
// Late stores are asked again in rounds, and so can't keep the others from their turn.
pub fn run(
  servers: Servers,
  stores: [Store],
  first_day: time.Date,
  last_day: time.Date,
  wait: Duration,
) -> Report {
  var reports = tasks.map(stores, max_tasks: stores_at_once, store => {
    StoreReport { store: store.id, outcome: examine(servers, store, first_day, last_day) }
  })

  began = Clock.monotonic()
  deadline = Clock.now() + wait
  var announced = 0
  loop {
    var late = List<Size>()
    for index, each in reports {
      if may_improve(each.outcome, deadline) { late.push(index) }
    }

    time_left = wait - (Clock.monotonic() - began)
    if late.is_empty() or time_left <= 0s { break }
    if late.size != announced {
      Log.line("missed-sales: stores still to wait for: {late.size}")
      announced = late.size
    }

    if tasks.sleep(min(time_left, time_between_rounds)) is not :woke { break }
    outcomes = tasks.map(late, max_tasks: stores_at_once, index => {
      examine(servers, stores[index], first_day, last_day)
    })

    for position, outcome in take outcomes { reports[late[position]].outcome = outcome }
  }

  Report { first_day, last_day, stores: reports }
}

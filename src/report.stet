// What a run found out about each store.
import time
import ./analysis { Findings }
import ./calendar { Period }
import ./uploads { Gap }

pub type Outcome =
  | reported(Findings)
  | incomplete(Period, List<Gap>)
  | unreachable(Text)  // A server didn't answer, but it may yet.
  | invalid(Text)      // A server refused, or its answer makes no sense.

pub data StoreReport { store: Text, outcome: Outcome }
pub data Report { first_day: time.Date, last_day: time.Date, stores: List<StoreReport> }

pub fn Report.reported_count(self) -> Int { @stores.count(each => each.outcome is :reported(_)) }

// Says why a store has no figures, or returns none if it has them.
pub fn Outcome.problem(self) -> Text? {
  match self {
    :reported(_) => none
    :incomplete(period, gaps) => gaps.map(gap => describe(gap, period)).join("; ")
    :unreachable(reason) | :invalid(reason) => reason
  }
}

fn describe(gap: Gap, period: Period) -> Text {
  match gap {
    :register(id, through) => "register {id} {progress(through, period)}"
    :stock_log(through) => "the stock log {progress(through, period)}"
    :period_not_over => "the last day isn't over yet"
  }
}

fn progress(through: Moment?, period: Period) -> Text {
  at = through else return "hasn't uploaded"
  "has only uploaded up to {period.format("%F %H:%M", at)}"
}

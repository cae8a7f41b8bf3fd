// The days that a report covers, on one store's clock.
import time
import zone { Zone }

// Hours are comparable if they're of the same kind. 0 to 23 are the hours of a weekday, and 24 to
// 47 are those of a Saturday or a Sunday.
pub const hour_kinds = 48
pub type HourKind = Int where 0 <= it < hour_kinds

// It includes `start`, and not `end`.
pub type Period { zone: Zone, pub readonly start: Moment, pub readonly end: Moment }

// Covers whole days, from `first` to `last`. It's none if the calendar ends with `last`.
pub fn Period.of(take zone: Zone, first: time.Date, last: time.Date) -> Period? {
  start = zone.start_of_day(first)
  end = zone.start_of_day(try last.plus_days(1))
  Period { zone, start, end }
}

pub fn Period.has(self, moment: Moment) -> Bool { @start <= moment < @end }

pub fn Period.hour_kind(self, moment: Moment) -> HourKind {
  local = @zone.to_local(moment)
  local.time.hour + if local.date.weekday() >= 6 { 24 } else { 0 }
}

// Returns each moment inside the period at which the store's clock begins a new hour.
pub fn Period.hour_marks(self) -> List<Moment> {
  var marks = List<Moment>(), mark = @start
  loop {
    clock = @zone.to_local(mark).time
    mark += 1h - 1m * clock.minute - 1s * clock.second
    if mark >= @end { return marks }
    marks.push(mark)
  }
}

pub fn Period.format(self, pattern: Str, moment: Moment) -> Text { @zone.format(pattern, moment) }

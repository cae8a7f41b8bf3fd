// Finds a product's sellouts, and estimates what each would have sold.
import ./demand { Rate }
import ./ledger { Ledger }
import ./shelf { Stretch }

pub type Tenths = Decimal(1)
pub type Missed = Tenths where it >= 0

// Only absurd records get here, and the limit keeps the totals from overflowing.
pub data ImplausibleEstimate {}
const max_missed = 1e9

// What some sold-out time cost. `borrowed` is the part of that time whose rate leans on other
// products, and `unestimated` the part that has no rate, and so adds nothing to `missed`.
pub type Loss {
  pub readonly sold_out: Duration = 0s,
  pub readonly borrowed: Duration = 0s,
  pub readonly unestimated: Duration = 0s,
  missed: Missed = 0,
}

pub Loss is Equal

pub fn Loss.new() -> Loss { Loss {} }

pub fn Loss.add(edit self, other: Loss) {
  @sold_out += other.sold_out
  @borrowed += other.borrowed
  @unestimated += other.unestimated
  @missed += other.missed
}

// This is the only way to read a Loss's number, so that a gap in it can't pass for a zero.
pub type Estimate = about(Missed) | at_least(Missed) | unknown

pub fn Loss.estimate(self) -> Estimate {
  claim (result is :about(_)) == (@unestimated == 0s)

  if @unestimated == 0s { return :about(@missed) }
  if @unestimated == @sold_out { :unknown } else { :at_least(@missed) }
}

// Returns what would have been sold from a full shelf.
pub fn Loss.demand(self, sold: Size) -> Estimate {
  claim (result is :about(_)) == (@unestimated == 0s)
  claim result is :about(units) | :at_least(units) and units.units >= sold * 10

  total = Tenths.units(sold * 10) + @missed
  if @unestimated == 0s { :about(total) } else { :at_least(total) }
}

// `slot` is that of the last delivery before the sellout, which is the one that fell short.
pub data Sellout { slot: Text, start: Moment, end: Moment, loss: Loss }

fn loss_of(stretches: [Stretch], rates: [Rate]) -> Loss {
  var loss = Loss {}, missed = 0.0
  for stretch in stretches {
    length = stretch.end - stretch.start
    hours = length.float_seconds() / 3600.0
    loss.sold_out += length
    match rates[stretch.hour] {
      :own(rate) => missed += rate * hours
      :borrowed(rate) => {
        missed += rate * hours
        loss.borrowed += length
      }
      :unknown => loss.unestimated += length
    }
  }

  if missed > max_missed { fail ImplausibleEstimate {} }
  loss.missed = Tenths.from_float(missed, :half_up) else panic("it's within the limit")
  loss
}

// `history` is in order, and needs only the stretches that were sold out. `rates` has one rate for
// each kind of hour.
pub fn find(history: [Stretch], ledger: Ledger, rates: [Rate]) -> List<Sellout> {
  var sellouts = List<Sellout>(), first = 0
  for index, stretch in history {
    goes_on = history.get(index + 1) is some(next)
      and next.start == stretch.end
      and next.state == stretch.state
    if goes_on { continue }

    if stretch.state is :sold_out(lot) {
      sellouts.push(Sellout {
        slot: ledger.lots[lot].batch.slot,
        start: history[first].start,
        end: stretch.end,
        loss: loss_of(history[first..index + 1], rates),
      })
    }

    first = index + 1
  }

  sellouts
}

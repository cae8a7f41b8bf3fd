// Learns how fast products sell, from the time that they were on the shelf and from nothing else.
import ./calendar { HourKind, hour_kinds }
import ./shelf { Stretch }

const micros_per_hour = 3_600_000_000

// How long a product was stocked in one kind of hour, and what it sold in that time.
data Evidence { micros: Int = 0, sold: Int = 0 }

pub spec fn stocked(stretches: [Stretch]) -> [Stretch] {
  stretches.filter(stretch => stretch.state is :stocked)
}

spec fn stocked_micros(stretches: [Stretch], hour: Int) -> Int {
  stocked(stretches)
    .sum(each => if each.hour == hour { each.end.micros() - each.start.micros() } else { 0 })
}

spec fn stocked_sales(stretches: [Stretch], hour: Int) -> Int {
  stocked(stretches).sum(each => if each.hour == hour { each.sold } else { 0 })
}

fn evidence_of(stretches: [Stretch]) -> [Evidence; hour_kinds] {
  claim every hour in 0..hour_kinds {
    result[hour].micros == stocked_micros(stretches, hour)
      and result[hour].sold == stocked_sales(stretches, hour)
  }

  var evidence = [Evidence {}; hour_kinds]
  for done, stretch in stretches {
    invariant every hour in 0..hour_kinds {
      evidence[hour].micros == stocked_micros(stretches[..done], hour)
        and evidence[hour].sold == stocked_sales(stretches[..done], hour)
    }

    if stretch.state is :stocked {
      evidence[stretch.hour].micros += stretch.end.micros() - stretch.start.micros()
      evidence[stretch.hour].sold += stretch.sold
    }
  }

  evidence
}

// Less than an hour of stock gives no rate, or one quick sale could pass for a rush.
fn Evidence.rate(self) -> F64? {
  if @micros < micros_per_hour { return none }
  F64(@sold) / (F64(@micros) / F64(micros_per_hour))
}

// One product's sales per stocked hour. Its field is private, and `learn` is the only way to make
// one, so no estimate can see any other time.
pub type Profile { evidence: [Evidence; hour_kinds] }

pub fn learn(stretches: [Stretch]) -> Profile { Profile { evidence: evidence_of(stretches) } }

// Sold-out time teaches nothing, however much of it there is and wherever it falls.
pub proof fn only_stocked_time_counts(a: [Stretch], b: [Stretch]) {
  require stocked(a) == stocked(b)

  claim learn(a) == learn(b)
}

fn Profile.known_rates(self) -> List<(Int, F64)> {
  var rates = List<(Int, F64)>()
  for hour, evidence in @evidence {
    if evidence.rate() is some(rate) { rates.push((hour, rate)) }
  }

  rates
}

// The shape of a store's day. `paired[a][b]` is the rate in hour a of all the products that were
// stocked in both a and b, so `paired[a][b] / paired[b][a]` compares two hours on the same
// products. A plain average of each hour would sag in the afternoon, just because the best sellers
// were gone.
pub type Shape { paired: [[F64; hour_kinds]; hour_kinds] = [[0.0; hour_kinds]; hour_kinds] }

pub fn Shape.new() -> Shape { Shape {} }

pub fn Shape.add(edit self, profile: Profile) {
  rates = profile.known_rates()
  for (hour, rate) in rates {
    for (other, _) in rates { @paired[hour][other] += rate }
  }
}

// In units an hour. A rate is borrowed if it leans on other products.
pub type Rate = own(F64) | borrowed(F64) | unknown

// Scales the hours in which the product was stocked by how much busier `hour` is than they are.
fn Shape.borrowed_rate(self, known: [(Int, F64)], hour: HourKind) -> Rate {
  var scaled = 0.0, baseline = 0.0
  for (other, rate) in known {
    scaled += rate * @paired[hour][other]
    baseline += @paired[other][hour]
  }

  if baseline > 0.0 { :borrowed(scaled / baseline) } else { :unknown }
}

// Returns a product's rate for each kind of hour.
pub fn Shape.rates(self, profile: Profile) -> List<Rate> {
  known = profile.known_rates()
  List.filled_by(hour_kinds, hour => {
    if profile.evidence[hour].rate() is some(own) { :own(own) } else { @borrowed_rate(known, hour) }
  })
}

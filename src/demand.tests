import ./samples { at }
import ./records { Units }

fn stretch(hour: HourKind, length: Duration, state: shelf.State, sold: Units = 0) -> Stretch {
  Stretch { start: at(1h * hour), end: at(1h * hour + length), hour, state, sold }
}

// Takes the sales of each hour from midnight on, with a none for an hour that was sold out.
fn profile_of(sales: [Int?]) -> Profile {
  learn(List.filled_by(sales.size, hour => {
    if sales[hour] is some(sold) {
      stretch(hour, 1h, :stocked, sold)
    } else {
      stretch(hour, 1h, :sold_out(0))
    }
  }))
}

fn rates_of_first(profiles: [Profile]) -> List<Rate> {
  var shape = Shape.new()
  for profile in profiles { shape.add(profile) }
  shape.rates(profiles[0])
}

test "a rate is sales per stocked hour, and empty or unclear time doesn't dilute it" {
  profile = learn([
    stretch(12, 1h, :stocked, 4),
    stretch(12, 30m, :stocked, 5),
    stretch(12, 30m, :sold_out(0)),
    stretch(12, 1h, :unclear),
    stretch(12, 1h, :not_carried),
  ])

  expect rates_of_first([profile])[12] == :own(6.0)
  expect rates_of_first([profile])[36] == :unknown
}

test "less than an hour of stock gives no rate" {
  expect rates_of_first([learn([stretch(12, 1h - 1s, :stocked, 9)])])[12] == :unknown
}

test "a product that's always gone by an hour borrows that hour's shape" {
  rates = rates_of_first([profile_of([10, 20, none]), profile_of([1, 2, 3])])
  expect rates[..4] == [:own(10.0), :own(20.0), :borrowed(30.0), :unknown]
}

test "another best seller's sellout doesn't drag the shape down" {
  (mine, slow) = (profile_of([10, none]), profile_of([1, 2]))
  expect rates_of_first([mine, slow, profile_of([50, 100])])[1] == :borrowed(20.0)
  expect rates_of_first([mine, slow, profile_of([50, none])])[1] == :borrowed(20.0)
}

test "nothing is borrowed from products that sold nothing to compare with" {
  expect rates_of_first([profile_of([10, none]), profile_of([0, 3])])[1] == :unknown
  expect rates_of_first([profile_of([10, none]), profile_of([none, 3])])[1] == :unknown
}

type Weight = Int where 1 <= it <= 30

// The true demand is a product's popularity times how busy the hour is.
test "whichever hours sell out, an estimate is the true demand" (
  busyness: [Weight; 4],
  products: [(Weight, [Bool; 4]); 3],
) {
  profiles = products.map(((popularity, is_stocked)) => {
    profile_of(List.filled_by(4, hour => {
      if is_stocked[hour] { some(Int(popularity * busyness[hour])) } else { none }
    }))
  })

  (popularity, is_stocked) = products[0]
  for hour, rate in rates_of_first(profiles)[..4] {
    is_comparable = products.any(((_, theirs)) => {
      theirs[hour] and [0, 1, 2, 3].any(other => theirs[other] and is_stocked[other])
    })

    expect (rate is :own(_)) == is_stocked[hour] and (rate is not :unknown) == is_comparable
    if rate is :own(units) | :borrowed(units) {
      expect (units - F64(popularity * busyness[hour])).abs() < 1e-9
    }
  }
}

import ./odometer { Miles, Reading }

const red = VehicleId(1)
const blue = VehicleId(2)
const box = VehicleId(3)

fn hour(n: Int) -> Moment { Moment.epoch() + 1h * n }

fn hours(from: Int, until: Int) -> Period { Period { from: hour(from), until: hour(until) } }

// It's read every ten hours, up to hour 100.
fn steady(miles_per_hour: Int) -> Odometer {
  var gauge = Odometer()
  for n in 0..=100 by 10 {
    expect gauge.add(Reading { at: hour(n), miles: n * miles_per_hour })
  }

  gauge
}

// The trailer is parked from hour 20 to hour 45.
fn two_trucks() -> Fleet {
  var pulls = Couplings()
  expect pulls.add(Haul { truck: red, period: hours(0, 20) })
  expect not pulls.add(Haul { truck: blue, period: hours(19, 120) })
  expect pulls.add(Haul { truck: blue, period: hours(45, 120) })
  Fleet {
    couplings: Map.of_pairs([(box, pulls)]),
    odometers: Map.of_pairs([(red, steady(50)), (blue, steady(10))]),
  }
}

fn on_trailer(from: Int, until: Int) -> Stay {
  Stay { vehicle: box, kind: :trailer, is_spare: false, period: hours(from, until) }
}

test "a trailer's tire gains the miles of each truck that pulled it, and none while it's parked" {
  fleet = two_trucks()
  expect fleet.distance(on_trailer(10, 40)) == Distance { miles: 500, counted: 10h }
  expect fleet.distance(on_trailer(10, 60))
    == Distance { miles: 650, is_estimate: true, counted: 25h }
  expect fleet.distance(on_trailer(20, 45)) == Distance {}
  expect fleet.distance(on_trailer(90, 130))
    == Distance { miles: 100, counted: 10h, uncounted: 20h }
}

test "a truck's tire gains its miles, unless it's a spare" {
  stay = Stay { vehicle: red, kind: :truck, is_spare: false, period: hours(10, 40) }
  expect two_trucks().distance(stay) == Distance { miles: 1500, counted: 30h }
  expect two_trucks().distance(Stay { ..stay, is_spare: true }) == Distance {}
  expect two_trucks().distance(Stay { ..on_trailer(5, 130), is_spare: true }) == Distance {}
  expect Fleet {}.distance(stay) == Distance { uncounted: 30h }
}

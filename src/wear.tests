// One depth a day.
fn daily(depths: [Depth]) -> List<Measurement> {
  List.filled_by(depths.size, i => Measurement { at: Moment.epoch() + 24h * i, depth: depths[i] })
}

fn thousand_a_day(during: Period) -> Distance {
  Distance { miles: 1000 * (during.length() / 24h), counted: during.length() }
}

expect observed([], thousand_a_day) == Wear {}
expect observed(daily([14]), thousand_a_day) == Wear {}

test "a gauge's error cancels out, and a new tread starts the count again" {
  expect observed(daily([14, 12, 13, 10]), thousand_a_day) == Wear { depth: 4, miles: 3000 }
  expect observed(daily([14, 4, 5.1, 4.6]), thousand_a_day) == Wear { depth: 0.5, miles: 1000 }
}

test "wear from before the odometer was read is left out" {
  wear = observed(daily([14, 10, 9]), during => if during.from == Moment.epoch() {
    Distance { miles: 5, counted: 1h, uncounted: 23h }
  } else {
    Distance { miles: 900, counted: 23h, uncounted: 1h }
  })

  expect wear == Wear { depth: 1, miles: 900 }
}

fn pool_of(wears: [Wear]) -> Pool {
  var pool = Pool()
  for wear in wears { pool.add(wear) }
  pool
}

test "a tire goes by its size until it has worn a millimeter" {
  of_size = pool_of([Wear { depth: 50, miles: 400_000 }])
  expect rate(Wear { depth: 1, miles: 5000 }, of_size)?.basis == some(:this_tire)
  expect rate(Wear { depth: 0.9, miles: 5000 }, of_size)?.basis == some(:same_size)
  expect rate(Wear { depth: 3, miles: 0 }, of_size)?.basis == some(:same_size)
  expect rate(Wear {}, pool_of([Wear { depth: -0.2, miles: 2000 }])) is none
}

test "a size has a rate once one tire has worn a millimeter, and then all of them count" {
  (slight, worn) = (Wear { depth: 0.9, miles: 2000 }, Wear { depth: 1, miles: 5000 })
  expect rate(Wear {}, pool_of([slight, slight])) is none
  expect rate(Wear {}, pool_of([slight, worn, slight]))
    == some(Rate { depth: 2.8, miles: 9000, basis: :same_size })
  expect rate(Wear {}, pool_of([worn, Wear { depth: -1, miles: 2000 }])) is none
}

test "short runs don't add up between tires, but one tire's gaps do" {
  (short, slight) = (Wear { depth: 2, miles: 1999 }, Wear { depth: 0.9, miles: 9000 })
  expect rate(short, pool_of([short, short, slight])) is none
  expect rate(observed(daily([14, 13.5, 13]), thousand_a_day), Pool())
    == some(Rate { depth: 1, miles: 2000, basis: :this_tire })

  // The miles of an earlier tread don't make up the 2,000.
  expect rate(observed(daily([6, 5, 4, 14, 13]), thousand_a_day), Pool()) is none
}

test "the miles since a measurement come off the tread and off the miles left" {
  steady = Rate { depth: 2, miles: 10_000, basis: :this_tire }
  expect project(10, 5000, steady, 3)
    == ProjectedTread { measured: 10, estimated: 9, miles_left: 30_000 }
  expect project(10, 35_000, steady, 3)
    == ProjectedTread { measured: 10, estimated: 3, miles_left: 0 }
  expect project(10, 900_000, steady, 3)
    == ProjectedTread { measured: 10, estimated: 0, miles_left: 0 }
  expect project(3, 0, none, 3).is_worn_out() and project(3.1, 0, none, 3).miles_left is none
}

test "a gap counts until over a tenth of its time on the road is uncounted" {
  counted = each(9h, 9m)
  expect observed(daily([14, 13]), _ => Distance {
    miles: 9,
    counted,
    uncounted: counted / 9,
  }).miles == 9

  expect observed(daily([14, 13]), _ => Distance {
    miles: 9,
    counted,
    uncounted: counted / 9 + 1us,
  }) == Wear {}
}

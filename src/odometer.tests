fn hour(n: Int) -> Moment { Moment.epoch() + 1h * n }

fn hours(from: Int, until: Int) -> Period { Period { from: hour(from), until: hour(until) } }

// Each pair is an hour and what the odometer read then.
fn odometer_of(pairs: [(Int, Miles)]) -> Odometer {
  var odometer = Odometer {}
  for (n, miles) in pairs { expect odometer.add(Reading { at: hour(n), miles }) }
  odometer
}

test "miles between two readings are shared out by time, and marked as estimates" {
  odometer = odometer_of([(0, 1000), (10, 1500), (20, 1600)])
  expect odometer.distance(hours(0, 20)) == Distance { miles: 600, counted: 20h }
  expect odometer.distance(hours(0, 4)) == Distance { miles: 200, is_estimate: true, counted: 4h }
  expect odometer.distance(hours(4, 15)) == Distance { miles: 350, is_estimate: true, counted: 11h }
}

test "a change while the truck stood still is no estimate" {
  odometer = odometer_of([(0, 1000), (10, 1500), (20, 1500), (30, 1700)])
  expect odometer.distance(hours(15, 30)) == Distance { miles: 200, counted: 15h }
}

test "time outside the readings is uncounted" {
  odometer = odometer_of([(10, 1000), (20, 1500)])
  expect odometer.distance(hours(7, 25)) == Distance { miles: 500, counted: 10h, uncounted: 8h }
  expect odometer.distance(hours(20, 25)) == Distance { uncounted: 5h }
  expect odometer_of([(10, 1000)]).distance(hours(0, 24)) == Distance { uncounted: 24h }
  expect Odometer {}.distance(hours(0, 24)) == Distance { uncounted: 24h }
}

test "a hundred miles in three equal parts are still a hundred" {
  intervals = odometer_of([(0, 0), (3, 100)]).divide([hour(0), hour(1), hour(2), hour(3)])
  expect intervals.map(interval => interval.distance.miles) == [33, 34, 33]
}

test "the largest odometer over thousands of years doesn't overflow" {
  odometer = odometer_of([(0, 0), (70_000_000, 9_999_999)])
  expect odometer.distance(hours(0, 35_000_000)).miles == 5_000_000
}

test "a reading that ties in time, or runs backwards, is refused" {
  var odometer = odometer_of([(10, 1000)])
  expect not odometer.add(Reading { at: hour(each(9, 10)), miles: 1000 })
  expect not odometer.add(Reading { at: hour(11), miles: 999 })
}

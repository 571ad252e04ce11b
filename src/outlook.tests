import ./access { TireId }
import ./calendar { day, days }
import ./mileage { Couplings, Haul }
import ./odometer { Odometer, Reading }

const busy = VehicleId(1)
const slow = VehicleId(2)
const box = VehicleId(3)
const usual = Limits { wear_limit_mm: 3, tread_tolerance_mm: 1.5, steer_limit_mm: none }

fn read_until_day_100(miles_a_day: Int) -> Odometer {
  var gauge = Odometer()
  for n in [0, 100] {
    expect gauge.add(Reading { at: day(n), miles: n * miles_a_day })
  }

  gauge
}

// The trailer is first coupled on day 90.
fn small_fleet() -> Fleet {
  var pulls = Couplings()
  expect pulls.add(Haul { truck: busy, period: days(90, 200) })
  Fleet {
    couplings: Map.of_pairs([(box, pulls)]),
    odometers: Map.of_pairs([(busy, read_until_day_100(500)), (slow, read_until_day_100(50))]),
  }
}

// A tire that's been in one place since day 0. Each pair is a day and a depth.
fn life(
  id: Int,
  vehicle: VehicleId,
  depths: [(Int, Depth)],
  is_spare: Bool = false,
  size: Str = "11R22.5",
) -> Life {
  kind: Kind = if vehicle == box { :trailer } else { :truck }
  Life {
    tire: Tire { id: TireId(id), serial: "{id}", size, is_scrapped: false },
    place: Place { vehicle_id: vehicle, kind, position: "1L", is_spare },
    stays: [Stay { vehicle, kind, is_spare, period: days(0, 200) }],
    measurements: depths.map(((n, depth)) => Measurement { at: day(n), depth }),
  }
}

fn on_day(n: Int, lives: [Life]) -> List<Outlook> { predict(lives, small_fleet(), usual, day(n)) }

expect on_day(100, []).is_empty()

test "a tire with more miles left comes first if its truck is busier" {
  outlooks = on_day(100, [life(1, slow, [(0, 5), (100, 4)]), life(2, busy, [(0, 15), (100, 5)])])
  expect outlooks.map(each => each.tire.id.value) == [2, 1]
  expect outlooks.map(each => each.tread?.miles_left) == [some(10_000), some(5000)]
  expect outlooks.map(each => each.due) == [some(day(120)), some(day(200))]
}

test "a date doesn't slip while the odometer goes unread" {
  expect on_day(each(100, 110, 130), [life(1, busy, [(0, 15), (100, 5)])])[0].due == some(day(120))
}

type Micros = Int where 0 <= it <= 300_000_000

// A slip of any length can cross midnight. A fast clock may have dated the latest measurement.
test "not even a moment puts off a date while the odometer goes unread" (
  measured: Micros,
  waited: Micros,
  longer: Micros,
) {
  var tire = life(1, each(busy, box), [(0, 15), (100, 5)])
  tire.measurements[1].at += 1us * measured
  early = day(100) + 1us * waited
  expect predict([tire], small_fleet(), usual, early)[0].due is some(due)
    and predict([tire], small_fleet(), usual, early + 1us * longer)[0].due is some(then)
    and then <= due
}

test "a tire that was measured once goes by the others of its size" {
  outlooks = on_day(100, [
    life(1, busy, [(0, 15), (100, 5)]),
    life(2, box, [(0, 5)]),
    life(3, busy, [(0, 5)], size: "385/65R22.5"),
  ])

  expect outlooks[0].tread == some(ProjectedTread { measured: 5, estimated: 4, miles_left: 5000 })
  expect outlooks[0].basis == some(:same_size) and outlooks[0].due == some(day(110))
  expect outlooks[2].tread == some(ProjectedTread { measured: 5, estimated: 5, miles_left: none })
}

test "worn tires come first, then those on the road, then spares, then the unmeasured" {
  outlooks = on_day(100, [
    life(1, busy, []),
    life(2, busy, [(0, 3.1)], is_spare: true),
    life(3, busy, [(0, 15), (100, 5)]),
    life(4, busy, [(0, 12), (10, 11)]),
    life(5, busy, [(0, 2)], is_spare: true),
  ])

  expect outlooks.map(each => each.tire.id.value) == [4, 5, 3, 2, 1]
  expect outlooks.map(each => each.status())
    == [:worn_out, :worn_out, :on_the_road, :at_rest, :unmeasured]
  expect outlooks[3].tread?.estimated == some(3.1) and outlooks[3].due is none
}

fn a_mile_in(time: Duration) -> Pace {
  Pace { distance: Distance { miles: 1, counted: time }, elapsed: time }
}

expect a_mile_in(24h * 90).time_for(1_000_000_000_000_000, 0s) is none
expect a_mile_in(24h).time_for(36_500, 0s) == some(24h * 36_500)
expect a_mile_in(24h).time_for(36_501, 0s) is none
expect a_mile_in(1ms).time_for(1, 0s) is none

test "a tire that ran unread for decades, and is now seldom used, is due since it was measured" {
  var pulls = Couplings()
  expect pulls.add(Haul { truck: VehicleId(9), period: days(-20_000, 0) })
  expect pulls.add(Haul { truck: busy, period: Period { from: day(99), until: day(99) + 5m } })
  var seldom_used = life(1, box, [(-20_000, 5)])
  seldom_used.stays[0].period = days(-20_000, 100)
  fleet = Fleet { ..small_fleet(), couplings: Map.of_pairs([(box, pulls)]) }
  outlooks = predict([seldom_used, life(2, busy, [(0, 15), (100, 5)])], fleet, usual, day(100))
  expect outlooks[0].due == some(day(-20_000))
}

// A report loads only a part of the history. These fleets have trucks that are read hourly,
// seldom or never, at speeds that vary, so that leaving out a reading that matters changes an
// answer.
import keys { KeyChecks }
import random { Rng }
import server/scenarios
import server/test_db
import ./calendar { ago, date, day }
import ./fixtures { fitted_with, truck_with }
import ./forecast_records
import ./outlook
import ./reports { outlook_of }
import ./scenes { add_vehicle, added, admin, couple, fit, measure, post_tire, with_server }

with scenarios, Keys, KeyChecks = scenes.server_keys()

const trucks: List<Int> = [1, 2, 3]
const trailers: List<Int> = [4, 5]

const first_day = ago(400)
const last_day = ago(0)

// Some days in order, with none twice.
fn draw_days(edit rng: Rng, most: Size) -> List<Int> {
  var days = List.filled_by(rng.below(most + 1), _ => rng.between(first_day, last_day)).sorted()
  days.dedup()
  days
}

// The readings may begin late and stop early, and only sometimes fall on a midnight.
fn draw_odometer(edit rng: Rng, truck: Int) -> Odometer {
  hours = [1, 7, 50, 900, 9000][rng.below(5)]
  var at = day(first_day + rng.below(100)), miles = 0, gauge = Odometer()
  end = day(last_day - if rng.chance(0.5) { rng.below(250) } else { 0 })
  while at <= end {
    expect gauge.add(Reading { at, miles })
    at += 1h * hours + 20m * rng.below(3)
    if rng.chance(0.7) { miles += rng.below(50 * hours) }
  }

  (times, shown) = (gauge.readings.map(each => each.at), gauge.readings.map(each => each.miles))
  db.transaction(tx => tx.execute("""
    insert into reading (truck_id, read_at, miles)
    select {truck}, * from unnest({times}::timestamptz[], {shown}::bigint[])
    """))
  gauge
}

// Each trailer has a hitch of its own. Returns each coupling's truck, start and any end.
fn draw_couplings(edit rng: Rng, trailer: Int) -> List<(Int, Int, Int?)> {
  days = draw_days(edit rng, 8)
  var drawn = List<(Int, Int, Int?)>()
  for i, from in days {
    if rng.chance(0.3) { continue }
    (truck, until) = (trucks[rng.below(trucks.size)], days.get(i + 1).map(next => Int(next)))
    _ = added(couple(truck, trailer, from, until, hitch: trailer - 3))
    drawn.push((truck, from, until))
  }

  drawn
}

// Each tire has a position of its own, on whichever vehicle.
fn draw_tire(edit rng: Rng, position: Str) {
  (tire, days) = (added(post_tire(position)), draw_days(edit rng, 3))
  for i, from in days {
    if rng.chance(0.1) { continue }
    _ = added(fit(tire, rng.between(1, 5), position, from, days.get(i + 1).map(next => Int(next))))
  }

  for on_day in draw_days(edit rng, 4) { _ = added(measure(tire, on_day, "{15 - on_day / 50}")) }
}

// Returns what a forecast loads, and the whole history.
fn draw_and_load(seed: u64) -> (forecast_records.Records, Fleet) {
  var rng = random.new(seed), whole = Fleet {}
  for id in trucks + trailers {
    expect add_vehicle("V{id}", if trucks.has(id) { "truck" } else { "trailer" }) == id
  }

  for position in "1L 1R 2LO 2LI 2RI 2RO S1".words() { draw_tire(edit rng, position) }
  pulls = trailers.map(trailer => draw_couplings(edit rng, trailer))
  with db.Pool = db.new_pool(), db.Db = test_db.of_scene() {
    for truck in trucks {
      whole.odometers[VehicleId(truck)] = draw_odometer(edit rng, truck)
    }

    records = db.snapshot(tx => forecast_records.load(edit tx, none))
    for i, trailer in trailers {
      for (truck, from, until) in pulls[i] {
        during = period.Period {
          from: day(from),
          until: until.map(end => day(end)) else records.now,
        }

        edit own = whole.couplings.get_or_insert(VehicleId(trailer), Couplings())
        expect own.add(Haul { truck: VehicleId(truck), period: during })
      }
    }

    (records, whole)
  }
}

fn readings_in(fleet: Fleet) -> Int { fleet.odometers.values().sum(gauge => gauge.readings.size) }

test "however often trucks are read, a few readings for each other entry give the whole forecast" (
  seed: u64,
) {
  set_time_limit(5m)
  with_server(() => {
    (loaded, whole) = draw_and_load(seed)
    expect loaded.outlooks() == outlook.predict(loaded.lives, whole, loaded.limits, loaded.now)

    entries = test_db.rows(
      "select 1 from fitting union all select 1 from tread union all select 1 from coupling"
    ).size
    expect readings_in(loaded.fleet) <= 20 * (entries + trucks.size + trailers.size)
  })
}

// Some trucks are read through and others are looked up, by how many moments and readings they
// have.
test "the readings around any moments give the distances that all of them do" (seed: u64) {
  set_time_limit(5m)
  with_server(() => {
    var rng = random.new(seed), whole = Map<VehicleId, Odometer>()
    var wanted = Map<VehicleId, List<Moment>>()
    with db.Pool = db.new_pool(), db.Db = test_db.of_scene() {
      for truck in trucks {
        expect add_vehicle("V{truck}", "truck") == truck
        whole[VehicleId(truck)] = draw_odometer(edit rng, truck)
        cuts = draw_days(edit rng, [4, 40][rng.below(2)]).map(number => day(number))
        if not cuts.is_empty() { wanted[VehicleId(truck)] = cuts }
      }

      loaded = db.snapshot(tx => odometers_around(edit tx, wanted))
      for truck, cuts in wanted {
        (part, all) = (loaded.get(truck) else Odometer(), whole.get(truck) else panic("it's drawn"))
        expect part.divide(cuts) == all.divide(cuts)
        expect part.readings.size <= 8 * cuts.size + 2
      }
    }
  })
}

test "a tire that has no wear to work out loads no more history, however old it is" {
  (position, depth) = each(("S1", "18"), ("1R", ""))
  with_server(() => {
    (truck, box) = (add_vehicle("Red", "truck"), add_vehicle("Box", "trailer"))
    for from in first_day..last_day by 40 {
      _ = added(couple(truck, box, from, until: from + 20))
      _ = added(scenes.read_odometer(truck, from, 100 * (from - first_day)))
    }

    (usual, old_tire) = (added(post_tire("A")), added(post_tire("B")))
    _ = (added(fit(usual, box, "1L", from: 1)), added(measure(usual, 1, "18")))
    with db.Pool = db.new_pool(), db.Db = test_db.of_scene() {
      before = db.snapshot(tx => forecast_records.load(edit tx, none)).fleet
      _ = added(fit(old_tire, box, position, from: first_day))
      if depth != "" { _ = added(measure(old_tire, first_day, depth)) }
      expect db.snapshot(tx => forecast_records.load(edit tx, none)).fleet == before
    }
  })
}

test "a trailer's tire is followed from a truck that's read hourly to one that's seldom read" {
  with_server(() => {
    (hourly, seldom) = (add_vehicle("Red", "truck"), truck_with("Blue", [(100, 0), (1, 29_700)]))
    with db.Pool = db.new_pool(), db.Db = test_db.of_scene() {
      db.transaction(tx => tx.execute("""
        insert into reading (truck_id, read_at, miles)
        select {hourly}, {day(ago(100))}::timestamptz + hour * interval '1h', 20 * hour
        from generate_series(0, 99 * 24) hour
        """))
    }

    box = add_vehicle("Box", "trailer")
    _ = added(couple(hourly, box, from: ago(100), until: ago(50)))
    _ = added(couple(seldom, box, from: ago(50)))
    tire = fitted_with(box, "1L", [(100, "14.0"), (30, "11.0")])

    gone = admin().get("/tires/{tire}/mileage")
    expect gone.int_at("miles") == 38_700
    for i, (truck, miles, is_estimate) in [(hourly, 24_000, false), (seldom, 14_700, true)] {
      leg = "fittings.0.legs.{i}"
      expect gone.int_at("{leg}.truck_id") == truck and gone.int_at("{leg}.miles") == miles
      expect gone.json_at("{leg}.is_estimate") == "{is_estimate}"
    }

    // At 382 miles a day from its last reading, it has 185.6 days left at midnight.
    expect outlook_of(tire) == "on_the_road 10.2 71300 this_tire {date(ago(0) + 185)}"
  })
}

test "stays are cut where they overlap, without the time between them or on a spare's carrier" {
  box = VehicleId(1)
  stays = [(1, 10, false), (5, 20, false), (20, 30, true), (40, 50, false)].map(
    ((from, until, is_spare)) => Stay {
      vehicle: box,
      kind: :trailer,
      is_spare,
      period: calendar.days(from, until),
    }
  )

  expect pieces_on_the_road(stays).map(piece => piece.period)
    == [calendar.days(1, 5), calendar.days(5, 10), calendar.days(10, 20), calendar.days(40, 50)]
}

// Runs generated histories through the server and through the model, and compares the two.
import format { Flat }
import json { Json }
import keys { KeyChecks }
import random
import server/scenarios { move_clock }
import ./model { Entry, Fit, Mileage, Model, Pull, Read, Tick, Tire, Truck, ticks }
import ./model_entries { moment_of, tire_id, trailer_id, truck_id, vehicle_id }
import ./scenes { admin, with_server }

with scenarios, Keys, KeyChecks = scenes.server_keys()

fn enter_in_both(edit records: Model, entry: Entry) {
  status = records.enter(entry)
  expect (entry, model_entries.send(entry).status()) == (entry, status)
}

// Each request takes some of the scene's time, so the clock is put back to just after the model's
// now.
fn report<T: Json + Owned>(path: Str) -> T {
  move_clock(moment_of(ticks.size + 1) + 5ms - Clock.now())
  reply = admin().get(path)
  expect reply.status() == 200
  json.decode<T>(reply.body)
}

data ShownLeg is Json { truck_id: Int, from: Moment, until: Moment, mileage: Flat<Mileage> }

data ShownFitting is Json {
  vehicle_id: Int,
  position: Text,
  is_spare: Bool,
  fitted_at: Moment,
  removed_at: Moment?,
  mileage: Flat<Mileage>,
  legs: List<ShownLeg>,
}

data ShownTire is Json { tire_id: Int, mileage: Flat<Mileage>, fittings: List<ShownFitting> }

fn expected_fitting(records: Model, fit: Fit) -> ShownFitting {
  legs = records.legs(fit).map(leg => ShownLeg {
    truck_id: truck_id(leg.truck),
    from: moment_of(leg.run[0]),
    until: moment_of(leg.run[0] + leg.run.size),
    mileage: Flat(records.mileage(leg.truck, leg.run)),
  })

  ShownFitting {
    vehicle_id: vehicle_id(fit.place.carrier),
    position: fit.place.position.code,
    is_spare: fit.place.position == :spare,
    fitted_at: moment_of(fit.times.from),
    removed_at: fit.times.until.map(tick => moment_of(tick)),
    mileage: Flat(model.total(legs.map(leg => leg.mileage.value))),
    legs,
  }
}

fn compare_mileage(records: Model, tire: Tire) {
  var shown = report<ShownTire>("/tires/{tire_id(tire)}/mileage")
  for edit fitting in shown.fittings {
    for edit leg in fitting.legs { leg.until = leg.until.round_down(1s) }  // It may be now.
  }

  fits = records.fits.filter(fit => fit.tire == tire).sorted_by(fit => fit.times.from)
  fittings = fits.map(fit => expected_fitting(records, fit))
  mileage = Flat(model.total(fittings.map(fitting => fitting.mileage.value)))
  expect shown == ShownTire { tire_id: tire_id(tire), mileage, fittings }
}

data ShownInterval is Json {
  from: Moment,
  until: Moment,
  trailer_ids: List<Int>,
  mileage: Flat<Mileage>,
}

data ShownTruck is Json { truck_id: Int, mileage: Flat<Mileage>, intervals: List<ShownInterval> }

fn expected_truck(records: Model, truck: Truck, run: [Tick]) -> ShownTruck {
  ShownTruck {
    truck_id: truck_id(truck),
    mileage: Flat(if run.is_empty() { model.total([]) } else { records.mileage(truck, run) }),
    intervals: records.intervals(truck, run).map(part => ShownInterval {
      from: moment_of(part[0]),
      until: moment_of(part[0] + part.size),
      trailer_ids: records.trailers_behind(truck, part[0]).map(trailer_id),
      mileage: Flat(records.mileage(truck, part)),
    }),
  }
}

fn compare_intervals(records: Model, truck: Truck) {
  path = "/vehicles/{truck_id(truck)}/intervals"
  own = records.reads.filter(each => each.truck == truck)
  whole = report<ShownTruck>(path)
  covered =
    ticks.filter(tick => own.any(each => each.at <= tick) and own.any(each => each.at > tick))
  expect whole == expected_truck(records, truck, covered)

  shown = own.map(each => Int(each.miles))
  expect whole.intervals.sum(each => each.mileage.value.miles)
    == (shown.max() else 0) - (shown.min() else 0)

  for (from, until) in [(1, 7), (5, 12)] {
    expect report<ShownTruck>("{path}?from={moment_of(from)}&until={moment_of(until)}")
      == expected_truck(records, truck, ticks.filter(tick => from <= tick < until))
  }
}

fn compare_reports(records: Model) {
  for tire in Tire.all { compare_mileage(records, tire) }
  for truck in Truck.all { compare_intervals(records, truck) }
}

type Fits = List<Fit> where it.size <= 6
type Pulls = List<Pull> where it.size <= 5
type Reads = List<Read> where it.size <= 6

// These histories are short, and one that fails is shrunk.
test "entries in any order give the model's refusals and reports" (
  fits: Fits,
  pulls: Pulls,
  reads: Reads,
) {
  set_time_limit(5m)
  with_server(() => {
    model_entries.register_fleet()
    var records = Model {}

    // These give most runs some miles to share out, and leave room for readings before and after.
    usual: List<Read> = [
      Read { truck: :red, at: 1, miles: 0 },
      Read { truck: :red, at: 12, miles: 65_535 },
      Read { truck: :blue, at: 3, miles: 10 },
      Read { truck: :blue, at: 9, miles: 1010 },
    ]

    for new in reads + usual { enter_in_both(edit records, :reading(new)) }
    for new in pulls { enter_in_both(edit records, :pull(new)) }
    for new in fits { enter_in_both(edit records, :fit(new)) }
    compare_reports(records)
  })
}

test "a long history with moves, corrections and deletions agrees with the model" (seed: u64) {
  set_time_limit(5m)
  with_server(() => {
    model_entries.register_fleet()
    var records = Model {}, rng = random.new(seed)
    for _ in 0..4 {
      for _ in 0..30 {
        enter_in_both(edit records, model_entries.draw(edit rng, records) else continue)
      }

      compare_reports(records)
    }
  })
}

// Runs generated histories through the server and through the model, and compares the two.
import format { Flat }
import json { Json }
import keys { KeyChecks }
import random
import time
import server/scenarios { move_clock }
import ./model { Entry, Fit, Mileage, Model, Pull, Read, Tick, Tire, Truck, ticks }
import ./model_entries { moment_of, tire_id, trailer_id, truck_id, vehicle_id }
import ./model_forecast { Outlook }
import ./model_work
import ./replies {
  Millimeters, ShownForecast, ShownItem, ShownLimits, ShownOutlook, ShownPlace, ShownWork,
}
import ./reports { report }
import ./scenes { with_server }

with scenarios, Keys, KeyChecks = scenes.server_keys()

fn enter_in_both(edit records: Model, entry: Entry) {
  status = records.enter(entry)
  expect (entry, model_entries.send(entry).status()) == (entry, status)
}

// Each request takes some of the scene's time, so the clock is put back to just after the model's
// now.
fn report_now<T: Json + Owned>(path: Str) -> T {
  move_clock(moment_of(ticks.size + 1) + 5ms - Clock.now())
  report<T>(path)
}

data ShownLeg is Json { truck_id: Int, from: Moment, until: Moment, mileage: Flat<Mileage> }

data ShownFitting is Json {
  vehicle_id: Int,
  position: Text,
  is_spare: Bool,
  fitted_at: Moment,
  removed_at: Moment?,
  mileage: Flat<Mileage>,
  legs: List<ShownLeg>,
}

data ShownTire is Json { tire_id: Int, mileage: Flat<Mileage>, fittings: List<ShownFitting> }

fn expected_fitting(records: Model, fit: Fit) -> ShownFitting {
  legs = records.legs(fit).map(leg => ShownLeg {
    truck_id: truck_id(leg.truck),
    from: moment_of(leg.run[0]),
    until: moment_of(leg.run[0] + leg.run.size),
    mileage: Flat(records.mileage(leg.truck, leg.run)),
  })

  ShownFitting {
    vehicle_id: vehicle_id(fit.place.carrier),
    position: fit.place.position.code,
    is_spare: fit.place.position == :spare,
    fitted_at: moment_of(fit.times.from),
    removed_at: fit.times.until.map(tick => moment_of(tick)),
    mileage: Flat(model.total(legs.map(leg => leg.mileage.value))),
    legs,
  }
}

fn compare_mileage(records: Model, tire: Tire) {
  var shown = report_now<ShownTire>("/tires/{tire_id(tire)}/mileage")
  for edit fitting in shown.fittings {
    for edit leg in fitting.legs { leg.until = leg.until.round_down(1s) }  // It may be now.
  }

  fits = records.fits.filter(fit => fit.tire == tire).sorted_by(fit => fit.times.from)
  fittings = fits.map(fit => expected_fitting(records, fit))
  mileage = Flat(model.total(fittings.map(fitting => fitting.mileage.value)))
  expect shown == ShownTire { tire_id: tire_id(tire), mileage, fittings }
}

data ShownInterval is Json {
  from: Moment,
  until: Moment,
  trailer_ids: List<Int>,
  mileage: Flat<Mileage>,
}

data ShownTruck is Json { truck_id: Int, mileage: Flat<Mileage>, intervals: List<ShownInterval> }

fn expected_truck(records: Model, truck: Truck, run: [Tick]) -> ShownTruck {
  ShownTruck {
    truck_id: truck_id(truck),
    mileage: Flat(if run.is_empty() { model.total([]) } else { records.mileage(truck, run) }),
    intervals: records.intervals(truck, run).map(part => ShownInterval {
      from: moment_of(part[0]),
      until: moment_of(part[0] + part.size),
      trailer_ids: records.trailers_behind(truck, part[0]).map(trailer_id),
      mileage: Flat(records.mileage(truck, part)),
    }),
  }
}

fn compare_intervals(records: Model, truck: Truck) {
  path = "/vehicles/{truck_id(truck)}/intervals"
  own = records.reads.filter(each => each.truck == truck)
  whole = report_now<ShownTruck>(path)
  covered =
    ticks.filter(tick => own.any(each => each.at <= tick) and own.any(each => each.at > tick))
  expect whole == expected_truck(records, truck, covered)

  shown = own.map(each => Int(each.miles))
  expect whole.intervals.sum(each => each.mileage.value.miles)
    == (shown.max() else 0) - (shown.min() else 0)

  for (from, until) in [(1, 7), (5, 12)] {
    expect report_now<ShownTruck>("{path}?from={moment_of(from)}&until={moment_of(until)}")
      == expected_truck(records, truck, ticks.filter(tick => from <= tick < until))
  }
}

fn expected_outlook(records: Model, own: Outlook) -> ShownOutlook {
  ShownOutlook {
    tire_id: tire_id(own.tire),
    serial: own.tire.name.upper_ascii(),
    size: model_entries.size_of(records.wide.has(own.tire)),
    place: records.place_now(own.tire).map(place => ShownPlace {
      vehicle_id: vehicle_id(place.carrier),
      kind: if place.carrier is :truck(_) { "truck" } else { "trailer" },
      position: place.position.code,
      is_spare: place.position == :spare,
    }),
    status: own.status.name,
    measured_at: own.latest.map(latest => moment_of(latest.at)),
    measured_mm: own.latest.map(latest => Millimeters.units(latest.depth)),
    estimated_mm: own.estimated.map(tenths => Millimeters.units(tenths)),
    miles_left: own.miles_left,
    due_on: own.due_in.map(left => time.date(moment_of(ticks.size + 1) + model.sliver + left)),
    rate_from: own.source.map(source => "{source.name}"),
  }
}

fn expected_item(records: Model, own: Outlook, most_partners: Size) -> ShownItem {
  partners = model_forecast.partners(records, own)
  ShownItem {
    own: Flat(expected_outlook(records, own)),
    partners: partners.first_items(most_partners).map(each => expected_outlook(records, each)),
  }
}

fn compare_forecast(records: Model) {
  (shown, outlooks) = (report_now<ShownForecast>("/forecast"), model_forecast.forecast(records))
  expect shown.limits.wear_limit_mm.units == records.wear_limit
  expect shown.limits.tread_tolerance_mm.units == records.tolerance
  expect shown.limits.steer_limit_mm?.units == records.steer_limit.map(tenths => Int(tenths))
  expect shown.total == outlooks.size and shown.items.size == outlooks.size
  for i, own in outlooks {
    expect shown.items[i] == expected_item(records, own, 3)
    expect report_now<ShownItem>("/tires/{tire_id(own.tire)}/partners")
      == expected_item(records, own, 20)
  }
}

fn compare_work(records: Model) {
  tires = model_forecast.forecast(records).map(own => expected_outlook(records, own))
  limits = ShownLimits {
    wear_limit_mm: Millimeters.units(records.wear_limit),
    tread_tolerance_mm: Millimeters.units(records.tolerance),
    steer_limit_mm: records.steer_limit.map(tenths => Millimeters.units(tenths)),
  }

  at_steer_limit =
    Tire.all.filter(tire => model_forecast.would_be_worn_out_steering(records, tire)).map(tire_id)

  names: List<Text> = ["red", "blue", "box", "flat"]
  for days in [0, 365] {
    last_day = time.date(moment_of(ticks.size + 1) + 24h * days)
    expect report_now<ShownWork>("/work?days={days}")
      == model_work.work_list(tires, limits, names, last_day, at_steer_limit)
  }
}

fn compare_reports(records: Model) {
  for tire in Tire.all { compare_mileage(records, tire) }
  for truck in Truck.all { compare_intervals(records, truck) }
  compare_forecast(records)
  compare_work(records)
}

type Fits = List<Fit> where it.size <= 6
type Pulls = List<Pull> where it.size <= 5
type Reads = List<Read> where it.size <= 6

// These histories are short, and one that fails is shrunk.
test "entries in any order give the model's refusals and reports" (
  fits: Fits,
  pulls: Pulls,
  reads: Reads,
) {
  set_time_limit(5m)
  with_server(() => {
    model_entries.register_fleet()
    var records = Model {}

    // These give most runs some miles to share out, and leave room for readings before and after.
    usual: List<Read> = [
      Read { truck: :red, at: 1, miles: 0 },
      Read { truck: :red, at: 12, miles: 65_535 },
      Read { truck: :blue, at: 3, miles: 10 },
      Read { truck: :blue, at: 9, miles: 1010 },
    ]

    for new in reads + usual { enter_in_both(edit records, :reading(new)) }
    for new in pulls { enter_in_both(edit records, :pull(new)) }
    for new in fits { enter_in_both(edit records, :fit(new)) }
    compare_reports(records)
  })
}

const rounds = 4
const entries_in_round = 35

test "a long history with moves, corrections and deletions agrees with the model" (seed: u64) {
  set_time_limit(5m)
  with_server(() => {
    model_entries.register_fleet()
    var records = Model {}, rng = random.new(seed)
    for _ in 0..rounds {
      for _ in 0..entries_in_round {
        enter_in_both(edit records, model_entries.draw(edit rng, records) else continue)
      }

      compare_reports(records)
    }
  })
}

// The comparison would still pass if a change to the drawing left every report empty.
test "long histories often have estimates, rates of wear, dates, partners and steer tires" {
  var seen = Map<Text, Int>()
  for seed in 0..20 {
    var records = Model {}, rng = random.new(u64(seed))
    for _ in 0..rounds * entries_in_round {
      _ = records.enter(model_entries.draw(edit rng, records) else continue)
    }

    for own in model_forecast.forecast(records) {
      legs = records.fits.filter(fit => fit.tire == own.tire).flat_map(fit => records.legs(fit))
      if legs.any(leg => records.mileage(leg.truck, leg.run).is_estimate) {
        seen.increment("estimate")
      }

      seen.increment(own.status.name)
      if own.source is some(source) { seen.increment(source.name) }
      if own != model_forecast.outlook_of(Model { ..records, steer_limit: none }, own.tire) {
        seen.increment("steer_limit")
      }

      if own.due_in is not none { seen.increment("date") }
      if model_forecast.partners(records, own).size > 1 { seen.increment("partners") }
    }
  }

  for kind in [
    "estimate", "worn_out", "at_rest", "this_tire", "same_size", "date", "partners", "steer_limit",
  ] {
    expect seen.get(kind) is some(count) and count >= 5
  }
}

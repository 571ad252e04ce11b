// The generated histories have five tires and no duals. These workshops have many tires of nearly
// the same depth, so that jobs compete for them and choices tie.
import json
import keys { KeyChecks }
import random { Rng }
import tasks
import time
import server/scenarios
import ./model_work
import ./replies { ShownForecast, ShownJob, ShownOutlook, ShownWork }
import ./reports { report }
import ./scenes {
  add_vehicle, added, admin, fit, measure, millimeters, post_tire, read_odometer, set_limits,
  with_server,
}

with scenarios, Keys, KeyChecks = scenes.server_keys()

const names: List<Text> = ["Red", "Blue", "Green"]
const positions: List<Text> = ["1L", "1R", "2LO", "2LI", "2RI", "2RO", "S1"]

// Depths are mostly in steps of half a millimeter, as the limits are. Some tires have worn since
// day 1, which gives their size a rate.
fn draw_tire(edit rng: Rng, serial: Str, least_tenths: Int) -> Int {
  id = added(post_tire(serial, if rng.chance(0.1) { "10R20" } else { "11R22.5" }))
  if rng.chance(0.05) { return id }
  tenths = least_tenths + 5 * rng.below(16) + if rng.chance(0.2) { 1 } else { 0 }
  if rng.chance(0.3) { _ = added(measure(id, 1, millimeters(tenths + 20))) }
  _ = added(measure(id, if rng.chance(0.8) { 51 } else { 41 }, millimeters(tenths)))
  id
}

fn set_up(edit rng: Rng) {
  (limit, tolerance) = (millimeters(5 * rng.between(4, 8)), millimeters(5 * rng.below(5)))
  steer_limit = if rng.chance(0.7) { millimeters(5 * rng.between(4, 20)) } else { "null" }
  set_limits(limit, tolerance, steer_limit)

  for name in names {
    truck = add_vehicle(name, "truck")
    _ = (read_odometer(truck, 1, 0), read_odometer(truck, 51, 10_000))
    for position in positions {
      if rng.chance(0.15) { continue }
      _ = added(fit(draw_tire(edit rng, name + position, 15), truck, position, from: 1))
    }
  }

  for n in 0..rng.below(16) { _ = draw_tire(edit rng, "STORED{n}", 45) }
}

fn checked_work_list(days: Int) -> ShownWork {
  forecast = report<ShownForecast>("/forecast?limit=500")
  tires = forecast.items.map(item => item.own.value)
  last_day = time.date(Clock.now() + 24h * days)
  work = report<ShownWork>("/work?days={days}")
  expect work == model_work.work_list(tires, forecast.limits, names, last_day)
  work
}

// The tires that a forecast shows in the positions that the job's tires were in.
fn on_wheel(job: ShownJob, forecast: ShownForecast) -> List<ShownOutlook> {
  forecast.items
    .map(item => item.own.value)
    .filter(tire => job.tires.any(each => each.place == tire.place))
}

// Some of the ready jobs are done, in any order and two at a time.
fn do_some(edit rng: Rng, work: ShownWork) {
  var doing = work.items.filter(job => job.state == "ready" and rng.chance(0.8))
  rng.shuffle(edit doing)
  for pair in doing.chunks(2) {
    bodies = pair.map(job => json.object().put("moves", job.moves).finish())
    statuses = tasks.map_index(pair.size, i => admin().post("/moves", bodies[i]).status())
    expect statuses.all(status => status == 200)
  }

  after = report<ShownForecast>("/forecast?limit=500")
  for job in doing {
    tires = on_wheel(job, after)
    expect tires.size == job.tires.size
      and tires.all(tire => tire.status == "on_the_road" or tire.status == "at_rest")
    if tires is [a, b] {
      expect a.size == b.size
      expect a.estimated_mm is some(one)
        and b.estimated_mm is some(other)
        and (one - other).abs() <= after.limits.tread_tolerance_mm
    }
  }
}

fn run_workshop(seed: u64) -> List<ShownJob> {
  var rng = random.new(seed), seen = List<ShownJob>()
  set_up(edit rng)
  for days in [30, rng.below(120)] {
    work = checked_work_list(days)
    ids = work.items.flat_map(job => job.tires + job.fit).map(tire => tire.tire_id)
    expect Set.of(ids).size == ids.size
    do_some(edit rng, work)
    seen += work.items
  }

  seen
}

test "a crowded workshop's jobs are the model's, and doing any of them mends their wheels" (
  seed: u64,
) {
  set_time_limit(5m)
  with_server(() => { _ = run_workshop(seed) })
}

// The comparison would still pass if a change to the drawing left the lists empty.
test "crowded workshops have every kind of job" {
  set_time_limit(5m)
  var kinds = Set<Text>()
  for seed in 0..12 {
    with_server(() => {
      for job in run_workshop(u64(seed)) {
        kinds.add("{job.reason} {job.state} {job.fit.size} of {job.tires.size}")
      }
    })
  }

  for reason in ["worn_out", "due"] {
    for outcome in [
      "ready 1 of 1", "ready 1 of 2", "ready 2 of 2", "short 0 of 1", "short 0 of 2",
    ] {
      expect kinds.has("{reason} {outcome}")
    }
  }

  for outcome in ["ready 1 of 2", "short 0 of 2", "inspect 0 of 2"] {
    expect kinds.has("mismatched {outcome}")
  }
}

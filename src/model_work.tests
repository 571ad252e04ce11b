// The model's work list, by the rules in README.md and NOTES.md. It starts from a forecast's
// figures, and looks through every tire for each choice. No move that it's given is dated in the
// future.
import time { Date }
import ./replies {
  ShownJob, ShownLimits, ShownMove, ShownOutlook, ShownPurchase, ShownTarget, ShownWork,
}

// The positions of each wheel that a test's vehicle can have, in the order that breaks ties.
fn wheel_positions() -> List<List<Text>> {
  var found = List<List<Text>>()
  for n in 1..=12 {
    for side in ["L", "R"] {
      found.push(["{n}{side}"])
      found.push(["{n}{side}O", "{n}{side}I"])
    }

    found.push(["S{n}"])
  }

  found
}

fn depth(tire: ShownOutlook) -> Int { tire.estimated_mm?.units else panic("it's measured") }

fn gap(one: ShownOutlook, other: ShownOutlook) -> Int { (depth(one) - depth(other)).abs() }

fn deepest_first(tires: [ShownOutlook]) -> List<ShownOutlook> {
  tires.sorted_by(tire => (-depth(tire), tire.tire_id))
}

data Rules { limits: ShownLimits, last_day: Date }

fn is_steer(tire: ShownOutlook) -> Bool {
  place = tire.place else panic("it's on a wheel")
  place.kind == "truck" and wheel_positions()[..4].any(names => names.has(place.position))
}

fn Rules.is_due(self, tire: ShownOutlook) -> Bool {
  if tire.status != "on_the_road" { return false }
  (tire.due_on is some(day) and day <= @last_day)
    or depth(tire) - @limits.wear_limit_mm.units <= 5
    or (is_steer(tire) and @limits.steer_limit_mm is some(limit) and depth(tire) - limit.units <= 5)
}

fn Rules.reason(self, on: [ShownOutlook]) -> Text? {
  if on.any(tire => tire.status == "worn_out") { return "worn_out" }
  if on.any(tire => @is_due(tire)) { return "due" }
  if on.size < 2 { return none }
  if on[0].size != on[1].size { return "mismatched" }
  if on.any(tire => tire.estimated_mm is none) { return none }
  if gap(on[0], on[1]) > @limits.tread_tolerance_mm.units { "mismatched" } else { none }
}

fn Rules.match_for(self, tire: ShownOutlook, usable: [ShownOutlook]) -> ShownOutlook? {
  deepest_first(usable)
    .filter(each => each != tire and gap(each, tire) <= @limits.tread_tolerance_mm.units)
    .min_by(each => gap(each, tire))
}

// Each tire that comes off, with the one that replaces it. There are none if the job is short.
fn Rules.changes(
  self,
  job: ShownJob,
  usable: [ShownOutlook],
) -> List<(ShownOutlook, ShownOutlook)> {
  for staying in deepest_first(job.tires) {
    if staying.status == "worn_out" or @is_due(staying) { continue }
    partner = @match_for(staying, usable) else continue
    return job.tires.filter(each => each != staying).map(off => (off, partner))
  }

  if job.reason == "mismatched" { return [] }
  for tire in deepest_first(usable) {
    if job.tires.size == 1 { return [(job.tires[0], tire)] }
    partner = @match_for(tire, usable) else continue
    return [(job.tires[0], tire), (job.tires[1], partner)]
  }

  []
}

fn urgency(job: ShownJob) -> (Bool, Int, Text) {
  is_spare = job.tires[0].place?.is_spare == some(true)
  dates = job.tires.filter_map(tire => tire.due_on).map(day => "{day}")
  match job.reason[..] {
    "worn_out" => (is_spare, 1, "")
    "due" if dates.size > 0 => (is_spare, 2, dates.sorted()[0])
    "due" => (is_spare, 3, "")
    else => (is_spare, 4, "")
  }
}

// The vehicles' names are in order of id, from 1. A tire above the steer limit can be under a
// mile from it, which its figures don't show, so the ids of any such are given.
pub fn work_list(
  tires: [ShownOutlook],
  limits: ShownLimits,
  names: [Text],
  last_day: Date,
  at_steer_limit: [Int] = [],
) -> ShownWork {
  rules = Rules { limits, last_day }
  var jobs = List<ShownJob>()
  for index, vehicle_name in names {
    vehicle_id = index + 1
    own = tires.filter(tire => tire.place?.vehicle_id == some(vehicle_id))
    for positions in wheel_positions() {
      on = positions.flat_map(name => own.filter(tire => tire.place?.position == some(name)))
      reason = rules.reason(on) else continue
      jobs.push(ShownJob {
        vehicle_id,
        vehicle_name,
        reason,
        state: "inspect",
        tires: on,
        fit: [],
        moves: [],
      })
    }
  }

  jobs.sort_by(job => urgency(job))
  var chosen = List<ShownOutlook>(), lacking = List<Text>()
  for edit job in jobs {
    size = copy job.tires[0].size
    if job.tires.any(tire => tire.size != size or tire.status == "unmeasured") { continue }
    var usable = tires.filter(
      tire => tire.place is none
        and tire.status == "at_rest"
        and tire.size == size
        and depth(tire) - limits.wear_limit_mm.units >= 20
        and not chosen.has(tire)
    )

    if is_steer(job.tires[0]) and limits.steer_limit_mm is some(steer_limit) {
      usable.retain(
        tire => depth(tire) - steer_limit.units >= 20 and not at_steer_limit.has(tire.tire_id)
      )
    }

    for old_tire in job.tires {
      if job.reason == "due" and rules.is_due(old_tire) {
        usable.retain(tire => depth(tire) - depth(old_tire) >= 10)
      }
    }

    for (off, on) in rules.changes(job, usable) {
      place = off.place else panic("it's on the wheel")
      to = ShownTarget { vehicle_id: place.vehicle_id, position: place.position }
      job.moves += [
        ShownMove { tire_id: off.tire_id, to: none },
        ShownMove { tire_id: on.tire_id, to },
      ]
      job.fit.push(on)
      chosen.push(on)
    }

    job.state = if job.fit.is_empty() { "short" } else { "ready" }
    if job.state == "short" and job.reason != "mismatched" {
      lacking += job.tires.map(tire => tire.size)
    }
  }

  to_buy = Set.of(lacking.sorted())
    .map(size => ShownPurchase { size, count: lacking.count(each => each == size) })
  ShownWork { total: jobs.size, items: jobs, to_buy }
}

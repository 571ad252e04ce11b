// The model's forecast and partners, by the rules in README.md and NOTES.md. Depths are in tenths
// of a millimeter.
import ./model { Measure, Model, Tick, Tire, sliver, ticks, time_in }

// The ticks on the road, by whether their miles are known, and the miles that are.
data Work { miles: Int = 0, counted: List<Tick> = [], unread: List<Tick> = [] }

fn work_during(records: Model, run: [Tick], place_at: fn(Tick) -> model.Place?) -> Work {
  var work = Work {}
  for tick in run {
    place = place_at(tick) else continue
    if place.position == :spare { continue }
    truck = records.truck_carrying(place.carrier, tick) else continue
    if records.driven(truck, tick) is some(miles) {
      work.miles += miles
      work.counted.push(tick)
    } else {
      work.unread.push(tick)
    }
  }

  work
}

fn work_of(records: Model, tire: Tire, from: Int, until: Int) -> Work {
  work_during(
    records,
    ticks.filter(tick => from <= tick < until),
    tick => records.place_at(tire, tick),
  )
}

fn measures_of(records: Model, tire: Tire) -> List<Measure> {
  records.measures.filter(each => each.tire == tire).sorted_by(each => each.at)
}

data Wear { depth: Int = 0, miles: Int = 0 }

fn wear_of(records: Model, tire: Tire) -> Wear {
  own = measures_of(records, tire)
  var wear = Wear {}
  for i in 1..own.size {
    (before, after) = (own[i - 1], own[i])
    work = work_of(records, tire, before.at, after.at)
    if after.depth > before.depth + 10 {
      wear = Wear {}
    } else if work.miles > 0 and 9 * work.unread.size <= work.counted.size {
      wear.depth += before.depth - after.depth
      wear.miles += work.miles
    }
  }

  if wear.miles >= 2000 { wear } else { Wear {} }
}

pub type Source = this_tire | same_size

fn rate_of(records: Model, tire: Tire) -> (Wear, Source)? {
  own = wear_of(records, tire)
  if own.depth >= 10 and own.miles > 0 { return (own, :this_tire) }

  // Scrapped tires count too, since no tick is over 365 days old.
  peers = of_same_size(records, tire).map(each => wear_of(records, each))
  pooled = Wear { depth: peers.sum(each => each.depth), miles: peers.sum(each => each.miles) }
  if pooled.depth > 0 and peers.any(each => each.depth >= 10) { (pooled, :same_size) } else { none }
}

fn in_service(records: Model) -> List<Tire> {
  Tire.all.filter(tire => not records.scrapped.has(tire))
}

fn of_same_size(records: Model, tire: Tire) -> List<Tire> {
  Tire.all.filter(each => records.wide.has(each) == records.wide.has(tire))
}

// The last 90 days end a sliver after a tick, so they begin a sliver after one too.
fn seconds_of(part: [Tick], window: [Tick]) -> Int {
  begins_late = window.has(ticks.size) and part.has(window[0])
  (time_in(part) - if begins_late { sliver } else { 0s }).seconds()
}

// The 90 days that give a place its pace. Any before the first tick can be left out, since they'd
// only add unread time for a truck, which is on the road throughout.
fn pace_window(records: Model, place: model.Place) -> List<Tick> {
  last_90_days = copy ticks.last_items(9)
  lately = work_during(records, last_90_days, _ => place)
  ever = work_during(records, ticks, _ => place)
  is_in_use = lately.counted.size + lately.unread.size > 0
  has_gone_on = ever.unread.any(tick => ever.counted.all(counted => counted < tick))
  shows_no_miles = lately.miles == 0 and not lately.unread.is_empty()
  if not ((is_in_use and has_gone_on) or shows_no_miles) { return last_90_days }
  latest = ever.counted.last() else return []
  ticks.filter(tick => latest - 9 < tick <= latest)
}

// How long the tire's present position would take over these miles, some of which were driven in
// the ticks that are unread.
fn time_to_drive(records: Model, tire: Tire, miles: Int, unread: [Tick]) -> Duration? {
  place = try records.place_now(tire)
  window = pace_window(records, place)
  on_record = window.filter(tick => match place.carrier {
    :truck(_) => true
    :trailer(trailer) =>
      records.pulls.any(each => each.trailer == trailer and each.times.from <= tick)
  })

  work = work_during(records, on_record, _ => place)
  if work.miles == 0 { return none }
  on_road = seconds_of(work.counted, window) * miles / work.miles - time_in(unread).seconds()
  in_use = seconds_of(work.counted + work.unread, window)
  needed = 1s * (on_road * seconds_of(on_record, window)).floor_div(in_use)
  if needed > 24h * 36_500 { none } else { needed }
}

pub type Status = worn_out | on_the_road | at_rest | unmeasured

pub data Outlook {
  tire: Tire,
  status: Status = :unmeasured,
  latest: Measure? = none,
  estimated: Int? = none,
  miles_left: Int? = none,
  due_in: Duration? = none,
  source: Source? = none,
}

// The model's left and right are on axle 1.
fn is_steer(records: Model, tire: Tire) -> Bool {
  records.place_now(tire) is some(place) and place.carrier is :truck(_) and place.position != :spare
}

fn limit_of(records: Model, tire: Tire) -> Int {
  var limits: List<Int> = [records.wear_limit]
  if is_steer(records, tire) and records.steer_limit is some(steer_limit) {
    limits.push(steer_limit)
  }

  limits.max() else panic("there's always a wear limit")
}

pub fn would_be_worn_out_steering(records: Model, tire: Tire) -> Bool {
  all_steering = Model {
    ..records,
    wear_limit: max(records.wear_limit, records.steer_limit else 0),
  }

  outlook_of(all_steering, tire).status == :worn_out
}

pub fn outlook_of(records: Model, tire: Tire) -> Outlook {
  limit = limit_of(records, tire)
  latest = measures_of(records, tire).last() else return Outlook { tire }
  since = work_of(records, tire, latest.at, ticks.size + 1)
  var outlook = Outlook { tire, status: :at_rest, latest, estimated: latest.depth }
  if rate_of(records, tire) is some((rate, source)) {
    outlook.source = source
    outlook.estimated = max(0, latest.depth - since.miles * rate.depth / rate.miles)
    outlook.miles_left = max(0, (latest.depth - limit) * rate.miles / rate.depth - since.miles)
  }

  if latest.depth <= limit { outlook.miles_left = 0 }
  if outlook.miles_left == some(0) {
    outlook.status = :worn_out
  } else if effort_to_fetch(records, tire) == :on_the_road {
    outlook.status = :on_the_road
    if outlook.miles_left is some(miles) {
      earliest = 0s - time_in(ticks.filter(tick => tick >= latest.at))
      outlook.due_in =
        time_to_drive(records, tire, miles, since.unread).map(time => max(time, earliest))
    }
  }

  outlook
}

type Effort = in_the_storeroom | a_spare | on_the_road

fn effort_to_fetch(records: Model, tire: Tire) -> Effort {
  place = records.place_now(tire) else return :in_the_storeroom
  if place.position == :spare { :a_spare } else { :on_the_road }
}

// Sorts are stable, so tires that tie stay in the order that they were registered.
pub fn forecast(records: Model) -> List<Outlook> {
  in_service(records)
    .map(tire => outlook_of(records, tire))
    .sorted_by(
      each => (
        Int(each.status),
        (each.due_in is none, each.due_in?.micros() else 0),
        (each.miles_left is none, each.miles_left else 0),
        each.estimated else 0,
      )
    )
}

pub fn partners(records: Model, own: Outlook) -> List<Outlook> {
  estimated = own.estimated else return []
  var found = List<(Int, Outlook)>()
  for tire in of_same_size(records, own.tire) {
    other = outlook_of(records, tire)
    if tire == own.tire or records.scrapped.has(tire) or other.status == :worn_out { continue }
    if is_steer(records, own.tire) and would_be_worn_out_steering(records, tire) { continue }
    difference = ((other.estimated else continue) - estimated).abs()
    if difference <= records.tolerance { found.push((difference, other)) }
  }

  found.sort_by(((difference, other)) => (Int(effort_to_fetch(records, other.tire)), difference))
  found.map(pair => pair.1)
}

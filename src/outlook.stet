// Predicts when each tire will reach its wear limit.
import json { Json }
import time
import ./access { VehicleId }
import ./mileage { Fleet, Stay }
import ./odometer { Distance }
import ./period { Period }
import ./positions
import ./tires { Tire }
import ./vehicles { Kind }
import ./wear { Basis, Depth, Limits, Measurement, Pool, ProjectedTread }

pub data Place is Json { vehicle_id: VehicleId, kind: Kind, position: Text, is_spare: Bool }

pub fn Place.is_steer(self) -> Bool { @kind == :truck and positions.is_on_first_axle(@position) }

pub fn wear_limit_at(place: Place?, limits: Limits) -> Depth {
  if place?.is_steer() == some(true) { limits.for_steer_tires() } else { limits.wear_limit_mm }
}

// All that's recorded about a tire. One with no place is in the storeroom.
pub data Life {
  tire: Tire,
  place: Place? = none,
  fitted_at: Moment? = none,      // in that place
  has_future_move: Bool = false,  // A fast clock dated it, and no move can come before it.
  stays: List<Stay> = [],
  measurements: List<Measurement> = [],  // oldest first
}

// A pace is taken over 90 days.
pub fn pace_window(end: Moment) -> Period { Period { from: end - 24h * 90, until: end } }

// The last 90 days of the position that the tire is in now. They show whether its vehicle has gone
// unread, and only give its pace if it hasn't. One that's in use nearly always has, since it has
// been on the road since its last reading.
pub fn Life.recent_stay(self, now: Moment) -> Stay? {
  place = try @place
  recently = pace_window(now)
  Stay { vehicle: place.vehicle_id, kind: place.kind, is_spare: place.is_spare, period: recently }
}

// Its time on the road from each measurement to the next, and from the latest until now. Apart from
// its vehicle's pace, these are the only distances that its outlook needs.
pub fn Life.measured_stays(self, now: Moment) -> List<Stay> {
  var found = List<Stay>()
  for i, measurement in @measurements {
    gap = period.between(measurement.at, @measurements.get(i + 1)?.at else now) else continue
    for stay in @stays {
      if not stay.is_spare and stay.period.overlap(gap) is some(part) {
        found.push(Stay { ..stay, period: part })
      }
    }
  }

  found
}

fn Life.distance_during(self, fleet: Fleet, during: Period) -> Distance {
  claim if @stays.all(stay => stay.is_spare) { result.miles == 0 }

  mileage.total(@stays.filter_map(stay => fleet.distance(Stay {
    ..stay,
    period: try stay.period.overlap(during),
  })))
}

// How far a vehicle went while some time elapsed. Its speed comes from its counted time, and how
// much it's used from all of its time on the road, so late readings change neither.
data Pace { distance: Distance, elapsed: Duration } where distance.miles > 0

// The vehicle has been on the road lately, and either that has gone on since its latest counted
// moment, or some is uncounted and no reading shows that it went anywhere.
fn is_unread(fleet: Fleet, recent: Stay) -> Bool {
  latest = fleet.hauls(recent).last() else return false
  if fleet.last_counted(recent) != some(latest.period.until) { return true }
  lately = fleet.distance(recent)
  lately.miles == 0 and lately.uncounted > 0s
}

// One that has gone unread keeps its last known pace, which time alone doesn't change.
fn pace_of(fleet: Fleet, recent: Stay) -> Pace? {
  var work = recent
  if is_unread(fleet, recent) {
    ever = Stay { ..recent, period: try period.between(Moment.epoch(), recent.period.until) }
    work.period = pace_window(try (fleet.last_counted(recent) else fleet.last_counted(ever)))
  }

  distance = fleet.distance(work)
  if distance.miles == 0 { return none }

  // A trailer that's new to the records is timed from its first coupling, so that it doesn't seem
  // idle.
  start = max(work.period.from, fleet.first_coupled(work.vehicle) else work.period.from)
  Pace { distance, elapsed: work.period.until - start }
}

// How long it will be until these miles are done, when `driven` has been spent on them already.
// It's negative if that was more than enough, and none if it's over a century or the vehicle has
// been on the road for under a second.
fn Pace.time_for(self, miles: Int, driven: Duration) -> Duration? {
  on_road = try @distance.counted.seconds().mul_div(miles, @distance.miles, :floor)
  to_drive = on_road - driven.seconds()
  seconds = try to_drive.mul_div(@elapsed.seconds(), @distance.time_on_road().seconds(), :floor)
  if seconds > 100 * 365 * 86_400 { return none }

  // The part of a second that was dropped has been driven too, or the date would creep with it.
  Duration.from_seconds(seconds) - (driven - driven.round_down(1s))
}

// In order of urgency.
pub type Status = worn_out | on_the_road | at_rest | unmeasured
pub Status is Json

pub data Outlook {
  tire: Tire,
  place: Place?,
  has_future_move: Bool,
  measured_at: Moment? = none,
  tread: ProjectedTread? = none,
  basis: Basis? = none,
  due: Moment? = none,
  is_too_worn_to_steer: Bool = false,  // It would be worn out as a steer tire, wherever it is now.
}

pub fn Outlook.is_steer(self) -> Bool { @place?.is_steer() == some(true) }

pub fn Outlook.status(self) -> Status {
  claim (result == :unmeasured) == (@tread is none)
  claim (result == :worn_out) == (@tread?.miles_left == some(0))
  claim if result is :on_the_road | :at_rest {
    (result == :on_the_road) == (@place?.is_spare == some(false))
  }

  tread = @tread else return :unmeasured
  if tread.is_worn_out() { return :worn_out }
  if @place is some(place) and not place.is_spare { :on_the_road } else { :at_rest }
}

pub fn Outlook.due_on(self) -> time.Date? { @due.map(moment => time.date(moment)) }

// Its estimated depth, in tenths of a millimeter.
pub fn Outlook.tenths(self) -> Int {
  @tread?.estimated.units else panic("only a tire that has been measured has a depth")
}

pub fn Outlook.tenths_from(self, other: Outlook) -> Int { (@tenths() - other.tenths()).abs() }

// It's about this tire, where it is, and starts from its latest measurement.
pub spec fn Outlook.is_of(self, life: Life) -> Bool {
  @tire == life.tire
    and @place == life.place
    and @has_future_move == life.has_future_move
    and @measured_at == life.measurements.last()?.at
    and @tread?.measured == life.measurements.last()?.depth
}

// A tread that's measured or estimated to be at its limit has neither miles nor days left. One
// that's at the steer limit is marked, wherever it is.
pub spec fn Outlook.respects(self, limits: Limits) -> Bool {
  tread = @tread else return @due is none
  depth = min(tread.measured, tread.estimated)
  (if depth <= wear_limit_at(@place, limits) { tread.miles_left == some(0) and @due is none })
    and if depth <= limits.for_steer_tires() { @is_too_worn_to_steer }
}

fn Life.outlook(self, fleet: Fleet, rate: wear.Rate?, limits: Limits, now: Moment) -> Outlook {
  claim result.is_of(self) and result.respects(limits)

  // With no steer limit, any tire that isn't worn out can steer.
  claim if limits.steer_limit_mm is none {
    result.is_too_worn_to_steer == (result.status() == :worn_out)
  }

  // A tire isn't due before a measurement that found tread on it.
  claim if result.due is some(due) { result.measured_at is some(measured) and measured <= due }

  // A tire that has only been a spare, or in the storeroom, isn't taken to have worn.
  claim if @stays.all(stay => stay.is_spare) { result.tread?.estimated == result.tread?.measured }

  unmeasured = Outlook { tire: @tire, place: @place, has_future_move: @has_future_move }
  latest = @measurements.last() else return unmeasured
  since = period.between(latest.at, now).map(during => @distance_during(fleet, during))
    else Distance {}
  tread = wear.project(latest.depth, since.miles, rate, wear_limit_at(@place, limits))
  as_steer = wear.project(latest.depth, since.miles, rate, limits.for_steer_tires())

  // Time on the road that no reading covers yet has probably been spent at the same speed. If a
  // fast clock dated the measurement or the fitting, the time that's left runs from then.
  start = max(now, max(latest.at, @fitted_at else now))
  due = @time_left(fleet, tread, since.uncounted, now).map(left => max(start + left, latest.at))
  Outlook {
    ..unmeasured,
    measured_at: latest.at,
    tread,
    basis: rate?.basis,
    due,
    is_too_worn_to_steer: as_steer.is_worn_out(),
  }
}

// The steer limit changes no tire's estimated depth, and only a steer tire's miles left and date.
pub proof fn steer_limit_changes_nothing_else(
  life: Life,
  fleet: Fleet,
  rate: wear.Rate?,
  limits: Limits,
  now: Moment,
) {
  spec no_steer_limit = Limits { ..limits, steer_limit_mm: none }
  claim if life.outlook(fleet, rate, limits, now) returns own
      and life.outlook(fleet, rate, no_steer_limit, now) returns plain {
    own.tread?.estimated == plain.tread?.estimated
      and own.basis == plain.basis
      and (own.is_steer() or (own.tread == plain.tread and own.due == plain.due))
  }
}

// A tire is marked as too worn to steer just when it would be worn out once it was moved there.
pub proof fn mark_foretells_status(
  life: Life,
  front: Place,
  fleet: Fleet,
  rate: wear.Rate?,
  limits: Limits,
  now: Moment,
) {
  require front.is_steer()

  spec moved = Life { ..life, place: front }
  claim if life.outlook(fleet, rate, limits, now) returns before
      and moved.outlook(fleet, rate, limits, now) returns after {
    before.is_too_worn_to_steer == (after.status() == :worn_out)
  }
}

fn Life.time_left(
  self,
  fleet: Fleet,
  tread: ProjectedTread,
  uncounted: Duration,
  now: Moment,
) -> Duration? {
  if tread.is_worn_out() { return none }
  (try pace_of(fleet, try @recent_stay(now))).time_for(try tread.miles_left, uncounted)
}

// Within a status, tires go by date, then by miles and then by depth. What's unknown goes last.
fn Outlook.rank(self) -> (Int, Int, Int, Int, Int) {
  unknown = Int.max_value()
  (
    Int(@status()),
    @due?.micros() else unknown,
    @tread?.miles_left else unknown,
    @tread?.estimated.units else unknown,
    @tire.id.value,
  )
}

spec fn is_more_urgent(one: Outlook, other: Outlook) -> Bool {
  if one.status() != other.status() { return Int(one.status()) < Int(other.status()) }
  due = one.due else return false
  other_due = other.due else return true
  due < other_due
}

// Returns the outlook of every tire in service, with those that will reach their limits first at
// the front. A scrapped tire only adds to its size's pool.
pub fn predict(lives: [Life], fleet: Fleet, limits: Limits, now: Moment) -> List<Outlook> {
  claim result.size == lives.count(life => not life.tire.is_scrapped)
  claim every life in lives {
    life.tire.is_scrapped or any each in result { each.is_of(life) }
  }

  claim every each in result { not each.tire.is_scrapped }

  claim every each in result { each.respects(limits) }
  claim every each in result {
    if each.due is some(due) { each.measured_at is some(measured) and measured <= due }
  }

  claim every later in 0..result.size {
    every earlier in 0..later { not is_more_urgent(result[later], result[earlier]) }
  }

  wears =
    lives.map(life => wear.observed(life.measurements, gap => life.distance_during(fleet, gap)))
  var by_size = Map<Text, Pool>()
  for i, life in lives { by_size.get_or_insert(life.tire.size, Pool()).add(wears[i]) }

  var outlooks = List.filled_by(lives.size, i => {
    of_size = by_size.get(lives[i].tire.size) else panic("every size was pooled")
    lives[i].outlook(fleet, wear.rate(wears[i], of_size), limits, now)
  })

  outlooks.retain(outlook => not outlook.tire.is_scrapped)
  outlooks.sort_by(outlook => outlook.rank())
  outlooks
}

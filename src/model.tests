// A plain model of the workshop's records, written from SPEC.md, README.md and NOTES.md. It goes
// through time a step at a time, and asks where everything was. It must share no code with the
// server.
import json { Json }

// Entries are made at ticks, which are ten days apart, so that they often tie. A tick also stands
// for the ten days that follow it, and the last one's run up to now.
pub type Tick = Int where 1 <= it <= 12
pub const ticks: List<Tick> = [1, 2, 3, 4, 5, 6, 7, 8, 9, 10, 11, 12]

pub type Truck = red | blue
pub type Trailer = box | flat
pub type Carrier = truck(Truck) | trailer(Trailer)
pub type Tire = a | b | c | d | e
pub type Hitch = Int where 1 <= it <= 2
pub type Tenths = Int where 0 <= it <= 1000  // of a millimeter

pub table Position | code: Str {
  left             | "1L"
  right            | "1R"
  spare            | "S1"
}

pub data Times { from: Tick, until: Tick? }
pub data Place { carrier: Carrier, position: Position }
pub data Fit { tire: Tire, place: Place, times: Times }
pub data Pull { truck: Truck, trailer: Trailer, hitch: Hitch, times: Times }
pub data Read { truck: Truck, at: Tick, miles: u16 }
pub data Measure { tire: Tire, at: Tick, depth: Tenths }
pub data Move { tire: Tire, to: Place? }

pub type SteerLimit = left_out | null | given(Tenths)

// A correction or a deletion is of a record that the model has.
pub type Entry =
  | fit(Fit)
  | pull(Pull)
  | reading(Read)
  | measure(Measure)
  | moves(Tick, List<Move>)
  | correct_fit(Fit, Times)
  | correct_pull(Pull, Times)
  | delete_fit(Fit)
  | delete_pull(Pull)
  | delete_reading(Read)
  | delete_measure(Measure)
  | scrap(Tire, Bool)
  | resize(tire: Tire, is_wide: Bool)
  | set_limits(wear_limit: Tenths, tolerance: Tenths, steer_limit: SteerLimit)

pub data Model {
  fits: List<Fit> = [],
  pulls: List<Pull> = [],
  reads: List<Read> = [],
  measures: List<Measure> = [],
  scrapped: List<Tire> = [],
  wide: List<Tire> = [],  // The rest are of one other size.
  wear_limit: Tenths = 30,
  tolerance: Tenths = 15,
  steer_limit: Tenths? = none,
}

pub fn Times.has(self, tick: Int) -> Bool { @from <= tick and tick < (@until else Int.max_value()) }

fn Model.apply(edit self, entry: Entry) {
  match entry {
    :fit(new) => @fits.push(new)
    :pull(new) => @pulls.push(new)
    :reading(new) => @reads.push(new)
    :measure(new) => @measures.push(new)
    :moves(at, moves) => for move in moves {
      for edit each in @fits {
        if each.tire == move.tire and each.times.until is none { each.times.until = at }
      }

      if move.to is some(place) {
        @fits.push(Fit { tire: move.tire, place, times: Times { from: at, until: none } })
      }
    }
    :correct_fit(wrong, times) => for edit each in @fits {
      if each == wrong { each.times = times }
    }
    :correct_pull(wrong, times) => for edit each in @pulls {
      if each == wrong { each.times = times }
    }
    :delete_fit(wrong) => @fits.retain(each => each != wrong)
    :delete_pull(wrong) => @pulls.retain(each => each != wrong)
    :delete_reading(wrong) => @reads.retain(each => each != wrong)
    :delete_measure(wrong) => @measures.retain(each => each != wrong)
    :scrap(tire, is_scrapped) => {
      @scrapped.retain(each => each != tire)
      if is_scrapped { @scrapped.push(tire) }
    }
    :resize(tire, is_wide) => {
      @wide.retain(each => each != tire)
      if is_wide { @wide.push(tire) }
    }
    :set_limits(wear_limit, tolerance, steer_limit) => {
      @wear_limit = wear_limit
      @tolerance = tolerance
      match steer_limit {
        :left_out => {}
        :null => @steer_limit = none
        :given(tenths) => @steer_limit = tenths
      }
    }
  }
}

fn Model.has_clash_at(self, tick: Tick) -> Bool {
  fits = @fits.filter(each => each.times.has(tick))
  pulls = @pulls.filter(each => each.times.has(tick))
  reads = @reads.filter(each => each.at == tick)
  measures = @measures.filter(each => each.at == tick)
  fits.any(one => fits.count(each => each.tire == one.tire or each.place == one.place) > 1)
    or pulls.any(one => pulls.count(each => each.trailer == one.trailer) > 1)
    or pulls.any(
      one => pulls.count(each => each.truck == one.truck and each.hitch == one.hitch) > 1
    )
    or measures.any(one => measures.count(each => each.tire == one.tire) > 1)
    or reads.any(one => reads.count(each => each.truck == one.truck) > 1)
    or reads.any(
      one => @reads.any(
        each => each.truck == one.truck and each.at < tick and each.miles > one.miles
      )
    )
}

fn Model.has_moved_since(self, tire: Tire, at: Tick) -> Bool {
  @fits.any(
    each => each.tire == tire and (each.times.from >= at or (each.times.until else at) > at)
  )
}

// Makes the entry if the rules allow it, and returns the status that the server should send.
pub fn Model.enter(edit self, entry: Entry) -> Int {
  if entry is :moves(at, moves) {
    if moves.any(one => moves.count(each => each.tire == one.tire) > 1) { return 400 }
    if moves.any(move => @has_moved_since(move.tire, at)) { return 409 }
  }

  var next = copy self
  next.apply(entry)
  all_times = next.fits.map(each => each.times) + next.pulls.map(each => each.times)
  if all_times.any(times => not ticks.any(tick => times.has(tick))) { return 400 }
  if ticks.any(tick => next.has_clash_at(tick)) { return 409 }
  if next.scrapped.any(tire => next.place_now(tire) is not none) { return 409 }

  self = next
  match entry {
    :fit(_) | :pull(_) | :reading(_) | :measure(_) => 201
    :moves(_, _) | :correct_fit(_, _) | :correct_pull(_, _) => 200
    :scrap(_, _) | :resize(_, _) | :set_limits(_, _, _) => 200
    :delete_fit(_) | :delete_pull(_) | :delete_reading(_) | :delete_measure(_) => 204
  }
}

pub fn Model.place_at(self, tire: Tire, tick: Int) -> Place? {
  @fits.first_where(each => each.tire == tire and each.times.has(tick))?.place
}

pub fn Model.place_now(self, tire: Tire) -> Place? { @place_at(tire, ticks.size + 1) }

// ## Miles

// Returns none outside the truck's readings.
fn Model.odometer(self, truck: Truck, tick: Int) -> Int? {
  own = @reads.filter(reading => reading.truck == truck)
  before = try own.filter(reading => reading.at <= tick).max_by(reading => reading.at)
  after = try own.filter(reading => reading.at >= tick).min_by(reading => reading.at)
  gap = after.at - before.at
  if gap == 0 { return Int(before.miles) }
  weighted = Int(before.miles) * (after.at - tick) + Int(after.miles) * (tick - before.at)
  (2 * weighted + gap) / (2 * gap)
}

pub fn Model.driven(self, truck: Truck, tick: Int) -> Int? {
  (try @odometer(truck, tick + 1)) - (try @odometer(truck, tick))
}

// Nobody read the odometer then, and the readings on either side differ.
fn Model.is_guess(self, truck: Truck, tick: Int) -> Bool {
  own = @reads.filter(reading => reading.truck == truck)
  least = own.filter(each => each.at <= tick).map(each => each.miles).max() else return false
  most = own.filter(each => each.at >= tick).map(each => each.miles).min() else return false
  least != most
}

// A report is asked for a fraction of a second after the last tick's days end. Any will do here.
pub const sliver = 1ms

pub fn time_in(run: [Tick]) -> Duration {
  240h * run.size + if run.has(ticks.size) { sliver } else { 0s }
}

pub data Mileage is Json { miles: Int, is_estimate: Bool, uncounted_seconds: Int }

pub fn total(parts: [Mileage]) -> Mileage {
  Mileage {
    miles: parts.sum(part => part.miles),
    is_estimate: parts.any(part => part.is_estimate),
    uncounted_seconds: parts.sum(part => part.uncounted_seconds),
  }
}

// A truck's mileage over a run of ticks.
pub fn Model.mileage(self, truck: Truck, run: [Tick]) -> Mileage {
  unread = run.filter(tick => @driven(truck, tick) is none)
  Mileage {
    miles: run.filter_map(tick => @driven(truck, tick)).sum(),
    is_estimate: @is_guess(truck, run[0]) or @is_guess(truck, run[0] + run.size),
    uncounted_seconds: time_in(unread).round_up(1s).seconds(),
  }
}

pub fn Model.pull_at(self, trailer: Trailer, tick: Int) -> Pull? {
  @pulls.first_where(each => each.trailer == trailer and each.times.has(tick))
}

pub fn Model.truck_carrying(self, carrier: Carrier, tick: Int) -> Truck? {
  match carrier {
    :truck(truck) => truck
    :trailer(trailer) => @pull_at(trailer, tick)?.truck
  }
}

pub data Leg { truck: Truck, run: List<Tick> }

// A fitting has a leg for each coupling that it lasted into.
pub fn Model.legs(self, fit: Fit) -> List<Leg> {
  if fit.place.position == :spare { return [] }
  var legs = List<Leg>()
  for tick in ticks.filter(each => fit.times.has(each)) {
    truck = @truck_carrying(fit.place.carrier, tick) else continue
    is_new_coupling = fit.place.carrier is :trailer(trailer)
      and @pull_at(trailer, tick) != @pull_at(trailer, tick - 1)
    if legs.is_empty() or is_new_coupling { legs.push(Leg { truck, run: [] }) }
    legs[legs.size - 1].run.push(tick)
  }

  legs
}

// The trailers and tires that a truck moves, spares included.
fn Model.load(self, truck: Truck, tick: Tick) -> (List<Pull>, List<Fit>) {
  (
    @pulls.filter(each => each.truck == truck and each.times.has(tick)),
    @fits.filter(
      each => each.times.has(tick) and @truck_carrying(each.place.carrier, tick) == some(truck)
    ),
  )
}

pub fn Model.trailers_behind(self, truck: Truck, tick: Tick) -> List<Trailer> {
  @load(truck, tick).0.sorted_by(each => each.hitch).map(each => each.trailer)
}

// An interval lasts for as long as the truck's load is the same.
pub fn Model.intervals(self, truck: Truck, run: [Tick]) -> List<List<Tick>> {
  var intervals = List<List<Tick>>()
  for i, tick in run {
    if i == 0 or @load(truck, tick) != @load(truck, run[i - 1]) { intervals.push([]) }
    intervals[intervals.size - 1].push(tick)
  }

  intervals
}

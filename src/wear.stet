// How tread wears with mileage.
import json { Json }
import sql { Row }
import ./odometer { Distance }
import ./period { Period }

pub type Millimeters = Decimal(1)
pub type Depth = Millimeters where 0 <= it <= 100

pub data Limits is Row { wear_limit_mm: Depth, tread_tolerance_mm: Depth, steer_limit_mm: Depth? }
pub Limits is Json { writes_null = true }

pub fn Limits.for_steer_tires(self) -> Depth {
  claim result >= @wear_limit_mm and if @steer_limit_mm is some(limit) { result >= limit }
  claim result == @wear_limit_mm or @steer_limit_mm == some(result)

  steer_limit = @steer_limit_mm else return @wear_limit_mm
  max(steer_limit, @wear_limit_mm)
}

pub data Measurement { at: Moment, depth: Depth }

// Two gauges can differ by this much. A tread that grows by more has been recut or retreaded.
const gauge_error: Millimeters = 1.0

// Over fewer miles than this, a slip in one depth would outweigh the true wear.
const shortest_run = 2000

// Tread that was lost over some miles. Gauges' errors can make it negative.
pub data Wear { depth: Millimeters = 0, miles: Int = 0 }

fn Wear.plus(self, other: Wear) -> Wear {
  Wear { depth: @depth + other.depth, miles: @miles + other.miles }
}

// Any less depth could be no more than a difference between gauges.
fn Wear.is_measurable(self) -> Bool { @depth >= gauge_error and @miles >= shortest_run }

// The wear of a tire's present tread, from its measurements in order of time.
pub fn observed(measurements: [Measurement], distance_during: fn(Period) -> Distance) -> Wear {
  claim result.miles > 0 or result == Wear {}

  var wear = Wear {}
  for i in reverse 1..measurements.size {
    (before, after) = (measurements[i - 1], measurements[i])
    if after.depth - before.depth > gauge_error { break }
    distance = distance_during(Period { from: before.at, until: after.at })

    // Wear whose miles are unrecorded or unread would make the tire seem to wear far too fast.
    if distance.miles > 0 and distance.uncounted <= distance.time_on_road() / 10 {
      wear = wear.plus(Wear { depth: before.depth - after.depth, miles: distance.miles })
    }
  }

  wear
}

// The wear of all the tires of one size. One gauge's error adds up over every tire that it
// measures, so the total means nothing until some tire's own wear is measurable.
pub type Pool { total: Wear = Wear {}, is_measurable: Bool = false }
  claim @total.miles >= if @is_measurable { 2000 } else { 0 }

pub fn Pool.new() -> Pool { Pool {} }

pub fn Pool.add(edit self, wear: Wear) {
  // Wear over fewer than 2,000 miles changes nothing, and any other counts in full.
  claim if wear.miles < 2000 {
    self == old self
  } else {
    @total.depth == old @total.depth + wear.depth
      and @total.miles == old @total.miles + wear.miles
      and @is_measurable == (old @is_measurable or wear.depth >= 1)
  }

  if wear.miles < shortest_run { return }
  @total = @total.plus(wear)
  if wear.is_measurable() { @is_measurable = true }
}

// Whose measurements a rate comes from.
pub type Basis = this_tire | same_size
pub Basis is Json

pub data Rate { depth: Millimeters, miles: Int, basis: Basis } where depth > 0 and miles > 0

// A tire goes by the pool of its size until its own wear is measurable.
pub fn rate(own: Wear, of_size: Pool) -> Rate? {
  // No rate rests on a short run, whose slips would be multiplied by all the miles since.
  claim if result is some(r) { r.miles >= 2000 }

  // It's the tire's own after 2,000 miles and 1 mm. Until then, its wear has no bearing on it.
  claim if own.miles >= 2000 and own.depth >= 1 {
    result == some(Rate { depth: own.depth, miles: own.miles, basis: :this_tire })
  } else if of_size.is_measurable and of_size.total.depth > 0 {
    result
      == some(Rate { depth: of_size.total.depth, miles: of_size.total.miles, basis: :same_size })
  } else {
    result is none
  }

  if own.is_measurable() {
    return Rate { depth: own.depth, miles: own.miles, basis: :this_tire }
  }

  Wear { depth, miles } = of_size.total
  if not of_size.is_measurable or depth <= 0 { return none }
  Rate { depth, miles, basis: :same_size }
}

// A tread as it was last measured, and as it's likely to be after the miles since.
pub data ProjectedTread { measured: Depth, estimated: Depth, miles_left: Int? }

pub fn ProjectedTread.is_worn_out(self) -> Bool { @miles_left == some(0) }

pub fn project(measured: Depth, miles_since: Int, rate: Rate?, limit: Depth) -> ProjectedTread {
  require miles_since >= 0

  claim result.measured == measured and result.estimated <= measured
  claim (result.miles_left is none) == (rate is none and measured > limit)

  // A tire at the limit has no miles left, and one with miles left can go that far.
  claim if measured <= limit or result.estimated <= limit { result.miles_left == some(0) }
  claim if rate is some(r) and result.miles_left is some(left) {
    left >= 0
      and (left == 0
        or (miles_since + left) * r.depth.units <= (measured.units - limit.units) * r.miles)
      and (miles_since + left + 1) * r.depth.units > (measured.units - limit.units) * r.miles
  }

  // The estimate is what that rate leaves of the tread, rounded up to a tenth.
  claim if rate is some(r) {
    lost = measured.units - result.estimated.units
    lost * r.miles <= miles_since * r.depth.units
      and (result.estimated == 0 or miles_since * r.depth.units < (lost + 1) * r.miles)
  } else {
    result.estimated == measured
  }

  known = rate else return ProjectedTread {
    measured,
    estimated: measured,
    miles_left: if measured <= limit { 0 } else { none },
  }

  worn = miles_since * known.depth.units / known.miles
  miles_to_limit = (measured - limit).units * known.miles / known.depth.units
  ProjectedTread {
    measured,
    estimated: Millimeters.units(max(measured.units - worn, 0)),
    miles_left: max(miles_to_limit - miles_since, 0),
  }
}

// A truck's odometer, at and between its readings.
//
// Between two readings the truck is taken to drive at a steady speed. It's the odometer that's
// rounded to whole miles, and never a distance, so distances add up however time is divided.
import ./period { Period }

pub type Miles = Int where 0 <= it <= 9_999_999

pub data Reading { at: Moment, miles: Miles }

pub data Distance {
  miles: Int = 0,
  // It rests on a guess at the odometer between two readings.
  is_estimate: Bool = false,
  // The time on the road that `miles` covers.
  counted: Duration = 0s,
  // Time before the first reading or after the last. Whatever was driven then isn't in `miles`.
  uncounted: Duration = 0s,
}

// It leaves out a tire's time as a spare, in the storeroom or on a parked trailer.
pub fn Distance.time_on_road(self) -> Duration { @counted + @uncounted }

pub type Odometer { pub readonly readings: List<Reading> = [] }
  claim every later in 0..@readings.size {
    every earlier in 0..later {
      @readings[earlier].at < @readings[later].at
        and @readings[earlier].miles <= @readings[later].miles
    }
  }

pub fn Odometer.new() -> Odometer { Odometer {} }

// Returns false, and adds nothing, unless the reading follows the last in both time and miles.
pub fn Odometer.add(edit self, reading: Reading) -> Bool {
  claim result == (old @readings).all(each => each.at < reading.at and each.miles <= reading.miles)
  claim @readings == if result { old @readings + [reading] } else { old @readings }

  if @readings.last() is some(last) and (reading.at <= last.at or reading.miles < last.miles) {
    return false
  }

  @readings.push(reading)
  true
}

// From the first reading to the last.
pub fn Odometer.span(self) -> Period? {
  period.between((try @readings.first()).at, (try @readings.last()).at)
}

// It's within half a mile of the straight line from one reading to the other.
spec fn is_nearest_mile(miles: Int, before: Reading, after: Reading, moment: Moment) -> Bool {
  (since, until) = (moment.micros() - before.at.micros(), after.at.micros() - moment.micros())
  error = (miles - before.miles) * (since + until) - (after.miles - before.miles) * since
  -(since + until) <= 2 * error <= since + until
}

fn interpolate(before: Reading, after: Reading, moment: Moment) -> Int {
  require before.at <= moment < after.at, before.miles <= after.miles

  claim before.miles <= result <= after.miles and is_nearest_mile(result, before, after, moment)

  elapsed = moment.micros() - before.at.micros()
  gap = after.at.micros() - before.at.micros()
  before.miles + ((after.miles - before.miles).mul_div(elapsed, gap, :half_up) else never)
}

data Gauge { miles: Miles, is_estimate: Bool = false }

// What the odometer showed at a moment. Outside its readings it stands still.
fn Odometer.at(self, moment: Moment) -> Gauge {
  // It agrees with every reading.
  claim every reading in @readings {
    (if reading.at <= moment { reading.miles <= result.miles })
      and (if moment <= reading.at { result.miles <= reading.miles })
  }

  // It's an estimate just when the moment falls between two readings that differ.
  claim result.is_estimate == any i in 1..@readings.size {
    @readings[i - 1].at < moment < @readings[i].at and @readings[i - 1].miles != @readings[i].miles
  }

  // Between two readings, it's what a steady speed would have shown.
  claim every i in 1..@readings.size {
    if @readings[i - 1].at <= moment < @readings[i].at {
      is_nearest_mile(result.miles, @readings[i - 1], @readings[i], moment)
    }
  }

  if @readings.is_empty() { return Gauge { miles: 0 } }
  next = @readings.partition_point(reading => reading.at <= moment)
  if next == 0 { return Gauge { miles: @readings[0].miles } }
  before = @readings[next - 1]
  after = @readings.get(next) else return Gauge { miles: before.miles }
  Gauge {
    miles: interpolate(before, after, moment),
    is_estimate: before.at < moment and before.miles < after.miles,
  }
}

pub fn Odometer.distance(self, during: Period) -> Distance {
  claim result.miles >= 0

  // From one reading to another, it's exactly their difference.
  claim every first in @readings {
    every last in @readings {
      if first.at == during.from and last.at == during.until {
        result == Distance { miles: last.miles - first.miles, counted: last.at - first.at }
      }
    }
  }

  claim result.is_estimate == (@at(during.from).is_estimate or @at(during.until).is_estimate)
  claim result.miles == @at(during.until).miles - @at(during.from).miles

  // What's uncounted is the time before the first reading and the time after the last.
  claim result.uncounted
    == if @readings.first() is some(first) and @readings.last() is some(last) {
      max(min(during.until, first.at) - during.from, 0s)
        + max(during.until - max(during.from, last.at), 0s)
    } else {
      during.until - during.from
    }

  claim result.counted + result.uncounted == during.until - during.from

  (start, end) = (@at(during.from), @at(during.until))
  counted = @span()?.overlap(during)?.length() else 0s
  Distance {
    miles: end.miles - start.miles,
    is_estimate: start.is_estimate or end.is_estimate,
    counted,
    uncounted: during.length() - counted,
  }
}

// The odometer could have shown this at that moment, without ever running backwards.
pub spec fn could_show(gauge: Odometer, moment: Moment, miles: Int) -> Bool {
  every reading in gauge.readings {
    (if reading.at <= moment { reading.miles <= miles })
      and (if moment <= reading.at { miles <= reading.miles })
  }
}

// A guess is never passed off as a fact. However the truck was really driven between its readings,
// a distance with no mark and no uncounted time is just how far it went.
pub proof fn unmarked_miles_are_true(gauge: Odometer, during: Period, at_start: Int, at_end: Int) {
  require could_show(gauge, during.from, at_start), could_show(gauge, during.until, at_end)

  claim if not gauge.distance(during).is_estimate and gauge.distance(during).uncounted == 0s {
    gauge.distance(during).miles == at_end - at_start
  }
}

pub data Interval { period: Period, distance: Distance }

// Returns the intervals from each cut to the next.
pub fn Odometer.divide(self, cuts: [Moment]) -> List<Interval> {
  require cuts.size >= 1, every i in 1..cuts.size { cuts[i - 1] < cuts[i] }

  claim result.size == cuts.size - 1
  claim every i, interval in result {
    interval.period.from == cuts[i] and interval.period.until == cuts[i + 1]
  }

  claim every interval in result { interval.distance.miles >= 0 }
  claim every interval in result { interval.distance == @distance(interval.period) }

  // They add up to the whole, even where that begins or ends between readings.
  claim if period.between(cuts[0], cuts[cuts.size - 1]) is some(whole) {
    result.sum(interval => interval.distance.miles) == @distance(whole).miles
  }

  // No mile is lost or made up between two readings, wherever the cuts fall.
  claim every first in @readings {
    every last in @readings {
      if first.at == cuts[0] and last.at == cuts[cuts.size - 1] {
        result.sum(interval => interval.distance.miles) == last.miles - first.miles
      }
    }
  }

  var intervals = List<Interval>()
  for i in 1..cuts.size {
    invariant intervals.sum(interval => interval.distance.miles)
      == @at(cuts[i - 1]).miles - @at(cuts[0]).miles

    during = Period { from: cuts[i - 1], until: cuts[i] }
    intervals.push(Interval { period: during, distance: @distance(during) })
  }

  intervals
}

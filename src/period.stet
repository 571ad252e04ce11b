// Stretches of time.

// It includes `from` and not `until`, so one period can begin at the moment that another ends.
pub data Period { from: Moment, until: Moment } where from < until

// Returns none if there's no time between the two.
pub fn between(from: Moment, until: Moment) -> Period? {
  claim if result is some(both) { both.from == from and both.until == until } else { from >= until }

  if from < until { Period { from, until } } else { none }
}

pub fn Period.contains(self, moment: Moment) -> Bool { @from <= moment < @until }

pub fn Period.length(self) -> Duration { @until - @from }

pub fn Period.overlap(self, other: Period) -> Period? {
  claim every moment: Moment {
    (result is some(both) and both.contains(moment))
      == (@contains(moment) and other.contains(moment))
  }

  between(max(@from, other.from), min(@until, other.until))
}

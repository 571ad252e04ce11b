// The times that people give their entries. An entry may be late, but it records what has happened.
import error

// A clock in a cab or a workshop may run a little fast.
const clock_tolerance = 5m

// An entry with no time is for now.
pub fn checked(field: Str, given: Moment?) -> Moment {
  now = Clock.now()
  moment = given else return now
  is_past = Moment.epoch() <= moment <= now + clock_tolerance
  error.check_field(field, if is_past { moment } else { none }, "must be between 1970 and now")
}

// Something with no end is still going on.
pub fn checked_end(field: Str, given: Moment?, start: Moment) -> Moment? {
  end = checked(field, try given)
  error.check_field(field, if start < end { end } else { none }, "must be after the start")
}

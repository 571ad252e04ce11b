// Says whether a stored tire will do. It has to be usable at all, to meet the requirement of the
// wheel that it would go on, and to match any tire that it would run beside.
import ./outlook { Outlook }
import ./partners
import ./wear { Limits, Millimeters }
import ./wheels { Criteria, Need }

pub fn is_usable(tire: Outlook) -> Bool {
  tread = tire.tread else return false
  tire.place is none and not tire.has_future_move and not tread.is_worn_out()
}

// It can be moved now, and has been measured and isn't worn out.
pub spec fn is_fit_to_use(tire: Outlook) -> Bool {
  tire.place is none
    and not tire.has_future_move
    and tire.tread is some(tread)
    and tread.miles_left != some(0)
}

// A tire with less than this above its limit on the wheel isn't worth fitting.
const least_tread_left: Millimeters = 2.0

// A `due` job's tires have to be this much deeper than those that are due.
const least_gain: Millimeters = 1.0

// What a job asks of each usable tire that it fits.
pub data Requirement { size: Text, least_depth: Millimeters, is_steer: Bool, limits: Limits }

pub fn Requirement.new(need: Need, criteria: Criteria) -> Requirement {
  claim every tire in need.wheel.tires {
    if need.reason == :due and wheels.counts_as_due(tire, criteria) and tire.tread is some(tread) {
      result.least_depth.units - tread.estimated.units >= 10
    }
  }

  limits = criteria.limits
  is_steer = need.wheel.tires.any(tire => tire.is_steer())
  limit = if is_steer { limits.for_steer_tires() } else { limits.wear_limit_mm }
  var least_depth: Millimeters = limit + least_tread_left
  for tire in need.wheel.tires {
    if need.reason == :due and wheels.is_due(tire, criteria) and tire.tread is some(tread) {
      least_depth = max(least_depth, tread.estimated + least_gain)
    }
  }

  Requirement { size: need.wheel.tire_size(), least_depth, is_steer, limits }
}

// Whatever its depth, a tire that wears fast enough may be worn out as soon as it's a steer tire.
pub fn Requirement.is_met_by(self, tire: Outlook) -> Bool {
  tire.tire.size == @size
    and tire.tread is some(tread)
    and tread.estimated >= @least_depth
    and not (@is_steer and tire.is_too_worn_to_steer)
}

// A tire matches the one beside it if it could be suggested as that one's partner.
pub fn Requirement.is_match(self, tire: Outlook, beside: Outlook) -> Bool {
  partners.suits(beside, tire, @limits)
}

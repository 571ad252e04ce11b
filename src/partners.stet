// Finds similarly worn tires that could run beside a given one.
import ./outlook { Outlook }
import ./wear { Depth, Limits }

pub fn is_close(a: Depth, b: Depth, limits: Limits) -> Bool {
  (a.units - b.units).abs() <= limits.tread_tolerance_mm.units
}

// Mechanics pair tires by the tread that they have today, which is the estimate.
pub fn suits(tire: Outlook, other: Outlook, limits: Limits) -> Bool {
  own = tire.tread else return false
  theirs = other.tread else return false
  is_close(own.estimated, theirs.estimated, limits)
    and min(theirs.measured, theirs.estimated) > limits.wear_limit_mm
    and not theirs.is_worn_out()
    and not (other.is_too_worn_to_steer and tire.is_steer())
    and other.tire.id != tire.tire.id
    and other.tire.size == tire.tire.size
}

// The easiest to get at comes first: from the storeroom, then a spare, then one that's on the road.
// Among those, the closest in depth does.
fn preference(tire: Outlook, other: Outlook) -> (Int, Int, Int) {
  effort = if other.place is some(place) {
    if place.is_spare { 1 } else { 2 }
  } else {
    0
  }

  (effort, tire.tenths_from(other), other.tire.id.value)
}

pub spec fn is_fair_match(tire: Outlook, other: Outlook, limits: Limits) -> Bool {
  tolerance = limits.tread_tolerance_mm.units
  other.tire.id != tire.tire.id
    and other.tire.size == tire.tire.size
    and tire.tread is some(own)
    and other.tread is some(theirs)
    and -tolerance <= own.estimated.units - theirs.estimated.units <= tolerance
    and theirs.measured > limits.wear_limit_mm
    and theirs.estimated > limits.wear_limit_mm
    and theirs.miles_left != some(0)
    and if tire.is_steer() { not other.is_too_worn_to_steer }
}

pub fn suggest(tire: Outlook, others: [Outlook], limits: Limits, most: Size) -> List<Outlook> {
  claim every partner in result { is_fair_match(tire, partner, limits) and others.has(partner) }

  // No match is held back while there's room for it.
  claim result.size == min(most, others.count(other => is_fair_match(tire, other, limits)))

  var found = others.filter(other => suits(tire, other, limits))
  found.sort_by(other => preference(tire, other))
  found.truncate(most)
  found
}

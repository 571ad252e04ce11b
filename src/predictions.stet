// A tire's outlook and its partners as replies show them, and the rules that those have to keep.
import format { Flat }
import json { Json }
import time
import ./access { TireId }
import ./outlook { Outlook, Place, Status }
import ./partners
import ./wear { Basis, Depth, Limits }

pub data Prediction {
  tire_id: TireId,
  serial: Text,
  size: Text,
  place: Place?,
  status: Status,
  measured_at: Moment?,
  measured_mm: Depth?,
  estimated_mm: Depth?,
  miles_left: Int?,
  due_on: time.Date?,
  rate_from: Basis?,
}

pub Prediction is Json { writes_null = true }

pub fn shown(each: Outlook) -> Prediction {
  Prediction {
    tire_id: each.tire.id,
    serial: each.tire.serial,
    size: each.tire.size,
    place: each.place,
    status: each.status(),
    measured_at: each.measured_at,
    measured_mm: each.tread?.measured,
    estimated_mm: each.tread?.estimated,
    miles_left: each.tread?.miles_left,
    due_on: each.due_on(),
    rate_from: each.basis,
  }
}

pub data Partnered is Json { prediction: Flat<Prediction>, partners: List<Prediction> }

pub fn partnered(tire: Outlook, outlooks: [Outlook], limits: Limits, most: Size) -> Partnered {
  claim if tire.respects(limits) and outlooks.all(each => each.respects(limits)) {
    result.keeps(limits)
  }

  Partnered {
    prediction: Flat(shown(tire)),
    partners: partners.suggest(tire, outlooks, limits, most).map(partner => shown(partner)),
  }
}

// ## The rules
// These go by a reply's own fields, and share nothing with the code that works it out.

spec fn Prediction.is_down_to(self, limit: Depth) -> Bool {
  (@measured_mm is some(measured) and measured <= limit)
    or (@estimated_mm is some(estimated) and estimated <= limit)
}

spec fn Prediction.is_on_steer_axle(self) -> Bool {
  @place is some(place)
    and place.kind == :truck
    and place.position[..] is "1L" | "1LO" | "1LI" | "1R" | "1RO" | "1RI"
}

spec fn Prediction.is_at_limit(self, limits: Limits) -> Bool {
  @is_down_to(limits.wear_limit_mm)
    or (@is_on_steer_axle() and limits.steer_limit_mm is some(limit) and @is_down_to(limit))
}

spec fn are_close(one: Depth?, other: Depth?, limits: Limits) -> Bool {
  one is some(a)
    and other is some(b)
    and max(a.units - b.units, b.units - a.units) <= limits.tread_tolerance_mm.units
}

// The rules about worn tires and partners, as a mechanic would check them from a reply.
pub spec fn Partnered.keeps(self, limits: Limits) -> Bool {
  own = @prediction.value
  (not own.is_at_limit(limits)
      or (own.status == :worn_out and own.miles_left == some(0) and own.due_on is none))
    and every other in @partners {
      other.tire_id != own.tire_id
        and other.size == own.size
        and are_close(own.estimated_mm, other.estimated_mm, limits)
        and not other.is_at_limit(limits)
        and other.status != :worn_out
        and if own.is_on_steer_axle() and limits.steer_limit_mm is some(limit) {
          not other.is_down_to(limit)
        }
    }
}

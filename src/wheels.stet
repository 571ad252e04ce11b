// Groups the tires that are on vehicles into wheels, and says which wheels need work.
import json { Json }
import time { Date }
import ./access { TireId, VehicleId }
import ./outlook { Outlook }
import ./partners
import ./positions { Position }
import ./wear { Limits, Millimeters }

// A single position, a spare, or the two positions on one side of a dual axle.
pub data Hub { vehicle_id: VehicleId, is_spare: Bool, number: Int, is_right: Bool }

fn hub_of(vehicle_id: VehicleId, position: Position) -> Hub {
  Hub {
    vehicle_id,
    is_spare: position.is_spare(),
    number: position.number,
    is_right: position.slot.is_right,
  }
}

// The outer tire comes first.
pub data Wheel { hub: Hub, tires: List<Outlook> } where 1 <= tires.size <= 2

pub spec fn Wheel.count(self, id: TireId) -> Int { @tires.count(each => each.tire.id == id) }

fn wheels_of(outlooks: [Outlook]) -> List<Wheel> {
  claim every id: TireId {
    result.sum(wheel => wheel.count(id))
      == outlooks.count(each => each.tire.id == id and each.place is not none)
  }

  claim every tire in outlooks {
    tire.place is none or any wheel in result { wheel.tires.has(tire) }
  }

  var by_hub = Map<Hub, Wheel>()
  for at, tire in outlooks {
    invariant every id: TireId {
      by_hub.values().sum(wheel => wheel.count(id))
        == outlooks[..at].count(each => each.tire.id == id and each.place is not none)
    }

    invariant every each in outlooks[..at] {
      each.place is none or any _, wheel in by_hub { wheel.tires.has(each) }
    }

    place = tire.place else continue
    position = positions.named(place.position)
    hub = hub_of(place.vehicle_id, position)
    if edit by_hub.get(hub) is some(wheel) {
      if position.slot.is_outer { wheel.tires.insert(0, tire) } else { wheel.tires.push(tire) }
    } else {
      by_hub[hub] = Wheel { hub, tires: [tire] }
    }
  }

  by_hub.values()
}

pub fn Wheel.tire_size(self) -> Str { @tires[0].tire.size }

pub fn Wheel.has_two_sizes(self) -> Bool { @tires is [a, b] and a.tire.size != b.tire.size }

fn Wheel.is_uneven(self, limits: Limits) -> Bool {
  @tires is [a, b]
    and a.tread is some(one)
    and b.tread is some(other)
    and not partners.is_close(one.estimated, other.estimated, limits)
}

// What a work list goes by: the workshop's limits, and the last day that it looks ahead to.
pub data Criteria { limits: Limits, last_day: Date }

// A tire on the road with no more than this above its limit is due, whatever its date.
const nearly_worn_out: Millimeters = 0.5

pub fn is_due(tire: Outlook, criteria: Criteria) -> Bool {
  claim result == counts_as_due(tire, criteria)

  if tire.due_on() is some(day) and day <= criteria.last_day { return true }
  tire.status() == :on_the_road
    and tire.tread is some(tread)
    and tread.estimated <= outlook.wear_limit_at(tire.place, criteria.limits) + nearly_worn_out
}

// It's on the road, and within half a millimeter of a limit that applies there.
pub spec fn is_near_limit(tire: Outlook, limits: Limits) -> Bool {
  tire.place?.is_spare == some(false)
    and tire.tread is some(tread)
    and (tread.estimated.units - limits.wear_limit_mm.units <= 5
      or (tire.is_steer()
        and limits.steer_limit_mm is some(limit)
        and tread.estimated.units - limit.units <= 5))
}

pub spec fn counts_as_due(tire: Outlook, criteria: Criteria) -> Bool {
  (tire.due_on() is some(day) and day <= criteria.last_day)
    or (tire.status() == :on_the_road and is_near_limit(tire, criteria.limits))
}

pub spec fn cannot_wait(tire: Outlook, limits: Limits) -> Bool {
  (tire.place is not none and tire.status() == :worn_out) or is_near_limit(tire, limits)
}

// In order of urgency.
pub type Reason = worn_out | due | mismatched
pub Reason is Json

fn Wheel.reason(self, criteria: Criteria) -> Reason? {
  if @tires.any(tire => tire.status() == :worn_out) { return :worn_out }
  if @tires.any(tire => is_due(tire, criteria)) { return :due }
  if @has_two_sizes() or @is_uneven(criteria.limits) { :mismatched } else { none }
}

pub data Need { wheel: Wheel, reason: Reason }

// Only `due` wheels go by date, with those that have none last. The time of day doesn't break a
// tie.
fn Need.rank(self) -> ((Bool, Int, Int), (Int, Int, Bool)) {
  Hub { vehicle_id, is_spare, number, is_right } = @wheel.hub
  earliest = @wheel.tires.filter_map(tire => tire.due_on()?.day_number()).min()
  day = if @reason == :due { earliest else Int.max_value() } else { 0 }
  ((is_spare, Int(@reason), day), (vehicle_id.value, number, is_right))
}

// The wheels that need work by the end of the last day, with the most urgent first.
pub fn needs(outlooks: [Outlook], criteria: Criteria) -> List<Need> {
  claim every id: TireId {
    result.sum(need => need.wheel.count(id))
      <= outlooks.count(each => each.tire.id == id and each.place is not none)
  }

  claim every tire in outlooks {
    if cannot_wait(tire, criteria.limits) {
      any need in result { need.wheel.tires.has(tire) }
    }
  }

  all_wheels = wheels_of(outlooks)
  var found = List<Need>()
  for at, wheel in all_wheels {
    invariant every id: TireId {
      found.sum(need => need.wheel.count(id)) <= all_wheels[..at].sum(each => each.count(id))
    }

    invariant every each in all_wheels[..at] {
      if each.tires.any(tire => cannot_wait(tire, criteria.limits)) {
        any need in found { need.wheel == each }
      }
    }

    if wheel.reason(criteria) is some(reason) { found.push(Need { wheel, reason }) }
  }

  found.sort_by(need => need.rank())
  found
}

// Groups the tires that are on vehicles into wheels, and says which wheels need work.
import json { Json }
import time { Date }
import ./access { VehicleId }
import ./outlook { Outlook, Place }
import ./partners
import ./wear { Limits }

// A single position, a spare, or the two positions on one side of a dual axle.
pub data Hub { vehicle_id: VehicleId, is_spare: Bool, number: Int, is_right: Bool }

const letters = ascii_set("SLROI")

// This reads the names that vehicles.stet gives to positions, such as 1L, 12RO and S1.
fn hub_of(place: Place) -> Hub {
  Hub {
    vehicle_id: place.vehicle_id,
    is_spare: place.is_spare,
    number: place.position.trim_chars(letters).to_int() else panic("every position has a number"),
    is_right: place.position.has('R'),
  }
}

fn is_inner(tire: Outlook) -> Bool { tire.place is some(place) and place.position.ends_with("I") }

// The outer tire comes first.
pub data Wheel { hub: Hub, tires: List<Outlook> } where 1 <= tires.size <= 2

fn wheels_of(outlooks: [Outlook]) -> List<Wheel> {
  var by_hub = Map<Hub, List<Outlook>>()
  for tire in outlooks {
    if tire.place is some(place) { by_hub.get_or_insert(hub_of(place), []).push(tire) }
  }

  by_hub.map((hub, tires) => Wheel { hub, tires: tires.sorted_by(tire => is_inner(tire)) })
}

pub fn Wheel.size(self) -> Str { @tires[0].tire.size }

pub fn Wheel.has_two_sizes(self) -> Bool { @tires is [a, b] and a.tire.size != b.tire.size }

fn Wheel.is_uneven(self, limits: Limits) -> Bool {
  @tires is [a, b]
    and a.tread is some(one)
    and b.tread is some(other)
    and not partners.is_close(one.estimated, other.estimated, limits)
}

pub fn is_due(tire: Outlook, last_day: Date) -> Bool {
  tire.due_on() is some(day) and day <= last_day
}

// In order of urgency.
pub type Reason = worn_out | due | mismatched
pub Reason is Json

fn Wheel.reason(self, limits: Limits, last_day: Date) -> Reason? {
  if @tires.any(tire => tire.status() == :worn_out) { return :worn_out }
  if @tires.any(tire => is_due(tire, last_day)) { return :due }
  if @has_two_sizes() or @is_uneven(limits) { :mismatched } else { none }
}

pub data Need { wheel: Wheel, reason: Reason }

// Only `due` wheels go by date, and the time of day doesn't break a tie.
fn Need.rank(self) -> ((Bool, Int, Int), (Int, Int, Bool)) {
  Hub { vehicle_id, is_spare, number, is_right } = @wheel.hub
  earliest = @wheel.tires.filter_map(tire => tire.due_on()?.day_number()).min()
  day = if @reason == :due { earliest else panic("a tire that's due has a date") } else { 0 }
  ((is_spare, Int(@reason), day), (vehicle_id.value, number, is_right))
}

// The wheels that need work by the end of `last_day`, with the most urgent first.
pub fn needs(outlooks: [Outlook], limits: Limits, last_day: Date) -> List<Need> {
  var found = wheels_of(outlooks)
    .filter_map(wheel => Need { wheel, reason: try wheel.reason(limits, last_day) })
  found.sort_by(need => need.rank())
  found
}

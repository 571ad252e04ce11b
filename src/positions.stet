// A vehicle's positions for tires. This is the only place that writes or reads their names, such as
// 1L, 12RO and S1.
import json { Json }

// What a name says besides its number. A dual axle has an outer and an inner tire on each side.
pub table Slot | prefix: Str | suffix: Str | is_right: Bool | is_outer: Bool {
  left         | ""          | "L"         | false          | false
  right        | ""          | "R"         | true           | false
  left_outer   | ""          | "LO"        | false          | true
  left_inner   | ""          | "LI"        | false          | false
  right_inner  | ""          | "RI"        | true           | false
  right_outer  | ""          | "RO"        | true           | true
  spare        | "S"         | ""          | false          | false
}

pub type Axle = single | dual
pub Axle is Json

table slots_on(axle: Axle) -> List<Slot> {
  :single => [:left, :right]
  :dual   => [:left_outer, :left_inner, :right_inner, :right_outer]
}

// The number is its axle's, from 1 at the front, or a spare's own.
pub data Position { number: Int, slot: Slot }

pub fn Position.is_spare(self) -> Bool { @slot == :spare }

pub fn Position.name(self) -> Text { "{@slot.prefix}{@number}{@slot.suffix}" }

// This is for a name that has been stored, and not one that a caller sent.
pub fn named(name: Str) -> Position {
  for slot in Slot.all {
    if name.strip_prefix(slot.prefix)?.strip_suffix(slot.suffix)?.to_int() is some(number) {
      return Position { number, slot }
    }
  }

  panic("every stored name came from Position.name")
}

pub fn of_vehicle(axles: [Axle], spares: Size) -> List<Position> {
  var all = List<Position>()
  for index, axle in axles {
    for slot in slots_on(axle) { all.push(Position { number: index + 1, slot }) }
  }

  for number in 1..=spares { all.push(Position { number, slot: :spare }) }
  all
}

// It's asked about for every pair of possible partners, so the names aren't read each time.
const on_first_axle: List<Text> =
  Axle.all.flat_map(axle => of_vehicle([axle], 0)).map(position => position.name())

pub fn is_on_first_axle(name: Str) -> Bool { on_first_axle.any(each => each == name) }

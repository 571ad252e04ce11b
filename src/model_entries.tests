// Draws the model's entries, and sends them to the server.
import json
import random { Rng }
import server/scenarios { Reply }
import ./calendar { ago, day }
import ./model {
  Carrier, Entry, Fit, Measure, Model, Move, Place, Position, Pull, Read, Tick, Times, Tire,
  Trailer, Truck,
}
import ./scenes {
  add_vehicle, added, admin, couple, fit, limits_json, measure, millimeters, post_tire,
  read_odometer,
}

// ## The server's names for the model's things

pub fn tire_id(tire: Tire) -> Int { Int(tire) + 1 }
pub fn truck_id(truck: Truck) -> Int { Int(truck) + 1 }
pub fn trailer_id(trailer: Trailer) -> Int { Truck.all.size + Int(trailer) + 1 }

pub fn vehicle_id(carrier: Carrier) -> Int {
  match carrier {
    :truck(truck) => truck_id(truck)
    :trailer(trailer) => trailer_id(trailer)
  }
}

// The last tick's ten days end at the first midnight of the scene.
fn day_of(tick: Int) -> Int { ago(129 - 10 * tick) }

fn time_of(tick: Int) -> Text { "{moment_of(tick)}" }

pub fn moment_of(tick: Int) -> Moment { day(day_of(tick)) }

pub fn size_of(is_wide: Bool) -> Text {
  if is_wide { "385/65R22.5" } else { "11R22.5" }
}

pub fn register_fleet() {
  for truck in Truck.all { expect add_vehicle(truck.name, "truck") == truck_id(truck) }
  for trailer in Trailer.all {
    expect add_vehicle(trailer.name, "trailer") == trailer_id(trailer)
  }

  for tire in Tire.all { expect added(post_tire(tire.name)) == tire_id(tire) }
}

// ## Sending

// Finds a record's path as a user would, from a list and the record's time.
fn path_of(list: Str, filter: Str, field: Str, tick: Tick) -> Text {
  page = admin().get("{list}?{filter}")
  for i in 0..page.int_at("items.size") {
    if page.text_at("items.{i}.{field}") == time_of(tick) {
      return "{list}/{page.int_at("items.{i}.id")}"
    }
  }

  panic("the server has lost a record that the model has")
}

fn fitting_path(own: Fit) -> Text {
  path_of("/fittings", "tire_id={tire_id(own.tire)}", "fitted_at", own.times.from)
}

fn coupling_path(own: Pull) -> Text {
  path_of("/couplings", "trailer_id={trailer_id(own.trailer)}", "coupled_at", own.times.from)
}

// It has only the times that change.
fn correction(start: Str, end: Str, before: Times, after: Times) -> Text {
  var changes = Map<Text, Text?>()
  if after.from != before.from { changes[start] = some(time_of(after.from)) }
  if after.until != before.until { changes[end] = after.until.map(tick => time_of(tick)) }
  json.encode(changes)
}

fn move_json(move: Move) -> Text {
  body = json.object().put("tire_id", tire_id(move.tire))
  place = move.to else return body.finish()
  to = json.object()
    .put("vehicle_id", vehicle_id(place.carrier))
    .put("position", place.position.code)
  body.object("to", to).finish()
}

pub fn send(entry: Entry) -> Reply {
  match entry {
    :fit(Fit { tire, place, times }) => fit(
      tire_id(tire),
      vehicle_id(place.carrier),
      place.position.code,
      day_of(times.from),
      times.until.map(tick => day_of(tick)),
    )
    :pull(Pull { truck, trailer, hitch, times }) => couple(
      truck_id(truck),
      trailer_id(trailer),
      day_of(times.from),
      times.until.map(tick => day_of(tick)),
      hitch,
    )
    :reading(new) => read_odometer(truck_id(new.truck), day_of(new.at), new.miles)
    :measure(new) => measure(tire_id(new.tire), day_of(new.at), millimeters(new.depth))
    :moves(at, moves) => admin()
      .post("/moves", "\{\"at\":\"{time_of(at)}\",\"moves\":[{moves.map(move_json).join(",")}]}")
    :correct_fit(wrong, times) =>
      admin().patch(fitting_path(wrong), correction("fitted_at", "removed_at", wrong.times, times))
    :correct_pull(wrong, times) => admin()
      .patch(coupling_path(wrong), correction("coupled_at", "uncoupled_at", wrong.times, times))
    :delete_fit(wrong) => admin().delete(fitting_path(wrong))
    :delete_pull(wrong) => admin().delete(coupling_path(wrong))
    :delete_reading(wrong) =>
      admin().delete(path_of("/readings", "truck_id={truck_id(wrong.truck)}", "read_at", wrong.at))
    :delete_measure(wrong) =>
      admin().delete(path_of("/treads", "tire_id={tire_id(wrong.tire)}", "measured_at", wrong.at))
    :resize(tire, is_wide) =>
      admin().patch("/tires/{tire_id(tire)}", json.object().put("size", size_of(is_wide)).finish())
    :set_limits(wear_limit, tolerance, steer_limit) => {
      steer: Text? = match steer_limit {
        :left_out => none
        :null => "null"
        :given(tenths) => millimeters(tenths)
      }

      admin().put("/workshop", limits_json(millimeters(wear_limit), millimeters(tolerance), steer))
    }
    :scrap(tire, is_scrapped) => admin()
      .patch("/tires/{tire_id(tire)}", json.object().put("is_scrapped", is_scrapped).finish())
  }
}

// ## Drawing
// Entries that are generated from their types alone seldom add up to a tire with miles and wear.
// These are mostly plausible, so that a history builds up, and now and then are anything at all.

fn one_of<T: Copy>(edit rng: Rng, items: [T]) -> T { rng.choice(items) else panic("none is empty") }

fn draw_times(edit rng: Rng) -> Times {
  (one, other) = (one_of(edit rng, model.ticks), one_of(edit rng, model.ticks))
  match rng.below(10) {
    0 => Times { from: one, until: other }
    1..=3 => Times { from: one, until: none }
    else => Times { from: min(one, other), until: max(one, other) }
  }
}

fn draw_correction(edit rng: Rng, times: Times) -> Times {
  other = draw_times(edit rng)
  one_of(edit rng, [
    other,
    Times { ..times, from: other.from },
    Times { ..times, until: other.until },
  ])
}

fn draw_place(edit rng: Rng) -> Place {
  Place {
    carrier: one_of(edit rng, [
      Carrier.truck(:red),
      :truck(:blue),
      :trailer(:box),
      :trailer(:flat),
    ]),
    position: one_of(edit rng, [Position.left, :left, :left, :right, :spare]),
  }
}

// A tire often goes where another that's being moved is, as in a rotation.
fn draw_moves(edit rng: Rng, records: Model) -> Entry {
  moved = List.filled_by(rng.between(1, 3), _ => one_of(edit rng, Tire.all))
  moves = moved.map(tire => Move {
    tire,
    to: if rng.chance(0.4) {
      records.place_now(one_of(edit rng, moved))
    } else {
      draw_place(edit rng)
    },
  })

  :moves(rng.between(7, 12), moves)
}

fn draw_steer_limit(edit rng: Rng) -> model.SteerLimit {
  match rng.below(5) {
    0 => :left_out
    1 => :null
    else => :given(5 * rng.below(28))
  }
}

// Returns none if it chose to change a kind of record that the model has none of.
pub fn draw(edit rng: Rng, records: Model) -> Entry? {
  (tire, truck) = (one_of(edit rng, Tire.all), one_of(edit rng, Truck.all))
  (at, times) = (one_of(edit rng, model.ticks), draw_times(edit rng))
  match rng.below(31) {
    0..=3 => :fit(Fit { tire, place: draw_place(edit rng), times })
    4..=6 =>
      :pull(Pull { truck, trailer: one_of(edit rng, Trailer.all), hitch: rng.between(1, 2), times })
    7..=10 => {
      // With the last of these, a truck often stands still between two readings.
      miles = [rng.below(65_536), 5000 * at - rng.below(4000), 5000 * at, 20_000 * ((at + 2) / 4)]
      :reading(Read { truck, at, miles: u16(one_of(edit rng, miles)) })
    }
    11..=13 => draw_moves(edit rng, records)
    14 | 15 => {
      wrong = try rng.choice(records.fits)
      :correct_fit(wrong, draw_correction(edit rng, wrong.times))
    }
    16 | 17 => {
      wrong = try rng.choice(records.pulls)
      :correct_pull(wrong, draw_correction(edit rng, wrong.times))
    }
    18 => :delete_fit(try rng.choice(records.fits))
    19 => :delete_pull(try rng.choice(records.pulls))
    20 => :delete_reading(try rng.choice(records.reads))
    21..=26 => {
      // With the last of these, depths often tie, or differ by just a gauge's error or a tolerance.
      depths = [rng.below(160), 150 - 7 * at + rng.below(8), 130 - 5 * at + 5 * rng.below(5)]
      :measure(Measure { tire, at, depth: depths[one_of(edit rng, [0, 1, 1, 2, 2, 2, 2, 2])] })
    }
    27 => :delete_measure(try rng.choice(records.measures))
    28 => :resize(tire, rng.chance(0.4))
    29 => :set_limits(5 * rng.below(18), 5 * rng.below(10), draw_steer_limit(edit rng))
    else => :scrap(tire, rng.chance(0.3))
  }
}

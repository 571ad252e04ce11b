import random { Rng }
import time
import ./access { TireId, VehicleId }
import ./calendar { ago, day }
import ./model_work
import ./outlook { Place }
import ./predictions
import ./replies { ShownLimits, ShownOutlook }
import ./tires { Tire }
import ./wear { Millimeters, ProjectedTread }

const today = day(ago(0))

// Depths are within a few tenths of each other, and of the least that can be fitted or that isn't
// due. Dates are within a few days.
fn draw_tire(edit rng: Rng, id: Int, place: Place?, limits: Limits) -> Outlook {
  size = if rng.chance(0.85) { "B" } else if rng.chance(0.5) { "A" } else { "C" }
  tire = Tire { id: TireId(id), serial: "{id}", size, is_scrapped: false }
  unmeasured = Outlook { tire, place, has_future_move: false }
  if rng.chance(0.05) { return unmeasured }

  least = if place is not none and rng.chance(0.4) { 3 } else { 18 }
  depth = limits.wear_limit_mm + Millimeters.units(least + rng.below(14))
  is_worn_out = rng.chance(if place is none { 0.05 } else { 0.2 })
  has_date = not is_worn_out and place?.is_spare == some(false) and rng.chance(0.5)

  // A tire that's above the steer limit may be under a mile from it, if it wears fast enough.
  is_at_steer_limit = limits.steer_limit_mm is some(limit) and (depth <= limit or rng.chance(0.1))
  Outlook {
    ..unmeasured,
    is_too_worn_to_steer: is_worn_out or is_at_steer_limit,
    tread: ProjectedTread {
      measured: 20,
      estimated: depth,
      miles_left: if is_worn_out { 0 } else { 9 },
    },
    due: if has_date { today + 1h * rng.between(-48, 72) } else { none },
  }
}

fn draw_fleet(edit rng: Rng, limits: Limits) -> List<Outlook> {
  var places: List<Place?> = List.filled_by(rng.below(25), _ => none)
  for vehicle in 1..=2 {
    front = if vehicle == 1 { "1L 1R" } else { "1LO 1LI 1RI 1RO" }
    axles = "{front} 2LO 2LI 2RI 2RO 11LO 11LI 11RI 11RO S2 S11"
    for position in axles.words() {
      if rng.chance(0.2) { continue }
      is_spare = position.starts_with("S")
      places.push(Place { vehicle_id: VehicleId(vehicle), kind: :truck, position, is_spare })
    }
  }

  rng.shuffle(edit places)
  var fleet = List.filled_by(places.size, i => draw_tire(edit rng, i + 1, places[i], limits))
  rng.shuffle(edit fleet)
  fleet
}

fn as_read(tires: [Outlook]) -> List<ShownOutlook> {
  json.decode<List<ShownOutlook>>(json.encode(tires.map(tire => predictions.shown(tire))))
}

test "jobs and purchases are the model's, however many choices tie" (seed: u64) {
  var rng = random.new(seed)
  (wear_limit_mm, tread_tolerance_mm) =
    (Millimeters.units(rng.below(50)), Millimeters.units(rng.below(5)))
  among_depths = wear_limit_mm + Millimeters.units(rng.below(if rng.chance(0.7) { 12 } else { 32 }))
  steer_limit_mm: wear.Depth? = if rng.chance(0.7) { among_depths } else { none }
  (limits, last_day) =
    (Limits { wear_limit_mm, tread_tolerance_mm, steer_limit_mm }, time.date(today))
  fleet = draw_fleet(edit rng, limits)
  shown_limits = json.decode<ShownLimits>(json.encode(limits))
  too_worn = fleet.filter(tire => tire.is_too_worn_to_steer).map(tire => tire.tire.id.value)
  expected = model_work.work_list(as_read(fleet), shown_limits, ["Red", "Blue"], last_day, too_worn)

  planned = plan(fleet, Criteria { limits, last_day })
  expect planned.size == expected.total
  for i, job in planned {
    wanted = expected.items[i]
    expect (job.reason.name, job.state.name) == (wanted.reason[..], wanted.state[..])
    expect as_read(job.wheel.tires) == wanted.tires
    expect as_read(job.swaps.map(swap => swap.on)) == wanted.fit
    expect job.swaps.flat_map(swap => [swap.off, swap.on]).map(tire => tire.tire.id.value)
      == wanted.moves.map(move => move.tire_id)
  }

  expect json.encode(to_buy(planned)) == json.encode(expected.to_buy)
}

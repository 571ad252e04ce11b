// Dates for two trucks and a trailer, whose readings and couplings may have stopped long ago.
import json
import keys { KeyChecks }
import time
import server/scenarios { move_clock }
import ./access { TireId, VehicleId }
import ./calendar { ago, day }
import ./mileage { Couplings, Fleet, Haul, Stay }
import ./odometer { Odometer, Reading }
import ./outlook { Life, Place }
import ./period { Period }
import ./scenes {
  add_vehicle, added, admin, couple, fit, measure, post_tire, read_odometer, with_server,
}
import ./tires { Tire }
import ./vehicles { Kind }
import ./wear { Measurement }

type Days = Int where 1 <= it <= 150
type Vehicle = red | blue | box | yardstick
type Truck = Vehicle where it is :red | :blue

fn Vehicle.id(self) -> VehicleId { VehicleId(Int(self) + 1) }

fn Vehicle.kind(self) -> Kind {
  if self == :box { :trailer } else { :truck }
}

// A request arrives a fraction of a second after the clock is set. Paces go by whole seconds, so
// any fraction will do here.
fn now_on(today: Int) -> Moment { day(today) + 1ms }

// What happens in some days, and which odometers are read as they begin.
data Spell { days: Days, is_driven: Bool, pulled_by: Truck?, read: Truck? }
type Spells = List<Spell> where it.size <= 8

data Read { truck: Vehicle, day: Int, miles: Int }
data Pull { truck: Vehicle, from: Int, until: Int? }
data Past { reads: List<Read> = [], pulls: List<Pull> = [] }

// The spells end ten days ago. From then on the trailer stays behind one truck, or is parked.
fn past_of(spells: Spells, left_behind: Truck?) -> Past {
  var past = Past {}, today = ago(10) - spells.sum(spell => spell.days), miles = 0
  past.reads.push(Read { truck: :red, day: today - 1, miles })
  for spell in spells {
    if spell.read is some(truck) { past.reads.push(Read { truck, day: today, miles }) }
    if spell.pulled_by is some(truck) {
      past.pulls.push(Pull { truck, from: today, until: today + spell.days })
    }

    if spell.is_driven { miles += spell.days * (300 + spell.days) }
    today += spell.days
  }

  if left_behind is some(truck) { past.pulls.push(Pull { truck, from: today, until: none }) }
  past.reads.push(Read { truck: :yardstick, day: ago(10), miles: 0 })
  past.reads.push(Read { truck: :yardstick, day: ago(5), miles: 2000 })
  past
}

fn Past.fleet(self, today: Int) -> Fleet {
  var fleet = Fleet {}
  for each in @reads {
    edit gauge = fleet.odometers.get_or_insert(each.truck.id(), Odometer())
    expect gauge.add(Reading { at: day(each.day), miles: each.miles })
  }

  for each in @pulls {
    edit own = fleet.couplings.get_or_insert(Vehicle.box.id(), Couplings())
    during = Period { from: day(each.from), until: each.until.map(n => day(n)) else now_on(today) }
    expect own.add(Haul { truck: each.truck.id(), period: during })
  }

  fleet
}

// Each vehicle has one tire, which was fitted ten days ago. The yardstick's gives them all a rate,
// by which they have 200 miles left. Even a mile in 90 days does that within a century.
fn life_on(vehicle: Vehicle, today: Int) -> Life {
  (id, kind) = (vehicle.id(), vehicle.kind())
  var life = Life {
    tire: Tire { id: TireId(id.value), serial: vehicle.name, size: "11R22.5", is_scrapped: false },
    place: Place { vehicle_id: id, kind, position: "1L", is_spare: false },
    stays: [
      Stay {
        vehicle: id,
        kind,
        is_spare: false,
        period: Period { from: day(ago(10)), until: now_on(today) },
      },
    ],
  }

  if vehicle == :yardstick {
    life.measurements.push(Measurement { at: day(ago(10)), depth: 4.1 })
  }

  life.measurements.push(Measurement { at: day(ago(5)), depth: 3.1 })
  life
}

// The date of each tire that has one, by its id.
fn Past.dates(self, today: Int) -> Map<Int, Moment> {
  lives = Vehicle.all.map(vehicle => life_on(vehicle, today))
  limits = wear.Limits { wear_limit_mm: 3, tread_tolerance_mm: 1.5, steer_limit_mm: none }
  outlooks = outlook.predict(lives, @fleet(today), limits, now_on(today))
  Map.of_pairs(outlooks.filter_map(each => (each.tire.id.value, try each.due)))
}

test "time with no reading never puts off or takes away the date of a tire on the road" (
  spells: Spells,
  left_behind: Truck,
  waits: [Days; 5],
) {
  past = past_of(spells, left_behind)
  var today = ago(0)
  for days in waits {
    later = past.dates(today + days)
    for tire, due in past.dates(today) { expect later.get(tire) is some(then) and then <= due }
    today += days
  }
}

fn Past.enter(self) {
  for vehicle in Vehicle.all {
    id = vehicle.id().value
    expect add_vehicle(vehicle.name, vehicle.kind().name) == id
      and added(post_tire(vehicle.name)) == id
    _ = (added(fit(id, id, "1L", from: ago(10))), added(measure(id, ago(5), "3.1")))
  }

  _ = added(measure(Vehicle.yardstick.id().value, ago(10), "4.1"))
  for each in @reads {
    _ = added(read_odometer(each.truck.id().value, each.day, each.miles))
  }

  for each in @pulls {
    (truck, box) = (each.truck.id().value, Vehicle.box.id().value)
    _ = added(couple(truck, box, each.from, each.until))
  }
}

// No tire was fitted when these paces were set, so only the paces can lead the server to load them.
fn compare_with_server(past: Past) {
  with_server(() => {
    past.enter()
    move_clock(day(ago(0)) - Clock.now())
    (forecast, dates) = (admin().get("/forecast"), past.dates(ago(0)))
    for i in 0..Vehicle.all.size {
      expected = dates.get(forecast.int_at("items.{i}.tire_id")).map(due => time.date(due))
      expect forecast.json_at("items.{i}.due_on") == json.encode(expected)
    }
  })
}

test "the server loads enough to give the dates that the whole history does" (
  spells: Spells,
  left_behind: Truck?,
) with scenarios, Keys, KeyChecks = scenes.server_keys() {
  set_time_limit(5m)
  compare_with_server(past_of(spells, left_behind))
}

test "a trailer's last known pace is found behind later couplings that nobody read"
    with scenarios, Keys, KeyChecks = scenes.server_keys() {
  past = past_of(
    [
      Spell { days: 150, is_driven: true, pulled_by: :red, read: :red },
      Spell { days: 40, is_driven: true, pulled_by: none, read: :red },
      Spell { days: 20, is_driven: true, pulled_by: :red, read: :red },
      Spell { days: 120, is_driven: true, pulled_by: :blue, read: :red },
      Spell { days: 100, is_driven: true, pulled_by: :red, read: :blue },
    ],
    :blue,
  )

  expect past.dates(ago(0)).has(Vehicle.red.id().value)
    and past.dates(ago(0)).has(Vehicle.box.id().value)
  compare_with_server(past)
}

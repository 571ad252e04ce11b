// Tests of the server as a whole.
import json
import server/access_test { Customer }
import server/scenarios { anonymous, kill, start, wait }
import ./scenes {
  add_account, add_vehicle, added, admin, couple, fit, measure, post_tire, read_odometer,
  with_server,
}

with scenarios, Keys, KeyChecks = scenes.server_keys()

test "only managers hand out tokens, and a new token ends the last one" {
  with_server(() => {
    ann = add_account("ann", "mechanic")
    expect anonymous().post("/accounts/2/token", "").status() == 401
    expect ann.post("/accounts/2/token", "").status() == 403
    expect ann.get("/accounts").status() == 403
    expect admin().get("/accounts").text_at("items.1.name") == "ann"
    expect admin().post("/accounts/2/token", "").status() == 201
    expect ann.post("/accounts/2/token", "").status() == 401
  })
}

fn set_up_workshop(name: Str) -> Customer {
  (mechanic, dispatcher) =
    (add_account("{name} m", "mechanic"), add_account("{name} d", "dispatcher"))
  (truck, trailer) =
    (add_vehicle("{name} truck", "truck"), add_vehicle("{name} trailer", "trailer"))
  tire = added(post_tire(name))
  _ = (fit(tire, trailer, "1L", from: 1), couple(truck, trailer, from: 1), measure(tire, 1, "9"))
  _ = (read_odometer(truck, 1, 0), read_odometer(truck, 9, 900))
  _ = (admin().get("/readings?truck_id={truck}"), admin().get("/treads?tire_id={tire}"))
  _ = admin().get("/vehicles/{truck}/intervals")
  moves = [tire, added(post_tire("{name} 2"))].map(id => json.object().put("tire_id", id).finish())
  _ = mechanic.post("/moves", "\{\"moves\":[{moves.join(",")}]}")
  _ = admin().put("/workshop", `{"wear_limit_mm":3,"tread_tolerance_mm":1}`)
  Customer {
    people: [admin(), mechanic, dispatcher],
    refused: [
      (mechanic, "POST PUT PATCH DELETE /* except /tires/* /fittings/* /moves /treads/*"),
      (dispatcher, "POST PUT PATCH DELETE /* except /couplings/* /readings/*"),
    ],
  }
}

// This finds each route by itself, including those that are added later.
test "mechanics and dispatchers write only their own kinds of record" {
  set_time_limit(5m)
  access_test.run(with_server, set_up_workshop, [:shared("/*"), :untested("/accounts/*")])
}

test "a dispatcher's entries count toward a mechanic's report" {
  with_server(() => {
    (mechanic, dispatcher) = (add_account("mo", "mechanic"), add_account("di", "dispatcher"))
    _ = (add_vehicle("Red", "truck"), add_vehicle("Box", "trailer"), post_tire("A"))
    _ = added(mechanic.post("/fittings", `{"tire_id":1,"vehicle_id":2,"position":"1L"}`))
    _ = added(mechanic.post("/treads", `{"tire_id":1,"depth_mm":12}`))
    _ = added(dispatcher.post("/couplings", `{"truck_id":1,"trailer_id":2}`))
    _ = added(dispatcher.post("/readings", `{"truck_id":1,"miles":100}`))
    wait(2h)
    _ = added(dispatcher.post("/readings", `{"truck_id":1,"miles":190}`))
    kill()
    start([])
    expect mechanic.get("/tires/1/mileage").int_at("miles") == 90
    expect dispatcher.get("/forecast").int_at("total") == 1
    expect anonymous().get("/forecast").status() == 401
  })
}

// ## The server against a plain model
// The model goes through the days one at a time, and asks where everything was on each.

type Day = Int where 1 <= it <= 8
type Truck = red | blue
type Trailer = box | flat
type Carrier = truck(Truck) | trailer(Trailer)
type Tire = a | b

data Fit { tire: Tire, carrier: Carrier, is_spare: Bool, from: Day, until: Day? }
data Pull { truck: Truck, trailer: Trailer, from: Day, until: Day? }
data Read { truck: Truck, day: Day, miles: u16 }

type Fits = List<Fit> where it.size <= 6
type Pulls = List<Pull> where it.size <= 5
type Reads = List<Read> where it.size <= 6

type Model { fits: List<Fit> = [], pulls: List<Pull> = [], reads: List<Read> = [] }

fn days(from: Day, until: Day?) -> Set<Int> {
  var set = Set<Int>()
  for day in from..(until else 10) { set.add(day) }
  set
}

fn Model.status_of_fit(self, new: Fit) -> Int {
  if days(new.from, new.until).is_empty() { return 400 }
  clashes = @fits.any(
    other => days(other.from, other.until).has_any(days(new.from, new.until))
      and (other.tire == new.tire
        or (other.carrier == new.carrier and other.is_spare == new.is_spare))
  )

  if clashes { 409 } else { 201 }
}

fn Model.status_of_pull(self, new: Pull) -> Int {
  if days(new.from, new.until).is_empty() { return 400 }
  clashes = @pulls.any(
    other => days(other.from, other.until).has_any(days(new.from, new.until))
      and (other.truck == new.truck or other.trailer == new.trailer)
  )

  if clashes { 409 } else { 201 }
}

fn Model.status_of_read(self, new: Read) -> Int {
  clashes = @reads.any(
    other => other.truck == new.truck
      and (other.day == new.day or (other.day - new.day) * (Int(other.miles) - new.miles) < 0)
  )

  if clashes { 409 } else { 201 }
}

// Returns none outside the truck's readings.
fn Model.odometer(self, truck: Truck, day: Int) -> Int? {
  own = @reads.filter(reading => reading.truck == truck)
  before = try own.filter(reading => reading.day <= day).max_by(reading => reading.day)
  after = try own.filter(reading => reading.day >= day).min_by(reading => reading.day)
  gap = after.day - before.day
  if gap == 0 { return Int(before.miles) }
  weighted = Int(before.miles) * (after.day - day) + Int(after.miles) * (day - before.day)
  (2 * weighted + gap) / (2 * gap)
}

fn Model.driven(self, truck: Truck, day: Int) -> Int? {
  (try @odometer(truck, day + 1)) - (try @odometer(truck, day))
}

fn Model.truck_moving(self, tire: Tire, day: Int) -> Truck? {
  place = try @fits.first_where(each => each.tire == tire and days(each.from, each.until).has(day))
  if place.is_spare { return none }
  match place.carrier {
    :truck(truck) => truck
    :trailer(trailer) => @pulls.first_where(
      each => each.trailer == trailer and days(each.from, each.until).has(day)
    )?.truck
  }
}

fn Model.miles(self, tire: Tire) -> Int {
  var miles = 0
  for day in 1..10 {
    miles += @driven(@truck_moving(tire, day) else continue, day) else 0
  }

  miles
}

test "entries in any order give the model's refusals and miles" (
  fits: Fits,
  pulls: Pulls,
  reads: Reads,
) {
  set_time_limit(5m)
  with_server(() => {
    trucks = Truck.all.map(truck => add_vehicle(truck.name, "truck"))
    trailers = Trailer.all.map(trailer => add_vehicle(trailer.name, "trailer"))
    tire_ids = Tire.all.map(tire => added(post_tire(tire.name)))
    var model = Model {}

    // These give most runs some miles to share out, and leave room for readings before and after.
    usual: List<Read> = [
      Read { truck: :red, day: 1, miles: 0 },
      Read { truck: :red, day: 8, miles: 65_535 },
      Read { truck: :blue, day: 3, miles: 10 },
      Read { truck: :blue, day: 6, miles: 1010 },
    ]

    for new in reads + usual {
      status = read_odometer(trucks[Int(new.truck)], new.day, new.miles).status()
      expect status == model.status_of_read(new)
      if status == 201 { model.reads.push(new) }
    }

    for new in pulls {
      status =
        couple(trucks[Int(new.truck)], trailers[Int(new.trailer)], new.from, new.until).status()
      expect status == model.status_of_pull(new)
      if status == 201 { model.pulls.push(new) }
    }

    for new in fits {
      vehicle = match new.carrier {
        :truck(each) => trucks[Int(each)]
        :trailer(each) => trailers[Int(each)]
      }

      position = if new.is_spare { "S1" } else { "1L" }
      status = fit(tire_ids[Int(new.tire)], vehicle, position, new.from, new.until).status()
      expect status == model.status_of_fit(new)
      if status == 201 { model.fits.push(new) }
    }

    for tire in Tire.all {
      expect admin().get("/tires/{tire_ids[Int(tire)]}/mileage").int_at("miles")
        == model.miles(tire)
    }

    for truck in Truck.all {
      report = admin().get("/vehicles/{trucks[Int(truck)]}/intervals")
      shares =
        List.filled_by(report.int_at("intervals.size"), i => report.int_at("intervals.{i}.miles"))
      shown = model.reads.filter(each => each.truck == truck).map(each => Int(each.miles)).sorted()
      expect shares.sum() == shown[shown.size - 1] - shown[0]
    }
  })
}

// What the tests of the routes share. They run the real server beside an empty database, on a
// simulated network and clock. Days are numbered as in calendar.tests.
import json
import keys { FakeKeys }
import server/db { Schema }
import server/scenarios { Reply, TestClient, as_user }
import server/test_db
import ./calendar { day }
import ./database
import ./main
import ./replies { ShownMove, ShownTarget }

const admin_token: Str = "the admin's token for tests"

// The test database accepts any client, so its password is empty.
pub fn server_keys() -> FakeKeys {
  FakeKeys.with_keys([("DATABASE_URL", "".bytes), ("ADMIN_TOKEN", admin_token.bytes)])
}

pub fn with_server(scene: fn()) { test_db.run(main.main, database.Migrations.steps, scene) }

fn with_token(name: Str, token: Str) -> TestClient {
  as_user(name).with_header("authorization", "Bearer {token}")
}

pub fn admin() -> TestClient { with_token("admin", admin_token) }

pub fn add_account(name: Str, role: Str) -> TestClient {
  id = added(admin().post("/accounts", json.object().put("name", name).put("role", role).finish()))
  with_token(name, admin().post("/accounts/{id}/token", "").text_at("token"))
}

// Returns the id of what a request has created.
pub fn added(reply: Reply) -> Int {
  expect reply.status() == 201
  reply.int_at("id")
}

pub fn is_conflict(reply: Reply, code: Str) -> Bool {
  reply.status() == 409 and reply.text_at("code") == code
}

pub const usual_size: Str = "11R22.5"
pub const wide_size: Str = "385/65R22.5"

pub fn post_tire(serial: Str, size: Str = usual_size) -> Reply {
  admin().post("/tires", json.object().put("serial", serial).put("size", size).finish())
}

pub fn scrap(tire: Int) {
  expect admin().patch("/tires/{tire}", `{"is_scrapped":true}`).status() == 200
}

// The axles are separated by spaces. The usual ones give it 1L, 1R, 2LO, 2LI, 2RI and 2RO.
pub fn add_vehicle(name: Str, kind: Str, axles: Str = "single dual", spares: Int = 1) -> Int {
  body = json.object().put("name", name).put("kind", kind).put("axles", axles.words().list())
  added(admin().post("/vehicles", body.put("spares", spares).finish()))
}

pub fn fit(tire: Int, vehicle: Int, position: Str, from: Int, until: Int? = none) -> Reply {
  var body = json.object().put("tire_id", tire).put("vehicle_id", vehicle).put("position", position)
  if until is some(number) { body = body.put("removed_at", day(number)) }
  admin().post("/fittings", body.put("fitted_at", day(from)).finish())
}

// Each pair is a tire and its new position on the vehicle, or none for the storeroom.
pub fn post_moves(vehicle_id: Int, at: Moment, pairs: [(Int, Text?)]) -> Reply {
  moves = pairs.map(((tire_id, place)) => ShownMove {
    tire_id,
    to: place.map(position => ShownTarget { vehicle_id, position }),
  })

  admin().post("/moves", json.object().put("at", at).put("moves", moves).finish())
}

pub fn couple(truck: Int, trailer: Int, from: Int, until: Int? = none, hitch: Int = 1) -> Reply {
  var body = json.object().put("truck_id", truck).put("trailer_id", trailer).put("hitch", hitch)
  if until is some(number) { body = body.put("uncoupled_at", day(number)) }
  admin().post("/couplings", body.put("coupled_at", day(from)).finish())
}

pub fn read_odometer(truck: Int, on_day: Int, miles: Int) -> Reply {
  body = json.object().put("truck_id", truck).put("read_at", day(on_day)).put("miles", miles)
  admin().post("/readings", body.finish())
}

pub fn measure(tire: Int, on_day: Int, depth_mm: Str) -> Reply {
  admin().post(
    "/treads",
    "\{\"tire_id\":{tire},\"measured_at\":\"{day(on_day)}\",\"depth_mm\":{depth_mm}}",
  )
}

// A depth as the API writes it.
pub fn millimeters(tenths: Int) -> Text { "{tenths / 10}.{tenths % 10}" }

// Each setting is given as JSON, so it may be "null" or invalid. A steer limit of none is left out.
pub fn limits_json(wear_limit: Str, tolerance: Str, steer_limit: Str? = none) -> Text {
  steer = steer_limit.map(limit => ",\"steer_limit_mm\":{limit}") else ""
  "\{\"wear_limit_mm\":{wear_limit},\"tread_tolerance_mm\":{tolerance}{steer}}"
}

// The defaults are those that a workshop begins with.
pub fn set_limits(wear_limit: Str = "3.0", tolerance: Str = "1.5", steer_limit: Str? = none) {
  expect admin().put("/workshop", limits_json(wear_limit, tolerance, steer_limit)).status() == 200
}

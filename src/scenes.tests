// What the tests of the routes share. They run the real server beside an empty database, on a
// simulated network and clock. Days are numbered as in calendar.tests.
import json
import keys { FakeKeys }
import server/db { Schema }
import server/scenarios { Reply, TestClient, as_user }
import server/test_db
import ./calendar { day }
import ./database
import ./main

const admin_token: Str = "the admin's token for tests"

// The test database accepts any client, so its password is empty.
pub fn server_keys() -> FakeKeys {
  FakeKeys.with_keys([("DATABASE_URL", "".bytes), ("ADMIN_TOKEN", admin_token.bytes)])
}

pub fn with_server(scene: fn()) { test_db.run(main.main, database.Migrations.steps, scene) }

fn with_token(name: Str, token: Str) -> TestClient {
  as_user(name).with_header("authorization", "Bearer {token}")
}

pub fn admin() -> TestClient { with_token("admin", admin_token) }

pub fn add_account(name: Str, role: Str) -> TestClient {
  id = added(admin().post("/accounts", json.object().put("name", name).put("role", role).finish()))
  with_token(name, admin().post("/accounts/{id}/token", "").text_at("token"))
}

// Returns the id of what a request has created.
pub fn added(reply: Reply) -> Int {
  expect reply.status() == 201
  reply.int_at("id")
}

pub fn is_conflict(reply: Reply, code: Str) -> Bool {
  reply.status() == 409 and reply.text_at("code") == code
}

pub fn post_tire(serial: Str, size: Str = "11R22.5") -> Reply {
  admin().post("/tires", json.object().put("serial", serial).put("size", size).finish())
}

// It has the positions 1L, 1R, 2LO, 2LI, 2RI, 2RO and S1.
pub fn add_vehicle(name: Str, kind: Str) -> Int {
  body = json.object().put("name", name).put("kind", kind).put("axles", ["single", "dual"])
  added(admin().post("/vehicles", body.put("spares", 1).finish()))
}

pub fn fit(tire: Int, vehicle: Int, position: Str, from: Int, until: Int? = none) -> Reply {
  var body = json.object().put("tire_id", tire).put("vehicle_id", vehicle).put("position", position)
  if until is some(number) { body = body.put("removed_at", day(number)) }
  admin().post("/fittings", body.put("fitted_at", day(from)).finish())
}

pub fn couple(truck: Int, trailer: Int, from: Int, until: Int? = none, hitch: Int = 1) -> Reply {
  var body = json.object().put("truck_id", truck).put("trailer_id", trailer).put("hitch", hitch)
  if until is some(number) { body = body.put("uncoupled_at", day(number)) }
  admin().post("/couplings", body.put("coupled_at", day(from)).finish())
}

pub fn read_odometer(truck: Int, on_day: Int, miles: Int) -> Reply {
  body = json.object().put("truck_id", truck).put("read_at", day(on_day)).put("miles", miles)
  admin().post("/readings", body.finish())
}

pub fn measure(tire: Int, on_day: Int, depth_mm: Str) -> Reply {
  admin().post(
    "/treads",
    "\{\"tire_id\":{tire},\"measured_at\":\"{day(on_day)}\",\"depth_mm\":{depth_mm}}",
  )
}

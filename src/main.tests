// Tests of the server as a whole.
import json
import server/access_test { Customer }
import server/scenarios { anonymous, kill, start, wait }
import ./scenes {
  add_account, add_vehicle, added, admin, couple, fit, measure, post_tire, read_odometer,
  set_limits, with_server,
}

with scenarios, Keys, KeyChecks = scenes.server_keys()

test "only managers hand out tokens, and a new token ends the last one" {
  with_server(() => {
    ann = add_account("ann", "mechanic")
    expect anonymous().post("/accounts/2/token", "").status() == 401
    expect ann.post("/accounts/2/token", "").status() == 403
    expect ann.get("/accounts").status() == 403
    expect admin().get("/accounts").text_at("items.1.name") == "ann"
    expect admin().post("/accounts/2/token", "").status() == 201
    expect ann.post("/accounts/2/token", "").status() == 401
  })
}

test "nobody but a manager can add a manager" {
  with_server(() => {
    body = `{"name":"boss","role":"manager"}`
    expect anonymous().post("/accounts", body).status() == 401
    for (role, status) in [("dispatcher", 403), ("mechanic", 403), ("manager", 201)] {
      caller = add_account(role, role)
      expect caller.post("/accounts", body).status() == status
      expect caller.post("/accounts/1/token", "").status() == status
    }
  })
}

fn set_up_workshop(name: Str) -> Customer {
  (mechanic, dispatcher) =
    (add_account("{name} m", "mechanic"), add_account("{name} d", "dispatcher"))
  (truck, trailer) =
    (add_vehicle("{name} truck", "truck"), add_vehicle("{name} trailer", "trailer"))
  tire = added(post_tire(name))
  _ = (fit(tire, trailer, "1L", from: 1), couple(truck, trailer, from: 1), measure(tire, 1, "9"))
  _ = (read_odometer(truck, 1, 0), read_odometer(truck, 9, 900))
  _ = (admin().get("/readings?truck_id={truck}"), admin().get("/treads?tire_id={tire}"))
  _ = admin().get("/vehicles/{truck}/intervals")
  moves = [tire, added(post_tire("{name} 2"))].map(id => json.object().put("tire_id", id).finish())
  _ = mechanic.post("/moves", "\{\"moves\":[{moves.join(",")}]}")
  set_limits(tolerance: "1")
  Customer {
    people: [admin(), mechanic, dispatcher],
    refused: [
      (mechanic, "POST PUT PATCH DELETE /* except /tires/* /fittings/* /moves /treads/*"),
      (dispatcher, "POST PUT PATCH DELETE /* except /couplings/* /readings/*"),
    ],
  }
}

// This finds each route by itself, including those that are added later.
test "mechanics and dispatchers write only their own kinds of record" {
  set_time_limit(5m)
  access_test.run(with_server, set_up_workshop, [:shared("/*"), :untested("/accounts/*")])
}

test "a dispatcher's entries count toward a mechanic's report" {
  with_server(() => {
    (mechanic, dispatcher) = (add_account("mo", "mechanic"), add_account("di", "dispatcher"))
    _ = (add_vehicle("Red", "truck"), add_vehicle("Box", "trailer"), post_tire("A"))
    _ = added(mechanic.post("/fittings", `{"tire_id":1,"vehicle_id":2,"position":"1L"}`))
    _ = added(mechanic.post("/treads", `{"tire_id":1,"depth_mm":12}`))
    _ = added(dispatcher.post("/couplings", `{"truck_id":1,"trailer_id":2}`))
    _ = added(dispatcher.post("/readings", `{"truck_id":1,"miles":100}`))
    wait(2h)
    _ = added(dispatcher.post("/readings", `{"truck_id":1,"miles":190}`))
    kill()
    start([])
    expect mechanic.get("/tires/1/mileage").int_at("miles") == 90
    expect dispatcher.get("/forecast").int_at("total") == 1
    expect anonymous().get("/forecast").status() == 401
  })
}

test "entries from a clock that runs fast count once their time has come" {
  with_server(() => {
    _ = (add_vehicle("Red", "truck"), add_vehicle("Box", "trailer"), post_tire("A"))
    (soon, later) = (json.encode(Clock.now() + 1m), json.encode(Clock.now() + 4m))
    for (path, fields, at) in [
      ("/fittings", `{"tire_id":1,"vehicle_id":2,"position":"1L","fitted_at":`, soon),
      ("/couplings", `{"truck_id":1,"trailer_id":2,"coupled_at":`, soon),
      ("/treads", `{"tire_id":1,"depth_mm":3,"measured_at":`, soon),
      ("/readings", `{"truck_id":1,"miles":100,"read_at":`, soon),
      ("/readings", `{"truck_id":1,"miles":103,"read_at":`, later),
    ] {
      _ = added(admin().post(path, "{fields}{at}}"))
    }

    expect admin().get("/tires/1/mileage").int_at("miles") == 0
    expect admin().get("/forecast").text_at("items.0.status") == "worn_out"
    wait(5m)
    expect admin().get("/tires/1/mileage").int_at("miles") == 3
  })
}

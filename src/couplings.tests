import json
import keys { KeyChecks }
import tasks
import server/scenarios { Reply }
import ./calendar { day }
import ./scenes { add_vehicle, added, admin, couple, is_conflict, with_server }

with scenarios, Keys, KeyChecks = scenes.server_keys()

fn uncouple(coupling: Int, on_day: Int) -> Reply {
  admin().patch("/couplings/{coupling}", json.object().put("uncoupled_at", day(on_day)).finish())
}

test "a trailer is behind one truck at a time" {
  with_server(() => {
    (red, blue) = (add_vehicle("Red", "truck"), add_vehicle("Blue", "truck"))
    trailer = add_vehicle("Box", "trailer")
    first = added(couple(red, trailer, from: 10))
    expect is_conflict(couple(blue, trailer, from: 20), "trailer_in_use")
    expect uncouple(first, 10).status() == 400 and uncouple(first, 20).status() == 200
    second = added(couple(blue, trailer, from: 20))
    expect is_conflict(uncouple(first, 21), "trailer_in_use")
    for id in [red, trailer] {
      expect is_conflict(admin().delete("/vehicles/{id}"), "vehicle_in_use")
    }

    expect admin().get("/couplings?truck_id={blue}").int_at("items.size") == 1
    expect admin().delete("/couplings/{second}").status() == 204
    expect admin().get("/couplings?trailer_id={trailer}").int_at("items.0.id") == first
  })
}

test "a truck pulls a second trailer only on a second hitch, and never another truck" {
  with_server(() => {
    truck = add_vehicle("Red", "truck")
    (box, flat) = (add_vehicle("Box", "trailer"), add_vehicle("Flat", "trailer"))
    _ = added(couple(truck, box, from: 10))
    expect is_conflict(couple(truck, flat, from: 20), "hitch_taken")
    expect couple(truck, flat, from: 20, hitch: 2).status() == 201
    expect couple(truck, truck, from: 1, until: 2).status() == 404
    expect couple(box, flat, from: 1, until: 2).status() == 404
  })
}

test "when several dispatchers give out one trailer at once, one of them succeeds" {
  with_server(() => {
    trucks = ["Red", "Blue", "Green"].map(name => add_vehicle(name, "truck"))
    trailer = add_vehicle("Box", "trailer")
    statuses = tasks.map_index(3, i => couple(trucks[i], trailer, from: 10 + i).status())
    expect statuses.sorted() == [201, 409, 409]
  })
}

test "when several dispatchers fill one hitch at once, one of them succeeds" {
  with_server(() => {
    trailers = ["Box", "Flat", "Tank"].map(name => add_vehicle(name, "trailer"))
    truck = add_vehicle("Red", "truck")
    statuses = tasks.map_index(3, i => couple(truck, trailers[i], from: 10 + i).status())
    expect statuses.sorted() == [201, 409, 409]
  })
}

test "a coupling can't be dated in the future, even by a correction" {
  with_server(() => {
    (truck, box) = (add_vehicle("Red", "truck"), add_vehicle("Box", "trailer"))
    expect couple(truck, box, from: 61).text_at("field") == "coupled_at"
    expect couple(truck, box, from: 10, until: 61).text_at("field") == "uncoupled_at"
    coupling = added(couple(truck, box, from: 10))
    for field in ["coupled_at", "uncoupled_at"] {
      body = json.object().put(field, day(61)).finish()
      expect admin().patch("/couplings/{coupling}", body).text_at("field") == field
    }
  })
}

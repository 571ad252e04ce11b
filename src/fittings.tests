import json
import keys { KeyChecks }
import tasks
import server/scenarios { Reply }
import ./calendar { day }
import ./scenes { add_vehicle, added, admin, fit, is_conflict, post_moves, post_tire, with_server }

with scenarios, Keys, KeyChecks = scenes.server_keys()

fn end_fitting(fitting: Int, on_day: Int) -> Reply {
  admin().patch("/fittings/{fitting}", json.object().put("removed_at", day(on_day)).finish())
}

test "a tire is never in two positions, even through a late entry or a correction" {
  with_server(() => {
    (tire, truck) = (added(post_tire("A")), add_vehicle("T1", "truck"))
    first = added(fit(tire, truck, "1L", from: 10))
    expect is_conflict(fit(tire, truck, "S1", from: 20), "tire_in_use")
    expect end_fitting(first, 20).status() == 200
    expect fit(tire, truck, "s1", from: 20).text_at("position") == "S1"

    expect is_conflict(fit(tire, truck, "1R", from: 5, until: 11), "tire_in_use")
    expect fit(tire, truck, "1R", from: 5, until: 10).status() == 201
    expect is_conflict(end_fitting(first, 21), "tire_in_use")
    expect is_conflict(admin().patch("/fittings/{first}", `{"removed_at":null}`), "tire_in_use")
    expect admin().get("/fittings?tire_id={tire}").int_at("items.size") == 3
  })
}

test "a position holds one tire" {
  with_server(() => {
    (a, b, truck) = (added(post_tire("A")), added(post_tire("B")), add_vehicle("T1", "truck"))
    mistake = added(fit(a, truck, "1L", from: 10))
    expect is_conflict(fit(b, truck, "1L", from: 20), "position_taken")
    expect admin().delete("/fittings/{mistake}").status() == 204
    expect fit(b, truck, "1L", from: 20).status() == 201

    shown = admin().get("/vehicles/{truck}")
    expect shown.int_at("positions.0.tire_id") == b
      and shown.json_at("positions.1.tire_id") == "null"
    expect is_conflict(admin().delete("/vehicles/{truck}"), "vehicle_in_use")
  })
}

test "when several mechanics fit one tire at once, one of them succeeds" {
  with_server(() => {
    (tire, truck) = (added(post_tire("A")), add_vehicle("T1", "truck"))
    positions = ["1L", "1R", "S1"]
    statuses = tasks.map_index(3, i => fit(tire, truck, positions[i], from: 10 + i).status())
    expect statuses.sorted() == [201, 409, 409]
  })
}

test "a fitting needs a real tire, a real position and times that have come" {
  with_server(() => {
    (tire, truck) = (added(post_tire("A")), add_vehicle("T1", "truck"))
    expect fit(99, truck, "1L", from: 10).status() == 404
    expect fit(tire, 99, "1L", from: 10).status() == 404
    expect fit(tire, truck, "1LO", from: 10).status() == 404
    for from in [61, -30_000] {
      expect fit(tire, truck, "1L", from).text_at("field") == "fitted_at"
    }

    for until in [9, 10, 61] {
      expect fit(tire, truck, "1L", from: 10, until).text_at("field") == "removed_at"
    }
  })
}

test "a scrapped tire isn't on a vehicle" {
  with_server(() => {
    (tire, truck) = (added(post_tire("A")), add_vehicle("T1", "truck"))
    fitting = added(fit(tire, truck, "1L", from: 10))
    expect admin().patch("/tires/{tire}", `{"is_scrapped":true}`).status() == 409
    _ = end_fitting(fitting, 20)
    expect admin().patch("/tires/{tire}", `{"is_scrapped":true}`).status() == 200
    expect fit(tire, truck, "1L", from: 30).status() == 409
  })
}

test "tires trade places in one move, or not at all" {
  with_server(() => {
    (a, b, truck) = (added(post_tire("A")), added(post_tire("B")), add_vehicle("T1", "truck"))
    expect post_moves(truck, day(10), [(a, "1L"), (b, "1R")]).int_at("ended.size") == 0
    expect is_conflict(post_moves(truck, day(20), [(a, "1R")]), "position_taken")
    expect admin().get("/vehicles/{truck}").int_at("positions.0.tire_id") == a

    swap = post_moves(truck, day(20), [(a, "1R"), (b, "1L")])
    expect swap.text_at("ended.0.removed_at") == "{day(20)}" and swap.int_at("begun.size") == 2
    expect admin().get("/vehicles/{truck}").int_at("positions.0.tire_id") == b

    expect post_moves(truck, day(30), [(a, "S1"), (a, none)]).status() == 400
    expect post_moves(truck, day(30), [(a, none)]).int_at("ended.size") == 1
    expect is_conflict(post_moves(truck, day(25), [(a, none)]), "out_of_order")
    expect is_conflict(post_moves(truck, day(20), [(b, none)]), "out_of_order")
  })
}

test "a move that's sent again after a lost reply is made once" {
  set_time_limit(120s)
  with_server(() => {
    (tire, truck) = (added(post_tire("A")), add_vehicle("T1", "truck"))
    move = Move {
      tire_id: TireId(tire),
      to: Destination { vehicle_id: VehicleId(truck), position: "1L" },
    }

    body = json.object().put("moves", [move]).finish()
    retrying = admin().with_header("idempotency-key", "k")
    _ = simulate(only: [:lost_reply], () => retrying.post("/moves", body))
    expect retrying.post("/moves", body).status() == 200
    expect admin().get("/fittings").int_at("items.size") == 1
  })
}

test "ending a fitting leaves its start exactly as it was" {
  with_server(() => {
    _ = (post_tire("A"), add_vehicle("T1", "truck"))
    exact = "2027-01-02T03:04:05.678901Z"
    body = json.object().put("tire_id", 1).put("vehicle_id", 1).put("position", "1L")
    id = added(admin().post("/fittings", body.put("fitted_at", exact).finish()))
    expect end_fitting(id, 20).text_at("fitted_at") == exact
  })
}

test "when several mechanics fill one position at once, one of them succeeds" {
  with_server(() => {
    (ids, truck) =
      (["A", "B", "C"].map(serial => added(post_tire(serial))), add_vehicle("T1", "truck"))
    statuses = tasks.map_index(3, i => fit(ids[i], truck, "1L", from: 10 + i).status())
    expect statuses.sorted() == [201, 409, 409]
  })
}

test "when several mechanics move one tire at once, it ends up in one place" {
  with_server(() => {
    (tire, truck) = (added(post_tire("A")), add_vehicle("T1", "truck"))
    _ = added(fit(tire, truck, "1L", from: 10))
    positions: List<Text> = ["1R", "2LO", "S1"]
    statuses = tasks.map_index(3, i => post_moves(truck, day(20), [(tire, positions[i])]).status())
    expect statuses.sorted() == [200, 409, 409]

    listed = admin().get("/fittings")
    expect listed.int_at("items.size") == 2 and listed.text_at("items.1.removed_at") == "{day(20)}"
    expect positions.find(listed.text_at("items.0.position")) == statuses.find(200)
  })
}

test "a tire that's fitted and scrapped at once is one or the other" {
  with_server(() => {
    (tire, truck) = (added(post_tire("A")), add_vehicle("T1", "truck"))
    fitter = each(0, 1)
    replies = tasks.map_index(2, i => if i == fitter {
      fit(tire, truck, "1L", from: 10)
    } else {
      admin().patch("/tires/{tire}", `{"is_scrapped":true}`)
    })

    expect (replies[fitter].status(), replies[1 - fitter].status()) is (201, 409) | (409, 200)
  })
}

test "a correction or a move can't be dated in the future" {
  with_server(() => {
    (tire, truck) = (added(post_tire("A")), add_vehicle("T1", "truck"))
    fitting = added(fit(tire, truck, "1L", from: 10))
    for field in ["fitted_at", "removed_at"] {
      body = json.object().put(field, day(61)).finish()
      expect admin().patch("/fittings/{fitting}", body).text_at("field") == field
    }

    expect post_moves(truck, day(61), [(tire, none)]).text_at("field") == "at"
  })
}

// Unless a test says otherwise, the wear limit is 3.0, the tolerance 1.5 and the steer limit 5.0.
import json
import keys { KeyChecks }
import time
import server/scenarios
import ./calendar { ago }
import ./fixtures { add_tire, fitted, fitted_with, stock_up, stored, tire_with, truck_with }
import ./replies { ShownForecast, ShownItem, ShownWork }
import ./reports { do_job, jobs, report, shown }
import ./scenes {
  add_vehicle, added, admin, fit, measure, post_moves, read_odometer, set_limits, with_server,
}

with scenarios, Keys, KeyChecks = scenes.server_keys()

fn with_truck(scene: fn(Int)) {
  with_server(() => {
    set_limits(steer_limit: "5.0")
    scene(add_vehicle("Red", "truck"))
  })
}

fn statuses(tires: [Int]) -> List<Text> { tires.map(tire => shown(tire).status) }

test "only a truck's first axle goes by the steer limit" {
  with_truck(truck => {
    others = [fitted(truck, "1R", "5.1"), fitted(truck, "2LO", "4.0"), fitted(truck, "S1", "4.0")]
    box = add_vehicle("Box", "trailer", "single", spares: 0)
    (towed, steer) = (fitted(box, "1L", "4.0"), fitted(truck, "1L", "5.0"))

    first = report<ShownForecast>("/forecast").items[0].own.value
    expect first.tire_id == steer and first.status == "worn_out"
    expect first.miles_left == some(0) and first.due_on is none
    expect statuses(others) == ["on_the_road", "on_the_road", "at_rest"]
    expect shown(towed).status == "on_the_road"
    expect jobs() == ["Red 1L worn_out short", "Red 1R due short"]
    expect admin().get("/work").json_at("to_buy") == `[{"size":"11R22.5","count":2}]`
  })
}

fn days_left(tire: Int) -> Int? {
  shown(tire).due_on.map(day => day.day_number() - time.date(Clock.now()).day_number())
}

test "a steer tire has fewer miles and days left, at the same estimated depth" {
  with_truck(truck => {
    (rear, steer) = (add_tire(), add_tire())
    _ = (fit(steer, truck, "1L", from: ago(101)), fit(rear, truck, "2LO", from: ago(101)))
    for (days_ago, miles, depth) in [(101, 0, 12), (1, 40_000, 8)] {
      at = Clock.now() - 24h * days_ago
      reading = json.object().put("truck_id", truck).put("miles", miles).put("read_at", at)
      _ = added(admin().post("/readings", reading.finish()))
      for tire in [steer, rear] {
        tread = json.object().put("tire_id", tire).put("depth_mm", depth).put("measured_at", at)
        _ = added(admin().post("/treads", tread.finish()))
      }
    }

    expect shown(steer).estimated_mm == some(8.0) and shown(rear).estimated_mm == some(8.0)
    expect shown(steer).miles_left == some(30_000) and days_left(steer) == some(74)
    expect shown(rear).miles_left == some(50_000) and days_left(rear) == some(124)
    expect jobs("days=90") == ["Red 1L due short"]

    set_limits(steer_limit: "null")
    expect shown(steer).miles_left == some(50_000) and shown(rear).miles_left == some(50_000)
    expect jobs("days=90").is_empty()
  })
}

test "a tire that's pulled from the front can finish its life on a trailer" {
  with_truck(truck => {
    (pulled, _) = (fitted(truck, "1L", "4.5"), stored("14.0"))
    expect jobs() == ["Red 1L worn_out ready 1L=14.0"]
    do_job(0)
    expect jobs().is_empty() and shown(pulled).status == "at_rest"

    box = add_vehicle("Box", "trailer")
    expect post_moves(box, Clock.now(), [(pulled, "1L")]).status() == 200
    expect shown(pulled).status == "on_the_road"
  })
}

test "a dual first axle has four steer tires, and the tenth axle has none" {
  with_truck(_ => {
    rig = add_vehicle("Rig", "truck", "dual ".repeat(10), spares: 0)
    tires = ["1LO", "1LI", "1RI", "1RO", "10LO"].map(position => fitted(rig, position, "4.0"))
    expect statuses(tires) == ["worn_out", "worn_out", "worn_out", "worn_out", "on_the_road"]
  })
}

test "a long truck's positions go in order of number, and its eleventh axle doesn't steer" {
  with_truck(_ => {
    rig = add_vehicle("Rig", "truck", "single ".repeat(11), spares: 10)
    layout = admin().get("/vehicles/{rig}")
    names =
      List.filled_by(layout.int_at("positions.size"), i => layout.text_at("positions.{i}.name"))
    expect names.join(" ")
      == "1L 1R 2L 2R 3L 3R 4L 4R 5L 5R 6L 6R 7L 7R 8L 8R 9L 9R 10L 10R 11L 11R "
        + "S1 S2 S3 S4 S5 S6 S7 S8 S9 S10"

    (front, back) = (tire_with([(1, "4.0")]), tire_with([(1, "4.0")]))
    _ = (added(fit(front, rig, "1R", from: ago(2))), added(fit(back, rig, "11R", from: ago(2))))
    expect statuses([front, back]) == ["worn_out", "on_the_road"]
  })
}

test "a steer limit below the wear limit is accepted, and has no effect" {
  with_truck(truck => {
    set_limits(steer_limit: "2.0")
    expect statuses([fitted(truck, "1L", "3.0"), fitted(truck, "1R", "3.1")])
      == ["worn_out", "on_the_road"]
  })
}

fn partners_of(tire: Int) -> List<Int> {
  report<ShownItem>("/tires/{tire}/partners").partners.map(each => each.tire_id)
}

test "a worn-out steer tire is nobody's partner, though one as deep elsewhere is" {
  with_truck(truck => {
    (worn, rear) = (fitted(truck, "1L", "4.5"), fitted(truck, "2LO", "4.5"))
    (steer, sound) = (fitted(truck, "1R", "5.5"), fitted(truck, "2RO", "5.5"))
    expect partners_of(sound) == [steer, rear] and partners_of(rear) == [steer, sound]
    expect partners_of(steer) == [sound] and partners_of(worn) == [steer, sound]
  })
}

test "a steer tire's partners can all steer, and another tire's needn't" {
  with_truck(truck => {
    (steer, rear) = (fitted(truck, "1L", "5.5"), fitted(truck, "2LO", "5.5"))
    (below, at, above, deep) = (stored("4.5"), stored("5.0"), stored("5.1"), stored("6.5"))
    expect partners_of(steer) == [above, deep, rear]
    expect shown(steer).status == "on_the_road"  // The forecast has the same three.
    expect partners_of(rear) == [above, at, below, deep, steer]
  })
}

test "a move that a fast clock dated changes a tire's limit as soon as its place" {
  with_truck(truck => {
    (off, on) = (fitted(truck, "1L", "4.5"), stored("4.5"))
    expect post_moves(truck, Clock.now() + 2m, [(off, none), (on, "1L")]).status() == 200
    expect shown(off).place is none and statuses([off, on]) == ["at_rest", "worn_out"]
  })
}

test "a tire within half a millimeter of its own limit is due, after those that have dates" {
  with_truck(truck => {
    _ = (fitted(truck, "1L", "5.5"), fitted(truck, "1R", "5.6"), fitted(truck, "S1", "3.1"))
    _ = (fitted(truck, "2LI", "3.6"), fitted(truck, "2RO", "3.6"), stored("5.0"))
    replaced = fitted(truck, "2LO", "3.5")
    expect jobs() == ["Red 1L due short", "Red 2LO+2LI due ready 2LO=5.0"]
    expect report<ShownWork>("/work").items[1].moves[0].tire_id == replaced
    expect admin().get("/work").json_at("to_buy") == `[{"size":"11R22.5","count":1}]`

    blue = truck_with("Blue", [(101, 0), (1, 40_000)])
    _ = fitted_with(blue, "2RO", [(101, "8.0"), (1, "4.0")])
    expect jobs() == ["Blue 2RO due ready 2RO=5.0", "Red 1L due short", "Red 2LO+2LI due short"]
    expect admin().get("/work").json_at("to_buy") == `[{"size":"11R22.5","count":3}]`
  })
}

// ## Choosing tires for a steer wheel

test "a tire that would be worn out at the front is left for another wheel" {
  with_truck(truck => {
    _ = (fitted(truck, "1L", "4.5"), fitted(truck, "1R", "4.5"), fitted(truck, "2LO", "3.0"))
    (deep_enough, _) = (stored("7.0"), stored("5.0"))
    expect jobs()
      == ["Red 1L worn_out ready 1L=7.0", "Red 1R worn_out short", "Red 2LO worn_out ready 2LO=5.0"]
    expect admin().get("/work").int_at("to_buy.0.count") == 1
    do_job(0)
    expect shown(deep_enough).status == "on_the_road"
  })
}

test "a steer wheel's tire has 2 mm above the steer limit, and one with less is left for another" {
  with_truck(truck => {
    _ = (fitted(truck, "1L", "4.5"), fitted(truck, "2LO", "2.0"), stored("6.9"))
    expect jobs() == ["Red 1L worn_out short", "Red 2LO worn_out ready 2LO=6.9"]
    expect admin().get("/work").json_at("to_buy") == `[{"size":"11R22.5","count":1}]`

    _ = stored("7.0")
    expect jobs() == ["Red 1L worn_out ready 1L=7.0", "Red 2LO worn_out ready 2LO=6.9"]
    expect admin().get("/work").json_at("to_buy") == "[]"
  })
}

test "a dual steer wheel's match, or its new pair, is 2 mm above the steer limit" {
  (depths, job) = each(
    ("6.9 7.0", "ready 1LO=7.0"),
    ("6.9 6.9 9.0 9.0", "ready 1LO=9.0 1LI=9.0"),
    ("6.9 6.9 8.0", "short"),
  )

  with_truck(_ => {
    rig = add_vehicle("Rig", "truck", "dual", spares: 0)
    _ = (fitted(rig, "1LO", "4.5"), fitted(rig, "1LI", "6.0"))
    stock_up(depths)
    expect jobs() == ["Rig 1LO+1LI worn_out {job}"]
  })
}

// It lost 3 mm in 10,000 miles, so it's 333 and a third from 5.0, and has done 333 since.
fn stored_a_moment_from_the_limit() -> Int {
  (tire, donor) = (add_tire(), add_vehicle("Donor", "truck"))
  for (on_day, miles) in [(1, 0), (11, 10_000), (12, 10_333)] {
    _ = added(read_odometer(donor, on_day, miles))
  }

  _ = (
    fit(tire, donor, "2LO", from: 1, until: 12),
    measure(tire, 1, "8.1"),
    measure(tire, 11, "5.1"),
  )
  tire
}

test "a tire that's under a mile from the steer limit is no steer tire's partner" {
  with_truck(truck => {
    (steer, rear) = (fitted(truck, "1L", "5.5"), fitted(truck, "2LO", "5.5"))
    nearly = stored_a_moment_from_the_limit()
    expect partners_of(steer) == [rear] and partners_of(rear) == [nearly, steer]
  })
}

test "a tire that's under a mile from the steer limit isn't fitted there, though it shows above it" {
  with_truck(_ => {
    rig = add_vehicle("Rig", "truck", "dual", spares: 0)
    _ = (fitted(rig, "1LO", "4.5"), fitted(rig, "1LI", "4.5"))
    (outer, nearly) = (stored("7.0"), stored_a_moment_from_the_limit())
    expect shown(nearly).estimated_mm == some(5.1) and jobs() == ["Rig 1LO+1LI worn_out short"]

    inner = stored("7.0")
    expect report<ShownWork>("/work").items[0].fit.map(tire => tire.tire_id) == [outer, inner]

    _ = added(fit(nearly, rig, "1RO", from: ago(1)))
    expect shown(nearly).estimated_mm == some(5.1) and shown(nearly).status == "worn_out"
  })
}

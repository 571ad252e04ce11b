// The answers that README.md warns of under "Limits", and that its advice puts them right. Unless a
// test says otherwise, the wear limit is 3.0, the tolerance is 1.5 and there's no steer limit.
import json
import keys { KeyChecks }
import server/scenarios
import ./calendar { ago, date, day }
import ./fixtures { fitted_with, tire_with, truck_with }
import ./reports { jobs, outlook_of, shown, to_buy }
import ./scenes {
  add_vehicle, added, admin, fit, measure, post_moves, read_odometer, scrap, set_limits,
  with_server,
}

with scenarios, Keys, KeyChecks = scenes.server_keys()

// ## Work lists

test "looking a year ahead can swap a sound tire for a shallower one" {
  with_server(() => {
    truck = truck_with("Red", [(101, 0), (1, 40_000)])
    _ = fitted_with(truck, "2LO", [(101, "6.0"), (1, "2.0")])
    _ = fitted_with(truck, "2LI", [(101, "14.0"), (1, "10.0")])
    for depth in ["9.0", "6.0", "5.0"] { _ = tire_with([(1, depth)]) }
    expect jobs("days=30") == ["Red 2LO+2LI worn_out ready 2LO=9.0"]
    expect jobs("days=365") == ["Red 2LO+2LI worn_out ready 2LO=6.0 2LI=5.0"]
    expect to_buy("days=30").is_empty() and to_buy("days=365").is_empty()
  })
}

test "a trailer that was entered first takes the only tire that could steer" {
  with_server(() => {
    set_limits(steer_limit: "6.0")
    (box, truck) = (add_vehicle("Box", "trailer"), add_vehicle("Red", "truck"))
    (towed, steer) = (tire_with([(1, "3.0")]), tire_with([(1, "1.0")]))
    _ = (added(fit(towed, box, "1L", from: ago(2))), added(fit(steer, truck, "1L", from: ago(2))))
    (deep, _) = (tire_with([(1, "18.0")]), tire_with([(1, "5.5")]))
    expect jobs() == ["Box 1L worn_out ready 1L=18.0", "Red 1L worn_out short"]
    expect to_buy() == ["1 of 11R22.5"]

    expect post_moves(truck, Clock.now(), [(steer, none), (deep, "1L")]).status() == 200
    expect jobs() == ["Box 1L worn_out ready 1L=5.5"] and to_buy().is_empty()
  })
}

// ## Rates of wear

test "a mistyped depth sets the rate until it's deleted, though the tire was measured again" {
  with_server(() => {
    truck = truck_with("Red", [(101, 0), (3, 40_000), (1, 40_000)])
    tire = fitted_with(truck, "1L", [(101, "16.0"), (2, "4.0")])
    slip = added(measure(tire, ago(3), "14.0"))
    expect outlook_of(tire).starts_with("on_the_road 4.0 20000 ")

    expect admin().delete("/treads/{slip}").status() == 204
    expect outlook_of(tire).starts_with("on_the_road 4.0 3333 ")
  })
}

test "a damaged tire wears out the others of its size, until they're measured" {
  with_server(() => {
    truck = truck_with("Red", [(101, 0), (1, 40_000)])
    damaged = tire_with([(101, "16.0"), (91, "2.0")])
    _ = added(fit(damaged, truck, "1L", from: ago(101), until: ago(91)))
    scrap(damaged)
    other = fitted_with(truck, "1R", [(101, "16.0")])
    expect outlook_of(other) == "worn_out 0.0 0 same_size null"

    _ = added(measure(other, ago(1), "12.0"))
    expect outlook_of(other).starts_with("on_the_road 12.0 90000 this_tire ")
  })
}

test "a fitting that's entered from too late a date wears out its size, until it's corrected" {
  with_server(() => {
    truck = truck_with("Red", [(400, 0), (1, 159_600)])
    tire = tire_with([(400, "20.0"), (20, "8.0")])
    fitting = added(fit(tire, truck, "1L", from: ago(30)))
    across = fitted_with(truck, "1R", [(20, "14.0")])
    expect outlook_of(tire) == "worn_out 0.0 0 this_tire null"
    expect outlook_of(across) == "worn_out 0.0 0 same_size null"

    correction = json.object().put("fitted_at", day(ago(400))).finish()
    expect admin().patch("/fittings/{fitting}", correction).status() == 200
    expect outlook_of(tire).starts_with("on_the_road 7.4 ")
    expect outlook_of(across).starts_with("on_the_road 13.4 ")
  })
}

// ## Trucks that go unread

test "an overdue tire from an unread truck looks sound in the storeroom, until the truck is read" {
  with_server(() => {
    truck = truck_with("Red", [(300, 0), (200, 40_000)])
    tire = fitted_with(truck, "1L", [(300, "14.0"), (200, "10.0")])
    expect outlook_of(tire) == "on_the_road 10.0 70000 this_tire {date(ago(25))}"

    expect post_moves(truck, day(ago(1)), [(tire, none)]).status() == 200
    expect outlook_of(tire) == "at_rest 10.0 70000 this_tire null"
    expect admin().get("/tires/{tire}/mileage").int_at("uncounted_seconds") == 17_193_600

    _ = added(read_odometer(truck, ago(1), 119_600))
    expect shown(tire).status == "worn_out"
  })
}

test "a truck's intervals after its last reading show no uncounted time, unless they have an end" {
  with_server(() => {
    truck = truck_with("Red", [(100, 0), (30, 28_000)])
    (until, intervals, uncounted) = each(("", 0, 0), ("&until={day(ago(10))}", 1, 864_000))
    report = admin().get("/vehicles/{truck}/intervals?from={day(ago(20))}{until}")
    expect report.int_at("miles") == 0 and report.json_at("is_estimate") == "false"
    expect report.int_at("intervals.size") == intervals
    expect report.int_at("uncounted_seconds") == uncounted
  })
}

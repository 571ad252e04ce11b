// The wear limit is 3.0 and the tolerance is 1.5.
import keys { KeyChecks }
import time
import server/scenarios { anonymous, wait }
import ./fixtures { fitted, fitted_with, stock_up, stored, truck_with }
import ./reports { do_job, jobs, moves_of, to_buy }
import ./scenes {
  add_account, add_vehicle, admin, millimeters, post_moves, scrap, set_limits, wide_size,
  with_server,
}

with scenarios, Keys, KeyChecks = scenes.server_keys()

test "anyone who's signed in may ask for the work list, with a good query" {
  with_server(() => {
    dispatcher = add_account("di", "dispatcher")
    expect dispatcher.get("/work").body == `{"total":0,"items":[],"to_buy":[]}`
    for query in ["days=0", "days=365", "limit=500", "offset=9"] {
      expect dispatcher.get("/work?{query}").status() == 200
    }

    for query in [
      "days=-1", "days=366", "days=x", "limit=0", "limit=501", "offset=-1", "vehicle_id=x",
    ] {
      expect dispatcher.get("/work?{query}").status() == 400
    }

    expect dispatcher.get("/work?vehicle_id=1").status() == 404
    expect dispatcher.get("/work?vehicle_id={add_vehicle("Red", "truck")}").int_at("total") == 0
    expect anonymous().get("/work").status() == 401
  })
}

test "jobs go by reason, vehicle, axle and side, with spares last" {
  with_server(() => {
    rig = add_vehicle("Rig", "trailer", "dual ".repeat(10), spares: 10)
    red = add_vehicle("Red", "truck")
    for position in ["1R", "1L", "S1"] { _ = fitted(red, position, "1") }
    for position in ["S10", "S2", "10LI", "2RI", "2RO", "2LO"] { _ = fitted(rig, position, "2") }
    _ = (fitted(rig, "1LI", "9"), fitted(rig, "1LO", "7.4"))

    // These need no work.
    _ = (fitted(rig, "3LI", "9"), fitted(rig, "3LO", "7.5"), fitted(rig, "S1", "3.1"))
    _ = (fitted(rig, "4LI", "9"), fitted(rig, "4LO", ""), stored("1"))

    expect jobs() == [
      "Rig 2LO worn_out short",
      "Rig 2RO+2RI worn_out short",
      "Rig 10LI worn_out short",
      "Red 1L worn_out short",
      "Red 1R worn_out short",
      "Rig 1LO+1LI mismatched short",
      "Rig S2 worn_out short",
      "Rig S10 worn_out short",
      "Red S1 worn_out short",
    ]
    expect jobs("vehicle_id={red}&offset=1&limit=1") == ["Red 1R worn_out short"]
  })
}

// The truck does 1,000 miles a day, and was last read at the start of today.
fn busy_truck(name: Str) -> Int { truck_with(name, [(100, 0), (0, 100_000)]) }

// It loses a tenth of a millimeter every eight hours.
fn wearing(truck: Int, position: Str, tenths_left: Int) {
  (before, now) = (millimeters(60 + tenths_left), millimeters(30 + tenths_left))
  _ = fitted_with(truck, position, [(10, before), (0, now)])
}

test "due jobs go by their earliest date and not its hour, and others ignore dates" {
  with_server(() => {
    (red, blue) = (busy_truck("Red"), busy_truck("Blue"))
    for (truck, position, tenths_left) in [
      (red, "1L", 94),
      (red, "1R", 92),
      (red, "2LO", 61),
      (red, "2LI", 17),
      (red, "2RO", 0),
      (red, "2RI", 61),
      (blue, "1L", 16),
      (blue, "1R", 14),
      (blue, "2RO", 0),
      (blue, "2RI", 2),
    ] {
      wearing(truck, position, tenths_left)
    }

    // Red's 1L is due in 31 days, which is one more than the default.
    expect jobs() == [
      "Red 2RO+2RI worn_out short",
      "Blue 2RO+2RI worn_out short",
      "Blue 1R due short",
      "Red 2LO+2LI due short",
      "Blue 1L due short",
      "Red 1R due short",
    ]
    expect jobs("days=31&offset=6") == ["Red 1L due short"]
    expect jobs("days=4&offset=2") == ["Blue 1R due short", "Red 2LO+2LI mismatched short"]
  })
}

// ## Choosing tires

test "single tires get the deepest usable ones, until those run out" {
  with_server(() => {
    truck = add_vehicle("Red", "truck")
    _ = (fitted(truck, "1L", "3.0"), fitted(truck, "1R", "2.0"), fitted(truck, "S1", "2.5"))
    stock_up("12.0 5.0 4.9")
    _ = (stored(""), stored("15.0", wide_size))
    scrap(stored("15.0"))

    expect jobs()
      == ["Red 1L worn_out ready 1L=12.0", "Red 1R worn_out ready 1R=5.0", "Red S1 worn_out short"]
    expect to_buy() == ["1 of 11R22.5"]
    expect jobs("offset=1&limit=1") == ["Red 1R worn_out ready 1R=5.0"]
    expect to_buy("offset=1&limit=1") == ["1 of 11R22.5"]
    expect admin().get("/work?offset=1&limit=1").int_at("total") == 3
  })
}

test "a sound tire stays beside its match, and a mechanic can post the moves as they are" {
  with_server(() => {
    truck = add_vehicle("Red", "truck")
    (worn, sound) = (fitted(truck, "2LO", "2.8"), fitted(truck, "2LI", "7.0"))
    stock_up("15.0 15.0 8.5 6.5 7.5")
    expect jobs() == ["Red 2LO+2LI worn_out ready 2LO=7.5"]

    expect admin().get("/work").json_at("items.0.fit.0")
      == admin().get("/tires/{sound}/partners").json_at("partners.1")
    expect add_account("mo", "mechanic").post("/moves", moves_of(0)).status() == 200
    expect admin().get("/tires/{worn}/partners").json_at("place") == "null"
    expect jobs().is_empty()
  })
}

test "when the sound tire has no match, the wheel gets the deepest pair" {
  (depths, job, count) =
    each(("18.0 14.0 13.0 12.5 8.6", "ready 2LO=14.0 2LI=13.0", 0), ("18.0 8.6", "short", 2))

  with_server(() => {
    truck = add_vehicle("Red", "truck")
    _ = (fitted(truck, "2LO", "2.8"), fitted(truck, "2LI", "7.0"))
    stock_up(depths)
    expect jobs() == ["Red 2LO+2LI worn_out {job}"]
    expect to_buy().join("") == if count == 0 { "" } else { "{count} of 11R22.5" }
  })
}

test "a mismatched wheel keeps one of its tires, and nothing is bought for it" {
  (depths, job) = each(("9.0", "ready 2LI=9.0"), ("7.0", "ready 2LO=7.0"), ("15.0 15.0", "short"))

  with_server(() => {
    truck = add_vehicle("Red", "truck")
    _ = (fitted(truck, "2LO", "10.0"), fitted(truck, "2LI", "8.4"))
    _ = (fitted(truck, "2RO", "10.0"), fitted(truck, "2RI", "8.5"))
    stock_up(depths)
    expect jobs() == ["Red 2LO+2LI mismatched {job}"] and to_buy().is_empty()
  })
}

test "a wheel with two sizes or an unmeasured tire is inspected, and takes no tires" {
  with_server(() => {
    truck = add_vehicle("Red", "truck")
    _ = (
      fitted(truck, "1L", ""),
      fitted(truck, "2LO", "9.0"),
      fitted(truck, "2LI", "9.0", wide_size),
    )
    _ = (fitted(truck, "2RO", "2.0"), fitted(truck, "2RI", ""), fitted(truck, "S1", "2.0"))
    stock_up("9.0")
    expect jobs() == [
      "Red 2RO+2RI worn_out inspect",
      "Red 2LO+2LI mismatched inspect",
      "Red S1 worn_out ready S1=9.0",
    ]
    expect to_buy().is_empty()
  })
}

test "a worn tire chooses before one that's due, whichever vehicle is asked about" {
  with_server(() => {
    (a, b) = (truck_with("A", [(101, 0), (1, 40_000)]), add_vehicle("B", "truck"))
    _ = (fitted_with(a, "1L", [(101, "9.0"), (1, "4.0")]), fitted(b, "2RI", "3.0"))
    stock_up("12.0")
    expect jobs() == ["B 2RI worn_out ready 2RI=12.0", "A 1L due short"]
    expect to_buy() == ["1 of 11R22.5"]
    expect admin().get("/work?vehicle_id={a}").int_at("total") == 1
    expect jobs("vehicle_id={a}") == ["A 1L due short"]
    expect to_buy("vehicle_id={b}") == ["1 of 11R22.5"]

    due_on = time.Date.parse(admin().get("/work").text_at("items.1.tires.0.due_on"))
      else panic("it's a date")
    days = due_on.day_number() - time.date(Clock.now()).day_number()
    expect 18 <= days <= 19
    expect jobs("days={days}") == ["B 2RI worn_out ready 2RI=12.0", "A 1L due short"]
    expect jobs("days={days - 1}") == ["B 2RI worn_out ready 2RI=12.0"]
      and to_buy("days={days - 1}").is_empty()
  })
}

test "a due tire is only replaced by one that's a millimeter deeper" {
  with_server(() => {
    truck = truck_with("Red", [(101, 0), (1, 40_000)])
    _ = fitted_with(truck, "1L", [(101, "14.0"), (1, "10.0")])
    stock_up("5.0 10.9")
    expect jobs("days=365") == ["Red 1L due short"]
    expect to_buy("days=365") == ["1 of 11R22.5"]

    stock_up("11.0")
    expect jobs("days=365") == ["Red 1L due ready 1L=11.0"] and to_buy("days=365").is_empty()

    // The new tire is due within the year too, but the old one isn't sent back in its place.
    do_job(0, "days=365")
    expect jobs("days=365") == ["Red 1L due short"]
  })
}

// ## Tires that are nearly worn out

test "a tire that's nearly worn out has a job, though its truck's reading is late" {
  with_server(() => {
    truck = truck_with("Red", [(100, 0), (15, 34_000)])
    tire = fitted_with(truck, "1L", [(100, "12.0"), (1, "3.1")])
    shown = admin().get("/tires/{tire}/partners")
    expect shown.text_at("status") == "on_the_road"
    expect shown.json_at("miles_left") == "null" and shown.json_at("due_on") == "null"
    expect jobs("days=0") == ["Red 1L due short"]
    expect to_buy("days=0") == ["1 of 11R22.5"]
  })
}

test "on a parked trailer, a tire that's nearly worn out doesn't stay beside its match" {
  with_server(() => {
    box = add_vehicle("Box", "trailer")
    set_limits(tolerance: "2.0")
    _ = (fitted(box, "2LO", "2.0"), fitted(box, "2LI", "3.5"))
    _ = (fitted(box, "2RO", "3.5"), fitted(box, "2RI", "3.6"))
    stock_up("12.0 12.0 5.0")
    expect jobs()
      == ["Box 2LO+2LI worn_out ready 2LO=12.0 2LI=12.0", "Box 2RO+2RI due ready 2RO=5.0"]
  })
}

// ## Entries from a clock that runs fast

fn move_in_two_minutes(tire: Int, vehicle: Int, position: Text?) {
  expect post_moves(vehicle, Clock.now() + 2m, [(tire, position)]).status() == 200
}

test "a tire isn't chosen until the time of its removal has come" {
  with_server(() => {
    truck = add_vehicle("Red", "truck")
    _ = (fitted(truck, "1L", "2.0"), fitted(truck, "S1", "2.0"), stored("9.0"))
    move_in_two_minutes(fitted(truck, "1R", "12.0"), truck, none)
    do_job(0)
    expect jobs() == ["Red S1 worn_out short"]
    wait(2m)
    expect jobs() == ["Red S1 worn_out ready S1=12.0"]
  })
}

test "a job isn't ready to take a tire off until the time of its fitting has come" {
  with_server(() => {
    truck = add_vehicle("Red", "truck")
    move_in_two_minutes(stored("2.0"), truck, "1L")
    move_in_two_minutes(stored("2.0", wide_size), truck, "1R")
    move_in_two_minutes(stored("9.0"), truck, "2LI")
    _ = fitted(truck, "2LO", "2.0")
    stock_up("12.0 9.0")

    // The tire at 2LI stays, so it's no obstacle.
    expect jobs()
      == ["Red 1L worn_out inspect", "Red 1R worn_out short", "Red 2LO+2LI worn_out ready 2LO=9.0"]
    expect to_buy() == ["1 of {wide_size}"]
    do_job(2)
    wait(2m)
    expect jobs() == ["Red 1L worn_out ready 1L=12.0", "Red 1R worn_out short"]
    do_job(0)
  })
}

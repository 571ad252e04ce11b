import keys { KeyChecks }
import server/scenarios { move_clock }
import ./calendar { ago, date, day }
import ./fixtures { fitted_with, stored, tire_with, truck_with }
import ./reports { outlook_of, serials }
import ./scenes {
  add_vehicle, added, admin, couple, fit, measure, post_tire, read_odometer, scrap, set_limits,
  wide_size, with_server,
}

with scenarios, Keys, KeyChecks = scenes.server_keys()

test "the forecast follows readings, couplings, depths and the workshop's limit" {
  with_server(() => {
    expect admin().get("/forecast").int_at("total") == 0
    (truck, box) = (add_vehicle("Red", "truck"), add_vehicle("Box", "trailer"))
    _ = (read_odometer(truck, 1, 0), read_odometer(truck, 51, 25_000), couple(truck, box, from: 11))
    [steer, rear, spare, _, scrapped] = ["STEER", "REAR", "SPARE", "NEW", "SCRAP"].map(
      serial => added(post_tire(serial))
    ) else panic("five tires")
    _ = (
      fit(steer, truck, "1L", from: 5),
      fit(rear, box, "2LO", from: 5),
      fit(spare, box, "S1", from: 5),
    )
    _ = (measure(steer, 11, "14"), measure(steer, 31, "13"))
    _ = (measure(rear, 5, "12"), measure(rear, 31, "9"))
    _ = (measure(spare, 5, "4"), measure(scrapped, 5, "1"))
    scrap(scrapped)

    // The trailer's tire lost 3 mm in 10,000 miles, and has gone as far again since.
    forecast = admin().get("/forecast")
    expect serials(forecast, "items") == ["REAR", "STEER", "SPARE", "NEW"]
    expect forecast.json_at("items.0.estimated_mm") == "6.0"
    expect forecast.int_at("items.0.miles_left") == 10_000
    expect forecast.text_at("items.0.due_on") == "2027-03-12"
    expect forecast.text_at("items.0.place.position") == "2LO"
    expect forecast.json_at("items.2.estimated_mm") == "4.0"
    expect forecast.json_at("items.2.due_on") == "null"
    expect serials(admin().get("/forecast?offset=1&limit=2"), "items") == ["STEER", "SPARE"]
    expect serials(admin().get("/forecast?offset=9"), "items").is_empty()

    set_limits(wear_limit: "4", tolerance: "1")
    stricter = admin().get("/forecast")
    expect stricter.text_at("items.0.serial") == "SPARE"
    expect stricter.text_at("items.0.status") == "worn_out"
  })
}

test "a tire that was rotated keeps its earlier miles in the forecast" {
  with_server(() => {
    (tire, truck) = (stored("12"), add_vehicle("Red", "truck"))
    _ = (read_odometer(truck, 1, 0), read_odometer(truck, 41, 40_000))
    _ = (fit(tire, truck, "1L", from: 1, until: 11), fit(tire, truck, "1R", from: 11, until: 31))
    _ = (fit(tire, truck, "2LO", from: 31), measure(tire, 21, "10"))

    // It lost 2 mm in 20,000 miles, and has gone as far again since.
    forecast = admin().get("/forecast")
    expect forecast.json_at("items.0.estimated_mm") == "8.0"
    expect forecast.int_at("items.0.miles_left") == 50_000
  })
}

// ## Rates of wear

test "a spare's first weeks on the road give no rate until the odometer is read" {
  with_server(() => {
    truck = truck_with("Red", [(400, 0), (29, 185_500)])
    spare = tire_with([(400, "12"), (0, "10.5")])
    _ = fit(spare, truck, "S1", from: ago(400), until: ago(30))
    _ = fit(spare, truck, "1L", from: ago(30))
    other = stored("14")
    _ = fit(other, truck, "1R", from: 1)

    // Only one of its 30 days on the road is counted.
    expect admin().get("/tires/{spare}/partners").json_at("miles_left") == "null"
    expect admin().get("/tires/{other}/partners").text_at("status") == "on_the_road"

    _ = read_odometer(truck, ago(0), 200_000)
    expect admin().get("/tires/{spare}/partners").int_at("miles_left") == 75_000
  })
}

test "wear from before a trailer's couplings were recorded isn't put down to later miles" {
  with_server(() => {
    (truck, box) = (add_vehicle("Red", "truck"), add_vehicle("Box", "trailer"))
    tire = added(post_tire("A"))
    _ = (read_odometer(truck, 1, 0), read_odometer(truck, 41, 20_000), couple(truck, box, from: 1))
    _ = (fit(tire, box, "1L", from: ago(660)), measure(tire, ago(660), "18"))
    _ = (measure(tire, 1, "9"), measure(tire, 21, "8"))

    // It lost 1 mm in 10,000 miles, and has gone as far again since.
    forecast = admin().get("/forecast")
    expect forecast.json_at("items.0.estimated_mm") == "7.0"
    expect forecast.int_at("items.0.miles_left") == 40_000
  })
}

test "a trailer is taken to have been parked until its first coupling, even if its tires wore" {
  with_server(() => {
    (truck, box) = (add_vehicle("Red", "truck"), add_vehicle("Box", "trailer"))
    tire = added(post_tire("A"))
    _ = (read_odometer(truck, 1, 0), read_odometer(truck, 21, 10_000), couple(truck, box, from: 1))
    _ = (
      fit(tire, box, "1L", from: ago(660)),
      measure(tire, ago(660), "18"),
      measure(tire, 21, "8"),
    )
    expect admin().get("/forecast").int_at("items.0.miles_left") == 5000
  })
}

test "a second gauge's readings don't wear out the other tires of that size" {
  with_server(() => {
    (truck, other) = (add_vehicle("Red", "truck"), stored("14"))
    _ = (read_odometer(truck, 1, 0), read_odometer(truck, 31, 15_000))
    _ = fit(other, truck, "1L", from: 1)
    measured_on = each(2, 5)  // after 500 miles, or 2,000
    for position in ["2LO", "2LI", "2RI", "2RO"] {
      tire = stored("14")
      _ = (fit(tire, truck, position, from: 1), measure(tire, measured_on, "13.6"))

      shown = admin().get("/tires/{other}/partners")
      expect shown.text_at("status") == "on_the_road" and shown.json_at("miles_left") == "null"
    }
  })
}

// The first tire is entered a millimeter lower after these miles, and the second isn't measured
// again.
fn pair_with_slip(miles: Int) -> (Int, Int) {
  truck = truck_with("Red", [(31, 0), (30, miles), (1, 12_000)])
  (fitted_with(truck, "1L", [(31, "14"), (30, "13")]), fitted_with(truck, "1R", [(31, "14")]))
}

test "a slip after under 2,000 miles gives no rate to its tire or its size" {
  with_server(() => {
    (a, b) = pair_with_slip(each(400, 1999))
    expect outlook_of(a) == "on_the_road 13.0 null null null"
    expect outlook_of(b) == "on_the_road 14.0 null null null"
  })
}

test "a millimeter in 2,000 miles is taken for wear, until the depth is corrected" {
  with_server(() => {
    (a, b) = pair_with_slip(2000)
    expect outlook_of(a).starts_with("on_the_road 8.0 10000 this_tire ")
    expect outlook_of(b).starts_with("on_the_road 8.0 10000 same_size ")

    slip = admin().get("/treads?tire_id={a}").int_at("items.0.id")
    _ = (admin().delete("/treads/{slip}"), added(measure(a, ago(30), "14")))
    expect outlook_of(b) == "on_the_road 14.0 null null null"
  })
}

test "a slip after a short run adds nothing to the rate that another tire gives its size" {
  with_server(() => {
    (a, b) = pair_with_slip(400)
    _ = fitted_with(truck_with("Blue", [(101, 0), (1, 40_000)]), "1L", [(101, "15"), (1, "11")])
    expect outlook_of(a).starts_with("on_the_road 11.9 88400 same_size ")
    expect outlook_of(b).starts_with("on_the_road 12.8 98000 same_size ")
  })
}

// ## Scrapped tires

// It loses 12 mm in 120,000 miles, which end this many days ago.
fn scrap_worn_tire(days: Int) {
  (truck, worn) =
    (truck_with("Red", [(600, 0), (days, 120_000)]), tire_with([(600, "15"), (days, "3")]))
  _ = added(fit(worn, truck, "1L", from: ago(600), until: ago(days)))
  scrap(worn)
}

test "a scrapped tire gives its size a rate, and isn't listed" {
  with_server(() => {
    scrap_worn_tire(364)
    (fresh, wide) = (tire_with([(1, "15")], serial: "B"), stored("15", wide_size, serial: "WIDE"))
    expect outlook_of(fresh) == "at_rest 15.0 120000 same_size null"
    expect outlook_of(wide) == "at_rest 15.0 null null null"
    forecast = admin().get("/forecast")
    expect serials(forecast, "items") == ["B", "WIDE"] and forecast.int_at("total") == 2
  })
}

test "a scrapped tire counts until its latest measurement is over 365 days old" {
  with_server(() => {
    days = each(365, 366)
    scrap_worn_tire(days)
    fresh = tire_with([(1, "15")], serial: "B")

    // The request arrives just after midnight.
    expect outlook_of(fresh) == "at_rest 15.0 null null null"

    // It's now a minute before that midnight.
    move_clock(-1m)
    expect admin().get("/tires/{fresh}/partners").json_at("miles_left")
      == if days == 365 { "120000" } else { "null" }
  })
}

test "a scrapped tire's wear is pooled by the same rules as any other's" {
  with_server(() => {
    (a, b) = pair_with_slip(400)
    _ = admin().post("/moves", "\{\"moves\":[\{\"tire_id\":{a}}]}")
    scrap(a)
    expect outlook_of(b) == "on_the_road 14.0 null null null"
  })
}

// ## Paces and dates

test "a truck's date goes by the 90 days up to its last reading, and no others" {
  with_server(() => {
    // The 90 days begin with 3,000 miles in one day, and have 6,000 more.
    truck = truck_with("Red", [(260, 0), (91, 94_000), (89, 100_000), (0, 106_000)])
    _ = fitted_with(truck, "1L", [(260, "15"), (0, "9")])

    // 106,000 miles take 1,060 days, at 100 a day.
    forecast = admin().get("/forecast")
    expect forecast.int_at("items.0.miles_left") == 106_000
    expect forecast.text_at("items.0.due_on") == "2030-01-24"
  })
}

test "a trailer's pace includes the days that it was parked, unless it's new to the records" {
  with_server(() => {
    (truck, box) = (add_vehicle("Red", "truck"), add_vehicle("Box", "trailer"))
    tire = stored("5")
    _ = (read_odometer(truck, 40, 0), read_odometer(truck, 50, 9000))
    _ = (couple(truck, box, from: 40, until: 50), fit(tire, box, "1L", from: 1))
    _ = measure(tire, 50, "4")

    // It has 9,000 miles left, which is what the trailer has done in the 20 days that it's known.
    expect admin().get("/forecast").text_at("items.0.due_on") == "2027-03-21"

    // Now they're all that it has done in 90.
    _ = added(couple(truck, box, from: ago(360), until: ago(350)))
    expect admin().get("/forecast").text_at("items.0.due_on") == "2027-05-30"
  })
}

test "a trailer that's been parked since its last counted mile goes by its last 90 days" {
  with_server(() => {
    truck = truck_with("Red", [(201, 0), (1, 80_000)])
    (box, tire) = (add_vehicle("Box", "trailer"), tire_with([(145, "14.0"), (45, "10.0")]))
    _ = added(couple(truck, box, from: ago(201), until: ago(45)))
    _ = added(fit(tire, box, "1L", from: ago(201)))

    // At 200 miles a day, it's due a few seconds short of 350 days from now.
    expect outlook_of(tire) == "on_the_road 10.0 70000 this_tire {date(ago(0) + 349)}"
  })
}

test "a date isn't put off in the minutes before a fitting that a fast clock dated" {
  with_server(() => {
    (truck, tire) =
      (truck_with("Red", [(101, 0), (1, 40_000)]), tire_with([(101, "8.0"), (1, "4.0")]))
    _ = added(fit(tire, truck, "1L", from: ago(101), until: ago(1)))
    move_clock(Clock.now().round_down(24h) - 2m - Clock.now())
    _ = added(fit(tire, truck, "1L", from: ago(0)))
    before_midnight = admin().get("/forecast").text_at("items.0.due_on")
    move_clock(4m)
    expect admin().get("/forecast").text_at("items.0.due_on") == before_midnight
  })
}

// ## Dates while a truck goes unread

test "an overdue tire keeps its date while its truck goes unread, until it's seen to be laid up" {
  with_server(() => {
    blue = truck_with("Blue", [(101, 0), (1, 40_000)])
    _ = fitted_with(blue, "1L", [(101, "15"), (1, "14")], serial: "HEALTHY")
    truck = truck_with("Red", [(340, 0), (100, 96_000)])
    overdue = fitted_with(truck, "1L", [(340, "15"), (100, "5")], serial: "OVERDUE")
    expect outlook_of(overdue) == "on_the_road 5.0 19200 this_tire {date(ago(52))}"
    expect serials(admin().get("/forecast"), "items") == ["OVERDUE", "HEALTHY"]

    _ = added(read_odometer(truck, ago(1), 96_000))
    expect outlook_of(overdue) == "on_the_road 5.0 19200 this_tire null"
  })
}

// It's due 25.8 days after the last reading, at the 387 miles a day of the 90 days before that.
test "an overdue tire stays overdue, however long ago its truck's last quiet weekend was" {
  (unread, overdue) = each((30, 5), (86, 61), (88, 63), (91, 66))
  with_server(() => {
    (first, second) = (unread + 103, unread + 3)
    truck = truck_with("Red", [(first, 0), (second, 40_000), (unread, 40_005)])
    tire = fitted_with(truck, "1L", [(first, "8.0"), (second, "4.0")])
    expect outlook_of(tire) == "on_the_road 4.0 9995 this_tire {date(ago(overdue))}"

    work = admin().get("/work")
    expect work.text_at("items.0.reason") == "due" and work.text_at("items.0.state") == "short"
    expect work.json_at("to_buy") == `[{"size":"11R22.5","count":1}]`
  })
}

test "a trailer's date doesn't slip while its truck goes unread" {
  with_server(() => {
    (truck, box) = (add_vehicle("Red", "truck"), add_vehicle("Box", "trailer"))
    tire = added(post_tire("A"))
    for from in ago(175)..ago(0) by 10 { _ = added(couple(truck, box, from, until: from + 1)) }
    _ = (
      fit(tire, box, "1L", from: ago(180)),
      measure(tire, ago(180), "6"),
      measure(tire, ago(80), "5"),
    )
    _ = read_odometer(truck, ago(180), 0)

    // It goes 500 miles in every ten days, and has 6,000 left.
    for days in [60, 30, 0] {
      _ = added(read_odometer(truck, ago(days), (180 - days) * 500))
      expect admin().get("/forecast").text_at("items.0.due_on") == "2027-06-29"
    }
  })
}

test "a trailer behind an unread truck keeps its last known pace, unless it has been parked since" {
  with_server(() => {
    (truck, box) = (truck_with("Red", [(340, 0), (100, 96_000)]), add_vehicle("Box", "trailer"))
    _ = added(couple(truck, box, from: ago(340), until: ago(190)))
    second = added(couple(truck, box, from: ago(145)))
    tire = fitted_with(box, "1L", [(340, "15"), (190, "9")])
    expect outlook_of(tire) == "on_the_road 7.2 42000 this_tire {date(ago(0) + 10)}"

    _ = admin().patch("/couplings/{second}", "\{\"uncoupled_at\":\"{day(ago(95))}\"}")
    expect outlook_of(tire) == "on_the_road 7.2 42000 this_tire null"
  })
}

test "a trailer's tire stays overdue too, when its truck was last read after a rest" {
  with_server(() => {
    truck = truck_with("Red", [(201, 0), (101, 40_000), (80, 40_010)])
    (box, tire) = (add_vehicle("Box", "trailer"), tire_with([(201, "7.8"), (101, "3.8")]))
    _ = (added(couple(truck, box, from: ago(201))), added(fit(tire, box, "1L", from: ago(201))))
    expect outlook_of(tire) == "on_the_road 3.8 7990 this_tire {date(ago(54))}"
  })
}

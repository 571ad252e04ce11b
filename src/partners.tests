import keys { KeyChecks }
import server/scenarios
import ./fixtures { fitted_with, stored, tire_with, truck_with }
import ./reports { outlook_of, serials }
import ./scenes {
  add_vehicle, added, admin, fit, measure, post_tire, read_odometer, scrap, set_limits, wide_size,
  with_server,
}

with scenarios, Keys, KeyChecks = scenes.server_keys()

test "partners match in size and depth, and those in the storeroom come first" {
  with_server(() => {
    (tire, box) = (stored("4.5", serial: "OWN"), add_vehicle("Box", "trailer"))
    _ = fit(stored("4.5", serial: "FITTED"), box, "1L", from: 1)
    _ = fit(stored("4.6", serial: "SPARE"), box, "S1", from: 1)
    _ = (stored("6.0", serial: "EDGE"), stored("4.0", "11 r22.5", serial: "NEAR"))
    _ = (stored("6.1", serial: "DEEP"), stored("3.0", serial: "WORN"))
    _ = stored("4.5", wide_size, serial: "WIDE")
    (scrapped, unmeasured) = (stored("4.5", serial: "SCRAP"), added(post_tire("NEW")))
    scrap(scrapped)

    expect serials(admin().get("/tires/{tire}/partners"), "partners")
      == ["NEAR", "EDGE", "SPARE", "FITTED"]
    expect serials(admin().get("/tires/{tire}/partners?limit=1"), "partners") == ["NEAR"]
    expect serials(admin().get("/tires/{unmeasured}/partners"), "partners").is_empty()
    expect admin().get("/tires/{scrapped}/partners").status() == 409

    forecast = admin().get("/forecast")
    expect forecast.text_at("items.1.serial") == "FITTED"
    expect serials(forecast, "items.1.partners") == ["OWN", "NEAR", "EDGE"]
  })
}

test "partners are chosen by the tolerance that the workshop has set" {
  with_server(() => {
    tire = stored("8", serial: "OWN")
    _ = (stored("8.5", serial: "NEAR"), stored("9", serial: "MID"), stored("11", serial: "FAR"))
    for (tolerance, count) in [("0", 0), ("0.5", 1), ("2.9", 2), ("3", 3)] {
      set_limits(tolerance: tolerance)
      nearest_first: List<Text> = ["NEAR", "MID", "FAR"]
      expect serials(admin().get("/tires/{tire}/partners"), "partners") == nearest_first[..count]
      expect serials(admin().get("/forecast"), "items.0.partners") == nearest_first[..count]
    }
  })
}

test "partners go by the tread that they have today, whatever they last measured" {
  with_server(() => {
    truck = truck_with("Red", [(300, 0), (100, 60_000), (1, 90_000)])
    a = fitted_with(truck, "1L", [(300, "15"), (100, "9")], serial: "A")
    waiting = ["6.0", "7.5", "7.6", "9.0"].map(depth => tire_with([(1, depth)], serial: depth))
    expect outlook_of(a).starts_with("on_the_road 6.0 ")
    expect serials(admin().get("/tires/{a}/partners"), "partners") == ["6.0", "7.5"]
    expect serials(admin().get("/forecast"), "items.0.partners") == ["6.0", "7.5"]
    expect serials(admin().get("/tires/{waiting[0]}/partners"), "partners") == ["7.5", "A"]
  })
}

test "a tire that has worn since it was measured is no longer a partner" {
  with_server(() => {
    (waiting, running) = (stored("10", serial: "STORED"), stored("12", serial: "RUNNING"))
    truck = add_vehicle("Red", "truck")
    _ = (fit(running, truck, "1L", from: 1), measure(running, 20, "10"))
    _ = (read_odometer(truck, 1, 0), read_odometer(truck, 20, 10_000))
    expect serials(admin().get("/tires/{waiting}/partners"), "partners") == ["RUNNING"]
    _ = read_odometer(truck, 40, 20_000)
    expect serials(admin().get("/tires/{waiting}/partners"), "partners").is_empty()
  })
}

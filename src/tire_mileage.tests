import keys { KeyChecks }
import server/scenarios { Reply }
import ./scenes { add_vehicle, added, admin, couple, fit, post_tire, read_odometer, with_server }

with scenarios, Keys, KeyChecks = scenes.server_keys()

fn mileage_of(tire: Int) -> Reply { admin().get("/tires/{tire}/mileage") }

test "a tire is followed from a trailer to a spare's carrier, the storeroom and a truck" {
  with_server(() => {
    (red, blue) = (add_vehicle("Red", "truck"), add_vehicle("Blue", "truck"))
    (box, tire) = (add_vehicle("Box", "trailer"), added(post_tire("A")))
    for (on_day, miles) in [(1, 0), (11, 1000), (41, 7000)] {
      _ = read_odometer(red, on_day, miles)
    }

    for (on_day, miles) in [(1, 500), (51, 1000)] { _ = read_odometer(blue, on_day, miles) }
    _ = (couple(red, box, from: 1, until: 11), couple(blue, box, from: 15))
    _ = (fit(tire, box, "2LO", from: 1, until: 20), fit(tire, box, "S1", from: 20, until: 30))
    _ = fit(tire, red, "1L", from: 36, until: 41)

    report = mileage_of(tire)
    expect [0, 1, 2].map(i => report.int_at("fittings.{i}.miles")) == [1050, 0, 1000]
    expect report.int_at("miles") == 2050 and report.json_at("is_estimate") == "true"
    expect report.int_at("uncounted_seconds") == 0
    expect report.json_at("fittings.0.legs.0.is_estimate") == "false"
    expect report.json_at("fittings.0.legs.1.is_estimate") == "true"
    expect report.int_at("fittings.0.legs.1.truck_id") == blue
    expect report.int_at("fittings.1.legs.size") == 0
  })
}

test "a late reading turns an estimate into a fact" {
  with_server(() => {
    (truck, tire) = (add_vehicle("Red", "truck"), added(post_tire("A")))
    _ = (read_odometer(truck, 10, 0), read_odometer(truck, 30, 1000))
    _ = fit(tire, truck, "1L", from: 20, until: 32)
    expect mileage_of(tire).int_at("miles") == 500
    expect mileage_of(tire).int_at("uncounted_seconds") == 2 * 86_400

    _ = read_odometer(truck, 20, 100)
    expect mileage_of(tire).int_at("miles") == 900
    expect mileage_of(tire).json_at("is_estimate") == "false"
  })
}

test "a tire that was never fitted has gone nowhere" {
  with_server(() => {
    expect mileage_of(added(post_tire("A"))).int_at("miles") == 0
    expect mileage_of(99).status() == 404
  })
}

test "the tires of every trailer behind a truck gain its miles" {
  with_server(() => {
    truck = add_vehicle("Red", "truck")
    _ = (read_odometer(truck, 10, 0), read_odometer(truck, 20, 1000))
    for hitch in [1, 2, 9] {
      (trailer, tire) = (add_vehicle("Box {hitch}", "trailer"), added(post_tire("A{hitch}")))
      _ = (couple(truck, trailer, from: 10, until: 20, hitch), fit(tire, trailer, "1L", from: 1))
      expect mileage_of(tire).int_at("miles") == 1000
    }
  })
}

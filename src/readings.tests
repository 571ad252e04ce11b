import keys { KeyChecks }
import tasks
import server/scenarios
import ./scenes { add_vehicle, added, admin, is_conflict, read_odometer, with_server }

with scenarios, Keys, KeyChecks = scenes.server_keys()

test "a late reading has to fit between its neighbors" {
  with_server(() => {
    truck = add_vehicle("Red", "truck")
    _ = added(read_odometer(truck, 10, 1000))
    slip = added(read_odometer(truck, 30, 3000))
    for (on_day, miles) in [(5, 1001), (20, 999), (20, 3001), (40, 2999)] {
      expect read_odometer(truck, on_day, miles).status() == 409
    }

    expect is_conflict(read_odometer(truck, 10, 1000), "already_read")
    expect read_odometer(truck, 20, 1000).status() == 201
    expect admin().delete("/readings/{slip}").status() == 204
    expect read_odometer(truck, 40, 2999).status() == 201
    expect admin().get("/readings?truck_id={truck}").int_at("items.0.miles") == 2999
    expect is_conflict(admin().delete("/vehicles/{truck}"), "vehicle_in_use")
  })
}

test "a reading is of a truck, in range and not in the future" {
  with_server(() => {
    truck = add_vehicle("Red", "truck")
    expect read_odometer(add_vehicle("Box", "trailer"), 10, 1000).status() == 404
    for (on_day, miles) in [(10, -1), (10, 10_000_000), (61, 1000)] {
      expect read_odometer(truck, on_day, miles).status() == 400
    }
  })
}

test "of readings that contradict each other and come at once, one is kept" {
  with_server(() => {
    truck = add_vehicle("Red", "truck")
    statuses = tasks.map_index(3, i => read_odometer(truck, 10 + i, 1000 - i).status())
    expect statuses.sorted() == [201, 409, 409]
  })
}

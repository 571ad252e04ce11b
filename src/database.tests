import error
import keys { KeyChecks }
import server/scenarios
import server/test_db
import ./scenes { add_vehicle, admin, read_odometer, with_server }

with scenarios, Keys, KeyChecks = scenes.server_keys()

// No route tries this. But the odometer's own rule is only checked as a reading is added.
test "the database refuses to change a reading" {
  with_server(() => {
    truck = add_vehicle("Red", "truck")
    _ = (read_odometer(truck, 10, 1000), read_odometer(truck, 20, 2000))
    with db.Pool = db.new_pool(), db.Db = test_db.of_scene() {
      expect db.transaction(
        tx => tx.execute("update reading set miles = 0 where miles = 2000")
      ) fails error.Error { status: 500, .. }
    }

    expect admin().get("/readings?truck_id={truck}").int_at("items.0.miles") == 2000
  })
}

// Tires and trucks that come with a history, for the scenes that look ahead.
import ./calendar { ago }
import ./scenes { add_vehicle, added, admin, fit, measure, post_tire, read_odometer, usual_size }

// It's unmeasured, and in the storeroom. With no serial, it's given one that's free.
pub fn add_tire(size: Str = usual_size, serial: Str? = none) -> Int {
  if serial is some(given) { return added(post_tire(given, size)) }
  added(post_tire("T{admin().get("/tires?limit=500").int_at("items.size")}", size))
}

// It was measured on day 1. One whose depth is "" is unmeasured.
pub fn stored(depth: Str, size: Str = usual_size, serial: Str? = none) -> Int {
  tire = add_tire(size, serial)
  if depth != "" { _ = added(measure(tire, 1, depth)) }
  tire
}

// The depths are separated by spaces.
pub fn stock_up(depths: Str) {
  for depth in depths.words() { _ = stored(depth) }
}

// It was measured and fitted on day 1.
pub fn fitted(vehicle: Int, position: Str, depth: Str, size: Str = usual_size) -> Int {
  tire = stored(depth, size)
  _ = added(fit(tire, vehicle, position, from: 1))
  tire
}

// Each pair is a number of days ago, and the depth then.
pub fn tire_with(depths: [(Int, Str)], serial: Str? = none) -> Int {
  tire = add_tire(serial: serial)
  for (days, depth) in depths { _ = added(measure(tire, ago(days), depth)) }
  tire
}

// The same, for a tire that has been in one position since its first measurement.
pub fn fitted_with(vehicle: Int, position: Str, depths: [(Int, Str)], serial: Str? = none) -> Int {
  tire = tire_with(depths, serial)
  _ = added(fit(tire, vehicle, position, from: ago(depths[0].0)))
  tire
}

// Each pair is a number of days ago, and the odometer then.
pub fn truck_with(name: Str, readings: [(Int, Int)]) -> Int {
  truck = add_vehicle(name, "truck")
  for (days, miles) in readings { _ = added(read_odometer(truck, ago(days), miles)) }
  truck
}

// Constraints keep the rules about rows, so that no route or race can break them. This words their
// refusals for whoever made the entry.
import error
import server/http

pub fn respond(request: http.Request, failure: error.Error) -> http.Response {
  if failure.cause is :duplicate(name) | :foreign_key(name)
      and explained("{name}") is some(better) {
    return http.json_errors(request, better)
  }

  http.json_errors(request, failure)
}

fn explained(constraint: Str) -> error.Error? {
  match constraint {
    "tire_serial_key" => error.conflict("Another tire has that serial.", "serial_taken")
    "vehicle_name_key" => error.conflict("Another vehicle has that name.", "name_taken")
    "tire_in_one_position" => error.conflict("That tire is already fitted then.", "tire_in_use")
    "position_holds_one_tire" => error.conflict("That position has a tire then.", "position_taken")
    "trailer_behind_one_truck" => error.conflict("That trailer has a truck then.", "trailer_in_use")
    "hitch_holds_one_trailer" => error.conflict("That truck has a trailer then.", "hitch_taken")
    "one_reading_at_a_time" => error.conflict("That truck has a reading then.", "already_read")
    "one_depth_at_a_time" => error.conflict("That tire has a depth then.", "already_measured")
    "vehicle_has_fittings" | "reading_truck_id_fkey" | "coupling_truck_id_fkey"
      | "coupling_trailer_id_fkey" =>
        error.conflict("That vehicle has a history.", "vehicle_in_use")
    else => none
  }
}

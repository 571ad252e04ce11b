// The wear limit is 3.0 and the tolerance is 1.5.
import keys { KeyChecks }
import server/scenarios { Reply, anonymous }
import ./scenes {
  add_account, add_vehicle, added, admin, fit, measure, post_tire, read_odometer, with_server,
}

with scenarios, Keys, KeyChecks = scenes.server_keys()

const usual: Str = "11R22.5"
const wide: Str = "385/65R22.5"

// A tire whose depth is "" is unmeasured.
fn stored(depth: Str, size: Str = usual) -> Int {
  id = added(post_tire("T{admin().get("/tires").int_at("items.size")}", size))
  if depth != "" { _ = added(measure(id, 1, depth)) }
  id
}

fn fitted(vehicle: Int, position: Str, depth: Str, size: Str = usual) -> Int {
  id = stored(depth, size)
  _ = added(fit(id, vehicle, position, from: 1))
  id
}

fn texts(reply: Reply, list: Str, field: Str) -> List<Text> {
  List.filled_by(reply.int_at("{list}.size"), i => reply.text_at("{list}.{i}.{field}"))
}

// Each job's vehicle, positions and reason, as in "Red 2LO+2LI worn_out".
fn listed(query: Str = "") -> List<Text> {
  reply = admin().get("/work?{query}")
  List.filled_by(reply.int_at("items.size"), i => {
    positions = texts(reply, "items.{i}.tires", "place.position").join("+")
    "{reply.text_at("items.{i}.vehicle_name")} {positions} {reply.text_at("items.{i}.reason")}"
  })
}

test "anyone who's signed in may ask for the work list, with a good query" {
  with_server(() => {
    dispatcher = add_account("di", "dispatcher")
    expect dispatcher.get("/work").body == `{"total":0,"items":[]}`
    for query in ["days=0", "days=365", "limit=500", "offset=9"] {
      expect dispatcher.get("/work?{query}").status() == 200
    }

    for query in [
      "days=-1", "days=366", "days=x", "limit=0", "limit=501", "offset=-1", "vehicle_id=x",
    ] {
      expect dispatcher.get("/work?{query}").status() == 400
    }

    expect dispatcher.get("/work?vehicle_id=1").status() == 404
    expect dispatcher.get("/work?vehicle_id={add_vehicle("Red", "truck")}").int_at("total") == 0
    expect anonymous().get("/work").status() == 401
  })
}

test "jobs go by reason, vehicle, axle and side, with spares last" {
  with_server(() => {
    axles = List.filled(10, `"dual"`).join(",")
    rig = added(
      admin().post(
        "/vehicles",
        "\{\"name\":\"Rig\",\"kind\":\"trailer\",\"axles\":[{axles}],\"spares\":10}",
      )
    )
    red = add_vehicle("Red", "truck")
    for position in ["1R", "1L", "S1"] { _ = fitted(red, position, "1") }
    for position in ["S10", "S2", "10LI", "2RI", "2RO", "2LO"] { _ = fitted(rig, position, "2") }
    _ = (fitted(rig, "1LI", "9"), fitted(rig, "1LO", "7.4"))

    // These need no work.
    _ = (fitted(rig, "3LI", "9"), fitted(rig, "3LO", "7.5"), fitted(rig, "S1", "3.1"))
    _ = (fitted(rig, "4LI", "9"), fitted(rig, "4LO", ""), stored("1"))

    expect listed() == [
      "Rig 2LO worn_out",
      "Rig 2RO+2RI worn_out",
      "Rig 10LI worn_out",
      "Red 1L worn_out",
      "Red 1R worn_out",
      "Rig 1LO+1LI mismatched",
      "Rig S2 worn_out",
      "Rig S10 worn_out",
      "Red S1 worn_out",
    ]
    expect listed("vehicle_id={red}&offset=1&limit=1") == ["Red 1R worn_out"]
  })
}

// The truck does 1,000 miles a day, and was last read at the start of today.
fn busy_truck(name: Str) -> Int {
  truck = add_vehicle(name, "truck")
  _ = (read_odometer(truck, -40, 0), read_odometer(truck, 60, 100_000))
  truck
}

// It loses a tenth of a millimeter every eight hours.
fn wearing(truck: Int, position: Str, tenths_left: Int) {
  id = added(post_tire("W{truck}{position}"))
  _ = added(fit(id, truck, position, from: 50))
  for (on_day, tenths) in [(50, 60 + tenths_left), (60, 30 + tenths_left)] {
    _ = added(measure(id, on_day, "{tenths / 10}.{tenths % 10}"))
  }
}

test "due jobs go by their earliest date and not its hour, and others ignore dates" {
  with_server(() => {
    (red, blue) = (busy_truck("Red"), busy_truck("Blue"))
    for (truck, position, tenths_left) in [
      (red, "1L", 94),
      (red, "1R", 92),
      (red, "2LO", 61),
      (red, "2LI", 17),
      (red, "2RO", 0),
      (red, "2RI", 61),
      (blue, "1L", 16),
      (blue, "1R", 14),
      (blue, "2RO", 0),
      (blue, "2RI", 2),
    ] {
      wearing(truck, position, tenths_left)
    }

    // Red's 1L is due in 31 days, which is one more than the default.
    expect listed() == [
      "Red 2RO+2RI worn_out",
      "Blue 2RO+2RI worn_out",
      "Blue 1R due",
      "Red 2LO+2LI due",
      "Blue 1L due",
      "Red 1R due",
    ]
    expect listed("days=31&offset=6") == ["Red 1L due"]
    expect listed("days=4&offset=2") == ["Blue 1R due", "Red 2LO+2LI mismatched"]
  })
}

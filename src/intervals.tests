import keys { KeyChecks }
import server/scenarios { Reply }
import ./calendar { day }
import ./scenes { add_vehicle, added, admin, couple, fit, post_tire, read_odometer, with_server }

with scenarios, Keys, KeyChecks = scenes.server_keys()

fn column(report: Reply, field: Str) -> List<Text> {
  List.filled_by(report.int_at("intervals.size"), i => report.json_at("intervals.{i}.{field}"))
}

test "a truck's miles are divided at each change, and add up" {
  with_server(() => {
    (truck, box) = (add_vehicle("Red", "truck"), add_vehicle("Box", "trailer"))
    _ = (read_odometer(truck, 10, 5000), read_odometer(truck, 16, 5100))
    _ = couple(truck, box, from: 11, until: 14)
    _ = fit(added(post_tire("A")), box, "1L", from: 12, until: 15)  // It comes off while parked.
    _ = fit(added(post_tire("B")), truck, "1L", from: 1, until: 13)

    report = admin().get("/vehicles/{truck}/intervals")
    expect report.int_at("miles") == 100 and report.json_at("is_estimate") == "false"
    expect column(report, "miles") == ["17", "16", "17", "17", "33"]
    expect column(report, "trailer_ids") == ["[]", "[{box}]", "[{box}]", "[{box}]", "[]"]
    expect column(report, "is_estimate").all(flag => flag == "true")

    later = admin().get("/vehicles/{truck}/intervals?from={day(13)}&until={day(17)}")
    expect column(later, "miles") == ["17", "33"] and later.int_at("miles") == 50
    expect column(later, "trailer_ids") == ["[{box}]", "[]"]
    expect column(later, "uncounted_seconds") == ["0", "86400"]
  })
}

test "a truck with no readings has no intervals, and a window can be of any length" {
  with_server(() => {
    path = "/vehicles/{add_vehicle("Red", "truck")}/intervals"
    expect admin().get(path).int_at("intervals.size") == 0
    expect admin().get("{path}?from={day(2)}&until={day(2)}").status() == 400
    all_time = admin().get("{path}?from=0000-01-01T00:00:00Z&until=9999-12-31T23:59:59Z")
    expect column(all_time, "miles") == ["0"]
    expect admin().get("/vehicles/{add_vehicle("Box", "trailer")}/intervals").status() == 404
  })
}

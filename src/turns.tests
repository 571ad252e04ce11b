import keys { KeyChecks }
import tasks
import server/scenarios { set_peer, wait }
import ./scenes { add_vehicle, added, admin, fit, measure, post_tire, read_odometer, with_server }

with scenarios, Keys, KeyChecks = scenes.server_keys()

// A slow database stands in for a large fleet. This delays each of its replies, by as much as makes
// the report take about this long, however many statements that sends. Returns the delay.
//
// It's the first report that's timed. Later ones may take half as long, since a connection only has
// to prepare each statement once.
fn slow_down(path: Str, to: Duration) -> Duration {
  set_peer("sql", :slow(1s))
  began = Clock.now()
  expect admin().with_timeout(3m).get(path).status() == 200
  delay = to / (Clock.now() - began).seconds()
  set_peer("sql", :slow(delay))
  delay
}

fn time_to_measure(tire: Int, on_day: Int) -> Duration {
  began = Clock.now()
  _ = added(measure(tire, on_day, "8"))
  Clock.now() - began
}

// Four at a time, the last of these sixty reports begins within the 90 s that it may wait.
test "a mechanic's entry doesn't wait for a rush of reports" {
  with_server(() => {
    (tire, truck) = (added(post_tire("A")), add_vehicle("Red", "truck"))
    _ = (read_odometer(truck, 1, 0), read_odometer(truck, 2, 500), fit(tire, truck, "1L", from: 1))
    path = each(
      "/forecast",
      "/work",
      "/tires/{tire}/partners",
      "/tires/{tire}/mileage",
      "/vehicles/{truck}/intervals",
    )
    delay = slow_down(path, to: 5s)

    // One of these has to open a connection, as the entry in the rush will.
    usual = tasks.map_index(2, i => time_to_measure(tire, 2 + i)).max() else 0s
    _ = tasks.map_index(61, i => if i == 0 {
      wait(3s)
      expect time_to_measure(tire, 4) < usual + delay / 2
    } else {
      expect admin().with_timeout(3m).get(path).status() == 200
    })
  })
}

// Sixty of these take well over 90 s, but one that gets its turn ends within the 30 s that it has.
test "a forecast whose turn doesn't come is told to try later" {
  with_server(() => {
    _ = added(post_tire("A"))
    _ = slow_down("/forecast", to: 20s)
    statuses = tasks.map_index(60, _ => admin().with_timeout(3m).get("/forecast").status())
    expect Set.of(statuses) == Set.of([200, 429])
    expect admin().get("/forecast").status() == 200
  })
}

test "work lists wait in the same queue as forecasts" {
  with_server(() => {
    _ = added(post_tire("A"))
    _ = slow_down("/forecast", to: 20s)
    _ = tasks.map_index(61, i => if i == 0 {
      wait(5s)
      expect admin().with_timeout(3m).get("/work").status() == 429
    } else {
      _ = admin().with_timeout(3m).get("/forecast")
    })
  })
}

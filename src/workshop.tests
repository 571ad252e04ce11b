import keys { KeyChecks }
import tasks
import server/scenarios
import server/test_db
import ./database
import ./main
import ./scenes { add_account, admin, limits_json, with_server }

with scenarios, Keys, KeyChecks = scenes.server_keys()

test "the workshop's limits can be changed" {
  with_server(() => {
    expect admin().get("/workshop").body
      == `{"wear_limit_mm":3.0,"tread_tolerance_mm":1.5,"steer_limit_mm":null}`
    expect admin().put("/workshop", limits_json("-1", "2")).status() == 400
    expect admin().put("/workshop", limits_json("1.6", "2")).status() == 200
    expect admin().get("/workshop").body
      == `{"wear_limit_mm":1.6,"tread_tolerance_mm":2.0,"steer_limit_mm":null}`
  })
}

fn expect_after_put(body: Str, shown: Str) {
  expect admin().put("/workshop", body).body == shown
  expect admin().get("/workshop").body == shown
  expect admin().get("/forecast").json_at("limits") == shown
}

test "the steer limit is set by a number, kept if it's left out, and cleared by null" {
  with_server(() => {
    for limit in ["0.0", "100.0", "5.0"] {
      expect_after_put(limits_json("3.0", "1.5", limit), limits_json("3.0", "1.5", limit))
    }

    expect_after_put(limits_json("4", "2"), limits_json("4.0", "2.0", "5.0"))
    expect_after_put(limits_json("3.0", "1.5", "null"), limits_json("3.0", "1.5", "null"))
  })
}

test "a bad steer limit, or a mechanic's, changes no setting" {
  with_server(() => {
    before = limits_json("3.0", "1.5", "5.0")
    expect_after_put(before, before)
    for limit in ["-1", "100.1", "5.05", `"deep"`, "true"] {
      expect admin().put("/workshop", limits_json("4", "2", limit)).status() == 400
    }

    expect admin().put("/workshop", `{"steer_limit_mm":6}`).status() == 400
    expect add_account("mo", "mechanic").put("/workshop", limits_json("4", "2", "6")).status()
      == 403
    expect admin().get("/workshop").body == before
  })
}

test "callers that leave the steer limit out don't undo one that's set at the same time" {
  setter = each(0..4)
  with_server(() => {
    with_limit = limits_json("3.0", "1.5", "5.0")
    statuses = tasks.map_index(4, i => {
      body = if i == setter { with_limit } else { limits_json("3", "1.5") }
      admin().put("/workshop", body).status()
    })

    expect statuses.all(status => status == 200) and admin().get("/workshop").body == with_limit
  })
}

test "a database from before the steer limit keeps its settings, and has none" {
  older = database.Migrations.steps[..15]  // The next is add_steer_limit.
  test_db.run(main.main, older, inserts: ["update workshop set wear_limit_mm = 4"], () => {
    expect admin().get("/workshop").body == limits_json("4.0", "1.5", "null")
  })
}

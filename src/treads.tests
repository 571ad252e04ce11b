import keys { KeyChecks }
import server/scenarios
import ./scenes { added, admin, is_conflict, measure, post_tire, with_server }

with scenarios, Keys, KeyChecks = scenes.server_keys()

test "depths are kept to a tenth of a millimeter, and listed newest first" {
  with_server(() => {
    tire = added(post_tire("A"))
    slip = added(measure(tire, 20, "1.2"))
    expect measure(tire, 10, "14").status() == 201
    expect is_conflict(measure(tire, 20, "12"), "already_measured")
    expect admin().get("/treads?tire_id={tire}").json_at("items.0.depth_mm") == "1.2"
    expect admin().delete("/treads/{slip}").status() == 204
    expect admin().get("/treads?tire_id={tire}").json_at("items.0.depth_mm") == "14.0"

    for depth in ["-0.1", "100.1", "7.25"] { expect measure(tire, 30, depth).status() == 400 }
    expect measure(tire, 61, "7").status() == 400 and measure(99, 30, "7").status() == 404
  })
}

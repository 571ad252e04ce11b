import keys { KeyChecks }
import server/scenarios
import ./scenes { add_account, added, admin, is_conflict, post_tire, with_server }

with scenarios, Keys, KeyChecks = scenes.server_keys()

test "a serial is registered once, however it's spelled" {
  with_server(() => {
    tire = post_tire("ab 12", "295/75 r22.5")
    expect tire.text_at("serial") == "AB12" and tire.text_at("size") == "295/75R22.5"
    expect is_conflict(post_tire("AB12"), "serial_taken")
    expect post_tire("  ").status() == 400 and post_tire("A1", "295\u{2215}75").status() == 400
  })
}

test "a mechanic registers tires, and a dispatcher doesn't" {
  with_server(() => {
    body = `{"serial":"A1","size":"11R22.5"}`
    expect add_account("di", "dispatcher").post("/tires", body).status() == 403
    expect add_account("mo", "mechanic").post("/tires", body).status() == 201
  })
}

test "a tire is found by its serial or its size, and can be corrected" {
  with_server(() => {
    (a, b) = (added(post_tire("A1")), added(post_tire("B1", "385/65R22.5")))
    expect admin().get("/tires?serial=b1").int_at("items.0.id") == b
    expect admin().get("/tires?size=11r22.5").int_at("items.size") == 1
    expect admin().patch("/tires/{a}", `{"size":"385/65 r22.5"}`).status() == 200
    expect admin().get("/tires?size=385/65R22.5").int_at("items.size") == 2
    expect is_conflict(admin().patch("/tires/{a}", `{"serial":"b1"}`), "serial_taken")
    expect admin().get("/tires/{a}").text_at("serial") == "A1"
    expect admin().get("/tires/99").status() == 404
  })
}

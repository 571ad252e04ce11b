import keys
import server/scenarios
import ./scenes { add_account, is_conflict, post_tire, with_server }

with scenarios, Keys, keys.KeyChecks = scenes.server_keys()

test "a serial is registered once, however it's spelled" {
  with_server(() => {
    tire = post_tire("ab 12", "295/75 r22.5")
    expect tire.text_at("serial") == "AB12" and tire.text_at("size") == "295/75R22.5"
    expect is_conflict(post_tire("AB12"), "serial_taken")
    expect post_tire("  ").status() == 400 and post_tire("A1", "295\u{2215}75").status() == 400
  })
}

test "a mechanic registers tires, and a dispatcher doesn't" {
  with_server(() => {
    body = `{"serial":"A1","size":"11R22.5"}`
    expect add_account("di", "dispatcher").post("/tires", body).status() == 403
    expect add_account("mo", "mechanic").post("/tires", body).status() == 201
  })
}

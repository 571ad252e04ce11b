import keys { KeyChecks }
import server/scenarios
import ./scenes { add_vehicle, admin, is_conflict, with_server }

with scenarios, Keys, KeyChecks = scenes.server_keys()

test "a vehicle's positions follow from its axles and spares" {
  with_server(() => {
    shown = admin().get("/vehicles/{add_vehicle("T1", "truck")}")
    names = List.filled_by(shown.int_at("positions.size"), i => shown.text_at("positions.{i}.name"))
    expect names == ["1L", "1R", "2LI", "2LO", "2RI", "2RO", "S1"]
    expect shown.json_at("positions.5.is_spare") == "false"
    expect shown.json_at("positions.6.is_spare") == "true"
  })
}

test "a name is used once, until its vehicle is removed" {
  with_server(() => {
    id = add_vehicle("T1", "truck")
    twin = `{"name":"T1","kind":"trailer","axles":["dual"]}`
    expect is_conflict(admin().post("/vehicles", twin), "name_taken")
    expect admin().delete("/vehicles/{id}").status() == 204
    expect admin().post("/vehicles", twin).status() == 201
    expect admin().get("/vehicles").int_at("items.size") == 1
  })
}

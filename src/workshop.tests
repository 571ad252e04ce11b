import keys { KeyChecks }
import server/scenarios
import ./scenes { admin, with_server }

with scenarios, Keys, KeyChecks = scenes.server_keys()

test "the workshop's limits can be changed" {
  with_server(() => {
    expect admin().get("/workshop").body == `{"wear_limit_mm":3.0,"tread_tolerance_mm":1.5}`
    expect admin().put("/workshop", `{"wear_limit_mm":-1,"tread_tolerance_mm":2}`).status() == 400
    expect admin().put("/workshop", `{"wear_limit_mm":1.6,"tread_tolerance_mm":2}`).status() == 200
    expect admin().get("/workshop").body == `{"wear_limit_mm":1.6,"tread_tolerance_mm":2.0}`
  })
}

// Tests of the server as a whole.
import server/scenarios { anonymous }
import ./scenes { add_account, admin, with_server }

with scenarios, Keys, KeyChecks = scenes.server_keys()

test "only managers hand out tokens, and a new token ends the last one" {
  with_server(() => {
    ann = add_account("ann", "mechanic")
    expect anonymous().post("/accounts/2/token", "").status() == 401
    expect ann.post("/accounts/2/token", "").status() == 403
    expect admin().post("/accounts/2/token", "").status() == 201
    expect ann.post("/accounts/2/token", "").status() == 401
  })
}

import server/scenarios { anonymous }
import ./scenes { add_driver, clerk, with_server }

with scenarios
with Keys, KeyChecks = scenes.fake_keys()

test "only clerks hand out tokens, and a new token ends the last one" {
  with_server(() => {
    ann = add_driver("ann")
    expect anonymous().post("/accounts/2/token", "").status() == 401
    expect ann.post("/accounts/2/token", "").status() == 403
    expect clerk().post("/accounts/2/token", "").status() == 201
    expect ann.post("/accounts/2/token", "").status() == 401
  })
}

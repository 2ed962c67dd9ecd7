import server/scenarios { anonymous }
import server/test_db
import ./scenes { add_driver, clerk, with_server }

with scenarios
with Keys, KeyChecks = scenes.fake_keys()

test "only clerks hand out tokens, and a new token ends the last one" {
  with_server(() => {
    ann = add_driver("ann")
    expect anonymous().post("/accounts/2/token", "").status() == 401
    expect ann.post("/accounts/2/token", "").status() == 403
    expect clerk().post("/accounts/2/token", "").status() == 201
    expect ann.post("/accounts/2/token", "").status() == 401
  })
}

test "a clerk adds and renames a region, whose code has one spelling" {
  with_server(() => {
    expect clerk().put("/regions/TX", `{"name":"Texs"}`).status() == 204
    expect clerk().put("/regions/TX", `{"name":"Texas"}`).status() == 204
    expect clerk().put("/regions/tx", `{"name":"Texas"}`).status() == 404
    expect add_driver("ann").put("/regions/OK", `{"name":"Oklahoma"}`).status() == 403
    expect test_db.rows("select name from region").size == 1
  })
}

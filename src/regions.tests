import keys { KeyChecks }
import server/scenarios
import ./scenes { add_driver, add_map, clerk, with_server }

with scenarios
with Keys, KeyChecks = scenes.fake_keys()

test "a clerk adds and renames a region, whose code has one spelling" {
  with_server(() => {
    ann = add_driver("ann")
    expect clerk().put("/regions/TX", `{"name":"Texs"}`).status() == 204
    expect clerk().put("/regions/TX", `{"name":"Texas"}`).status() == 204
    expect clerk().put("/regions/tx", `{"name":"Texas"}`).status() == 404
    expect ann.put("/regions/OK", `{"name":"Oklahoma"}`).status() == 403
    expect ann.get("/regions").json_at("items") == `[{"code":"TX","name":"Texas","neighbors":[]}]`
  })
}

test "a border runs both ways, between two known regions" {
  with_server(() => {
    add_map()
    expect clerk().put("/borders/OK/TX", "").status() == 204
    expect clerk().get("/regions").json_at("items.1.neighbors") == `["KS","TX"]`
    expect clerk().put("/borders/TX/TX", "").status() == 400
    expect clerk().put("/borders/TX/ZZ", "").status() == 404

    expect clerk().delete("/borders/OK/TX").status() == 204
    expect clerk().delete("/borders/TX/OK").status() == 404
    expect clerk().get("/regions").json_at("items.2.neighbors") == "[]"
  })
}

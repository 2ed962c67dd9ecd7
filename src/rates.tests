import keys { KeyChecks }
import server/scenarios
import ./scenes { add_driver, add_map, clerk, with_server }

with scenarios
with Keys, KeyChecks = scenes.fake_keys()

test "a clerk sets and corrects a region's rate for one quarter" {
  with_server(() => {
    add_map()
    texas = "/quarters/2026-Q4/rates/TX"
    expect clerk().put(texas, `{"per_gallon":2}`).status() == 204
    expect clerk().put(texas, `{"per_gallon":0.2}`).status() == 204
    expect clerk().put(texas, `{"per_gallon":-0.2}`).status() == 400
    expect add_driver("ann").put(texas, `{"per_gallon":0}`).status() == 403
    expect clerk().put("/quarters/2026-Q4/rates/ZZ", `{"per_gallon":0.2}`).status() == 404
    expect clerk().put("/quarters/2026-Q5/rates/TX", `{"per_gallon":0.2}`).status() == 404

    expect clerk().get("/quarters/2026-Q4/rates").body == `{"TX":0.2000}`
    expect clerk().get("/quarters/2027-Q1/rates").body == `{}`
  })
}

import keys { KeyChecks }
import server/scenarios
import ./scenes { add_driver, clerk, with_server }

with scenarios
with Keys, KeyChecks = scenes.fake_keys()

test "a clerk registers a truck once, and corrects its tanks" {
  with_server(() => {
    (ann, truck) = (add_driver("ann"), `{"unit":"T1","tank_gallons":200}`)
    expect ann.post("/trucks", truck).status() == 403
    expect clerk().post("/trucks", `{"unit":"T1","tank_gallons":0}`).status() == 400
    id = clerk().post("/trucks", truck).int_at("id")
    expect clerk().post("/trucks", truck).text_at("code") == "unit_taken"

    expect ann.patch("/trucks/{id}", `{"tank_gallons":900}`).status() == 403
    expect clerk().patch("/trucks/{id}", `{"reefer_tank_gallons":50}`).status() == 200
    expect ann.get("/trucks").json_at("items.0")
      == `{"id":1,"unit":"T1","tank_gallons":200.000,"reefer_tank_gallons":50.000,"worst_mpg":3.00}`

    other = clerk().post("/trucks", `{"unit":"T2","tank_gallons":200}`).int_at("id")
    renamed = clerk().patch("/trucks/{other}", `{"unit":"T1"}`)
    expect renamed.status() == 409 and renamed.text_at("code") == "unit_taken"
  })
}

import keys { KeyChecks }
import tasks
import server/scenarios
import ./scenes { add_driver, clerk, with_server }

with scenarios
with Keys, KeyChecks = scenes.fake_keys()

test "a clerk registers a truck once, and corrects its tanks" {
  with_server(() => {
    (ann, truck) = (add_driver("ann"), `{"unit":"T1","tank_gallons":200}`)
    expect ann.post("/trucks", truck).status() == 403
    expect clerk().post("/trucks", `{"unit":"T1","tank_gallons":0}`).status() == 400
    id = clerk().post("/trucks", truck).int_at("id")
    expect clerk().post("/trucks", truck).text_at("code") == "unit_taken"

    expect ann.patch("/trucks/{id}", `{"tank_gallons":900}`).status() == 403
    expect clerk().patch("/trucks/{id}", `{"reefer_tank_gallons":50}`).status() == 200
    expect ann.get("/trucks").json_at("items.0")
      == `{"id":1,"unit":"T1","tank_gallons":200.000,"reefer_tank_gallons":50.000,"worst_mpg":3.00}`

    other = clerk().post("/trucks", `{"unit":"T2","tank_gallons":200}`).int_at("id")
    renamed = clerk().patch("/trucks/{other}", `{"unit":"T1"}`)
    expect renamed.status() == 409 and renamed.text_at("code") == "unit_taken"
  })
}

test "of two trucks that ask for one unit at once, one is told that it's taken" {
  is_new = [each(false, true), each(false, true)]
  with_server(() => {
    for unit in ["T1", "T2"] { _ = scenes.add_truck(unit) }
    body = `{"unit":"T3","tank_gallons":100}`
    replies = tasks.map_index(2, i => {
      if is_new[i] { clerk().post("/trucks", body) } else { clerk().patch("/trucks/{i + 1}", body) }
    })

    refused = replies.filter(reply => reply.status() is not 200 | 201)
    expect refused.map(reply => reply.text_at("code")) == ["unit_taken"]
  })
}

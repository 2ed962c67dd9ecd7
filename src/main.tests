import server/access_test { Customer }
import server/scenarios { anonymous }
import ./scenes { add_driver, add_map, add_truck, clerk, crossing, fill, reading, with_server }

with scenarios
with Keys, KeyChecks = scenes.fake_keys()

test "only clerks hand out tokens, and a new token ends the last one" {
  with_server(() => {
    ann = add_driver("ann")
    expect clerk().get("/accounts").json_at("items.1") == `{"id":2,"name":"ann","role":"driver"}`
    expect anonymous().post("/accounts/2/token", "").status() == 401
    expect ann.post("/accounts/2/token", "").status() == 403
    expect clerk().post("/accounts/2/token", "").status() == 201
    expect ann.post("/accounts/2/token", "").status() == 401
  })
}

fn with_fleet(scene: fn()) {
  with_server(() => {
    add_map()
    _ = add_truck("T1")
    scene()
  })
}

fn set_up_driver(name: Str) -> Customer {
  (driver, log) = (add_driver(name), "/trucks/1/entries")
  minute = access_test.names.find(name) else panic("it's one of the names")
  at = "2027-01-05T08:{minute.zero_pad(2)}:00Z"
  for body in [
    reading("trip_start", at, "100", "TX"),
    fill("partial_fill", at, "100", "TX", "5"),
    fill("full_fill", at, "100", "TX", "6"),
    fill("reefer_fill", at, "100", "TX", "7"),
    crossing(at, "100", "TX", "OK"),
  ] {
    expect driver.post(log, body).status() == 201
  }

  expect clerk().put("/quarters/2027-Q1/rates/TX", `{"per_gallon":0.2}`).status() == 204
  expect clerk().post("/quarters/2026-Q4/close", "").status() == 200
  fields = `"rates":{"TX":0.2,"OK":0.19},"accept_unexplained_miles":{"2026-Q4":0,"2027-Q1":0}`
  amendment = "\{\"reason\":\"{name}\",{fields}}"
  expect clerk().post("/quarters/2026-Q4/amendments", amendment).status() == 201
  _ = driver.get("{log}?after={driver.get("{log}?limit=1").text_at("next")}")
  Customer {
    people: [driver],
    staff: [clerk()],
    staff_only: [
      "/accounts/*",
      "/borders/*",
      "/quarters/*",
      "PUT /regions/:code",
      "POST /trucks",
      "PATCH /trucks/:id",
    ],
  }
}

// This finds each route by itself, and fails if a driver can reach another's entries or a clerk's
// routes.
test "each route keeps drivers apart" {
  set_time_limit(5m)
  access_test.run(with_fleet, set_up_driver, [
    :shared("GET /regions"),
    :shared("GET /trucks"),
    :shared_input("GET /trucks/:truck_id/entries", "truck_id"),
    :shared_input("POST /trucks/:truck_id/entries", "truck_id"),
  ])
}

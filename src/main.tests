import server/access_test { Customer }
import server/scenarios { anonymous }
import ./scenes {
  add_driver, add_map, add_truck, clerk, close_quarter, crossing, fill, reading, set_rate,
  with_server,
}

with scenarios
with Keys, KeyChecks = scenes.fake_keys()

test "only clerks hand out tokens, and a new token ends the last one" {
  with_server(() => {
    ann = add_driver("ann")
    expect clerk().get("/accounts").json_at("items.1") == `{"id":2,"name":"ann","role":"driver"}`
    expect anonymous().post("/accounts/2/token", "").status() == 401
    expect ann.post("/accounts/2/token", "").status() == 403
    expect clerk().post("/accounts/2/token", "").status() == 201
    expect ann.post("/accounts/2/token", "").status() == 401
  })
}

fn with_fleet(scene: fn()) {
  with_server(() => {
    add_map()
    _ = add_truck("T1")
    scene()
  })
}

fn entries_at(at: Str) -> List<Text> {
  [
    reading("trip_start", at, "100", "TX"),
    fill("partial_fill", at, "100", "TX", "5"),
    fill("full_fill", at, "100", "TX", "6"),
    fill("reefer_fill", at, "100", "TX", "7"),
    crossing(at, "100", "TX", "OK"),
  ]
}

// Sends each kind of correction, since the test can't find a working amendment by itself.
fn amend(name: Str, minute: Int) {
  expect close_quarter("2026-Q4").status() == 200
  at = "2026-12-01T08:{minute.zero_pad(2)}:00Z"
  bodies = entries_at(at) + ["checkpoint", "trip_end"].map(kind => reading(kind, at, "100", "OK"))
  late = bodies.map(body => scenes.for_truck(1, body))
  rest = `"rates":{"TX":0.2,"OK":0.19},"accept_unexplained_miles":{"2026-Q4":0,"2027-Q1":0}`
  (path, start) = ("/quarters/2026-Q4/amendments", "\{\"reason\":\"{name}\",{rest}")
  filed = clerk().post(path, "{start},\"add\":[{late.join(",")}]}")
  ids = [0, 1].map(i => filed.json_at("returns.0.corrections.add.{i}.id"))
  expect clerk().post(path, "{start},\"void\":[{ids.join(",")}]}").status() == 201
}

fn set_up_driver(name: Str) -> Customer {
  (driver, log) = (add_driver(name), "/trucks/1/entries")
  minute = access_test.names.find(name) else panic("it's one of the names")
  at = "2027-01-05T08:{minute.zero_pad(2)}:00Z"
  for body in entries_at(at) { expect driver.post(log, body).status() == 201 }

  expect set_rate("2027-Q1", "TX", "0.2").status() == 204
  scenes.set_zone("America/Chicago")
  amend(name, minute)
  _ = driver.get("{log}?after={driver.get("{log}?limit=1").text_at("next")}")
  Customer {
    people: [driver],
    staff: [clerk()],
    staff_only: [
      "/accounts/*",
      "/borders/*",
      "/quarters/*",
      "PUT /regions/:code",
      "PUT /time_zone",
      "POST /trucks",
      "PATCH /trucks/:id",
    ],
  }
}

// This finds each route by itself, and fails if a driver can reach another's entries or a clerk's
// routes.
test "each route keeps drivers apart" {
  set_time_limit(5m)
  access_test.run(with_fleet, set_up_driver, [
    :shared("GET /regions"),
    :shared("GET /time_zone"),
    :shared("GET /trucks"),
    :shared_input("GET /trucks/:truck_id/entries", "truck_id"),
    :shared_input("POST /trucks/:truck_id/entries", "truck_id"),
  ])
}

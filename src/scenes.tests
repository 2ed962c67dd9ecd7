// Helpers for tests that run the real server beside an empty database, on a simulated network and
// clock. The clock starts on 2027-03-01.
import error
import json
import keys { FakeKeys }
import sql { Statement }
import server/db { Schema }
import server/scenarios { Reply, StoredRow, TestClient, as_user }
import server/test_db
import ./database
import ./main

const admin_token: Str = "the admin's token for tests"

// The test database accepts any client, so its password is empty.
pub fn fake_keys() -> FakeKeys {
  FakeKeys.with_keys([("DATABASE_URL", "".bytes), ("ADMIN_TOKEN", admin_token.bytes)])
}

pub fn with_server(scene: fn()) { test_db.run(main.main, database.Migrations.steps, scene) }

fn with_token(name: Str, token: Str) -> TestClient {
  as_user(name).with_header("authorization", "Bearer {token}")
}

pub fn clerk() -> TestClient { with_token("admin", admin_token) }

pub fn add_driver(name: Str) -> TestClient { add_user(name, "driver") }

pub fn add_user(name: Str, role: Str) -> TestClient {
  body = json.object().put("name", name).put("role", role).finish()
  with_new_token(name, clerk().post("/accounts", body).int_at("id"))
}

pub fn with_new_token(name: Str, id: Int) -> TestClient {
  with_token(name, clerk().post("/accounts/{id}/token", "").text_at("token"))
}

pub fn add_region(code: Str) {
  expect clerk().put("/regions/{code}", json.object().put("name", code).finish()).status() == 204
}

// Texas borders Oklahoma, which borders Kansas.
pub fn add_map() {
  for code in ["TX", "OK", "KS"] { add_region(code) }
  expect clerk().put("/borders/TX/OK", "").status() == 204
  expect clerk().put("/borders/OK/KS", "").status() == 204
}

pub fn set_zone(name: Str) {
  expect clerk().put("/time_zone", json.object().put("name", name).finish()).status() == 204
}

// Returns the path of the truck's log.
pub fn add_truck(unit: Str) -> Text {
  body = json.object().put("unit", unit).put("tank_gallons", 200).put("reefer_tank_gallons", 50)
  "/trucks/{clerk().post("/trucks", body.finish()).int_at("id")}/entries"
}

// The first truck's.
pub const log: Str = "/trucks/1/entries"

pub fn submit(bodies: [Text], to: Str = log) {
  for body in bodies { expect clerk().post(to, body).status() == 201 }
}

// How many amended returns the quarter has.
pub fn count_returns(quarter: Str) -> Int {
  clerk().get("/quarters/{quarter}/amendments").int_at("items.size")
}

// Returns one field of each of a quarter's lines, as in "OK 300.0, TX 300.0".
pub fn by_region(quarter: Str, field: Str) -> Text {
  found = clerk().get("/quarters/{quarter}")
  lines = List.filled_by(found.int_at("regions.size"), at => "regions.{at}")
  lines
    .map(line => found.text_at("{line}.region") + " " + found.json_at("{line}.{field}"))
    .join(", ")
}

// These return the reply, which may be a refusal.

pub fn set_rate(quarter: Str, region: Str, rate: Str) -> Reply {
  clerk().put("/quarters/{quarter}/rates/{region}", "\{\"per_gallon\":{rate}}")
}

pub fn close_quarter(quarter: Str, accepting: Str? = none) -> Reply {
  query = if accepting is some(miles) { "?accept_unexplained_miles={miles}" } else { "" }
  clerk().post("/quarters/{quarter}/close{query}", "")
}

pub fn amend_quarter(quarter: Str, fields: Str) -> Reply {
  clerk().post("/quarters/{quarter}/amendments", with_reason(fields))
}

// One for each route that writes. Any of them is saved after `prepare_writes`. Each has a body,
// even if its route reads none, so that a test can hold it up by sending that slowly.
pub table Write | method: Str | path: Str                      | body: Str {
  add_account   | "POST"      | "/accounts"                    | `{"name":"di","role":"clerk"}`
  take_account  | "POST"      | "/accounts/3/token"            | `{}`
  put_region    | "PUT"       | "/regions/NM"                  | `{"name":"New Mexico"}`
  add_border    | "PUT"       | "/borders/TX/KS"               | `{}`
  drop_border   | "DELETE"    | "/borders/TX/OK"               | `{}`
  add_truck     | "POST"      | "/trucks"                      | `{"unit":"T2","tank_gallons":9}`
  change_truck  | "PATCH"     | "/trucks/1"                    | `{"tank_gallons":9}`
  add_entry     | "POST"      | "/trucks/1/entries"            | `{"kind":"trip_end","at":"2026-10-02T00:00:00Z","odometer":9,"region":"TX"}`
  void_entry    | "DELETE"    | "/entries/1"                   | `{}`
  put_rate      | "PUT"       | "/quarters/2026-Q4/rates/TX"   | `{"per_gallon":0}`
  put_zone      | "PUT"       | "/time_zone"                   | `{"name":"Europe/Berlin"}`
  close         | "POST"      | "/quarters/2026-Q4/close"      | `{}`
  amend         | "POST"      | "/quarters/2026-Q3/amendments" | `{"reason":"a typo","rates":{"TX":0}}`
}

// Returns a clerk, who's account 2.
pub fn prepare_writes() -> TestClient {
  add_map()
  (cy, _) = (add_user("cy", "clerk"), add_user("ann", "driver"))
  start = reading("trip_start", "2026-10-01T00:00:00Z", "0", "TX")
  expect cy.post(add_truck("T1"), start).status() == 201
  expect cy.post("/quarters/2026-Q3/close", "").status() == 200
  cy
}

// Every row of the program's own tables.
pub fn saved_rows() -> List<StoredRow> { test_db.read_rows() }

// These send statements of the test's own, in one transaction.

pub fn is_saved(statement: Statement) -> Bool { are_saved([statement]) }

pub fn are_saved(statements: [Statement]) -> Bool {
  with db.Pool = db.new_pool(), db.Db = test_db.of_scene() {
    db.read_committed(
      tx => for statement in statements { tx.execute(statement) }
    ) catch error.Error(_) {
      return false
    }
  }

  true
}

// These make an entry's body.

pub fn reading(kind: Str, at: Str, odometer: Str, region: Str, more: Str = "") -> Text {
  "\{\"kind\":\"{kind}\",\"at\":\"{at}\",\"odometer\":{odometer},\"region\":\"{region}\"{more}}"
}

pub fn crossing(at: Str, odometer: Str, from: Str, to: Str) -> Text {
  reading("border", at, odometer, from, ",\"to_region\":\"{to}\"")
}

pub fn fill(kind: Str, at: Str, odometer: Str, region: Str, gallons: Str) -> Text {
  reading(kind, at, odometer, region, ",\"gallons\":{gallons}")
}

// An amendment's entry also names its truck.
pub fn for_truck(id: Int, body: Str) -> Text { "\{\"truck_id\":{id},{body[1..]}" }

// These make an amendment's body, and its fields.

pub fn with_reason(fields: Str) -> Text { "\{\"reason\":\"found later\",{fields}}" }

pub fn adding(bodies: [Text], truck_id: Int = 1) -> Text {
  "\"add\":[{bodies.map(body => for_truck(truck_id, body)).join(",")}]"
}

pub const new_rate: Str = `"rates":{"OK":0.29}`

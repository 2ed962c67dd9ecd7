import keys { KeyChecks }
import tasks
import server/scenarios { Reply, TestClient }
import ./scenes { add_map, add_user, clerk, reading, with_server }

with scenarios
with Keys, KeyChecks = scenes.fake_keys()

// Account 2 is shut out after its request has signed in, and before the body has all arrived.
fn while_shut_out(leaver: TestClient, method: Str, path: Str, body: Str) -> Reply {
  (reply, status) = tasks.all(
    () => leaver.with_slow_body(1s).call(method, path, body),
    () => {
      _ = tasks.sleep(300ms)
      clerk().post("/accounts/2/token", "").status()
    },
  )

  expect status == 201
  reply
}

test "a clerk who's being shut out can't get a new token" {
  with_server(() => {
    reply = while_shut_out(add_user("cy", "clerk"), "POST", "/accounts/2/token", "\{      }")
    expect reply.status() == 401
  })
}

table Write    | method: Str | path: Str                      | body: Str {
  add_account  | "POST"      | "/accounts"                    | `{"name":"di","role":"clerk"}`
  take_account | "POST"      | "/accounts/3/token"            | `{      }`
  put_region   | "PUT"       | "/regions/NM"                  | `{"name":"New Mexico"}`
  add_border   | "PUT"       | "/borders/TX/KS"               | `{      }`
  drop_border  | "DELETE"    | "/borders/TX/OK"               | `{      }`
  add_truck    | "POST"      | "/trucks"                      | `{"unit":"T2","tank_gallons":9}`
  change_truck | "PATCH"     | "/trucks/1"                    | `{"tank_gallons":9}`
  add_entry    | "POST"      | "/trucks/1/entries"            | `{"kind":"trip_end","at":"2026-10-02T00:00:00Z","odometer":9,"region":"TX"}`
  void_entry   | "DELETE"    | "/entries/1"                   | `{      }`
  put_rate     | "PUT"       | "/quarters/2026-Q4/rates/TX"   | `{"per_gallon":0}`
  close        | "POST"      | "/quarters/2026-Q4/close"      | `{      }`
  amend        | "POST"      | "/quarters/2026-Q3/amendments" | `{"reason":"a typo","rates":{"TX":0}}`
}

test "no write is saved once its token has been replaced" {
  write = each(Write.all)
  with_server(() => {
    add_map()
    (cy, _) = (add_user("cy", "clerk"), add_user("ann", "driver"))
    expect cy.post(scenes.add_truck("T1"), reading("trip_start", "2026-10-01T00:00:00Z", "0", "TX"))
        .status()
      == 201
    expect cy.post("/quarters/2026-Q3/close", "").status() == 200
    expect while_shut_out(cy, write.method, write.path, write.body).status() == 401

    // It would have been saved otherwise.
    expect clerk().call(write.method, write.path, write.body).status() is 200 | 201 | 204
  })
}

test "of two clerks who shut each other out at once, just one does" {
  with_server(() => {
    clerks = [add_user("cy", "clerk"), add_user("di", "clerk")]
    statuses = simulate(only: [], () => {
      tasks.map_index(2, i => clerks[i].post("/accounts/{3 - i}/token", "").status())
    })

    expect statuses.sorted() == [201, 401]
  })
}

test "the admin isn't given a token that would leave ADMIN_TOKEN working" {
  with_server(() => {
    reply = add_user("cy", "clerk").post("/accounts/1/token", "")
    expect reply.status() == 409 and reply.text_at("code") == "token_is_a_setting"
  })
}

test "whoever's account it is, a token stops working just when a new one is given" {
  id = each(1..=3)
  with_server(() => {
    holders = [clerk(), add_user("cy", "clerk"), add_user("ann", "driver")]
    is_replaced = clerk().post("/accounts/{id}/token", "").status() == 201
    for at, holder in holders {
      expect holder.get("/trucks").status() == if is_replaced and at + 1 == id { 401 } else { 200 }
    }
  })
}

import keys { KeyChecks }
import tasks
import server/scenarios { Reply, TestClient }
import ./scenes { Write, add_user, clerk, with_server }

with scenarios
with Keys, KeyChecks = scenes.fake_keys()

// Account 2 is shut out after its request has signed in, and before the body has all arrived.
fn while_shut_out(leaver: TestClient, method: Str, path: Str, body: Str) -> Reply {
  (reply, status) = tasks.all(
    () => leaver.with_slow_body(1s).call(method, path, body),
    () => {
      _ = tasks.sleep(300ms)
      clerk().post("/accounts/2/token", "").status()
    },
  )

  expect status == 201
  reply
}

test "a clerk who's being shut out can't get a new token" {
  with_server(() => {
    reply = while_shut_out(add_user("cy", "clerk"), "POST", "/accounts/2/token", `{}`)
    expect reply.status() == 401
  })
}

test "no write is saved once its token has been replaced" {
  write = each(Write.all)
  with_server(() => {
    cy = scenes.prepare_writes()
    expect while_shut_out(cy, write.method, write.path, write.body).status() == 401

    // It would have been saved otherwise.
    expect clerk().call(write.method, write.path, write.body).status() is 200 | 201 | 204
  })
}

test "a token that has been replaced is refused before an unknown query name is" {
  with_server(() => {
    reply = while_shut_out(add_user("cy", "clerk"), "PUT", "/regions/TX?x=1", `{"name":"Texas"}`)
    expect reply.status() == 401
  })
}

test "of two clerks who shut each other out at once, just one does" {
  with_server(() => {
    clerks = [add_user("cy", "clerk"), add_user("di", "clerk")]
    statuses = simulate(only: [], () => {
      tasks.map_index(2, i => clerks[i].post("/accounts/{3 - i}/token", "").status())
    })

    expect statuses.sorted() == [201, 401]
  })
}

test "the admin isn't given a token that would leave ADMIN_TOKEN working" {
  with_server(() => {
    reply = add_user("cy", "clerk").post("/accounts/1/token", "")
    expect reply.status() == 409 and reply.text_at("code") == "token_is_a_setting"
  })
}

test "whoever's account it is, a token stops working just when a new one is given" {
  id = each(1..=3)
  with_server(() => {
    holders = [clerk(), add_user("cy", "clerk"), add_user("ann", "driver")]
    is_replaced = clerk().post("/accounts/{id}/token", "").status() == 201
    for at, holder in holders {
      expect holder.get("/trucks").status() == if is_replaced and at + 1 == id { 401 } else { 200 }
    }
  })
}

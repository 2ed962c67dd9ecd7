import keys { KeyChecks }
import tasks
import server/scenarios { Reply, TestClient }
import ./scenes { add_user, clerk, with_server }

with scenarios
with Keys, KeyChecks = scenes.fake_keys()

// Account 2 is shut out after its request has signed in, and before the body has all arrived.
fn while_shut_out(leaver: TestClient, method: Str, path: Str, body: Str) -> Reply {
  (reply, status) = tasks.all(
    () => leaver.with_slow_body(1s).call(method, path, body),
    () => {
      _ = tasks.sleep(300ms)
      clerk().post("/accounts/2/token", "").status()
    },
  )

  expect status == 201
  reply
}

test "a clerk who's being shut out can't get a new token" {
  with_server(() => {
    reply = while_shut_out(add_user("cy", "clerk"), "POST", "/accounts/2/token", "\{      }")
    expect reply.status() == 401
  })
}

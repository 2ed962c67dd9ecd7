// An idempotency key files at most one amendment, whenever it's sent again.
import keys { KeyChecks }
import tasks
import server/scenarios { Reply, TestClient, kill, move_clock, start, wait }
import ./scenes { amend_quarter, clerk, close_quarter, count_returns, new_rate, with_reason }
import ./trips { may_trip, with_closed_log, with_log }

with scenarios
with Keys, KeyChecks = scenes.fake_keys()

test "a retry doesn't file a return twice, even if a reply is lost" {
  with_closed_log(() => {
    (sender, path) = (clerk().with_header("idempotency-key", "k"), "/quarters/2026-Q2/amendments")
    _ = simulate(only: [:lost_reply], () => sender.post(path, with_reason(new_rate)))
    again = sender.post(path, with_reason(new_rate))
    expect again.status() == 201 and again.int_at("returns.0.number") == 1
    expect amend_quarter("2026-Q2", new_rate).int_at("returns.0.number") == 2
  })
}

test "a preview that's misspelled or has a key files nothing, and leaves the key free" {
  with_closed_log(() => {
    (sender, path) = (clerk().with_header("idempotency-key", "k"), "/quarters/2026-Q2/amendments")
    for query in ["preview", "preview=", "preview=ture"] {
      expect sender.post("{path}?{query}", with_reason(new_rate)).status() == 400
    }

    for _ in 0..2 {
      expect sender.post("{path}?preview=true", with_reason(new_rate)).status() == 200
    }

    expect sender.post("{path}?preview=false", with_reason(new_rate)).int_at("returns.0.number")
      == 1
    expect count_returns("2026-Q2") == 1
  })
}

fn setting_rate(sender: TestClient, key: Str, rate: Str) -> Reply {
  body = with_reason("\"rates\":\{{rate}}")
  sender.with_header("idempotency-key", key).post("/quarters/2026-Q2/amendments", body)
}

test "a retry after a day files nothing, and doesn't undo a later amendment" {
  with_log(may_trip(), () => {
    expect close_quarter("2026-Q2").status() == 200
    first = setting_rate(clerk(), "a", `"TX":0.25`)
    expect first.json_at("returns.0.due") == "-2.50"
    expect setting_rate(clerk(), "b", `"TX":0.20`).json_at("returns.0.due") == "2.50"

    wait(23h)
    expect setting_rate(clerk(), "a", `"TX":0.25`).body == first.body
    wait(2h)
    kill()
    start([])
    for rate in [`"TX":0.25`, `"OK":0.21`] {
      late = setting_rate(clerk(), "a", rate)
      expect late.status() == 409 and late.text_at("code") == "key_reused"
    }

    expect count_returns("2026-Q2") == 2
    expect clerk().get("/quarters/2026-Q2/rates").json_at("TX") == "0.2000"

    other = setting_rate(scenes.add_user("cy", "clerk"), "a", `"OK":0.21`)
    expect other.int_at("returns.0.number") == 3 and other.json_at("returns.0.due") == "-1.00"
  })
}

// A second void would be a 404, if its key didn't stop it.
table Sent | query: Str      | fields: Str           | status: Int {
  rate     | ""              | `"rates":{"OK":0.29}` | 201
  void     | ""              | `"void":[1]`          | 201
  preview  | "?preview=true" | `"rates":{"OK":0.29}` | 200
  refused  | ""              | `"rates":{"ZZ":0.29}` | 404
}

type Sender = Int where 0 <= it < 2
type KeyStep = send(Sender, is_long: Bool, Sent) | pass_a_day | replace_token
type KeySteps = List<KeyStep> where it.size <= 12

// The long key is more than an index's row can hold.
fn key_text(is_long: Bool) -> Text {
  if is_long { List.filled_by(1000, i => "{i * i}").join("") } else { "k" }
}

fn files_once_for_each_key(steps: [KeyStep]) {
  with_closed_log(() => {
    var senders = [clerk(), scenes.add_user("cy", "clerk")], is_voided = false

    // For each key that has filed: what it sent, and its reply until that's a day old.
    var used = Map<(Int, Bool), (Sent, Text?)>()
    for step in steps {
      match step {
        :pass_a_day => {
          move_clock(25h)
          for _, edit first in used { first.1 = none }
        }
        :replace_token => senders[1] = scenes.with_new_token("cy", 2)
        :send(who, is_long, sent) => {
          reply = senders[who].with_header("idempotency-key", key_text(is_long))
            .post("/quarters/2026-Q2/amendments{sent.query}", with_reason(sent.fields))
          match used.get((who, is_long)) {
            some((first, some(body))) if first == sent => expect reply.body == body
            some(_) => expect reply.status() == 409 and reply.text_at("code") == "key_reused"
            none => {
              expect reply.status() == if sent is :void and is_voided { 404 } else { sent.status }
              if reply.status() == 201 { used[(who, is_long)] = (sent, reply.body) }
              if sent is :void { is_voided = true }
            }
          }
        }
      }
    }

    expect count_returns("2026-Q2") == used.size
  })
}

test "a clerk's key files one amendment, whatever is sent with it and whenever" (steps: KeySteps) {
  set_time_limit(5m)
  files_once_for_each_key(steps)
}

test "a day after any request, its key is free just if it filed nothing" {
  (first, is_long) = (each(Sent.all), each(false, true))
  later = Sent.all.map(sent => KeyStep.send(1, is_long, sent))
  files_once_for_each_key([KeyStep.send(1, is_long, first), :pass_a_day, :replace_token] + later)
}

test "two late retries at once file nothing" {
  with_closed_log(() => {
    expect setting_rate(clerk(), "a", `"TX":0.25`).status() == 201
    move_clock(25h)
    statuses = simulate(
      only: [],
      () => tasks.map_index(2, _ => setting_rate(clerk(), "a", `"TX":0.25`).status()),
    )
    expect statuses == [409, 409] and count_returns("2026-Q2") == 1
  })
}

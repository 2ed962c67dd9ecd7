import keys { KeyChecks }
import sql { Statement }
import tasks
import server/scenarios { Reply, TestClient, anonymous }
import ./scenes {
  Write, add_driver, amend_quarter, clerk, close_quarter, log, new_rate, saved_rows, with_reason,
  with_server,
}
import ./stalls
import ./trips { may_trip, with_log }

with scenarios
with Keys, KeyChecks = scenes.fake_keys()

const close: Str = "/quarters/2026-Q2/close"
const amendments: Str = "/quarters/2026-Q2/amendments"

fn refuses(reply: Reply, name: Str) -> Bool {
  reply.status() == 400 and reply.text_at("error").starts_with("{name}: ")
}

test "a clerk who only meant to look closes and voids nothing" {
  with_log(may_trip(), () => {
    expect refuses(clerk().post("{close}?preview=true", ""), "preview")
    expect refuses(clerk().post("{close}?accept_unexplained_mile=0", ""), "accept_unexplained_mile")
    expect clerk().post(close, `{"preview":true}`).status() == 400
    expect add_driver("ann").post("{close}?preview=true", "").status() == 403
    expect refuses(clerk().delete("/entries/3?preview=true"), "preview")

    expect clerk().get("/quarters/2026-Q2?x=1").text_at("status") == "open"
    expect clerk().post(close, `{}`).json_at("refundable") == "19.50"
  })
}

test "a clerk who only meant to look files no amendment" {
  body = with_reason(`"rates":{"TX":0.25}`)
  with_log(may_trip(), () => {
    expect close_quarter("2026-Q2").status() == 200
    for (query, name) in [
      ("preveiw=true", "preveiw"),
      ("Preview=true", "Preview"),
      ("preview=true&dry_run=true", "dry_run"),
    ] {
      expect refuses(clerk().post("{amendments}?{query}", body), name)
    }

    expect clerk().post("{amendments}?preview=true", body).status() == 200
    expect clerk().get(amendments).int_at("items.size") == 0

    filed = clerk().post("{amendments}?preview=false", body)
    expect filed.status() == 201 and filed.int_at("returns.0.number") == 1
    expect filed.json_at("returns.0.due") == "-2.50"
  })
}

fn Write.is_for(self, method: Str, pattern: Str) -> Bool {
  @method == method
    and scenarios.fill_in_path(pattern, @path.split('/').map(part => Text(part))).has(@path)
}

test "each route that writes has a row in the table of writes" {
  with_server(() => {
    routes = scenarios.served_routes().filter(((method, _)) => method != "GET")
    expect routes.size == Write.all.size
    for (method, pattern) in routes { expect Write.all.any(write => write.is_for(method, pattern)) }
  })
}

// Each has the name that's refused. The last two are those that one route takes.
const odd_queries: List<(Text, Text)> = [
  ("x=1", "x"),
  ("dry_run", "dry_run"),
  ("&limit=", "limit"),
  ("PREVIEW=true", "PREVIEW"),
  ("preview+=true", "preview "),
  ("preview%3Dtrue", "preview=true"),
  ("%C3%A9=1", "é"),
  ("preview=true", "preview"),
  ("accept_unexplained_miles=0", "accept_unexplained_miles"),
]

table takes(write: Write) -> Str {
  :close => "accept_unexplained_miles"
  :amend => "preview"
  else   => ""
}

test "no write with a query name that it doesn't take saves anything" {
  write = each(Write.all)
  with_server(() => {
    (sender, before) = (scenes.prepare_writes().with_header("idempotency-key", "k"), saved_rows())
    for (query, name) in odd_queries.filter(((_, name)) => name != takes(write)) {
      expect refuses(sender.call(write.method, "{write.path}?{query}", write.body), name)
    }

    expect sender.call(write.method, "{write.path}?=true", write.body).status() == 400
    expect saved_rows() == before

    // It would have been saved otherwise, and a used key doesn't hide the mistake.
    expect sender.call(write.method, "{write.path}?", write.body).status() is 200 | 201 | 204
    expect saved_rows() != before
    expect refuses(sender.call(write.method, "{write.path}?x=1", write.body), "x")
  })
}

test "a 401 or a 403 comes before an unknown name, and a read ignores one" {
  with_server(() => {
    _ = scenes.prepare_writes()
    bo = add_driver("bo")
    for write in Write.all {
      path = "{write.path}?x=1"
      expect anonymous().call(write.method, path, write.body).status() == 401
      expect bo.call(write.method, path, write.body).status()
        == if write is :add_entry | :void_entry { 400 } else { 403 }
    }

    for path in ["/healthz", "/regions", "/trucks/1/entries", "/quarters/2026-Q3/amendments"] {
      expect clerk().get("{path}?x=1").status() == 200
    }
  })
}

test "a close takes no body but an empty one, even once the quarter is closed" {
  with_log(
    may_trip(),
    () => for status in ["open", "closed"] {
      for body in [
        `{"accept_unexplained_miles":0}`,
        `{"a":null}`,
        `{}{}`,
        `{`,
        "[]",
        "null",
        `""`,
        "preview=true",
        " ",
      ] {
        expect clerk().post(close, body).status() == 400
      }

      expect clerk().post(close, "preview=true", :form).status() == 400
      expect clerk().get("/quarters/2026-Q2").text_at("status") == status
      for body in ["", `{}`, "\{ }\n"] { expect clerk().post(close, body).status() == 200 }
    },
  )
}

fn reads_at_once(reader: TestClient, path: Str) -> Bool {
  reader.with_timeout(2s).get(path).end is :status(200)
}

// Every report reads the rates, so this holds up a close, an amendment or a preview.
fn stall() -> Statement { "lock table rate" }

test "drivers wait for a long amendment, and reads go on meanwhile" {
  with_log(may_trip(), () => {
    expect close_quarter("2026-Q2").status() == 200
    (ann, logs) = (add_driver("ann"), List.filled_by(40, i => scenes.add_truck("U{i}")))
    july = scenes.reading("checkpoint", "2026-07-02T08:00:00Z", "100", "TX")
    (filed, (statuses, _)) = stalls.while_locked(
      stall(),
      45s,
      () => stalls.staggered(
        () => amend_quarter("2026-Q2", new_rate),
        () => tasks.all(
          () => tasks.map(logs, path => ann.post(path, july).status()),
          () => for _ in 0..2 {
            _ = tasks.sleep(15s)
            expect reads_at_once(ann, "/time_zone") and reads_at_once(ann, "/trucks")
          },
        ),
      ),
    )

    expect filed.status() == 201 and statuses == List.filled(40, 201)
    for path in logs { expect ann.get(path).int_at("items.size") == 1 }
  })
}

// What holds the lock on writes. The last is another copy of the server, which may have had
// several closes in a row.
table Holder | path: Str                 | body: Str                               | status: Int | time: Duration {
  closing    | "/quarters/2026-Q3/close" | ""                                      | 200         | 4m
  amending   | amendments                | with_reason(new_rate)                   | 201         | 4m
  previewing | "/quarters/2026-Q2/amendments?preview=true" | with_reason(new_rate) | 200         | 4m
  elsewhere  | ""                        | ""                                      | 0           | 20m
}

// Runs `scene` while the lock on writes is held.
fn Holder.during<T: Owned>(self, scene: concurrent fn() -> T) -> T {
  if self is :elsewhere {
    return stalls.while_locked("select pg_advisory_xact_lock(1)", @time, scene)
  }

  (reply, result) = stalls.while_locked(stall(), @time, () => {
    stalls.staggered(() => patient(clerk()).post(@path, @body), scene)
  })

  expect reply.status() == @status
  result
}

fn patient(client: TestClient) -> TestClient { client.with_timeout(1h) }

fn expect_reads_go_on(reader: TestClient) {
  _ = tasks.sleep(10s)
  for path in ["/time_zone", "/trucks", "/trucks/1/entries", "/quarters/2026-Q2/amendments"] {
    expect reads_at_once(reader, path)
  }
}

fn october_checkpoint(odometer: Int) -> Text {
  scenes.reading("checkpoint", "2026-10-02T08:00:00Z", "{odometer}", "OK")
}

test "a hundred writes get their usual answers, whatever they wait for and however long" {
  set_time_limit(5m)
  holder = each(Holder.all)
  with_log(may_trip(), () => {
    expect close_quarter("2026-Q2").status() == 200
    ann = patient(add_driver("ann"))
    expect ann.post(log, october_checkpoint(1600)).int_at("id") == 4
    (replies, _) = holder.during(
      () => tasks.all(
        () => tasks.map_index(100, i => match i {
          0 => ann.delete("/entries/4")
          1 => ann.delete("/entries/5000")
          2 => ann.post(log, october_checkpoint(1599))
          3 => patient(clerk()).put("/time_zone", `{"name":"America/Chicago"}`)
          4 => patient(clerk()).put("/quarters/2026-Q4/rates/TX", `{"per_gallon":0.5}`)
          else => ann.post(log, october_checkpoint(1600 + i))
        }),
        () => expect_reads_go_on(clerk()),
      )
    )

    expect replies.map(reply => reply.status()) == [204, 404, 409, 204, 204] + List.filled(95, 201)
    expect ann.get(log).int_at("items.size") == 96
  })
}

// As an amendment does with the trucks that it corrects, this keeps any write from being saved.
test "no kind of write holds up reads while it waits" {
  set_time_limit(5m)
  write = each(Write.all)
  everything: Statement = """
    do $$ begin
      perform pg_advisory_xact_lock(1);
      lock table account, region, border, truck in exclusive mode;
    end $$
    """
  with_server(() => {
    cy = scenes.prepare_writes()
    (statuses, _) = stalls.while_locked(
      everything,
      20s,
      () => tasks.all(
        () => tasks.map_index(20, _ => cy.call(write.method, write.path, write.body).status()),
        () => expect_reads_go_on(cy),
      ),
    )

    expect statuses.any(status => status < 300) and statuses.all(status => status < 500)
  })
}

test "a driver is shut out at once while their writes wait, and none of those is saved" {
  holder = each(Holder.amending, Holder.elsewhere)
  with_log(may_trip(), () => {
    expect close_quarter("2026-Q2").status() == 200
    ann = patient(add_driver("ann"))
    (statuses, replaced) = holder.during(
      () => stalls.staggered(
        () => tasks.map_index(3, i => ann.post(log, october_checkpoint(1600 + i)).status()),
        () => clerk().with_timeout(2s).post("/accounts/2/token", ""),
      )
    )

    expect replaced.end is :status(201) and statuses == [401, 401, 401]
    expect clerk().get(log).int_at("items.size") == 3
  })
}

test "a retry that waits gets the first reply, whether that came earlier or is waiting too" {
  holder = each(Holder.amending, Holder.elsewhere)
  with_log(may_trip(), () => {
    expect close_quarter("2026-Q2").status() == 200
    ann = patient(add_driver("ann"))
    senders = ["a", "b"].map(key => ann.with_header("idempotency-key", key))
    earlier = senders[0].post(log, october_checkpoint(1600))
    replies = holder.during(() => {
      tasks.map([0, 1, 1], i => senders[i].post(log, october_checkpoint(1600 + i)))
    })

    expect replies.all(reply => reply.status() == 201)
    expect replies[0].body == earlier.body and replies[1].body == replies[2].body
    expect ann.get(log).int_at("items.size") == 2
  })
}

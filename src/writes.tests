import keys { KeyChecks }
import sql { Statement }
import tasks
import server/scenarios { Reply, TestClient, anonymous }
import server/test_db
import ./scenes { Write, add_driver, clerk, with_may_trip, with_server }

with scenarios
with Keys, KeyChecks = scenes.fake_keys()

const close: Str = "/quarters/2026-Q2/close"
const amendments: Str = "/quarters/2026-Q2/amendments"
const new_rate: Str = `{"reason":"a typo","rates":{"TX":0.25}}`

fn refuses(reply: Reply, name: Str) -> Bool {
  reply.status() == 400 and reply.text_at("error").starts_with("{name}: ")
}

test "a clerk who only meant to look closes and voids nothing" {
  with_may_trip(() => {
    expect refuses(clerk().post("{close}?preview=true", ""), "preview")
    expect refuses(clerk().post("{close}?accept_unexplained_mile=0", ""), "accept_unexplained_mile")
    expect clerk().post(close, `{"preview":true}`).status() == 400
    expect add_driver("ann").post("{close}?preview=true", "").status() == 403
    expect refuses(clerk().delete("/entries/3?preview=true"), "preview")

    expect clerk().get("/quarters/2026-Q2?x=1").text_at("status") == "open"
    expect clerk().post(close, `{}`).json_at("refundable") == "19.50"
  })
}

test "a clerk who only meant to look files no amendment" {
  with_may_trip(() => {
    expect clerk().post(close, "").status() == 200
    for (query, name) in [
      ("preveiw=true", "preveiw"),
      ("Preview=true", "Preview"),
      ("preview=true&dry_run=true", "dry_run"),
    ] {
      expect refuses(clerk().post("{amendments}?{query}", new_rate), name)
    }

    expect clerk().post("{amendments}?preview=true", new_rate).status() == 200
    expect clerk().get(amendments).int_at("items.size") == 0

    filed = clerk().post("{amendments}?preview=false", new_rate)
    expect filed.status() == 201 and filed.int_at("returns.0.number") == 1
    expect filed.json_at("returns.0.due") == "-2.50"
  })
}

fn Write.is_for(self, method: Str, pattern: Str) -> Bool {
  @method == method
    and scenarios.fill_in_path(pattern, @path.split('/').map(part => Text(part))).has(@path)
}

test "each route that writes has a row in the table of writes" {
  with_server(() => {
    routes = scenarios.served_routes().filter(((method, _)) => method != "GET")
    expect routes.size == Write.all.size
    for (method, pattern) in routes { expect Write.all.any(write => write.is_for(method, pattern)) }
  })
}

fn every_row() -> List<List<Text?>> {
  test_db.rows("""
    select query_to_xml(format('select * from %I', tablename), true, true, '')::text from pg_tables
    where schemaname = 'public' and left(tablename, 3) <> 'st_' order by tablename
    """)
}

// Each has the name that's refused. The last two are those that one route takes.
const odd_queries: List<(Text, Text)> = [
  ("x=1", "x"),
  ("dry_run", "dry_run"),
  ("&limit=", "limit"),
  ("PREVIEW=true", "PREVIEW"),
  ("preview+=true", "preview "),
  ("preview%3Dtrue", "preview=true"),
  ("%C3%A9=1", "é"),
  ("preview=true", "preview"),
  ("accept_unexplained_miles=0", "accept_unexplained_miles"),
]

table takes(write: Write) -> Str {
  :close => "accept_unexplained_miles"
  :amend => "preview"
  else   => ""
}

test "no write with a query name that it doesn't take saves anything" {
  write = each(Write.all)
  with_server(() => {
    (sender, before) = (scenes.prepare_writes().with_header("idempotency-key", "k"), every_row())
    for (query, name) in odd_queries.filter(((_, name)) => name != takes(write)) {
      expect refuses(sender.call(write.method, "{write.path}?{query}", write.body), name)
    }

    expect sender.call(write.method, "{write.path}?=true", write.body).status() == 400
    expect every_row() == before

    // It would have been saved otherwise, and a used key doesn't hide the mistake.
    expect sender.call(write.method, "{write.path}?", write.body).status() is 200 | 201 | 204
    expect every_row() != before
    expect refuses(sender.call(write.method, "{write.path}?x=1", write.body), "x")
  })
}

test "a 401 or a 403 comes before an unknown name, and a read ignores one" {
  with_server(() => {
    _ = scenes.prepare_writes()
    bo = add_driver("bo")
    for write in Write.all {
      path = "{write.path}?x=1"
      expect anonymous().call(write.method, path, write.body).status() == 401
      expect bo.call(write.method, path, write.body).status()
        == if write is :add_entry | :void_entry { 400 } else { 403 }
    }

    for path in ["/healthz", "/regions", "/trucks/1/entries", "/quarters/2026-Q3/amendments"] {
      expect clerk().get("{path}?x=1").status() == 200
    }
  })
}

test "a close takes no body but an empty one, even once the quarter is closed" {
  with_may_trip(
    () => for status in ["open", "closed"] {
      for body in [
        `{"accept_unexplained_miles":0}`,
        `{"a":null}`,
        `{}{}`,
        `{`,
        "[]",
        "null",
        `""`,
        "preview=true",
        " ",
      ] {
        expect clerk().post(close, body).status() == 400
      }

      expect clerk().post(close, "preview=true", :form).status() == 400
      expect clerk().get("/quarters/2026-Q2").text_at("status") == status
      for body in ["", `{}`, "\{ }\n"] { expect clerk().post(close, body).status() == 200 }
    }
  )
}

// Returns the logs of this many more trucks.
fn add_trucks(count: Int) -> List<Text> { List.filled_by(count, i => scenes.add_truck("U{i}")) }

fn july_checkpoint(odometer: Int = 100) -> Text {
  scenes.reading("checkpoint", "2026-07-02T08:00:00Z", "{odometer}", "TX")
}

fn reads_at_once(reader: TestClient, path: Str) -> Bool {
  reader.with_timeout(2s).get(path).end is :status(200)
}

// Every report reads the rates, so this holds up a close, an amendment or a preview.
fn stall() -> Statement { "lock table rate" }

test "drivers wait for a long amendment, and reads go on meanwhile" {
  with_may_trip(() => {
    expect clerk().post(close, "").status() == 200
    (ann, logs) = (add_driver("ann"), add_trucks(40))
    (filed, (statuses, _)) = scenes.while_locked(
      stall(),
      45s,
      () => tasks.all(
        () => clerk().post(amendments, new_rate),
        () => {
          _ = tasks.sleep(500ms)
          tasks.all(
            () => tasks.map(logs, log => ann.post(log, july_checkpoint()).status()),
            () => for _ in 0..2 {
              _ = tasks.sleep(15s)
              expect reads_at_once(ann, "/time_zone") and reads_at_once(ann, "/trucks")
            },
          )
        },
      ),
    )

    expect filed.status() == 201 and statuses == List.filled(40, 201)
    for log in logs { expect ann.get(log).int_at("items.size") == 1 }
  })
}

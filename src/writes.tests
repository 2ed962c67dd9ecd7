// Every route that writes refuses a query name that it doesn't take. turns.tests has how they wait.
import keys { KeyChecks }
import server/scenarios { Reply, anonymous }
import ./scenes { Write, add_driver, clerk, close_quarter, saved_rows, with_reason, with_server }
import ./trips { may_trip, with_log }

with scenarios
with Keys, KeyChecks = scenes.fake_keys()

const close: Str = "/quarters/2026-Q2/close"
const amendments: Str = "/quarters/2026-Q2/amendments"

fn refuses(reply: Reply, name: Str) -> Bool {
  reply.status() == 400 and reply.text_at("error").starts_with("{name}: ")
}

test "a clerk who only meant to look closes and voids nothing" {
  with_log(may_trip(), () => {
    expect refuses(clerk().post("{close}?preview=true", ""), "preview")
    expect refuses(clerk().post("{close}?accept_unexplained_mile=0", ""), "accept_unexplained_mile")
    expect clerk().post(close, `{"preview":true}`).status() == 400
    expect add_driver("ann").post("{close}?preview=true", "").status() == 403
    expect refuses(clerk().delete("/entries/3?preview=true"), "preview")

    expect clerk().get("/quarters/2026-Q2?x=1").text_at("status") == "open"
    expect clerk().post(close, `{}`).json_at("refundable") == "19.50"
  })
}

test "a clerk who only meant to look files no amendment" {
  body = with_reason(`"rates":{"TX":0.25}`)
  with_log(may_trip(), () => {
    expect close_quarter("2026-Q2").status() == 200
    for (query, name) in [
      ("preveiw=true", "preveiw"),
      ("Preview=true", "Preview"),
      ("preview=true&dry_run=true", "dry_run"),
    ] {
      expect refuses(clerk().post("{amendments}?{query}", body), name)
    }

    expect clerk().post("{amendments}?preview=true", body).status() == 200
    expect clerk().get(amendments).int_at("items.size") == 0

    filed = clerk().post("{amendments}?preview=false", body)
    expect filed.status() == 201 and filed.int_at("returns.0.number") == 1
    expect filed.json_at("returns.0.due") == "-2.50"
  })
}

fn Write.is_for(self, method: Str, pattern: Str) -> Bool {
  @method == method
    and scenarios.fill_in_path(pattern, @path.split('/').map(part => Text(part))).has(@path)
}

test "each route that writes has a row in the table of writes" {
  with_server(() => {
    routes = scenarios.served_routes().filter(((method, _)) => method != "GET")
    expect routes.size == Write.all.size
    for (method, pattern) in routes { expect Write.all.any(write => write.is_for(method, pattern)) }
  })
}

// Each has the name that's refused. The last two are those that one route takes.
const odd_queries: List<(Text, Text)> = [
  ("x=1", "x"),
  ("dry_run", "dry_run"),
  ("&limit=", "limit"),
  ("PREVIEW=true", "PREVIEW"),
  ("preview+=true", "preview "),
  ("preview%3Dtrue", "preview=true"),
  ("%C3%A9=1", "é"),
  ("preview=true", "preview"),
  ("accept_unexplained_miles=0", "accept_unexplained_miles"),
]

table takes(write: Write) -> Str {
  :close => "accept_unexplained_miles"
  :amend => "preview"
  else   => ""
}

test "no write with a query name that it doesn't take saves anything" {
  write = each(Write.all)
  with_server(() => {
    (sender, before) = (scenes.prepare_writes().with_header("idempotency-key", "k"), saved_rows())
    for (query, name) in odd_queries.filter(((_, name)) => name != takes(write)) {
      expect refuses(sender.call(write.method, "{write.path}?{query}", write.body), name)
    }

    expect sender.call(write.method, "{write.path}?=true", write.body).status() == 400
    expect saved_rows() == before

    // It would have been saved otherwise, and a used key doesn't hide the mistake.
    expect sender.call(write.method, "{write.path}?", write.body).status() is 200 | 201 | 204
    expect saved_rows() != before
    expect refuses(sender.call(write.method, "{write.path}?x=1", write.body), "x")
  })
}

test "a 401 or a 403 comes before an unknown name, and a read ignores one" {
  with_server(() => {
    _ = scenes.prepare_writes()
    bo = add_driver("bo")
    for write in Write.all {
      path = "{write.path}?x=1"
      expect anonymous().call(write.method, path, write.body).status() == 401
      expect bo.call(write.method, path, write.body).status()
        == if write is :add_entry | :void_entry { 400 } else { 403 }
    }

    for path in ["/healthz", "/regions", "/trucks/1/entries", "/quarters/2026-Q3/amendments"] {
      expect clerk().get("{path}?x=1").status() == 200
    }
  })
}

test "a close takes no body but an empty one, even once the quarter is closed" {
  with_log(
    may_trip(),
    () => for status in ["open", "closed"] {
      for body in [
        `{"accept_unexplained_miles":0}`,
        `{"a":null}`,
        `{}{}`,
        `{`,
        "[]",
        "null",
        `""`,
        "preview=true",
        " ",
      ] {
        expect clerk().post(close, body).status() == 400
      }

      expect clerk().post(close, "preview=true", :form).status() == 400
      expect clerk().get("/quarters/2026-Q2").text_at("status") == status
      for body in ["", `{}`, "\{ }\n"] { expect clerk().post(close, body).status() == 200 }
    },
  )
}

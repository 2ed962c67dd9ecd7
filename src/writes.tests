import keys { KeyChecks }
import server/scenarios { Reply }
import ./scenes { add_driver, clerk, with_may_trip }

with scenarios
with Keys, KeyChecks = scenes.fake_keys()

const close: Str = "/quarters/2026-Q2/close"
const amendments: Str = "/quarters/2026-Q2/amendments"
const new_rate: Str = `{"reason":"a typo","rates":{"TX":0.25}}`

fn refuses(reply: Reply, name: Str) -> Bool {
  reply.status() == 400 and reply.text_at("error").starts_with("{name}: ")
}

test "a clerk who only meant to look closes and voids nothing" {
  with_may_trip(() => {
    expect refuses(clerk().post("{close}?preview=true", ""), "preview")
    expect refuses(clerk().post("{close}?accept_unexplained_mile=0", ""), "accept_unexplained_mile")
    expect clerk().post(close, `{"preview":true}`).status() == 400
    expect add_driver("ann").post("{close}?preview=true", "").status() == 403
    expect refuses(clerk().delete("/entries/3?preview=true"), "preview")

    expect clerk().get("/quarters/2026-Q2?x=1").text_at("status") == "open"
    expect clerk().post(close, `{}`).json_at("refundable") == "19.50"
  })
}

test "a clerk who only meant to look files no amendment" {
  with_may_trip(() => {
    expect clerk().post(close, "").status() == 200
    for (query, name) in [
      ("preveiw=true", "preveiw"),
      ("Preview=true", "Preview"),
      ("preview=true&dry_run=true", "dry_run"),
    ] {
      expect refuses(clerk().post("{amendments}?{query}", new_rate), name)
    }

    expect clerk().post("{amendments}?preview=true", new_rate).status() == 200
    expect clerk().get(amendments).int_at("items.size") == 0

    filed = clerk().post("{amendments}?preview=false", new_rate)
    expect filed.status() == 201 and filed.int_at("returns.0.number") == 1
    expect filed.json_at("returns.0.due") == "-2.50"
  })
}

import keys { KeyChecks }
import time
import server/scenarios { anonymous, kill, move_clock, start }
import ./scenes {
  add_driver, add_truck, adding, amend_quarter, by_region, clerk, close_quarter, fill, log, reading,
  set_rate, set_zone, submit, with_server,
}
import ./trips { evening_receipt, evening_trip, may_trip, with_log }

with scenarios
with Keys, KeyChecks = scenes.fake_keys()

fn expect_utc_figures() {
  expect clerk().get("/time_zone").body == `{"name":"UTC"}`
  expect by_region("2026-Q2", "refundable") == "TX 20.00"
  expect by_region("2026-Q3", "owed") == "OK 0.00, TX 10.00"
  expect by_region("2026-Q3", "refundable") == "OK 9.50, TX 0.00"
}

fn expect_chicago_figures() {
  expect clerk().get("/time_zone").body == `{"name":"America/Chicago"}`
  expect by_region("2026-Q2", "miles") == "OK 300.0, TX 300.0"
  expect by_region("2026-Q2", "refundable") == "OK 9.50, TX 10.00"
  expect by_region("2026-Q3", "miles") == ""
  for total in ["owed", "refundable"] {
    expect clerk().get("/quarters/2026-Q3").json_at(total) == "0.00"
  }
}

test "open quarters follow the zone at once, and it outlasts a restart" {
  with_log(evening_trip(), () => {
    expect_utc_figures()
    set_zone("America/Chicago")
    expect_chicago_figures()
    kill()
    start([])
    expect_chicago_figures()
    set_zone("UTC")
    expect_utc_figures()
  })
}

test "an entry's quarter goes by its moment, and not by the offset that it was written with" {
  with_log(evening_trip(), () => {
    set_zone("America/Chicago")
    submit([reading("checkpoint", "2026-06-30T23:59:59-05:00", "1650", "OK")])
    submit([reading("checkpoint", "2026-06-30T22:00:00-07:00", "1651", "OK")])
    expect by_region("2026-Q2", "miles") == "OK 350.0, TX 300.0"
    expect by_region("2026-Q3", "miles") == "OK 1.0"
    expect clerk().get(log).text_at("items.4.at") == "2026-07-01T05:00:00.000Z"
  })
}

test "a year ends at the zone's midnight in winter" {
  with_log(evening_trip(), () => {
    other = add_truck("T2")
    submit([reading("checkpoint", "2026-12-31T12:00:00Z", "100", "TX")], to: other)
    submit([reading("checkpoint", "2027-01-01T05:59:59Z", "500", "TX")], to: other)
    submit([reading("checkpoint", "2027-01-01T06:00:00Z", "501", "TX")], to: other)
    set_zone("America/Chicago")
    expect by_region("2026-Q4", "miles") == "TX 400.0" and by_region("2027-Q1", "miles") == "TX 1.0"
    set_zone("America/Phoenix")
    expect by_region("2026-Q4", "miles") == "TX 401.0" and by_region("2027-Q1", "miles") == ""
  })
}

test "east of UTC, a quarter ends earlier" {
  with_log(evening_trip(), () => {
    submit([reading("checkpoint", "2026-06-30T22:00:00Z", "1400", "OK")])
    expect by_region("2026-Q2", "miles") == "OK 100.0, TX 300.0"
    expect by_region("2026-Q3", "miles") == "OK 200.0, TX 0.0"
    set_zone("Europe/Berlin")
    expect by_region("2026-Q2", "miles") == "TX 300.0"
    expect by_region("2026-Q3", "miles") == "OK 300.0, TX 0.0"
  })
}

fn set_clock(to: Str) {
  move_clock((time.parse(to) else panic("that's no time")) - Clock.now())
}

test "the zone decides when a quarter is over, what its close freezes and what may amend it" {
  with_log(evening_trip(), () => {
    set_zone("America/Chicago")
    set_clock("2026-07-01T04:59:00Z")
    expect close_quarter("2026-Q2").text_at("code") == "quarter_not_over"
    set_clock("2026-07-01T05:01:00Z")
    expect close_quarter("2026-Q2").json_at("refundable") == "19.50"
    expect clerk().post(log, evening_receipt()).text_at("code") == "quarter_closed"
    submit([reading("checkpoint", "2026-07-01T05:00:00Z", "1700", "OK")])
    expect set_rate("2026-Q3", "OK", "0.29").status() == 204
    expect set_rate("2026-Q2", "OK", "0.29").text_at("code") == "quarter_closed"

    filed = amend_quarter("2026-Q2", adding([evening_receipt()]))
    expect filed.json_at("returns.0.changes") == `{"OK":-2.85,"TX":3.00}`
    expect filed.json_at("returns.0.due") == "0.15"
    expect amend_quarter("2026-Q2", `"void":[4]`).status() == 400
  })
}

test "a carrier that has already closed a quarter can set its zone" {
  with_log(evening_trip(), () => {
    other = add_truck("T2")
    submit([reading("checkpoint", "2026-02-10T08:00:00Z", "100", "TX")], to: other)
    submit([reading("checkpoint", "2026-02-10T12:00:00Z", "300", "TX")], to: other)
    expect close_quarter("2026-Q1").status() == 200
    set_zone("America/Chicago")
    expect close_quarter("2026-Q2").json_at("refundable") == "19.50"
  })
}

test "only a clerk sets the zone, and only to a name from the IANA database" {
  with_server(() => {
    for name in [
      "America/Dallas",
      "-05:00",
      "",
      "america/chicago",
      "UTC+5",
      "localtime",
      `UTC\u0000`,
    ] {
      refused = clerk().put("/time_zone", "\{\"name\":\"{name}\"}")
      expect refused.status() == 400 and refused.text_at("code") == "unknown_time_zone"
    }

    ann = add_driver("ann")
    expect ann.put("/time_zone", `{"name":"America/Chicago"}`).status() == 403
    expect ann.get("/time_zone").body == `{"name":"UTC"}`
    expect anonymous().get("/time_zone").status() == 401

    set_zone("US/Central")
    expect ann.get("/time_zone").body == `{"name":"US/Central"}`
  })
}

test "the earliest entry that's accepted has a quarter, in any zone" {
  name = each("America/Chicago", "Europe/Berlin")
  with_log(evening_trip(), () => {
    set_zone(name)
    submit([fill("full_fill", "1970-01-01T00:00:00Z", "0", "TX", "10")])
    expect set_rate("1970-Q1", "TX", "0.20").status() == 204
    expect close_quarter("1970-Q1").json_at("refundable") == "2.00"
    expect clerk().get("/quarters/9998-Q4").status() == 200
  })
}

test "after a move west, the hours since a closed quarter's end stay in the next one" {
  with_log(evening_trip(), () => {
    original = close_quarter("2026-Q2").body
    set_zone("America/Chicago")
    set_clock("2026-07-01T03:00:00Z")
    expect close_quarter("2026-Q2").body == original
    expect by_region("2026-Q3", "refundable") == "OK 9.50, TX 0.00"
    expect amend_quarter("2026-Q2", `"rates":{"OK":0.19}`).json_at("returns.0.changes") == `{}`
    expect amend_quarter("2026-Q2", `"void":[3]`).status() == 400
    submit([evening_receipt()])

    set_clock("2027-02-01T00:00:00Z")
    expect close_quarter("2026-Q4").text_at("code") == "earlier_quarter_open"
    expect close_quarter("2026-Q3").json_at("regions.0.bought_gallons") == "130.000"
    expect amend_quarter("2026-Q3", `"void":[4]`).json_at("returns.0.due") == "-0.15"
  })
}

test "after a move east, a closed quarter's last hours aren't counted again" {
  name = each("UTC", "Europe/Berlin")
  with_log(evening_trip(), () => {
    set_zone("America/Chicago")
    expect close_quarter("2026-Q2").json_at("refundable") == "19.50"
    set_zone(name)
    expect clerk().post(log, evening_receipt()).text_at("code") == "quarter_closed"
    expect set_rate("2026-Q3", "OK", "0.29").status() == 204
    expect close_quarter("2026-Q3").json_at("regions") == "[]"

    expect amend_quarter("2026-Q3", adding([evening_receipt()])).status() == 400
    expect amend_quarter("2026-Q3", `"rates":{"OK":0.19}`).status() == 201
    filed = amend_quarter("2026-Q2", adding([evening_receipt()]))
    expect filed.int_at("returns.size") == 1 and filed.json_at("returns.0.due") == "0.15"
  })
}

// Truck 2 buys fuel at 8 in the evening on December 31 in Chicago.
fn with_new_years_fill(scene: fn()) {
  with_log(may_trip(), priced: ["2025-Q4", "2026-Q1"], () => {
    submit([fill("partial_fill", "2026-01-01T02:00:00Z", "100", "TX", "10")], to: add_truck("T2"))
    scene()
  })
}

test "after a move west, the hours since a closed year's end stay in the next one" {
  with_new_years_fill(() => {
    expect close_quarter("2025-Q4").json_at("refundable") == "0.00"
    set_zone("America/Chicago")
    expect clerk().get("/quarters/2026-Q1").json_at("refundable") == "2.00"
  })
}

test "after a move east, a closed year's last hours aren't counted again" {
  with_new_years_fill(() => {
    set_zone("America/Chicago")
    expect close_quarter("2025-Q4").json_at("refundable") == "2.00"
    set_zone("UTC")
    expect clerk().get("/quarters/2026-Q1").json_at("regions") == "[]"
  })
}

test "an empty quarter that was left open takes no entry from the closed one after it" {
  with_log(evening_trip(), () => {
    set_zone("Pacific/Auckland")
    expect close_quarter("2026-Q3").json_at("refundable") == "19.50"
    set_zone("America/Chicago")
    expect close_quarter("2026-Q2").json_at("regions") == "[]"
  })
}

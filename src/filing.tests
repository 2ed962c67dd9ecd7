import keys { KeyChecks }
import server/scenarios { kill, start }
import ./scenes {
  add_driver, add_truck, clerk, close_quarter, crossing, fill, log, reading, set_rate, submit,
}
import ./trips { may_trip, round_trip, two_fills, with_log, with_round_trip }

with scenarios
with Keys, KeyChecks = scenes.fake_keys()

test "quarters close in order, once they're over and have their rates" {
  with_log(round_trip(), priced: [], () => {
    expect close_quarter("2027-Q1").text_at("code") == "quarter_not_over"
    expect close_quarter("2026-Q4").text_at("code") == "earlier_quarter_open"
    expect close_quarter("2026-Q3").text_at("code") == "missing_rate"
    expect set_rate("2026-Q3", "TX", "0.20").status() == 204
    expect add_driver("ann").post("/quarters/2026-Q3/close", "").status() == 403
    expect clerk().get("/quarters/2026-Q3").text_at("status") == "open"
    expect close_quarter("2026-Q3").text_at("status") == "closed"
  })
}

test "a jump stops the close until the missing crossings are entered, even over the quarter's end" {
  arrival = each("2026-12-31T20:00:00Z", "2027-01-02T00:00:00Z")
  with_round_trip(() => {
    submit([
      reading("trip_start", "2026-12-31T08:00:00Z", "1600", "TX"),
      reading("trip_end", arrival, "2000", "KS"),
    ])
    expect close_quarter("2026-Q4").text_at("code") == "region_jump"

    submit([
      crossing("2026-12-31T10:00:00Z", "1700", "TX", "OK"),
      crossing("2026-12-31T15:00:00Z", "1950", "OK", "KS"),
    ])
    expect close_quarter("2026-Q4").json_at("unexplained_miles") == "0.0"
  })
}

test "a closed quarter never changes" {
  with_round_trip(() => {
    closed = close_quarter("2026-Q4").body
    late = fill("full_fill", "2026-12-31T23:59:59.999999Z", "1600", "TX", "5")
    expect clerk().post(log, late).text_at("code") == "quarter_closed"
    expect clerk().delete("/entries/2").text_at("code") == "quarter_closed"
    expect set_rate("2026-Q4", "TX", "0.50").status() == 409

    submit([fill("full_fill", "2027-01-01T00:00:00Z", "2000", "KS", "5")])
    expect clerk().delete("/borders/TX/OK").status() == 204
    expect clerk().patch("/trucks/1", `{"tank_gallons":10}`).status() == 200
    kill()
    start([])
    expect clerk().get("/quarters/2026-Q4").body == closed
      and close_quarter("2026-Q4").body == closed
  })
}

test "a tank that's burned across the quarter's end is taxed once, where it was burned" {
  with_round_trip(() => {
    submit([
      reading("trip_start", "2026-12-30T08:00:00Z", "1600", "TX"),
      crossing("2026-12-30T10:00:00Z", "1700", "TX", "OK"),
      fill("partial_fill", "2026-12-31T10:00:00Z", "1900", "OK", "20"),
    ])
    closed = close_quarter("2026-Q4")
    expect closed.json_at("unmeasured_miles") == "300.0"
    expect closed.json_at("trucks.0.consumed_gallons") == "100.000"

    submit([fill("full_fill", "2027-01-01T10:00:00Z", "2000", "OK", "60")])
    next = clerk().get("/quarters/2027-Q1")
    expect next.json_at("trucks.0.burned_gallons.regions") == `{"TX":20.000,"OK":60.000}`
    expect next.json_at("trucks.0.miles.regions") == `{"OK":100.0}`
  })
}

test "a flagged purchase doesn't stop a close, and counts as bought and as burned" {
  with_log(may_trip(), () => {
    submit([fill("full_fill", "2026-05-02T08:00:00Z", "1900", "OK", "500")])
    closed = close_quarter("2026-Q2")
    expect closed.int_at("implausible_purchases.size") == 1
    expect closed.int_at("implausible_purchases.0.purchase.id") == 4
    expect closed.json_at("implausible_purchases.0.room") == "110.000"
    expect closed.text_at("regions.0.region") == "OK"
    expect closed.json_at("regions.0.burned_gallons") == "550.000"
    expect closed.json_at("regions.0.bought_gallons") == "600.000"
    expect closed.text_at("status") == "closed" and closed.json_at("refundable") == "19.50"
  })
}

test "a quarter with no border readings doesn't close" {
  with_log(two_fills("OK"), () => {
    refused = close_quarter("2026-Q3")
    expect refused.status() == 409 and refused.text_at("code") == "missing_legs"
    expect refused.text_at("error").contains("900.0")

    submit([crossing("2026-07-02T14:00:00Z", "1300", "TX", "OK")])
    closed = close_quarter("2026-Q3")
    expect closed.text_at("status") == "closed"
    expect closed.json_at("regions.0.refundable") == "9.50"
    expect closed.json_at("regions.1.refundable") == "10.00"
  })
}

test "a clerk accepts missing legs by giving exactly their miles, which changes no figure" {
  with_log(two_fills("OK"), () => {
    for miles in ["899.9", "900.1", "0", "99999999999999999999"] {
      refused = close_quarter("2026-Q3", accepting: miles)
      expect refused.status() == 409 and refused.body == close_quarter("2026-Q3").body
    }

    open = clerk().get("/quarters/2026-Q3")
    closed = close_quarter("2026-Q3", accepting: "900")
    expect closed.text_at("status") == "closed" and closed.json_at("unexplained_miles") == "900.0"
    expect closed.json_at("owed") == "0.00" and closed.json_at("refundable") == "48.50"
    expect closed.body.cut_text("\"quarter\":").1 == open.body.cut_text("\"quarter\":").1
    expect close_quarter("2026-Q3").body == closed.body
    expect close_quarter("2026-Q3", accepting: "1").body == closed.body
  })
}

test "a figure that isn't miles is always a bad request" {
  with_log(two_fills("OK"), () => {
    expect close_quarter("2026-Q1").status() == 200

    // One is closed, one has no missing leg, one has one, and one isn't over.
    for quarter in ["2026-Q1", "2026-Q2", "2026-Q3", "2027-Q1"] {
      for miles in ["abc", "-900", "-0.1", "900.05", "900.00", "9e2", "9.0.0", ".", ""] {
        expect close_quarter(quarter, accepting: miles).status() == 400
      }
    }

    expect close_quarter("2026-Q2", accepting: "12.5").json_at("unexplained_miles") == "0.0"
  })
}

test "the other refusals come before missing legs, and accepting overrides none of them" {
  query = each("", "?accept_unexplained_miles=900")
  with_log(two_fills("KS"), priced: ["2026-Q3"], () => {
    expect set_rate("2026-Q3", "KS", "0.26").status() == 204
    submit([
      fill("full_fill", "2026-10-02T08:00:00Z", "2800", "OK", "150"),
      reading("checkpoint", "2027-01-02T08:00:00Z", "3700", "TX"),
    ])
    expect clerk().post("/quarters/2027-Q1/close{query}", "").text_at("code") == "quarter_not_over"
    expect clerk().post("/quarters/2026-Q4/close{query}", "").text_at("code")
      == "earlier_quarter_open"
    expect clerk().post("/quarters/2026-Q3/close{query}", "").text_at("code") == "region_jump"

    expect clerk().put("/borders/TX/KS", "").status() == 204
    expect close_quarter("2026-Q3", accepting: "900").status() == 200
    expect clerk().post("/quarters/2026-Q4/close{query}", "").text_at("code") == "missing_rate"
  })
}

test "a missing leg with no miles has to be accepted too" {
  readings = [
    reading("checkpoint", "2026-07-02T08:00:00Z", "1000", "TX"),
    reading("checkpoint", "2026-07-02T09:00:00Z", "1000", "OK"),
  ]
  with_log(readings, () => {
    expect close_quarter("2026-Q3").text_at("code") == "missing_legs"
    expect close_quarter("2026-Q3", accepting: "0").text_at("status") == "closed"
  })
}

test "fuel that was burned on an earlier quarter's missing leg needs nothing accepted" {
  with_log(may_trip(), () => {
    submit([
      reading("checkpoint", "2026-06-30T08:00:00Z", "2200", "TX"),
      fill("full_fill", "2026-07-01T08:00:00Z", "2200", "TX", "100"),
    ])
    expect close_quarter("2026-Q2").text_at("code") == "missing_legs"
    expect close_quarter("2026-Q2", accepting: "600.0").status() == 200

    closed = close_quarter("2026-Q3")
    expect closed.text_at("status") == "closed"
    expect closed.json_at("unexplained_gallons") == "100.000"
    expect closed.json_at("unexplained_miles") == "0.0"
    expect closed.json_at("owed") == "0.00" and closed.json_at("refundable") == "20.00"
  })
}

test "an odometer typo is a missing leg, and stops the close until it's voided" {
  readings = [
    reading("checkpoint", "2026-07-02T08:00:00Z", "100000", "TX"),
    reading("checkpoint", "2026-07-02T08:30:00Z", "101550.0", "TX"),
  ]
  with_log(readings, () => {
    longest = clerk().get("/quarters/2026-Q3")
    expect longest.json_at("regions.0.miles") == "1550.0"
      and longest.json_at("missing_legs") == "[]"
    expect clerk().delete("/entries/2").status() == 204

    for (at, odometer, miles) in [
      ("09:00", "1000600", "900600.0"),
      ("08:30", "101550.1", "1550.1"),
    ] {
      typo = clerk().post(log, reading("checkpoint", "2026-07-02T{at}:00Z", odometer, "TX"))
      found = clerk().get("/quarters/2026-Q3")
      expect found.json_at("unexplained_miles") == miles and found.int_at("missing_legs.size") == 1
      expect close_quarter("2026-Q3").text_at("code") == "missing_legs"
      expect clerk().delete("/entries/{typo.int_at("id")}").status() == 204
    }

    expect close_quarter("2026-Q3").text_at("status") == "closed"
  })
}

// Truck 2 has a checkpoint at each time, and the first is entry 4.
fn add_checkpoints(readings: [(Str, Str)]) {
  submit(
    readings.map(((at, odometer)) => reading("checkpoint", at, odometer, "TX")),
    to: add_truck("T2"),
  )
}

fn in_the_way(quarter: Str) -> Text {
  refused = close_quarter(quarter)
  expect refused.status() == 409 and refused.text_at("code") == "earlier_quarter_open"
  refused.text_at("error")
}

test "a close that an earlier entry stops says where that is" {
  with_log(may_trip(), () => {
    add_checkpoints([("2026-02-10T12:00:00Z", "500"), ("2016-05-01T12:00:00Z", "100")])
    expect in_the_way("2026-Q2") == "2016-Q2 isn't closed, and has entry 5 of truck 2"
    expect clerk().delete("/entries/5").status() == 204
    expect in_the_way("2026-Q2") == "2026-Q1 isn't closed, and has entry 4 of truck 2"
    expect close_quarter("2026-Q1").status() == 200 and close_quarter("2026-Q2").status() == 200
  })
}

test "the quarter that's named is the one that counts the entry, and not the zone's" {
  with_log(may_trip(), () => {
    expect close_quarter("2026-Q1").status() == 200
    scenes.set_zone("America/Chicago")
    add_checkpoints([("2026-04-01T02:00:00Z", "100")])
    expect in_the_way("2026-Q3") == "2026-Q2 isn't closed, and has entry 4 of truck 2"
  })
}

test "of entries that are tied in time, the lowest id is named, whatever its truck or odometer" {
  with_log(may_trip(), () => {
    at = "2026-02-10T12:00:00Z"
    add_checkpoints([(at, "500"), (at, "400")])
    submit([reading("checkpoint", at, "0", "TX")])
    expect in_the_way("2026-Q2") == "2026-Q1 isn't closed, and has entry 4 of truck 2"
  })
}

test "an entry at a year's edge is named with the quarter whose report has it" {
  (zone, at, quarter) = each(
    ("America/Chicago", "1970-01-01T00:00:00Z", "1970-Q1"),
    ("America/Chicago", "2026-01-01T05:59:59.999999Z", "2025-Q4"),
    ("America/Chicago", "2026-01-01T06:00:00Z", "2026-Q1"),
    ("Europe/Berlin", "2025-12-31T23:00:00Z", "2026-Q1"),
  )
  with_log(may_trip(), () => {
    scenes.set_zone(zone)
    add_checkpoints([(at, "100")])
    expect in_the_way("2026-Q2") == "{quarter} isn't closed, and has entry 4 of truck 2"
    expect clerk().get("/quarters/{quarter}").json_at("trucks.1.end_odometer") == "100.0"
  })
}

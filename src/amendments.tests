import keys { KeyChecks }
import server/scenarios { Reply, kill, start }
import server/test_db
import ./scenes {
  add_driver, adding, amend_quarter, clerk, close_quarter, count_returns, crossing, fill, log,
  new_rate, reading, saved_rows, set_rate, submit, with_reason,
}
import ./trips {
  july_fill, kansas_trip, late_receipt, long_may_trip, may_trip, with_closed_log, with_log,
}

with scenarios
with Keys, KeyChecks = scenes.fake_keys()

test "a rate is corrected, and each return's changes are from the one before it" {
  with_closed_log(() => {
    original = clerk().get("/quarters/2026-Q2").body
    first = amend_quarter("2026-Q2", new_rate)
    expect first.status() == 201 and first.int_at("returns.size") == 1
    expect first.text_at("returns.0.quarter") == "2026-Q2" and first.int_at("returns.0.number") == 1
    expect first.text_at("returns.0.reason") == "found later"
    expect first.text_at("returns.0.filed_at").starts_with("2027-03-01T09:")
    expect first.json_at("returns.0.corrections.rates") == `{"OK":0.2900}`
    expect first.json_at("returns.0.changes") == `{"OK":-5.00}`
    expect first.json_at("returns.0.due") == "-5.00"
    expect first.json_at("returns.0.report.refundable") == "24.50"

    cy = scenes.add_user("cy", "clerk")
    second = cy.post("/quarters/2026-Q2/amendments", with_reason(`"rates":{"OK":0.25,"TX":0}`))
    expect second.int_at("returns.0.number") == 2 and second.int_at("returns.0.filed_by") == 2
    expect second.json_at("returns.0.changes") == `{"OK":2.00,"TX":10.00}`
    expect second.json_at("returns.0.due") == "12.00"

    expect clerk().get("/quarters/2026-Q2/rates").body == `{"KS":0.2600,"OK":0.2500,"TX":0.0000}`
    expect clerk().get("/quarters/2026-Q2").body == original
      and close_quarter("2026-Q2").body == original
  })
}

test "the quarter gets a return even if no figure changes" {
  with_closed_log(() => {
    filed = amend_quarter("2026-Q2", `"rates":{"KS":0.3}`)
    expect filed.json_at("returns.0.changes") == `{}` and filed.json_at("returns.0.due") == "0.00"
  })
}

test "only a clerk amends, only a closed quarter, and only with a reason and a correction" {
  with_closed_log(() => {
    ann = add_driver("ann")
    (before, path) = (saved_rows(), "/quarters/2026-Q2/amendments")
    expect ann.post(path, with_reason(new_rate)).status() == 403

    // The first is frozen by the later close, but has no return.
    for quarter in ["2026-Q1", "2026-Q3", "2030-Q1"] {
      refused = amend_quarter(quarter, new_rate)
      expect refused.status() == 409 and refused.text_at("code") == "quarter_not_closed"
    }

    for reason in ["", "é".repeat(501)] {
      expect clerk().post(path, "\{\"reason\":\"{reason}\",{new_rate}}").status() == 400
    }

    expect clerk().post(path, "\{{new_rate}}").status() == 400
    expect clerk().post(path, `{"reason":"none"}`).status() == 400
    for fields in [`"rates":{}`, `"rates":{"OK":-1}`, `"rates":{"OK":0.29},"rate":{}`] {
      expect amend_quarter("2026-Q2", fields).status() == 400
    }

    unknown = amend_quarter("2026-Q2", `"rates":{"OK":0.29,"ZZ":0.1}`)
    expect unknown.status() == 404 and unknown.text_at("error").starts_with("rates.ZZ: ")
    expect saved_rows() == before
    expect clerk().post(path, "\{\"reason\":\"{"é".repeat(500)}\",{new_rate}}").status() == 201
  })
}

test "amended returns are listed oldest first, in pages and without their reports" {
  with_closed_log(() => {
    path = "/quarters/2026-Q2/amendments"
    expect count_returns("2026-Q2") == 0
    for _ in 0..11 { expect amend_quarter("2026-Q2", new_rate).status() == 201 }

    first = clerk().get("{path}?limit=9")
    expect first.int_at("items.size") == 9 and not first.contains("\"report\"")
    expect first.int_at("items.0.number") == 1 and first.json_at("items.0.due") == "-5.00"
    rest = clerk().get("{path}?after={first.text_at("next")}")
    expect rest.int_at("items.size") == 2 and rest.int_at("items.0.number") == 10
    expect count_returns("2026-Q3") == 0 and add_driver("ann").get(path).status() == 403
  })
}

test "an amended return reads as it was filed, whatever changes later" {
  with_closed_log(() => {
    path = "/quarters/2026-Q2/amendments"
    filed = amend_quarter("2026-Q2", new_rate).json_at("returns.0")
    expect amend_quarter("2026-Q2", `"rates":{"OK":0.5}`).status() == 201
    expect clerk().delete("/borders/TX/OK").status() == 204
    expect clerk().patch("/trucks/1", `{"tank_gallons":10}`).status() == 200
    kill()
    start([])
    expect clerk().get("{path}/1").body == filed
    expect add_driver("ann").get("{path}/1").status() == 403
    for other in ["{path}/0", "{path}/3", "/quarters/2026-Q3/amendments/1"] {
      expect clerk().get(other).status() == 404
    }
  })
}

test "a late receipt is added once, and a later amendment can void it" {
  with_closed_log(() => {
    (original, cy) = (clerk().get("/quarters/2026-Q2").body, scenes.add_user("cy", "clerk"))
    filed = cy.post("/quarters/2026-Q2/amendments", with_reason(adding([late_receipt()])))
    expect filed.int_at("returns.size") == 1 and filed.int_at("returns.0.number") == 1
    expect filed.json_at("returns.0.changes") == `{"OK":3.80,"TX":-4.00}`
    expect filed.json_at("returns.0.due") == "-0.20"
    expect filed.json_at("returns.0.report.refundable") == "19.70"
    expect clerk().get("/quarters/2026-Q2").body == original
    expect amend_quarter("2026-Q2", adding([late_receipt()])).text_at("code") == "duplicate"

    id = filed.int_at("returns.0.corrections.add.0.id")
    expect clerk().get(log).int_at("items.1.id") == id
    expect clerk().get(log).int_at("items.1.submitted_by") == 2
    expect clerk()
        .post(log, reading("checkpoint", "2026-05-06T00:00:00Z", "1900", "OK"))
        .text_at("code")
      == "quarter_closed"
    expect clerk().delete("/entries/{id}").text_at("code") == "quarter_closed"
    expect set_rate("2026-Q2", "OK", "0.29").text_at("code") == "quarter_closed"

    undone = amend_quarter("2026-Q2", "\"void\":[{id}]")
    expect undone.json_at("returns.0.changes") == `{"OK":-3.80,"TX":4.00}`
    expect undone.json_at("returns.0.report.refundable") == "19.50"
    expect clerk().get(log).int_at("items.1.voided_by") == 1
  })
}

test "a rate that's corrected after a late receipt applies to the corrected log" {
  with_closed_log(() => {
    first = amend_quarter("2026-Q2", adding([late_receipt()])).json_at("returns.0")
    second = amend_quarter("2026-Q2", new_rate)
    expect second.int_at("returns.0.number") == 2
    expect second.json_at("returns.0.changes") == `{"OK":-3.00}`
    expect clerk().get("/quarters/2026-Q2/amendments/1").body == first
  })
}

test "a later quarter is amended too, but only if its figures change" {
  with_closed_log(() => {
    submit([july_fill()])
    expect set_rate("2026-Q3", "KS", "0.26").status() == 204
    expect close_quarter("2026-Q3").json_at("refundable") == "0.00"
    both = amend_quarter("2026-Q2", kansas_trip())
    expect both.int_at("returns.size") == 2
    expect both.text_at("returns.0.report.regions.0.region") == "KS"
    expect both.json_at("returns.0.report.regions.0.miles") == "300.0"
    expect both.json_at("returns.0.changes") == `{}` and both.json_at("returns.0.due") == "0.00"
    expect both.text_at("returns.1.quarter") == "2026-Q3"
    expect both.text_at("returns.1.corrections.quarter") == "2026-Q2"
    expect both.json_at("returns.1.changes") == `{"KS":13.00,"OK":-9.50}`
    expect both.json_at("returns.1.due") == "3.50"

    one = amend_quarter("2026-Q2", adding([late_receipt()]))
    expect one.int_at("returns.size") == 1 and one.int_at("returns.0.number") == 2
    expect count_returns("2026-Q2") == 2 and count_returns("2026-Q3") == 1
  })
}

test "a later quarter's missing rate stops an amendment, until that quarter has one" {
  with_closed_log(() => {
    submit([july_fill()])
    expect close_quarter("2026-Q3").status() == 200
    before = saved_rows()
    refused = amend_quarter("2026-Q2", kansas_trip())
    expect refused.text_at("code") == "missing_rate"
      and refused.text_at("error").contains("2026-Q3")
    expect saved_rows() == before

    expect amend_quarter("2026-Q3", `"rates":{"KS":0.26}`).status() == 201
    both = amend_quarter("2026-Q2", kansas_trip())
    expect both.int_at("returns.1.number") == 2 and both.json_at("returns.1.due") == "3.50"
  })
}

test "a correction reaches past an unchanged quarter and an open one" {
  with_closed_log(() => {
    submit([fill("full_fill", "2026-10-02T08:00:00Z", "2500", "OK", "100")])
    expect set_rate("2026-Q4", "KS", "0.26").status() == 204
    expect set_rate("2026-Q4", "OK", "0.19").status() == 204
    expect close_quarter("2026-Q4").status() == 200
    if each(false, true) { expect close_quarter("2026-Q3").status() == 200 }

    both = amend_quarter("2026-Q2", kansas_trip())
    expect both.int_at("returns.size") == 2 and both.text_at("returns.1.quarter") == "2026-Q4"
    expect both.json_at("returns.1.due") == "3.50" and count_returns("2026-Q3") == 0
  })
}

test "a border that has been removed stops an amendment, until it's put back" {
  with_log(may_trip(), () => {
    expect close_quarter("2026-Q2").status() == 200
    expect clerk().delete("/borders/TX/OK").status() == 204
    refused = amend_quarter("2026-Q2", `"rates":{"TX":0.25}`)
    expect refused.status() == 409 and refused.text_at("code") == "region_jump"

    expect clerk().put("/borders/TX/OK", "").status() == 204
    filed = amend_quarter("2026-Q2", `"rates":{"TX":0.25}`)
    expect filed.int_at("returns.0.number") == 1 and filed.json_at("returns.0.due") == "-2.50"
  })
}

fn accepting(quarter: Str, miles: Str) -> Text {
  ",\"accept_unexplained_miles\":\{\"{quarter}\":{miles}}"
}

test "accepted miles are written as they are for a close, even where they'd be ignored" {
  with_closed_log(() => {
    for miles in ["-900", "900.05", "900.00", "9e2", `"900"`, "null"] {
      expect amend_quarter(
        "2026-Q2",
        "{new_rate},\"accept_unexplained_miles\":\{\"2026-Q2\":{miles}}",
      ).status() == 400
    }

    why = "must be a number, 0 or more, with at most one decimal place"
    expect amend_quarter("2026-Q2", new_rate + accepting("2026-Q2", "900.00")).contains(why)
    expect close_quarter("2026-Q2", accepting: "900.00").contains(why)

    expect amend_quarter("2026-Q2", new_rate + `,"accept_unexplained_miles":{"2026-Q5":900}`)
        .status()
      == 400
    expect amend_quarter("2026-Q2", new_rate + `,"accept_unexplained_miles":{ "2026-Q2": 900 }`)
        .status()
      == 201
  })
}

test "each amendment has to accept the missing legs' miles afresh" {
  with_closed_log(() => {
    for accepted in ["", accepting("2026-Q2", "899.9"), accepting("2026-Q3", "900.0")] {
      refused = amend_quarter("2026-Q2", `"void":[2]` + accepted)
      expect refused.text_at("code") == "missing_legs"
      expect refused.text_at("error") == "2026-Q2: missing legs leave 900.0 miles unexplained"
    }

    filed = amend_quarter("2026-Q2", `"void":[2]` + accepting("2026-Q2", "900.0"))
    expect filed.json_at("returns.0.changes") == `{"OK":-19.00,"TX":-10.00}`
    expect amend_quarter("2026-Q2", new_rate).text_at("code") == "missing_legs"
    expect amend_quarter("2026-Q2", new_rate + accepting("2026-Q2", "900.0")).status() == 201
  })
}

test "a filed odometer typo is replaced, and no longer blocks the truck's true readings" {
  with_log(long_may_trip(), () => {
    submit([reading("checkpoint", "2026-05-05T13:00:00Z", "1001900", "OK")])
    expect close_quarter("2026-Q2", accepting: "1000000.0").status() == 200
    (ann, next) = (add_driver("ann"), reading("checkpoint", "2026-07-02T08:00:00Z", "2500", "OK"))
    expect ann.post(log, next).text_at("code") == "odometer_backward"

    filed = amend_quarter(
      "2026-Q2",
      `"void":[4],` + adding([reading("checkpoint", "2026-05-05T13:00:00Z", "1950", "OK")]),
    )
    expect filed.json_at("returns.0.report.regions.0.miles") == "650.0"
    expect filed.json_at("returns.0.report.unexplained_miles") == "0.0"
    expect filed.json_at("returns.0.due") == "0.00"
    expect ann.post(log, next).status() == 201
  })
}

fn expect_refused(fields: Str, status: Int, starts: Str, code: Str? = none) {
  before = saved_rows()
  refused = amend_quarter("2026-Q2", fields)
  expect refused.status() == status and refused.text_at("error").starts_with(starts)
  if code is some(expected) { expect refused.text_at("code") == expected }
  expect saved_rows() == before
}

test "an addition is refused as in an open quarter, by its place, and undoes those before it" {
  with_closed_log(() => {
    at = "2026-05-04T11:00:00Z"
    for (body, status, code) in [
      (reading("checkpoint", at, "1050", "TX"), 409, "odometer_backward"),
      (late_receipt(), 409, "duplicate"),
      (late_receipt().replace("partial_fill", "reefer_fill"), 409, "duplicate"),
      (crossing("2026-05-04T14:00:00Z", "1300", "TX", "OK"), 409, "duplicate"),
      (reading("checkpoint", at, "1150", "ZZ"), 400, "unknown_region"),
    ] {
      expect_refused(adding([late_receipt(), body]), status, "add[1]: ", code)
    }

    for body in [
      reading("checkpoint", "2026-07-01T00:00:00Z", "2000", "OK"),
      reading("checkpoint", "2026-03-31T23:59:59.999999Z", "900", "TX"),
      reading("full_fill", at, "1150", "TX"),
      reading("checkpoint", at, "-1", "TX"),
      reading("checkpoint", at, "1150", "TX", `,"submitted_by":2`),
    ] {
      expect_refused(adding([late_receipt(), body]), 400, "add[1]")
    }

    expect_refused(adding([late_receipt()], truck_id: 9), 404, "add[0]: ")
    jump = adding([reading("checkpoint", at, "1150", "KS")])
    expect_refused("{jump},{new_rate}", 409, "2026-Q2: ", "region_jump")

    edges = adding([
      reading("checkpoint", "2026-04-01T00:00:00Z", "900", "TX"),
      reading("checkpoint", "2026-06-30T23:59:59.999999Z", "2000", "OK"),
    ])
    expect amend_quarter("2026-Q2", edges).status() == 201
  })
}

test "only a live entry of the quarter is voided" {
  with_closed_log(() => {
    submit([july_fill()])
    expect_refused(`"void":[3,4]`, 400, "void[1]: ")
    expect_refused(`"void":[3,99]`, 404, "void[1]: ")
    expect_refused(`"void":[3,3],` + adding([late_receipt()]), 404, "void[1]: ")

    expect close_quarter("2026-Q3").status() == 200
    expect_refused(`"void":[4]`, 400, "void[0]: ")
    expect amend_quarter("2026-Q3", `"void":[3]`).status() == 400
  })
}

test "an amendment has at most 200 corrections, of all kinds together" {
  with_closed_log(() => {
    readings =
      List.filled_by(198, i => reading("checkpoint", "2026-06-01T00:00:00Z", "{2000 + i}", "OK"))
    fields = `"void":[1],` + adding(readings)
    expect_refused(fields + `,"rates":{"OK":0.29,"TX":0.3}`, 400, "an amendment needs 1 to 200")
    expect_refused(`"void":[],"add":[],"rates":{}`, 400, "an amendment needs 1 to 200")
    expect amend_quarter("2026-Q2", "{fields},{new_rate}").int_at("returns.0.corrections.add.size")
      == 198
  })
}

test "the earliest quarter's refusal comes first, and each quarter's miles are accepted apart" {
  with_closed_log(() => {
    submit([july_fill()])
    expect close_quarter("2026-Q3").status() == 200

    // Q2 loses a crossing. Q3 then burns fuel in Kansas, and comes back with no reading.
    fields = `"void":[2],` + adding([
      crossing("2026-06-29T08:00:00Z", "2000", "OK", "KS"),
      reading("checkpoint", "2026-06-30T08:00:00Z", "2300", "KS"),
    ])
    expect_refused(fields, 409, "2026-Q2: ", "missing_legs")
    expect_refused(fields + accepting("2026-Q2", "900"), 409, "2026-Q3: ", "missing_rate")
    expect amend_quarter("2026-Q3", `"rates":{"KS":0.26}`).status() == 201
    expect_refused(fields + accepting("2026-Q2", "900"), 409, "2026-Q3: ", "missing_legs")
    both =
      amend_quarter("2026-Q2", fields + `,"accept_unexplained_miles":{"2026-Q2":900,"2026-Q3":200}`)
    expect both.json_at("returns.1.report.unexplained_miles") == "200.0"
  })
}

fn preview(fields: Str) -> Reply {
  before = saved_rows()
  reply = clerk().post("/quarters/2026-Q2/amendments?preview=true", with_reason(fields))
  expect saved_rows() == before
  reply
}

test "a preview shows what would be filed, and saves nothing" {
  with_closed_log(() => {
    shown = preview(adding([late_receipt()]))
    expect shown.status() == 200 and shown.int_at("returns.size") == 1
    expect shown.json_at("returns.0.changes") == `{"OK":3.80,"TX":-4.00}`
    expect shown.json_at("returns.0.due") == "-0.20"
    expect clerk().get(log).int_at("items.size") == 3 and count_returns("2026-Q2") == 0

    filed = amend_quarter("2026-Q2", adding([late_receipt()]))
    for field in ["number", "changes", "due", "report"] {
      expect filed.json_at("returns.0.{field}") == shown.json_at("returns.0.{field}")
    }

    expect preview(adding([late_receipt()])).text_at("code") == "duplicate"
    expect preview(new_rate).int_at("returns.0.number") == 2
  })
}

test "an empty quarter is amended once it's closed itself, and a preview's ids aren't used again" {
  late = adding([fill("partial_fill", "2026-03-01T08:00:00Z", "1000", "TX", "10")])
  with_log(may_trip(), () => {
    expect close_quarter("2026-Q2").status() == 200
    expect amend_quarter("2026-Q1", late).text_at("code") == "quarter_not_closed"

    expect close_quarter("2026-Q1").status() == 200
    shown = clerk().post("/quarters/2026-Q1/amendments?preview=true", with_reason(late))
    expect shown.int_at("returns.0.corrections.add.0.id") == 4
    filed = amend_quarter("2026-Q1", late)
    expect filed.int_at("returns.0.corrections.add.0.id") == 5
    expect filed.int_at("returns.size") == 1 and filed.text_at("returns.0.quarter") == "2026-Q1"
    expect filed.json_at("returns.0.due") == "-2.00"
  })
}

test "a preview shows the jumps, missing legs and missing rates that would stop an amendment" {
  with_closed_log(() => {
    submit([july_fill()])
    expect close_quarter("2026-Q3").status() == 200
    unpriced = preview(kansas_trip())
    expect unpriced.int_at("returns.size") == 2 and unpriced.json_at("returns.0.due") == "0.00"
    expect unpriced.json_at("returns.1.report.missing_rates") == `["KS"]`
    expect unpriced.json_at("returns.1.changes") == "null"
    expect unpriced.json_at("returns.1.due") == "null"

    jump = preview(adding([reading("checkpoint", "2026-05-04T11:00:00Z", "1150", "KS")]))
    expect jump.int_at("returns.0.report.jumps.size") == 2
    expect preview(`"void":[2]`).json_at("returns.0.report.unexplained_miles") == "900.0"
  })
}

test "whatever fails, the corrections and both quarters' returns are saved together or not at all" {
  with_closed_log(() => {
    submit([july_fill()])
    expect set_rate("2026-Q3", "KS", "0.26").status() == 204
    expect close_quarter("2026-Q3").status() == 200
    _ = simulate(() => amend_quarter("2026-Q2", kansas_trip()))
    counts =
      test_db.rows("select count(*) from entry union all select count(*) from amended_return")
    expect counts.map(row => row[0] else "").join(" ") is "4 0" | "6 2"
  })
}

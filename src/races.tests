// A close or an amendment, with another write at the same time.
import keys { KeyChecks }
import sql { Statement }
import tasks
import server/scenarios
import ./scenes {
  add_driver, adding, amend_quarter, by_region, clerk, close_quarter, count_returns, crossing, log,
  new_rate, reading, set_rate, submit, with_server,
}
import ./stalls { overlapping, race_with_filing, while_locked }
import ./trips {
  evening_receipt, evening_trip, july_fill, kansas_trip, late_receipt, two_fills, with_closed_log,
  with_log, with_round_trip,
}
import ./units { Usd }

with scenarios
with Keys, KeyChecks = scenes.fake_keys()

// ## Closes

test "a jump that races the close either stops it or is refused" {
  with_round_trip(() => {
    ann = add_driver("ann")
    jump = crossing("2026-12-01T00:00:00Z", "1600", "TX", "KS")
    statuses = simulate(only: [], () => tasks.map_index(2, i => {
      if i == 0 { close_quarter("2026-Q4").status() } else { ann.post(log, jump).status() }
    }))

    expect statuses == [200, 409] or statuses == [409, 201]
  })
}

test "a missing leg that races the close isn't filed on the figure from before it" {
  with_log(two_fills("OK"), () => {
    ann = add_driver("ann")
    late = reading("checkpoint", "2026-07-04T08:00:00Z", "2000", "KS")
    replies = simulate(only: [], () => tasks.map_index(2, i => {
      if i == 0 { close_quarter("2026-Q3", accepting: "900.0") } else { ann.post(log, late) }
    }))

    miles = clerk().get("/quarters/2026-Q3").json_at("unexplained_miles")
    if replies[0].status() == 200 {
      expect miles == "900.0" and replies[1].text_at("code") == "quarter_closed"
    } else {
      expect miles == "1000.0" and replies[0].text_at("code") == "missing_legs"
    }
  })
}

// The simulations above choose their own orders, and may never put the entry first.
test "a missing leg or a jump stops a close that it's just ahead of, and is refused just behind one" {
  is_entry_first = each(true, false)
  (late, code, miles) = each(
    (reading("checkpoint", "2026-07-04T08:00:00Z", "2000", "KS"), "missing_legs", "1000.0"),
    (crossing("2026-07-04T08:00:00Z", "1900", "OK", "ME"), "region_jump", "900.0"),
  )
  with_log(two_fills("OK"), () => {
    ann = add_driver("ann")
    scenes.add_region("ME")
    (entered, closed) = race_with_filing(
      is_entry_first,
      () => ann.post(log, late),
      () => close_quarter("2026-Q3", accepting: "900.0"),
    )

    found = clerk().get("/quarters/2026-Q3")
    if is_entry_first {
      expect entered.status() == 201 and closed.text_at("code") == code
      expect found.text_at("status") == "open" and found.json_at("unexplained_miles") == miles
    } else {
      expect closed.status() == 200 and entered.text_at("code") == "quarter_closed"
      expect found.body == closed.body and found.json_at("unexplained_miles") == "900.0"
    }
  })
}

test "a receipt is filed once, even if it races a close and a change of zone" {
  with_log(evening_trip(), () => {
    ann = add_driver("ann")
    replies = simulate(only: [], () => tasks.map_index(3, i => match i {
      0 => close_quarter("2026-Q2")
      1 => clerk().put("/time_zone", `{"name":"America/Chicago"}`)
      else => ann.post(log, evening_receipt())
    }))

    expect replies[0].status() == 200 and replies[1].status() == 204
    expect close_quarter("2026-Q3").status() == 200
    bought = ["2026-Q2", "2026-Q3"].map(quarter => by_region(quarter, "bought_gallons")).join("; ")
    if replies[2].status() == 201 {
      expect bought is "OK 130.000, TX 100.000; " | "TX 100.000; OK 130.000, TX 0.000"
    } else {
      expect replies[2].text_at("code") == "quarter_closed" and bought == "OK 100.000, TX 100.000; "
    }

    // The period that the close kept is the one that it reported on.
    expect amend_quarter("2026-Q2", `"rates":{"OK":0.19}`).json_at("returns.0.changes") == `{}`
  })
}

test "a change of zone waits for a close that's under way" {
  filed: Statement =
    "insert into closed_quarter values ('2026-Q4', '2027-01-01Z', 1, '\{}', '2026-10-01Z')"
  with_server(() => {
    shown = while_locked("select pg_advisory_xact_lock(1)", then: [filed], () => {
      scenes.set_zone("America/Chicago")
      clerk().get("/quarters/2026-Q4")
    })

    expect shown.body == `{}`
  })
}

test "a close waits for a change of zone that's under way" {
  with_log(evening_trip(), () => {
    (moved, closed) = overlapping(
      "lock table time_zone in share mode",
      () => clerk().put("/time_zone", `{"name":"America/Chicago"}`),
      () => close_quarter("2026-Q2"),
    )

    expect moved.status() == 204 and closed.json_at("refundable") == "19.50"
  })
}

// ## Amendments

test "two amendments at once are numbered in turn, and the second builds on the first" {
  with_closed_log(() => {
    both = [adding([late_receipt()]), Text(new_rate)]
    replies = simulate(only: [], () => tasks.map_index(2, i => amend_quarter("2026-Q2", both[i])))
    expect replies.map(reply => reply.int_at("returns.0.number")).sorted() == [1, 2]
    expect replies.sum(reply => Usd.read(reply.json_at("returns.0.due")) else panic("it's priced"))
      == -3.2
    expect clerk().get("/quarters/2026-Q2/amendments/2").json_at("report.refundable") == "22.70"
  })
}

test "a close that races an amendment either has its corrections or is amended" {
  with_closed_log(() => {
    submit([july_fill()])
    expect set_rate("2026-Q3", "KS", "0.26").status() == 204
    replies = simulate(only: [], () => {
      tasks.map_index(2, i => if i == 0 {
        amend_quarter("2026-Q2", kansas_trip())
      } else {
        close_quarter("2026-Q3")
      })
    })

    if replies[0].int_at("returns.size") == 1 {
      expect replies[1].json_at("owed") == "13.00"
    } else {
      expect replies[1].json_at("owed") == "0.00" and replies[0].json_at("returns.1.due") == "3.50"
    }
  })
}

test "of an amendment and a driver's entry that contradict each other, only one is kept" {
  with_closed_log(() => {
    ann = add_driver("ann")
    late = adding([reading("checkpoint", "2026-06-30T08:00:00Z", "2300", "OK")])
    next = reading("checkpoint", "2026-07-02T08:00:00Z", "2200", "OK")
    replies = simulate(only: [], () => {
      tasks.map_index(2, i => if i == 0 {
        amend_quarter("2026-Q2", late)
      } else {
        ann.post(log, next)
      })
    })

    loser = if count_returns("2026-Q2") == 1 { 1 } else { 0 }
    expect replies[loser].text_at("code") == "odometer_backward"
    expect replies[1 - loser].status() == 201
  })
}

test "of an amendment and an entry that contradict each other, the one just ahead is kept" {
  is_entry_first = each(true, false)
  with_closed_log(() => {
    ann = add_driver("ann")
    (entered, amended) = race_with_filing(
      is_entry_first,
      () => ann.post(log, reading("checkpoint", "2026-07-02T08:00:00Z", "2200", "OK")),
      () => amend_quarter("2026-Q2", adding([
        reading("checkpoint", "2026-06-30T08:00:00Z", "2300", "OK"),
      ])),
    )

    (winner, loser) = if is_entry_first { (entered, amended) } else { (amended, entered) }
    expect winner.status() == 201 and loser.text_at("code") == "odometer_backward"
  })
}

test "a driver can't write to a closed quarter while it's being amended" {
  with_closed_log(() => {
    (ann, may) = (add_driver("ann"), reading("checkpoint", "2026-05-06T08:00:00Z", "2000", "OK"))
    statuses = simulate(only: [], () => {
      tasks.map_index(2, i => if i == 0 {
        amend_quarter("2026-Q2", new_rate).status()
      } else {
        ann.post(log, may).status()
      })
    })

    expect statuses == [201, 409]
  })
}

// An open quarter's report. filing.tests and amendments.tests have what stops one being filed.
import keys { KeyChecks }
import server/scenarios
import ./scenes {
  add_driver, add_map, add_truck, clerk, fill, log, reading, set_rate, submit, with_server,
}
import ./trips { round_trip, with_log }

with scenarios
with Keys, KeyChecks = scenes.fake_keys()

test "fuel bought here and burned there is refunded here and owed there" {
  with_server(() => {
    add_map()
    for unit in ["T1", "T2"] { submit(round_trip().reversed(), to: add_truck(unit)) }
    expect set_rate("2026-Q4", "TX", "0.20").status() == 204
    unpriced = clerk().get("/quarters/2026-Q4")
    expect unpriced.json_at("missing_rates") == `["OK"]` and unpriced.json_at("owed") == "null"

    expect set_rate("2026-Q4", "OK", "0.19").status() == 204
    priced = clerk().get("/quarters/2026-Q4")
    expect priced.json_at("regions.0")
      == `{"region":"OK","miles":720.0,"burned_gallons":120.000,"bought_gallons":0.000,`
        + `"reefer_gallons":80.000,"rate":0.1900,"owed":22.80,"refundable":0.00}`
    expect priced.json_at("owed") == "22.80" and priced.json_at("refundable") == "24.00"
    expect priced.json_at("trucks.1.mpg") == "6.00"
    expect add_driver("ann").get("/quarters/2026-Q4").status() == 403
  })
}

test "a report lists what to investigate, until it's voided" {
  with_log(round_trip(), priced: [], () => {
    bad = clerk().post(log, fill("partial_fill", "2026-10-05T09:00:00Z", "1060", "KS", "180"))
    found = clerk().get("/quarters/2026-Q4")
    expect found.int_at("implausible_purchases.0.purchase.id") == bad.int_at("id")
    expect found.json_at("implausible_purchases.0.room") == "30.000"
    expect found.int_at("missing_legs.size") == 2 and found.json_at("unexplained_miles") == "120.0"
    expect found.int_at("jumps.size") == 2 and found.int_at("jumps.0.to.truck_id") == 1

    expect clerk().delete("/entries/{bad.int_at("id")}").status() == 204
    clean = clerk().get("/quarters/2026-Q4")
    expect clean.json_at(each("implausible_purchases", "missing_legs", "jumps")) == "[]"
  })
}

test "a trip that nobody reported is missing, even if the truck filled up before and after it" {
  bodies = [
    reading("trip_end", "2026-09-30T18:00:00Z", "1000", "TX"),
    fill("full_fill", "2026-09-30T19:00:00Z", "1000", "TX", "100"),
    fill("full_fill", "2026-10-05T07:00:00Z", "1900", "TX", "150"),
    reading("trip_start", "2026-10-05T08:00:00Z", "1900", "TX"),
  ]
  with_log(bodies, priced: [], () => {
    found = clerk().get("/quarters/2026-Q4")
    expect found.json_at("unexplained_miles") == "900.0"
    expect found.int_at("missing_legs.size") == 1

    submit([reading("trip_start", "2026-10-01T08:00:00Z", "1000", "TX")])
    expect clerk().get("/quarters/2026-Q4").json_at("regions.0.miles") == "900.0"
  })
}

// The next driver's phone sends first.
fn handover(day: Str) -> List<Text> {
  [
    reading("trip_start", "{day}T08:00:00Z", "1000", "TX"),
    reading("trip_start", "{day}T12:00:00Z", "1200", "TX"),
    reading("trip_end", "{day}T12:00:00Z", "1200", "TX"),
  ]
}

test "a handover leaves no missing leg when the next trip's start arrives first" {
  with_log(handover("2026-07-02"), () => {
    submit([reading("checkpoint", "2026-07-02T16:00:00Z", "1400", "TX")])
    found = clerk().get("/quarters/2026-Q3")
    expect found.json_at("regions.0.miles") == "400.0" and found.json_at("missing_legs") == "[]"
  })
}

test "the trip that a handover starts goes on past a full tank and a quarter's end" {
  with_log(handover("2026-06-29"), () => {
    submit([
      fill("full_fill", "2026-06-30T08:00:00Z", "1300", "TX", "50"),
      reading("checkpoint", "2026-07-01T08:00:00Z", "1400", "TX"),
    ])
    for (quarter, miles) in [("2026-Q2", "300.0"), ("2026-Q3", "100.0")] {
      found = clerk().get("/quarters/{quarter}")
      expect found.json_at("regions.0.miles") == miles and found.json_at("missing_legs") == "[]"
    }
  })
}

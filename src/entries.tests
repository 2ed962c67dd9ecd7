import keys { KeyChecks }
import tasks
import server/scenarios
import server/two_worlds
import ./scenes { add_driver, add_map, add_truck, clerk, crossing, fill, reading, with_server }
import ./trips

with scenarios
with Keys, KeyChecks = scenes.fake_keys()

test "an entry has to make sense" {
  with_server(() => {
    add_map()
    (ann, log) = (add_driver("ann"), add_truck("T1"))
    for body in [
      reading("full_fill", "2027-01-05T08:00:00Z", "100", "TX"),
      reading("border", "2027-01-05T08:00:00Z", "100", "TX"),
      reading("checkpoint", "2027-01-05T08:00:00Z", "-1", "TX"),
      reading("checkpoint", "2027-01-05T08:00:00Z", "100.05", "TX"),
      reading("checkpoint", "2027-01-05T08:00:00Z", "100", "ZZ"),
      reading("checkpoint", "2027-03-01T10:00:00Z", "100", "TX"),
      reading("checkpoint", "0027-01-05T08:00:00Z", "100", "TX"),
      crossing("2027-01-05T08:00:00Z", "100", "TX", "TX"),
      crossing("2027-01-05T08:00:00Z", "100", "TX", "ZZ"),
      fill("checkpoint", "2027-01-05T08:00:00Z", "100", "TX", "50"),
      fill("fill", "2027-01-05T08:00:00Z", "100", "TX", "50"),
      fill("full_fill", "2027-01-05T08:00:00Z", "100", "TX", "0"),
    ] {
      expect ann.post(log, body).status() == 400
    }

    receipt = fill("full_fill", "2027-01-05T02:00:00-06:00", "100", "TX", "50")
    expect ann.post("/trucks/9/entries", receipt).status() == 404
    expect ann.post(log, receipt).text_at("at").starts_with("2027-01-05T08:00:00")
    expect clerk().post(log, receipt).text_at("code") == "duplicate"
    expect clerk().get(log).int_at("items.size") == 1
  })
}

test "a driver's clock may be up to ten minutes ahead" {
  trips.with_log(trips.may_trip(), () => {
    for (ahead, status) in [(11m, 400), (9m, 201)] {
      body = reading("checkpoint", "{Clock.now() + ahead}", "1600", "OK")
      expect clerk().post(scenes.log, body).status() == status
    }
  })
}

test "entries arrive in any order, but an odometer never runs backward" {
  with_server(() => {
    add_map()
    (ann, bo, log) = (add_driver("ann"), add_driver("bo"), add_truck("T1"))
    expect ann.post(log, reading("trip_end", "2027-01-07T08:00:00Z", "300", "TX")).status() == 201
    expect ann.post(log, reading("trip_start", "2027-01-05T08:00:00Z", "100", "TX")).status() == 201
    for (odometer, status) in [("99.9", 409), ("300.1", 409), ("300", 201), ("100", 201)] {
      reply = bo.post(log, reading("checkpoint", "2027-01-06T08:00:00Z", odometer, "TX"))
      expect reply.status() == status
    }

    expect clerk().get(log).text_at("items.0.kind") == "trip_start"
    expect clerk().get("{log}?since=2027-01-06T00:00:00Z").int_at("items.size") == 3
    next = clerk().get("{log}?limit=3").text_at("next")
    expect clerk().get("{log}?after={next}").text_at("items.0.kind") == "trip_end"
  })
}

test "of two readings at once that contradict each other, only one is kept" {
  with_server(() => {
    add_map()
    (drivers, log) = ([add_driver("ann"), add_driver("bo")], add_truck("T1"))
    bodies = [
      reading("checkpoint", "2027-01-05T08:00:00Z", "900", "TX"),
      reading("checkpoint", "2027-01-06T08:00:00Z", "100", "TX"),
    ]
    statuses = tasks.map_index(2, i => drivers[i].post(log, bodies[i]).status())
    expect statuses.sorted() == [201, 409]
  })
}

test "a driver sees and voids only their own entries, and a voided one blocks nothing" {
  with_server(() => {
    add_map()
    (ann, bo, log) = (add_driver("ann"), add_driver("bo"), add_truck("T1"))
    id = ann.post(log, reading("checkpoint", "2027-01-05T08:00:00Z", "9000", "TX")).int_at("id")
    later = reading("checkpoint", "2027-01-06T08:00:00Z", "950", "TX")
    expect bo.post(log, later).text_at("code") == "odometer_backward"
    expect bo.get(log).int_at("items.size") == 0
    expect bo.delete("/entries/{id}").status() == 404

    expect ann.delete("/entries/{id}").status() == 204
    expect ann.delete("/entries/{id}").status() == 404
    expect clerk().get(log).int_at("items.0.voided_by") == 2
    expect clerk().delete("/entries/{bo.post(log, later).int_at("id")}").status() == 204
    expect bo.post(log, later).status() == 201
  })
}

test "a retry doesn't record a purchase twice, even if a reply is lost" {
  with_server(() => {
    add_map()
    (ann, log) = (add_driver("ann").with_header("idempotency-key", "k"), add_truck("T1"))
    receipt = fill("full_fill", "2027-01-05T08:00:00Z", "100", "TX", "50")
    _ = simulate(only: [:lost_reply], () => ann.post(log, receipt))
    expect ann.post(log, receipt).status() == 201
    expect ann.get(log).int_at("items.size") == 1
  })
}

// The two purchases have the same time and odometer, since a refusal can tell any driver those.
// And Bo adds only the entries below, since repeating Ann's exactly is meant to get `duplicate`.
test "a driver can't tell what another one bought, or where" {
  set_time_limit(5m)
  two_worlds.run(
    with_server,
    worlds => {
      add_map()
      (ann, bo, log) = (add_driver("ann"), add_driver("bo"), add_truck("T1"))
      secret = worlds.secretly_either(
        owner: ann,
        outsiders: [bo],
        () => ann.post(log, fill("full_fill", "2027-01-05T08:00:00Z", "100", "TX", "71.125")),
        () => ann.post(log, fill("reefer_fill", "2027-01-05T08:00:00Z", "100", "OK", "38.875")),
      )

      expect bo.post(log, reading("checkpoint", "2027-01-06T08:00:00Z", "99", "TX")).status() == 409
      expect bo.post(log, reading("checkpoint", "2027-01-06T08:00:00Z", "150", "TX")).status()
        == 201
      expect bo.delete("/entries/{secret.int_at("id")}").status() == 404
      worlds.also_get(["{log}?limit=1", "/quarters/2027-Q1"])
    },
    except: ["POST /trucks/:truck_id/entries"],
  )
}

test "a receipt isn't taken again as another kind of fill, until it's voided" {
  with_server(() => {
    add_map()
    (ann, log, at) = (add_driver("ann"), add_truck("T1"), "2026-07-02T08:00:00Z")
    id = clerk().post(log, fill("partial_fill", at, "1000", "TX", "80")).int_at("id")
    for kind in ["full_fill", "reefer_fill"] {
      again = ann.post(log, fill(kind, at, "1000", "TX", "80"))
      expect again.status() == 409 and again.text_at("code") == "duplicate"
    }

    expect ann.post(log, fill("reefer_fill", at, "1000", "TX", "30")).status() == 201
    expect clerk().delete("/entries/{id}").status() == 204
    expect ann.post(log, fill("full_fill", at, "1000", "TX", "80")).status() == 201
    expect clerk().get("/quarters/2026-Q3").json_at("regions.0.bought_gallons") == "80.000"
  })
}

test "of three copies of a receipt that arrive at once, only one is kept" {
  with_server(() => {
    add_map()
    (drivers, log) = ([add_driver("ann"), add_driver("bo"), clerk()], add_truck("T1"))
    kinds = ["partial_fill", "full_fill", "reefer_fill"]
    statuses = simulate(only: [], () => tasks.map_index(3, i => {
      drivers[i].post(log, fill(kinds[i], "2027-01-05T08:00:00Z", "100", "TX", "40")).status()
    }))

    expect statuses.sorted() == [201, 409, 409] and clerk().get(log).int_at("items.size") == 1
  })
}

test "a fill that differs in its truck, time, odometer, region or gallons is another receipt" {
  with_server(() => {
    add_map()
    (log, other_log, at) = (add_truck("T1"), add_truck("T2"), "2027-01-05T08:00:00Z")
    for (path, body) in [
      (log, fill("partial_fill", at, "100", "TX", "40")),
      (other_log, fill("full_fill", at, "100", "TX", "40")),
      (log, fill("full_fill", "2027-01-05T07:59:59.999999Z", "100", "TX", "40")),
      (log, fill("full_fill", at, "100.1", "TX", "40")),
      (log, fill("full_fill", at, "100", "OK", "40")),
      (log, fill("full_fill", at, "100", "TX", "40.001")),
    ] {
      expect clerk().post(path, body).status() == 201
    }
  })
}

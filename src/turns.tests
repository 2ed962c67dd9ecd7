// Writes wait their turn, and hold up no read while they do.
import keys { KeyChecks }
import sql { Statement }
import tasks
import server/scenarios { TestClient }
import ./scenes {
  Write, add_driver, add_truck, amend_quarter, clerk, close_quarter, log, new_rate, reading,
  with_reason, with_server,
}
import ./stalls { overlapping, staggered, while_locked }
import ./trips { may_trip, with_log }

with scenarios
with Keys, KeyChecks = scenes.fake_keys()

fn reads_at_once(reader: TestClient, path: Str) -> Bool {
  reader.with_timeout(2s).get(path).end is :status(200)
}

// Every report reads the rates, so this holds up a close, an amendment or a preview.
fn stall() -> Statement { "lock table rate" }

test "drivers wait for a long amendment, and reads go on meanwhile" {
  with_log(may_trip(), () => {
    expect close_quarter("2026-Q2").status() == 200
    (ann, logs) = (add_driver("ann"), List.filled_by(40, i => add_truck("U{i}")))
    july = reading("checkpoint", "2026-07-02T08:00:00Z", "100", "TX")
    (filed, (statuses, _)) = while_locked(
      stall(),
      45s,
      () => staggered(
        () => amend_quarter("2026-Q2", new_rate),
        () => tasks.all(
          () => tasks.map(logs, path => ann.post(path, july).status()),
          () => for _ in 0..2 {
            _ = tasks.sleep(15s)
            expect reads_at_once(ann, "/time_zone") and reads_at_once(ann, "/trucks")
          },
        ),
      ),
    )

    expect filed.status() == 201 and statuses == List.filled(40, 201)
    for path in logs { expect ann.get(path).int_at("items.size") == 1 }
  })
}

// What holds the lock on writes. The last is another copy of the server, which may have had
// several closes in a row.
table Holder | path: Str                      | body: Str                          | status: Int | time: Duration {
  closing    | "/quarters/2026-Q3/close"      | ""                                 | 200         | 4m
  amending   | "/quarters/2026-Q2/amendments" | with_reason(new_rate)              | 201         | 4m
  previewing | "/quarters/2026-Q2/amendments?preview=true" | with_reason(new_rate) | 200         | 4m
  elsewhere  | ""                             | ""                                 | 0           | 20m
}

// Runs `scene` while the lock on writes is held.
fn Holder.during<T: Owned>(self, scene: concurrent fn() -> T) -> T {
  if self is :elsewhere {
    return while_locked("select pg_advisory_xact_lock(1)", @time, scene)
  }

  (reply, result) = while_locked(stall(), @time, () => {
    staggered(() => patient(clerk()).post(@path, @body), scene)
  })

  expect reply.status() == @status
  result
}

fn patient(client: TestClient) -> TestClient { client.with_timeout(1h) }

fn expect_reads_go_on(reader: TestClient) {
  _ = tasks.sleep(10s)
  for path in ["/time_zone", "/trucks", "/trucks/1/entries", "/quarters/2026-Q2/amendments"] {
    expect reads_at_once(reader, path)
  }
}

fn october_checkpoint(odometer: Int) -> Text {
  reading("checkpoint", "2026-10-02T08:00:00Z", "{odometer}", "OK")
}

test "a hundred writes get their usual answers, whatever they wait for and however long" {
  set_time_limit(5m)
  holder = each(Holder.all)
  with_log(may_trip(), () => {
    expect close_quarter("2026-Q2").status() == 200
    ann = patient(add_driver("ann"))
    expect ann.post(log, october_checkpoint(1600)).int_at("id") == 4
    (replies, _) = holder.during(
      () => tasks.all(
        () => tasks.map_index(100, i => match i {
          0 => ann.delete("/entries/4")
          1 => ann.delete("/entries/5000")
          2 => ann.post(log, october_checkpoint(1599))
          3 => patient(clerk()).put("/time_zone", `{"name":"America/Chicago"}`)
          4 => patient(clerk()).put("/quarters/2026-Q4/rates/TX", `{"per_gallon":0.5}`)
          else => ann.post(log, october_checkpoint(1600 + i))
        }),
        () => expect_reads_go_on(clerk()),
      )
    )

    expect replies.map(reply => reply.status()) == [204, 404, 409, 204, 204] + List.filled(95, 201)
    expect ann.get(log).int_at("items.size") == 96
  })
}

// As an amendment does with the trucks that it corrects, this keeps any write from being saved.
test "no kind of write holds up reads while it waits" {
  set_time_limit(5m)
  write = each(Write.all)
  everything: Statement = """
    do $$ begin
      perform pg_advisory_xact_lock(1);
      lock table account, region, border, truck in exclusive mode;
    end $$
    """
  with_server(() => {
    cy = scenes.prepare_writes()
    (statuses, _) = while_locked(
      everything,
      20s,
      () => tasks.all(
        () => tasks.map_index(20, _ => cy.call(write.method, write.path, write.body).status()),
        () => expect_reads_go_on(cy),
      ),
    )

    expect statuses.any(status => status < 300) and statuses.all(status => status < 500)
  })
}

test "a driver is shut out at once while their writes wait, and none of those is saved" {
  holder = each(Holder.amending, Holder.elsewhere)
  with_log(may_trip(), () => {
    expect close_quarter("2026-Q2").status() == 200
    ann = patient(add_driver("ann"))
    (statuses, replaced) = holder.during(
      () => staggered(
        () => tasks.map_index(3, i => ann.post(log, october_checkpoint(1600 + i)).status()),
        () => clerk().with_timeout(2s).post("/accounts/2/token", ""),
      )
    )

    expect replaced.end is :status(201) and statuses == [401, 401, 401]
    expect clerk().get(log).int_at("items.size") == 3
  })
}

// Nothing else shows that a route has asked for the lock, since the database's triggers take it
// too.
test "a write to entries, rates or the zone has the lock on writes before it holds its token" {
  write = each(Write.add_entry, Write.void_entry, Write.put_rate, Write.put_zone)
  with_server(() => {
    cy = scenes.prepare_writes()
    (reply, replaced) = overlapping(
      "select pg_advisory_xact_lock(1)",
      () => cy.call(write.method, write.path, write.body),
      () => clerk().post("/accounts/2/token", ""),
    )

    expect replaced.status() == 201 and reply.status() == 401
  })
}

test "a close or an amendment that's malformed doesn't wait for another copy's lock" {
  with_server(() => while_locked("select pg_advisory_xact_lock(1)", 5s, () => {
    hasty = clerk().with_timeout(2s)
    expect hasty.post("/quarters/2026-Q2/close", `{"preview":true}`).end is :status(400)
    expect hasty.post("/quarters/2026-Q2/amendments", `{"reason":"none"}`).end is :status(400)
  }))
}

test "a retry that waits gets the first reply, whether that came earlier or is waiting too" {
  holder = each(Holder.amending, Holder.elsewhere)
  with_log(may_trip(), () => {
    expect close_quarter("2026-Q2").status() == 200
    ann = patient(add_driver("ann"))
    senders = ["a", "b"].map(key => ann.with_header("idempotency-key", key))
    earlier = senders[0].post(log, october_checkpoint(1600))
    replies = holder.during(() => {
      tasks.map([0, 1, 1], i => senders[i].post(log, october_checkpoint(1600 + i)))
    })

    expect replies.all(reply => reply.status() == 201)
    expect replies[0].body == earlier.body and replies[1].body == replies[2].body
    expect ann.get(log).int_at("items.size") == 2
  })
}

test "a write that waits is saved even if its sender hangs up" {
  with_log(may_trip(), () => {
    july = reading("checkpoint", "2026-07-02T08:00:00Z", "1700", "OK")
    while_locked("select pg_advisory_xact_lock(1)", 5s, () => {
      expect clerk().with_timeout(1s).post(log, july).end is not :status(_)
      for _ in 0..3 {
        _ = tasks.sleep(1s)
        expect clerk().get(log).int_at("items.size") == 3
      }
    })

    _ = tasks.sleep(1s)
    expect clerk().get(log).int_at("items.size") == 4
  })
}

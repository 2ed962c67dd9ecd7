// Sends the statements that a careless new route might, with none of the handlers' checks.
import error
import keys { KeyChecks }
import sql { Statement }
import server/scenarios
import server/test_db
import ./logbook { Kind }
import ./scenes {
  add_map, add_truck, are_saved, clerk, close_quarter, fill, is_saved, saved_rows, set_rate,
  with_server,
}
import ./stalls { while_locked }

with scenarios
with Keys, KeyChecks = scenes.fake_keys()

fn reading(at: Str, odometer: Int) -> Statement {
  """
    insert into entry (truck_id, submitted_by, kind, at, odometer, region)
    values (1, 1, 'checkpoint', {at}::text::timestamptz, {odometer}, 'TX')
    """
}

// Entry 1 is at the last moment of 2026-Q3, which is closed, and entry 2 at the first of 2026-Q4.
fn with_closed_quarter(scene: fn()) {
  with_server(() => {
    add_map()
    log = add_truck("T1")
    for (quarter, at) in [("Q3", "2026-09-30T23:59:59.999999Z"), ("Q4", "2026-10-01T00:00:00Z")] {
      expect clerk().post(log, fill("full_fill", at, "100", "TX", "5")).status() == 201
      expect set_rate("2026-{quarter}", "TX", "0.2").status() == 204
    }

    expect close_quarter("2026-Q3").status() == 200
    scene()
  })
}

test "no entry is added to a closed quarter, or voided in one" {
  with_closed_quarter(() => {
    expect not is_saved(reading("2026-09-30T23:59:59.999999Z", 100))
    expect not is_saved(reading("2020-01-01T00:00:00Z", 100))
    expect is_saved(reading("2026-10-01T00:00:00Z", 100))
    expect not is_saved("update entry set voided_at = now() where id = 1")
    expect is_saved("update entry set voided_at = now() where id = 2")
  })
}

test "an entry is never edited, deleted or restored" {
  with_closed_quarter(() => {
    expect not is_saved("update entry set at = '2026-10-01Z' where id = 1")
    expect not is_saved("update entry set gallons = 6 where id = 2")
    expect not is_saved("update entry set odometer = 0, voided_at = now() where id = 2")
    expect not is_saved("delete from entry where id = 2")
    expect is_saved("update entry set voided_at = now() where id = 2")
    expect not is_saved("update entry set voided_at = null where id = 2")
  })
}

test "a closed quarter's rates never change" {
  with_closed_quarter(() => {
    expect not is_saved("insert into rate values ('2026-Q3', 'OK', 1)")
    expect not is_saved("insert into rate values ('2025-Q4', 'OK', 1)")
    expect not is_saved("update rate set per_gallon = 1 where quarter = '2026-Q3'")
    expect not is_saved("update rate set quarter = '2027-Q1' where quarter = '2026-Q3'")
    expect not is_saved("update rate set quarter = '2026-Q2' where quarter = '2026-Q4'")
    expect not is_saved("delete from rate where quarter = '2026-Q3'")
    expect not is_saved("truncate rate")

    expect is_saved("insert into rate values ('2026-Q4', 'OK', 1)")
    expect is_saved("delete from rate where quarter = '2026-Q4' and region = 'TX'")
    expect clerk().get("/quarters/2026-Q3/rates").body == `{"TX":0.2000}`
    expect clerk().get("/quarters/2026-Q4/rates").body == `{"OK":1.0000}`
  })
}

test "emptying any table leaves a closed quarter as it was" {
  kept = ["entry", "rate", "closed_quarter", "amendment", "amended_return"]
  with_closed_quarter(() => {
    expect are_saved([amendment("2026-Q3"), amended_return("2026-Q3")])
    before = saved_rows().filter(row => kept.has(row.table))
    expect is_saved("""
      do $$ declare name text; begin
        for name in select tablename from pg_tables
            where schemaname = 'public' and left(tablename, 3) <> 'st_' loop
          begin
            execute format('truncate %I cascade', name);
          exception when raise_exception or object_not_in_prerequisite_state then null;
          end;
        end loop;
      end $$
      """)
    expect before.size == 7 and saved_rows().filter(row => kept.has(row.table)) == before
  })
}

test "a close waits for a write that took no lock of its own" {
  with_closed_quarter(() => {
    closed = while_locked(reading("2026-11-01T00:00:00Z", 250), () => { close_quarter("2026-Q4") })

    expect closed.json_at("regions.0.miles") == "150.0"
  })
}

test "a write that couldn't see a recent close is refused" {
  with_closed_quarter(() => with db.Pool = db.new_pool(), db.Db = test_db.of_scene() {
    late = reading("2026-11-01T00:00:00Z", 250)
    expect db.transaction(tx => tx.execute(late)) fails error.Error { .. }  // It's serializable.
    db.read_committed(tx => tx.execute(late))
  })
}

test "no entry makes an odometer run backward" {
  with_closed_quarter(() => {
    for odometer in [300, 200] { expect is_saved(reading("2026-11-01T00:00:00Z", odometer)) }
    expect not is_saved(reading("2026-10-15T00:00:00Z", 99))
    expect not is_saved(reading("2026-10-15T00:00:00Z", 201))
    expect not is_saved(reading("2026-11-15T00:00:00Z", 299))
    expect is_saved(reading("2026-10-15T00:00:00Z", 200))
    expect is_saved(reading("2026-11-15T00:00:00Z", 300))

    // Neither a voided reading nor another truck's is in the way.
    expect is_saved("update entry set voided_at = now() where odometer = 300")
    other = add_truck("T2")
    expect clerk().post(other, fill("full_fill", "2026-11-10T00:00:00Z", "900", "TX", "5")).status()
      == 201
    expect is_saved(reading("2026-11-15T00:00:00Z", 299))
  })
}

test "two readings can't contradict each other by being saved together" {
  with_closed_quarter(() => {
    expect not is_saved("""
      insert into entry (truck_id, submitted_by, kind, at, odometer, region)
      values (1, 1, 'checkpoint', '2026-11-01Z', 900, 'TX'), (1, 1, 'checkpoint', '2026-11-02Z', 200, 'TX')
      """)
    expect not while_locked(reading("2026-11-01T00:00:00Z", 900), () => {
      is_saved(reading("2026-11-02T00:00:00Z", 200))
    })
  })
}

fn receipt(kind: Kind) -> Statement {
  """
    insert into entry (truck_id, submitted_by, kind, at, odometer, region, gallons)
    values (1, 1, {kind}, '2026-11-01Z', 200, 'TX', 40)
    """
}

test "no receipt is saved twice, whatever kinds of fill it's sent as" {
  fills = Kind.all.filter(kind => kind.is_purchase)
  with_closed_quarter(
    () => for first in fills {
      expect is_saved(receipt(first))
      for again in fills { expect not is_saved(receipt(again)) }
      expect is_saved("update entry set voided_at = now() where gallons = 40 and voided_at is null")
    }
  )
}

test "two copies of a receipt can't both count by being saved together" {
  with_closed_quarter(() => {
    expect not is_saved("""
      insert into entry (truck_id, submitted_by, kind, at, odometer, region, gallons)
      select 1, 1, kind, '2026-11-01Z', 200, 'TX', 40 from unnest(array['partial_fill', 'full_fill']) kind
      """)
    expect not while_locked(receipt(:partial_fill), () => is_saved(receipt(:full_fill)))
  })
}

fn amendment(quarter: Str) -> Statement {
  "insert into amendment (quarter, filed_by) values ({quarter}, 1)"
}

// It's for the latest amendment.
fn amended_return(quarter: Str) -> Statement {
  "insert into amended_return select {quarter}, max(id), max(id), '', '' from amendment"
}

fn corrections() -> List<Statement> {
  [
    reading("2026-07-01T00:00:00Z", 100),
    reading("2026-09-30T23:59:59.999999Z", 100),
    "update entry set voided_at = now() where id = 1",
    "update rate set per_gallon = 1 where quarter = '2026-Q3'",
    "insert into rate values ('2026-Q3', 'OK', 1)",
  ]
}

test "a closed quarter is only corrected between an amendment's start and its return" {
  (begin, finish) = (amendment("2026-Q3"), amended_return("2026-Q3"))
  with_closed_quarter(
    () => for correction in corrections() {
      expect not is_saved(correction)
      expect not are_saved([begin, correction])
      expect not are_saved([begin, finish, correction])
      expect are_saved([begin, correction, finish])
    }
  )
}

test "an amendment opens no other closed quarter, and needs its own quarter's return" {
  with_closed_quarter(() => {
    for quarter in ["2026-Q2", "2026-Q4"] {
      (begin, finish) = (amendment(quarter), amended_return(quarter))
      expect not are_saved([begin, finish])
      expect close_quarter("{quarter}").status() == 200
      for correction in corrections() { expect not are_saved([begin, correction, finish]) }
      expect not are_saved([begin, amended_return("2026-Q3")])
      expect are_saved([begin, finish])
    }
  })
}

test "an amendment opens no rate of an empty quarter that its own close froze" {
  (begin, finish) = (amendment("2026-Q3"), amended_return("2026-Q3"))
  with_closed_quarter(() => {
    expect not are_saved([begin, "insert into rate values ('2026-Q2', 'OK', 1)", finish])
  })
}

test "an amendment that's under way lets no other transaction in" {
  with_closed_quarter(() => {
    expect not while_locked(amendment("2026-Q3"), then: [amended_return("2026-Q3")], () => {
      is_saved(reading("2026-08-01T00:00:00Z", 100))
    })
  })
}

test "the database itself refuses to change a closed report" {
  with_closed_quarter(() => {
    expect not is_saved("update closed_quarter set report = ''")
    expect not is_saved("delete from closed_quarter")
    expect clerk().get("/quarters/2026-Q3").text_at("status") == "closed"
  })
}

test "no clerk has two amendments with one key" {
  keyed: Statement =
    "insert into amendment (quarter, filed_by, key_hash) values ('2026-Q3', 1, 'k')"
  with_closed_quarter(() => {
    expect are_saved([keyed, amended_return("2026-Q3")])
    expect not are_saved([keyed, amended_return("2026-Q3")])
    for _ in 0..2 {
      expect are_saved([amendment("2026-Q3"), amended_return("2026-Q3")])
    }
  })
}

test "an amended return is never changed or deleted" {
  with_closed_quarter(() => {
    expect are_saved([amendment("2026-Q3"), amended_return("2026-Q3")])
    expect not is_saved("update amended_return set body = 'other'")
    expect not is_saved("delete from amended_return")
    expect not is_saved("update amendment set filed_by = 1")
    expect not are_saved(["delete from amended_return", "delete from amendment"])
  })
}

test "the database goes by the period that a quarter was closed with, whatever the zone is now" {
  (begin, finish) = (amendment("2026-Q3"), amended_return("2026-Q3"))
  with_server(() => {
    add_map()
    _ = add_truck("T1")
    scenes.set_zone("America/Chicago")
    for number in 2..=4 { expect close_quarter("2026-Q{number}").status() == 200 }

    scenes.set_zone("Europe/Berlin")
    expect not is_saved(reading("2027-01-01T05:59:59.999999Z", 100))
    expect is_saved(reading("2027-01-01T06:00:00Z", 100))
    expect is_saved("insert into rate values ('2027-Q1', 'OK', 1)")
    for (at, is_in_summer) in [
      ("2026-07-01T04:59:59.999999Z", false),
      ("2026-07-01T05:00:00Z", true),
      ("2026-10-01T04:59:59.999999Z", true),
      ("2026-10-01T05:00:00Z", false),
    ] {
      expect are_saved([begin, reading(at, 100), finish]) == is_in_summer
    }

    for quarter in ["2026-Q2", "2026-Q3", "2026-Q4"] {
      rate: Statement = "insert into rate values ({quarter}, 'OK', 1)"
      expect not is_saved(rate) and are_saved([begin, rate, finish]) == (quarter == "2026-Q3")
    }
  })
}

test "a border is only added, changed or removed in both directions together" {
  with_server(() => {
    add_map()
    expect not is_saved("insert into border values ('TX', 'KS')")
    expect not is_saved("update border set neighbor = 'KS' where region = 'TX'")
    expect not is_saved("delete from border where region = 'TX'")
    expect are_saved([
      "insert into border values ('TX', 'KS')",
      "insert into border values ('KS', 'TX')",
    ])
    expect is_saved("delete from border where 'TX' in (region, neighbor)")
  })
}

// The server starts on a database that an older build left, and migrates it.
import keys { KeyChecks }
import sql
import server/scenarios
import server/test_db
import ./database
import ./main
import ./scenes { amend_quarter, clerk, close_quarter, fill, is_saved }

with scenarios
with Keys, KeyChecks = scenes.fake_keys()

// The older build had the steps before the first whose SQL has `change`. A step's name can't be
// read.
fn upgrading(change: Str, old_rows: Sql, scene: fn()) {
  steps = database.Migrations.steps
  first_new = steps.find_where(step => step.statement().with_placeholders().contains(change))
    else panic("no step makes that change")
  test_db.run(main.main, steps[..first_new], inserts: [old_rows], scene)
}

test "a database that already holds a receipt twice opens, and both count until one is voided" {
  old_rows: Sql = """
    insert into region values ('TX', 'Texas');
    insert into truck (unit, tank_gallons, reefer_tank_gallons, worst_mpg) values ('T1', 200, 0, 3);
    insert into entry (truck_id, submitted_by, kind, at, odometer, region, gallons)
    select 1, 1, kind, '2026-07-02 08:00Z', 1000, 'TX', 80 from unnest(array['partial_fill', 'full_fill']) kind
    """
  upgrading("create function keep_receipt_once", old_rows, () => {
    expect clerk().get("/quarters/2026-Q3").json_at("regions.0.bought_gallons") == "160.000"
    expect clerk().delete("/entries/1").status() == 204
    expect clerk().get("/quarters/2026-Q3").json_at("regions.0.bought_gallons") == "80.000"

    again = fill("partial_fill", "2026-07-02T08:00:00Z", "1000", "TX", "80")
    expect clerk().post("/trucks/1/entries", again).text_at("code") == "duplicate"
  })
}

// The report is as that build wrote it.
test "a quarter that was closed before there were amendments can be amended" {
  old_rows: Sql = """
    insert into region values ('TX', 'Texas');
    insert into truck (unit, tank_gallons, reefer_tank_gallons, worst_mpg) values ('T1', 200, 0, 3);
    insert into rate values ('2026-Q2', 'TX', 0.2);
    insert into entry (truck_id, submitted_by, kind, at, odometer, region, gallons)
    values (1, 1, 'full_fill', '2026-05-04 08:00Z', 1000, 'TX', 100);
    insert into closed_quarter values ('2026-Q2', '2026-07-01Z', 1,
      '\{"status":"closed","closed_at":"2027-01-08T08:20:50.386973Z","quarter":"2026-Q2",'
      '"owed":0.00,"refundable":20.00,"regions":[\{"region":"TX","miles":0.0,"burned_gallons":0.000,'
      '"bought_gallons":100.000,"reefer_gallons":0.000,"rate":0.2000,"owed":0.00,"refundable":20.00}],'
      '"unexplained_miles":0.0,"unexplained_gallons":0.000,"unmeasured_miles":0.0,"missing_rates":[],'
      '"jumps":[],"missing_legs":[],"implausible_purchases":[],"trucks":[\{"truck_id":1,"unit":"T1",'
      '"start_odometer":1000.0,"end_odometer":1000.0,"miles":\{"regions":\{},"unexplained":0.0},'
      '"unmeasured_miles":0.0,"mpg":null,"consumed_gallons":0.000,'
      '"burned_gallons":\{"regions":\{},"unexplained":0.000},"bought_gallons":\{"TX":100.000},'
      '"reefer_gallons":\{}}]}')
    """
  upgrading("create table amendment", old_rows, () => {
    expect amend_quarter("2026-Q2", `"rates":{"TX":0.25}`).json_at("returns.0.changes")
      == `{"TX":-5.00}`
    expect amend_quarter("2026-Q2", `"void":[1]`).json_at("returns.0.changes") == `{"TX":25.00}`
    expect clerk().get("/quarters/2026-Q2").json_at("refundable") == "20.00"
  })
}

test "a quarter that was closed before its start was kept began at midnight UTC, and is still final" {
  old_rows: Sql = """
    insert into closed_quarter values ('2025-Q4', '2026-01-01Z', 1, ''), ('2026-Q2', '2026-07-01Z', 1, '')
    """
  upgrading("add column starts_at", old_rows, () => {
    starts = test_db.rows("select starts_at at time zone 'UTC' from closed_quarter order by 1")
    expect starts.map(row => row[0] else "") == ["2025-10-01 00:00:00", "2026-04-01 00:00:00"]
    expect not is_saved("update closed_quarter set starts_at = starts_at + interval '1 hour'")
  })
}

// Truck 2 crosses from Maine to Texas.
test "a border that an older build left one way is removed, and filed returns stay" {
  old_rows: Sql = """
    insert into region values ('TX', 'Texas'), ('OK', 'Oklahoma'), ('ME', 'Maine');
    insert into border values ('TX', 'OK'), ('OK', 'TX'), ('ME', 'TX');
    insert into closed_quarter values ('2026-Q1', '2026-04-01Z', 1, '\{"as":"filed"}', '2026-01-01Z');
    insert into rate values ('2026-Q2', 'TX', 0.2), ('2026-Q2', 'OK', 0.19), ('2026-Q2', 'ME', 0.3);
    insert into truck (unit, tank_gallons, reefer_tank_gallons, worst_mpg)
    values ('T1', 200, 0, 3), ('T2', 200, 0, 3);
    insert into entry (truck_id, submitted_by, kind, at, odometer, region, to_region, gallons) values
      (1, 1, 'full_fill', '2026-05-01 08:00Z', 1000, 'TX', null, 100),
      (1, 1, 'border', '2026-05-01 13:00Z', 1300, 'TX', 'OK', null),
      (1, 1, 'full_fill', '2026-05-01 18:00Z', 1600, 'OK', null, 100),
      (2, 1, 'full_fill', '2026-05-01 08:00Z', 1000, 'ME', null, 100),
      (2, 1, 'border', '2026-05-01 10:00Z', 1100, 'ME', 'TX', null),
      (2, 1, 'full_fill', '2026-05-01 20:00Z', 1600, 'TX', null, 100)
    """
  upgrading("add constraint border_runs_both_ways", old_rows, () => {
    listed = clerk().get("/regions")  // Maine, Oklahoma and Texas
    expect [0, 1, 2].map(at => listed.json_at("items.{at}.neighbors")) == [`[]`, `["TX"]`, `["OK"]`]
    expect clerk().get("/quarters/2026-Q1").body == `{"as":"filed"}`
    expect close_quarter("2026-Q2").text_at("code") == "region_jump"

    expect clerk().put("/borders/TX/ME", "").status() == 204
    expect close_quarter("2026-Q2").json_at("refundable") == "47.83"
  })
}

// The tables. `stet test` checks every statement in the program against them.
import server/db
import server/db_rules
import server/idempotency_sql

pub type Migrations {}

// At startup the server runs any of these that it hasn't run before. To change a table, add a step
// at the end, and never edit one that has run. For a rule that spans rows, such as a total, add a
// step from server/db_rules (`stet doc SQL-RULES.checked`).
pub Migrations is db.Schema {
  steps = [
    // Another app has another id, so neither starts on the other's database. Only change it if you
    // copy this project to begin a new app.
    db.app_id("7762542ffcc12182"),
    idempotency_sql.create_table,
    db.step(
      "create_account",
      """
        create table account (
          id bigserial primary key,
          name text not null,
          role text not null,
          token_hash bytea unique);
        insert into account (name, role) values ('admin', 'clerk')
        """,
    ),
    db.step("create_region", "create table region (code text primary key, name text not null)"),
    db.step(
      "create_border",
      """
        create table border (
          region text not null references region,
          neighbor text not null references region,
          primary key (region, neighbor),
          check (region <> neighbor))
        """,
    ),
    db.step(
      "create_truck",
      """
        create table truck (
          id bigserial primary key,
          unit text not null unique,
          tank_gallons numeric(9, 3) not null,
          reefer_tank_gallons numeric(9, 3) not null,
          worst_mpg numeric(5, 2) not null)
        """,
    ),
    db.step(
      "create_entry",
      """
        create table entry (
          id bigserial primary key,
          truck_id bigint not null references truck,
          submitted_by bigint not null references account,
          kind text not null,
          at timestamptz not null,
          odometer numeric(8, 1) not null,
          region text not null references region,
          to_region text references region,
          gallons numeric(9, 3),
          voided_at timestamptz,
          voided_by bigint references account,
          check ((to_region is not null) = (kind = 'border')),
          check ((gallons is not null) = (kind in ('partial_fill', 'full_fill', 'reefer_fill'))));
        create index entry_in_order on entry (truck_id, at, odometer, id);
        create unique index entry_once
          on entry (truck_id, at, odometer, kind, region, coalesce(to_region, ''), coalesce(gallons, 0))
          where voided_at is null
        """,
    ),
    db.step(
      "create_rate",
      """
        create table rate (
          quarter text not null,
          region text not null references region,
          per_gallon numeric(7, 4) not null,
          primary key (quarter, region))
        """,
    ),
    db.step(
      "create_closed_quarter",
      """
        create table closed_quarter (
          quarter text primary key,
          ends_at timestamptz not null,
          closed_by bigint not null references account,
          report text not null)
        """,
    ),
    db_rules.on_update("closed_quarter_is_final", "closed_quarter", "false"),
    db_rules.on_delete("closed_quarter_is_kept", "closed_quarter", "false"),
  ]
}

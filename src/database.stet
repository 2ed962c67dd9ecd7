// The tables. `stet test` checks every statement in the program against them.
//
// The steps are a history, so some of their functions have since been replaced. This is how closed
// quarters are frozen today. Its functions are all in the step freeze_quarters_as_closed, apart
// from hold_entry_open, which only calls hold_open.
// - Each write to an entry or a rate shares the lock in books.stet, whoever sends it, and has to be
//   at read committed (lock_for_writing).
// - No entry is added or voided if it's dated before a closed quarter's end. That's the trigger
//   entry_is_open, by hold_open.
// - No rate changes in a closed quarter or before one. That's the trigger rate_is_open, by
//   hold_rate_open.
// - The exception is an amendment's own quarter, until it files a return (being_amended). The rule
//   amendment_has_a_return keeps it from being committed before then, so no other transaction is
//   ever let in.
//
// Every step from db_rules, and every trigger and constraint, is still in force.
import server/db
import server/db_rules
import server/idempotency_sql

pub type Migrations {}

// At startup the server runs any of these that it hasn't run before. To change a table, add a step
// at the end, and never edit one that has run. For a rule that spans rows, such as a total, add a
// step from server/db_rules (`stet doc SQL-RULES.checked`).
pub Migrations is db.Schema {
  steps = [
    // Another app has another id, so neither starts on the other's database. Only change it if you
    // copy this project to begin a new app.
    db.app_id("7762542ffcc12182"),
    idempotency_sql.create_table,
    db.step(
      "create_account",
      """
        create table account (
          id bigserial primary key,
          name text not null,
          role text not null,
          token_hash bytea unique);
        insert into account (name, role) values ('admin', 'clerk')
        """,
    ),
    db.step("create_region", "create table region (code text primary key, name text not null)"),
    db.step(
      "create_border",
      """
        create table border (
          region text not null references region,
          neighbor text not null references region,
          primary key (region, neighbor),
          check (region <> neighbor))
        """,
    ),
    db.step(
      "create_truck",
      """
        create table truck (
          id bigserial primary key,
          unit text not null unique,
          tank_gallons numeric(9, 3) not null,
          reefer_tank_gallons numeric(9, 3) not null,
          worst_mpg numeric(5, 2) not null)
        """,
    ),
    db.step(
      "create_entry",
      """
        create table entry (
          id bigserial primary key,
          truck_id bigint not null references truck,
          submitted_by bigint not null references account,
          kind text not null,
          at timestamptz not null,
          odometer numeric(8, 1) not null,
          region text not null references region,
          to_region text references region,
          gallons numeric(9, 3),
          voided_at timestamptz,
          voided_by bigint references account,
          check ((to_region is not null) = (kind = 'border')),
          check ((gallons is not null) = (kind in ('partial_fill', 'full_fill', 'reefer_fill'))));
        create index entry_in_order on entry (truck_id, at, odometer, id);
        create unique index entry_once
          on entry (truck_id, at, odometer, kind, region, coalesce(to_region, ''), coalesce(gallons, 0))
          where voided_at is null
        """,
    ),
    db.step(
      "create_rate",
      """
        create table rate (
          quarter text not null,
          region text not null references region,
          per_gallon numeric(7, 4) not null,
          primary key (quarter, region))
        """,
    ),
    db.step(
      "create_closed_quarter",
      """
        create table closed_quarter (
          quarter text primary key,
          ends_at timestamptz not null,
          closed_by bigint not null references account,
          report text not null)
        """,
    ),
    db_rules.on_update("closed_quarter_is_final", "closed_quarter", "false"),
    db_rules.on_delete("closed_quarter_is_kept", "closed_quarter", "false"),

    // Its two triggers and hold_entry_open still run. Its hold_open and hold_rate_open don't, since
    // freeze_quarters_as_closed has replaced them.
    db.step(
      "freeze_closed_quarters",
      """
        create function hold_open(dated timestamptz) returns void language plpgsql as $$
        begin
          -- At another level, the check below wouldn't see a close that it had waited for.
          if current_setting('transaction_isolation') <> 'read committed' then
            raise 'entries and rates can only be written at read committed';
          end if;
          perform pg_advisory_xact_lock_shared(1);
          if exists (select 1 from closed_quarter where ends_at > dated) then
            raise 'that quarter, or a later one, is closed';
          end if;
        end $$;

        create function hold_entry_open() returns trigger language plpgsql as $$
        begin
          perform hold_open(new.at);
          return new;
        end $$;
        create trigger entry_is_open before insert or update on entry
          for each row execute function hold_entry_open();

        create function hold_rate_open() returns trigger language plpgsql as $$
        begin
          perform hold_open(make_timestamptz(
              left(quarter, 4)::int, right(quarter, 1)::int * 3 - 2, 1, 0, 0, 0, 'UTC'))
            from unnest(array[old.quarter, new.quarter]) quarter where quarter is not null;
          return coalesce(new, old);
        end $$;
        create trigger rate_is_open before insert or update or delete on rate
          for each row execute function hold_rate_open()
        """,
    ),
    db_rules.on_update(
      "entry_is_only_voided",
      "entry",
      """
        old.voided_at is null
        and (new.id, new.truck_id, new.submitted_by, new.kind, new.at, new.odometer, new.region,
            new.to_region, new.gallons)
          is not distinct from (old.id, old.truck_id, old.submitted_by, old.kind, old.at,
            old.odometer, old.region, old.to_region, old.gallons)
        """,
    ),
    db_rules.on_delete("entry_is_kept", "entry", "false"),

    // Only a new entry can break this, since none is ever edited or restored. Triggers run in order
    // of name, so this takes its lock after entry_is_open has taken its own, as the handlers do.
    db.step(
      "keep_odometer_rising",
      """
        create function keep_odometer_rising() returns trigger language plpgsql as $$
        begin
          perform from truck where id = new.truck_id for update;
          if new.odometer < (
            select odometer from entry where truck_id = new.truck_id and voided_at is null
              and at < new.at order by at desc, odometer desc limit 1
          ) or new.odometer > (
            select odometer from entry where truck_id = new.truck_id and voided_at is null
              and at > new.at order by at, odometer limit 1
          ) then
            raise 'the odometer would run backward';
          end if;
          return new;
        end $$;
        create trigger entry_keeps_odometer_rising before insert on entry
          for each row execute function keep_odometer_rising()
        """,
    ),
    db.step(
      "admin_has_no_stored_token",
      """
        update account set token_hash = null where id = 1;
        alter table account add constraint admin_has_no_stored_token
          check (id <> 1 or token_hash is null)
        """,
    ),

    // A truncate skips the trigger on each row. db_rules already refuses one on its own tables.
    db.step(
      "rate_is_not_truncated",
      """
        create function refuse_truncate() returns trigger language plpgsql as $$
        begin
          raise 'delete the rows of % instead', tg_table_name;
        end $$;
        create trigger rate_is_not_truncated before truncate on rate
          execute function refuse_truncate()
        """,
    ),

    // This can't be a unique index, since a database may already hold a receipt twice. A copy of
    // the same kind is left to entry_once, so that `on conflict` still sees it.
    db.step(
      "keep_receipt_once",
      """
        create function keep_receipt_once() returns trigger language plpgsql as $$
        begin
          perform from truck where id = new.truck_id for update;
          if exists (
            select 1 from entry where voided_at is null and kind <> new.kind
              and (truck_id, at, odometer, region, gallons)
                = (new.truck_id, new.at, new.odometer, new.region, new.gallons)
          ) then
            raise 'that receipt is already in the log';
          end if;
          return new;
        end $$;
        create trigger entry_keeps_receipt_once before insert on entry
          for each row when (new.gallons is not null) execute function keep_receipt_once()
        """,
    ),

    // An amendment is one set of corrections. `body` is the JSON of a return that it caused, and
    // `heading` is that without the report.
    db.step(
      "create_amendment",
      """
        create table amendment (
          id bigserial primary key,
          quarter text not null references closed_quarter,
          filed_by bigint not null references account);
        create table amended_return (
          quarter text not null references closed_quarter,
          number bigint not null check (number >= 1),
          amendment_id bigint not null references amendment,
          heading text not null,
          body text not null,
          primary key (quarter, number),
          unique (amendment_id, quarter))
        """,
    ),
    db_rules.on_update("amendment_is_final", "amendment", "false"),
    db_rules.on_delete("amendment_is_kept", "amendment", "false"),
    db_rules.on_update("amended_return_is_final", "amended_return", "false"),
    db_rules.on_delete("amended_return_is_kept", "amended_return", "false"),
    db_rules.on_insert(
      "amendment_has_a_return",
      "amendment",
      "exists (select 1 from amended_return where amendment_id = new.id and quarter = new.quarter)",
    ),

    // None of this still runs, since freeze_quarters_as_closed has replaced hold_open again.
    db.step(
      "let_amendments_correct",
      """
        create or replace function hold_open(dated timestamptz) returns void language plpgsql as $$
        begin
          -- At another level, the check below wouldn't see a close that it had waited for.
          if current_setting('transaction_isolation') <> 'read committed' then
            raise 'entries and rates can only be written at read committed';
          end if;
          perform pg_advisory_xact_lock_shared(1);
          if exists (select 1 from closed_quarter where ends_at > dated) then
            perform from amendment where quarter = to_char(dated at time zone 'UTC', 'YYYY-"Q"Q')
              and not exists (select 1 from amended_return where amendment_id = amendment.id);
            if not found then
              raise 'that quarter, or a later one, is closed';
            end if;
          end if;
        end $$
        """,
    ),

    // Every quarter that was closed before this step began at midnight UTC.
    db.step(
      "keep_closed_quarter_start",
      """
        alter table closed_quarter add column starts_at timestamptz, disable trigger user;
        update closed_quarter set starts_at = make_timestamptz(
          left(quarter, 4)::int, right(quarter, 1)::int * 3 - 2, 1, 0, 0, 0, 'UTC');
        alter table closed_quarter alter column starts_at set not null, enable trigger user
        """,
    ),

    // This is today's freeze. It works out no quarter's dates. An entry goes by those that were
    // closed, and a rate by its quarter's name, which sorts in order of time.
    //
    // A step from db_rules would let a write slip in while a close is reading the log, and have all
    // drivers commit one at a time.
    db.step(
      "freeze_quarters_as_closed",
      """
        create function lock_for_writing() returns void language plpgsql as $$
        begin
          -- At another level, the caller's check wouldn't see a close that it had waited for.
          if current_setting('transaction_isolation') <> 'read committed' then
            raise 'entries and rates can only be written at read committed';
          end if;
          perform pg_advisory_xact_lock_shared(1);
        end $$;

        create function being_amended() returns setof text language sql as $$
          select quarter from amendment
          where not exists (select 1 from amended_return where amendment_id = amendment.id)
        $$;

        create or replace function hold_open(dated timestamptz) returns void language plpgsql as $$
        begin
          perform lock_for_writing();
          if exists (select 1 from closed_quarter where ends_at > dated) then
            perform from closed_quarter
              where starts_at <= dated and dated < ends_at and quarter in (select being_amended());
            if not found then
              raise 'that quarter, or a later one, is closed';
            end if;
          end if;
        end $$;

        create or replace function hold_rate_open() returns trigger language plpgsql as $$
        begin
          perform lock_for_writing();
          if exists (
            select 1 from unnest(array[old.quarter, new.quarter]) changed, closed_quarter
            where quarter >= changed and changed not in (select being_amended())
          ) then
            raise 'that quarter, or a later one, is closed';
          end if;
          return coalesce(new, old);
        end $$
        """,
    ),

    // An older build would work every quarter out in UTC, and could put an entry in two returns.
    db.step(
      "create_time_zone",
      """
        create table time_zone (
          is_only_row boolean primary key default true check (is_only_row),
          name text not null);
        insert into time_zone (name) values ('UTC')
        """,
    ).block_rollback(),

    // A border that's there in only one direction is removed. The lock keeps an older build from
    // leaving another before the key is added.
    db.step(
      "border_runs_both_ways",
      """
        lock table border in share row exclusive mode;
        delete from border where (neighbor, region) not in (select region, neighbor from border);
        alter table border add constraint border_runs_both_ways
          foreign key (neighbor, region) references border deferrable initially deferred
        """,
    ),

    // It's null if no idempotency-key was sent, or an older build filed the amendment.
    db.step(
      "keep_amendment_key",
      """
        alter table amendment add column key_hash bytea,
          add constraint amendment_key_is_used_once unique (filed_by, key_hash)
        """,
    ),
  ]
}

// Drivers add odometer readings and fill-ups to a truck's log, in any order.
import error
import format
import json { Json }
import sql { Row }
import server/db { Page, Tx }
import server/http { Created, MaybeStaff }
import server/owned
import server/verbs { Verbs }
import ./access { Clerk, Entries, Login, Writer }
import ./books { Scope }
import ./calendar { Period }
import ./log_rules
import ./logbook { Entry, Kind }
import ./regions { Code }
import ./trucks { Truck }
import ./units { Odometer, Purchase }
import ./writes

pub fn add_routes(edit router: http.Router<Login>) {
  router.query("GET /trucks/:truck_id/entries", list_entries)
  writes.add(edit router, "POST /trucks/:truck_id/entries", add_entry, :for_writing)
  writes.add(edit router, "DELETE /entries/:id", void_entry, :for_writing)
}

// How far ahead of the server's a driver's clock may be.
const clock_allowance = 10m

pub data NewEntry is Json {
  kind: Kind,
  at: Moment,
  odometer: Odometer,
  region: Code,
  to_region: Code? = none,
  gallons: Purchase? = none,
}

fn NewEntry.validate(self, now: Moment) {
  error.check(@at >= Moment.epoch(), "at can't be before 1970")
  error.check(@at <= now + clock_allowance, "at can't be in the future")
  error.check(
    (@gallons is not none) == @kind.is_purchase,
    "a fill needs gallons, and a reading can't have them",
  )
  error.check(
    (@to_region is not none) == (@kind is :border),
    "a border needs a to_region, and no other kind can have one",
  )
  error.check(@to_region != some(@region), "a border is between two different regions")
}

fn add_entry(writer: Writer, edit tx: Tx, truck_id: Int, new: NewEntry) -> Created<Entry> {
  log = access.entries_to_edit(writer)
  Created(add(edit tx, log, :open_quarters, writer.account_id(), truck_id, new))
}

pub data LateEntry { truck_id: Int, entry: format.Flat<NewEntry> }
pub LateEntry is Json

// Adds an entry to the quarter that's being amended.
pub fn add_late(clerk: Clerk, edit tx: Tx, period: Period, late: LateEntry) -> Entry {
  log = access.entries_to_amend(clerk)
  add(edit tx, log, :amended(period), clerk.account_id(), late.truck_id, late.entry.value)
}

type Log = sql.Writable<Entries, sql.Everyone>

// A crossing between regions with no border is still recorded, so that the report can show it.
fn add(
  edit tx: Tx,
  log: Log,
  scope: Scope,
  account_id: Int,
  truck_id: Int,
  new: NewEntry,
) -> Entry {
  _ = error.found(tx.find<Truck>(access.trucks(), truck_id))
  new.validate(Clock.now())
  error.check(regions.exists(edit tx, new.region), "region is unknown", code: "unknown_region")
  if new.to_region is some(code) {
    error.check(regions.exists(edit tx, code), "to_region is unknown", code: "unknown_region")
  }

  scope.check_entry(edit tx, new.at)
  log_rules.lock_and_check(edit tx, truck_id, new)
  added = tx.execute_one<Entry>("""
    insert into {log} (truck_id, submitted_by, kind, at, odometer, region, to_region, gallons)
    values ({truck_id}, {account_id}, {new.kind}, {new.at}, {new.odometer},
      {new.region}, {new.to_region}, {new.gallons})
    on conflict do nothing returning *
    """)
  added else fail log_rules.duplicate()
}

fn void_entry(writer: Writer, edit tx: Tx, id: Int) {
  entry = error.found(tx.find<Entry>(access.entries_to_edit(writer), id))
  Scope.open_quarters.check_entry(edit tx, entry.at)
  mark_voided(edit tx, access.entries_to_edit(writer), writer.account_id(), id)
}

// Voids an entry in the quarter that's being amended.
pub fn void_late(clerk: Clerk, edit tx: Tx, period: Period, id: Int) {
  listed = error.found(tx.find<Listed>(access.entries_to_amend(clerk), id))
  Scope.amended(period).check_entry(edit tx, listed.entry.value.at)

  // The update's own 404 would only come with a later statement, and be blamed on that.
  if listed.voided_at is not none { fail error.not_found("the entry is already voided") }
  mark_voided(edit tx, access.entries_to_amend(clerk), clerk.account_id(), id)
}

// A voided entry counts for nothing, but is kept for an audit.
fn mark_voided(edit tx: Tx, log: Log, account_id: Int, id: Int) {
  tx.must_change("""
    update {log} set voided_at = now(), voided_by = {account_id}
    where id = {id} and voided_at is null
    """)
}

data Listed is Json, Row {
  entry: format.Flat<Entry>,
  submitted_by: Int,
  voided_at: Moment?,
  voided_by: Int?,
}

data Filter is http.Query { since: Moment = Moment.epoch() }

fn list_entries(
  user: MaybeStaff<Login>,
  edit tx: Tx,
  truck_id: Int,
  filter: Filter,
  paging: owned.Wanted<100>,
) -> Page<Listed> {
  _ = error.found(tx.find<Truck>(access.trucks(), truck_id))
  rows = access.entries_of(user).where("truck_id = {truck_id} and at >= {filter.since}")
  tx.page<Listed>(rows, "at, odometer, id", paging.page())
}

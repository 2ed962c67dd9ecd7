// Who is calling, and which rows they may reach. A statement takes each table from one of these
// functions, so a handler can't forget a rule.

import json { Json }
import keys
import sql { Row }
import server/auth
import server/db { Tx }
import server/http { MaybeStaff, SignedIn, Staff }
import server/row_ids
import server/tables
import ./units { Odometer }

// ## Callers
// A handler that takes a Staff is for clerks alone.

// In order of rank, since the library knows a role by its number.
pub type Role = driver | clerk
pub Role is Json
pub Role is Row

// The first migration adds this account, which is a clerk.
const admin_id: Str = "1"

data TokenOwner is Row { id: Int, role: Role }

// The admin's token is a setting. Every other is stored, as its hash.
pub fn sign_in(request: http.SignInRequest, admin_token: keys.Key) -> auth.SignIn<Text> {
  proof = auth.verify_key("ADMIN_TOKEN", request.bearer(), admin_token) catch e {
    return auth.key_unavailable(e)
  }

  if proof is not none {
    return auth.by_proof_lookup(proof, _ => :found(copy admin_id, Int(Role.clerk)))
  }

  auth.by_hash(request.bearer(), hash => {
    owner = Accounts.whole().find_by_token<TokenOwner>("token_hash", hash) else return :unknown
    :found("{owner.id}", Int(owner.role))
  })
}

pub fn account_id(caller_id: Str) -> Int {
  caller_id.to_int() else panic("sign_in names each caller by their account's id")
}

// ## Tables
// The database holds one carrier's fleet, so no table has an owner.

pub type Accounts {}
Accounts is tables.Shared { name = "account" }

pub fn accounts(_: Staff<Text>) -> sql.Writable<Accounts, sql.Everyone> { Accounts.rows() }

pub type Regions {}
Regions is tables.Shared { name = "region" }

pub fn regions() -> sql.Rows<Regions> { Regions.rows().read_only() }
pub fn regions_to_edit(_: Staff<Text>) -> sql.Writable<Regions, sql.Everyone> { Regions.rows() }

// Each border has a row for each direction.
pub type Borders {}
Borders is tables.Shared { name = "border" }

pub fn borders() -> sql.Rows<Borders> { Borders.rows().read_only() }
pub fn borders_to_edit(_: Staff<Text>) -> sql.Writable<Borders, sql.Everyone> { Borders.rows() }

pub type Trucks {}
Trucks is tables.Shared { name = "truck" }

pub Trucks is row_ids.Table {
  Key = Int
  fn column() -> row_ids.Column { Trucks.whole().ids_in("id") }
}

pub fn trucks() -> sql.Rows<Trucks> { Trucks.rows().read_only() }
pub fn trucks_to_edit(_: Staff<Text>) -> sql.Writable<Trucks, sql.Everyone> { Trucks.rows() }

pub type Entries {}

// An entry can be voided, but never edited.
Entries is tables.Shared {
  name = "entry"
  fixed = ["truck_id", "submitted_by", "kind", "at", "odometer", "region", "to_region", "gallons"]
}

pub Entries is row_ids.Table {
  Key = Int
  fn column() -> row_ids.Column { Entries.whole().ids_in("id") }
}

// A clerk reaches everyone's entries, and a driver only their own.
pub fn entries_of(user: MaybeStaff<Text>) -> sql.Writable<Entries, sql.Everyone> {
  if user.staff is not none { return Entries.rows() }
  Entries.rows().restrict_to("submitted_by = {account_id(user.caller.id)}")
}

fn live_entries() -> sql.Rows<Entries> { Entries.rows().where("voided_at is null").read_only() }

pub fn fleet_log(_: Staff<Text>) -> sql.Rows<Entries> { live_entries() }

// Whether a reading fits between the truck's earlier and later ones, whoever submitted those.
// This locks the truck, so the answer holds until the transaction ends. The database makes the same
// check, but its refusal is a 500.
pub fn keeps_odometer_rising(edit tx: Tx, truck_id: Int, at: Moment, odometer: Odometer) -> Bool {
  tx.execute("select id from {Trucks.rows()} where id = {truck_id} for update")
  log = live_entries().where("truck_id = {truck_id}")
  earlier = tx.one<Odometer>(
    "select odometer from {log} where at < {at} order by at desc, odometer desc limit 1"
  )
  later =
    tx.one<Odometer>("select odometer from {log} where at > {at} order by at, odometer limit 1")
  (earlier else odometer) <= odometer <= (later else odometer)
}

pub type Rates {}
Rates is tables.Shared { name = "rate" }

pub fn rates(_: Staff<Text>) -> sql.Writable<Rates, sql.Everyone> { Rates.rows() }

pub type ClosedQuarters {}
ClosedQuarters is tables.Shared { name = "closed_quarter" }

pub fn closed_quarters(_: Staff<Text>) -> sql.Writable<ClosedQuarters, sql.Everyone> {
  ClosedQuarters.rows()
}

// A driver's write needs to know what's closed, but not what the reports say.
pub data Closing is Row { ends_at: Moment }

pub fn closings() -> sql.Rows<Closing> { "select ends_at from {ClosedQuarters.rows()}" }

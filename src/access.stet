// Who is calling, and which rows they may reach. A statement takes each table from one of these
// functions, so a handler can't forget a rule.

import error
import json { Json }
import keys
import sql { Row }
import server/auth
import server/db { Tx }
import server/http { MaybeStaff, SignedIn, Staff }
import server/row_ids
import server/tables
import server/verbs
import ./calendar { Period }

// ## Callers
// A handler that takes a Staff or a Clerk is for clerks alone. Only a Clerk or a Writer can write.

// In order of rank, since the library knows a role by its number.
pub type Role = driver | clerk
pub Role is Json
pub Role is Row

// The first migration adds this account, which is a clerk.
pub const admin_id = 1

// The admin's token is a setting, and has no hash here. Every other is stored, as its hash.
pub type Login { pub readonly account_id: Int, token_hash: [u8; 32]? }

data TokenOwner is Row { id: Int, role: Role }

pub fn sign_in(request: http.SignInRequest, admin_token: keys.Key) -> auth.SignIn<Login> {
  proof = auth.verify_key("ADMIN_TOKEN", request.bearer(), admin_token) catch e {
    return auth.key_unavailable(e)
  }

  if proof is not none {
    admin = Login { account_id: admin_id, token_hash: none }
    return auth.by_proof_lookup_with_id(
      proof,
      _ => :found(admin, Int(Role.clerk)),
      login => "{login.account_id}",
    )
  }

  auth.by_hash_with_id(request.bearer(), find_login, login => "{login.account_id}")
}

fn find_login(take hash: [u8; 32]) -> auth.LookupResult<Login> {
  owner = Accounts.whole().find_by_token<TokenOwner>("token_hash", hash) else return :unknown
  :found(Login { account_id: owner.id, token_hash: hash }, Int(owner.role))
}

// A token can be replaced after its request has signed in. These callers' tokens were checked again
// in the transaction, and can't be replaced until it ends.
pub check Writer { pub readonly user: MaybeStaff<Login> }
pub check Clerk { pub readonly staff: Staff<Login> }

pub fn Writer.account_id(self) -> Int { @user.caller.id.account_id }
pub fn Clerk.account_id(self) -> Int { @staff.id.account_id }

pub Writer is verbs.Caller<Login> {
  checks = ["current token"]
  fn admit(take by: MaybeStaff<Login>, _given: (), edit tx: Tx) -> Writer {
    hold_token(edit tx, by.caller.id)
    Writer { user: by }
  }
}

pub Clerk is verbs.Caller<Login> {
  checks = ["current token"]
  fn admit(take by: Staff<Login>, _given: (), edit tx: Tx) -> Clerk {
    hold_token(edit tx, by.id)
    Clerk { staff: by }
  }
}

// Each account has an advisory lock, whose key is its id negated, so it's never the one in
// books.stet. Those are granted in turn, so a stream of writes can't put off being shut out.
fn hold_token(edit tx: Tx, login: Login) {
  hash = login.token_hash else return
  _ = tx.one<Int>("select 1 from pg_advisory_xact_lock_shared({-login.account_id})")
  found = tx.one<Int>(
    "select id from {Accounts.rows()} where id = {login.account_id} and token_hash = {hash}"
  )
  if found is none { fail error.new(401, code: "token_replaced") }
}

// Call this before replacing an account's token. It waits for the writes that hold the last one.
pub fn lock_token(edit tx: Tx, account_id: Int) {
  tx.execute("select pg_advisory_xact_lock(-id) from {Accounts.rows()} where id = {account_id}")
}

// ## Tables
// The database holds one carrier's fleet, so no table has an owner.

pub type Accounts {}
Accounts is tables.Shared { name = "account" }

pub fn accounts(_: Staff<Login>) -> sql.Rows<Accounts> { Accounts.rows().read_only() }
pub fn accounts_to_edit(_: Clerk) -> sql.Writable<Accounts, sql.Everyone> { Accounts.rows() }

pub type Regions {}
Regions is tables.Shared { name = "region" }

pub fn regions() -> sql.Rows<Regions> { Regions.rows().read_only() }
pub fn regions_to_edit(_: Clerk) -> sql.Writable<Regions, sql.Everyone> { Regions.rows() }

// Each border has a row for each direction.
pub type Borders {}
Borders is tables.Shared { name = "border" }

pub fn borders() -> sql.Rows<Borders> { Borders.rows().read_only() }
pub fn borders_to_edit(_: Clerk) -> sql.Writable<Borders, sql.Everyone> { Borders.rows() }

pub type Trucks {}
Trucks is tables.Shared { name = "truck" }

pub Trucks is row_ids.Table {
  Key = Int
  fn column() -> row_ids.Column { Trucks.whole().ids_in("id") }
}

pub fn trucks() -> sql.Rows<Trucks> { Trucks.rows().read_only() }
pub fn trucks_to_edit(_: Clerk) -> sql.Writable<Trucks, sql.Everyone> { Trucks.rows() }

pub type Entries {}

// An entry can be voided, but never edited.
Entries is tables.Shared {
  name = "entry"
  fixed = ["truck_id", "submitted_by", "kind", "at", "odometer", "region", "to_region", "gallons"]
}

pub Entries is row_ids.Table {
  Key = Int
  fn column() -> row_ids.Column { Entries.whole().ids_in("id") }
}

// A clerk reaches everyone's entries, and a driver only their own.
fn own_entries(user: MaybeStaff<Login>) -> sql.Writable<Entries, sql.Everyone> {
  if user.staff is not none { return Entries.rows() }
  Entries.rows().restrict_to("submitted_by = {user.caller.id.account_id}")
}

pub fn entries_of(user: MaybeStaff<Login>) -> sql.Rows<Entries> { own_entries(user).read_only() }

pub fn entries_to_edit(writer: Writer) -> sql.Writable<Entries, sql.Everyone> {
  own_entries(writer.user)
}

pub fn entries_to_amend(_: Clerk) -> sql.Writable<Entries, sql.Everyone> { Entries.rows() }

fn live_entries() -> sql.Rows<Entries> { Entries.rows().where("voided_at is null").read_only() }

pub fn fleet_log(_: Staff<Login>) -> sql.Rows<Entries> { live_entries() }

// Locks a truck until the transaction ends, and returns its log, whoever submitted each entry. A
// driver mustn't see those, so only log_rules.stet may call this.
pub fn lock_log(edit tx: Tx, truck_id: Int) -> sql.Rows<Entries> {
  tx.execute("select id from {Trucks.rows()} where id = {truck_id} for update")
  live_entries().where("truck_id = {truck_id}")
}

pub type Rates {}
Rates is tables.Shared { name = "rate" }

pub fn rates(_: Staff<Login>) -> sql.Rows<Rates> { Rates.rows().read_only() }
pub fn rates_to_edit(_: Clerk) -> sql.Writable<Rates, sql.Everyone> { Rates.rows() }

// It has exactly one row.
pub type TimeZone {}
TimeZone is tables.Shared { name = "time_zone" }

pub fn time_zone() -> sql.Rows<TimeZone> { TimeZone.rows().read_only() }
pub fn time_zone_to_edit(_: Clerk) -> sql.Writable<TimeZone, sql.Everyone> { TimeZone.rows() }

pub type ClosedQuarters {}
ClosedQuarters is tables.Shared { name = "closed_quarter" }

pub fn closed_quarters(_: Staff<Login>) -> sql.Rows<ClosedQuarters> {
  ClosedQuarters.rows().read_only()
}

pub fn closed_quarters_to_edit(_: Clerk) -> sql.Writable<ClosedQuarters, sql.Everyone> {
  ClosedQuarters.rows()
}

// A driver's write needs to know what's closed, but not what the reports say.
pub fn closings() -> sql.Rows<Period> {
  "select quarter, starts_at, ends_at from {ClosedQuarters.rows()}"
}

pub type Amendments {}
Amendments is tables.Shared { name = "amendment" }

pub fn amendments_to_edit(_: Clerk) -> sql.Writable<Amendments, sql.Everyone> { Amendments.rows() }

pub type AmendedReturns {}
AmendedReturns is tables.Shared { name = "amended_return" }

pub fn amended_returns(_: Staff<Login>) -> sql.Rows<AmendedReturns> {
  AmendedReturns.rows().read_only()
}

pub fn amended_returns_to_edit(_: Clerk) -> sql.Writable<AmendedReturns, sql.Everyone> {
  AmendedReturns.rows()
}

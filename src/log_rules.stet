// What a new entry has to agree with in its truck's log, whoever submitted the rest. The database
// makes the same checks, but its refusal is a 500.
import error
import sql
import server/db { Tx }
import ./access { Entries }
import ./entries { NewEntry }
import ./units { Odometer }

// The truck stays locked, so the entry still fits when the transaction ends.
pub fn lock_and_check(edit tx: Tx, truck_id: Int, new: NewEntry) {
  log = access.lock_log(edit tx, truck_id)
  if not keeps_odometer_rising(edit tx, log, new) {
    fail error.conflict("the truck's odometer would run backward", code: "odometer_backward")
  }

  if has_receipt(edit tx, log, new) { fail duplicate() }
}

pub fn duplicate() -> error.Error {
  error.conflict("that is already in the log", code: "duplicate")
}

// Whether the reading fits between the earlier and later ones.
fn keeps_odometer_rising(edit tx: Tx, log: sql.Rows<Entries>, new: NewEntry) -> Bool {
  earlier = tx.one<Odometer>(
    "select odometer from {log} where at < {new.at} order by at desc, odometer desc limit 1"
  )
  later =
    tx.one<Odometer>("select odometer from {log} where at > {new.at} order by at, odometer limit 1")
  (earlier else new.odometer) <= new.odometer <= (later else new.odometer)
}

// Whether the log has the entry's receipt, as any kind of fill.
fn has_receipt(edit tx: Tx, log: sql.Rows<Entries>, new: NewEntry) -> Bool {
  gallons = new.gallons else return false
  found = tx.one<Int>("""
    select id from {log} where at = {new.at} and odometer = {new.odometer}
      and region = {new.region} and gallons = {gallons} limit 1
    """)
  found is not none
}

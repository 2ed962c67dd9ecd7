// Closing a quarter freezes everything that's dated before its end, except to an amendment.
//
// Writes to entries, rates and the time zone share one lock, and a close or an amendment takes it
// alone. So a write either is in the closed report or comes after it. It's an advisory lock because
// those are granted in turn, while a steady stream of drivers could keep a close from ever locking
// a row.
//
// `writes.Lock` says where each kind of route takes it.
import error
import server/db { Tx }
import server/row
import ./access
import ./calendar { Period }
import ./quarter { Quarter }
import ./time_zone

// The triggers in database.stet have this number too.
const lock_key = 1

// Only writes.stet calls this. It returns false if it may not wait, and a close or an amendment has
// the lock or has asked for it. It's a read, as a caller's `admit` has to be.
pub fn lock_for_writing(edit tx: Tx, may_wait: Bool) -> Bool {
  row.required(
    if may_wait {
      tx.one<Bool>("select true from pg_advisory_xact_lock_shared({lock_key})")
    } else {
      tx.one<Bool>("select pg_try_advisory_xact_lock_shared({lock_key})")
    }
  )
}

pub fn lock_for_closing(edit tx: Tx) { tx.execute("select pg_advisory_xact_lock({lock_key})") }

// What a write may change. A route that's `:for_writing` has the open quarters, and an amendment
// has its own. Each holds the lock, so a check stays true until the transaction ends. The database
// makes the same checks, but its refusal is a 500.
pub type Scope = open_quarters | amended(Period)

// Call this before adding or voiding an entry that's dated `at`.
pub fn Scope.check_entry(self, edit tx: Tx, at: Moment) {
  match self {
    :open_quarters => if at < open_since(edit tx) { fail frozen() }
    :amended(period) => error.check(period.has(at), "the entry is dated outside the quarter")
  }
}

// Call this before setting a rate. An amendment can't name any quarter's but its own.
pub fn Scope.check_rates(self, edit tx: Tx, quarter: Quarter) {
  if self is :open_quarters and not closed_from(edit tx, quarter).is_empty() { fail frozen() }
}

fn frozen() -> error.Error {
  error.conflict("that quarter, or a later one, is closed", code: "quarter_closed")
}

pub fn open_since(edit tx: Tx) -> Moment {
  tx.one<Moment>("select ends_at from {access.closings()} order by ends_at desc limit 1")
    else Moment.epoch()
}

// Returns this quarter if it's closed, and each later one that is, in order.
pub fn closed_from(edit tx: Tx, first: Quarter) -> List<Quarter> {
  tx.all<Quarter>(
    "select quarter from {access.closings()} where quarter >= {first} order by quarter"
  )
}

// Call this in a snapshot, or after `lock_for_closing`, since an open quarter's period can change.
pub fn period(edit tx: Tx, quarter: Quarter) -> Period {
  claim if succeeds { result.quarter == quarter }

  calendar.period(quarter, time_zone.current(edit tx), closed_periods(edit tx))
}

// The same goes for this.
pub fn quarter_at(edit tx: Tx, moment: Moment) -> Quarter {
  calendar.quarter_at(moment, time_zone.current(edit tx), closed_periods(edit tx))
}

fn closed_periods(edit tx: Tx) -> List<Period> {
  tx.all<Period>("select * from {access.closings()}")
}

// Ways to hold a request up in the database, so that a test can choose what happens meanwhile.
import settings
import sql { Statement }
import system { Setting }
import tasks
import server/db
import server/scenarios { Reply }

// This is `test_db.url`, which is only text.
const scene_database: Setting = "postgres://app@127.0.0.1:5432/app?sslmode=disable"

// Runs `scene` while another transaction holds the locks that `statement` takes. After `time`, that
// one sends the statements in `then`, and commits.
pub fn while_locked<T: Owned>(
  statement: Statement,
  time: Duration = 1s,
  then: [Statement] = [],
  scene: concurrent fn() -> T,
) -> T {
  (_, result) = tasks.all(
    () => {
      // `test_db.of_scene()` is serializable, and no entry can be written at that level.
      address = settings.parse_postgres(scene_database) else panic("it's a valid address")
      var other = db.open(address, db.all_read_committed())
      other.idle_transaction_timeout = none
      with db.Pool = db.new_pool(), db.Db = other {
        db.transaction_no_retry(tx => {
          _ = tx.execute_and_count(statement)
          _ = tasks.sleep(time)
          for last in then { tx.execute(last) }
        })
      }
    },
    () => {
      _ = tasks.sleep(200ms)
      scene()
    },
  )

  result
}

// Sends two requests, of which the second arrives while the first waits for `statement`'s locks.
pub fn overlapping(
  statement: Statement,
  first: concurrent fn() -> Reply,
  second: concurrent fn() -> Reply,
) -> (Reply, Reply) {
  while_locked(statement, () => staggered(first, second))
}

// Races a driver's entry with a close or an amendment, and returns their replies in that order.
// Whichever is first is held up just before it saves, until the other has arrived.
pub fn race_with_filing(
  is_entry_first: Bool,
  entry: concurrent fn() -> Reply,
  filing: concurrent fn() -> Reply,
) -> (Reply, Reply) {
  if is_entry_first {
    return overlapping("lock table entry in share mode", entry, filing)
  }

  (filed, entered) =
    overlapping("lock table closed_quarter, amended_return in share mode", filing, entry)
  (entered, filed)
}

// Runs both at once, with a head start for the first.
pub fn staggered<A: Owned, B: Owned>(
  first: concurrent fn() -> A,
  second: concurrent fn() -> B,
) -> (A, B) {
  tasks.all(first, () => {
    _ = tasks.sleep(300ms)
    second()
  })
}

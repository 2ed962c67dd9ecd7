// A write that waits in the database holds a connection, and enough of them would leave none for
// reads. So all but a few wait here instead. Each copy of the server has its own line, and only the
// database's locks keep the data right.
import error
import semaphore { Semaphore }
import tasks
import server/http

// README.md gives the first of these limits, and NOTES.md the second.
pub const max_in_line = 500
pub const max_others = 4

// This is the limit on any short request.
const usual_time_limit = 30s

pub locked port PlacesInLine = Semaphore
pub locked port HeadOfLine = Semaphore
pub locked port Others = Semaphore

// For a write that may wait for the lock in books.stet. These go one at a time and in order, so
// they use one connection between them, and no close passes a write that came before it.
pub fn in_line(write: fn() -> http.Response fails error.Error) -> http.Response {
  semaphore.with_permit(
    PlacesInLine,
    0s,
    () => semaphore.with_permit(HeadOfLine, forever, write),
  ) catch tasks.CancelReason(_) {
    fail busy()
  }
}

// If `at_once` fails with `would_wait()`, then `in_turn` joins the line in its place.
pub fn at_once_or_in_line(
  at_once: fn() -> http.Response fails error.Error,
  in_turn: fn() -> http.Response fails error.Error,
) -> http.Response {
  tasks.limit_waits(usual_time_limit, at_once) catch error.Error { cause: :declined(_), .. } {
    in_line(in_turn)
  }
}

// No client gets this. It's an Error because a caller's `admit` can fail with nothing else, and no
// other failure of this program has its cause.
pub fn would_wait() -> error.Error {
  error.new_with_cause(503, "the lock on writes isn't free", :declined("lock"))
}

// For any other write. It can still wait for a truck or a token that an amendment holds.
pub fn among_others(write: fn() -> http.Response fails error.Error) -> http.Response {
  semaphore.with_permit(Others, forever, write) catch tasks.CancelReason(_) { fail busy() }
}

// The answer to a write that gets no turn, as when the line is full.
fn busy() -> error.Error {
  error.with_retry_after(error.unavailable("too many writes are waiting", code: "busy"), 10s)
}

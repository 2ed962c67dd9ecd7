// Every route that saves is added here, so none can leave out a step.
import error
import type_parts
import url
import server/db { Recorded, Tx }
import server/http { Input }
import server/marks
import server/repeats
import server/row_ids { Searchable }
import server/verbs { Caller, Outcome }
import ./access { Login }
import ./books
import ./turns

// What a route needs of the lock on writes, which books.stet explains.
pub type Lock =
  // It changes no entry, rate or zone, and files no return.
  | not_needed
  // It changes an entry, a rate or the zone. `add` takes the lock, and the handler has it
  // throughout. It has no time limit, since any number of closes may be ahead of it.
  | for_writing
  // It files a return. `add` only puts it in line, and the handler calls `books.lock_for_closing`.
  // That lets it refuse a bad request without stopping every driver, and prove that it locks first.
  | left_to_handler

// This is `router.change`, except that it refuses any query name that isn't in `query`, and waits
// for its turn with no connection to the database.
pub inline fn add<W: Caller<Login>, A: record of Input, O: Searchable + Outcome of Recorded>(
  edit router: http.Router<Login>,
  route: Route<W, A>,
  handler: pure fn(W, edit Tx, ..A) -> O fails error.Error allowing marks.InTx,
  lock: Lock = :not_needed,
  take query: List<Text> = [],
  key: repeats.Use = :optional,
) {
  from handler

  use = router.use_of_keys<O>(key)
  options = http.Options { time_limit: if lock is :for_writing { forever } else { none } }
  router.with(options, group => group.writes(route.planned, call => {
    W.enter(call.by, call.request)
    if unknown_name(call.request.target(), query) is some(name) {
      // A 401 for a token that has just been replaced comes first.
      _ = W.Tx.by_itself(tx => W.admit(call.verified(), call.inputs<W.Given>(), edit tx))
      fail error.with_field(error.bad_request("this route doesn't take that query name"), name)
    }

    sent = repeats.key_sent(call, use)
    match lock {
      :not_needed => turns.among_others(() => save<W, A, O>(call, sent, use, handler))
      :for_writing => turns.at_once_or_in_line(
        () => save_locked<W, AtOnce, A, O>(call, sent, use, handler),
        () => save_locked<W, InTurn, A, O>(call, sent, use, handler),
      )
      :left_to_handler => turns.in_line(() => save<W, A, O>(call, sent, use, handler))
    }
  }))
}

inline fn save<W: Caller<Login>, A: record of Input, O: Searchable + Outcome of Recorded>(
  call: http.Call<W.By>,
  key: repeats.Key?,
  use: repeats.Use,
  handler: pure fn(W, edit Tx, ..A) -> O fails error.Error allowing marks.InTx,
) -> http.Response {
  verbs.change_once<http.Router<Login>, W, A, O>(
    call,
    key,
    use,
    (caller, tx) => handler(caller, edit tx, ..call.inputs<A>()),
  )
}

inline fn save_locked<W: Caller<Login>, P: Patience, A: record of Input, O: Searchable + Outcome of Recorded>(
  call: http.Call<W.By>,
  key: repeats.Key?,
  use: repeats.Use,
  handler: pure fn(W, edit Tx, ..A) -> O fails error.Error allowing marks.InTx,
) -> http.Response {
  save<Locked<W, P>, A, O>(
    call,
    key,
    use,
    (locked, tx, ..inputs) => handler(locked.caller, edit tx, ..inputs),
  )
}

// This caller has the lock on writes before they hold a token or a key. So one who waits keeps
// neither a new token nor their own retry waiting too.
check Locked<W, P> { caller: W }

Locked<W: Caller<Login>, P: Patience> is Caller<Login> {
  checks = W.checks
  fn admit(take by: W.By, given: W.Given, edit tx: Tx) -> Locked<W, P> {
    if not books.lock_for_writing(edit tx, P.may_wait) { fail turns.would_wait() }
    Locked { caller: W.Tx.within(edit tx, same => W.admit(by, given, edit same)) }
  }
}

// This is a type, since `admit` is given nothing but the request.
trait Patience { const may_wait: Bool }

type AtOnce {}
AtOnce is Patience { may_wait = false }

type InTurn {}
InTurn is Patience { may_wait = true }

fn unknown_name(target: Str, known: [Text]) -> Text? {
  url.parse_query(try target.cut('?').1).first_where(param => not known.has(param.name))?.name
}

// A method and a path. It doesn't compile unless the handler reads each `:name`.
pub type Route<W: Caller<Login>, A> { planned: read http.Planned<http.Writes, W.By> }

pub Route<W: Caller<Login>, A: record of Input> is FromLiteral<()> {
  fn plan(pieces: [Str], _known: [type_parts.Nothing?]) -> http.Planned<http.Writes, W.By>
      fails type_parts.Refused {
    http.plan<http.Writes, Login, W.By>(
      pieces[0],
      W.checks,
      http.taken_by<A>,
      http.taken_by<W.Given>,
      W.role,
    )
  }

  fn fill(plan: http.Planned<http.Writes, W.By>, .._holes: ()) -> Route<W, A> {
    Route { planned: plan }
  }
}

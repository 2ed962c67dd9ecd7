// Every route that saves is added here, so none can leave out a step.
import error
import type_parts
import url
import server/db { Recorded, Tx }
import server/http { Input }
import server/marks
import server/repeats
import server/row_ids { Searchable }
import server/verbs { Caller, Outcome }
import ./access { Login }

// This is `router.change`, except that it refuses any query name that isn't in `query`.
pub inline fn add<W: Caller<Login>, A: record of Input, O: Searchable + Outcome of Recorded>(
  edit router: http.Router<Login>,
  route: Route<W, A>,
  handler: pure fn(W, edit Tx, ..A) -> O fails error.Error allowing marks.InTx,
  take query: List<Text> = [],
  key: repeats.Use = :optional,
) {
  from handler

  use = router.use_of_keys<O>(key)
  router.writes(route.planned, call => {
    W.enter(call.by, call.request)
    if unknown_name(call.request.target(), query) is some(name) {
      // A 401 for a token that has just been replaced comes first.
      _ = W.Tx.by_itself(tx => W.admit(call.verified(), call.inputs<W.Given>(), edit tx))
      fail error.with_field(error.bad_request("this route doesn't take that query name"), name)
    }

    verbs.change_once<http.Router<Login>, W, A, O>(
      call,
      repeats.key_sent(call, use),
      use,
      (caller, tx) => handler(caller, edit tx, ..call.inputs<A>()),
    )
  })
}

fn unknown_name(target: Str, known: [Text]) -> Text? {
  url.parse_query(try target.cut('?').1).first_where(param => not known.has(param.name))?.name
}

// A method and a path. It doesn't compile unless the handler reads each `:name`.
pub type Route<W: Caller<Login>, A> { planned: read http.Planned<http.Writes, W.By> }

pub Route<W: Caller<Login>, A: record of Input> is FromLiteral<()> {
  fn plan(pieces: [Str], _known: [type_parts.Nothing?]) -> http.Planned<http.Writes, W.By>
      fails type_parts.Refused {
    http.plan<http.Writes, Login, W.By>(
      pieces[0],
      W.checks,
      http.taken_by<A>,
      http.taken_by<W.Given>,
      W.role,
    )
  }

  fn fill(plan: http.Planned<http.Writes, W.By>, .._holes: ()) -> Route<W, A> {
    Route { planned: plan }
  }
}

// A clerk corrects a closed quarter, and files the amended returns that show it.
import error
import format
import json { Json, RawJson }
import sql { Row }
import server/db { Tx }
import server/http { Staff }
import server/owned
import server/row
import server/verbs { Verbs }
import ./access { Clerk, Login }
import ./books
import ./corrections { Corrections }
import ./figures { Figures }
import ./quarter { Quarter }
import ./regions { Code }
import ./report { Report }
import ./tax_return { MilesInJson }
import ./units { Miles, Usd }
import ./writes

pub fn add_routes(edit router: http.Router<Login>) {
  // The reply is one more copy of each report, so this needs more memory than the close did.
  router.with(http.Options { cpu: 10s, memory: 2 << 30, time_limit: 5m }, group => {
    writes.add(edit group, "POST /quarters/:quarter/amendments", amend, :left_to_handler, query: [
      "preview",
    ])
    group.query("GET /quarters/:quarter/amendments", list_returns)
    group.query("GET /quarters/:quarter/amendments/:number", show_return)
  })
}

const max_corrections = 200

type Reason = Text where 1 <= it.char_count() <= 500

data NewAmendment is Json {
  reason: Reason,
  corrections: format.Flat<corrections.Wanted>,
  accept_unexplained_miles: Map<Quarter, MilesInJson> = Map(),
}

// An amended return, without its report.
data Heading {
  quarter: Quarter,
  number: Int,
  reason: Text,
  filed_by: Int,
  filed_at: Moment,
  corrections: Corrections,
  changes: Map<Code, Usd>?,
  due: Usd?,
}

data Return { heading: format.Flat<Heading>, report: Report }

Heading is Json { writes_null = true }
Return is Json

// Whether it has the next number, and what's due takes each region to this report's amount.
spec fn Heading.follows(self, previous: Filed, final: Report) -> Bool {
  @number == previous.number + 1
    and if previous.report.is_priced() {
      @changes is some(changes)
        and figures.are_changes(changes, previous.report, figures.of(final))
        and @due is some(due)
        and due.units == changes.values().sum(change => change.units)
    }
}

data Outcome is Json { returns: List<RawJson> }

data Mode is http.Query { preview: Bool = false }

// A preview makes the same corrections, so that it gets the same answers, and then undoes them.
fn amend(
  clerk: Clerk,
  edit tx: Tx,
  quarter: Quarter,
  mode: Mode,
  new: NewAmendment,
  request: http.Request,
) -> http.Response {
  // It takes the lock on writes, then corrects the log, and only then works out any return.
  claim before books.closed_from(_, _) { books.lock_for_closing returned _ }
  claim before corrections.apply(_, _, corrected, _) {
    corrected.quarter == quarter and books.lock_for_closing returned _ and rework never called
  }

  claim before rework(_, _, _, amendment, asked, given) {
    corrections.apply returned _
      and amendment.corrections.quarter == quarter
      and asked == mode
      and identical(given, new)
  }

  // No correction is kept unless its quarter and each later closed one have been worked out again.
  claim if succeeds {
    any books.closed_from(_, first) returned listed {
      first == quarter
        and listed.has(quarter)
        and every each in listed { rework(quarter: each) returned _ }
    }
  }

  claim if mode.preview { file never called }
  claim if mode.preview and succeeds { db.Tx.rollback called }

  error.check(
    1 <= new.corrections.value.count() <= max_corrections,
    "an amendment needs 1 to {max_corrections} corrections",
  )

  books.lock_for_closing(edit tx)
  closed = books.closed_from(edit tx, quarter)
  if not closed.has(quarter) {
    fail error.conflict("the quarter isn't closed", code: "quarter_not_closed")
  }

  id = use_key_and_begin(clerk, edit tx, quarter, request.header("idempotency-key"))
  made = corrections.apply(clerk, edit tx, books.period(edit tx, quarter), new.corrections.value)
  amendment = Amendment { id, filed_at: Clock.now(), corrections: made }

  // A correction can reach any later quarter, as when a tank is burned across a quarter's end.
  var returns = List<RawJson>()
  for at, each in closed {
    invariant every done in closed[..at] { rework(quarter: done) returned _ }

    if rework(clerk, edit tx, each, amendment, mode, new) is some(body) { returns.push(body) }
  }

  if mode.preview {
    tx.rollback()
    return http.json(200, json.encode(Outcome { returns }))
  }

  // A return is never deleted, so a retry can always be shown it.
  http.json(201, json.encode(Outcome { returns })).any_repeat()
}

data Amendment { id: Int, filed_at: Moment, corrections: Corrections }

// Works a closed quarter out again, and returns its amended return, or none if it needs none.
fn rework(
  clerk: Clerk,
  edit tx: Tx,
  quarter: Quarter,
  amendment: Amendment,
  mode: Mode,
  new: NewAmendment,
) -> RawJson? {
  // What's filed is this quarter's draft, with the changes from its latest return.
  claim before file(_, _, _, heading, final) {
    heading.quarter == quarter
      and last books.period(_, quarter) returned period
      and last tax_return.draft(_, _, period) returned found
      and identical(found, final)
  }

  claim before file(_, _, _, heading, final) {
    last latest(_, _, quarter) returned previous and heading.follows(previous, final)
  }

  // None is filed with a missing leg, unless the clerk accepted just those miles for this quarter.
  claim before file(_, _, _, _, final) {
    final.missing_legs.is_empty()
      or (new.accept_unexplained_miles.get(quarter) is some(written)
        and Miles.read(written.text()) == some(final.unexplained_miles))
  }

  // The corrected quarter always gets a return, and a later one does just if its figures differ.
  claim if succeeds {
    last latest(_, _, quarter) returned previous
      and last books.period(_, quarter) returned period
      and last tax_return.draft(_, _, period) returned final
      and (result is none)
        == (quarter != amendment.corrections.quarter
          and figures.are_same(previous.report, figures.of(final)))
  }

  claim if succeeds {
    (file returned _) == (result is not none and not mode.preview)
  }

  claim if mode.preview { file never called }

  previous = latest(clerk.staff, edit tx, quarter)
  final = tax_return.draft(clerk.staff, edit tx, books.period(edit tx, quarter))
  next = figures.of(final)
  is_later = quarter != amendment.corrections.quarter
  if is_later and not figures.differ(previous.report, next) { return none }

  changes = figures.changes(previous.report, next)
  heading = Heading {
    quarter,
    number: previous.number + 1,
    reason: new.reason,
    filed_by: clerk.account_id(),
    filed_at: amendment.filed_at,
    corrections: amendment.corrections,
    changes,
    due: changes.map(amounts => amounts.values().sum()),
  }

  if mode.preview { return encode(heading, final) }
  accepted = new.accept_unexplained_miles.get(quarter)?.text()
  if tax_return.refusal(final, accepted) is some(found) {
    fail error.conflict("{quarter.sentence()}: {found.reason}", code: found.code)
  }

  file(clerk, edit tx, amendment.id, heading, final)
}

// Returns the amendment's id. Its row has the database take corrections to the quarter, from this
// transaction alone, until a return is filed.
//
// The row also uses up the key for good, since the library forgets one after a day. It's hashed
// because it may be too long for an index.
fn use_key_and_begin(clerk: Clerk, edit tx: Tx, quarter: Quarter, key: Str?) -> Int {
  id = tx.execute_one<Int>("""
    insert into {access.amendments_to_edit(clerk)} (quarter, filed_by, key_hash)
    values ({quarter}, {clerk.account_id()}, sha256(convert_to({key}, 'UTF8')))
    on conflict (filed_by, key_hash) do nothing returning id
    """)
  id else fail error.new_with_cause(
    409,
    "this key has already filed an amendment",
    :key_conflict,
    code: "key_reused",
  )
}

fn encode(heading: Heading, take report: Report) -> RawJson {
  json.encode_raw(Return { heading: format.Flat(heading), report })
}

// Like an original, it's kept as it was sent.
fn file(
  clerk: Clerk,
  edit tx: Tx,
  amendment_id: Int,
  heading: Heading,
  take final: Report,
) -> RawJson {
  proved require tax_return.is_fit_to_file(final, heading.quarter)

  body = encode(heading, final)
  tx.execute("""
    insert into {access.amended_returns_to_edit(clerk)} (quarter, number, amendment_id, heading, body)
    values ({heading.quarter}, {heading.number}, {amendment_id}, {json.encode(heading)}, {body.text()})
    """)
  body
}

data Filed { number: Int, report: Figures }
Filed is Json { is_saved = true }

// Returns a closed quarter's latest return. The original's number is 0.
fn latest(clerk: Staff<Login>, edit tx: Tx, quarter: Quarter) -> Filed {
  body = tx.one<Text>("""
    select body from {access.amended_returns(clerk)} where quarter = {quarter}
    order by number desc limit 1
    """)
  if body is some(text) { return read_back<Filed>(text) }
  original = row.required(tax_return.filed(clerk, edit tx, quarter))
  Filed { number: 0, report: read_back<Figures>(original) }
}

// A json.Error would blame the request.
fn read_back<T: Json + Owned>(text: Str) -> T {
  json.try_decode<T>(text) else panic("a filed return is this program's JSON")
}

data Listed is Row { number: Int, heading: Text }

fn list_returns(
  clerk: Staff<Login>,
  edit tx: Tx,
  quarter: Quarter,
  paging: owned.Wanted<100>,
) -> http.Response {
  rows = access.amended_returns(clerk).where("quarter = {quarter}")
  page = tx.page<Listed>(rows, "number", paging.page())
  http.json(200, page.json((listed, out) => out.add(listed.heading)))
}

fn show_return(clerk: Staff<Login>, edit tx: Tx, quarter: Quarter, number: Int) -> http.Response {
  body = tx.one<Text>("""
    select body from {access.amended_returns(clerk)} where quarter = {quarter} and number = {number}
    """)
  http.json(200, error.found(body))
}

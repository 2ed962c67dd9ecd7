// A clerk corrects a closed quarter, and files the amended returns that show it.
import error
import format
import json { Json, RawJson }
import sql { Row }
import server/db { Tx }
import server/http { Staff }
import server/owned
import server/row
import server/verbs { Verbs }
import ./access { Clerk, Login }
import ./books
import ./corrections { Corrections }
import ./figures { Figures }
import ./filing
import ./quarter { Quarter }
import ./regions { Code }
import ./report { Report }
import ./units { Miles, Usd }

pub fn add_routes(edit router: http.Router<Login>) {
  // The reply is one more copy of each report, so this needs more memory than the close did.
  router.with(http.Options { cpu: 10s, memory: 2 << 30, time_limit: 5m }, group => {
    group.change("POST /quarters/:quarter/amendments", amend)
    group.query("GET /quarters/:quarter/amendments", list_returns)
    group.query("GET /quarters/:quarter/amendments/:number", show_return)
  })
}

const max_corrections = 200

type Reason = Text where 1 <= it.char_count() <= 500

// It's written as it is for a close.
type Figure = RawJson
  where filing.is_figure(it.text()), "must be a number, 0 or more, with at most one decimal place"

data NewAmendment is Json {
  reason: Reason,
  corrections: format.Flat<corrections.Wanted>,
  accept_unexplained_miles: Map<Quarter, Figure> = Map(),
}

fn NewAmendment.accepted(self, quarter: Quarter) -> Miles? {
  Miles.read((try @accept_unexplained_miles.get(quarter)).text())
}

// An amended return, without its report.
data Heading {
  quarter: Quarter,
  number: Int,
  reason: Text,
  filed_by: Int,
  filed_at: Moment,
  corrections: Corrections,
  changes: Map<Code, Usd>?,
  due: Usd?,
}

data Return { heading: format.Flat<Heading>, report: Report }

Heading is Json { writes_null = true }
Return is Json

data Outcome is Json { returns: List<RawJson> }

data Mode is http.Query { preview: Bool = false }

// A preview makes the same corrections, so that it gets the same answers, and then undoes them.
fn amend(
  clerk: Clerk,
  edit tx: Tx,
  quarter: Quarter,
  mode: Mode,
  new: NewAmendment,
) -> http.Response {
  error.check(
    1 <= new.corrections.value.count() <= max_corrections,
    "an amendment needs 1 to {max_corrections} corrections",
  )

  books.lock_for_closing(edit tx)
  closed = books.closed_from(edit tx, quarter)
  if not closed.has(quarter) {
    fail error.conflict("the quarter isn't closed", code: "quarter_not_closed")
  }

  now = Clock.now()
  id = begin(clerk, edit tx, quarter)
  made = corrections.apply(clerk, edit tx, quarter, new.corrections.value)

  // A correction can reach any later quarter, as when a tank is burned across a quarter's end.
  var returns = List<RawJson>()
  for each in closed {
    (last_number, previous) = latest(clerk.staff, edit tx, each)
    final = filing.draft(clerk.staff, edit tx, each)
    next = figures.of(final)
    if each != quarter and not figures.differ(previous, next) { continue }
    if not mode.preview and filing.refusal(final, new.accepted(each)) is some(found) {
      fail error.conflict("{each.year}-Q{each.number}: {found.reason}", code: found.code)
    }

    changes = figures.changes(previous, next)
    heading = Heading {
      quarter: each,
      number: last_number + 1,
      reason: new.reason,
      filed_by: clerk.account_id(),
      filed_at: now,
      corrections: copy made,
      changes,
      due: changes.map(amounts => amounts.values().sum()),
    }

    amended = Return { heading: format.Flat(heading), report: final }
    returns.push(
      if mode.preview { json.encode_raw(amended) } else { file(clerk, edit tx, id, amended) }
    )
  }

  if mode.preview {
    tx.rollback()
    return http.json(200, json.encode(Outcome { returns }))
  }

  // A return is never deleted, so a retry can always be shown it.
  http.json(201, json.encode(Outcome { returns })).any_repeat()
}

// Returns the amendment's id. Its row has the database take corrections to the quarter, from this
// transaction alone, until a return is filed.
fn begin(clerk: Clerk, edit tx: Tx, quarter: Quarter) -> Int {
  row.required(tx.execute_one<Int>("""
    insert into {access.amendments_to_edit(clerk)} (quarter, filed_by)
    values ({quarter}, {clerk.account_id()}) returning id
    """))
}

// Like an original, it's kept as it was sent.
fn file(clerk: Clerk, edit tx: Tx, amendment_id: Int, amended: Return) -> RawJson {
  heading = amended.heading.value
  body = json.encode_raw(amended)
  tx.execute("""
    insert into {access.amended_returns_to_edit(clerk)} (quarter, number, amendment_id, heading, body)
    values ({heading.quarter}, {heading.number}, {amendment_id}, {json.encode(heading)}, {body.text()})
    """)
  body
}

data Filed { number: Int, report: Figures }
Filed is Json { is_saved = true }

// Returns the number and the figures of a closed quarter's latest return. The original's is 0.
fn latest(clerk: Staff<Login>, edit tx: Tx, quarter: Quarter) -> (Int, Figures) {
  body = tx.one<Text>("""
    select body from {access.amended_returns(clerk)} where quarter = {quarter}
    order by number desc limit 1
    """)
  if body is some(text) {
    filed = read_back<Filed>(text)
    return (filed.number, filed.report)
  }

  (0, read_back<Figures>(row.required(filing.filed(clerk, edit tx, quarter))))
}

// A json.Error would blame the request.
fn read_back<T: Json + Owned>(text: Str) -> T {
  json.try_decode<T>(text) else panic("a filed return is this program's JSON")
}

data Listed is Row { number: Int, heading: Text }

fn list_returns(
  clerk: Staff<Login>,
  edit tx: Tx,
  quarter: Quarter,
  paging: owned.Wanted<100>,
) -> http.Response {
  rows = access.amended_returns(clerk).where("quarter = {quarter}")
  page = tx.page<Listed>(rows, "number", paging.page())
  http.json(200, page.json((listed, out) => out.add(listed.heading)))
}

fn show_return(clerk: Staff<Login>, edit tx: Tx, quarter: Quarter, number: Int) -> http.Response {
  body = tx.one<Text>("""
    select body from {access.amended_returns(clerk)} where quarter = {quarter} and number = {number}
    """)
  http.json(200, error.found(body))
}

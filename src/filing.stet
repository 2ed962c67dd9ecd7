// A clerk reads a quarter's report, and closes the quarter.
import error
import format
import json { Json }
import sql { Row }
import server/db { Tx }
import server/http { Staff }
import server/verbs { Verbs }
import ./access { Clerk, Login }
import ./books
import ./calendar { Period }
import ./quarter { Quarter }
import ./report { Report }
import ./tax_return { MilesInQuery }
import ./units { Miles }
import ./writes

pub fn add_routes(edit router: http.Router<Login>) {
  // A report reads the whole fleet's quarter, and if a border is missing, it lists most of it.
  router.with(http.Options { cpu: 10s, memory: 1 << 30, time_limit: 5m }, group => {
    group.query("GET /quarters/:quarter", show)
    writes.add(
      edit group,
      "POST /quarters/:quarter/close",
      close,
      :left_to_handler,
      query: ["accept_unexplained_miles"],
      key: :ignored,
    )
  })
}

type Status = open | closed
data Filing { status: Status, closed_at: Moment?, report: format.Flat<Report> }
Filing is Json { writes_null = true }

fn show(clerk: Staff<Login>, edit tx: Tx, quarter: Quarter) -> http.Response {
  if tax_return.filed(clerk, edit tx, quarter) is some(text) { return http.json(200, text) }
  so_far = format.Flat(tax_return.draft(clerk, edit tx, books.period(edit tx, quarter)))
  http.json(200, json.encode(Filing { status: :open, closed_at: none, report: so_far }))
}

data Acceptance { accept_unexplained_miles: MilesInQuery? = none }
Acceptance is http.Query { null_is_none = false }

data NoFields is Json {}

// Closing a quarter again returns the same report, so it's safe to retry.
fn close(
  clerk: Clerk,
  edit tx: Tx,
  quarter: Quarter,
  acceptance: Acceptance,
  sent: http.Body,
  body: http.Later<NoFields>,
) -> http.Response {
  // What's filed is this quarter's draft, which was read after the last write to it had ended.
  claim before tax_return.draft(_, _, _) { books.lock_for_closing returned _ }
  claim before file(_, _, frozen, closing, _) {
    frozen.quarter == quarter
      and last tax_return.draft(_, _, frozen) returned found
      and identical(found, closing)
  }

  // Its period was read under that lock too, and is over.
  claim before books.period(_, _) { books.lock_for_closing returned _ }
  claim before file(_, _, frozen, _, closed_at) {
    last books.period(_, quarter) returned found and found == frozen and frozen.end <= closed_at
  }

  // None is filed with a missing leg, unless the clerk accepted just the miles that are filed.
  claim before file(_, _, _, closing, _) {
    closing.missing_legs.is_empty()
      or (acceptance.accept_unexplained_miles is some(written)
        and Miles.read(written) == some(closing.unexplained_miles))
  }

  // A body such as {"preview":true} is refused, and not ignored.
  if not sent.bytes.is_empty() { _ = body.read() }
  now = Clock.now()
  books.lock_for_closing(edit tx)
  period = books.period(edit tx, quarter)
  if now < period.end {
    fail error.conflict("the quarter isn't over", code: "quarter_not_over")
  }

  if tax_return.filed(clerk.staff, edit tx, quarter) is some(text) { return http.json(200, text) }
  if first_open_entry_before(clerk.staff, edit tx, period) is some(entry) {
    open = books.quarter_at(edit tx, entry.at)
    fail error.conflict(
      "{open.sentence()} isn't closed, and has entry {entry.id} of truck {entry.truck_id}",
      code: "earlier_quarter_open",
    )
  }

  final = tax_return.draft(clerk.staff, edit tx, period)
  if tax_return.refusal(final, acceptance.accept_unexplained_miles) is some(found) {
    fail error.conflict(found.reason, code: found.code)
  }

  http.json(200, file(clerk, edit tx, period, final, now))
}

// The report is kept as it was sent, so no later change to a truck, a border or this program can
// alter it.
fn file(clerk: Clerk, edit tx: Tx, period: Period, take final: Report, now: Moment) -> Text {
  proved require tax_return.is_fit_to_file(final, period.quarter)

  text = json.encode(Filing { status: :closed, closed_at: now, report: format.Flat(final) })
  tx.execute("""
    insert into {access.closed_quarters_to_edit(clerk)}
      (quarter, starts_at, ends_at, closed_by, report)
    values ({period.quarter}, {period.start}, {period.end}, {clerk.account_id()}, {text})
    """)
  text
}

data OpenEntry is Row { id: Int, truck_id: Int, at: Moment }

fn first_open_entry_before(clerk: Staff<Login>, edit tx: Tx, period: Period) -> OpenEntry? {
  since = books.open_since(edit tx)
  tx.one<OpenEntry>("""
    select id, truck_id, at from {access.fleet_log(clerk)} where at >= {since} and at < {period.start}
    order by at, id limit 1
    """)
}

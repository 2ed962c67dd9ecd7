// A clerk reads a quarter's report, and closes the quarter.
import error { Sentence }
import format
import json { Json }
import sql { Row }
import server/db { Tx }
import server/http { Staff }
import server/verbs { Verbs }
import ./access { Clerk, Login }
import ./books
import ./calendar { Period }
import ./entries
import ./quarter { Quarter }
import ./rates
import ./regions
import ./report { Report, Review }
import ./trucks { Truck }
import ./units { Miles }
import ./writes

pub fn add_routes(edit router: http.Router<Login>) {
  // A report reads the whole fleet's quarter, and if a border is missing, it lists most of it.
  router.with(http.Options { cpu: 10s, memory: 1 << 30, time_limit: 5m }, group => {
    group.query("GET /quarters/:quarter", show)
    writes.add(
      edit group,
      "POST /quarters/:quarter/close",
      close,
      :left_to_handler,
      query: ["accept_unexplained_miles"],
      key: :ignored,
    )
  })
}

type Status = open | closed
data Filing { status: Status, closed_at: Moment?, report: format.Flat<Report> }
Filing is Json { writes_null = true }

fn show(clerk: Staff<Login>, edit tx: Tx, quarter: Quarter) -> http.Response {
  if filed(clerk, edit tx, quarter) is some(text) { return http.json(200, text) }
  so_far = format.Flat(draft(clerk, edit tx, books.period(edit tx, quarter)))
  http.json(200, json.encode(Filing { status: :open, closed_at: none, report: so_far }))
}

// Miles, as a clerk writes them. Reading them as Miles would let 900.00 through.
type Figure = Text
  where is_figure(it), "must be a number, 0 or more, with at most one decimal place"

pub fn is_figure(text: Str) -> Bool {
  (whole, rest) = text.cut('.')
  tenths = rest else ""
  digits = whole + tenths
  tenths.size <= 1 and not digits.is_empty() and digits.bytes.all(byte => byte.is_digit())
}

data Acceptance { accept_unexplained_miles: Figure? = none }
Acceptance is http.Query { null_is_none = false }

fn Acceptance.miles(self) -> Miles? { Miles.read(try @accept_unexplained_miles) }

data NoFields is Json {}

pub data Refusal { code: Sentence, reason: Sentence }

// Returns why a report can't be filed, or none if it can.
pub fn refusal(final: Report, accepted: Miles?) -> Refusal? {
  if not final.jumps.is_empty() {
    Refusal { code: "region_jump", reason: "a trip jumps between regions that share no border" }
  } else if not final.missing_rates.is_empty() {
    Refusal { code: "missing_rate", reason: "a region has no rate for the quarter" }
  } else if not final.missing_legs.is_empty() and accepted != some(final.unexplained_miles) {
    Refusal {
      code: "missing_legs",
      reason: "missing legs leave {final.unexplained_miles} miles unexplained",
    }
  } else {
    none
  }
}

// Closing a quarter again returns the same report, so it's safe to retry.
fn close(
  clerk: Clerk,
  edit tx: Tx,
  quarter: Quarter,
  acceptance: Acceptance,
  sent: http.Body,
  body: http.Later<NoFields>,
) -> http.Response {
  // What's filed is this quarter's draft, which was read after the last write to it had ended.
  claim before draft(_, _, _) { books.lock_for_closing returned _ }
  claim before file(_, _, frozen, closing, _) {
    frozen.quarter == quarter
      and last draft(_, _, frozen) returned found
      and identical(found, closing)
  }

  // Its period was read under that lock too, and is over.
  claim before books.period(_, _) { books.lock_for_closing returned _ }
  claim before file(_, _, frozen, _, closed_at) {
    last books.period(_, quarter) returned found and found == frozen and frozen.end <= closed_at
  }

  // None is filed with a missing leg, unless the clerk accepted just the miles that are filed.
  claim before file(_, _, _, closing, _) {
    closing.missing_legs.is_empty()
      or (acceptance.accept_unexplained_miles is some(figure)
        and Miles.read(figure) == some(closing.unexplained_miles))
  }

  // A body such as {"preview":true} is refused, and not ignored.
  if not sent.bytes.is_empty() { _ = body.read() }
  now = Clock.now()
  books.lock_for_closing(edit tx)
  period = books.period(edit tx, quarter)
  if now < period.end {
    fail error.conflict("the quarter isn't over", code: "quarter_not_over")
  }

  if filed(clerk.staff, edit tx, quarter) is some(text) { return http.json(200, text) }
  if first_open_entry_before(clerk.staff, edit tx, period) is some(entry) {
    open = books.quarter_at(edit tx, entry.at)
    fail error.conflict(
      "{open.year}-Q{open.number} isn't closed, and has entry {entry.id} of truck {entry.truck_id}",
      code: "earlier_quarter_open",
    )
  }

  final = draft(clerk.staff, edit tx, period)
  if refusal(final, acceptance.miles()) is some(found) {
    fail error.conflict(found.reason, code: found.code)
  }

  http.json(200, file(clerk, edit tx, period, final, now))
}

// The report is kept as it was sent, so no later change to a truck, a border or this program can
// alter it.
fn file(clerk: Clerk, edit tx: Tx, period: Period, take final: Report, now: Moment) -> Text {
  // A quarter can't close while a trip jumps between regions that share no border.
  proved require final.jumps.is_empty()
  proved require final.owed is not none and final.refundable is not none
  proved require final.adds_up() and final.is_taxed()
  proved require final.quarter == period.quarter

  text = json.encode(Filing { status: :closed, closed_at: now, report: format.Flat(final) })
  tx.execute("""
    insert into {access.closed_quarters_to_edit(clerk)}
      (quarter, starts_at, ends_at, closed_by, report)
    values ({period.quarter}, {period.start}, {period.end}, {clerk.account_id()}, {text})
    """)
  text
}

pub fn filed(clerk: Staff<Login>, edit tx: Tx, quarter: Quarter) -> Text? {
  tx.one<Text>("select report from {access.closed_quarters(clerk)} where quarter = {quarter}")
}

data OpenEntry is Row { id: Int, truck_id: Int, at: Moment }

fn first_open_entry_before(clerk: Staff<Login>, edit tx: Tx, period: Period) -> OpenEntry? {
  since = books.open_since(edit tx)
  tx.one<OpenEntry>("""
    select id, truck_id, at from {access.fleet_log(clerk)} where at >= {since} and at < {period.start}
    order by at, id limit 1
    """)
}

// Only one truck's log is in memory at a time.
pub fn draft(clerk: Staff<Login>, edit tx: Tx, period: Period) -> Report {
  claim if succeeds {
    result.quarter == period.quarter and result.adds_up() and result.is_taxed()
  }

  // It has every truck that was loaded, each with its own log.
  claim if succeeds {
    any db.Tx.all<Truck>(_, _) returned fleet {
      result.trucks.map(each => each.truck_id) == fleet.map(truck => truck.id)
    }
  }

  claim before report.review(truck, log, _, reviewed) {
    reviewed == period
      and last entries.log_around(_, _, truck.id, period) returned found
      and found == log
  }

  // Nothing that a review found is dropped on the way to the report.
  claim if succeeds {
    every report.review(_, _, _, _) returned found {
      (any each in result.trucks { identical(each, found.summary) })
        and (found.jumps.is_empty() or not result.jumps.is_empty())
        and (found.missing_legs.is_empty() or not result.missing_legs.is_empty())
        and every flag in found.implausible_purchases { result.implausible_purchases.has(flag) }
    }
  }

  claim if succeeds {
    any rates.list_rates(_, _, asked) returned found {
      asked == period.quarter
        and every line in result.regions { line.rate == found.get(line.region) }
    }
  }

  borders = regions.all_borders(edit tx)
  var reviews = List<Review>()
  for truck in tx.all<Truck>("select * from {access.trucks()} order by id") {
    invariant every report.review(_, _, _, _) returned found {
      any each in reviews { identical(each, found) }
    }

    log = entries.log_around(clerk, edit tx, truck.id, period)
    reviews.push(report.review(truck, log, borders, period))
  }

  report.build(period.quarter, reviews, rates.list_rates(clerk, edit tx, period.quarter))
}

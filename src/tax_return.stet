// What an original return and an amended one have in common: how it's worked out, and when it may
// be filed. filing.stet files the first kind, and amendments.stet the second.
import error { Sentence }
import json { RawJson }
import server/db { Tx }
import server/http { Staff }
import server/row_ids { Id }
import ./access { Login, Trucks }
import ./calendar { Period }
import ./logbook { Entry, Kind }
import ./quarter { Quarter }
import ./rates
import ./regions
import ./report { Report, Review }
import ./trucks { Truck }
import ./units { Miles }

// Only one truck's log is in memory at a time.
pub fn draft(clerk: Staff<Login>, edit tx: Tx, period: Period) -> Report {
  claim if succeeds {
    result.quarter == period.quarter and result.adds_up() and result.is_taxed()
  }

  // It has every truck that was loaded, each with its own log.
  claim if succeeds {
    any db.Tx.all<Truck>(_, _) returned fleet {
      result.trucks.map(each => each.truck_id) == fleet.map(truck => truck.id)
    }
  }

  claim before report.review(truck, log, _, reviewed) {
    reviewed == period and last log_around(_, _, truck.id, period) returned found and found == log
  }

  // Nothing that a review found is dropped on the way to the report.
  claim if succeeds {
    every report.review(_, _, _, _) returned found {
      (any each in result.trucks { identical(each, found.summary) })
        and (found.jumps.is_empty() or not result.jumps.is_empty())
        and (found.missing_legs.is_empty() or not result.missing_legs.is_empty())
        and every flag in found.implausible_purchases { result.implausible_purchases.has(flag) }
    }
  }

  claim if succeeds {
    any rates.list_rates(_, _, asked) returned found {
      asked == period.quarter
        and every line in result.regions { line.rate == found.get(line.region) }
    }
  }

  borders = regions.all_borders(edit tx)
  var reviews = List<Review>()
  for truck in tx.all<Truck>("select * from {access.trucks()} order by id") {
    invariant every report.review(_, _, _, _) returned found {
      any each in reviews { identical(each, found) }
    }

    log = log_around(clerk, edit tx, truck.id, period)
    reviews.push(report.review(truck, log, borders, period))
  }

  report.build(period.quarter, reviews, rates.list_rates(clerk, edit tx, period.quarter))
}

// Returns a truck's log from its last full tank before the quarter to its first entry after it. If
// that tank may have been filled between trips, it starts where the earlier one ended. It has all
// or none of each moment's entries, so a handover is never cut in two.
fn log_around(
  clerk: Staff<Login>,
  edit tx: Tx,
  truck_id: Id<Trucks>,
  period: Period,
) -> List<Entry> {
  claim if succeeds {
    logbook.is_in_order(result) and logbook.follows_trips(result)
  }

  log = access.fleet_log(clerk).where("truck_id = {truck_id}")
  last_full = tx.one<Moment>("""
    select at from {log} where at < {period.start} and kind = {Kind.full_fill}
    order by at desc limit 1
    """)
    else Moment.epoch()
  last_mark = tx.one<Entry>("""
    select * from {log} where at < {last_full} and kind = any({logbook.trip_marks})
    order by at desc, odometer desc, id desc limit 1
    """)
  first = if last_mark is some(mark) and mark.kind is :trip_end { mark.at } else { last_full }
  next = tx.one<Moment>("select at from {log} where at >= {period.end} order by at limit 1")
  var rows = tx.all<Entry>("""
    select * from {log} where at between {first} and {next else period.end}
    order by at, odometer, id
    """)
  logbook.order_handovers(edit rows)
  found = logbook.follow_trips(rows)

  // A proof can't see what a query returns, and every figure in a report relies on this.
  if logbook.runs_backward(found) { panic("the database keeps each truck's odometer rising") }
  found
}

// Returns the JSON of the quarter's original return, or none if it isn't closed.
pub fn filed(clerk: Staff<Login>, edit tx: Tx, quarter: Quarter) -> Text? {
  tx.one<Text>("select report from {access.closed_quarters(clerk)} where quarter = {quarter}")
}

// Whether a report may be the quarter's return. None may while a trip jumps between regions that
// share no border.
pub spec fn is_fit_to_file(final: Report, quarter: Quarter) -> Bool {
  final.jumps.is_empty()
    and final.owed is not none
    and final.refundable is not none
    and final.adds_up()
    and final.is_taxed()
    and final.quarter == quarter
}

pub data Refusal { code: Sentence, reason: Sentence }

// Returns why a report can't be filed, or none if it can.
pub fn refusal(final: Report, accepted: Str?) -> Refusal? {
  miles = if accepted is some(written) { Miles.read(written) } else { none }
  if not final.jumps.is_empty() {
    Refusal { code: "region_jump", reason: "a trip jumps between regions that share no border" }
  } else if not final.missing_rates.is_empty() {
    Refusal { code: "missing_rate", reason: "a region has no rate for the quarter" }
  } else if not final.missing_legs.is_empty() and miles != some(final.unexplained_miles) {
    Refusal {
      code: "missing_legs",
      reason: "missing legs leave {final.unexplained_miles} miles unexplained",
    }
  } else {
    none
  }
}

// The unexplained miles that a clerk accepts, in a close's query or an amendment's body. They're
// kept as they were written, since reading them as Miles would let 900.00 through. A `where` can't
// take its message from a constant.
pub type MilesInQuery = Text
  where is_miles(it), "must be a number, 0 or more, with at most one decimal place"

pub type MilesInJson = RawJson
  where is_miles(it.text()), "must be a number, 0 or more, with at most one decimal place"

fn is_miles(text: Str) -> Bool {
  (whole, rest) = text.cut('.')
  tenths = rest else ""
  digits = whole + tenths
  tenths.size <= 1 and not digits.is_empty() and digits.bytes.all(byte => byte.is_digit())
}

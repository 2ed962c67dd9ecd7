// When each quarter begins and ends.
import sql { Row }
import zone { Zone }
import ./quarter { Quarter }

// Its end is the next quarter's start, and isn't in this one.
pub data Period { quarter: Quarter, start: Moment, end: Moment } where start < end

pub Period is Row {
  start as "starts_at"
  end as "ends_at"
}

pub fn Period.has(self, moment: Moment) -> Bool { @start <= moment < @end }

// A closed quarter keeps the period that it was closed with, and an open one meets it there. So
// when the zone changes, the hours between the two midnights are neither lost nor counted twice.
pub fn period(quarter: Quarter, home: Zone, closed: [Period]) -> Period {
  claim result.quarter == quarter

  // It goes by the zone wherever no close has fixed it.
  spec index = quarter.index()
  claim if is_open(closed, index) and is_open(closed, index - 1) {
    result.start == quarter.start(home)
  }

  claim if is_open(closed, index) and is_open(closed, index + 1) { result.end == quarter.end(home) }

  // No zone moves a closed quarter, and those still fit together once this one has closed.
  claim if fit_together(closed) {
    (every kept in closed {
      if kept.quarter == quarter { result == kept }
    }) and fit_together(closed + [result])
  }

  // So `quarters_meet` is about this period.
  claim result.start == start_of(quarter, home, closed)
    and result.end == end_of(quarter, home, closed)

  Period { quarter, start: start_of(quarter, home, closed), end: end_of(quarter, home, closed) }
}

// Returns the quarter whose report counts a moment. Near a quarter's edge, its date doesn't say.
// Trying each in turn needs no second rule for the edges, which could disagree with `period`. It's
// only a few hundred tries, and only for the message of a close that's refused.
pub fn quarter_at(moment: Moment, home: Zone, closed: [Period]) -> Quarter {
  claim period(result, home, closed).has(moment)

  for year in 1970..=9998 {
    for number in 1..=4 {
      quarter = Quarter { year, number }
      if period(quarter, home, closed).has(moment) { return quarter }
    }
  }

  panic("every entry is in a quarter")
}

fn start_of(quarter: Quarter, home: Zone, closed: [Period]) -> Moment {
  index = quarter.index()
  find(closed, index)?.start else find(closed, index - 1)?.end else quarter.start(home)
}

fn end_of(quarter: Quarter, home: Zone, closed: [Period]) -> Moment {
  index = quarter.index()
  find(closed, index)?.end else find(closed, index + 1)?.start else quarter.end(home)
}

fn find(closed: [Period], index: Int) -> Period? {
  closed.first_where(each => each.quarter.index() == index)
}

spec fn is_open(closed: [Period], index: Int) -> Bool {
  every each in closed { each.quarter.index() != index }
}

// Whether no quarter has two periods, and each starts where the one before it ends.
spec fn fit_together(periods: [Period]) -> Bool {
  every one in periods {
    every other in periods {
      (if one.quarter == other.quarter { one == other })
        and if one.quarter.index() + 1 == other.quarter.index() { one.end == other.start }
    }
  }
}

// No moment falls between a quarter and the next, or in both, whichever zones they closed in.
pub proof fn quarters_meet(one: Quarter, next: Quarter, home: Zone, closed: [Period]) {
  require fit_together(closed) and one.index() + 1 == next.index()
  claim end_of(one, home, closed) == start_of(next, home, closed)
}

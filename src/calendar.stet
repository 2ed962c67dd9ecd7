// When each quarter begins and ends.
import sql { Row }
import zone { Zone }
import ./quarter { Quarter }

// Its end is the next quarter's start, and isn't in this one.
pub data Period { quarter: Quarter, start: Moment, end: Moment } where start < end

pub Period is Row {
  start as "starts_at"
  end as "ends_at"
}

pub fn Period.has(self, moment: Moment) -> Bool { @start <= moment < @end }

// A closed quarter keeps the period that it was closed with, and an open one meets it there. So
// when the zone changes, the hours between the two midnights are neither lost nor counted twice.
pub fn period(quarter: Quarter, home: Zone, closed: [Period]) -> Period {
  if find(closed, quarter.index()) is some(kept) { return kept }
  Period {
    quarter,
    start: find(closed, quarter.index() - 1)?.end else quarter.start(home),
    end: find(closed, quarter.index() + 1)?.start else quarter.end(home),
  }
}

fn find(closed: [Period], index: Int) -> Period? {
  closed.first_where(each => each.quarter.index() == index)
}

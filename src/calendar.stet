// When each quarter begins and ends.
import ./quarter { Quarter }

// Its end is the next quarter's start, and isn't in this one.
pub data Period { quarter: Quarter, start: Moment, end: Moment } where start < end

pub fn Period.has(self, moment: Moment) -> Bool { @start <= moment < @end }

pub fn period(quarter: Quarter) -> Period {
  Period { quarter, start: quarter.start(), end: quarter.end() }
}

// A calendar quarter, written as 2027-Q1.
import error { Sentence }
import time { Date }
import zone { Zone }

type Year = Int where 1970 <= it <= 9998
type Number = Int where 1 <= it <= 4

pub data Quarter { year: Year, number: Number }

pub Quarter is Shown {
  fn text(self) -> Text { "{@year}-Q{@number}" }
}

pub Quarter is FromText {
  fn read(text: Str) -> Quarter? {
    (year, rest) = text.cut_text("-Q")
    quarter = Quarter {
      year: try Year.of(try year.to_int()),
      number: try Number.of(try (try rest).to_int()),
    }

    if quarter.text() == text { quarter } else { none }
  }
}

// The same as `text`, for an error's message. That may hold numbers and Sentences, but no other
// text.
pub fn Quarter.sentence(self) -> Sentence { "{@year}-Q{@number}" }

// The next quarter's is one more.
pub fn Quarter.index(self) -> Int { @year * 4 + @number }

// No entry is dated before 1970 in UTC. West of there, the earliest would otherwise have no
// quarter.
pub fn Quarter.start(self, home: Zone) -> Moment {
  if @year == 1970 and @number == 1 { return Moment.epoch() }
  first_moment(home, @year, @number * 3 - 2)
}

// This is the next quarter's start, and isn't in this one.
pub fn Quarter.end(self, home: Zone) -> Moment {
  if @number == 4 {
    first_moment(home, @year + 1, 1)
  } else {
    first_moment(home, @year, @number * 3 + 1)
  }
}

fn first_moment(home: Zone, year: Int, month: Int) -> Moment {
  home.start_of_day(Date.of(year, month, 1) else panic("every month has a first day"))
}

expect Quarter.read("2027-Q1") == Quarter { year: 2027, number: 1 }
expect Quarter.read(each("2027-Q5", "2027-Q0", "2027-Q01", "+2027-Q1", "2027", "27-Q1")) is none
expect Quarter { year: 2026, number: 4 }.start(Zone.new_utc()) == time.parse("2026-10-01T00:00:00Z")
expect Quarter { year: 2026, number: 4 }.end(Zone.new_utc()) == time.parse("2027-01-01T00:00:00Z")

test "a quarter starts where the one before it ends" {
  number = each(1..=3)
  expect Quarter { year: 2028, number }.end(Zone.new_utc())
    == Quarter { year: 2028, number: number + 1 }.start(Zone.new_utc())
}

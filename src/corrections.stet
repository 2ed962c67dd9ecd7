// What an amendment changes in a closed quarter. Each is checked as it would be in an open one.
import error
import json { Json }
import server/db { Tx }
import ./access { Clerk }
import ./quarter { Quarter }
import ./rates
import ./regions { Code }
import ./units { TaxRate }

pub data Wanted is Json { rates: Map<Code, TaxRate> = Map() }

pub fn Wanted.count(self) -> Int { @rates.size }

pub data Corrections is Json { quarter: Quarter, rates: Map<Code, TaxRate> }

// The database refuses these unless an amendment to the quarter is under way.
pub fn apply(clerk: Clerk, edit tx: Tx, quarter: Quarter, wanted: Wanted) -> Corrections {
  for region, rate in wanted.rates {
    rates.correct(clerk, edit tx, quarter, region, rate) catch e {
      fail error.with_field(e, "rates.{region}")
    }
  }

  Corrections { quarter, rates: wanted.rates }
}

// What an amendment changes in a closed quarter. Each is checked as it would be in an open one.
import error
import json { Json }
import server/db { Tx }
import ./access { Clerk }
import ./calendar { Period }
import ./entries { LateEntry }
import ./logbook { Entry }
import ./quarter { Quarter }
import ./rates
import ./regions { Code }
import ./units { TaxRate }

pub data Wanted is Json {
  void: List<Int> = [],
  add: List<LateEntry> = [],
  rates: Map<Code, TaxRate> = Map(),
}

pub fn Wanted.count(self) -> Int { @void.size + @add.size + @rates.size }

pub data Corrections is Json {
  quarter: Quarter,
  void: List<Int>,
  add: List<Entry>,
  rates: Map<Code, TaxRate>,
}

// The database refuses these unless an amendment to the quarter is under way.
pub fn apply(clerk: Clerk, edit tx: Tx, period: Period, wanted: Wanted) -> Corrections {
  for at, id in wanted.void {
    entries.void_late(clerk, edit tx, period, id) catch e { fail error.with_field(e, "void[{at}]") }
  }

  var added = List<Entry>()
  for at, late in wanted.add {
    entry = entries.add_late(clerk, edit tx, period, late) catch e {
      fail error.with_field(e, "add[{at}]")
    }

    added.push(entry)
  }

  for region, rate in wanted.rates {
    rates.set(clerk, edit tx, :amended(period), period.quarter, region, rate) catch e {
      fail error.with_field(e, "rates.{region}")
    }
  }

  Corrections { quarter: period.quarter, void: wanted.void, add: added, rates: wanted.rates }
}

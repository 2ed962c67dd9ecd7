// The fleet's report for one quarter.
import json { Json }
import ./jumps { Borders, Jump }
import ./legs { MissingLeg }
import ./logbook { Entry }
import ./quarter { Quarter }
import ./regions { Code }
import ./summary { Summary }
import ./tank { Implausible }
import ./tax
import ./trucks { Truck }
import ./units { Gallons, Miles, TaxRate, Usd }

// What one truck adds to the report.
pub data Review {
  summary: Summary,
  jumps: List<Jump>,
  missing_legs: List<MissingLeg>,
  implausible_purchases: List<Implausible>,
}

// The log has to reach from the last full tank before the quarter to the first entry after it.
pub fn review(truck: Truck, log: [Entry], borders: Borders, quarter: Quarter) -> Review {
  proved require logbook.is_in_order(log)
  claim result.jumps.is_empty()
    == every at in 0..log.size { not jumps.jumps_at(borders, log, at, quarter) }

  // Missing legs account for all of the unexplained miles.
  claim result.missing_legs.sum(leg => leg.miles.units) == result.summary.miles.unexplained.units

  // The quarter's own entries are those from `from` up to `to`.
  spec from = summary.count_before(log, quarter.start())
  spec to = summary.count_before(log, quarter.end())
  claim result.summary.truck_id == truck.id and result.summary.adds_up()
  claim result.summary.covers(log, from, to)
  claim tank.are_flags_for(result.implausible_purchases, truck, log, from, to)

  (start, end) = (quarter.start(), quarter.end())
  part = summary.window(log, quarter)
  proof summary.window_is_enough(log, from, to)
  flags = tank.implausible_purchases(truck, log)
  Review {
    summary: summary.summarize(truck, part),
    jumps: jumps.find(borders, log, quarter),
    missing_legs: legs.missing(part.driven),
    implausible_purchases: flags.filter(flag => start <= flag.purchase.at < end),
  }
}

// Here and in a Report, an amount is none while it lacks a rate.
pub data Line {
  region: Code,
  miles: Miles,
  burned_gallons: Gallons,
  bought_gallons: Gallons,
  reefer_gallons: Gallons,
  rate: TaxRate?,
  owed: Usd?,
  refundable: Usd?,
}

pub data Report {
  quarter: Quarter,
  owed: Usd?,
  refundable: Usd?,
  regions: List<Line>,
  unexplained_miles: Miles,
  unexplained_gallons: Gallons,
  unmeasured_miles: Miles,
  missing_rates: List<Code>,
  jumps: List<Jump>,
  missing_legs: List<MissingLeg>,
  implausible_purchases: List<Implausible>,
  trucks: List<Summary>,
}

pub Line is Json { writes_null = true }
pub Report is Json { writes_null = true }

pub fn build(quarter: Quarter, reviews: [Review], rates: Map<Code, TaxRate>) -> Report {
  claim result.jumps.is_empty() == every each in reviews { each.jumps.is_empty() }

  fleet = reviews.map(each => each.summary)
  lines = regions_visited(fleet).map(region => line(region, fleet, rates.get(region)))
  missing_rates = lines.filter(each => each.owed is none).map(each => each.region)
  is_priced = missing_rates.is_empty()
  Report {
    quarter,
    owed: if is_priced { lines.filter_map(each => each.owed).sum() } else { none },
    refundable: if is_priced { lines.filter_map(each => each.refundable).sum() } else { none },
    regions: lines,
    unexplained_miles: fleet.sum(truck => truck.miles.unexplained),
    unexplained_gallons: fleet.sum(truck => truck.burned_gallons.unexplained),
    unmeasured_miles: fleet.sum(truck => truck.unmeasured_miles),
    missing_rates,
    jumps: reviews.flat_map(each => each.jumps),
    missing_legs: reviews.flat_map(each => each.missing_legs),
    implausible_purchases: reviews.flat_map(each => each.implausible_purchases),
    trucks: fleet,
  }
}

fn regions_visited(fleet: [Summary]) -> List<Code> {
  var visited = Set<Code>()
  for truck in fleet {
    visited.extend(truck.miles.regions.keys())
    visited.extend(truck.burned_gallons.regions.keys())
    visited.extend(truck.bought_gallons.keys())
    visited.extend(truck.reefer_gallons.keys())
  }

  visited.keys().sorted()
}

// The whole fleet's gallons are added up first, so each region's amount is rounded once.
fn line(region: Code, fleet: [Summary], rate: TaxRate?) -> Line {
  burned = fleet.sum(truck => truck.burned_gallons.of(region))
  bought = fleet.sum(truck => truck.bought_gallons.get(region) else 0)
  due = tax.settle(burned, bought, rate)
  Line {
    region,
    miles: fleet.sum(truck => truck.miles.of(region)),
    burned_gallons: burned,
    bought_gallons: bought,
    reefer_gallons: fleet.sum(truck => truck.reefer_gallons.get(region) else 0),
    rate,
    owed: due?.owed,
    refundable: due?.refundable,
  }
}

// The fleet's report for one quarter.
part proofs/report

import json { Json }
import ./calendar { Period }
import ./jumps { Borders, Jump }
import ./legs { MissingLeg }
import ./logbook { Entry }
import ./quarter { Quarter }
import ./regions { Code }
import ./summary { Summary }
import ./tank { Implausible }
import ./tax
import ./trucks { Truck }
import ./units { Gallons, Miles, TaxRate, Usd }

// What one truck adds to the report.
pub data Review {
  summary: Summary,
  jumps: List<Jump>,
  missing_legs: List<MissingLeg>,
  implausible_purchases: List<Implausible>,
}

// Missing legs account for all of the unexplained miles.
pub spec fn Review.adds_up(self) -> Bool {
  @summary.adds_up()
    and @missing_legs.sum(leg => leg.miles.units) == @summary.miles.unexplained.units
}

// The log has to reach from the last full tank before the quarter to the first entry after it.
pub fn review(truck: Truck, log: [Entry], borders: Borders, period: Period) -> Review {
  proved require logbook.is_in_order(log) and logbook.follows_trips(log)
  claim result.jumps.is_empty()
    == every at in 0..log.size { not jumps.jumps_at(borders, log, at, period) }

  claim result.summary.truck_id == truck.id and result.adds_up()

  // The quarter's own entries are those from `from` up to `to`.
  spec from = summary.count_before(log, period.start)
  spec to = summary.count_before(log, period.end)
  claim result.summary.covers(log, from, to)

  // Any missing leg stops a close, even one with no miles.
  claim result.missing_legs.is_empty()
    == every at in max(from, 1)..to { not legs.is_in(none, log[at - 1], log[at]) }

  // The tank's room is followed from the last full tank before the quarter, so it doesn't matter
  // how much further back the log goes.
  spec full = log[..from].find_last_where(entry => entry.kind is :full_fill) else 0
  claim tank.are_flags_for(
    result.implausible_purchases,
    truck,
    log[full..to],
    from - full,
    to - full,
  )

  part = summary.window(log, period)
  proof summary.window_is_enough(log, from, to)
  flags = tank.implausible_purchases(truck, part.fueled)
  Review {
    summary: summary.summarize(truck, part),
    jumps: jumps.find(borders, log, period),
    missing_legs: legs.missing(part.driven),
    implausible_purchases: flags.filter(flag => flag.purchase.at >= period.start),
  }
}

// Here and in a Report, an amount is none while it lacks a rate.
pub data Line {
  region: Code,
  miles: Miles,
  burned_gallons: Gallons,
  bought_gallons: Gallons,
  reefer_gallons: Gallons,
  rate: TaxRate?,
  owed: Usd?,
  refundable: Usd?,
}

pub data Report {
  quarter: Quarter,
  owed: Usd?,
  refundable: Usd?,
  regions: List<Line>,
  unexplained_miles: Miles,
  unexplained_gallons: Gallons,
  unmeasured_miles: Miles,
  missing_rates: List<Code>,
  jumps: List<Jump>,
  missing_legs: List<MissingLeg>,
  implausible_purchases: List<Implausible>,
  trucks: List<Summary>,
}

pub Line is Json { writes_null = true }
pub Report is Json { writes_null = true }

// Whether the line has all of the fleet's miles and gallons in its region.
spec fn Line.sums_up(self, fleet: [Summary]) -> Bool {
  @miles.units == fleet.sum(truck => truck.miles.of(@region).units)
    and @burned_gallons.units == fleet.sum(truck => truck.burned_gallons.of(@region).units)
    and @bought_gallons.units
      == fleet.sum(truck => (truck.bought_gallons.get(@region) else 0).units)
    and @reefer_gallons.units
      == fleet.sum(truck => (truck.reefer_gallons.get(@region) else 0).units)
}

spec fn has_visited(truck: Summary, code: Code) -> Bool {
  truck.miles.regions.has(code)
    or truck.burned_gallons.regions.has(code)
    or truck.bought_gallons.has(code)
    or truck.reefer_gallons.has(code)
}

// Whether each region that the fleet visited is listed, and just once.
spec fn lists_each_once(codes: [Code], fleet: [Summary]) -> Bool {
  codes.all_distinct(code => code) and every truck in fleet {
    every code: Code {
      if has_visited(truck, code) { codes.has(code) }
    }
  }
}

// No truck's miles or gallons are lost, invented or moved to another region.
pub spec fn Report.adds_up(self) -> Bool {
  lists_each_once(@regions.map(each => each.region), @trucks)
    and (every each in @regions { each.sums_up(@trucks) })
    and @regions.sum(each => each.miles.units) + @unexplained_miles.units
      == @trucks.sum(truck => truck.odometer_difference())
    and @regions.sum(each => each.burned_gallons.units) + @unexplained_gallons.units
      == @trucks.sum(truck => truck.consumed_gallons.units)
    and @missing_legs.sum(leg => leg.miles.units) == @unexplained_miles.units
}

spec fn Line.lacks_rate(self) -> Bool { @rate is none and @burned_gallons != @bought_gallons }

spec fn Line.is_taxed(self) -> Bool {
  if @lacks_rate() { return @owed is none and @refundable is none }
  @owed is some(owed)
    and @refundable is some(refundable)
    and tax.is_due(owed, refundable, @burned_gallons, @bought_gallons, @rate else 0)
}

// Each line has the tax on its gallons, and the totals are the sums of the lines.
pub spec fn Report.is_taxed(self) -> Bool {
  has_totals = if @regions.any(each => each.lacks_rate()) {
    @owed is none and @refundable is none
  } else {
    @owed is some(owed)
      and owed.units == @regions.sum(each => (each.owed else 0).units)
      and @refundable is some(refundable)
      and refundable.units == @regions.sum(each => (each.refundable else 0).units)
  }

  has_totals
    and (every each in @regions { each.is_taxed() })
    and @missing_rates == @regions.filter(each => each.lacks_rate()).map(each => each.region)
}

pub fn build(quarter: Quarter, reviews: [Review], rates: Map<Code, TaxRate>) -> Report {
  claim result.jumps.is_empty() == every each in reviews { each.jumps.is_empty() }
  claim result.quarter == quarter and identical(result.trucks, reviews.map(each => each.summary))
  claim result.missing_legs == reviews.flat_map(each => each.missing_legs)
  claim result.implausible_purchases == reviews.flat_map(each => each.implausible_purchases)
  claim if (every each in reviews { each.adds_up() }) { result.adds_up() }
  claim result.is_taxed()
  claim every each in result.regions { each.rate == rates.get(each.region) }

  fleet = reviews.map(each => each.summary)
  codes = regions_visited(fleet)
  lines = codes.map(region => line(region, fleet, rates.get(region)))
  prove lines.map(each => each.region) == codes
  prove every each in lines { each.sums_up(fleet) }
  proof lines_add_up(lines, fleet)
  proof missing_legs_add_up(reviews)

  missing_rates = lines.filter(each => each.owed is none).map(each => each.region)
  is_priced = missing_rates.is_empty()
  Report {
    quarter,
    owed: if is_priced { lines.sum(each => each.owed else 0) } else { none },
    refundable: if is_priced { lines.sum(each => each.refundable else 0) } else { none },
    regions: lines,
    unexplained_miles: fleet.sum(truck => truck.miles.unexplained),
    unexplained_gallons: fleet.sum(truck => truck.burned_gallons.unexplained),
    unmeasured_miles: fleet.sum(truck => truck.unmeasured_miles),
    missing_rates,
    jumps: reviews.flat_map(each => each.jumps),
    missing_legs: reviews.flat_map(each => each.missing_legs),
    implausible_purchases: reviews.flat_map(each => each.implausible_purchases),
    trucks: fleet,
  }
}

fn regions_visited(fleet: [Summary]) -> List<Code> {
  claim lists_each_once(result, fleet)

  var visited = Set<Code>()
  for at, truck in fleet {
    invariant every done in fleet[..at] {
      every code: Code {
        if has_visited(done, code) { visited.has(code) }
      }
    }

    visited.extend(truck.miles.regions.keys())
    visited.extend(truck.burned_gallons.regions.keys())
    visited.extend(truck.bought_gallons.keys())
    visited.extend(truck.reefer_gallons.keys())
  }

  visited.keys().sorted()
}

// The whole fleet's gallons are added up first, so each region's amount is rounded once.
fn line(region: Code, fleet: [Summary], rate: TaxRate?) -> Line {
  claim result.region == region and result.sums_up(fleet)
  claim result.rate == rate and result.is_taxed()

  burned = fleet.sum(truck => truck.burned_gallons.of(region))
  bought = fleet.sum(truck => truck.bought_gallons.get(region) else 0)
  due = tax.settle(burned, bought, rate)
  Line {
    region,
    miles: fleet.sum(truck => truck.miles.of(region)),
    burned_gallons: burned,
    bought_gallons: bought,
    reefer_gallons: fleet.sum(truck => truck.reefer_gallons.get(region) else 0),
    rate,
    owed: due?.owed,
    refundable: due?.refundable,
  }
}

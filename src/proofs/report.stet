part of report

import ../tally

// Adding the fleet up by region gives the same totals as adding it up by truck.
proof fn lines_add_up(lines: [Line], fleet: [Summary]) {
  require lists_each_once(lines.map(each => each.region), fleet)
  require every each in lines { each.sums_up(fleet) }

  claim lines.sum(each => each.miles.units) + fleet.sum(truck => truck.miles.unexplained.units)
    == fleet.sum(truck => truck.miles.total())
  claim lines.sum(each => each.burned_gallons.units)
      + fleet.sum(truck => truck.burned_gallons.unexplained.units)
    == fleet.sum(truck => truck.burned_gallons.total())

  spec codes = lines.map(each => each.region)
  prove every truck in fleet {
    lines.sum(each => truck.miles.of(each.region).units)
      == truck.miles.total() - truck.miles.unexplained.units
  } by {
    tally.regions_add_up(truck.miles, codes)
  }

  prove every truck in fleet {
    lines.sum(each => truck.burned_gallons.of(each.region).units)
      == truck.burned_gallons.total() - truck.burned_gallons.unexplained.units
  } by {
    tally.regions_add_up(truck.burned_gallons, codes)
  }

  sum_by_rows_or_columns(
    lines,
    fleet,
    (each, truck) => truck.miles.of(each.region).units,
    each => each.miles.units,
    truck => truck.miles.total() - truck.miles.unexplained.units,
  )
  sum_by_rows_or_columns(
    lines,
    fleet,
    (each, truck) => truck.burned_gallons.of(each.region).units,
    each => each.burned_gallons.units,
    truck => truck.burned_gallons.total() - truck.burned_gallons.unexplained.units,
  )
}

proof fn missing_legs_add_up(reviews: [Review]) {
  claim reviews.flat_map(each => each.missing_legs).sum(leg => leg.miles.units)
    == reviews.sum(each => each.missing_legs.sum(leg => leg.miles.units))
}

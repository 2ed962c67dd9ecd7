// One truck's miles and fuel for one quarter.
part proofs/summary

import json { Json }
import server/row_ids { Id }
import ./access { Trucks }
import ./calendar { Period }
import ./fuel
import ./legs
import ./logbook { Entry }
import ./regions { Code }
import ./tally { Tally }
import ./trucks { Truck }
import ./units { Gallons, Miles, Mpg }

pub data Summary {
  truck_id: Id<Trucks>,
  unit: Text,
  start_odometer: Miles?,  // These two are none until the truck has an entry.
  end_odometer: Miles?,
  miles: Tally<Miles>,
  unmeasured_miles: Miles,  // Those that weren't between two full tanks by the quarter's end.
  mpg: Mpg?,
  consumed_gallons: Gallons,
  burned_gallons: Tally<Gallons>,
  bought_gallons: Map<Code, Gallons>,
  reefer_gallons: Map<Code, Gallons>,
}

pub Summary is Json { writes_null = true }

// Regional miles plus unexplained miles equal the odometer difference, and assigned fuel equals
// fuel consumed.
pub spec fn Summary.adds_up(self) -> Bool {
  @miles.total() == @odometer_difference() and @burned_gallons.total() == @consumed_gallons.units
}

pub spec fn Summary.odometer_difference(self) -> Int {
  (@end_odometer else 0).units - (@start_odometer else 0).units
}

// Whether each figure is what the entries in `from..to` add to the log's running total. So over a
// run of quarters, nothing is counted twice or left out.
pub spec fn Summary.covers(self, log: [Entry], from: Int, to: Int) -> Bool {
  if not (0 <= from <= to <= log.size) { return false }
  has_ends = if to == 0 {
    @start_odometer is none and @end_odometer is none
  } else {
    @start_odometer == some(log[max(from - 1, 0)].odometer)
      and @end_odometer == some(log[to - 1].odometer)
  }

  has_miles = every region: Code? {
    @miles.of(region).units == legs.driven_in(region, log, to) - legs.driven_in(region, log, from)
  }

  has_consumed =
    @consumed_gallons.units == fuel.consumption(log[..to]) - fuel.consumption(log[..from])
  has_burned = every region: Code? {
    least =
      fuel.burned_in(:at_least, region, log, to) - fuel.burned_in(:at_least, region, log, from)
    most = fuel.burned_in(:at_most, region, log, to) - fuel.burned_in(:at_most, region, log, from)
    max(least, 0) <= @burned_gallons.of(region).units <= most
  }

  has_purchases = every code: Code {
    (@bought_gallons.get(code) else 0).units == fuel.pumped_in(code, log[from..to])
      and (@reefer_gallons.get(code) else 0).units == fuel.reefer_in(code, log[from..to])
  }

  has_ends and has_miles and has_consumed and has_burned and has_purchases
}

// The parts of a log that a quarter's figures come from.
pub data Window {
  entries: [Entry],  // The quarter's own.
  driven: [Entry],   // Those and the one before, since a leg counts in the quarter where it ends.
  fueled: [Entry],   // Those and all since the last full tank, which the next one is measured from.
}

// How many of the log's entries are dated before this moment.
pub spec fn count_before(log: [Entry], moment: Moment) -> Int {
  log.find_where(entry => entry.at >= moment) else log.size
}

pub fn window(log: [Entry], period: Period) -> Window {
  proved require logbook.is_in_order(log)

  spec from = count_before(log, period.start)
  spec to = count_before(log, period.end)
  claim result.entries == log.filter(entry => period.has(entry.at))
  claim from <= to and result.entries == log[from..to]
  claim result.driven == log[max(from - 1, 0)..to]
  claim result.fueled
    == log[(log[..from].find_last_where(entry => entry.kind is :full_fill) else 0)..to]

  until = log.partition_point(entry => entry.at < period.end)
  first = log[..until].partition_point(entry => entry.at < period.start)
  last_full = log[..first].find_last_where(entry => entry.kind is :full_fill) else 0
  Window {
    entries: log[first..until],
    driven: log[max(first - 1, 0)..until],
    fueled: log[last_full..until],
  }
}

pub fn summarize(truck: Truck, part: Window) -> Summary {
  // Regional miles plus unexplained miles equal the odometer difference.
  claim result.miles.total()
    == (result.end_odometer else 0).units - (result.start_odometer else 0).units
  claim every region: Code? {
    result.miles.of(region).units == legs.driven_in(region, part.driven, part.driven.size)
  }

  // Assigned fuel equals fuel consumed.
  claim result.burned_gallons.total() == result.consumed_gallons.units
  claim result.consumed_gallons.units == fuel.consumption(part.fueled)
  claim if logbook.is_in_order(part.fueled) {
    fuel.is_shared_by_miles(result.burned_gallons, part.fueled, part.fueled.size)
  }

  // Only the tractor's fuel is credited, in the region where it was bought.
  claim every code: Code {
    (result.bought_gallons.get(code) else 0).units == fuel.pumped_in(code, part.entries)
      and (result.reefer_gallons.get(code) else 0).units == fuel.reefer_in(code, part.entries)
  }

  measured = fuel.measured_part(part.fueled)
  consumed = fuel.consumed(part.fueled)
  Summary {
    truck_id: truck.id,
    unit: truck.unit,
    start_odometer: part.driven.first()?.odometer,
    end_odometer: part.driven.last()?.odometer,
    miles: legs.miles_by_region(part.driven),
    unmeasured_miles: distance(part.driven) - overlap(part.driven, measured),
    mpg: Mpg.from_ratio(distance(measured).units * 100, consumed.units, :half_up),
    consumed_gallons: consumed,
    burned_gallons: fuel.burned_by_region(part.fueled),
    bought_gallons: fuel.bought_by_region(part.entries),
    reefer_gallons: fuel.reefer_by_region(part.entries),
  }
}

fn distance(log: [Entry]) -> Miles {
  if log.is_empty() { 0 } else { legs.length(log[0], log[log.size - 1]) }
}

// The miles that two parts of one log have in common.
fn overlap(one: [Entry], other: [Entry]) -> Miles {
  if one.is_empty() or other.is_empty() { return 0 }
  from = max(one[0].odometer, other[0].odometer)
  to = min(one[one.size - 1].odometer, other[other.size - 1].odometer)
  if to > from { to - from } else { 0 }
}

// A leg is the road between two neighboring entries of a truck's log.
import json { Json }
import ./logbook { Entry }
import ./regions { Code }
import ./tally { Tally }
import ./units { Miles }

// A leg may be this long in no time at all, since some trip sheets give only a date.
const untimed_miles: Miles = 1500
const time_per_tenth_mile = 3.6s  // That's 100 miles an hour.

fn is_too_long(from: Entry, to: Entry) -> Bool {
  time_per_tenth_mile * (length(from, to) - untimed_miles).units > to.at - from.at
}

// Returns where a leg was driven, or none if the log doesn't say: the truck turned up in another
// region with no reading at the border, it moved between trips, or a reading can't be right.
pub fn region_of(from: Entry, to: Entry) -> Code? {
  if is_too_long(from, to) { return none }
  is_between_trips = from.is_between_trips or to.kind is :trip_start
  if is_between_trips and length(from, to) > 0 { return none }
  if from.region_after() == to.region { to.region } else { none }
}

pub fn length(from: Entry, to: Entry) -> Miles { to.odometer - from.odometer }

// Whether these tenths of a mile are at most 1,500 miles a leg, plus 100 miles an hour.
spec fn could_drive(tenths: Int, leg_count: Int, from: Entry, to: Entry) -> Bool {
  hour = 3_600_000_000
  tenths * hour <= 15_000 * leg_count * hour + 1000 * (to.at.micros() - from.at.micros())
}

// A leg is in a region if it starts and ends there, during a trip or without moving, and isn't too
// long for its time. Any other is unexplained, which is written as no region. Claims use this, so
// that a slip in `region_of` can't change them too.
pub spec fn is_in(region: Code?, from: Entry, to: Entry) -> Bool {
  is_on_trip = not from.is_between_trips and to.kind is not :trip_start
  tenths = to.odometer.units - from.odometer.units
  is_reported = (is_on_trip or tenths <= 0) and could_drive(tenths, 1, from, to)
  start = from.to_region else from.region
  match region {
    some(code) => is_reported and start == code and to.region == code
    none => not is_reported or start != to.region
  }
}

// The tenths of a mile that were driven in this region, on the legs before `end`.
pub spec fn driven_in(region: Code?, log: [Entry], end: Int) -> Int {
  claim if logbook.is_in_order(log) { result >= 0 }

  if end <= 1 or end > log.size { return 0 }
  (from, to) = (log[end - 2], log[end - 1])
  here = if is_in(region, from, to) { to.odometer.units - from.odometer.units } else { 0 }
  driven_in(region, log, end - 1) + here
}

// Whatever the odometer read, no region is given more miles than there was time to drive.
pub proof fn no_region_gets_impossible_miles(code: Code, log: [Entry], end: Int) {
  require logbook.is_in_order(log), 1 <= end <= log.size
  claim could_drive(driven_in(code, log, end), end - 1, log[0], log[end - 1])

  if end > 1 { no_region_gets_impossible_miles(code, log, end - 1) }
}

pub fn miles_by_region(log: [Entry]) -> Tally<Miles> {
  claim every region: Code? { result.of(region).units == driven_in(region, log, log.size) }

  // Regional miles plus unexplained miles equal the odometer difference.
  claim result.total()
    == if log.is_empty() { 0 } else { log[log.size - 1].odometer.units - log[0].odometer.units }

  var miles = tally.empty<Miles>()
  if log.is_empty() { return miles }
  for at in 1..log.size {
    miles.add(region_of(log[at - 1], log[at]), length(log[at - 1], log[at]))
  }

  miles
}

pub data MissingLeg is Json { miles: Miles, from: Entry, to: Entry }

pub fn missing(log: [Entry]) -> List<MissingLeg> {
  proved require logbook.is_in_order(log)

  // Missing legs account for all of the unexplained miles.
  claim result.sum(leg => leg.miles.units) == driven_in(none, log, log.size)
  claim every leg in result {
    is_in(none, leg.from, leg.to)
      and leg.miles.units == leg.to.odometer.units - leg.from.odometer.units
      and any at in 1..log.size { leg.from == log[at - 1] and leg.to == log[at] }
  }

  // A leg that no region gets is always listed, since even one with no miles can be given fuel.
  claim every at in 1..log.size {
    if is_in(none, log[at - 1], log[at]) {
      any leg in result { leg.from == log[at - 1] and leg.to == log[at] }
    }
  }

  var found = List<MissingLeg>()
  for at, to in log {
    from = log.get(at - 1) else continue
    if region_of(from, to) is none { found.push(MissingLeg { miles: length(from, to), from, to }) }
  }

  found
}

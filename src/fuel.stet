// Measures what a truck burned, and assigns it to the miles that it drove.
//
// A tank's level is only known when it's full. So what's burned from one full tank to the next is
// all that was put in after the first, up to and including the second.
import ./legs
import ./logbook { Entry }
import ./regions { Code }
import ./tally { Tally }
import ./units { Gallons, Miles }

// The thousandths of a gallon that these entries put in the tractor's tank.
spec fn pumped(entries: [Entry]) -> Int {
  entries.sum(entry => {
    if entry.kind is :partial_fill | :full_fill and entry.gallons is some(gallons) {
      gallons.units
    } else {
      0
    }
  })
}

// What was pumped after the log's first full tank, up to and including its last.
pub spec fn consumption(log: [Entry]) -> Int {
  first = log.find_where(entry => entry.kind is :full_fill) else return 0
  last = log.find_last_where(entry => entry.kind is :full_fill) else return 0
  pumped(log[..last + 1]) - pumped(log[..first + 1])
}

// A leg's exact share of a tank is seldom a whole number of thousandths, so it has two bounds.
pub type Bound = at_least | at_most

// What was burned on the leg that ends at `at`, in a span from one full tank to the next.
spec fn leg_share(bound: Bound, span: [Entry], at: Int) -> Int {
  if at < 1 or at >= span.size { return 0 }
  gallons = pumped(span[1..])
  miles = span[at].odometer.units - span[at - 1].odometer.units
  distance = span[span.size - 1].odometer.units - span[0].odometer.units
  if distance <= 0 {
    return if at == span.size - 1 { gallons } else { 0 }
  }

  match bound {
    :at_least => (gallons * miles).floor_div(distance)
    :at_most => (gallons * miles).ceil_div(distance)
  }
}

// What was burned in this region, on the span's legs before `end`.
spec fn tank_share(bound: Bound, region: Code?, span: [Entry], end: Int) -> Int {
  if end <= 1 or end > span.size { return 0 }
  is_here = legs.is_in(region, span[end - 2], span[end - 1])
  tank_share(bound, region, span, end - 1)
    + if is_here { leg_share(bound, span, end - 1) } else { 0 }
}

// What was burned in this region, from all the tanks that were measured before `end`.
pub spec fn burned_in(bound: Bound, region: Code?, log: [Entry], end: Int) -> Int {
  if end <= 0 or end > log.size { return 0 }
  earlier = burned_in(bound, region, log, end - 1)
  if log[end - 1].kind is not :full_fill { return earlier }
  start = log[..end - 1].find_last_where(entry => entry.kind is :full_fill) else return earlier
  earlier + tank_share(bound, region, log[start..end], end - start)
}

// Each region has the shares of the legs that were driven in it, and none has less than nothing.
pub spec fn is_shared_by_miles(burned: Tally<Gallons>, log: [Entry], end: Int) -> Bool {
  every region: Code? {
    max(burned_in(:at_least, region, log, end), 0)
      <= burned.of(region).units
      <= burned_in(:at_most, region, log, end)
  }
}

// Returns the part of the log from its first full tank to its last. Nothing is known of what was
// burned outside it.
pub fn measured_part(log: [Entry]) -> [Entry] {
  first = log.find_where(entry => entry.kind is :full_fill) else return log[..0]
  last = log.find_last_where(entry => entry.kind is :full_fill) else return log[..0]
  log[first..last + 1]
}

pub fn consumed(log: [Entry]) -> Gallons {
  claim result.units == consumption(log)

  measured = measured_part(log)
  if measured.is_empty() { 0 } else { measured[1..].sum(entry => entry.tractor_gallons()) }
}

pub fn burned_by_region(log: [Entry]) -> Tally<Gallons> {
  // Assigned fuel equals fuel consumed.
  claim result.total() == consumption(log)
  claim if logbook.is_in_order(log) { is_shared_by_miles(result, log, log.size) }

  var burned = tally.empty<Gallons>()
  first = log.find_where(entry => entry.kind is :full_fill) else return burned
  var last_full = first
  for at in first + 1..log.size {
    // `last_full` is always the latest full tank, and all that was pumped up to it is assigned.
    invariant first <= last_full < at and log[last_full].kind is :full_fill
    invariant every between in last_full + 1..at { log[between].kind is not :full_fill }
    invariant burned.total() == pumped(log[..last_full + 1]) - pumped(log[..first + 1])
    invariant if logbook.is_in_order(log) { is_shared_by_miles(burned, log, at) }

    if log[at].kind is :full_fill {
      assign(edit burned, log[last_full..at + 1])
      last_full = at
    }
  }

  burned
}

// Whether each region has gained its share of the span's legs before `end`.
spec fn has_shares(before: Tally<Gallons>, after: Tally<Gallons>, span: [Entry], end: Int) -> Bool {
  every region: Code? {
    added = after.of(region).units - before.of(region).units
    max(tank_share(:at_least, region, span, end), 0)
      <= added
      <= tank_share(:at_most, region, span, end)
  }
}

// Shares out the fuel burned from one full tank to the next, in proportion to each leg's miles.
fn assign(edit burned: Tally<Gallons>, span: [Entry]) {
  // A partial fill is never treated as a full tank.
  proved require span.size >= 2
  proved require span[0].kind is :full_fill and span[span.size - 1].kind is :full_fill
  proved require every at in 1..span.size - 1 { span[at].kind is not :full_fill }
  claim burned.total() == (old burned).total() + pumped(span[1..])
  claim if logbook.is_in_order(span) { has_shares(old burned, burned, span, span.size) }

  last = span.size - 1
  gallons = span[1..].sum(entry => entry.tractor_gallons())
  distance = legs.length(span[0], span[last])

  // Rounding the running total, and not each leg, keeps errors from piling up. If the truck never
  // moved, it idled, and the last leg gets everything.
  var assigned: Gallons = 0
  for at in 1..span.size {
    invariant if at > last { assigned == gallons }
    invariant if at <= last {
      is_nearest(assigned.units, gallons.units, driven_to(span, at - 1), distance.units)
    }

    invariant if logbook.is_in_order(span) { has_shares(old burned, burned, span, at) }

    so_far = if at == last {
      gallons
    } else {
      share(gallons, legs.length(span[0], span[at]), distance)
    }

    spec (from, to) = (driven_to(span, at - 1), driven_to(span, at))
    proof rounding_is_close(gallons.units, distance.units, from, to, assigned.units, so_far.units)
    burned.add(legs.region_of(span[at - 1], span[at]), so_far - assigned)
    assigned = so_far
  }
}

spec fn driven_to(span: [Entry], at: Int) -> Int {
  if 0 <= at < span.size { span[at].odometer.units - span[0].odometer.units } else { 0 }
}

// Whether `part` is `whole * driven / distance`, with a half rounded up.
spec fn is_nearest(part: Int, whole: Int, driven: Int, distance: Int) -> Bool {
  if distance <= 0 { return part == 0 }
  -distance < 2 * (part * distance - whole * driven) <= distance
}

// The difference of two rounded running totals is the exact difference, rounded down or up.
proof fn rounding_is_close(whole: Int, distance: Int, from: Int, to: Int, before: Int, after: Int) {
  claim if whole >= 0
      and distance > 0
      and from <= to
      and is_nearest(before, whole, from, distance)
      and is_nearest(after, whole, to, distance) {
    0
      <= (whole * (to - from)).floor_div(distance)
      <= after - before
      <= (whole * (to - from)).ceil_div(distance)
  }
}

fn share(gallons: Gallons, driven: Miles, distance: Miles) -> Gallons {
  require 0 <= driven <= distance
  claim if distance > 0 {
    2 * (result.units * distance.units - gallons.units * driven.units).abs() <= distance.units
  }

  claim if gallons >= 0 {
    is_nearest(result.units, gallons.units, driven.units, distance.units)
  }

  if distance == 0 { return 0 }
  gallons.mul_div(driven.units, distance.units, :half_up) else panic("a share is at most the whole")
}

pub spec fn pumped_in(region: Code, entries: [Entry]) -> Int {
  pumped(entries.filter(entry => entry.region == region))
}

pub fn bought_by_region(entries: [Entry]) -> Map<Code, Gallons> {
  claim every code: Code { (result.get(code) else 0).units == pumped_in(code, entries) }

  var bought = Map<Code, Gallons>()
  for at, entry in entries {
    invariant every code: Code {
      (bought.get(code) else 0).units == pumped_in(code, entries[..at])
    }

    gallons = entry.tractor_gallons()
    if gallons > 0 { bought.get_or_insert(entry.region, 0) += gallons }
  }

  bought
}

pub spec fn reefer_in(region: Code, entries: [Entry]) -> Int {
  entries.sum(entry => {
    if entry.kind is :reefer_fill and entry.region == region {
      (entry.gallons else 0).units
    } else {
      0
    }
  })
}

pub fn reefer_by_region(entries: [Entry]) -> Map<Code, Gallons> {
  claim every code: Code { (result.get(code) else 0).units == reefer_in(code, entries) }

  var bought = Map<Code, Gallons>()
  for entry in entries {
    if entry.kind is :reefer_fill and entry.gallons is some(gallons) {
      bought.get_or_insert(entry.region, 0) += gallons
    }
  }

  bought
}

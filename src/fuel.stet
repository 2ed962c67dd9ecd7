// Measures what a truck burned, and assigns it to the miles that it drove.
//
// A tank's level is only known when it's full. So what's burned from one full tank to the next is
// all that was put in after the first, up to and including the second.
import ./legs
import ./logbook { Entry }
import ./regions { Code }
import ./tally { Tally }
import ./units { Gallons, Miles }

// The thousandths of a gallon that these entries put in the tractor's tank.
spec fn pumped(entries: [Entry]) -> Int {
  entries.sum(entry => {
    if entry.kind is :partial_fill | :full_fill and entry.gallons is some(gallons) {
      gallons.units
    } else {
      0
    }
  })
}

// What was pumped after the log's first full tank, up to and including its last.
pub spec fn consumption(log: [Entry]) -> Int {
  first = log.find_where(entry => entry.kind is :full_fill) else return 0
  last = log.find_last_where(entry => entry.kind is :full_fill) else return 0
  pumped(log[..last + 1]) - pumped(log[..first + 1])
}

// Returns the part of the log from its first full tank to its last. Nothing is known of what was
// burned outside it.
pub fn measured_part(log: [Entry]) -> [Entry] {
  first = log.find_where(entry => entry.kind is :full_fill) else return log[..0]
  last = log.find_last_where(entry => entry.kind is :full_fill) else return log[..0]
  log[first..last + 1]
}

pub fn consumed(log: [Entry]) -> Gallons {
  claim result.units == consumption(log)

  measured = measured_part(log)
  if measured.is_empty() { 0 } else { measured[1..].sum(entry => entry.tractor_gallons()) }
}

pub fn burned_by_region(log: [Entry]) -> Tally<Gallons> {
  // Assigned fuel equals fuel consumed.
  claim result.total() == consumption(log)

  var burned = tally.empty<Gallons>()
  first = log.find_where(entry => entry.kind is :full_fill) else return burned
  var last_full = first
  for at in first + 1..log.size {
    // `last_full` is always the latest full tank, and all that was pumped up to it is assigned.
    invariant first <= last_full < at and log[last_full].kind is :full_fill
    invariant every between in last_full + 1..at { log[between].kind is not :full_fill }
    invariant burned.total() == pumped(log[..last_full + 1]) - pumped(log[..first + 1])

    if log[at].kind is :full_fill {
      assign(edit burned, log[last_full..at + 1])
      last_full = at
    }
  }

  burned
}

// Shares out the fuel burned from one full tank to the next, in proportion to each leg's miles.
fn assign(edit burned: Tally<Gallons>, span: [Entry]) {
  // A partial fill is never treated as a full tank.
  proved require span.size >= 2
  proved require span[0].kind is :full_fill and span[span.size - 1].kind is :full_fill
  proved require every at in 1..span.size - 1 { span[at].kind is not :full_fill }
  claim burned.total() == (old burned).total() + pumped(span[1..])

  last = span.size - 1
  gallons = span[1..].sum(entry => entry.tractor_gallons())
  distance = legs.length(span[0], span[last])

  // Rounding the running total, and not each leg, keeps errors from piling up. If the truck never
  // moved, it idled, and the last leg gets everything.
  var assigned: Gallons = 0
  for at in 1..span.size {
    invariant if at > last { assigned == gallons }

    so_far = if at == last {
      gallons
    } else {
      share(gallons, legs.length(span[0], span[at]), distance)
    }

    burned.add(legs.region_of(span[at - 1], span[at]), so_far - assigned)
    assigned = so_far
  }
}

fn share(gallons: Gallons, driven: Miles, distance: Miles) -> Gallons {
  require 0 <= driven <= distance
  claim if distance > 0 {
    2 * (result.units * distance.units - gallons.units * driven.units).abs() <= distance.units
  }

  if distance == 0 { return 0 }
  gallons.mul_div(driven.units, distance.units, :half_up) else panic("a share is at most the whole")
}

pub spec fn pumped_in(region: Code, entries: [Entry]) -> Int {
  pumped(entries.filter(entry => entry.region == region))
}

pub fn bought_by_region(entries: [Entry]) -> Map<Code, Gallons> {
  claim every code: Code { (result.get(code) else 0).units == pumped_in(code, entries) }

  var bought = Map<Code, Gallons>()
  for at, entry in entries {
    invariant every code: Code {
      (bought.get(code) else 0).units == pumped_in(code, entries[..at])
    }

    gallons = entry.tractor_gallons()
    if gallons > 0 { bought.get_or_insert(entry.region, 0) += gallons }
  }

  bought
}

pub fn reefer_by_region(entries: [Entry]) -> Map<Code, Gallons> {
  var bought = Map<Code, Gallons>()
  for entry in entries {
    if entry.kind is :reefer_fill and entry.gallons is some(gallons) {
      bought.get_or_insert(entry.region, 0) += gallons
    }
  }

  bought
}

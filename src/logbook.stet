// A truck's log: every reading and purchase that its drivers have reported, oldest first.
import json { Json }
import sql { Row }
import server/row_ids { Id }
import ./access { Entries, Trucks }
import ./regions { Code }
import ./units { Gallons, Odometer, Purchase }

// How full a tank was left is part of the kind, so it has no default.
pub table Kind | is_purchase: Bool {
  trip_start   | false
  border       | false
  checkpoint   | false
  trip_end     | false
  partial_fill | true
  full_fill    | true
  reefer_fill  | true
}

pub Kind is Json
pub Kind is Row

pub data Entry {
  id: Id<Entries>,
  truck_id: Id<Trucks>,
  kind: Kind,
  at: Moment,
  odometer: Odometer,
  region: Code,  // At a border, this is the region that the truck is leaving.
  to_region: Code? = none,
  gallons: Purchase? = none,
  is_between_trips: Bool = false,  // As the truck leaves. This is set by `follow_trips`.
}

pub Entry is Json { skip is_between_trips }
pub Entry is Row { skip is_between_trips }
pub Entry is row_ids.Searchable

pub fn Entry.region_after(self) -> Code { @to_region else @region }

// What this entry put in the tractor's tank. Refrigeration fuel goes in the trailer's.
pub fn Entry.tractor_gallons(self) -> Gallons {
  if @kind is :partial_fill | :full_fill { @gallons else 0 } else { 0 }
}

// Neither time nor the odometer ever runs backward.
pub spec fn is_in_order(log: [Entry]) -> Bool {
  every later in 0..log.size {
    every earlier in 0..later {
      log[earlier].at <= log[later].at and log[earlier].odometer <= log[later].odometer
    }
  }
}

pub fn runs_backward(log: [Entry]) -> Bool {
  claim result == not is_in_order(log)

  for at, entry in log {
    previous = log.get(at - 1) else continue
    if entry.at < previous.at or entry.odometer < previous.odometer { return true }
  }

  false
}

// Takes a log whose ties are in order of arrival. Either driver's phone may send first at a
// handover, so a `trip_start` is moved to just after the last `trip_end` with the same time and
// odometer.
pub fn order_handovers(edit log: List<Entry>) {
  claim is_permutation(log, old log)

  for end in 0..log.size {
    if log[end].kind is not :trip_end { continue }
    (at, odometer) = (log[end].at, log[end].odometer)
    earlier = log[..end].find_last_where(entry => entry.at != at or entry.odometer != odometer)

    // The sort is stable, so nothing else changes its order.
    log[(earlier else -1) + 1..end + 1].sort_by(entry => entry.kind is :trip_start)
  }
}

// These say whether a truck is on a trip. A crossing shows that it is, even with no `trip_start`.
pub const trip_marks: List<Kind> = [:trip_start, :border, :trip_end]

// Whether the marked entries are just those where a trip has ended, with no sign of another since.
pub spec fn follows_trips(log: [Entry]) -> Bool {
  every at, entry in log {
    entry.is_between_trips == match entry.kind {
      :trip_end => true
      :trip_start | :border => false
      else => at > 0 and log[at - 1].is_between_trips
    }
  }
}

// Marks the entries that are between trips, so that any part of the log can be read by itself.
pub fn follow_trips(log: [Entry]) -> List<Entry> {
  claim follows_trips(result) and result.size == log.size
  claim every at, entry in log {
    result[at] == Entry { ..entry, is_between_trips: result[at].is_between_trips }
  }

  var marked = List<Entry>(), is_between_trips = false
  for entry in log {
    if trip_marks.has(entry.kind) { is_between_trips = entry.kind is :trip_end }
    marked.push(Entry { ..entry, is_between_trips })
  }

  marked
}

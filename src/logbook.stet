// A truck's log: every reading and purchase that its drivers have reported, oldest first.
import json { Json }
import sql { Row }
import server/row_ids { Id }
import ./access { Entries, Trucks }
import ./regions { Code }
import ./units { Gallons, Odometer, Purchase }

// How full a tank was left is part of the kind, so it has no default.
pub table Kind | is_purchase: Bool {
  trip_start   | false
  border       | false
  checkpoint   | false
  trip_end     | false
  partial_fill | true
  full_fill    | true
  reefer_fill  | true
}

pub Kind is Json
pub Kind is Row

pub data Entry is Json, Row {
  id: Id<Entries>,
  truck_id: Id<Trucks>,
  kind: Kind,
  at: Moment,
  odometer: Odometer,
  region: Code,  // At a border, this is the region that the truck is leaving.
  to_region: Code? = none,
  gallons: Purchase? = none,
}

pub fn Entry.region_after(self) -> Code { @to_region else @region }

// What this entry put in the tractor's tank. Refrigeration fuel goes in the trailer's.
pub fn Entry.tractor_gallons(self) -> Gallons {
  if @kind is :partial_fill | :full_fill { @gallons else 0 } else { 0 }
}

// Neither time nor the odometer ever runs backward.
pub spec fn is_in_order(log: [Entry]) -> Bool {
  every later in 0..log.size {
    every earlier in 0..later {
      log[earlier].at <= log[later].at and log[earlier].odometer <= log[later].odometer
    }
  }
}

pub fn runs_backward(log: [Entry]) -> Bool {
  claim result == not is_in_order(log)

  for at, entry in log {
    previous = log.get(at - 1) else continue
    if entry.at < previous.at or entry.odometer < previous.odometer { return true }
  }

  false
}

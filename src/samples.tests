// Short ways to write a log in a test.
import time { Date }
import zone { Zone }
import server/row_ids { Id }
import ./access { Entries, Trucks }
import ./calendar { Period }
import ./jumps { Borders }
import ./logbook { Entry, Kind }
import ./quarter { Quarter }
import ./regions { Code }
import ./trucks { Truck }
import ./units { Odometer, Purchase }

pub fn seen(kind: Kind, odometer: Odometer, region: Code) -> Entry {
  Entry { id: Id<Entries>(1), truck_id: truck().id, kind, at: Moment.epoch(), odometer, region }
}

pub fn crossed(odometer: Odometer, from: Code, to: Code) -> Entry {
  Entry { ..seen(:border, odometer, from), to_region: to }
}

pub fn bought(kind: Kind, odometer: Odometer, region: Code, gallons: Purchase) -> Entry {
  Entry { ..seen(kind, odometer, region), gallons }
}

pub fn truck() -> Truck {
  Truck { id: Id<Trucks>(1), unit: "T1", tank_gallons: 200, reefer_tank_gallons: 50, worst_mpg: 4 }
}

pub fn on(day: Str, entry: Entry) -> Entry {
  Entry { ..entry, at: (Date.parse(day) else panic("that's no date")).start_of_day() }
}

pub fn in_utc(year: Int, number: Int) -> Period {
  calendar.period(Quarter { year, number }, Zone.new_utc(), [])
}

// Texas borders Oklahoma, which borders Kansas.
pub fn borders() -> Borders {
  pairs: List<(Code, Code)> = [("TX", "OK"), ("OK", "TX"), ("OK", "KS"), ("KS", "OK")]
  Set.of(pairs)
}

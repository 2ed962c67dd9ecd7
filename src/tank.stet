// Finds the purchases that couldn't have fit the tank.
import json { Json }
import ./legs
import ./logbook { Entry }
import ./trucks { Truck }
import ./units { Gallons, Miles }

// `room` is the most that could have fit.
pub data Implausible is Json { room: Gallons, purchase: Entry }

// Pumps click off at different levels, so a "full" tank may still take this much.
fn headspace(truck: Truck) -> Gallons { truck.tank_gallons.div(20, :down) }

fn most_burned(truck: Truck, miles: Miles) -> Gallons {
  // Tenths of a mile over hundredths of a mile per gallon, in thousandths of a gallon.
  Gallons.units((miles.units * 10_000).ceil_div(truck.worst_mpg.units))
}

spec fn exceeds_its_tank(truck: Truck, entry: Entry) -> Bool {
  gallons = entry.gallons else return false
  match entry.kind {
    :partial_fill | :full_fill => gallons > truck.tank_gallons
    :reefer_fill => gallons > truck.reefer_tank_gallons
    else => false
  }
}

// Follows the most room that the tractor's tank could have had, which is all of it at the start.
// A refrigeration unit burns fuel by the hour and not by the mile, so its tank could always be
// empty.
pub fn implausible_purchases(truck: Truck, log: [Entry]) -> List<Implausible> {
  claim every entry in log {
    if exceeds_its_tank(truck, entry) { result.any(flag => flag.purchase == entry) }
  }

  claim every flag in result {
    flag.purchase.gallons is some(gallons) and gallons > flag.room
  }

  var flags = List<Implausible>()
  var tractor_room: Gallons = truck.tank_gallons
  for at, entry in log {
    invariant tractor_room <= truck.tank_gallons

    if log.get(at - 1) is some(previous) {
      burned = most_burned(truck, legs.length(previous, entry))
      tractor_room = min(tractor_room + burned, truck.tank_gallons)
    }

    gallons = entry.gallons else continue
    room = if entry.kind is :reefer_fill { truck.reefer_tank_gallons } else { tractor_room }
    if gallons > room { flags.push(Implausible { room, purchase: entry }) }

    // A flagged partial fill takes up no room, so that it doesn't make the next purchase look bad.
    if entry.kind is :full_fill {
      tractor_room = headspace(truck)
    } else if entry.kind is :partial_fill and gallons <= room {
      tractor_room -= gallons
    }
  }

  flags
}

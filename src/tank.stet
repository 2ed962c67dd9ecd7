// Finds the purchases that couldn't have fit the tank.
import json { Json }
import ./legs
import ./logbook { Entry }
import ./trucks { Truck }
import ./units { Gallons, Miles }

// `room` is the most that could have fit.
pub data Implausible is Json { room: Gallons, purchase: Entry }

// Pumps click off at different levels, so a "full" tank may still take this much.
fn headspace(truck: Truck) -> Gallons { truck.tank_gallons.div(20, :down) }

fn most_burned(truck: Truck, miles: Miles) -> Gallons {
  // Tenths of a mile over hundredths of a mile per gallon, in thousandths of a gallon.
  Gallons.units((miles.units * 10_000).ceil_div(truck.worst_mpg.units))
}

spec fn exceeds_its_tank(truck: Truck, entry: Entry) -> Bool {
  gallons = entry.gallons else return false
  match entry.kind {
    :partial_fill | :full_fill => gallons > truck.tank_gallons
    :reefer_fill => gallons > truck.reefer_tank_gallons
    else => false
  }
}

// The most room that could be left after this entry, given the most before it.
spec fn room_left(truck: Truck, entry: Entry, room: Int) -> Int {
  gallons = entry.gallons else return room
  match entry.kind {
    :full_fill if gallons.units <= room => min(room - gallons.units, truck.tank_gallons.units / 20)
    :full_fill => min(room, truck.tank_gallons.units / 20)
    :partial_fill if gallons.units <= room => room - gallons.units
    else => room
  }
}

// The most thousandths of a gallon that the tractor's tank could take on reaching this entry.
spec fn tractor_room_at(truck: Truck, log: [Entry], at: Int) -> Int {
  size = truck.tank_gallons.units
  if at <= 0 or at >= log.size { return size }
  previous = log[at - 1]
  left = room_left(truck, previous, tractor_room_at(truck, log, at - 1))
  miles = log[at].odometer.units - previous.odometer.units
  min(left + (miles * 10_000).ceil_div(truck.worst_mpg.units), size)
}

spec fn room_at(truck: Truck, log: [Entry], at: Int) -> Int {
  is_reefer = log.get(at) is some(entry) and entry.kind is :reefer_fill
  if is_reefer { truck.reefer_tank_gallons.units } else { tractor_room_at(truck, log, at) }
}

pub spec fn is_too_large(truck: Truck, log: [Entry], at: Int) -> Bool {
  entry = log.get(at) else return false
  entry.gallons is some(gallons) and gallons.units > room_at(truck, log, at)
}

// Whether the flags are for just those entries in `from..to` that are too large.
pub spec fn are_flags_for(
  flags: [Implausible],
  truck: Truck,
  log: [Entry],
  from: Int,
  to: Int,
) -> Bool {
  if from < 0 or to > log.size { return false }
  none_missed = every at in from..to {
    if is_too_large(truck, log, at) {
      any flag in flags { flag.purchase == log[at] }
    }
  }

  none_missed and every flag in flags {
    any at in from..to {
      flag.purchase == log[at]
        and is_too_large(truck, log, at)
        and flag.room.units == room_at(truck, log, at)
    }
  }
}

// Follows the most room that the tractor's tank could have had, which is all of it at the start.
// A refrigeration unit burns fuel by the hour and not by the mile, so its tank could always be
// empty.
pub fn implausible_purchases(truck: Truck, log: [Entry]) -> List<Implausible> {
  claim every entry in log {
    if exceeds_its_tank(truck, entry) { result.any(flag => flag.purchase == entry) }
  }

  claim every flag in result {
    flag.purchase.gallons is some(gallons) and gallons > flag.room
  }

  claim are_flags_for(result, truck, log, 0, log.size)

  var flags = List<Implausible>()
  var tractor_room: Gallons = truck.tank_gallons
  for at, entry in log {
    invariant tractor_room.units
      == if at == 0 {
        truck.tank_gallons.units
      } else {
        room_left(truck, log[at - 1], tractor_room_at(truck, log, at - 1))
      }

    invariant are_flags_for(flags, truck, log, 0, at)

    if log.get(at - 1) is some(previous) {
      burned = most_burned(truck, legs.length(previous, entry))
      tractor_room = min(tractor_room + burned, truck.tank_gallons)
    }

    gallons = entry.gallons else continue
    room = if entry.kind is :reefer_fill { truck.reefer_tank_gallons } else { tractor_room }
    if gallons > room { flags.push(Implausible { room, purchase: entry }) }

    // A flagged fill takes up no room, so that it doesn't make the next purchase look bad.
    if gallons <= room { tractor_room -= entry.tractor_gallons() }
    if entry.kind is :full_fill { tractor_room = min(tractor_room, headspace(truck)) }
  }

  flags
}

// Whether a real truck could have made this entry, if its tank held `level` on arriving.
spec fn fits(truck: Truck, entry: Entry, level: Int) -> Bool {
  (size, after) = (truck.tank_gallons.units, level_after(entry, level))
  0 <= level
    and after <= size
    and (entry.kind is not :full_fill or 100 * after >= 95 * size)
    and (entry.kind is not :reefer_fill or (entry.gallons else 0) <= truck.reefer_tank_gallons)
}

spec fn level_after(entry: Entry, level: Int) -> Int {
  if entry.kind is :reefer_fill { level } else { level + (entry.gallons else 0).units }
}

// Whether the truck could burn this many thousandths of a gallon between two entries.
spec fn could_burn(truck: Truck, burned: Int, from: Entry, to: Entry) -> Bool {
  burned * truck.worst_mpg.units <= (to.odometer.units - from.odometer.units) * 10_000
}

// An honest driver is never accused. `levels` is what the tank really held at each entry.
pub proof fn what_fit_is_not_flagged(truck: Truck, log: [Entry], levels: [Int], at: Int) {
  require levels.size == log.size, 0 <= at < log.size
  require every each, entry in log { fits(truck, entry, levels[each]) }
  require every to in 1..log.size {
    could_burn(truck, level_after(log[to - 1], levels[to - 1]) - levels[to], log[to - 1], log[to])
  }

  claim truck.tank_gallons.units - levels[at] <= tractor_room_at(truck, log, at)
  claim not is_too_large(truck, log, at)

  if at > 0 { what_fit_is_not_flagged(truck, log, levels, at - 1) }
}

// The tank never has more room than the miles since a full one could have burned, beyond 5% of the
// tank and a thousandth of a gallon for each leg. Unlike the proof below, this limits the `room`
// that a flag shows.
pub proof fn room_is_limited(truck: Truck, log: [Entry], full: Int, at: Int) {
  require logbook.is_in_order(log), 0 <= full < at < log.size
  require log[full].kind is :full_fill and log[full].gallons is not none

  spec allowance = truck.tank_gallons.units / 20 + (at - full)
  claim could_burn(truck, tractor_room_at(truck, log, at) - allowance, log[full], log[at])

  if at > full + 1 { room_is_limited(truck, log, full, at - 1) }
}

// The thousandths of a gallon that this entry put in the tractor's tank without being flagged.
spec fn unflagged(truck: Truck, log: [Entry], at: Int) -> Int {
  entry = log.get(at) else return 0
  if entry.kind is not :partial_fill | :full_fill or is_too_large(truck, log, at) { return 0 }
  (entry.gallons else 0).units
}

// Nobody gets away with buying more than that, at once or a little at a time. The purchases since a
// full tank that aren't flagged all fit within that same limit together.
pub proof fn split_excess_is_flagged(truck: Truck, log: [Entry], full: Int, last: Int) {
  require logbook.is_in_order(log), 0 <= full <= last < log.size
  require log[full].kind is :full_fill and log[full].gallons is not none

  spec allowance = truck.tank_gallons.units / 20 + (last - full)
  spec bought = range_list(full + 1, last + 1).sum(at => unflagged(truck, log, at))
  spec room = room_left(truck, log[last], tractor_room_at(truck, log, last))
  claim room >= 0 and could_burn(truck, bought + room - allowance, log[full], log[last])
  claim could_burn(truck, bought - allowance, log[full], log[last])

  if last > full {
    split_excess_is_flagged(truck, log, full, last - 1)

    // What's been bought, plus the room that's left, grows only by what a leg could have burned.
    spec earlier = range_list(full + 1, last).sum(at => unflagged(truck, log, at))
    spec left = room_left(truck, log[last - 1], tractor_room_at(truck, log, last - 1))
    spec miles = log[last].odometer.units - log[last - 1].odometer.units
    spec burned = (miles * 10_000).ceil_div(truck.worst_mpg.units)
    prove burned >= 0 and could_burn(truck, burned - 1, log[last - 1], log[last])
    prove bought + room <= earlier + left + burned
  }
}

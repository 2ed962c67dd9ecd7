// Finds where a truck went from one region to another that it shares no border with.
import json { Json }
import ./calendar { Period }
import ./logbook { Entry }
import ./regions { Code }

// Each border is listed in both directions.
pub type Borders = Set<(Code, Code)>

// If one reading claims the impossible crossing, it's both `from` and `to`.
pub data Jump is Json { from_region: Code, to_region: Code, from: Entry, to: Entry }

spec fn is_apart(borders: Borders, one: Code, other: Code) -> Bool {
  one != other and not borders.has((one, other))
}

// Whether the truck jumps at this entry, or on its way there, at a time that touches the quarter.
pub spec fn jumps_at(borders: Borders, log: [Entry], at: Int, period: Period) -> Bool {
  entry = log.get(at) else return false
  if entry.at < period.start { return false }
  if entry.at < period.end
      and entry.to_region is some(next)
      and is_apart(borders, entry.region, next) {
    return true
  }

  previous = log.get(at - 1) else return false
  left = previous.to_region else previous.region
  previous.at < period.end and is_apart(borders, left, entry.region)
}

// A leg that runs over a quarter's end counts against both quarters, since the crossings that it
// lacks could be in either.
pub fn find(borders: Borders, log: [Entry], period: Period) -> List<Jump> {
  claim result.is_empty() == every at in 0..log.size { not jumps_at(borders, log, at, period) }

  var found = List<Jump>()
  for at, to in log {
    invariant found.is_empty() == every done in 0..at { not jumps_at(borders, log, done, period) }

    if to.at < period.start { continue }
    if log.get(at - 1) is some(from) and from.at < period.end {
      if not connects(borders, from.region_after(), to.region) {
        found.push(Jump { from_region: from.region_after(), to_region: to.region, from, to })
      }
    }

    if to.at < period.end and not connects(borders, to.region, to.region_after()) {
      found.push(Jump { from_region: to.region, to_region: to.region_after(), from: to, to })
    }
  }

  found
}

fn connects(borders: Borders, from: Code, to: Code) -> Bool {
  from == to or borders.has((from, to))
}

// The part of a return that an amended one is compared with.
import json { Json }
import ./regions { Code }
import ./report { Line, Report }
import ./units { Gallons, Miles, Usd }

// These are read back from the JSON of a filed report, so each field has its name there.
pub data Figures { regions: List<Line>, unexplained_miles: Miles, unexplained_gallons: Gallons }
pub Figures is Json { is_saved = true }

pub fn of(found: Report) -> Figures {
  Figures {
    regions: found.regions,
    unexplained_miles: found.unexplained_miles,
    unexplained_gallons: found.unexplained_gallons,
  }
}

// A region with no line counts as zeros. Its rate only matters through its amounts.
fn Figures.line(self, region: Code) -> Line {
  if @regions.first_where(line => line.region == region) is some(line) {
    return Line { ..line, rate: none }
  }

  Line {
    region,
    miles: 0,
    burned_gallons: 0,
    bought_gallons: 0,
    reefer_gallons: 0,
    rate: none,
    owed: 0,
    refundable: 0,
  }
}

fn regions_of(one: Figures, other: Figures) -> List<Code> {
  Set.of((one.regions + other.regions).map(line => line.region)).keys().sorted()
}

pub fn differ(one: Figures, other: Figures) -> Bool {
  one.unexplained_miles != other.unexplained_miles
    or one.unexplained_gallons != other.unexplained_gallons
    or regions_of(one, other).any(region => one.line(region) != other.line(region))
}

// What's owed less what's refundable, or none if that needs a rate.
fn Figures.amount(self, region: Code) -> Usd? {
  line = @line(region)
  (try line.owed) - (try line.refundable)
}

// Returns how each region's amount has changed, without the zeros, or none if a rate is missing.
pub fn changes(previous: Figures, next: Figures) -> Map<Code, Usd>? {
  var found = Map<Code, Usd>()
  for region in regions_of(previous, next) {
    change = (try next.amount(region)) - (try previous.amount(region))
    if change != 0 { found[region] = change }
  }

  found
}

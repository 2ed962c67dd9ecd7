// The part of a return that an amended one is compared with.
import json { Json }
import ./regions { Code }
import ./report { Line, Report }
import ./units { Gallons, Miles, Usd }

// These are read back from the JSON of a filed report, so each field has its name there.
pub data Figures { regions: List<Line>, unexplained_miles: Miles, unexplained_gallons: Gallons }
pub Figures is Json { is_saved = true }

pub fn of(found: Report) -> Figures {
  claim result.regions == found.regions
  claim result.unexplained_miles == found.unexplained_miles
  claim result.unexplained_gallons == found.unexplained_gallons

  Figures {
    regions: found.regions,
    unexplained_miles: found.unexplained_miles,
    unexplained_gallons: found.unexplained_gallons,
  }
}

// What's owed in the region less what's refundable.
pub spec fn Figures.cents_in(self, region: Code) -> Int {
  line = @regions.first_where(each => each.region == region) else return 0
  (line.owed else 0).units - (line.refundable else 0).units
}

spec fn Figures.units_in(self, region: Code) -> (Int, Int, Int, Int, Usd?, Usd?) {
  line = @regions.first_where(each => each.region == region) else return (0, 0, 0, 0, 0, 0)
  (
    line.miles.units,
    line.burned_gallons.units,
    line.bought_gallons.units,
    line.reefer_gallons.units,
    line.owed,
    line.refundable,
  )
}

pub spec fn are_same(one: Figures, other: Figures) -> Bool {
  one.unexplained_miles == other.unexplained_miles
    and one.unexplained_gallons == other.unexplained_gallons
    and every region: Code { one.units_in(region) == other.units_in(region) }
}

// Whether these take each region's amount from one return's to the next's, and none is zero.
pub spec fn are_changes(amounts: Map<Code, Usd>, previous: Figures, next: Figures) -> Bool {
  every region: Code {
    previous.cents_in(region) + (amounts.get(region) else 0).units == next.cents_in(region)
      and amounts.get(region) != some(0)
  }
}

// However often a quarter is amended, the original amount plus all of the changes is the latest.
pub proof fn changes_add_up(returns: [Figures], steps: [Map<Code, Usd>], region: Code) {
  require returns.size == steps.size + 1
  require every at, step in steps { are_changes(step, returns[at], returns[at + 1]) }

  claim returns[0].cents_in(region) + steps.sum(step => (step.get(region) else 0).units)
    == returns[steps.size].cents_in(region)

  if steps.size > 0 {
    changes_add_up(returns[..steps.size], steps[..steps.size - 1], region)
  }
}

// A region with no line counts as zeros. Its rate only matters through its amounts.
fn Figures.line(self, region: Code) -> Line {
  if @regions.first_where(line => line.region == region) is some(line) {
    return Line { ..line, rate: none }
  }

  Line {
    region,
    miles: 0,
    burned_gallons: 0,
    bought_gallons: 0,
    reefer_gallons: 0,
    rate: none,
    owed: 0,
    refundable: 0,
  }
}

fn regions_of(one: Figures, other: Figures) -> List<Code> {
  claim every line in one.regions { result.has(line.region) }
  claim every line in other.regions { result.has(line.region) }

  Set.of((one.regions + other.regions).map(line => line.region)).keys().sorted()
}

pub fn differ(one: Figures, other: Figures) -> Bool {
  claim result == not are_same(one, other)

  // Leaving a return as it is never leaves a region with the wrong amount.
  claim result or every region: Code { one.cents_in(region) == other.cents_in(region) }

  one.unexplained_miles != other.unexplained_miles
    or one.unexplained_gallons != other.unexplained_gallons
    or regions_of(one, other).any(region => one.line(region) != other.line(region))
}

// What's owed less what's refundable, or none if that needs a rate.
fn Figures.amount(self, region: Code) -> Usd? {
  line = @line(region)
  (try line.owed) - (try line.refundable)
}

pub spec fn Figures.is_priced(self) -> Bool {
  every line in @regions { line.owed is not none and line.refundable is not none }
}

// Returns how each region's amount has changed, without the zeros, or none if a rate is missing.
pub fn changes(previous: Figures, next: Figures) -> Map<Code, Usd>? {
  claim if result is some(amounts) { are_changes(amounts, previous, next) }
  claim if previous.is_priced() and next.is_priced() { result is not none }

  var found = Map<Code, Usd>()
  for region in regions_of(previous, next) {
    change = (try next.amount(region)) - (try previous.amount(region))
    if change != 0 { found[region] = change }
  }

  found
}

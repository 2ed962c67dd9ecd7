// Miles or gallons, added up by region.
import json { Json }
import ./regions { Code }

pub data Tally<D: Decimal> { regions: Map<Code, D>, unexplained: D }
pub Tally<D: Decimal + Json> is Json

pub fn empty<D: Decimal>() -> Tally<D> { Tally { regions: Map(), unexplained: D.units(0) } }

// In the smallest unit, such as tenths of a mile.
pub spec fn Tally.total(self) -> Int {
  @regions.values().sum(amount => amount.units) + @unexplained.units
}

// Here and in `add`, no region stands for what's unexplained.
pub fn Tally.of(self, region: Code?) -> D {
  code = region else return @unexplained
  @regions.get(code) else D.units(0)
}

pub fn Tally.add(edit self, region: Code?, amount: D) {
  claim @total() == (old self).total() + amount.units
  claim every other: Code? {
    @of(other).units == (old self).of(other).units + if other == region { amount.units } else { 0 }
  }

  if region is some(code) { @regions[code] = @of(region) + amount } else { @unexplained += amount }
}

// Looking up each region once finds all that isn't unexplained.
pub proof fn regions_add_up<D: Decimal>(tally: Tally<D>, codes: [Code]) {
  require codes.all_distinct(code => code)
  require every code: Code {
    if tally.regions.has(code) { codes.has(code) }
  }

  claim codes.sum(code => tally.of(code).units) + tally.unexplained.units == tally.total()

  spec entries = tally.regions.entry_list()

  sum_by_rows_or_columns(
    codes,
    entries,
    (code, entry) => if entry.key == code { entry.value.units } else { 0 },
    code => tally.of(code).units,
    entry => entry.value.units,
  )
}

// Tax is paid at the pump, but belongs to the region where the fuel is burned.
import ./units { Gallons, TaxRate, Usd }

// At least one of these is zero.
pub data Settlement { owed: Usd, refundable: Usd }

// A thousandth of a gallon, at a ten-thousandth of a dollar, is this small a part of a cent.
const parts_per_cent = 100_000

// Whether these amounts are the rate on what was burned less what was bought, to the nearest cent,
// with half a cent going away from zero.
pub spec fn is_due(
  owed: Usd,
  refundable: Usd,
  burned: Gallons,
  bought: Gallons,
  rate: TaxRate,
) -> Bool {
  exact = (burned.units - bought.units) * rate.units
  (due, other) = if exact >= 0 { (owed, refundable) } else { (refundable, owed) }
  other == 0 and -50_000 < due.units * 100_000 - exact.abs() <= 50_000
}

// Returns none if the answer depends on a rate that hasn't been supplied.
pub fn settle(burned: Gallons, bought: Gallons, rate: TaxRate?) -> Settlement? {
  claim (result is none) == (rate is none and burned != bought)
  claim if result is some(due) {
    is_due(due.owed, due.refundable, burned, bought, rate else 0)
  }

  // Rounding aside, no region refunds more than it collected, or is paid twice for one gallon.
  claim if result is some(due) and rate is some(paid) and burned >= 0 and bought >= 0 {
    due.refundable.units * 100_000 <= bought.units * paid.units + 50_000
  }

  claim if result is some(due) and burned <= bought { due.owed == 0 }

  if burned == bought { return Settlement { owed: 0, refundable: 0 } }
  cents = (burned - bought).units.abs().mul_div((try rate).units, parts_per_cent, :half_up)
    else panic("no fleet burns that much")
  if burned > bought {
    Settlement { owed: Usd.units(cents), refundable: 0 }
  } else {
    Settlement { owed: 0, refundable: Usd.units(cents) }
  }
}

expect settle(150, 100, 0.2) == Settlement { owed: 10, refundable: 0 }
expect settle(100, 150, 0.2) == Settlement { owed: 0, refundable: 10 }
expect settle(1, 0, 0.195) == Settlement { owed: 0.2, refundable: 0 }
expect settle(0, 1, 0.195) == Settlement { owed: 0, refundable: 0.2 }
expect settle(1, 0, none) is none

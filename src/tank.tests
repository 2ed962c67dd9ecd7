import ./samples { bought, truck }

// The sample truck holds 200 gallons, and 50 for refrigeration. It gets at least 4 miles a gallon.
fn rooms_when_flagged(log: [Entry]) -> List<Gallons> {
  implausible_purchases(truck(), log).map(flag => flag.room)
}

test "a purchase can't be larger than its own tank" {
  expect rooms_when_flagged([bought(:full_fill, 0, "TX", 200)]) == []
  expect rooms_when_flagged([bought(:partial_fill, 0, "TX", 200.001)]) == [200]
  expect rooms_when_flagged([bought(:reefer_fill, 0, "TX", 50)]) == []
  expect rooms_when_flagged([bought(:reefer_fill, 0, "TX", 50.001)]) == [50]
}

test "after a full tank, there's only room for what the miles could have burned" {
  full = bought(:full_fill, 0, "TX", 150)
  expect rooms_when_flagged([full, bought(:full_fill, 100, "TX", 35)]) == []
  expect rooms_when_flagged([full, bought(:full_fill, 100, "TX", 35.001)]) == [35]
  expect rooms_when_flagged([full, bought(:full_fill, 5000, "TX", 201)]) == [200]
}

test "a partial fill takes up room, but doesn't make the tank full" {
  partial = bought(:partial_fill, 0, "TX", 50)
  expect rooms_when_flagged([partial, bought(:full_fill, 0, "TX", 150)]) == []
  expect rooms_when_flagged([partial, bought(:full_fill, 0, "TX", 151)]) == [150]
}

test "full fills in a row share one tank's headspace" {
  full = bought(:full_fill, 0, "TX", 150)
  top_ups = [bought(:full_fill, 0, "TX", 6), bought(:full_fill, 0, "TX", 4)]
  expect rooms_when_flagged([full, top_ups[0], top_ups[1]]) == []
  expect rooms_when_flagged([full, top_ups[0], top_ups[0]]) == [4]
  expect rooms_when_flagged([bought(:full_fill, 0, "TX", 200), top_ups[1]]) == [0]
  expect rooms_when_flagged([full, top_ups[0], top_ups[0], top_ups[0]]) == [4, 4]
}

test "neither refrigeration fuel nor a flagged partial fill takes up the tractor's room" {
  expect rooms_when_flagged([
    bought(:reefer_fill, 0, "TX", 50),
    bought(:partial_fill, 0, "TX", 900),
    bought(:full_fill, 0, "TX", 200),
  ]) == [200]
}

type UpTo200 = Int where 0 <= it <= 200
type Step = drive(miles: UpTo200, saved: UpTo200) | pump(UpTo200) | top_up(short_by: UpTo200)

test "a truck that only buys what fits is never flagged" (start: UpTo200, steps: List<Step>) {
  var level: Int = start, odometer = 0, log = List<Entry>()
  for step in steps {
    match step {
      :drive(miles, saved) => {
        odometer += miles
        level = max(level - max(miles / 4 - saved, 0), 0)
      }
      :pump(gallons) => if gallons > 0 and level + gallons <= 200 {
        log.push(bought(:partial_fill, Miles(odometer), "TX", Gallons(gallons)))
        level += gallons
      }
      :top_up(short_by) => {
        gallons = 200 - short_by % 11 - level
        if gallons > 0 {
          log.push(bought(:full_fill, Miles(odometer), "TX", Gallons(gallons)))
          level += gallons
        }
      }
    }
  }

  expect rooms_when_flagged(log) == []
}

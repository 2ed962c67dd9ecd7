import ./samples { bought, crossed, in_utc, on, seen, truck }

fn in_quarter(number: Int, log: [Entry]) -> Summary {
  summarize(truck(), window(log, in_utc(2026, number)))
}

fn over_the_end_of_march() -> List<Entry> {
  [
    on("2026-03-01", bought(:full_fill, 0, "TX", 150)),
    on("2026-03-02", bought(:full_fill, 600, "TX", 100)),
    on("2026-03-30", crossed(900, "TX", "OK")),
    on("2026-03-31", bought(:partial_fill, 1000, "OK", 30)),
    on("2026-04-01", bought(:reefer_fill, 1100, "OK", 40)),
    on("2026-04-02", bought(:full_fill, 1200, "OK", 90)),
    on("2026-04-03", seen(:trip_end, 1250, "OK")),
  ]
}

test "fuel that no full tank has measured by the quarter's end waits" {
  first = in_quarter(1, over_the_end_of_march())
  expect first.miles.of("TX") == 900 and first.miles.of("OK") == 100
  expect first.unmeasured_miles == 400 and first.mpg == some(6)
  expect first.burned_gallons.of("TX") == 100 and first.burned_gallons.of("OK") == 0
  expect first.bought_gallons.get("TX") == some(250) and first.bought_gallons.get("OK") == some(30)
}

test "the next quarter assigns that fuel to where it was burned" {
  second = in_quarter(2, over_the_end_of_march())
  expect second.start_odometer == some(1000) and second.miles.of("OK") == 250
  expect second.unmeasured_miles == 50 and second.mpg == some(5)
  expect second.burned_gallons.of("TX") == 60 and second.burned_gallons.of("OK") == 60
  expect second.bought_gallons.get("OK") == some(90) and second.reefer_gallons.get("OK") == some(40)
}

test "a parked truck has no miles and no fuel" {
  third = in_quarter(3, over_the_end_of_march())
  expect third.start_odometer == third.end_odometer and third.unmeasured_miles == 0
  expect third.consumed_gallons == 0 and third.mpg is none
  expect in_quarter(1, []).start_odometer is none
}

import ./samples { bought, crossed, seen }

test "each leg's miles go to the region that it was driven in" {
  log = logbook.follow_trips([
    seen(:trip_start, 1000, "TX"),
    crossed(1080.5, "TX", "OK"),
    bought(:partial_fill, 1200, "OK", 30),
    crossed(1300, "OK", "TX"),
    seen(:trip_end, 1310, "TX"),
    seen(:trip_start, 1310, "TX"),
  ])
  miles = miles_by_region(log)
  expect miles.of("TX") == 90.5 and miles.of("OK") == 219.5 and miles.unexplained == 0
  expect missing(log).is_empty()
}

test "miles are unexplained across an unreported border, and between trips" {
  log = logbook.follow_trips([
    seen(:trip_start, 1000, "TX"),
    seen(:checkpoint, 1100, "OK"),
    seen(:trip_end, 1150, "OK"),
    seen(:checkpoint, 1157, "OK"),
    seen(:trip_start, 1160, "OK"),
    seen(:checkpoint, 1160, "KS"),
  ])
  miles = miles_by_region(log)
  expect miles.of("TX") == 0 and miles.of("OK") == 50 and miles.unexplained == 110
  expect missing(log).map(leg => leg.miles) == [100, 7, 3, 0]
}

test "a crossing shows that a trip has started" {
  log = logbook.follow_trips([
    seen(:trip_end, 1000, "TX"),
    seen(:checkpoint, 1010, "TX"),
    crossed(1100, "TX", "OK"),
    seen(:checkpoint, 1300, "OK"),
  ])
  expect miles_by_region(log).of("OK") == 200 and missing(log).map(leg => leg.miles) == [10, 90]
}

expect miles_by_region([]).regions.is_empty()

test "a leg may be 1,500 miles long, and a tenth more for every 3.6 seconds" {
  (time, tenths) = each((0s, 15_000), (3.6s - 1us, 15_000), (3.6s, 15_001), (24h, 39_000))
  from = seen(:checkpoint, 0, "TX")
  to = Entry { ..from, at: from.at + time }
  expect region_of(from, Entry { ..to, odometer: Miles.units(tenths) }) == some("TX")
  expect region_of(from, Entry { ..to, odometer: Miles.units(tenths + 1) }) is none
}

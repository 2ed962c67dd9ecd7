import ./samples { bought, crossed, seen }

test "fuel between two full tanks is shared out by miles" {
  log = [
    bought(:full_fill, 1000, "TX", 150),
    crossed(1100, "TX", "OK"),
    bought(:partial_fill, 1200, "OK", 20),
    bought(:reefer_fill, 1200, "OK", 45),
    crossed(1400, "OK", "KS"),
    bought(:full_fill, 1600, "KS", 80),
  ]
  burned = burned_by_region(log)
  expect consumed(log) == 100
  expect burned.of("TX") == 16.667 and burned.of("OK") == 50 and burned.of("KS") == 33.333
}

test "each tank has its own mileage" {
  burned = burned_by_region([
    bought(:full_fill, 0, "TX", 150),
    crossed(100, "TX", "OK"),
    bought(:full_fill, 100, "OK", 10),
    bought(:full_fill, 200, "OK", 25),
  ])
  expect burned.of("TX") == 10 and burned.of("OK") == 25
}

test "a partial fill neither starts nor ends a measurement" {
  log = [
    bought(:partial_fill, 0, "TX", 200),
    bought(:full_fill, 600, "TX", 100),
    bought(:partial_fill, 1200, "TX", 100),
  ]
  expect consumed(log) == 0 and burned_by_region(log).regions.is_empty()
}

test "unexplained miles take their share" {
  burned = burned_by_region([
    bought(:full_fill, 0, "TX", 150),
    seen(:checkpoint, 150, "TX"),
    bought(:full_fill, 600, "OK", 100),
  ])
  expect burned.of("TX") == 25 and burned.of("OK") == 0 and burned.unexplained == 75
}

test "a truck that never moved burned its fuel where it stood" {
  burned = burned_by_region([
    bought(:full_fill, 500, "TX", 150),
    bought(:partial_fill, 500, "TX", 2),
    bought(:full_fill, 500, "TX", 6),
  ])
  expect burned.of("TX") == 8
}

test "a truck that idled after its trip burned that fuel where it stood" {
  burned = burned_by_region(logbook.follow_trips([
    bought(:full_fill, 500, "TX", 150),
    seen(:trip_end, 500, "TX"),
    bought(:full_fill, 500, "TX", 8),
  ]))
  expect burned.of("TX") == 8 and burned.unexplained == 0
}

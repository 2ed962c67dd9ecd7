import tzdata

fn zone_named(name: Str) -> Zone { tzdata.load(name) else panic("that's no zone") }

test "in every zone, a quarter begins just as the date turns to its first day" {
  for name in tzdata.names() {
    home = zone_named(name)
    for year in 1971..=2040 {
      for at, month in [1, 4, 7, 10] {
        (start, day) = (Quarter { year, number: at + 1 }.start(home), Date { year, month, day: 1 })
        expect home.to_local(start).date == day and home.to_local(start - 1ms).date < day
      }
    }
  }
}

test "a quarter begins at its first moment, even if the clocks skip midnight or show it twice" {
  expect Quarter { year: 2023, number: 4 }.start(zone_named("America/Asuncion"))
    == time.parse("2023-10-01T01:00:00-03:00")
  expect Quarter { year: 2006, number: 4 }.start(zone_named("America/Managua"))
    == time.parse("2006-10-01T00:00:00-05:00")
}

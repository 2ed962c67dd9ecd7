import ./samples { borders, crossed, in_utc, on, seen }

fn jumps_in(number: Int, log: [Entry]) -> List<Text> {
  found = find(borders(), log, in_utc(2026, number))
  found.map(jump => "{jump.from_region}-{jump.to_region}")
}

test "a jump is between regions with no border, whether it's reported or implied" {
  log = [
    seen(:trip_start, 0, "TX"),
    seen(:checkpoint, 100, "OK"),
    crossed(200, "OK", "KS"),
    crossed(300, "KS", "TX"),
    seen(:trip_end, 400, "TX"),
    seen(:trip_start, 400, "KS"),
  ]
  expect jumps_in(1, log.map(entry => on("2026-02-01", entry))) == ["KS-TX", "TX-KS"]
}

test "a jump counts against each quarter that its leg touches" {
  log = [on("2026-03-31", seen(:checkpoint, 0, "TX")), on("2026-07-01", seen(:checkpoint, 9, "KS"))]
  expect jumps_in(each(1..=3), log) == ["TX-KS"]
  expect jumps_in(4, log) == []
}

test "an impossible crossing counts against its own quarter alone" {
  log = [on("2026-04-01", crossed(0, "TX", "KS"))]
  expect jumps_in(2, log) == ["TX-KS"]
  expect jumps_in(each(1, 3), log) == []
}

// The setup that most scenes begin with, and the logs that several files share.
import ./scenes { add_map, add_truck, close_quarter, crossing, fill, set_rate, submit, with_server }

// Truck 1 has these entries, numbered from 1. In each quarter that's `priced`, the rates are 0.20
// in Texas and 0.19 in Oklahoma. Kansas has none.
pub fn with_log(
  bodies: [Text],
  priced: [Str] = ["2026-Q1", "2026-Q2", "2026-Q3", "2026-Q4"],
  scene: fn(),
) {
  with_server(() => {
    add_map()
    expect add_truck("T1") == scenes.log
    for quarter in priced {
      expect set_rate(quarter, "TX", "0.20").status() == 204
      expect set_rate(quarter, "OK", "0.19").status() == 204
    }

    submit(bodies)
    scene()
  })
}

// 300 miles in Texas and 300 in Oklahoma, on 100 gallons. 2026-Q2 has 19.50 refundable.
pub fn may_trip() -> List<Text> {
  [
    fill("full_fill", "2026-05-01T08:00:00Z", "1000", "TX", "100"),
    crossing("2026-05-01T13:00:00Z", "1300", "TX", "OK"),
    fill("full_fill", "2026-05-01T18:00:00Z", "1600", "OK", "100"),
  ]
}

// 300 miles in Texas and 600 in Oklahoma, on 150 gallons.
pub fn long_may_trip() -> List<Text> {
  [
    fill("full_fill", "2026-05-04T08:00:00Z", "1000", "TX", "100"),
    crossing("2026-05-04T14:00:00Z", "1300", "TX", "OK"),
    fill("full_fill", "2026-05-05T12:00:00Z", "1900", "OK", "150"),
  ]
}

// The long trip, with 2026-Q2 closed and ready to amend. Kansas has a rate in that quarter alone.
pub fn with_closed_log(scene: fn()) {
  with_log(long_may_trip(), priced: ["2026-Q2", "2026-Q3"], () => {
    expect set_rate("2026-Q2", "KS", "0.26").status() == 204
    expect close_quarter("2026-Q2").json_at("refundable") == "19.50"
    scene()
  })
}

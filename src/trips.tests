// The setup that most scenes begin with, and the logs that several files share.
import ./scenes {
  add_map, add_truck, adding, close_quarter, crossing, fill, reading, set_rate, submit, with_server,
}

// Truck 1 has these entries, numbered from 1. In each quarter that's `priced`, the rates are 0.20
// in Texas and 0.19 in Oklahoma. Kansas has none.
pub fn with_log(
  bodies: [Text],
  priced: [Str] = ["2026-Q1", "2026-Q2", "2026-Q3", "2026-Q4"],
  scene: fn(),
) {
  with_server(() => {
    add_map()
    expect add_truck("T1") == scenes.log
    for quarter in priced {
      expect set_rate(quarter, "TX", "0.20").status() == 204
      expect set_rate(quarter, "OK", "0.19").status() == 204
    }

    submit(bodies)
    scene()
  })
}

// 300 miles in Texas and 300 in Oklahoma, on 100 gallons. 2026-Q2 has 19.50 refundable.
pub fn may_trip() -> List<Text> {
  [
    fill("full_fill", "2026-05-01T08:00:00Z", "1000", "TX", "100"),
    crossing("2026-05-01T13:00:00Z", "1300", "TX", "OK"),
    fill("full_fill", "2026-05-01T18:00:00Z", "1600", "OK", "100"),
  ]
}

// 300 miles in Texas and 600 in Oklahoma, on 150 gallons.
pub fn long_may_trip() -> List<Text> {
  [
    fill("full_fill", "2026-05-04T08:00:00Z", "1000", "TX", "100"),
    crossing("2026-05-04T14:00:00Z", "1300", "TX", "OK"),
    fill("full_fill", "2026-05-05T12:00:00Z", "1900", "OK", "150"),
  ]
}

// The long trip, with 2026-Q2 closed and ready to amend. Kansas has a rate in that quarter alone.
pub fn with_closed_log(scene: fn()) {
  with_log(long_may_trip(), priced: ["2026-Q2", "2026-Q3"], () => {
    expect set_rate("2026-Q2", "KS", "0.26").status() == 204
    expect close_quarter("2026-Q2").json_at("refundable") == "19.50"
    scene()
  })
}

// These go with the long trip.

pub fn late_receipt() -> Text {
  fill("partial_fill", "2026-05-04T10:00:00Z", "1100", "TX", "30")
}

pub fn july_fill() -> Text {
  fill("full_fill", "2026-07-02T08:00:00Z", "2500", "OK", "100")
}

// An amendment's fields. The fuel for these miles is measured by the fill in July.
pub fn kansas_trip() -> Text {
  adding([
    crossing("2026-06-29T08:00:00Z", "2000", "OK", "KS"),
    crossing("2026-06-30T08:00:00Z", "2300", "KS", "OK"),
  ])
}

// 600 miles on 100 gallons, all bought in Texas, and 360 of those miles in Oklahoma.
pub fn round_trip() -> List<Text> {
  [
    fill("full_fill", "2026-09-30T20:00:00Z", "1000", "TX", "150"),
    reading("trip_start", "2026-10-05T08:00:00Z", "1000", "TX"),
    crossing("2026-10-05T10:00:00Z", "1120", "TX", "OK"),
    fill("reefer_fill", "2026-10-05T13:00:00Z", "1300", "OK", "40"),
    crossing("2026-10-05T16:00:00Z", "1480", "OK", "TX"),
    fill("full_fill", "2026-10-05T18:00:00Z", "1600", "TX", "100"),
    reading("trip_end", "2026-10-05T18:30:00Z", "1600", "TX"),
  ]
}

// The round trip, with 2026-Q3 closed and 2026-Q4 ready to close.
pub fn with_round_trip(scene: fn()) {
  with_log(round_trip(), () => {
    expect set_rate("2026-Q4", "KS", "0.20").status() == 204
    expect close_quarter("2026-Q3").status() == 200
    scene()
  })
}

// 900 miles from Texas, with no reading at any border.
pub fn two_fills(second_in: Str) -> List<Text> {
  [
    fill("full_fill", "2026-07-02T08:00:00Z", "1000", "TX", "100"),
    fill("full_fill", "2026-07-03T12:00:00Z", "1900", second_in, "150"),
  ]
}

// Entry 3 is from 9 in the evening on June 30 in Chicago.
pub fn evening_trip() -> List<Text> {
  [
    fill("full_fill", "2026-06-30T12:00:00Z", "1000", "TX", "100"),
    crossing("2026-06-30T17:00:00Z", "1300", "TX", "OK"),
    fill("full_fill", "2026-07-01T02:00:00Z", "1600", "OK", "100"),
  ]
}

pub fn evening_receipt() -> Text {
  fill("partial_fill", "2026-07-01T01:00:00Z", "1550", "OK", "30")
}

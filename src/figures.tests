fn zeros(region: Code) -> Line { with_lines([]).line(region) }

fn with_lines(lines: [Line]) -> Figures {
  Figures { regions: lines, unexplained_miles: 0, unexplained_gallons: 0 }
}

test "returns differ by any one of a region's miles, gallons or amounts" {
  texas = zeros("TX")
  changed = with_lines([
    each(
      Line { ..texas, miles: 0.1 },
      Line { ..texas, burned_gallons: 0.001 },
      Line { ..texas, bought_gallons: 0.001 },
      Line { ..texas, reefer_gallons: 0.001 },
      Line { ..texas, owed: 0.01 },
      Line { ..texas, refundable: 0.01 },
      Line { ..texas, owed: none, refundable: none },
    ),
  ])
  for same in [with_lines([]), with_lines([texas])] {
    expect differ(same, changed) and differ(changed, same) and not differ(changed, changed)
  }
}

test "returns differ by what's unexplained" {
  empty = with_lines([])
  expect differ(empty, Figures { ..empty, unexplained_miles: 0.1 })
  expect differ(empty, Figures { ..empty, unexplained_gallons: 0.001 })
}

test "a line of zeros is the same as no line, whatever its rate" {
  listed = with_lines([Line { ..zeros("TX"), rate: 0.2 }])
  expect not differ(listed, with_lines([])) and not differ(with_lines([]), listed)
}

test "changes cover regions that come, go or turn from a refund to a debt, but not the rest" {
  previous = with_lines([
    Line { ..zeros("NM"), owed: 1 },
    Line { ..zeros("OK"), refundable: 9.5 },
    Line { ..zeros("TX"), owed: 4 },
  ])
  next = with_lines([
    Line { ..zeros("KS"), owed: 13 },
    Line { ..zeros("NM"), owed: 1, miles: 5 },
    Line { ..zeros("OK"), owed: 0.5 },
  ])
  expect json.encode(changes(previous, next)) == `{"KS":13.00,"OK":10.00,"TX":-4.00}`
  expect json.encode(changes(next, next)) == `{}`
}

test "there are no changes to give while a rate is missing" {
  unpriced = with_lines([Line { ..zeros("KS"), owed: none, refundable: none }])
  expect changes(with_lines([]), unpriced) is none
}

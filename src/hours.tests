test "hours may run past midnight" {
  expect parse("2027-01-11", "23:00", "05:30").text() == "2027-01-11 23:00 to 05:30 next day"
  expect parse("2027-01-11", "00:30", "05:30").text() == "2027-01-11 00:30 to 05:30"
  expect parse("9999-12-31", "23:59", "00:00").text() == "9999-12-31 23:59 to 00:00 next day"
}

test "hours overlap across midnight, but not when they only meet" {
  night = parse("2027-12-31", "23:00", "05:30")
  expect night.overlaps(parse("2028-01-01", "05:29", "09:00"))
  expect night.overlaps(parse("2027-12-30", "23:30", "23:01"))
  expect not night.overlaps(parse("2028-01-01", "05:30", "09:00"))
  expect not night.overlaps(parse("2027-12-31", "00:30", "23:00"))
  expect not night.overlaps(parse("2028-01-01", "23:00", "05:30"))
}

test "impossible hours are rejected" {
  (date, start, reason) = each(
    ("2027-02-29", "23:00", "2027-02-29 isn't a date such as 2027-01-11"),
    ("2027-01-11", "24:00", "24:00 isn't a time from 00:00 to 23:59"),
    ("2027-01-11", "23:00:30", "23:00:30 isn't a time from 00:00 to 23:59"),
    ("2027-01-11", "05:30", "it starts and ends at the same time"),
  )
  expect parse(date, start, "05:30") fails Rejection { reason }
}

// The claims on clashes take `start_ms` and `end_ms` as given, so this counts hours without them.
test "two possessions overlap exactly when a clock would show an hour that's in both" {
  days =
    each(["2027-12-30", "2027-12-31", "2028-01-01"], ["2028-02-28", "2028-02-29", "2028-03-01"])
  var samples = List<(Hours, Set<Int>)>()
  for day, date in days {
    for start in [0, 5, 6, 23] {
      for length in [1, 6, 7, 18, 23] {
        first = day * 24 + start
        var held = Set<Int>()
        for hour in first..first + length { _ = held.add(hour) }
        end = (start + length) % 24
        samples.push((parse(date, "{start.zero_pad(2)}:30", "{end.zero_pad(2)}:30"), held))
      }
    }
  }

  for (one, held) in samples {
    for (other, also_held) in samples { expect one.overlaps(other) == held.has_any(also_held) }
  }
}

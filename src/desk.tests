import ./samples { network_text, start_night }

fn desk_after(lines: [Str]) -> Desk {
  var desk = Desk { network: network.parse(network_text) }
  for line in lines { _ = desk.run(line) }
  desk
}

fn Desk.shown(self) -> Text? { @booking.map(open => report.booking_text(open)) }

fn Desk.expect_rejected(edit self, line: Str, reason: Str) {
  before = @shown()
  expect @run(line) fails Rejection { reason }
  expect @shown() == before
}

test "a booking takes its line's name and protection distance from the network" {
  var desk = desk_after([])
  expect desk.run("POSSESSION Night branch quarry ashby+1ch 2027-01-11 01:00 05:30") == :say("""
    Possession Night on Branch, 2027-01-11 01:00 to 05:30
    Entry limit 2m00ch, far limit 0m01ch, protection distance 110y
    """)
}

test "a worksite's ends may be given in either order, and its distances are shown" {
  var desk = desk_after([start_night])
  expect desk.run(`worksite Relay "Barrow Viaduct" Ashby+220y`) == :say("""
    Worksite  Mileage             To entry  To far  To previous  To next
    Relay     10m10ch to 11m00ch      220y   1760y  -            -
    """)
}

test "a worksite is rejected with the reason" {
  var desk = desk_after([start_night, "worksite Relay 10m20ch 10m40ch"])
  (line, reason) = each(
    (
      "worksite X 11m 13m",
      "11m00ch to 13m00ch isn't inside the possession, which is 10m00ch to 12m00ch",
    ),
    (
      "worksite X 11m Cotes-219y",
      "11m00ch to 11m70ch1y is 219y from the limit at 12m00ch, and the protection distance is 220y",
    ),
    ("worksite X 10m39ch 11m", "10m39ch to 11m00ch overlaps Relay, which is 10m20ch to 10m40ch"),
    ("worksite X 11m 11m", "its two ends are at the same mileage"),
    ("worksite X 11m Quarry", "there's no marker called Quarry"),
    ("worksite relay 11m 11m1ch", "there's already a worksite called Relay"),
    ("worksite X 11m", "expected `worksite NAME FROM TO`"),
    ("wrk", "there's no command called wrk (did you mean worksite?)"),
  )
  desk.expect_rejected(line, reason)
}

test "one booking is open at a time" {
  var desk = desk_after([start_night])
  desk.expect_rejected(start_night, "Night is still open; confirm or discard it")
  expect desk.run("discard") == :say("Discarded Night")
  desk.expect_rejected(
    each("show", "discard", "worksite A 11m 12m"),
    "no booking is open; start one with `possession`",
  )
  desk.expect_rejected(
    "possession P Branch Ashby 0m 2027-01-11 23:00 05:30",
    "its two limits are at the same mileage",
  )
}

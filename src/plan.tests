import ./booking { Limits, Train, Worksite }
import ./hours
import ./mileage { Stretch, Yards }
import ./report

fn booked(
  name: Str,
  line: Str,
  entry: Yards,
  far: Yards,
  start: Str = "23:00",
  end: Str = "05:30",
) -> Booking {
  Booking.new(Possession {
    name,
    line: LineName(line),
    limits: Limits { entry, far },
    hours: hours.parse("2027-01-11", start, end),
    protection: 100,
  })
}

fn plan_with_night() -> Plan {
  var night = booked("Night", "Up", 1760, 3520), plan = Plan.new()
  near = night.add_worksite(Worksite { name: "Near", stretch: Stretch { low: 2000, high: 2100 } })
  far = night.add_worksite(Worksite { name: "Far", stretch: Stretch { low: 3000, high: 3100 } })
  night.add_train(Train { name: "Crane", worksites: [near] })
  night.add_train(Train { name: "Tamper", worksites: [far] })
  plan.add(night)
  plan
}

test "track that's taken in those hours can't be booked again, and nor can a name" {
  var plan = plan_with_night()
  expect plan.add(booked("Other", "Up", 5000, 3519)) fails Rejection {
    reason: "Night already has 1m00ch to 2m00ch, 2027-01-11 23:00 to 05:30 next day",
  }

  expect plan.add(booked("night", "Down", 0, 1)) fails Rejection {
    reason: "there's already a confirmed possession called Night",
  }
}

test "another line, the next stretch and other hours are all free" {
  var plan = plan_with_night()
  plan.add(booked("Beside", "Down", 1760, 3520))
  plan.add(booked("Next", "Up", 3520, 5000))
  plan.add(booked("Before", "Up", 1760, 3520, "20:00", "23:00"))
  expect plan.possession_names() == ["Night", "Beside", "Next", "Before"]
}

test "a saved plan reads back" {
  plan = plan_with_night()
  loaded = json.decode_saved<Plan>(json.encode(plan))
  expect report.booking_text(loaded.bookings.values[0], loaded)
    == report.booking_text(plan.bookings.values[0], plan)
}

test "a saved plan that has been edited to break a rule isn't read" {
  var plan = plan_with_night()
  plan.add(booked("Beside", "Down", 1760, 3520))
  (was, now) = each(
    (`"low":2000`, `"low":1859`),                            // Too close to a limit.
    (`"high":2100`, `"high":3001`),                          // Overlapping.
    (`"entry":1760,"far":3520`, `"entry":3520,"far":1760`),  // The trains are in the wrong order.
    (`"Down"`, `"Up"`),                                      // The same track twice.
    (`"Down"`, `"UP"`),
  )
  saved = json.encode(plan)
  expect saved.contains(was)
  expect json.decode_saved<Plan>(saved.replace(was, now)) fails json.Error { .. }
}

test "a saved plan with a reference that leads nowhere, or to other track, isn't read" {
  var plan = plan_with_night(), again = booked("Again", "Up", 1760, 3520, "20:00", "23:00")
  booking_id = plan.find("Night")
  _ = again.add_worksite(Worksite {
    name: "Reused",
    stretch: Stretch { low: 2000, high: 2100 },
    origin: Origin {
      booking: booking_id,
      worksite: plan.bookings.at(booking_id).worksites.id_at(0),
    },
  })

  plan.add(again)
  saved = json.encode(plan)
  expect json.encode(json.decode_saved<Plan>(saved)) == saved

  (was, now) = each(
    (`"Crane","worksites":[[0,0]]`, `"Crane","worksites":[[2,0]]`),
    (`"booking":[0,0]`, `"booking":[2,0]`),
    (`"worksite":[0,0]`, `"worksite":[2,0]`),
    (`"worksite":[0,0]`, `"worksite":[1,0]`),
    (`"Again","line":"Up"`, `"Again","line":"Down"`),
  )
  expect saved.contains(was)
  expect json.decode_saved<Plan>(saved.replace(was, now)) fails json.Error { .. }
}

test "possessions that start together keep their order as others are cancelled and added" {
  var plan = Plan.new(), expected: List<Text> = ["D", "C", "B", "A"]
  for name in expected { plan.add(booked(name, name, 0, 1)) }
  for _ in 0..2 {
    name = expected.remove(each(0..3))
    plan.cancel(plan.version(plan.find(name)))
    plan = json.decode_saved<Plan>(json.encode(plan))
    plan.add(booked(name, name, 0, 1))
    expected.push(name)
    expect plan.by_start().map(listed => listed.possession.name) == expected
  }
}

test "only the version that was shown is cancelled" {
  var plan = plan_with_night()
  shown = plan.version(plan.find("Night"))
  if each(true, false) {
    again = copy plan.bookings.values[0]
    plan.cancel(shown)
    plan.add(again)
  } else {
    // The plan's file has been replaced, and another Night has the same id.
    plan = Plan.new()
    plan.add(booked("Night", "Up", 1760, 3520))
  }

  expect plan.cancel(shown) fails Rejection {
    reason: "Night has been amended or cancelled since it was shown",
  }
}

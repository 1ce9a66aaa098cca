import ./booking { Limits }
import ./hours
import ./mileage { Stretch }
import ./names

fn sample(entry: mileage.Yards, far: mileage.Yards) -> Booking {
  var sample = Booking.new(Possession {
    name: "Night 1",
    line: names.LineName("Up"),
    limits: Limits { entry, far },
    hours: hours.parse("2027-01-11", "23:00", "05:30"),
    protection: 110,
  })

  c = sample.add_worksite(Worksite { name: "C", stretch: Stretch { low: 1100, high: 1320 } })
  a = sample.add_worksite(Worksite { name: "A", stretch: Stretch { low: 110, high: 220 } })
  b = sample.add_worksite(Worksite { name: "B", stretch: Stretch { low: 220, high: 445 } })
  sample.add_train(Train { name: "Rail train", worksites: [a, b] })
  sample.add_train(Train { name: "Tamper", worksites: [c] })
  sample
}

test "a booking shows each distance and the entry order" {
  expect booking_text(sample(0, 1760), Plan.new()) == """
    Possession "Night 1" on Up, 2027-01-11 23:00 to 05:30 next day
    Entry limit 0m00ch, far limit 1m00ch, protection distance 110y
    Worksite  Mileage             To entry  To far  To previous  To next
    A         0m05ch to 0m10ch        110y   1540y  -            0y (B)
    B         0m10ch to 0m20ch5y      220y   1315y  0y (A)       655y (C)
    C         0m50ch to 0m60ch       1100y    440y  655y (B)     -
    Trains enter at 0m00ch in this order:
      1. Tamper at C
      2. "Rail train" at A and B
    """
}

test "from the other end, everything is the other way round" {
  expect booking_text(sample(1760, 0), Plan.new()) == """
    Possession "Night 1" on Up, 2027-01-11 23:00 to 05:30 next day
    Entry limit 1m00ch, far limit 0m00ch, protection distance 110y
    Worksite  Mileage             To entry  To far  To previous  To next
    C         0m50ch to 0m60ch        440y   1100y  -            655y (B)
    B         0m10ch to 0m20ch5y     1315y    220y  655y (C)     0y (A)
    A         0m05ch to 0m10ch       1540y    110y  0y (B)       -
    Trains enter at 1m00ch in this order:
      1. "Rail train" at A and B
      2. Tamper at C
    """
}

test "one worksite's row still has its neighbors" {
  whole = sample(0, 1760)
  expect one_worksite(whole, whole.worksites.values[2]) == """
    Worksite  Mileage             To entry  To far  To previous  To next
    B         0m10ch to 0m20ch5y      220y   1315y  0y (A)       655y (C)
    """
}

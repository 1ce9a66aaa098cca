// Returns an empty booking whose worksites have to be 100 yards from each limit.
fn empty_booking(entry: Yards, far: Yards) -> Booking {
  Booking.new(Possession { name: "P", line: "Up", limits: Limits { entry, far }, protection: 100 })
}

fn site(low: Yards, high: Yards) -> Worksite {
  Worksite { name: "W{low}", stretch: Stretch { low, high } }
}

test "a worksite may be exactly the protection distance from each limit, and no nearer" {
  (entry, far) = each((1000, 2000), (2000, 1000))
  var booking = empty_booking(entry, far)
  expect booking.add_worksite(site(1099, 1500)) fails :too_close(1000, 99)
  expect booking.add_worksite(site(1500, 1901)) fails :too_close(2000, 99)
  expect booking.add_worksite(site(1000, 1500)) fails :too_close(1000, 0)
  _ = booking.add_worksite(site(1100, 1900))
  expect booking.worksites.values == [site(1100, 1900)]
}

test "a worksite that is partly or wholly outside the limits is refused" {
  (entry, far) = each((1000, 2000), (2000, 1000))
  (low, high) = each((0, 500), (999, 1500), (1500, 2001), (2500, 3000), (0, 3000))
  var booking = empty_booking(entry, far)
  expect booking.add_worksite(site(low, high)) fails :outside_limits
}

test "worksites may touch but not overlap" {
  var booking = empty_booking(1000, 2000)
  _ = booking.add_worksite(site(1400, 1500))
  (low, high) = each((1300, 1401), (1499, 1600), (1400, 1500), (1420, 1430), (1200, 1800))
  expect booking.add_worksite(site(low, high)) fails :overlaps(Worksite { name: "W1400", .. })
  _ = booking.add_worksite(site(1300, 1400))
  _ = booking.add_worksite(site(1500, 1600))
  expect booking.worksites.size() == 3
}

// Returns an empty booking whose worksites have to be 100 yards from each limit.
fn empty_booking(entry: Yards, far: Yards) -> Booking {
  Booking.new(Possession {
    name: "P",
    line: LineName("Up"),
    limits: Limits { entry, far },
    hours: hours.parse("2027-01-11", "23:00", "05:30"),
    protection: 100,
  })
}

fn site(low: Yards, high: Yards) -> Worksite {
  Worksite { name: "W{low}", stretch: Stretch { low, high } }
}

test "a worksite may be exactly the protection distance from each limit, and no nearer" {
  (entry, far) = each((1000, 2000), (2000, 1000))
  var booking = empty_booking(entry, far)
  expect booking.add_worksite(site(1099, 1500)) fails :too_close(1000, 99)
  expect booking.add_worksite(site(1500, 1901)) fails :too_close(2000, 99)
  expect booking.add_worksite(site(1000, 1500)) fails :too_close(1000, 0)
  _ = booking.add_worksite(site(1100, 1900))
  expect booking.worksites.values == [site(1100, 1900)]
}

test "a worksite that is partly or wholly outside the limits is refused" {
  (entry, far) = each((1000, 2000), (2000, 1000))
  (low, high) = each((0, 500), (999, 1500), (1500, 2001), (2500, 3000), (0, 3000))
  var booking = empty_booking(entry, far)
  expect booking.add_worksite(site(low, high)) fails :outside_limits
}

test "worksites may touch but not overlap" {
  var booking = empty_booking(1000, 2000)
  _ = booking.add_worksite(site(1400, 1500))
  (low, high) = each((1300, 1401), (1499, 1600), (1400, 1500), (1420, 1430), (1200, 1800))
  expect booking.add_worksite(site(low, high)) fails :overlaps(Worksite { name: "W1400", .. })
  _ = booking.add_worksite(site(1300, 1400))
  _ = booking.add_worksite(site(1500, 1600))
  expect booking.worksites.size() == 3
}

// Returns a booking with four worksites, in rising mileage.
fn four_worksites(entry: Yards, far: Yards) -> Booking {
  var booking = empty_booking(entry, far)
  for low in [1200, 1300, 1500, 1700] { _ = booking.add_worksite(site(low, low + 100)) }
  booking
}

fn Booking.add_train_at(edit self, name: Str, positions: [Size]) {
  @add_train(Train { name, worksites: positions.map(at => @worksites.id_at(at)) })
}

fn Booking.order(self) -> Text { @trains.map(train => train.name).join(" ") }

test "the train that goes furthest enters first, from either end" {
  (entry, far, expected) = each((1000, 2000, "d c a"), (2000, 1000, "a c d"))
  var booking = four_worksites(entry, far)
  booking.add_train_at("c", [2])
  booking.add_train_at("a", [0])
  booking.add_train_at("d", [3])
  expect booking.order() == expected
}

test "trains that share a worksite enter as they were added, unless one goes further" {
  var booking = four_worksites(1000, 2000)
  booking.add_train_at("first", [1])
  booking.add_train_at("nearer", [0, 1])
  booking.add_train_at("second", [1])
  booking.add_train_at("further", [2, 1])
  expect booking.order() == "further first second nearer"
}

test "two trains that would each be in the other's way have no order" {
  (entry, far) = each((1000, 2000), (2000, 1000))
  var booking = four_worksites(entry, far)
  booking.add_train_at("long", [0, 2])
  expect booking.add_train_at("between", [1]) fails NoEntryOrder { .. }
  expect booking.add_train_at("same", [0, 2]) fails NoEntryOrder { .. }
  expect booking.add_train_at("interleaved", [1, 3]) fails NoEntryOrder { .. }
  expect booking.order() == "long"
}

test "a worksite can be removed only once no train works there" {
  var booking = four_worksites(1000, 2000)
  booking.add_train_at("tamper", [1])
  id = booking.worksites.id_at(1)
  expect booking.remove_worksite(id) fails StillNeeded { by: Train { name: "tamper", .. } }
  expect booking.remove_train(0).name == "tamper"
  booking.remove_worksite(id)
  expect booking.worksites.size() == 3
}

test "a train keeps its worksite when another worksite is removed" {
  var booking = four_worksites(1000, 2000)
  booking.add_train_at("tamper", [3])
  booking.remove_worksite(booking.worksites.id_at(0))
  _ = booking.add_worksite(site(1100, 1150))
  expect booking.worksites.at(booking.trains[0].worksites[0]).name == "W1700"
}

fn Booking.move_to(edit self, position: Size, low: Yards, high: Yards) {
  @move_worksite(@worksites.id_at(position), Stretch { low, high })
}

test "a worksite may move onto its own track, but not onto another's or too near a limit" {
  var booking = four_worksites(1000, 2000)
  expect booking.move_to(2, 1399, 1550) fails WorksiteRefusal.overlaps(Worksite {
    name: "W1300",
    ..,
  })

  expect booking.move_to(2, 1800, 1901) fails WorksiteRefusal.too_close(2000, 99)
  (low, high) = each((1500, 1600), (1400, 1700), (1550, 1551), (1800, 1900))
  booking.move_to(2, low, high)
  expect booking.worksites.values[2] == Worksite { name: "W1500", stretch: Stretch { low, high } }
}

test "a worksite that passes another reorders the trains, except those that share a worksite" {
  (entry, far, expected) =
    each((1000, 2000, "first second other"), (2000, 1000, "other first second"))
  var booking = four_worksites(entry, far)
  booking.add_train_at("first", [0])
  booking.add_train_at("other", [2])
  booking.add_train_at("second", [0])
  booking.move_to(0, 1600, 1700)
  expect booking.order() == expected
}

test "a move that leaves the trains no entry order is refused" {
  (entry, far) = each((1000, 2000), (2000, 1000))
  var booking = four_worksites(entry, far)
  booking.add_train_at("long", [1, 2])
  booking.add_train_at("short", [0])
  before = json.encode(booking)

  // One train's worksite goes between the other's, or the other's go on both sides of it.
  (position, low) = each((0, 1400), (1, 1100))
  expect booking.move_to(position, low, low + 100) fails NoEntryOrder { .. }
  expect json.encode(booking) == before
}

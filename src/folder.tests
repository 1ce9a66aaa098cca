import system { FakeDisk }
import ./desk { Desk }
import ./samples { network_text, start_night }
import ./words { Rejection }

with Fs, Disk, FileInfo, FileControl = FakeDisk.new()

// Writes Night to the plan under these names, from a desk that hasn't read the plan.
fn Folder.add_night(self, name: Str, line: Str) {
  var desk = Desk { network: network.parse(network_text.replace("Down Main", line)) }
  _ = desk.run(start_night.replace("Night", name).replace("Down Main", line))
  @write_to_plan(desk.ready_booking(), desk.network)
}

test "an amendment or a cancellation is rejected if another gets there just after the last check" {
  week = Folder.open("week", "main")
  week.add_night("Night", "Down Main")
  var desk = Desk {
    network: network.parse(network_text),
    plan: decode_plan(io.read("week/plan.json")),
  }

  _ = desk.run("amend Night")
  amendment = desk.ready_booking()
  shown = amendment.amends else panic("it's an amendment")

  other = Folder.open("week", "other")
  if each(true, false) {
    other.write_to_plan(amendment, desk.network)
  } else {
    other.cancel_in_plan(shown)
  }

  saved = io.read("week/plan.json")
  reason = "Night has been amended or cancelled since it was shown"

  // A network that lacks the plan's line would be another reason to reject the amendment.
  renamed = network.parse(network_text.replace("Down Main", "Down Fast"))
  expect week.write_to_plan(amendment, renamed) fails Rejection { reason }
  expect week.cancel_in_plan(shown) fails Rejection { reason }
  expect io.read("week/plan.json") == saved
}

test "a booking is rejected if another desk gets to the plan just after the last check" {
  (line, reason) = each(
    ("Down Main", "Rival already has 10m00ch to 12m00ch, 2027-01-11 23:00 to 05:30 next day"),
    ("DOWN MAIN", "Rival already has 10m00ch to 12m00ch, 2027-01-11 23:00 to 05:30 next day"),
    (
      "Down Fast",
      `the plan now uses "Down Fast", which wasn't in the network when it was last read; confirm again`,
    ),
  )
  Folder.open("week", "other").add_night("Rival", line)
  saved = io.read("week/plan.json")
  expect Folder.open("week", "main").add_night("Night", "Down Main") fails Rejection { reason }
  expect io.read("week/plan.json") == saved
}

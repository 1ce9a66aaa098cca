import system { FakeDisk }
import ./desk { Desk }
import ./samples { network_text, start_night }
import ./words { Rejection }

with Fs, Disk, FileInfo, FileControl = FakeDisk.new()

// Writes Night to the plan under these names, from a desk that hasn't read the plan.
fn Folder.add_night(self, name: Str, line: Str) {
  var desk = Desk { network: network.parse(network_text.replace("Down Main", line)) }
  _ = desk.run(start_night.replace("Night", name).replace("Down Main", line))
  @write_to_plan(desk.ready_booking(), desk.network)
}

test "a booking is rejected if another desk gets to the plan just after the last check" {
  (line, reason) = each(
    ("Down Main", "Rival already has 10m00ch to 12m00ch, 2027-01-11 23:00 to 05:30 next day"),
    (
      "Down Fast",
      `the plan now uses "Down Fast", which wasn't in the network when it was last read; confirm again`,
    ),
  )
  Folder.open("week", "other").add_night("Rival", line)
  saved = io.read("week/plan.json")
  expect Folder.open("week", "main").add_night("Night", "Down Main") fails Rejection { reason }
  expect io.read("week/plan.json") == saved
}

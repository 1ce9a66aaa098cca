import ./desk_helpers { book, links_in, links_of, run_with_yes, said }
import ./samples { network_text, start_night }

fn desk_after(lines: [Str]) -> Desk {
  var desk = Desk { network: network.parse(network_text) }
  for line in lines { _ = desk.run(line) }
  desk
}

fn Desk.shown(self) -> Text? { @booking.map(open => report.booking_text(open, @plan)) }

fn Desk.expect_rejected(edit self, line: Str, reason: Str) {
  before = @shown()
  expect @run(line) fails Rejection { reason }
  expect @shown() == before
}

test "a booking takes its line's name and protection distance from the network" {
  var desk = desk_after([])
  expect desk.run("POSSESSION Night branch quarry ashby+1ch 2027-01-11 01:00 05:30") == :say("""
    Possession Night on Branch, 2027-01-11 01:00 to 05:30
    Entry limit 2m00ch, far limit 0m01ch, protection distance 110y
    """)
}

test "a worksite's ends may be given in either order, and its distances are shown" {
  var desk = desk_after([start_night])
  expect desk.run(`worksite Relay "Barrow Viaduct" Ashby+220y`) == :say("""
    Worksite  Mileage             To entry  To far  To previous  To next
    Relay     10m10ch to 11m00ch      220y   1760y  -            -
    """)
}

test "a worksite is rejected with the reason" {
  var desk = desk_after([start_night, "worksite Relay 10m20ch 10m40ch"])
  (line, reason) = each(
    (
      "worksite X 11m 13m",
      "11m00ch to 13m00ch isn't inside the possession, which is 10m00ch to 12m00ch",
    ),
    (
      "worksite X 11m Cotes-219y",
      "11m00ch to 11m70ch1y is 219y from the limit at 12m00ch, and the protection distance is 220y",
    ),
    ("worksite X 10m39ch 11m", "10m39ch to 11m00ch overlaps Relay, which is 10m20ch to 10m40ch"),
    ("worksite X 11m 11m", "its two ends are at the same mileage"),
    ("worksite X 11m Quarry", "there's no marker called Quarry"),
    ("worksite relay 11m 11m1ch", "there's already a worksite called Relay"),
    ("worksite X 11m", "expected `worksite NAME FROM TO [TRAIN...]`"),
    ("wrk", "there's no command called wrk (did you mean worksite?)"),
  )
  desk.expect_rejected(line, reason)
}

test "one booking is open at a time" {
  var desk = desk_after([start_night])
  desk.expect_rejected(start_night, "Night is still open; confirm or discard it")
  expect desk.run("discard") == :say("Discarded Night")
  desk.expect_rejected(
    each("show", "discard", "worksite A 11m 12m", "limits 10m 12m", "hours 2027-01-11 01:00 02:00"),
    "no booking is open; start one with `possession`",
  )
  desk.expect_rejected(
    "possession P Branch Ashby 0m 2027-01-11 23:00 05:30",
    "its two limits are at the same mileage",
  )
}

fn desk_with_trains() -> Desk {
  desk_after([
    start_night,
    "worksite Near 10m20ch 10m40ch",
    "worksite Middle 11m 11m10ch",
    "train Crane Near",
    "train Tamper Middle",
  ])
}

test "adding a train shows the entry order" {
  var desk = desk_with_trains()
  expect desk.run("train Rails near middle NEAR") == :say("""
    Trains enter at 10m00ch in this order:
      1. Tamper at Middle
      2. Rails at Near and Middle
      3. Crane at Near
    """)
}

const why_no_order =
  "the second one in would have to pass through a worksite that the first occupies"

test "a train is rejected with the reason" {
  var desk = desk_with_trains()
  _ = desk.run("worksite Far 11m40ch 11m60ch")
  (line, reason) = each(
    (
      "train X Near Far",
      "there's no entry order for X at Near and Far with Tamper at Middle: {why_no_order}",
    ),
    ("train X Near Mid", "there's no worksite called Mid (did you mean Middle?)"),
    ("train crane Far", "there's already a train called Crane"),
    ("train X", "expected `train NAME WORKSITE...`"),
  )
  desk.expect_rejected(line, reason)
}

test "a new worksite can be given to a train that's already booked" {
  var desk = desk_with_trains()
  expect said(edit desk, "worksite Far 11m40ch 11m60ch tamper Tamper")
    .ends_with("  1. Tamper at Middle and Far\n  2. Crane at Near")
}

test "two trains can be sent to a worksite between theirs, in whichever order they're named" {
  var desk = desk_with_trains()
  _ = desk.run("train Rails Near")
  _ = desk.run("worksite Gap 10m50ch 10m60ch {each("Crane Tamper", "Tamper Crane")}")
  expect report.entry_order(desk.open_booking()) == """
    Trains enter at 10m00ch in this order:
      1. Tamper at Middle and Gap
      2. Crane at Near and Gap
      3. Rails at Near
    """
}

test "a worksite that leaves its trains no entry order is rejected whole" {
  var desk = desk_with_trains()
  desk.expect_rejected(
    "worksite Far 11m40ch 11m60ch Tamper Crane",
    "there's no entry order for Crane at Near and Far with Tamper at Middle and Far: {why_no_order}",
  )
  desk.expect_rejected("worksite Far 11m40ch 11m60ch Tamper Zed", "there's no train called Zed")
}

test "trains and unused worksites can be removed" {
  var desk = desk_with_trains()
  desk.expect_rejected("remove worksite Near", "Crane works there; remove that train first")
  desk.expect_rejected("remove marker Near", "expected `remove worksite|train NAME`")
  expect desk.run("remove train Crane") == :say("Removed train Crane")
  expect desk.run("remove worksite Near") == :say("Removed worksite Near")
  expect desk.open_booking().worksite_names() == ["Middle"]
  expect desk.open_booking().train_names() == ["Tamper"]
}

// Returns a desk whose plan has Night, with the worksites Near and Middle, and starts this booking.
fn next_night(line_and_limits: Str) -> Desk {
  var desk = desk_with_trains()
  book(edit desk)
  _ = desk.run("possession Next {line_and_limits} 2027-01-12 23:00 05:30")
  desk
}

test "a later possession reuses a worksite from the plan, under its own name or a new one" {
  var desk = next_night(`"Down Main" Dishley Ashby`)
  _ = desk.run("reuse night near")
  _ = desk.run("reuse Night Middle Welding")
  desk.plan.add(desk.ready_booking())
  expect desk.run("plan Next") == :say("""
    Possession Next on "Down Main", 2027-01-12 23:00 to 05:30 next day
    Entry limit 14m00ch, far limit 10m00ch, protection distance 220y
    Worksite  Mileage             To entry  To far  To previous     To next
    Welding   11m00ch to 11m10ch     5060y   1760y  -               880y (Near)
    Near      10m20ch to 10m40ch     6160y    440y  880y (Welding)  -
    Welding reuses Middle from Night
    Near reuses Near from Night
    No trains
    """)
}

test "a reused worksite has to meet the new possession's rules" {
  (line_and_limits, reason) = each(
    ("Branch Ashby Quarry", `Near is on another line, "Down Main"`),
    (
      `"Down Main" 11m 12m`,
      "10m20ch to 10m40ch isn't inside the possession, which is 11m00ch to 12m00ch",
    ),
    (
      `"Down Main" 10m15ch 12m`,
      "10m20ch to 10m40ch is 110y from the limit at 10m15ch, and the protection distance is 220y",
    ),
  )
  var desk = next_night(line_and_limits)
  desk.expect_rejected("reuse Night Near", reason)
  desk.expect_rejected("reuse Next Near", "there's no confirmed possession called Next")
}

test "a booking can't be confirmed into a plan that lacks what it reuses" {
  var desk = next_night(`"Down Main" Dishley Ashby`)
  _ = desk.run("reuse Night Near")
  desk.plan = Plan.new()
  expect desk.ready_booking() fails Rejection {
    reason: "Near is reused from a worksite that isn't in the plan",
  }

  expect desk.run("show") is :say(_)
}

// Returns a desk that has taken up this one's booking, after a change to the protection distance.
fn Desk.reopened(self, protection: Str) -> Desk {
  var desk = Desk { network: network.parse(network_text.replace("220y", protection)), plan: @plan }
  _ = desk.resume(@open_booking(), "main")
  desk
}

test "a new worksite keeps the line's new distance, even while an old one is too near" {
  var before = next_night(`"Down Main" Ashby Cotes`)
  _ = before.run("worksite Old 11m60ch 11m70ch")
  var desk = before.reopened("441y")
  desk.expect_rejected(
    each("worksite X 10m20ch 10m40ch", "reuse Night Near"),
    "10m20ch to 10m40ch is 440y from the limit at 10m00ch, and the protection distance is 441y",
  )
  expect desk.run("worksite X 10m20ch1y 10m40ch") is :say(_)
}

test "a kept booking takes on the new distance once its last worksite that's too near has gone" {
  var desk =
    desk_after([start_night, "worksite A 10m10ch 11m", "worksite B 11m 11m70ch"]).reopened("441y")
  _ = desk.run("remove worksite A")
  expect desk.open_booking().possession.protection == 220
  _ = desk.run("remove worksite B")
  expect desk.open_booking().possession.protection == 441
}

test "new limits from the other end reorder the trains, except those that share a worksite" {
  var desk = desk_with_trains()
  _ = desk.run("train Hopper Middle")
  expect desk.run("limits Dishley Ashby") == :say("""
    Possession Night on "Down Main", 2027-01-11 23:00 to 05:30 next day
    Entry limit 14m00ch, far limit 10m00ch, protection distance 220y
    Worksite  Mileage             To entry  To far  To previous    To next
    Middle    11m00ch to 11m10ch     5060y   1760y  -              880y (Near)
    Near      10m20ch to 10m40ch     6160y    440y  880y (Middle)  -
    Trains enter at 14m00ch in this order:
      1. Crane at Near
      2. Tamper at Middle
      3. Hopper at Middle
    """)
}

test "new limits or hours are rejected with the reason" {
  var desk = next_night(`"Down Main" Dishley Cotes`)
  _ = desk.run(`worksite "High up" 13m 13m60ch`)
  _ = desk.run("worksite Low 12m20ch 12m30ch")
  _ = desk.run("hours 2027-01-11 22:00 04:00")
  (line, reason) = each(
    ("limits Dishley Quarry", "there's no marker called Quarry"),
    ("limits 15m Cotes", `15m is beyond the end of "Down Main"`),
    ("limits 12m Cotes", "its two limits are at the same mileage"),
    (
      "limits Dishley Cotes-1y",
      "Night already has 10m00ch to 12m00ch, 2027-01-11 23:00 to 05:30 next day",
    ),
    (
      "limits 13m65ch 12m25ch",
      "Low: 12m20ch to 12m30ch isn't inside the possession, which is 12m25ch to 13m65ch",
    ),
    (
      "limits 13m65ch Cotes",
      `"High up": 13m00ch to 13m60ch is 110y from the limit at 13m65ch, and the protection distance is 220y`,
    ),
    ("limits Cotes", "expected `limits ENTRY FAR`"),
    ("hours 2027-02-30 23:00 05:30", "2027-02-30 isn't a date such as 2027-01-11"),
    ("hours 2027-01-11 23:00 23:00", "it starts and ends at the same time"),
    ("hours 23:00 05:30", "expected `hours DATE START END`"),
  )
  desk.expect_rejected(line, reason)
}

test "new hours can't take track that's booked, but may touch it" {
  var desk = next_night(`"Down Main" Ashby Cotes`)
  desk.expect_rejected(
    "hours 2027-01-12 05:29 08:00",
    "Night already has 10m00ch to 12m00ch, 2027-01-11 23:00 to 05:30 next day",
  )
  expect desk.run("hours 2027-01-12 05:30 08:00") == :say("""
    Possession Next on "Down Main", 2027-01-12 05:30 to 08:00
    Entry limit 10m00ch, far limit 12m00ch, protection distance 220y
    No worksites
    No trains
    """)
}

test "new limits go by the line's current distance, which the booking takes on" {
  var desk = desk_with_trains().reopened("441y")
  desk.expect_rejected(
    "limits Ashby Dishley",
    "Near: 10m20ch to 10m40ch is 440y from the limit at 10m00ch, and the protection distance is 441y",
  )

  desk = desk_after([start_night.replace("Ashby Cotes", "11m 12m"), "worksite A 11m10ch 11m20ch"])
    .reopened("441y")
  _ = desk.run("limits Ashby Cotes")
  expect desk.open_booking().possession.protection == 441
}

// Night's worksites are reused by Next and by "Day before", and one of Next's by Last.
fn desk_with_links() -> Desk {
  var desk = next_night(`"Down Main" Dishley Ashby`)
  book(edit desk, ["reuse Night Near", "reuse Night Middle Welding", "train Crane Near"])
  book(edit desk, [
    `possession "Day before" "Down Main" Ashby Cotes 2027-01-10 09:00 17:00`,
    "reuse Night Middle",
    `reuse Night Near "Near end"`,
  ])
  book(edit desk, [
    `possession Last "Down Main" Ashby Cotes 2027-01-13 23:00 05:30`,
    "reuse Next Near",
  ])
  desk
}

test "a cancellation names the links that it ends, by start and then from the entry" {
  var desk = desk_with_links()
  night = said(edit desk, "plan Night")
  next = said(edit desk, "plan Next")
  expect run_with_yes(edit desk, "cancel night") == """
    {night}
    "Day before" will keep "Near end" as its own
    "Day before" will keep Middle as its own
    Next will keep Welding as its own
    Next will keep Near as its own
    """
  expect said(edit desk, "plan Next")
    == next.lines().filter(line => links_in(line).is_empty()).join("\n")
  expect links_of(edit desk, "Last") == ["Near reuses Near from Next"]
}

test "a link doesn't come back when a cancelled possession is booked again" {
  var desk = next_night(`"Down Main" Dishley Ashby`)
  _ = desk.run("reuse Night Near")
  _ = run_with_yes(edit desk, "cancel Night")
  desk.plan.add(desk_with_trains().ready_booking())
  expect desk.shown() is some(text) and not text.contains("reuses")
  book(edit desk)
  expect links_of(edit desk, "Next").is_empty()
}

test "a kept booking is known to be in the plan, though it has lost a link there" {
  var desk = next_night(`"Down Main" Dishley Ashby`)
  _ = desk.run("reuse Night Near")
  kept = copy desk.open_booking()
  book(edit desk)
  _ = run_with_yes(edit desk, "cancel Night")
  expect desk.resume(kept, "main") == "Next is in the plan" and desk.booking is none
}

test "a possession that no longer fits is shown with its warning, and can be cancelled" {
  var desk = desk_with_links()
  desk.network = network.parse(network_text.replace("220y", "441y"))
  expect run_with_yes(edit desk, "cancel Next")
    .ends_with("nearer than that to a limit\nLast will keep Near as its own")
}

test "an amendment is a copy, whose old version holds its track until it's confirmed" {
  var desk = desk_with_trains()
  book(edit desk)
  night = said(edit desk, "plan Night")
  desk.expect_rejected(
    "amend Nig",
    "there's no confirmed possession called Nig (did you mean Night?)",
  )
  expect desk.run("amend NIGHT") == :say("Amending Night\n{night}")
  desk.expect_rejected("amend Nobody", "Night is still open; confirm or discard it")
  desk.expect_rejected("reuse night Near Again", "Night can't reuse its own worksites")
  _ = desk.run("limits Ashby Dishley")
  _ = desk.run("hours 2027-01-12 04:00 08:00")
  expect desk.run("plan Night") == :say(night)

  rival = `possession Rival "Down Main" Ashby Cotes 2027-01-11 22:00 02:00`
  Desk { ..desk, booking: none }.expect_rejected(
    rival,
    "Night already has 10m00ch to 12m00ch, 2027-01-11 23:00 to 05:30 next day",
  )
  book(edit desk)
  expect desk.run(rival) is :say(_)
}

test "an amendment ends just the links to the worksites that it removes, even if they're typed again" {
  var desk = desk_with_links()
  for line in [
    "amend Night",
    "remove train Crane",
    "remove worksite Near",
    "worksite Near 10m20ch 10m40ch",
  ] {
    _ = desk.run(line)
  }

  expect report.preview(desk.ready_booking(), desk.plan).ends_with("""
    1. Tamper at Middle
    "Day before" will keep "Near end" as its own
    Next will keep Near as its own
    """)
  book(edit desk)
  expect links_of(edit desk, "Next") == ["Welding reuses Middle from Night"]
  expect links_of(edit desk, "Last") == ["Near reuses Near from Next"]
}

test "an amendment can be confirmed after its possession has lost a link" {
  var desk = desk_with_links(), other = copy desk
  _ = desk.run("amend Next")
  if each(true, false) {
    _ = run_with_yes(edit other, "cancel Night")
  } else {
    book(edit other, ["amend Night", "remove train Crane", "remove worksite Near"])
  }

  desk.plan = other.plan
  book(edit desk)
  expect links_of(edit desk, "Next") == links_of(edit other, "Next")
    and links_of(edit desk, "Next").size < 2
}

test "an amendment takes on the line's new distance as it's opened" {
  var desk = desk_with_links()
  desk.network = network.parse(network_text.replace("220y", "440y"))
  expect said(edit desk, "amend Night").contains("protection distance 440y")
}

test "a worksite that's moved past another keeps its name and its trains, which are reordered" {
  var desk = desk_with_trains()
  _ = desk.run("train Hopper Near")
  expect desk.run("move NEAR Cotes-220y 11m10ch") == :say("""
    Possession Night on "Down Main", 2027-01-11 23:00 to 05:30 next day
    Entry limit 10m00ch, far limit 12m00ch, protection distance 220y
    Worksite  Mileage             To entry  To far  To previous  To next
    Middle    11m00ch to 11m10ch     1760y   1540y  -            0y (Near)
    Near      11m10ch to 11m70ch     1980y    220y  0y (Middle)  -
    Trains enter at 10m00ch in this order:
      1. Crane at Near
      2. Hopper at Near
      3. Tamper at Middle
    """)
}

test "a move is rejected in the words that a new worksite would be" {
  var desk = desk_with_trains().reopened(each("220y", "110y", "441y"))
  places = each("11m Quarry", "9m 10m85ch", "11m 11m", "11m 13m", "11m Cotes-109y", "10m70ch 11m1y")
  reason = {
    _ = desk.run("worksite X {places}")
    ""
  } catch rejection {
    rejection.reason
  }

  desk.expect_rejected("move Near {places}", reason)
  desk.expect_rejected("move Nowhere {places}", "there's no worksite called Nowhere")
}

test "a move that leaves the trains no entry order is rejected whole" {
  var desk = desk_with_trains()
  _ = desk.run("worksite Far 11m40ch 11m60ch Tamper")
  desk.expect_rejected(
    "move Near 11m20ch 11m30ch",
    "there's no entry order for Crane at Near with Tamper at Middle and Far: {why_no_order}",
  )
}

test "a worksite that's too near a limit can't be moved to where it already is" {
  var desk = desk_with_trains().reopened("441y")
  desk.expect_rejected(
    "move Near 10m20ch 10m40ch",
    "10m20ch to 10m40ch is 440y from the limit at 10m00ch, and the protection distance is 441y",
  )
}

test "`help` lists `move`" { expect commands.help().contains("\nmove WORKSITE FROM TO  ") }

test "a reused worksite can't be moved off its original's track" {
  var desk = next_night(`"Down Main" Dishley Ashby`)
  _ = desk.run("reuse Night Middle Welding")
  if each(true, false) {
    book(edit desk)
    _ = desk.run("amend Next")
  }

  desk.expect_rejected(
    "move Welding {each("11m 11m9ch", "11m 11m11ch", "13m 13m10ch")}",
    "Welding reuses Middle from Night, so it has to be at 11m00ch to 11m10ch",
  )
  book(edit desk, ["move Welding 11m10ch 11m"])
  expect links_of(edit desk, "Next") == ["Welding reuses Middle from Night"]
}

test "a worksite can't be moved while the plan reuses it, though its neighbor can" {
  var desk = next_night(`"Down Main" Dishley Ashby`)
  book(edit desk, ["reuse Night Middle Welding"])
  _ = desk.run("amend Night")
  desk.expect_rejected(
    "move Middle 11m 11m11ch",
    "Middle is reused by Next, so it has to be at 11m00ch to 11m10ch",
  )
  book(edit desk, ["move Middle 11m 11m10ch", "move Near 11m20ch 11m30ch"])
  expect links_of(edit desk, "Next") == ["Welding reuses Middle from Night"]
}

test "a worksite can be moved once the other end of its link has gone" {
  var desk = next_night(`"Down Main" Dishley Ashby`)
  _ = desk.run("reuse Night Near")
  if each(true, false) {
    _ = run_with_yes(edit desk, "cancel Night")
  } else {
    book(edit desk)
    _ = desk.run("amend Night")
    _ = run_with_yes(edit desk, "cancel Next")
  }

  book(edit desk, ["move Near 11m20ch 11m30ch"])
  name = copy desk.plan.bookings.values[0].possession.name
  expect said(edit desk, "plan {name}").contains("\nNear      11m20ch to 11m30ch")
  expect links_of(edit desk, name).is_empty()
}

test "a link to another desk's new worksite doesn't hold one in an overtaken amendment" {
  var desk = desk_with_trains()
  book(edit desk)
  var other = copy desk
  for line in ["amend Night", "worksite Mine 11m20ch 11m30ch"] { _ = desk.run(line) }
  book(edit other, ["amend Night", "worksite Theirs 11m40ch 11m50ch"])
  book(edit other, [
    `possession Next "Down Main" 10m 12m 2027-01-12 23:00 05:30`,
    "reuse Night Theirs",
  ])
  desk.plan = other.plan
  expect desk.run("move Mine 11m20ch 11m31ch") is :say(_)
}

test "a kept amendment is cleared only while the plan has it as this desk wrote it" {
  var desk = desk_with_links()
  for line in ["amend Next", "hours 2027-01-12 22:00 05:30"] { _ = desk.run(line) }
  kept = copy desk.open_booking()
  book(edit desk)

  (later, desk_name, is_cleared) = each(
    ("show", "main", true),
    ("show", "other", false),
    ("hours 2027-01-12 21:00 05:30", "main", false),
  )
  book(edit desk, ["amend Next", later])
  if each(true, false) { _ = run_with_yes(edit desk, "cancel Night") }
  expect desk.resume(kept, desk_name)
    == if is_cleared { "Next is amended" } else { "Next is still open from last time" }
  expect (desk.booking is none) == is_cleared
}

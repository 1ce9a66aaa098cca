// What happens when the network file changes, between sessions or while a desk is open.
import server/scenarios {
  CommandResult, HostProcess, becomes_true, main_host, read_file, run_command, start_command,
  write_file,
}
import ../main { with_week }
import ../samples {
  Slot, book_monday, book_night, confirm_sunday, confirm_tuesday, main_lines, monday_with_relay,
  network_text, railway_line, start_friday, start_monday, start_night, start_tuesday,
  sunday_and_monday, sunday_with_fence,
}
import ./driving { approach_question, expect_session, send, type_lines, write_network }

const monday_question = "Write Monday to the plan?"

// Opens a desk, and leaves Monday open there.
fn desk_with_monday() -> HostProcess {
  write_network(main_lines())
  desk = start_command("week")
  send(desk, book_monday, monday_with_relay)
  desk
}

test "a kept booking takes on its line's new protection distance" with scenarios {
  with_week(() => {
    _ = type_lines(book_night)
    write_network(network_text.replace("220y", "440y"))
    expect type_lines(["worksite X 11m Cotes-439y"]).stdout
      .ends_with("protection distance is 440y\n")

    write_network(network_text.replace("220y", "441y"))
    why = "the protection distance is now 441y, and Relay is nearer than that to a limit"
    expect type_lines(["confirm"]).stdout
      == "Night is still open from last time, but can't be confirmed as it is: {why}\nRejected: {why}\n"

    _ = type_lines(["remove train Crane", "remove worksite Relay", "confirm", "y"])
    expect type_lines(["plan Night"]).stdout.contains("protection distance 441y")
  })
}

test "a booking that was mended for a new distance is known to be in the plan after a crash"
    with scenarios {
  with_week(() => {
    _ = type_lines([start_night, "worksite Relay 10m20ch 10m40ch"])
    write_network(network_text.replace("220y", "441y"))
    _ = type_lines(["remove worksite Relay"])
    kept = read_file("week/desks/main/booking.json") else panic("the booking is open")
    _ = type_lines(["confirm", "y"])

    // This is what's left if the desk stops between writing the plan and clearing the booking.
    write_file("week/desks/main/booking.json", kept)
    expect type_lines([]).stdout == "Night is in the plan\n"
  })
}

test "a kept booking can't be confirmed once its line has gone" with scenarios {
  with_week(() => {
    _ = type_lines(book_night)
    write_network(network_text.replace("Down Main", "Down Fast"))
    expect type_lines(["confirm"]).stdout
      .ends_with("Rejected: the network no longer has \"Down Main\"\n")
  })
}

test "a kept booking can't be confirmed while a limit is beyond the end of its line"
    with scenarios {
  with_week(() => {
    _ = type_lines([
      "possession Stone Branch {each("Ashby Quarry", "Quarry Ashby")} 2027-01-11 23:00 05:30",
    ])
    (marker, moved, limit) = each(
      ("marker Quarry 2m", `marker "Mill Lane" 1m15ch`, "2m00ch"),
      ("marker Quarry 2m", "marker Quarry 1m79ch21y", "2m00ch"),
      ("marker Ashby 0m", "marker Ashby 1y", "0m00ch"),
    )
    write_network(network_text.replace(marker, moved))
    why = "its limit at {limit} is now beyond the end of Branch"
    expect type_lines(["confirm"]).stdout
      == "Stone is still open from last time, but can't be confirmed as it is: {why}\nRejected: {why}\n"
    expect read_file("week/plan.json") is none

    // It's the mileage that has to be on the line, whatever the marker there is called.
    write_network(network_text.replace("Quarry", "Pit"))
    expect type_lines(["confirm", "y"]).stdout.ends_with("Stone is in the plan\n")
  })
}

test "a marker that's corrected while a desk is open is booked at its new mileage" with scenarios {
  with_week(() => {
    write_network(railway_line(markers: ["Ashby 10m", `"Barrow Viaduct" 11m20ch`, "Meadow 15m"]))
    desk = start_command("week")
    send(desk, start_monday("15m00ch"), "protection distance 220y")
    write_network(railway_line(markers: ["Ashby 10m", `"Barrow Viaduct" 11m60ch`, "Meadow 15m"]))
    send(desk, "worksite Drains \"Barrow Viaduct\" 11m70ch\nconfirm\nyes", "Monday is in the plan")

    // A place that has been typed keeps its mileage.
    write_network(railway_line(markers: ["Ashby 10m", `"Barrow Viaduct" 11m65ch`, "Meadow 15m"]))
    send(
      desk,
      "plan Monday",
      "Drains    11m60ch to 11m70ch     3080y   5500y  -            -\nNo trains",
    )
  })
}

test "a line that's rejected doesn't give the booking a new protection distance" with scenarios {
  with_week(() => {
    desk = desk_with_monday()
    write_network(main_lines("110y"))
    line = each("worksite X 11m 11m", "train T Nowhere", "move Relay 10m 11m", "limits 11m 12m")
    send(desk, "{line}\npossession P down?", `"Down Main"`)
    expect desk.stdout().count("Rejected: ") == 1

    // Relay is too near for this distance, so the booking shows the one that it had.
    write_network(main_lines("440y"))
    send(desk, "show", "{monday_with_relay}\nNo trains")
  })
}

// A version of the network file. The plan uses the line L, so a file without it can't be used.
data Survey { protection: Slot, marker: Slot, is_short: Bool, damage: Damage? }
type Damage = garbled | lacks_line

fn Survey.text(self) -> Text {
  """
    line {if @damage is :lacks_line { "K" } else { "L" }} {@protection + 1}y
    marker Start 0y
    marker Post {@marker + 1}y
    marker End{@marker} {if @is_short { 19 } else { 20 }}y
    {if @damage is :garbled { "line" } else { "" }}
    """
}

table Typed  | text: Str {
  possession | "discard\npossession New L Post 20y 2027-01-12 23:00 05:30"
  amend      | "discard\namend Old"
  worksite   | "worksite W Post 5y"
  reuse      | "reuse Old Kept"
  train      | "train T W"
  move       | "move W Post+1y 6y"
  remove     | "remove worksite W"
  limits     | "limits Post-1y End1"
  hours      | "hours 2027-01-11 22:00 04:00"
  show       | "show"
  plan       | "plan"
  cancel     | "cancel Old\nno"
  query      | "limits e?"
}

type Surveyed = List<(Survey, Typed)> where it.size <= 6

test "an open desk answers each line as a new one would, from the last good network file" (
  steps: Surveyed,
) with scenarios {
  set_time_limit(120s)
  with_week(() => {
    first = Survey { protection: 1, marker: 1, is_short: false, damage: none }.text()
    for week in ["week", "fresh"] {
      write_file("{week}/network.txt", first)
      old_night = "possession Old L 0y 20y 2027-01-11 23:00 05:30\nworksite Kept 10y 18y"
      expect type_lines([old_night, "confirm", "y"], week).exit_code == 0
    }

    desk = start_command("week")
    send(desk, "possession New L 0y 20y 2027-01-12 23:00 05:30", "protection distance 2y")
    for (survey, typed) in steps {
      kept = read_file("week/desks/main/booking.json") else panic("a booking is open")
      write_file("fresh/desks/main/booking.json", kept)
      write_network(survey.text())
      if survey.damage is none { write_file("fresh/network.txt", survey.text()) }

      // The new desk's first line says that the booking is still open.
      (_, some(answer)) =
        type_lines([typed.text], "fresh").stdout.cut('\n') else panic("it has a first line")
      send(desk, typed.text, "{desk.stdout()}{answer.trim_suffix("\n")}")
      if answer.starts_with("Rejected") or typed is :cancel {
        expect read_file("week/desks/main/booking.json") == kept
      }

      if read_file("week/desks/main/booking.json") is none { break }
    }
  })
}

test "an open desk doesn't confirm a booking that no longer fits the network file" with scenarios {
  with_week(() => {
    desk = desk_with_monday()
    next = approach_question(desk, each(false, true), monday_question)
    (changed, why) = each(
      (
        main_lines("440y"),
        "the protection distance is now 440y, and Relay is nearer than that to a limit",
      ),
      (
        main_lines(down_end: "11m79ch"),
        `its limit at 12m00ch is now beyond the end of "Down Main"`,
      ),
      (main_lines().replace("Down Main", "Down Fast"), `the network no longer has "Down Main"`),
    )
    write_network(changed)
    send(desk, next, "Rejected: {why}")
    expect read_file("week/plan.json") is none

    write_network(main_lines())
    send(desk, "confirm\nyes", "Monday is in the plan")
  })
}

test "a booking that still fits is written with the file's current distance" with scenarios {
  with_week(() => {
    desk = desk_with_monday()
    next = approach_question(desk, each(false, true), monday_question)
    write_network(main_lines("110y"))
    send(desk, if next == "yes" { "yes" } else { "confirm\nyes" }, "Monday is in the plan")
    expect type_lines(["plan Monday"], "week --desk other").stdout
      .contains("protection distance 110y")
  })
}

test "the booking takes on the distance that `confirm` read, whatever the answer" with scenarios {
  with_week(() => {
    desk = desk_with_monday()
    write_network(main_lines("110y").replace("Cotes", "Dishley"))
    send(desk, "confirm\nno", "Monday isn't confirmed, and is still open")
    expect read_file("week/desks/main/booking.json") is some(kept)
      and kept.contains(`"protection": 110`)
    send(desk, "worksite Fence 11m Dishley-1m5ch", "110y  440y (Relay)  -")

    write_network(main_lines("440y"))
    send(desk, "confirm", "nearer than that to a limit")
    send(desk, "worksite X 10m60ch 10m61ch\nremove worksite Relay", "Removed worksite Relay")
    send(desk, "worksite Y 10m19ch 10m20ch", "and the protection distance is 440y")
  })
}

test "`confirm` is rejected if the desk couldn't open with the network file" with scenarios {
  with_week(() => {
    desk = desk_with_monday()
    next = approach_question(desk, each(false, true), monday_question)
    expect type_lines(confirm_tuesday, "week --desk other").exit_code == 0
    saved = read_file("week/plan.json")

    raised = main_lines("440y")
    damaged: List<u8>? = each(
      some(concat([raised, "line A"])),
      some(concat([raised.replace("Up Main", "Up Fast")])),
      some(concat([raised, [u8(0xff)]])),
      none,
    )
    if damaged is some(bytes) {
      write_file("week/network.txt", bytes)
    } else {
      main_host().edit_disk(disk => _ = disk.files.swap_remove("week/network.txt"))
    }

    refused = run_command("week --desk other")
    expect refused.exit_code == 2
    send(desk, next, "Rejected: {refused.stderr.trim_prefix("desk: ").trim_end()}")
    expect read_file("week/plan.json") == saved

    // The desk still has the old distance, and still knows Up Main.
    send(desk, "worksite Fence 11m 11m70ch", "220y  440y (Relay)  -")
    send(desk, "possession P um?", `"Up Main"`)
  })
}

test "whatever fails after a yes at a new distance, the booking is either open or in the plan"
    with scenarios {
  with_week(() => {
    desk = desk_with_monday()
    send(desk, "confirm", "{monday_question} [y/N]")
    write_network(main_lines("110y"))
    simulate(() => {
      desk.type_text("yes\nquit\n")
      _ = desk.wait_for_exit(60s)
    })

    next = type_lines(["confirm", "y"]).stdout
    expect next.ends_with("[y/N]\nMonday is in the plan\n")
      == next.starts_with("Monday is still open")
    expect type_lines(["plan Monday"]).stdout.contains("protection distance 110y")
  })
}

const monday_warning = "Warning: Monday no longer fits the network: "
  + "the protection distance is now 440y, and Relay is nearer than that to a limit\n"

const sunday_warning = "Warning: Sunday no longer fits the network: "
  + "its limit at 13m00ch is now beyond the end of \"Down Main\"\n"

test "the plan warns of each possession that no longer fits the network" with scenarios {
  with_week(() => {
    write_network(main_lines())
    _ = type_lines([book_monday, "confirm", "yes"] + confirm_sunday)
    saved = read_file("week/plan.json")

    (changed, sunday, monday) = each(
      (main_lines("440y"), "", monday_warning[..]),
      (main_lines("440y", "12m79ch"), sunday_warning[..], monday_warning[..]),
      (main_lines("110y"), "", ""),
    )
    write_network(changed)
    expect type_lines(["plan", "plan Monday", "plan Sunday"]) == CommandResult {
      stdout: "{sunday_and_monday}\n{sunday}{monday}"
        + "{monday_with_relay}\nNo trains\n{monday}"
        + "{sunday_with_fence}\nNo trains\n{sunday}",
    }

    expect read_file("week/plan.json") == saved
  })
}

test "an open desk warns as soon as the protection distance is raised" with scenarios {
  with_week(() => {
    desk = desk_with_monday()
    send(desk, "confirm\nyes", "{monday_question} [y/N]\nMonday is in the plan")
    write_network(main_lines("440y"))
    send(desk, "plan", "Relay\n{monday_warning.trim_end()}")
    send(desk, "cancel Monday", "{monday_warning}Cancel Monday? [y/N]")
  })
}

test "the plan's warnings go by the last network file that this desk could use" with scenarios {
  with_week(() => {
    desk = desk_with_monday()
    send(desk, "confirm\nyes", "{monday_question} [y/N]\nMonday is in the plan")
    write_network(main_lines("440y") + railway_line("Loop", "1y", ["A 0m", "B 1m"]))
    lines: [Str] = [`possession "Late Shift" Loop A B 2027-01-12 23:00 05:30`, "confirm", "yes"]
    expect type_lines(lines, "week --desk other").exit_code == 0
    good = read_file("week/network.txt") else panic("it has just been written")
    write_network("line A")
    send(
      desk,
      "plan",
      "next day\nWarning: \"Late Shift\" no longer fits the network: the network no longer has Loop",
    )

    write_network(good)
    send(desk, "plan", "next day\n{monday_warning.trim_end()}")
    send(desk, confirm_tuesday.join("\n"), "Tuesday is in the plan")
    write_network("line A")
    send(desk, "plan", "Drains\n{monday_warning.trim_end()}")
  })
}

test "a line that the plan uses can't be renamed unnoticed" with scenarios {
  with_week(() => {
    _ = type_lines([start_night, "confirm", "y"])
    write_network(network_text.replace("Down Main", each("Down Fast", "DownMain")))
    expect type_lines([]) == CommandResult {
      exit_code: 2,
      stderr: "desk: network.txt: it lacks \"Down Main\", which the plan uses\n",
    }
  })
}

test "a line that's renamed while a desk is open can't be booked under both names" with scenarios {
  with_week(() => {
    // The other desk confirms either before this one asks for a yes, or while it waits for one.
    (before, prompt, afterward) = each(("", "220y\n", "confirm\n"), ("confirm\n", "[y/N]\n", "y\n"))
    slow = start_command("week")
    slow.type_text("{start_night}\n{before}")
    expect becomes_true(5s, () => slow.stdout().ends_with(prompt))

    write_network(network_text.replace("Down Main", "Down Fast"))
    rival = start_night.replace("Night", "Rival").replace("Down Main", "Down Fast")
    expect type_lines([rival, "confirm", "y"], "week --desk other").exit_code == 0
    saved = read_file("week/plan.json")

    slow.type_text("{afterward}quit\n")
    expect slow.wait_for_exit(5s) == 1
    expect slow.stdout().ends_with("{prompt}Rejected: the network no longer has \"Down Main\"\n")
    expect read_file("week/plan.json") == saved
  })
}

test "a network file is taken up once the plan no longer uses the line that it lacks"
    with scenarios {
  with_week(() => {
    desk = desk_with_monday()
    send(desk, "confirm\nyes", "{monday_question} [y/N]\nMonday is in the plan")
    write_network(main_lines().replace("Down Main", "Down Fast"))
    send(desk, "possession P down?", `"Down Main"`)
    send(desk, "cancel Monday\nyes\npossession P down?", `"Down Fast"`)
  })
}

pub const tuesday_heading = """
  Possession Tuesday on "Down Main", 2027-01-12 23:00 to 05:30 next day
  Entry limit 10m00ch, far limit 15m00ch, protection distance 220y
  """

pub fn carry_on_after_a_change_of_case() {
  write_network(railway_line("DOWN MAIN"))
  expect_session(0, """
    Tuesday is still open from last time
    > plan
    Possession  Line       Mileage             Hours                               Worksites
    Friday      Down Main  10m00ch to 15m00ch  2027-01-15 23:00 to 05:30 next day  Fence
    > worksite Drains Cotes 13m
    Worksite  Mileage             To entry  To far  To previous   To next
    Drains    12m34ch to 13m00ch     4268y   3520y  748y (Relay)  -
    > confirm
    {tuesday_heading}
    Worksite  Mileage             To entry  To far  To previous   To next
    Relay     11m00ch to 12m00ch     1760y   5280y  -             748y (Drains)
    Drains    12m34ch to 13m00ch     4268y   3520y  748y (Relay)  -
    No trains
    Write Tuesday to the plan? [y/N]
    > yes
    Tuesday is in the plan
    """)

  heading = """
    Possession Sunday on "DOWN MAIN", 2027-01-17 23:00 to 05:30 next day
    Entry limit 10m00ch, far limit 15m00ch, protection distance 220y
    """
  fence = """
    Worksite  Mileage             To entry  To far  To previous  To next
    Fence     11m00ch to 12m00ch     1760y   5280y  -            -
    """
  expect_session(1, """
    > possession Late "DOWN MAIN" 12m 15m 2027-01-13 01:00 04:00
    Rejected: Tuesday already has 10m00ch to 15m00ch, 2027-01-12 23:00 to 05:30 next day
    > possession Sunday "down main" 10m 15m 2027-01-17 23:00 05:30
    {heading}
    > reuse Friday Fence
    {fence}
    > confirm
    {heading}
    {fence}
    Fence reuses Fence from Friday
    No trains
    Write Sunday to the plan? [y/N]
    > yes
    Sunday is in the plan
    > plan
    Possession  Line       Mileage             Hours                               Worksites
    Tuesday     Down Main  10m00ch to 15m00ch  2027-01-12 23:00 to 05:30 next day  Relay, Drains
    Friday      Down Main  10m00ch to 15m00ch  2027-01-15 23:00 to 05:30 next day  Fence
    Sunday      DOWN MAIN  10m00ch to 15m00ch  2027-01-17 23:00 to 05:30 next day  Fence
    """)
}

test "a line whose name changes case is the same line" with scenarios {
  with_week(() => {
    write_network(railway_line())
    _ = type_lines([start_friday, "worksite Fence 11m 12m", "confirm", "yes"])
    _ = type_lines([start_tuesday, "worksite Relay 11m 12m"])
    carry_on_after_a_change_of_case()
  })
}

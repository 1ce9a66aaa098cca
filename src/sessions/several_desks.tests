// Desks that share a plan, and book, amend, cancel or move at the same time.
import server/scenarios {
  CommandResult, becomes_true, check_concurrent, read_file, run_command, start_command,
}
import ../main { with_week }
import ../samples {
  Slot, book_night, drop_relay, move_relay, network_text, railway_line, reuse_relay, start_early,
  start_night,
}
import ./driving { approach_question, send, type_lines, write_network }

test "a desk is used by one planner, and a slow yes can't double-book" with scenarios {
  with_week(() => {
    slow = start_command("week")
    slow.type_text("{start_night}\nconfirm\n")
    expect becomes_true(5s, () => slow.stdout().ends_with("[y/N]\n"))
    expect run_command("week") == CommandResult {
      exit_code: 2,
      stderr: "desk: the desk main is in use; open another with --desk NAME\n",
    }

    rival = start_night.replace("Night", "Rival")
    expect type_lines([rival, "confirm", "y"], "week --desk other").exit_code == 0
    slow.type_text("y\nplan\ndiscard\nquit\n")
    expect slow.wait_for_exit(5s) == 1
    expect slow.stdout().contains("[y/N]\nRejected: Rival already has 10m00ch to 12m00ch")
    expect slow.stdout().ends_with("05:30 next day\nDiscarded Night\n")
  })
}

test "two desks that confirm at once act as if one went after the other" with scenarios {
  with_week(() => {
    _ = type_lines(book_night)
    _ = type_lines(
      [each(start_early, start_night.replace("Night", "Rival")[..])],
      "week --desk other",
    )
    check_concurrent(
      "week",
      "week --desk other",
      first_input: "confirm\ny\n",
      second_input: "confirm\ny\n",
    )
  })
}

type Planner = ann | bo
type Span = Int where 1 <= it <= 2

// Asks for `miles` whole miles from `mile`, for `shifts` shifts of eight hours from `shift`.
data Request { name: Slot, is_up: Bool, mile: Slot, miles: Span, shift: Slot, shifts: Span }

type Visit = start(Planner, Request) | answer(Planner, is_yes: Bool)
type Visits = List<Visit> where it.size <= 10

const shift_dates: [Str] = ["2027-01-31", "2027-01-31", "2027-02-01"]
const shift_times: [Str] = ["14:00", "22:00", "06:00", "14:00", "22:00"]

// Returns the lines to type. Bo's trains come in from the other end, and Bo types in capitals.
fn Request.lines(self, planner: Planner) -> List<Text> {
  (low, high) = ("{@mile}m", "{@mile + @miles}m")
  named = "{if planner is :ann { "p" } else { "P" }}{@name} {if @is_up { "up" } else { "down" }}"
  limits = if planner is :ann { "{low} {high}" } else { "{high} {low}" }
  hours = "{shift_dates[@shift]} {shift_times[@shift]} {shift_times[@shift + @shifts]}"
  ["possession {named} {limits} {hours}", "worksite W {@mile}m1ch {@mile}m2ch", "train T W"]
}

// Returns each thing that only one possession may have: its name, and each mile in each shift.
fn Request.needs(self) -> Set<Text> {
  var needs = Set<Text>()
  _ = needs.add("name {@name}")
  for mile in @mile..@mile + @miles {
    for shift in @shift..@shift + @shifts { _ = needs.add("{@is_up} {mile} {shift}") }
  }

  needs
}

fn compare_week(visits: [Visit]) {
  markers: [Str] = ["A 0m", "B 4m"]
  write_network(railway_line("Up", "1ch", markers) + railway_line("Down", "1ch", markers))
  var open = Map<Planner, Request>(), taken = Set<Text>(), confirmed = List<(Slot, Text)>()
  for visit in visits {
    match visit {
      :start(planner, request) => {
        typed = ["discard"] + request.lines(planner)
        said = run_command("week --desk {planner}", input: typed.join("\n")).stdout
        is_free = not taken.has_any(request.needs())
        expect said.ends_with("1. T at W\n") == is_free
        if is_free { open[planner] = request } else { _ = open.swap_remove(planner) }
      }
      :answer(planner, is_yes) => {
        said =
          type_lines(["confirm", if is_yes { "y" } else { "n" }], "week --desk {planner}").stdout
        expect said.contains("still open from last time") == open.has(planner)
        request = open.get(planner) else continue
        is_written = is_yes and not taken.has_any(request.needs())
        expect said.ends_with("is in the plan\n") == is_written
        if is_written {
          shown = said.lines()
          confirmed.push((request.name, "{shown[1..shown.size - 2].join("\n")}\n"))
          taken.add_all(request.needs())
          _ = open.swap_remove(planner)
        }
      }
    }
  }

  // The plan has each booking just as it was shown for its yes, and has no others.
  expect type_lines(["plan"]).stdout.lines().size == confirmed.size + 1
  for (name, shown) in confirmed { expect type_lines(["plan p{name}"]).stdout == shown }
}

test "two desks and their plan agree with a list of the miles and shifts that are taken" (
  visits: Visits,
) with scenarios {
  set_time_limit(120s)
  with_week(() => compare_week(visits))
}

// Random visits seldom have two bookings open and then confirm both.
test "the plan agrees with that list when two open bookings are confirmed in turn" (
  first: Request,
  second: Request,
  third: Request,
) with scenarios {
  set_time_limit(120s)
  with_week(() => compare_week([
    :start(:ann, Request { ..first, name: 0 }),
    :start(:bo, Request { ..second, name: 1 }),
    :answer(:ann, true),
    :answer(:bo, true),
    :start(:bo, third),
    :answer(:bo, true),
  ]))
}

const night_is_stale = "Rejected: Night has been amended or cancelled since it was shown"

test "the second desk to amend or cancel is rejected, before any other reason" with scenarios {
  with_week(() => {
    _ = type_lines([start_night, "confirm", "y"])
    (before, prompt, afterward) = each(
      ("amend Night", "No trains", "confirm"),
      ("amend Night\nconfirm", "[y/N]", "yes"),
      ("cancel Night", "[y/N]", "yes"),
    )
    slow = start_command("week")
    send(slow, before, prompt)

    first = each(
      "amend Night\nconfirm\ny"[..],
      "cancel Night\ny"[..],
      "cancel Night\ny\n{start_night}\nconfirm\ny"[..],
    )
    expect type_lines([first], "week --desk other").exit_code == 0
    saved = read_file("week/plan.json")
    write_network("line A")
    send(slow, "{afterward}\nquit", "{prompt}\n{night_is_stale}")
    expect slow.wait_for_exit(5s) == 1 and read_file("week/plan.json") == saved

    write_network(network_text)
    expect type_lines([]).stdout
      == if before == "cancel Night" { "" } else { "Night is still open from last time\n" }
  })
}

test "of three desks that answer at once, just one changes the possession" with scenarios {
  set_time_limit(120s)
  with_week(() => {
    _ = type_lines([start_night, "confirm", "y"])
    changes = [("ann", false, "01:00"), ("bo", each(true, false), "02:00"), ("cy", true, "")]
    desks = changes.map(((name, is_cancelling, end)) => {
      desk = start_command("week --desk {name}")
      amendment = "amend Night\nhours 2027-01-11 23:00 {end}\nconfirm"
      send(desk, if is_cancelling { "cancel Night" } else { amendment }, "[y/N]")
      desk
    })

    for desk in if each(true, false) { desks } else { desks.reversed() } {
      desk.type_text("y\nquit\n")
    }

    codes = desks.map(desk => desk.wait_for_exit(60s))
    expect desks.count(desk => desk.stdout().ends_with("{night_is_stale}\n")) == 2
    (_, is_cancelled, end) = changes[codes.find(0) else panic("one desk succeeds")]
    expect type_lines(["plan"]).stdout
      .ends_with(if is_cancelled { "The plan is empty\n" } else { "to {end} next day\n" })
  })
}

test "two desks that amend one possession at once act as if one went after the other"
    with scenarios {
  with_week(() => {
    _ = type_lines(book_night + ["confirm", "y"] + drop_relay)
    _ = type_lines(["amend Night", "limits Ashby Dishley"], "week --desk other")
    check_concurrent(
      "week",
      "week --desk other",
      first_input: "confirm\ny\n",
      second_input: "confirm\ny\n",
    )
  })
}

test "a booking is confirmed at the same time as its original is removed or cancelled"
    with scenarios {
  set_time_limit(120s)
  with_week(() => {
    _ = type_lines(book_night + ["confirm", "y"] + reuse_relay)
    lines = each(drop_relay + ["confirm"], ["cancel Night"])
    other = start_command("week --desk other")
    send(other, lines.join("\n"), "[y/N]")
    desk = start_command("week")
    send(desk, "confirm", "[y/N]")
    for each_desk in each([desk, other], [other, desk]) { each_desk.type_text("y\nquit\n") }
    expect desk.wait_for_exit(60s) == 0 and other.wait_for_exit(60s) == 0
    expect type_lines(["plan Next"]).stdout.ends_with("2640y  -            -\nNo trains\n")
  })
}

const relay_is_reused = "Rejected: Relay is reused by Next, so it has to be at 10m20ch to 10m40ch"

const relay_has_moved =
  "Rejected: Relay reuses Relay from Night, so it has to be at 10m25ch to 10m45ch"

test "a move isn't written once another desk has confirmed a reuse of the worksite" with scenarios {
  with_week(() => {
    expect type_lines(book_night + ["confirm", "y"] + move_relay).exit_code == 0
    desk = start_command("week")
    next = approach_question(desk, each(false, true), "Replace Night in the plan?")
    expect type_lines(reuse_relay + ["confirm", "y"], "week --desk other").exit_code == 0
    saved = read_file("week/plan.json")
    send(desk, next, relay_is_reused)
    expect read_file("week/plan.json") == saved

    send(desk, "move Relay 10m20ch 10m40ch\nconfirm\nyes", "Night is amended")
    send(desk, "plan Next", "Relay reuses Relay from Night\nNo trains")
  })
}

test "a reuse isn't written until it follows an original that another desk has moved"
    with scenarios {
  with_week(() => {
    expect type_lines(book_night + ["confirm", "y"] + reuse_relay).exit_code == 0
    desk = start_command("week")
    next = approach_question(desk, each(false, true), "Write Next to the plan?")
    expect type_lines(move_relay + ["confirm", "y"], "week --desk other").exit_code == 0
    saved = read_file("week/plan.json")
    send(desk, next, relay_has_moved)
    expect read_file("week/plan.json") == saved

    send(
      desk,
      "show",
      "Relay reuses Relay from Night, which has moved to 10m25ch to 10m45ch\nNo trains",
    )
    send(desk, "move Relay 10m25ch 10m46ch", relay_has_moved)
    send(desk, "move Relay 10m25ch 10m45ch\nconfirm\nyes", "Next is in the plan")
    send(desk, "plan Next", "Relay reuses Relay from Night\nNo trains")
  })
}

test "a move and a reuse that are confirmed at once act as if one went after the other"
    with scenarios {
  with_week(() => {
    _ = type_lines(book_night + ["confirm", "y"] + reuse_relay)
    _ = type_lines(move_relay, "week --desk other")
    check_concurrent(
      "week",
      "week --desk other",
      first_input: "confirm\ny\n",
      second_input: "confirm\ny\n",
    )
  })
}

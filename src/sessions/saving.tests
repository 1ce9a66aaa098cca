// What the desk keeps in its folder, and that it survives damage, kills and power cuts.
import server/scenarios { CommandResult, read_file, write_file }
import ../main { with_week }
import ../samples { book_night, drop_relay, night_heading, reuse_relay, start_early, start_night }
import ./driving { type_lines }

test "a booking is kept from one session to the next, at its own desk" with scenarios {
  with_week(() => {
    _ = type_lines(book_night)
    shown = type_lines(["show"]).stdout
    expect shown.starts_with("Night is still open from last time\n{night_heading}\n")
    expect shown.ends_with("1. Crane at Relay\n")
    expect type_lines(["plan"], "week --desk other")
      == CommandResult { stdout: "The plan is empty\n" }

    _ = type_lines(each(["discard"][..], ["confirm", "y"][..]))
    expect type_lines([]) == CommandResult {}
  })
}

test "a rejected worksite or train leaves the kept booking as it was" with scenarios {
  with_week(() => {
    _ = type_lines(book_night)
    before = read_file("week/desks/main/booking.json")
    expect type_lines(["worksite X 11m 11m10ch Crane Nobody", "train Y Relay Nowhere"]).exit_code
      == 1
    expect before is not none and read_file("week/desks/main/booking.json") == before
  })
}

test "a kept booking isn't cleared because another desk has confirmed one like it" with scenarios {
  with_week(() => {
    _ = type_lines(book_night)
    _ = type_lines(book_night[..each(1, 2)] + ["confirm", "y"], "week --desk other")
    shown = type_lines(["show"]).stdout
    expect shown.starts_with("Night is still open") and shown.ends_with("1. Crane at Relay\n")
  })
}

test "a damaged plan stops the desk, and is left as it is" with scenarios {
  with_week(() => {
    damaged = each("", "\{", `{"bookings":3}`, `{"newer":1}`)
    write_file("week/plan.json", damaged)
    refused = type_lines([start_night, "confirm", "y"])
    expect refused.exit_code == 2 and refused.stderr.starts_with("desk: plan.json: ")
    expect read_file("week/plan.json") == damaged
  })
}

test "a damaged booking stops the desk, and is left as it is" with scenarios {
  with_week(() => {
    _ = type_lines(book_night)
    write_file("week/desks/main/booking.json", "\{")
    refused = type_lines([start_night])
    expect refused.exit_code == 2 and refused.stderr.starts_with("desk: this desk's booking.json: ")
    expect read_file("week/desks/main/booking.json") == "\{"
  })
}

test "a kept booking that has been edited to break a rule stops the desk" with scenarios {
  with_week(() => {
    _ = type_lines(book_night + ["worksite Drains 11m 11m1ch"])
    kept = read_file("week/desks/main/booking.json") else panic("the booking is open")

    // Relay ends at 18480. It's made to overlap Drains, or to start a yard too near the limit.
    edited = each(kept.replace("18480", "19361"), kept.replace("18040", "17819"))
    write_file("week/desks/main/booking.json", edited)
    refused = type_lines(["confirm", "y"])
    expect refused.exit_code == 2 and refused.stderr.starts_with("desk: this desk's booking.json: ")
    expect read_file("week/desks/main/booking.json") == edited
      and read_file("week/plan.json") is none
  })
}

// The plan and a kept booking that reuses its worksite, as they were saved before `amend` existed.
const early_plan = `{"bookings":[[[[0,0],{"possession":{"name":"A","line":"Down Main","limits":{"entry":17600,"far":21120},"hours":{"date":"2027-01-11","start":"23:00:00","end":"05:30:00"},"protection":220},"worksites":[[[[0,0],{"name":"W","stretch":{"low":19360,"high":19382}}]],[]],"trains":[{"name":"T","worksites":[[0,0]]}]}]],[]]}`
const early_booking = `{"possession":{"name":"B","line":"Down Main","limits":{"entry":17600,"far":21120},"hours":{"date":"2027-01-12","start":"23:00:00","end":"05:30:00"},"protection":220},"worksites":[[[[0,0],{"name":"W","stretch":{"low":19360,"high":19382},"origin":{"booking":[0,0],"worksite":[0,0]}}]],[]],"trains":[]}`

test "a folder from before amendments opens, and its possessions can be changed" with scenarios {
  with_week(() => {
    _ = type_lines([])
    write_file("week/plan.json", early_plan)
    write_file("week/desks/main/booking.json", early_booking)
    expect type_lines(["amend A", "limits 10m 14m", "confirm", "y"], "week --desk other").exit_code
      == 0
    expect type_lines(["show"]).stdout.ends_with("W reuses W from A\nNo trains\n")

    write_file("week/plan.json", early_plan)
    ran = type_lines(["cancel A", "y", "confirm", "y"])
    expect ran.exit_code == 0 and not ran.stdout.contains("reuses")
  })
}

test "a link that an older release kept is held to what it leads to when the desk next opens"
    with scenarios {
  with_week(() => {
    _ = type_lines([])
    write_file("week/plan.json", early_plan)
    write_file("week/desks/main/booking.json", early_booking)
    _ = type_lines([])
    write_file("week/plan.json", early_plan.replace(`"name":"A"`, `"name":"Z"`))
    expect type_lines(["confirm"]).stdout
      .ends_with("Rejected: W is reused from a worksite that isn't in the plan\n")
  })
}

test "whatever fails during an edit, the booking has all that the planner was told of"
    with scenarios {
  with_week(() => {
    _ = type_lines(book_night)
    interrupted = simulate(() => type_lines(["train Tamper Relay"]))
    shown = type_lines(["show"]).stdout
    expect shown.ends_with("1. Crane at Relay\n  2. Tamper at Relay\n")
      or (shown.ends_with("1. Crane at Relay\n") and not interrupted.stdout.contains("Tamper"))
  })
}

test "whatever fails during a confirmation, the booking is either open or in the plan"
    with scenarios {
  with_week(() => {
    _ = type_lines([start_early, "confirm", "y"])
    _ = type_lines(book_night)
    interrupted = simulate(() => type_lines(["confirm", "y"]))

    next = type_lines(["confirm", "y"]).stdout
    was_open = next.starts_with("Night is still open")
    expect next.ends_with("[y/N]\nNight is in the plan\n") == was_open
    if interrupted.stdout.contains("Night is in the plan") { expect not was_open }

    afterward = type_lines(["plan Early", "plan Night"])
    expect afterward.exit_code == 0

    // A late power cut can bring the desk's file back, and the desk then clears it again.
    expect afterward.stdout.trim_prefix("Night is in the plan\n").starts_with("Possession Early")
    expect afterward.stdout.ends_with("1. Crane at Relay\n")
  })
}

test "a plan whose sync failed is made durable before the desk is cleared" with scenarios {
  with_week(() => {
    _ = type_lines([start_early, "confirm", "y"])
    _ = type_lines(book_night)
    _ = simulate(
      replay: "error(Disk.sync_yielding, 3, failed(other)), late_power_loss(after_failed_sync, 1)",
      () => type_lines(["confirm", "y"]),
    )

    expect type_lines([]).stdout == "Night is in the plan\n"
    expect type_lines(["plan Night"]).exit_code == 0
  })
}

test "whatever fails during an amendment, it's either open or wholly in the plan" with scenarios {
  with_week(() => {
    _ = type_lines(book_night + ["confirm", "y"] + reuse_relay + ["confirm", "y"] + drop_relay)
    interrupted = simulate(() => type_lines(["confirm", "y"]))

    // An amendment that was written isn't left open, to be rejected as out of date.
    next = type_lines(["confirm", "y"]).stdout
    was_open = next.starts_with("Night is still open")
    expect next.ends_with(
      "Next will keep Relay as its own\nReplace Night in the plan? [y/N]\nNight is amended\n"
    ) == was_open
    if interrupted.stdout.contains("Night is amended") { expect not was_open }

    afterward = type_lines(["plan Night", "plan Next"])
    expect afterward.exit_code == 0 and afterward.stdout.contains("No worksites")
    expect not afterward.stdout.contains("reuses")
  })
}

test "whatever fails during a cancellation, the possession and its links go together"
    with scenarios {
  with_week(() => {
    _ = type_lines(book_night + ["confirm", "y"] + reuse_relay + ["confirm", "y"])
    interrupted = simulate(() => type_lines(["cancel Night", "y"]))

    afterward = type_lines(["plan Next", "plan"])
    is_gone = not afterward.stdout.contains("\nNight ")
    expect afterward.exit_code == 0 and afterward.stdout.contains("reuses") != is_gone
    if interrupted.stdout.contains("Night is cancelled") { expect is_gone }
  })
}

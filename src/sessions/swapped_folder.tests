// A week's folder that's swapped for another while a desk is open.
import file_details
import io
import sim
import server/scenarios { main_host, start_command, write_file }
import ../main { with_week }
import ../samples { network_text, night_heading, start_early, start_night }
import ./driving { press, send, type_lines }

// How next week's folder takes the place of the one that a desk has open.
table Rollover | opened: Str | own: Str | other: Str {
  renamed      | "week"      | "last"   | "week"
  repointed    | "current"   | "week"   | "next"
}

fn Rollover.happen(self) {
  main_host().run_function(() => match self {
    :renamed => {
      io.rename("week", "last")
      io.rename("next", "week")
    }
    :repointed => {
      io.remove("current")
      file_details.make_symlink("next", "current")
    }
  })
}

// Returns each file in the folder or below it, by its name there.
fn files_in(week: Str) -> Map<Text, List<u8>> {
  all = main_host().edit_disk(disk => copy disk.files)
  Map.of_pairs(all.filter_map((path, bytes) => ("{try path.strip_prefix("{week}/")}", bytes)))
}

// Leaves Friday open in `next`, and returns that folder's files.
fn prepare_next_week() -> Map<Text, List<u8>> {
  write_file("next/network.txt", network_text)
  friday = `possession Friday "Down Main" 10m 14m 2027-01-22 23:00 05:30`
  expect type_lines([friday, "worksite Fence 12m 13m"], "next").exit_code == 0
  main_host().run_function(() => file_details.make_symlink("week", "current"))
  files_in("next")
}

test "a desk stops if its folder is swapped, and both weeks keep their bookings" with scenarios {
  with_week(() => {
    next_week = prepare_next_week()
    rollover = each(Rollover.all)
    desk = start_command(rollover.opened)
    send(desk, start_night, night_heading)
    rollover.happen()
    desk.type_text(each("worksite Relay 10m20ch 10m40ch\nquit\n", "confirm\nyes\nquit\n"))
    code = desk.wait_for_exit(5s)

    expect files_in(rollover.other) == next_week
    expect code == 2 and desk.stdout() == "{night_heading}\n"
    expect desk.stderr()
      == "desk: the folder has been moved or replaced since this desk opened it\n"
    expect type_lines(["plan"], rollover.own).stdout
      == "Night is still open from last time\nThe plan is empty\n"
  })
}

const last_file_operation = 220

test "whenever the folder is swapped, the other week is untouched and this one loses nothing"
    with scenarios {
  set_time_limit(120s)
  with_week(() => {
    // Both plans have Early, so it could be cancelled from either.
    write_file("next/network.txt", network_text)
    for week in ["week", "next"] { _ = type_lines([start_early, "confirm", "y"], week) }
    next_week = prepare_next_week()
    rollover = each(Rollover.all)
    desk = start_command("TERM=dumb {rollover.opened}", has_terminal: true)
    press(desk, "{start_night}\r", "protection distance")

    operation = each(1..=last_file_operation)
    (code, swap) = sim.pause_at_file_operation(
      operation,
      1m,
      () => {
        desk.type_text("worksite Relay 11m 11m1ch\rconfirm\ry\rcancel Early\ry\rquit\r")
        desk.wait_for_exit(2m)
      },
      _ => rollover.happen(),
    )

    if operation == last_file_operation { expect swap is none }  // So none was left out.
    if swap is none { return }
    expect files_in(rollover.other) == next_week
    expect code == 2 or (code == 0 and desk.stdout().contains("Early is cancelled"))

    // Night is open or in the plan, and all that the planner was told of is there.
    afterward = type_lines(["show", "plan"], rollover.own).stdout
    is_open = afterward.starts_with("Night is still open")
    expect is_open != afterward.contains("\nNight  ")
    if desk.stdout().contains("Relay  ") { expect afterward.contains("Relay") }
    if desk.stdout().contains("Night is in the plan") { expect not is_open }
    if desk.stdout().contains("Early is cancelled") { expect not afterward.contains("Early") }
  })
}

test "a desk stops if the weeks are rolled over by moving what's in its folder" with scenarios {
  with_week(() => {
    next_week = prepare_next_week()
    desk = start_command("week")
    send(desk, start_night, night_heading)
    main_host().run_function(() => {
      io.make_folders("last")
      for name in ["network.txt", "desks"] {
        io.rename("week/{name}", "last/{name}")
        io.rename("next/{name}", "week/{name}")
      }
    })

    desk.type_text("confirm\nyes\n")
    expect desk.wait_for_exit(5s) == 2 and files_in("week") == next_week
    expect type_lines([], "last").stdout == "Night is still open from last time\n"
  })
}

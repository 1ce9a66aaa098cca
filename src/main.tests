// These tests run the real main on a simulated machine. This file covers opening a desk and making
// a plain booking, and sessions/ has a file for each other topic.
import server/scenarios { CommandResult, read_file, run_command }
import ./samples {
  book_night, main_lines, monday_heading, network_text, night_heading, start_early, start_monday,
  start_night, stopped,
}
import ./sessions/driving { type_lines, write_network }

// Runs the scene on a machine whose folder `week` has the sample network.
pub fn with_week(scene: fn()) {
  files = [("week/network.txt", network_text), ("bad/network.txt", "line A")]
  scenarios.run(main, autostart: false, files: files.map(x => (x.0, x.1.bytes)), scene)
}

test "the desk doesn't open without a good network file" with scenarios {
  with_week(() => {
    expect run_command("none") == CommandResult {
      exit_code: 2,
      stderr: "desk: \"none/network.txt\": no such file or folder\n",
    }

    expect run_command("bad") == CommandResult {
      exit_code: 2,
      stderr: "desk: network.txt: line 1: expected `line NAME PROTECTION` or `marker NAME MILEAGE`\n",
    }
  })
}

test "the desk doesn't open with such a slip in the network file" with scenarios {
  with_week(() => {
    write_network(main_lines(down_end: "13m00ch\nmarker Barrow 11m92ch"))
    expect type_lines(["plan"]) == CommandResult {
      exit_code: 2,
      stderr: "desk: network.txt: line 4: 11m92ch isn't a mileage: a mile has 80 chains\n",
    }
  })
}

test "a desk's name can't lead out of the folder of desks" with scenarios {
  with_week(() => {
    expect run_command("week --desk {each("..", "a/b", "''")}").exit_code == 2
  })
}

test "the desk answers each line until it's told to quit" with scenarios {
  with_week(() => {
    expect type_lines(["", "# a comment", start_night, "quit", "show"])
      == CommandResult { stdout: "{night_heading}\n" }
  })
}

test "the desk carries on after a rejection, and then exits with 1" with scenarios {
  with_week(() => {
    expect type_lines(["xyz", start_night]) == CommandResult {
      exit_code: 1,
      stdout: "Rejected: there's no command called xyz\n{night_heading}\n",
    }
  })
}

test "what was rejected is listed with its reason, and is safe to print" with scenarios {
  with_week(() => {
    expect type_lines(["rejected"]).stdout == "Nothing has been rejected\n"
    input = concat(["  show\nx\u{1b}[2J\n", [u8(0xff)], "\nrejected\n"])
    expect run_command("week", input: input).stdout == """
      Rejected: no booking is open; start one with `possession`
      Rejected: the line has a control character in it
      Rejected: the line isn't UTF-8
      1. show
         no booking is open; start one with `possession`
      2. x\u{fffd}[2J
         the line has a control character in it
      3. \u{fffd}
         the line isn't UTF-8

      """
  })
}

test "names can be looked up without a terminal" with scenarios {
  with_week(() => {
    expect type_lines(["possession P dm?"]) == CommandResult { stdout: "\"Down Main\"\n" }
  })
}

test "a mileage or an offset with too many chains or yards is rejected" with scenarios {
  with_week(() => {
    write_network(main_lines())
    expect type_lines([
      start_monday(),
      "worksite A 10m80ch 11m10ch",
      "worksite A 10m20ch22y 10m30ch",
      "worksite A 10m1760y 11m10ch",
      "worksite A 10m85ch30y 11m10ch",
      "worksite A Ashby+220y Cotes-1m85ch",
      "worksite A Ashby+10ch22y 11m",
      "worksite A 10m79ch21y Ashby+100ch",
      "remove worksite A",
      "worksite B 10m1759y Cotes-2200y",
    ])
      == CommandResult {
        exit_code: 1,
        stdout: """
          {monday_heading()}
          Rejected: 10m80ch isn't a mileage: a mile has 80 chains
          Rejected: 10m20ch22y isn't a mileage: a chain has 22 yards
          Rejected: 10m1760y isn't a mileage: a mile has 1760 yards
          Rejected: 10m85ch30y isn't a mileage: a mile has 80 chains
          Rejected: 1m85ch isn't a mileage: a mile has 80 chains
          Rejected: 10ch22y isn't a mileage: a chain has 22 yards
          Worksite  Mileage                To entry  To far  To previous  To next
          A         10m79ch21y to 11m20ch     1759y   1320y  -            -
          Removed worksite A
          Worksite  Mileage                To entry  To far  To previous  To next
          B         10m79ch21y to 11m60ch     1759y    440y  -            -

          """,
      }
  })
}

test "a confirmed booking is in the plan of the next session" with scenarios {
  with_week(() => {
    booked = type_lines(book_night + ["confirm", each("y", " YES "), start_early, "confirm", "y"])
    expect booked.exit_code == 0
    expect booked.stdout.contains(
      "1. Crane at Relay\nWrite Night to the plan? [y/N]\nNight is in the plan\n"
    )
    expect type_lines(["plan", "plan night"]).stdout == """
      Possession  Line       Mileage             Hours                               Worksites
      Early       Branch     0m00ch to 2m00ch    2027-01-11 01:00 to 04:00
      Night       Down Main  10m00ch to 12m00ch  2027-01-11 23:00 to 05:30 next day  Relay
      {night_heading}
      Worksite  Mileage             To entry  To far  To previous  To next
      Relay     10m20ch to 10m40ch      440y   2640y  -            -
      Trains enter at 10m00ch in this order:
        1. Crane at Relay

      """
  })
}

test "without a yes, nothing is written and the booking stays open" with scenarios {
  with_week(() => {
    (answer, reply) = each(
      ("no", "Night isn't confirmed, and is still open\nDiscarded Night"),
      ("", "Night isn't confirmed, and is still open\nDiscarded Night"),
      ("yes please", "Rejected: the line after `confirm` has to be yes or no\n{stopped}"),
    )
    expect type_lines([start_night, "confirm", answer, "discard", start_night, "confirm"]).stdout
      .contains("[y/N]\n{reply}\n")
    expect read_file("week/plan.json") is none
    expect type_lines([]).stdout == "Night is still open from last time\n"
  })
}

test "a possession on track that's taken is rejected as soon as it's named" with scenarios {
  with_week(() => {
    _ = type_lines([start_night, "confirm", "y"])
    expect type_lines([`possession Dawn "down main" Dishley 11m 2027-01-12 05:00 08:00`]).stdout
      == "Rejected: Night already has 10m00ch to 12m00ch, 2027-01-11 23:00 to 05:30 next day\n"
  })
}

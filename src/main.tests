// These tests run the real main on a simulated machine.
import server/scenarios { CommandResult, run_command }
import ./samples { network_text, start_night }

fn with_week(scene: fn()) {
  files = [("week/network.txt", network_text), ("bad/network.txt", "line A")]
  scenarios.run(main, autostart: false, files: files.map(x => (x.0, x.1.bytes)), scene)
}

fn type_lines(lines: [Str], arguments: Str = "week") -> CommandResult {
  run_command(arguments, input: lines.join("\n"))
}

const night_heading = """
  Possession Night on "Down Main", 2027-01-11 23:00 to 05:30 next day
  Entry limit 10m00ch, far limit 12m00ch, protection distance 220y
  """

test "the desk answers each line until it's told to quit" with scenarios {
  with_week(() => {
    expect type_lines(["", "# a comment", start_night, "quit", "show"])
      == CommandResult { stdout: "{night_heading}\n" }
  })
}

test "the desk carries on after a rejection, and then exits with 1" with scenarios {
  with_week(() => {
    expect type_lines(["xyz", start_night]) == CommandResult {
      exit_code: 1,
      stdout: "Rejected: there's no command called xyz\n{night_heading}\n",
    }
  })
}

test "the desk doesn't open without a good network file" with scenarios {
  with_week(() => {
    expect run_command("none") == CommandResult {
      exit_code: 2,
      stderr: "desk: \"none/network.txt\": no such file or folder\n",
    }

    expect run_command("bad") == CommandResult {
      exit_code: 2,
      stderr: "desk: network.txt: line 1: expected `line NAME PROTECTION` or `marker NAME MILEAGE`\n",
    }
  })
}

test "what was rejected is listed with its reason, and is safe to print" with scenarios {
  with_week(() => {
    expect type_lines(["rejected"]).stdout == "Nothing has been rejected\n"
    input = concat(["  show\nx\u{1b}[2J\n", [u8(0xff)], "\nrejected\n"])
    expect run_command("week", input: input).stdout == """
      Rejected: no booking is open; start one with `possession`
      Rejected: the line has a control character in it
      Rejected: the line isn't UTF-8
      1. show
         no booking is open; start one with `possession`
      2. x\u{fffd}[2J
         the line has a control character in it
      3. \u{fffd}
         the line isn't UTF-8

      """
  })
}

// Pipes and pastes: that they do the same, and which rejections stop them.
import server/scenarios { CommandResult, read_file, run_command, start_command, write_file }
import ../main { with_week }
import ../samples {
  Slot, book_monday, book_night, confirm_sunday, confirm_tuesday, main_lines, monday_with_relay,
  network_text, start_early, start_night, stopped, sunday_and_monday, sunday_with_fence,
}
import ./driving { outcome, paste, press, sit_down, type_lines, write_network }

test "a paste of several lines is taken a line at a time" with scenarios {
  with_week(() => {
    press(sit_down(), paste(book_night.join("\n")), "1. Crane at Relay")
  })
}

test "a pasted answer to `confirm` is its answer, and not a command" with scenarios {
  with_week(() => {
    (answer, reply) = each(("yes", "Night is in the plan"), ("no", "Night isn't confirmed"))
    desk = sit_down()
    press(desk, paste("{start_night}\nconfirm\n{answer}"), "[y/N] {answer}\n{reply}")
    press(desk, "rejected\r", "Nothing has been rejected")
  })
}

test "Ctrl-C at the question stops the rest of a paste" with scenarios {
  with_week(() => {
    desk = sit_down()
    press(desk, paste("{start_night}\nconfirm\n{start_early}\ndiscard"), "[y/N]")
    press(desk, "\u{3}", "Night isn't confirmed")
    desk.type_text("quit\r")
    expect desk.wait_for_exit(5s) == 0
    expect type_lines([]).stdout == "Night is still open from last time\n"
  })
}

test "a paste with no answer in it waits for one, and then carries on" with scenarios {
  with_week(() => {
    desk = sit_down()
    press(desk, paste("{start_night}\nconfirm\n{start_early}"), "[y/N]")
    expect read_file("week/plan.json") is none
    press(desk, "y\r", "Night is in the plan\nPossession Early")
  })
}

table Answer | text: Str {
  yes        | "yes"
  y          | " Y"
  no         | "No"
  n          | "n "
}

type Step = start(Slot) | worksite(Slot) | confirm(Answer) | discard
type Steps = List<Step> where it.size <= 5

fn Step.text(self) -> Text {
  match self {
    :start(n) => "possession P{n} Branch Ashby Quarry 2027-01-1{n} 23:00 05:30"
    :worksite(n) => "worksite W{n} 1m{n}ch 1m{n + 1}ch"
    :confirm(answer) => "confirm\n{answer.text}"
    :discard => "discard"
  }
}

fn script(steps: [Step]) -> Text { steps.map(step => step.text()).join("\n") }

test "a paste does what the same lines do in a pipe, as far as any Ctrl-C" (
  steps: Steps,
  unwanted: Steps,
) with scenarios {
  set_time_limit(120s)
  with_week(() => {
    // Unless they're stopped first, both reach a question that has no answer. The pipe ends there,
    // and the paste is interrupted.
    lines = "{Step.start(0).text()}\n{script(steps)}\ndiscard\n{start_night}\nconfirm"
    write_file("piped/network.txt", network_text)
    piped = run_command("piped", input: lines)

    desk = sit_down()
    pasted = paste("{lines}\n{script(unwanted)}")
    if piped.stdout.ends_with("{stopped}\n") {
      press(desk, pasted, "{stopped}\ndesk>")
    } else {
      press(desk, pasted, "Write Night to the plan?")
      press(desk, "\u{3}", "Night isn't confirmed")
    }

    desk.type_text("quit\r")
    expect desk.wait_for_exit(5s) == 0
    expect outcome("week", desk.stdout()) == outcome("piped", piped.stdout)
  })
}

test "a pipe stops when the line after `confirm` isn't an answer" with scenarios {
  with_week(() => {
    write_network(main_lines())
    expect type_lines([book_monday, "confirm"] + confirm_tuesday) == CommandResult {
      exit_code: 1,
      stdout: """
        {monday_with_relay}
        {monday_with_relay}
        No trains
        Write Monday to the plan? [y/N]
        Rejected: the line after `confirm` has to be yes or no
        {stopped}

        """,
    }

    expect type_lines(["plan", "show"]).stdout
      == "Monday is still open from last time\nThe plan is empty\n{monday_with_relay}\nNo trains\n"
  })
}

test "a pipe stops when its `possession` is rejected while a booking is open" with scenarios {
  with_week(() => {
    write_network(main_lines())
    _ = type_lines([book_monday])
    expect type_lines(each(confirm_tuesday + ["discard"], copy confirm_tuesday[..1]))
      == CommandResult {
        exit_code: 1,
        stdout: """
          Monday is still open from last time
          Rejected: Monday is still open; confirm or discard it
          {stopped}

          """,
      }

    expect type_lines(["plan", "show"]).stdout
      == "Monday is still open from last time\nThe plan is empty\n{monday_with_relay}\nNo trains\n"
  })
}

test "a paste is dropped when its `possession` is rejected while a booking is open" with scenarios {
  with_week(() => {
    write_network(main_lines())
    _ = type_lines([book_monday])
    desk = sit_down()
    press(desk, paste(confirm_tuesday.join("\n")), "confirm or discard it\n{stopped}\ndesk>")
    press(desk, "show\r", "{monday_with_relay}\nNo trains")
    desk.type_text("quit\r")
    expect desk.wait_for_exit(5s) == 0 and read_file("week/plan.json") is none
  })
}

test "lines that are typed one at a time carry on after any rejection" with scenarios {
  with_week(() => {
    _ = type_lines([start_night])
    (settings, answer) = each(("", "n"), ("TERM=dumb ", "maybe"))
    desk = start_command("{settings}week", has_terminal: true)
    press(desk, "{start_early}\r", "Rejected: Night is still open")
    press(desk, "confirm\r", "[y/N]")
    desk.type_text("{answer}\r")
    press(desk, "discard\r", "Discarded Night")
    expect not desk.stdout().contains("Stopped")
  })
}

test "a pipe carries on after a rejected train, or `possession` with no booking open"
    with scenarios {
  with_week(() => {
    write_network(main_lines())
    _ = type_lines([book_monday])
    clash = `possession Clash "Down Main" 11m 13m 2027-01-12 01:00 04:00`
    lines: [Str] = ["plan", "train Crane Relay Nowhere", "confirm", "yes", clash]
    expect type_lines(lines + confirm_sunday + ["plan"]) == CommandResult {
      exit_code: 1,
      stdout: """
        Monday is still open from last time
        The plan is empty
        Rejected: there's no worksite called Nowhere
        {monday_with_relay}
        No trains
        Write Monday to the plan? [y/N]
        Monday is in the plan
        Rejected: Monday already has 10m00ch to 12m00ch, 2027-01-11 23:00 to 05:30 next day
        {sunday_with_fence}
        {sunday_with_fence}
        No trains
        Write Sunday to the plan? [y/N]
        Sunday is in the plan
        {sunday_and_monday}

        """,
    }
  })
}

test "a pipe carries on after a stray yes or no, or a comment that can't be read" with scenarios {
  with_week(() => {
    stray = each(concat(["yes"]), concat([" Y"]), concat(["No "]), concat(["# caf", [u8(0xe9)]]))
    ran = run_command("week", input: concat([start_night, "\n", stray, "\ndiscard"]))
    expect ran.exit_code == 1 and ran.stdout.ends_with("Discarded Night\n")
  })
}

// A stray `possession` line may be spelled in any way, and have mistakes of its own.
table Spelling | text: Str {
  plain        | "possession"
  capitals     | "POSSESSION"
  indented     | "  Possession"
  quoted       | "\"possession\""
  amend        | "Amend"
  misspelled   | "posession"
  wordy_answer | "yes please"
}

table Operands | text: Str {
  good         | " Q Branch Ashby Quarry 2027-01-20 23:00 05:30"
  missing      | ""
  too_many     | " Q R Branch Ashby Quarry 2027-01-20 23:00 05:30"
  bad_date     | " Q Branch Ashby Quarry 2027-02-30 23:00 05:30"
  open_quote   | " \"Q Branch Ashby Quarry 2027-01-20 23:00 05:30"
  empty_quotes | " \"\" Branch Ashby Quarry 2027-01-20 23:00 05:30"
}

data Stray { spelling: Spelling, operands: Operands }

fn Stray.text(self) -> Text { "{@spelling.text}{@operands.text}" }

// Opens a booking, and expects `run` to leave it and the plan as they were. `run` returns what the
// desk printed, which has to be one rejection and then the stop.
fn expect_stop(run: fn() -> Text) {
  expect type_lines([start_night, "confirm", "y", script([:start(0), :worksite(0)])]).exit_code == 0
  (plan, kept, _) = outcome("week", "")
  printed = run()
  expect outcome("week", "") == (plan, kept, [])
  expect printed.count("Rejected: ") == 1 and printed.count(stopped) == 1
}

test "nothing in a pipe touches the open booking once its `possession` has been rejected" (
  stray: Stray,
  ending: [u8; 2]?,
  later: Steps,
) with scenarios {
  set_time_limit(120s)

  // The line may end in any bytes, but a line break or a ? would make it some other line.
  junk = ending.map(bytes => concat([" ", bytes.filter(byte => byte is not '\n' | '?')])) else []
  with_week(() => expect_stop(() => {
    ran = run_command("week", input: concat([stray.text(), junk, "\n", script(later)]))
    expect ran.exit_code == 1 and ran.stdout.ends_with("{stopped}\n")
    ran.stdout
  }))
}

test "nothing in a pipe touches the open booking once its answer has been rejected" (
  stray: Stray?,
  later: Steps,
) with scenarios {
  set_time_limit(120s)
  with_week(() => expect_stop(() => {
    ran = type_lines(["confirm", stray.map(line => line.text()) else "discard", script(later)])
    expect ran.exit_code == 1 and ran.stdout.ends_with("{stopped}\n")
    ran.stdout
  }))
}

test "nothing in a paste touches the open booking once its `possession` has been rejected" (
  stray: Stray,
  next: Step,
  later: Steps,
) with scenarios {
  set_time_limit(120s)
  with_week(() => expect_stop(() => {
    desk = sit_down()
    press(desk, paste("{stray.text()}\n{script([next] + later)}"), "{stopped}\ndesk>")
    desk.type_text("quit\r")
    expect desk.wait_for_exit(5s) == 0
    desk.stdout()
  }))
}

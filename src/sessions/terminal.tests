// The prompt at a terminal: Tab, the history, and questions that are answered by hand.
import server/scenarios { read_file, start_command, write_file }
import ../main { with_week }
import ../samples { network_text, start_night }
import ./driving { paste, press, screen, sit_down, type_lines, write_network }

test "at a terminal, Tab completes names and a yes writes the plan" with scenarios {
  with_week(() => {
    desk = sit_down()
    press(desk, "poss\t Night dm\t ash\t cot\t", `possession Night "Down Main" Ashby Cotes`)
    press(desk, " 2027-01-11 23:00 05:30\r", "protection distance 220y")
    press(desk, "worksite Relay bv\t+1ch 11m9ch\r", "11m01ch to 11m09ch")
    press(desk, "train Crane \t\r", "1. Crane at Relay")
    press(desk, "confirm\r", "Write Night to the plan?")
    press(desk, each("\r", "\u{3}", "n\r"), "Night isn't confirmed")
    expect read_file("week/plan.json") is none

    press(desk, "confirm\ry\r", "Night is in the plan")
    press(desk, "oops\r", "Rejected")
    desk.type_text("\u{4}")
    expect desk.wait_for_exit(5s) == 0
    expect type_lines(["plan Night"]).stdout.ends_with("1. Crane at Relay\n")
  })
}

test "at a terminal, `cancel` takes a typed or a pasted answer" with scenarios {
  with_week(() => {
    _ = type_lines([start_night, "confirm", "y"])
    desk = sit_down()
    press(desk, "canc\t ni\t\r", "Cancel Night?")
    press(desk, each("\r", "\u{3}", "n\r"), "Night stays in the plan")
    press(desk, paste("cancel Night\nyes"), "[y/N] yes\nNight is cancelled")
  })
}

test "Tab lists several matches, and doesn't lose what was typed" with scenarios {
  with_week(() => {
    write_network("{network_text}\nmarker \"Mill Lane\" 1m\nmarker \"Mill Pond Lane\" 1m9ch")
    desk = sit_down()
    press(desk, "possession P Branch lane\t", `"Mill Pond Lane"`)
    expect screen(desk).contains("possession P Branch lane")
    press(desk, "\t\r Quarry 2027-01-11 23:00 05:30\r", "Entry limit 1m00ch")
  })
}

test "Tab completes a possession that has only just been confirmed" with scenarios {
  with_week(() => {
    desk = sit_down()
    press(desk, "{start_night}\rconfirm\ry\r", "Night is in the plan")
    press(desk, "plan ni\t", "desk> plan Night")
  })
}

test "Tab offers a marker that has just been added to the network file" with scenarios {
  with_week(() => {
    desk = sit_down()
    write_network("{network_text}\nmarker Wharf 1m")
    press(desk, "possession P Branch wh\t", "possession P Branch Wharf")
  })
}

data Attempt { is_at_this_desk: Bool, is_confirmed: Bool }
type Attempts = List<Attempt> where it.size <= 3

test "Tab offers just what's in the plan now, whichever desk put it there" (attempts: Attempts)
    with scenarios {
  set_time_limit(120s)
  with_week(() => {
    desk = sit_down()
    for n, attempt in attempts {
      lines = [
        "possession Night{n} Branch Ashby Quarry 2027-01-1{n} 23:00 05:30",
        "worksite Relay{n} 1m 1m1ch",
        if attempt.is_confirmed { "confirm\ny" } else { "discard" },
      ].join("\n")
      reply = if attempt.is_confirmed { "Night{n} is in the plan" } else { "Discarded Night{n}" }
      if attempt.is_at_this_desk {
        press(desk, "{lines.replace("\n", "\r")}\r", reply)
      } else {
        expect type_lines([lines], "week --desk other").stdout.contains(reply)
      }

      // The full stop shows that both Tabs have been answered, and Ctrl-U clears the line.
      completed = if attempt.is_confirmed { "Night{n} Relay{n}" } else { "n{n} r{n}" }
      press(desk, "reuse n{n}\t r{n}\t.", "desk> reuse {completed}.")
      desk.type_text("\u{15}")
    }
  })
}

test "a plan that can't be read at Tab stops the desk once the line is entered" with scenarios {
  with_week(() => {
    desk = sit_down()
    write_file("week/plan.json", "\{")
    press(desk, "possession P dm\t", `possession P "Down Main"`)
    press(desk, "\r", "desk: plan.json: ")
    expect desk.wait_for_exit(5s) == 2 and read_file("week/plan.json") == "\{"
  })
}

test "the last session's lines come back with Up" with scenarios {
  with_week(() => {
    first = sit_down()
    press(first, "{start_night}\r", "protection distance")
    press(first, "discard\r", "Discarded")
    first.signal(:term)
    expect first.wait_for_exit(1s) is not none

    press(sit_down(), "\u{1b}[A\u{1b}[A\r", "protection distance")
  })
}

test "a terminal that can't be drawn on still takes plain lines" with scenarios {
  with_week(() => {
    desk = start_command("TERM=dumb week", has_terminal: true)
    desk.type_text("{start_night}\rconfirm\ry\rquit\r")
    expect desk.wait_for_exit(5s) == 0 and desk.stdout().contains("Night is in the plan")
  })
}

// Runs a desk in memory, with no files and no planner, for desk.tests and the models.
import ./desk { Desk }
import ./report

pub fn said(edit desk: Desk, line: Str) -> Text {
  :say(text) = desk.run(line) else panic("the command has a reply")
  text
}

// Runs the line, and says yes to any question. Returns what was printed before that question.
pub fn run_with_yes(edit desk: Desk, line: Str) -> Text {
  match desk.run(line) {
    :cancel(shown, preview) => {
      desk.plan.cancel(shown)
      preview
    }
    :confirm => {
      ready = desk.ready_booking()
      preview = report.preview(ready, desk.plan)
      desk.plan.add_or_amend(ready, "main")
      desk.booking = none
      preview
    }
    else => ""
  }
}

// Runs the lines, and then confirms the booking.
pub fn book(edit desk: Desk, lines: [Text] = []) {
  for line in lines + ["confirm"] { _ = run_with_yes(edit desk, line) }
}

pub fn lines_with(text: Str, part: Str) -> List<Text> {
  text.lines().filter(line => line.contains(part)).map(line => "{line}")
}

pub fn links_in(text: Str) -> List<Text> { lines_with(text, " reuses ") }

// Returns the `reuses` lines of a possession that's in the plan.
pub fn links_of(edit desk: Desk, name: Str) -> List<Text> {
  links_in(said(edit desk, "plan {name}"))
}

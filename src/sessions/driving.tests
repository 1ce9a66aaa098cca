// How the tests in this folder drive the desk: through a pipe that ends, through one that stays
// open, or at a terminal.
import extra/tui
import server/scenarios {
  CommandResult, HostProcess, becomes_true, read_file, run_command, start_command, write_file,
}

pub fn type_lines(lines: [Str], arguments: Str = "week") -> CommandResult {
  run_command(arguments, input: lines.join("\n"))
}

// Each line of the transcript that starts with > is piped in, and the others are what's printed.
pub fn expect_session(exit_code: u8, transcript: Str, arguments: Str = "week") {
  typed = transcript.lines().filter_map(line => line.strip_prefix("> "))
  printed = transcript.lines().filter(line => not line.starts_with("> "))
  expect type_lines(typed, arguments)
    == CommandResult { exit_code, stdout: "{printed.join("\n")}\n" }
}

// Pipes in the lines, and waits for the desk to have printed this last.
pub fn send(desk: HostProcess, lines: Str, ending: Str) {
  desk.type_text("{lines}\n")
  _ = becomes_true(5s, () => desk.stdout().ends_with("{ending}\n"))
  expect desk.stdout().ends_with("{ending}\n")
}

// Takes a desk that has an open booking as far as `confirm`'s question, or leaves it just short of
// that. Returns the line that comes next.
pub fn approach_question(desk: HostProcess, is_asked: Bool, question: Str) -> Text {
  if not is_asked { return "confirm" }

  send(desk, "confirm", "{question} [y/N]")
  "yes"
}

pub fn screen(desk: HostProcess) -> Text {
  var pane = tui.Pane.new(80, 24, 0)
  _ = pane.push(desk.terminal_output().bytes)
  pane.frame(0).text()
}

// Types the keys, and waits for the screen to show the text.
pub fn press(desk: HostProcess, keys: Str, expected: Str) {
  desk.type_text(keys)
  _ = becomes_true(5s, () => screen(desk).contains(expected))
  expect screen(desk).contains(expected)
}

pub fn sit_down() -> HostProcess {
  desk = start_command("week", has_terminal: true)
  press(desk, "", "desk>")
  desk
}

pub fn paste(lines: Str) -> Text { "\u{1b}[200~{lines}\u{1b}[201~\r" }

pub fn write_network(text: Str) { write_file("week/network.txt", text) }

// Returns the folder's plan and kept booking, and the rejections that were printed.
pub fn outcome(week: Str, printed: Str) -> (Text?, Text?, List<Text>) {
  (
    read_file("{week}/plan.json"),
    read_file("{week}/desks/main/booking.json"),
    printed.lines().filter_map(line => line.cut_text("Rejected: ").1.map(reason => "{reason}")),
  )
}

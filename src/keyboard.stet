// Where the planner's lines and answers come from: a line editor on a terminal, or else plain
// lines.
import io
import screen_io
import system
import terminal
import extra/prompt
import extra/term_ui
import ./commands { Verb }
import ./completion { Completion }

// `pasted` holds the lines that are still to come from a paste of several.
pub type Keyboard { editor: prompt.Input?, pasted: Deque<Text> = Deque() }

// The line that was read for this command's question is neither a yes nor a no.
pub data NotAnAnswer { asker: Verb }

pub fn Keyboard.plain() -> Keyboard { Keyboard { editor: none } }

pub fn Keyboard.with_editor(take history: List<Text>) -> Keyboard {
  var editor = prompt.Input.new("desk> ", history)
  editor.show_suggestions = true
  Keyboard { editor }
}

// Returns none once the input has ended. At Tab, `complete` is given the line up to the cursor.
pub fn Keyboard.next_line(edit self, complete: fn(Str) -> Completion) -> List<u8>? {
  while @pasted.is_empty() {
    edit editor = @editor else return read_plain_line()
    typed = read_edited_line(edit editor, complete) catch terminal.NoTerminal(_) {
      @editor = none
      continue
    }

    match typed {
      :text(text) => for line in text.lines() { @pasted.push_back(line) }
      :interrupted => {}
      :eof => return none
    }
  }

  @pasted.pop_front().map(line => copy line.bytes)
}

// Returns true if any lines of a paste were still to come.
pub fn Keyboard.drop_paste(edit self) -> Bool {
  had_more = not @pasted.is_empty()
  @pasted.clear()
  had_more
}

fn read_plain_line() -> List<u8>? { io.read_stdin_line(system.no_limit) }

fn read_edited_line(
  edit editor: prompt.Input,
  complete: fn(Str) -> Completion,
) -> prompt.LineResult {
  terminal.prompt(screen => with screen_io.ScreenIo = screen {
    editor.read(before_cursor => completions(before_cursor, complete))
  })
}

fn completions(before_cursor: Str, complete: fn(Str) -> Completion) -> term_ui.Completions {
  line_start = before_cursor.find_last('\n').map(at => at + 1) else 0
  found = complete(before_cursor[line_start..])
  term_ui.Completions { start: line_start + found.start, candidates: found.choices }
}

// Returns true only for a clear yes.
pub fn Keyboard.agrees(edit self, asker: Verb, question: Str) -> Bool {
  if @editor is not none { return @agrees_at_terminal(question) }

  Console.print("{question} [y/N]")
  answer = read_plain_line() else return false
  if answer.trim().is_empty() { return false }
  read_yes_or_no(answer) else fail NotAnAnswer { asker }
}

fn Keyboard.agrees_at_terminal(edit self, question: Str) -> Bool {
  // A paste may bring its own answer, as a pipe does.
  if @pasted.first() is some(answer) and read_yes_or_no(answer) is some(is_yes) {
    Console.print("{question} [y/N] {answer.trim()}")
    _ = @pasted.pop_front()
    return is_yes
  }

  terminal.prompt(screen => with screen_io.ScreenIo = screen {
    prompt.confirm(question, false) catch _ {
      // Ctrl-C is a no, and stops a paste, whose other lines weren't meant for this booking.
      @pasted.clear()
      false
    }
  })
}

pub fn read_yes_or_no(answer: [u8]) -> Bool? {
  match answer.trim().lower_ascii().utf8_lossy() {
    "y" | "yes" => true
    "n" | "no" => false
    else => none
  }
}

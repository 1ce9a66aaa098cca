// Rejects a line, and decides whether that stops a script, which is a pipe or a paste. A script is
// stopped when its later lines may not be meant for the booking that's open, and in two cases only.
part of main

// The first case: a booking is open, and the line may have been meant to open another.
fn Session.reject_command(edit self, line: [u8], rejection: Rejection) {
  text = line.utf8_lossy()
  Console.print(@desk.reject(text, rejection))
  if @desk.booking is not none and may_open_booking(text) { @stop_script() }
}

// The second case: a question has taken some other line for its answer. `line` is the one that
// asked.
fn Session.reject_answer(edit self, line: [u8], unclear: NotAnAnswer) {
  rejection = Rejection { reason: "the line after `{unclear.asker.name}` has to be yes or no" }
  Console.print(@desk.reject(line.utf8_lossy(), rejection))
  @stop_script()
}

// This goes by the first word, whatever else is wrong with the line. An unknown command may be a
// misspelling of one that opens a booking.
fn may_open_booking(line: Str) -> Bool {
  // A yes or no is left over whenever the line that would have asked for it is rejected.
  if words.is_comment(line) or keyboard.read_yes_or_no(line) is not none { return false }

  word = words.scan(line).words.first() else return false
  verb = commands.find(word.text) catch _ { return true }
  verb is :possession | :amend
}

// A pipe ends, and a paste loses its other lines. A planner who is typing has seen the rejection,
// and carries on.
fn Session.stop_script(edit self) {
  if not @is_at_terminal { @is_over = true }
  if @is_over or @keyboard.drop_paste() {
    Console.print("Stopped: the rest of the input wasn't run")
  }
}

// Where the planner's lines and answers come from.
import io
import system
import ./words { Rejection }

pub type Keyboard {}

pub fn Keyboard.new() -> Keyboard { Keyboard {} }

// Returns none once the input has ended.
pub fn Keyboard.next_line(self) -> List<u8>? { io.read_stdin_line(system.no_limit) }

// Returns true only for a clear yes.
pub fn Keyboard.agrees(self, question: Str) -> Bool {
  Console.print("{question} [y/N]")
  answer = (@next_line() else return false).trim().lower_ascii().utf8_lossy()
  match answer {
    "y" | "yes" => true
    "n" | "no" | "" => false
    else => fail Rejection { reason: "the line after `confirm` has to be yes or no" }
  }
}

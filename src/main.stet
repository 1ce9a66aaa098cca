// The possession booking desk: reads commands a line at a time, and prints the replies.
import cli
import io
import system
import ./desk { Desk, Reply }
import ./network
import ./words { Rejection }

// Books railway possessions. Type `help` at the desk for its commands.
data Options {
  folder: cli.File,  // has network.txt
}

Options is cli.Cli { folder as "FOLDER" }

fn answer(edit desk: Desk, typed: [u8]) -> Reply {
  line = typed.utf8()
    else return :say(desk.reject(typed.utf8_lossy(), Rejection { reason: "the line isn't UTF-8" }))
  desk.run(line) catch rejection { :say(desk.reject(line, rejection)) }
}

// Returns how many lines were rejected.
fn run(options: Options) -> Int {
  text = io.read_text("{options.folder.path()}/network.txt")
  var desk = Desk { network: network.parse(text) }, input = io.stdin()
  while input.read_line() is some(line) {
    reply = answer(edit desk, line)

    match reply {
      :nothing => {}
      :say(message) => Console.print(message)
      :quit => break
    }
  }

  desk.rejected.size
}

fn main() -> u8 {
  options = cli.read<Options>("desk") catch e { return cli.report(e) }
  rejected = run(options) catch e {
    return match e {
      Rejection(mistake) =>
        io.report(2, "desk: network.txt: {system.unquoted_line(mistake.reason)}")
      io.Error(failure) => io.report(2, "desk: {failure}")
    }
  }

  if rejected > 0 { 1 } else { 0 }
}

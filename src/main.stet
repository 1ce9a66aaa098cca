// The possession booking desk: reads commands a line at a time, and prints the replies.
part rejecting

import cli
import io
import system
import ./booking { Booking, Version }
import ./commands
import ./completion
import ./desk { Desk }
import ./folder { Damaged, DeskInUse, Folder, Swapped }
import ./keyboard { Keyboard, NotAnAnswer }
import ./report
import ./words { Rejection, quote }

// The plan is written only after a yes to the question that was asked about that booking.
claim before Folder.write_to_plan(_, _, _) inside Session.confirm {
  last Keyboard.agrees returned true
}

// What's written is the booking that has just been checked against the network and the plan.
claim before Folder.write_to_plan(_, confirmed, _) inside Session.confirm {
  last Desk.ready_booking returned ready and identical(ready, confirmed)
}

// It fits the network file, as that was read after the yes.
claim before Folder.write_to_plan(_, confirmed, current) inside Session.confirm {
  (after Keyboard.agrees(_, _, _) returned true { io.read_text returned _ })
    and last io.read_text returned text
    and current.source == text
    and any line in current.lines { desk.fits_line(confirmed, line) }
}

// A possession is cancelled only after a yes to the question that was asked about it.
claim before Folder.cancel_in_plan(_, _) inside Session.cancel {
  last Keyboard.agrees returned true
}

claim never uses files except [
  files.read,
  Folder.open,
  Folder.keep_booking,
  Folder.add_to_history,
  Folder.write_to_plan,
  Folder.cancel_in_plan,
]

// Books railway possessions. Type `help` at the desk for its commands.
data Options {
  folder: cli.File,     // has network.txt, and gets plan.json
  desk: Text = "main",  // each desk keeps its own open booking
}

Options is cli.Cli { folder as "FOLDER", desk as "--desk NAME" }

unique type Session {
  desk: Desk,
  folder: Folder,
  keyboard: Keyboard,
  is_at_terminal: Bool,
  is_over: Bool = false,
}

fn Session.open(options: Options) -> Session {
  (week, plan, network) = folder.open_week(options.folder.path(), options.desk)
  is_at_terminal = Terminal.is_terminal(:input)
  keyboard = if is_at_terminal { Keyboard.with_editor(week.history()) } else { Keyboard.plain() }
  Session { desk: Desk { network, plan }, folder: week, keyboard, is_at_terminal }
}

// The booking is saved first, so that whatever the planner has been told survives a crash.
fn Session.say(edit self, message: Str) {
  @folder.keep_booking(@desk.booking)
  Console.print(message)
}

fn Session.run(edit self) {
  if @is_at_terminal {
    Console.print("Tab completes names, and `help` lists the commands.")
  }

  if @folder.kept_booking() is some(kept) { @say(@desk.resume(kept, @folder.desk_name)) }

  while not @is_over and @next_line() is some(line) {
    if @is_at_terminal { @folder.add_to_history(line.utf8_lossy()) }
    @folder.catch_up(edit @desk.plan, edit @desk.network)
    @answer(line) catch e {
      match e {
        Rejection(rejection) => @reject_command(line, rejection)
        NotAnAnswer(unclear) => @reject_answer(line, unclear)
        else => fail e
      }
    }
  }
}

fn Session.next_line(edit self) -> List<u8>? {
  @keyboard.next_line(typed => {
    // The files may have changed since the last line. If the plan can't be read, that's reported
    // when this line is entered.
    @folder.catch_up(edit @desk.plan, edit @desk.network) catch _ {}
    completion.complete(@desk, typed)
  })
}

fn Session.answer(edit self, typed: [u8]) {
  line = typed.utf8() else fail Rejection { reason: "the line isn't UTF-8" }
  if completion.answer_query(@desk, line) is some(choices) { return Console.print(choices) }

  match @desk.run(line) {
    :nothing => {}
    :say(message) => @say(message)
    :confirm => @confirm()
    :cancel(shown, preview) => @cancel(shown, preview)
    :quit => @is_over = true
  }
}

fn Session.confirm(edit self) {
  // The booking leaves the desk only once it's in the plan, and a yes is never ignored.
  claim is_left_open(@desk.booking, old @desk.booking) or Folder.write_to_plan returned _
  claim before Folder.keep_booking(_, kept) {
    is_left_open(kept, old @desk.booking) or Folder.write_to_plan returned _
  }

  claim if succeeds {
    after Keyboard.agrees(_, _, _) returned true { Folder.write_to_plan returned _ }
  }

  // It's checked twice, and what's written is still the work that the planner was asked about.
  claim before Folder.write_to_plan(_, confirmed, _) { is_left_open(confirmed, old @desk.booking) }

  name = quote(@desk.open_booking().possession.name)
  Console.print(report.preview(@recheck_booking(), @desk.plan))
  if not @keyboard.agrees(:confirm, report.question(@desk.open_booking())) {
    return Console.print("{name} isn't confirmed, and is still open")
  }

  // The planner may have taken a long time to answer.
  ready = @recheck_booking()
  @folder.write_to_plan(ready, @desk.network)
  @desk.booking = none
  @say(report.written(ready))
}

fn Session.cancel(edit self, shown: Version, preview: Str) {
  claim before Folder.cancel_in_plan(_, version) { version == shown }
  claim if succeeds {
    after Keyboard.agrees(_, _, _) returned true { Folder.cancel_in_plan returned _ }
  }

  claim identical(@desk.booking, old @desk.booking)

  name = quote(shown.possession.name)
  Console.print(preview)
  if not @keyboard.agrees(:cancel, "Cancel {name}?") {
    return Console.print("{name} stays in the plan")
  }

  @folder.cancel_in_plan(shown)
  Console.print("{name} is cancelled")
}

// Any booking that was open still is, with at most a new protection distance, and no other has been
// opened.
spec fn is_left_open(now: Booking?, before: Booking?) -> Bool {
  if before is some(was) {
    now is some(open) and open.is_same_but_for_protection(was)
  } else {
    now is none
  }
}

// Reads the plan and the network file again, and returns the open booking if it still fits them.
fn Session.recheck_booking(edit self) -> Booking {
  @folder.refresh_plan(edit @desk.plan)
  @desk.plan.check_amendment_current(@desk.open_booking())
  @folder.refresh_network(edit @desk.network, @desk.plan) catch e {
    match e {
      Damaged(damaged) => fail Rejection { reason: damaged.message() }
      io.Error(error) => fail Rejection { reason: "{error}" }
      Swapped(swapped) => fail swapped
    }
  }

  @desk.prepare_to_confirm()
  @folder.keep_booking(@desk.booking)
  @desk.ready_booking()
}

fn run(options: Options) -> u8 {
  var session = Session.open(options)
  session.run()

  // A script needs to know if anything was rejected. A person has already seen it.
  if session.is_at_terminal or session.desk.rejected.is_empty() { 0 } else { 1 }
}

fn main() -> u8 {
  options = cli.read<Options>("desk") catch e { return cli.report(e) }
  run(options) catch e {
    message = match e {
      Damaged(damaged) => damaged.message()
      DeskInUse(_) => "the desk {quote(options.desk)} is in use; open another with --desk NAME"
      Swapped(_) => "the folder has been moved or replaced since this desk opened it"
      else => "{e}"
    }

    io.report(2, "desk: {system.unquoted_line(message)}")
  }
}

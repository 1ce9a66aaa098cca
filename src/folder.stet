// The week's folder, which several desks may share. It has the network file, the plan, and a folder
// for each desk, with the booking that's open there and the lines that were typed.
import io
import json { Json }
import extra/prompt
import ./booking { Booking, Version }
import ./network { Network }
import ./plan { Plan }
import ./words { quote }

const max_history_lines = 10_000

// A file can be read, but what's in it can't be used. The desk never writes over such a file.
pub data Damaged { file: Text, reason: Text }

pub fn Damaged.message(self) -> Text { "{@file}: {@reason}" }

pub data DeskInUse {}

// The path no longer leads to the folder that was opened, as when the weeks are rolled over.
pub data Swapped {}

// The text of a network file that can't be used with the plan as it stands, and why.
data Refused { text: Text, damaged: Damaged }

// The desk's own files are reached through `desk`, which stays the same folder if it's moved. The
// shared ones may be links, so they're reached by path, and each use needs a `check_in_place`.
//
// The two lists of bytes are what the files held when they were last read or written.
pub unique type Folder {
  path: Path,
  pub readonly desk_name: Text,
  week: io.Folder,
  desk: io.Folder,
  _desk_lock: io.Lock,
  plan_bytes: List<u8>? = none,
  booking_bytes: List<u8>? = none,
  refused_network: Refused? = none,
}

// Opens the named desk, and returns its folder with the plan and the network that are there.
pub fn open_week(path: Path, desk_name: Str) -> (Folder, Plan, Network) {
  claim if succeeds {
    last io.read_text returned contents and result.2.source == contents
  }

  // The text is parsed first, so that no desk is added to a folder without a good network file.
  text = read_network_file(path)
  var in_use = parse_network(text), plan = Plan.new()
  var week = Folder.open(path, desk_name)
  week.refresh_plan(edit plan)
  week.load_network(text, edit in_use, plan)
  (week, plan, in_use)
}

// Takes the named desk for as long as the result is kept, so that two planners can't write over
// each other's open booking.
fn Folder.open(path: Path, desk_name: Str) -> Folder {
  desk = io.Folder.open_or_create(desk_path(path, desk_name))
  lock = desk.lock(0s) catch io.Error { reason: :busy, .. } { fail DeskInUse {} }
  Folder { path, desk_name, week: io.Folder.open_to_edit(path), desk, _desk_lock: lock }
}

fn desk_path(path: Path, desk_name: Str) -> Path { "{path}/desks/{desk_name}" }

// The desk's folder counts too, since a week can be rolled over by moving all that's in its folder.
fn Folder.check_in_place(self) {
  if not is_same_folder(@path, @week) or not is_same_folder(desk_path(@path, @desk_name), @desk) {
    fail Swapped {}
  }
}

fn is_same_folder(path: Path, opened: io.Folder) -> Bool {
  io.stat(path) is some(found) and opened.stat() is some(held) and found.is_same_file(held)
}

// Brings `in_use` up to date with the network file. If the file can't be used, this fails and
// leaves it as it was.
pub fn Folder.refresh_network(edit self, edit in_use: Network, plan: Plan) {
  claim if succeeds { last io.read_text returned text and in_use.source == text }
  claim if fails { identical(in_use, old in_use) }

  text = read_network_file(@path)
  @check_in_place()
  @load_network(text, edit in_use, plan)
}

// Every network that a desk uses has come through here. A large one is slow to parse, so that's
// done only when the text is new.
fn Folder.load_network(edit self, text: Str, edit in_use: Network, plan: Plan) {
  if text == in_use.source { return check_network_covers(in_use, plan) }
  if @refused_network is some(refused) and refused.text == text { fail refused.damaged }

  {
    current = parse_network(text)
    check_network_covers(current, plan)
    in_use = current
  } catch damaged {
    @refused_network = Refused { text, damaged }
    fail damaged
  }
}

fn read_network_file(path: Path) -> Text { io.read_text("{path}/network.txt") }

fn parse_network(text: Str) -> Network {
  network.parse(text) catch e { fail Damaged { file: "network.txt", reason: e.reason } }
}

fn check_network_covers(network: Network, plan: Plan) {
  if plan.unknown_line(network) is some(line) {
    fail Damaged { file: "network.txt", reason: "it lacks {quote(line)}, which the plan uses" }
  }
}

// Brings `plan` up to date with what any desk has done to it since the last call.
pub fn Folder.refresh_plan(edit self, edit plan: Plan) {
  saved: List<u8>? = io.read("{@path}/plan.json") catch io.Error { reason: :missing, .. } { none }
  @check_in_place()
  if saved == @plan_bytes { return }

  plan = decode_plan(saved)
  @plan_bytes = saved

  // A network file that was refused for lacking a line may do now, if the plan no longer uses it.
  @refused_network = none
}

// Reads the plan and the network file again. If the network file can't be used, `in_use` stays as
// the last good one, and it's left to `confirm` to say why.
pub fn Folder.catch_up(edit self, edit plan: Plan, edit in_use: Network) {
  @refresh_plan(edit plan)
  @refresh_network(edit in_use, plan) catch e {
    if e is Swapped(_) { fail Swapped {} }
  }
}

// The plan is read again under a lock, so this rejects a booking that another desk has got ahead
// of.
pub fn Folder.write_to_plan(self, confirmed: Booking, network: Network) {
  @update_plan((edit plan) => {
    plan.check_amendment_current(confirmed)
    plan.check_lines_known(network)
    plan.add_or_amend(confirmed, @desk_name)
  })
}

// This too reads the plan again under the lock, so of two desks that answer at once, one is
// rejected.
pub fn Folder.cancel_in_plan(self, shown: Version) {
  @update_plan((edit plan) => { plan.cancel(shown) })
}

// The folder is checked once the plan is locked, so that no other week's is changed, and again
// afterwards, so that a booking isn't cleared unless it went into this one.
fn Folder.update_plan<E>(self, change: readonly fn(edit Plan) fails E) {
  io.update("{@path}/plan.json", saved => {
    @check_in_place()
    var plan = decode_plan(saved)
    change(edit plan)
    encode(plan)
  })

  @check_in_place()
}

// Returns the booking that was left open at this desk.
pub fn Folder.kept_booking(edit self) -> Booking? {
  @booking_bytes = @read_desk_file("booking.json")
  json.decode_saved<Booking>(try @booking_bytes) catch e {
    fail Damaged { file: "this desk's booking.json", reason: "{e}" }
  }
}

pub fn Folder.keep_booking(edit self, open: Booking?) {
  bytes = open.map(booking => encode(booking))
  if bytes == @booking_bytes { return }

  if bytes is some(contents) {
    @desk.save("booking.json", contents)
  } else {
    // The booking may be going because it's in the plan. If an earlier session was stopped as it
    // wrote that, the plan's new file can be read but wouldn't yet survive a power cut.
    @week.sync()
    @desk.remove("booking.json")
  }

  @booking_bytes = bytes
}

pub fn Folder.history(self) -> List<Text> {
  prompt.parse_history(@read_desk_file("history") else [], max_history_lines)
}

pub fn Folder.add_to_history(self, line: Str) {
  @desk.append_lines("history", prompt.encode_history_entry(line))
}

fn encode<T: Json>(value: T) -> List<u8> { "{json.pretty(json.encode(value))}\n".into_bytes() }

fn decode_plan(saved: [u8]?) -> Plan {
  contents = saved else return Plan.new()
  json.decode_saved<Plan>(contents) catch e { fail Damaged { file: "plan.json", reason: "{e}" } }
}

fn Folder.read_desk_file(self, name: Str) -> List<u8>? {
  @desk.read(name) catch io.Error { reason: :missing, .. } { none }
}

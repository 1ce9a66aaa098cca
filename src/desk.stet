// What each command does. This module reads and writes nothing itself.
import idmap { Id }
import ./booking { Booking, Limits, Origin, Possession, Version, Worksite }
import ./commands { Verb }
import ./edits
import ./hours { Hours }
import ./mileage { Stretch }
import ./names
import ./network { Line, Network }
import ./plan { Plan }
import ./report
import ./words { Rejected, Rejection, quote }

// `booking` is the one that's being worked on, which isn't in the plan yet.
pub data Desk {
  network: Network,
  plan: Plan = Plan.new(),
  booking: Booking? = none,
  rejected: List<Rejected> = [],
}

// After `confirm` or `cancel`, the caller asks the planner, and then changes the plan.
pub type Reply = nothing | say(Text) | confirm | cancel(Version, preview: Text) | quit

// A command works on this copy of the open booking, which is kept unless the command is rejected.
data Draft { booking: Booking? }

// What the planner is shown once a command has been carried out. The whole booking is worded last,
// since it may yet take on a new protection distance.
type Answer = whole_booking | text(Text)

pub fn Desk.run(edit self, line: Str) -> Reply {
  // A rejected line leaves the booking, and all the rest of the desk, exactly as it was.
  claim if fails { identical(self, old self) }

  // So does one that asks a question, since it may yet be rejected.
  claim if succeeds and result is not :say(_) { identical(self, old self) }

  // No line changes the plan by itself, not even `confirm` or `cancel`.
  claim identical(@plan, old @plan) and identical(@network, old @network)

  typed = words.split(line)
  verb = commands.find(typed.first() else return :nothing)
  match (verb, typed[1..]) {
    (:confirm, []) => :confirm
    (:cancel, [name]) => @propose_cancelling(name)
    (:quit, []) => :quit
    (_, operands) => :say(@carry_out(verb, operands))
  }
}

// Gives the booking its line's current protection distance. If the line has gone or a worksite is
// too near, the booking keeps the distance that it has, and `fitted_to_network` says why.
//
// The three functions below are the only times when this happens: as a desk opens, with a command
// that's carried out, and when `confirm` has read the network file. So a rejected command, `cancel`
// and `quit` leave the distance alone. (`possession` and `limits` start from the current one.)
fn take_on_protection(edit booking: Booking?, network: Network) {
  claim if old booking is some(was) { booking is some(now) and now.is_same_but_for_protection(was) }

  edit open = booking else return
  protection = line_of(network, open.possession).protection catch _ { return }
  open.set_protection(protection) catch _ {}
}

// Takes up the booking that an earlier session left, and returns what to tell the planner.
pub fn Desk.resume(edit self, kept: Booking, desk_name: Str) -> Text {
  // Harm: kept work leaves the desk only if the plan has all of it.
  claim @plan.has_all_of(kept)
    or (@booking is some(open)
      and open.as_confirmed().is_same_but_for_protection(kept.as_confirmed())
      and open.amends == kept.amends)

  // That session was stopped after it wrote the plan, and before it cleared the desk.
  if @plan.was_written(kept, desk_name) { return report.written(kept) }

  @booking = kept
  @plan.note_links(edit @open_booking())  // An older release kept only the ids.
  take_on_protection(edit @booking, @network)
  report.still_open(kept, @misfit(kept))
}

fn Desk.carry_out(edit self, verb: Verb, operands: [Text]) -> Text {
  claim identical(self, Desk { ..old self, booking: @booking })

  // The network may have changed since the last line, and this one goes by its current distance.
  var draft = Draft { booking: @booking }
  take_on_protection(edit draft.booking, @network)
  answer = @obey(edit draft, verb, operands)

  // The command may have opened an amendment, or dealt with the last worksite that was too near.
  take_on_protection(edit draft.booking, @network)
  message = match take answer {
    :whole_booking => report.booking_text(draft.open(), @plan)
    :text(text) => text
  }

  @booking = draft.booking
  message
}

// The caller saves the booking before it asks for `ready_booking`. After a crash, a kept booking is
// known to be in the plan only if it has the distance that was written.
pub fn Desk.prepare_to_confirm(edit self) { take_on_protection(edit @booking, @network) }

fn Desk.obey(self, edit draft: Draft, verb: Verb, operands: [Text]) -> Answer {
  match (verb, operands) {
    (:possession, [name, line_name, entry, far, date, start, end]) =>
      @start_booking(edit draft, name, line_name, entry, far, hours.parse(date, start, end))
    (:worksite, [name, from, to, ..]) =>
      @add_worksite(edit draft.open(), name, from, to, operands[3..])
    (:reuse, [possession, worksite]) => @reuse(edit draft, possession, worksite, none)
    (:reuse, [possession, worksite, name]) => @reuse(edit draft, possession, worksite, name)
    (:train, [name, _, ..]) => add_train(edit draft.open(), name, operands[1..])
    (:move, [name, from, to]) => @move_worksite(edit draft.open(), name, from, to)
    (:remove, [kind, name]) if names.are_same(kind, "worksite") =>
      remove_worksite(edit draft.open(), name)
    (:remove, [kind, name]) if names.are_same(kind, "train") =>
      remove_train(edit draft.open(), name)
    (:limits, [entry, far]) => @change_limits(edit draft.open(), entry, far)
    (:hours, [date, start, end]) => @change_hours(edit draft.open(), date, start, end)
    (:show, []) => :whole_booking
    (:rejected, []) => :text(report.rejections(@rejected))
    (:plan, []) => :text(@with_warnings(report.plan_text(@plan), @plan.by_start()))
    (:plan, [name]) => :text(@confirmed_text(@plan.bookings.at(@plan.find(name))))
    (:amend, [name]) => @start_amendment(edit draft, name)
    (:discard, []) => discard(edit draft)
    (:help, []) => :text(commands.help())
    else => fail verb.misused()
  }
}

// Remembers that the line was rejected, and returns what to tell the planner.
pub fn Desk.reject(edit self, line: Str, rejection: Rejection) -> Text {
  claim identical(@booking, old @booking)

  @rejected.push(Rejected { line: line.trim(), reason: rejection.reason })
  report.rejection(rejection)
}

fn Desk.confirmed_text(self, booked: Booking) -> Text {
  @with_warnings(report.booking_text(booked, @plan), [booked])
}

fn Desk.propose_cancelling(self, name: Str) -> Reply {
  claim if succeeds {
    result is :cancel(shown, _)
      and names.are_same(shown.possession.name, name)
      and @plan.is_current(shown)
  }

  id = @plan.find(name)
  lines = [@confirmed_text(@plan.bookings.at(id))] + report.lost_links(@plan, id, [])
  :cancel(@plan.version(id), lines.join("\n"))
}

fn Desk.with_warnings(self, text: Str, shown: [Booking]) -> Text {
  var lines: List<Text> = [text]
  lines.append(shown.filter_map(booked => report.warning(booked, try @misfit(booked))))
  lines.join("\n")
}

// Returns why the booking no longer fits the network, which is what a warning is about.
fn Desk.misfit(self, booked: Booking) -> Rejection? {
  // There's no reason exactly when the network has the line, and the possession is safe on it.
  claim (result is none)
    == (@network.lines.first_where(line => line.name.matches(booked.possession.line)) is some(line)
      and is_on(line, booked.possession.limits.stretch())
      and every site in booked.worksites.values {
        booked.possession.limits.clear_by(site.stretch, line.protection)
      })

  _ = @fitted_to_network(booked) catch problem { return problem }
  none
}

pub fn Desk.open_booking(self) -> edit Booking fails Rejection { @booking else fail none_is_open() }

fn Draft.open(self) -> edit Booking fails Rejection { @booking else fail none_is_open() }

fn none_is_open() -> Rejection {
  Rejection { reason: "no booking is open; start one with `possession`" }
}

fn Draft.check_none_open(self) {
  if @booking is some(open) {
    fail Rejection { reason: "{quote(open.possession.name)} is still open; confirm or discard it" }
  }
}

fn Desk.start_amendment(self, edit draft: Draft, name: Str) -> Answer {
  // What's opened is a copy of the possession with that name, and can replace only that version.
  claim if succeeds {
    draft.booking is some(open)
      and open.amends is some(shown)
      and names.are_same(shown.possession.name, name)
      and @plan.is_current(shown)
      and open.as_confirmed().is_same_but_for_protection(@plan.bookings.at(shown.id).as_confirmed())
  }

  draft.check_none_open()
  id = @plan.find(name)
  draft.booking = @plan.bookings.at(id).as_amendment_of(@plan.version(id))
  @plan.note_links(edit draft.open())
  :whole_booking
}

fn Desk.start_booking(
  self,
  edit draft: Draft,
  name: Str,
  line_name: Str,
  entry_place: Str,
  far_place: Str,
  hours: Hours,
) -> Answer {
  draft.check_none_open()
  line = @network.line(line_name)
  possession = Possession {
    name,
    line: line.name,
    limits: locate_limits(line, entry_place, far_place),
    hours,
    protection: line.protection,
  }

  @plan.check_name_and_track_free(possession)
  draft.booking = Booking.new(possession)
  :text(report.heading(possession))
}

fn locate_limits(line: Line, entry_place: Str, far_place: Str) -> Limits {
  entry = line.locate(entry_place)
  far = line.locate(far_place)
  if entry == far {
    fail Rejection { reason: "its two limits are at the same mileage" }
  }

  Limits { entry, far }
}

fn Desk.change_limits(self, edit open: Booking, entry_place: Str, far_place: Str) -> Answer {
  // The booking ends up on its line, with the distance that the network gives now.
  claim if succeeds {
    any line in @network.lines { fits_line(open, line) }
  }

  line = line_of(@network, open.possession)
  limits = locate_limits(line, entry_place, far_place)
  @plan.check_track_free(Possession { ..open.possession, limits }, open.replaces())
  edits.set_limits(edit open, limits, line.protection)
  :whole_booking
}

fn Desk.change_hours(self, edit open: Booking, date: Str, start: Str, end: Str) -> Answer {
  wanted = Possession { ..open.possession, hours: hours.parse(date, start, end) }
  @plan.check_track_free(wanted, open.replaces())
  open.set_hours(wanted.hours)
  :whole_booking
}

fn locate_stretch(line: Line, from: Str, to: Str) -> Stretch {
  Stretch.between(line.locate(from), line.locate(to))
    else fail Rejection { reason: "its two ends are at the same mileage" }
}

fn Desk.add_worksite(
  self,
  edit open: Booking,
  name: Str,
  from: Str,
  to: Str,
  trains: [Text],
) -> Answer {
  claim if fails { identical(open, old open) }

  line = line_of(@network, open.possession)
  site = Worksite { name, stretch: locate_stretch(line, from, to) }
  @book_worksite(edit open, site, trains)
  row = report.one_worksite(open, site)
  :text(if trains.is_empty() { row } else { "{row}\n{report.entry_order(open)}" })
}

fn Desk.move_worksite(self, edit open: Booking, name: Str, from: Str, to: Str) -> Answer {
  // The worksite that was named is all that moves, and it keeps the distance that the network
  // gives.
  claim if succeeds {
    any id: Id<Worksite> {
      edits.is_called(old open, id, name)
        and open.worksites.get(id) is some(site)
        and open.is_after_move(old open, id, site.stretch)
        and any line in @network.lines {
          line.name.matches(open.possession.line)
            and open.possession.limits.clear_by(site.stretch, line.protection)
        }
    }
  }

  claim if fails { identical(open, old open) }

  id = edits.find_worksite(open, name)
  line = line_of(@network, open.possession)
  var moved = copy open
  edits.move_worksite(edit moved, id, locate_stretch(line, from, to), line.protection)
  @plan.check_move(open, moved, id)
  open = moved
  :whole_booking
}

fn Desk.reuse(
  self,
  edit draft: Draft,
  possession_name: Str,
  worksite_name: Str,
  new_name: Str?,
) -> Answer {
  booking_id = @plan.find(possession_name)
  earlier = @plan.bookings.at(booking_id)
  if draft.booking?.replaces() == booking_id {
    fail Rejection { reason: "{quote(earlier.possession.name)} can't reuse its own worksites" }
  }

  worksite_id = edits.find_worksite(earlier, worksite_name)
  original = earlier.worksites.at(worksite_id)
  edit open = draft.open()
  if not earlier.possession.line.matches(open.possession.line) {
    fail Rejection {
      reason: "{quote(original.name)} is on another line, {quote(earlier.possession.line.text)}",
    }
  }

  site = Worksite {
    name: new_name else original.name,
    stretch: original.stretch,
    origin: Origin { booking: booking_id, worksite: worksite_id },
  }

  @book_worksite(edit open, site, [])
  @plan.note_links(edit open)
  :text(report.one_worksite(open, site))
}

fn Desk.book_worksite(self, edit open: Booking, site: Worksite, trains: [Text]) {
  // A new worksite keeps the distance that the network gives now, whatever the booking began with.
  claim if succeeds {
    any line in @network.lines {
      line.name.matches(open.possession.line)
        and open.possession.limits.clear_by(site.stretch, line.protection)
    }
  }

  claim if fails { identical(open, old open) }

  protection = line_of(@network, open.possession).protection
  edits.add_worksite(edit open, site, trains, protection)
}

fn add_train(edit open: Booking, name: Str, worksite_names: [Text]) -> Answer {
  require worksite_names.size > 0

  edits.add_train(edit open, name, worksite_names)
  :text(report.entry_order(open))
}

fn remove_worksite(edit open: Booking, name: Str) -> Answer {
  edits.remove_worksite(edit open, name)
  :text(report.removed("worksite", name))
}

fn remove_train(edit open: Booking, name: Str) -> Answer {
  edits.remove_train(edit open, name)
  :text(report.removed("train", name))
}

fn discard(edit draft: Draft) -> Answer {
  message = report.discarded(draft.open())
  draft.booking = none
  :text(message)
}

fn line_of(network: Network, possession: Possession) -> read Line {
  claim succeeds == any line in network.lines { line.name.matches(possession.line) }

  network.lines.first_where(line => line.name.matches(possession.line))
    else fail Rejection { reason: "the network no longer has {quote(possession.line.text)}" }
}

// The network file may have been changed since the booking was made.
fn Desk.fitted_to_network(self, take kept: Booking) -> Booking {
  line = line_of(@network, kept.possession)

  // The worksites are between the limits, so they're on the line if the limits are.
  for limit in [kept.possession.limits.entry, kept.possession.limits.far] {
    if not line.reaches(limit) {
      fail Rejection {
        reason: "its limit at {mileage.format(limit)} is now beyond the end of {quote(line.name.text)}",
      }
    }
  }

  var current = kept
  current.set_protection(line.protection) catch unprotected {
    fail Rejection {
      reason: "the protection distance is now {line.protection}y, "
        + "and {quote(unprotected.site.name)} is nearer than that to a limit",
    }
  }

  current
}

// Returns the open booking, unless a change to the plan or the network has ruled it out.
pub fn Desk.ready_booking(self) -> Booking {
  claim if succeeds {
    any line in @network.lines { fits_line(result, line) }
  }

  claim if succeeds {
    @booking is some(open) and result.is_same_but_for_protection(open)
  }

  claim if succeeds { @plan.has_room_for(result) }

  // Nothing else stands in the way of confirming it.
  claim if @booking is some(open)
      and line_of(@network, open.possession) returns line
      and is_on(line, open.possession.limits.stretch())
      and (every site in open.worksites.values {
        open.possession.limits.clear_by(site.stretch, line.protection)
      })
      and @plan.unknown_line(@network) is none
      and @plan.has_room_for(open) {
    succeeds
  }

  open = @fitted_to_network(@open_booking())
  @plan.check_lines_known(@network)
  @plan.check_name_track_and_links(open)
  open
}

// The booking has this line's protection distance, and has no limit or worksite beyond its ends.
pub spec fn fits_line(booking: Booking, line: Line) -> Bool {
  line.name.matches(booking.possession.line)
    and line.protection == booking.possession.protection
    and is_on(line, booking.possession.limits.stretch())
    and every site in booking.worksites.values { is_on(line, site.stretch) }
}

spec fn is_on(line: Line, stretch: Stretch) -> Bool {
  (any marker in line.markers { marker.position <= stretch.low })
    and any marker in line.markers { stretch.high <= marker.position }
}

// What each command does. This module reads and writes nothing itself.
import idmap { Id }
import ./booking { Booking, Limits, Origin, Possession, Version, Worksite }
import ./commands { Verb }
import ./edits
import ./hours { Hours }
import ./mileage { Stretch }
import ./names
import ./network { Line, Network }
import ./plan { Plan }
import ./report
import ./words { Rejected, Rejection, quote }

// `booking` is the one that's being worked on, which isn't in the plan yet.
pub data Desk {
  network: Network,
  plan: Plan = Plan.new(),
  booking: Booking? = none,
  rejected: List<Rejected> = [],
}

// After `confirm` or `cancel`, the caller asks the planner, and then changes the plan.
pub type Reply = nothing | say(Text) | confirm | cancel(Version, preview: Text) | quit

// Takes up the booking that an earlier session left, and returns what to tell the planner.
pub fn Desk.resume(edit self, kept: Booking, desk_name: Str) -> Text {
  // Harm: kept work leaves the desk only if the plan has all of it.
  claim @plan.has_all_of(kept)
    or (@booking is some(open)
      and open.as_confirmed().is_same_but_for_protection(kept.as_confirmed())
      and open.amends == kept.amends)

  // That session was stopped after it wrote the plan, and before it cleared the desk.
  if @plan.was_written(kept, desk_name) { return report.written(kept) }

  @booking = kept
  @plan.note_links(edit @open_booking())  // An older release kept only the ids.
  @update_protection()
  report.still_open(kept, @misfit(kept))
}

fn Desk.line_of(self, possession: Possession) -> read Line {
  claim succeeds == any line in @network.lines { line.name.matches(possession.line) }

  @network.lines.first_where(line => line.name.matches(possession.line))
    else fail Rejection { reason: "the network no longer has {quote(possession.line.text)}" }
}

// Gives the open booking its line's current protection distance. If the line has gone or a worksite
// is too near, the booking keeps the distance that it has, and `fitted_to_network` says why.
pub fn Desk.update_protection(edit self) {
  claim if old @booking is some(was) {
    @booking is some(now) and now.is_same_but_for_protection(was)
  }

  protection = @line_of(@open_booking().possession).protection catch _ { return }
  @open_booking().set_protection(protection) catch _ {}
}

// The network file may have been changed since the booking was made.
fn Desk.fitted_to_network(self, take kept: Booking) -> Booking {
  line = @line_of(kept.possession)

  // The worksites are between the limits, so they're on the line if the limits are.
  for limit in [kept.possession.limits.entry, kept.possession.limits.far] {
    if not line.reaches(limit) {
      fail Rejection {
        reason: "its limit at {mileage.format(limit)} is now beyond the end of {quote(line.name.text)}",
      }
    }
  }

  var current = kept
  current.set_protection(line.protection) catch unprotected {
    fail Rejection {
      reason: "the protection distance is now {line.protection}y, "
        + "and {quote(unprotected.site.name)} is nearer than that to a limit",
    }
  }

  current
}

pub fn Desk.run(edit self, line: Str) -> Reply {
  // A rejected line leaves the booking, and all the rest of the desk, exactly as it was.
  claim if fails { identical(self, old self) }

  // So does one that asks a question, since it may yet be rejected.
  claim if succeeds and result is not :say(_) { identical(self, old self) }

  // No line changes the plan by itself, not even `confirm` or `cancel`.
  claim identical(@plan, old @plan) and identical(@network, old @network)

  // The network may have changed since the last line, and this one goes by its current distance.
  before = copy @booking
  @update_protection()
  reply = @obey(line) catch rejection {
    @booking = before
    fail rejection
  }

  if reply is not :say(_) { @booking = before }
  reply
}

fn Desk.obey(edit self, line: Str) -> Reply {
  claim identical(self, Desk { ..old self, booking: @booking })

  typed = words.split(line)
  verb = commands.find(typed.first() else return :nothing)
  operands = typed[1..]
  match (verb, operands) {
    (:possession, [name, line_name, entry, far, date, start, end]) => {
      :say(@start_booking(name, line_name, entry, far, hours.parse(date, start, end)))
    }
    (:worksite, [name, from, to, ..]) => :say(@add_worksite(name, from, to, operands[3..]))
    (:reuse, [possession, worksite]) => :say(@reuse(possession, worksite, none))
    (:reuse, [possession, worksite, name]) => :say(@reuse(possession, worksite, name))
    (:train, [name, _, ..]) => :say(@add_train(name, operands[1..]))
    (:move, [name, from, to]) => :say(@move_worksite(name, from, to))
    (:remove, [kind, name]) if names.are_same(kind, "worksite") => :say(@remove_worksite(name))
    (:remove, [kind, name]) if names.are_same(kind, "train") => :say(@remove_train(name))
    (:limits, [entry, far]) => :say(@change_limits(entry, far))
    (:hours, [date, start, end]) => :say(@change_hours(date, start, end))
    (:show, []) => :say(report.booking_text(@open_booking(), @plan))
    (:rejected, []) => :say(report.rejections(@rejected))
    (:confirm, []) => :confirm
    (:plan, []) => :say(@with_warnings(report.plan_text(@plan), @plan.by_start()))
    (:plan, [name]) => :say(@confirmed_text(@plan.bookings.at(@plan.find(name))))
    (:amend, [name]) => :say(@start_amendment(name))
    (:cancel, [name]) => @propose_cancelling(name)
    (:discard, []) => :say(@discard())
    (:help, []) => :say(commands.help())
    (:quit, []) => :quit
    else => fail verb.misused()
  }
}

// Remembers that the line was rejected, and returns what to tell the planner.
pub fn Desk.reject(edit self, line: Str, rejection: Rejection) -> Text {
  claim identical(@booking, old @booking)

  @rejected.push(Rejected { line: line.trim(), reason: rejection.reason })
  report.rejection(rejection)
}

fn Desk.confirmed_text(self, booked: Booking) -> Text {
  @with_warnings(report.booking_text(booked, @plan), [booked])
}

fn Desk.propose_cancelling(self, name: Str) -> Reply {
  claim if succeeds {
    result is :cancel(shown, _)
      and names.are_same(shown.possession.name, name)
      and @plan.is_current(shown)
  }

  id = @plan.find(name)
  lines = [@confirmed_text(@plan.bookings.at(id))] + report.lost_links(@plan, id, [])
  :cancel(@plan.version(id), lines.join("\n"))
}

fn Desk.with_warnings(self, text: Str, shown: [Booking]) -> Text {
  var lines: List<Text> = [text]
  lines.append(shown.filter_map(booked => report.warning(booked, try @misfit(booked))))
  lines.join("\n")
}

// Returns why the booking no longer fits the network, which is what a warning is about.
fn Desk.misfit(self, booked: Booking) -> Rejection? {
  // There's no reason exactly when the network has the line, and the possession is safe on it.
  claim (result is none)
    == (@network.lines.first_where(line => line.name.matches(booked.possession.line)) is some(line)
      and is_on(line, booked.possession.limits.stretch())
      and every site in booked.worksites.values {
        booked.possession.limits.clear_by(site.stretch, line.protection)
      })

  _ = @fitted_to_network(booked) catch problem { return problem }
  none
}

pub fn Desk.open_booking(self) -> edit Booking fails Rejection {
  @booking else fail Rejection { reason: "no booking is open; start one with `possession`" }
}

fn Desk.check_none_open(self) {
  if @booking is some(open) {
    fail Rejection { reason: "{quote(open.possession.name)} is still open; confirm or discard it" }
  }
}

fn Desk.start_amendment(edit self, name: Str) -> Text {
  // What's opened is a copy of the possession with that name, and can replace only that version.
  claim if succeeds {
    @booking is some(open)
      and open.amends is some(shown)
      and names.are_same(shown.possession.name, name)
      and @plan.is_current(shown)
      and open.as_confirmed().is_same_but_for_protection(@plan.bookings.at(shown.id).as_confirmed())
  }

  @check_none_open()
  id = @plan.find(name)
  @booking = @plan.bookings.at(id).as_amendment_of(@plan.version(id))
  @plan.note_links(edit @open_booking())
  @update_protection()
  report.booking_text(@open_booking(), @plan)
}

fn Desk.start_booking(
  edit self,
  name: Str,
  line_name: Str,
  entry_place: Str,
  far_place: Str,
  hours: Hours,
) -> Text {
  @check_none_open()
  line = @network.line(line_name)
  possession = Possession {
    name,
    line: line.name,
    limits: locate_limits(line, entry_place, far_place),
    hours,
    protection: line.protection,
  }

  @plan.check_name_and_track_free(possession)
  @booking = Booking.new(possession)
  report.heading(possession)
}

fn locate_limits(line: Line, entry_place: Str, far_place: Str) -> Limits {
  entry = line.locate(entry_place)
  far = line.locate(far_place)
  if entry == far {
    fail Rejection { reason: "its two limits are at the same mileage" }
  }

  Limits { entry, far }
}

fn Desk.change_limits(edit self, entry_place: Str, far_place: Str) -> Text {
  // The booking ends up on its line, with the distance that the network gives now.
  claim if succeeds {
    @booking is some(open) and any line in @network.lines { fits_line(open, line) }
  }

  line = @line_of(@open_booking().possession)
  limits = locate_limits(line, entry_place, far_place)
  @plan.check_track_free(
    Possession { ..@open_booking().possession, limits },
    @open_booking().replaces(),
  )
  edits.set_limits(edit @open_booking(), limits, line.protection)
  report.booking_text(@open_booking(), @plan)
}

fn Desk.change_hours(edit self, date: Str, start: Str, end: Str) -> Text {
  wanted = Possession { ..@open_booking().possession, hours: hours.parse(date, start, end) }
  @plan.check_track_free(wanted, @open_booking().replaces())
  @open_booking().set_hours(wanted.hours)
  report.booking_text(@open_booking(), @plan)
}

fn locate_stretch(line: Line, from: Str, to: Str) -> Stretch {
  Stretch.between(line.locate(from), line.locate(to))
    else fail Rejection { reason: "its two ends are at the same mileage" }
}

fn Desk.add_worksite(edit self, name: Str, from: Str, to: Str, trains: [Text]) -> Text {
  claim if fails { identical(self, old self) }

  line = @line_of(@open_booking().possession)
  site = Worksite { name, stretch: locate_stretch(line, from, to) }
  @book_worksite(site, trains)
  open = @open_booking()
  row = report.one_worksite(open, site)
  if trains.is_empty() { row } else { "{row}\n{report.entry_order(open)}" }
}

fn Desk.move_worksite(edit self, name: Str, from: Str, to: Str) -> Text {
  // The worksite that was named is all that moves, and it keeps the distance that the network
  // gives.
  claim if succeeds {
    old @booking is some(was) and @booking is some(now) and any id: Id<Worksite> {
      edits.is_called(was, id, name)
        and now.worksites.get(id) is some(site)
        and now.is_after_move(was, id, site.stretch)
        and any line in @network.lines {
          line.name.matches(now.possession.line)
            and now.possession.limits.clear_by(site.stretch, line.protection)
        }
    }
  }

  claim if fails { identical(self, old self) }

  id = edits.find_worksite(@open_booking(), name)
  line = @line_of(@open_booking().possession)
  var moved = copy @open_booking()
  edits.move_worksite(edit moved, id, locate_stretch(line, from, to), line.protection)
  @plan.check_move(@open_booking(), moved, id)
  @booking = moved
  @update_protection()
  report.booking_text(@open_booking(), @plan)
}

fn Desk.reuse(edit self, possession_name: Str, worksite_name: Str, new_name: Str?) -> Text {
  booking_id = @plan.find(possession_name)
  earlier = @plan.bookings.at(booking_id)
  if @booking is some(open) and open.replaces() == booking_id {
    fail Rejection { reason: "{quote(earlier.possession.name)} can't reuse its own worksites" }
  }

  worksite_id = edits.find_worksite(earlier, worksite_name)
  original = earlier.worksites.at(worksite_id)
  if not earlier.possession.line.matches(@open_booking().possession.line) {
    fail Rejection {
      reason: "{quote(original.name)} is on another line, {quote(earlier.possession.line.text)}",
    }
  }

  site = Worksite {
    name: new_name else original.name,
    stretch: original.stretch,
    origin: Origin { booking: booking_id, worksite: worksite_id },
  }

  @book_worksite(site, [])
  @plan.note_links(edit @open_booking())
  report.one_worksite(@open_booking(), site)
}

fn Desk.book_worksite(edit self, site: Worksite, trains: [Text]) {
  // A new worksite keeps the distance that the network gives now, whatever the booking began with.
  claim if succeeds {
    @booking is some(open) and any line in @network.lines {
      line.name.matches(open.possession.line)
        and open.possession.limits.clear_by(site.stretch, line.protection)
    }
  }

  claim if fails { identical(self, old self) }

  protection = @line_of(@open_booking().possession).protection
  edits.add_worksite(edit @open_booking(), site, trains, protection)
}

fn Desk.add_train(edit self, name: Str, worksite_names: [Text]) -> Text {
  require worksite_names.size > 0

  edits.add_train(edit @open_booking(), name, worksite_names)
  report.entry_order(@open_booking())
}

fn Desk.remove_worksite(edit self, name: Str) -> Text {
  edits.remove_worksite(edit @open_booking(), name)
  @update_protection()
  report.removed("worksite", name)
}

fn Desk.remove_train(edit self, name: Str) -> Text {
  edits.remove_train(edit @open_booking(), name)
  report.removed("train", name)
}

// Returns the open booking, unless a change to the plan or the network has ruled it out.
pub fn Desk.ready_booking(self) -> Booking {
  claim if succeeds {
    any line in @network.lines { fits_line(result, line) }
  }

  claim if succeeds {
    @booking is some(open) and result.is_same_but_for_protection(open)
  }

  claim if succeeds { @plan.has_room_for(result) }

  // Nothing else stands in the way of confirming it.
  claim if @booking is some(open)
      and @line_of(open.possession) returns line
      and is_on(line, open.possession.limits.stretch())
      and (every site in open.worksites.values {
        open.possession.limits.clear_by(site.stretch, line.protection)
      })
      and @plan.unknown_line(@network) is none
      and @plan.has_room_for(open) {
    succeeds
  }

  open = @fitted_to_network(@open_booking())
  @plan.check_lines_known(@network)
  @plan.check_name_track_and_links(open)
  open
}

// The booking has this line's protection distance, and has no limit or worksite beyond its ends.
pub spec fn fits_line(booking: Booking, line: Line) -> Bool {
  line.name.matches(booking.possession.line)
    and line.protection == booking.possession.protection
    and is_on(line, booking.possession.limits.stretch())
    and every site in booking.worksites.values { is_on(line, site.stretch) }
}

spec fn is_on(line: Line, stretch: Stretch) -> Bool {
  (any marker in line.markers { marker.position <= stretch.low })
    and any marker in line.markers { stretch.high <= marker.position }
}

fn Desk.discard(edit self) -> Text {
  message = report.discarded(@open_booking())
  @booking = none
  message
}

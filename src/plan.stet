// The week's plan: the bookings that have been confirmed.
part links

import idmap { Id, IdMap }
import json { Json }
import ./booking { Booking, LinkNote, Origin, Possession, Version, Worksite }
import ./mileage { Stretch }
import ./names { LineName }
import ./network { Network }
import ./words { Rejection, quote }

// A removal disturbs the order of `bookings`, so a cancellation first records it in `past_order`.
// That keeps the ids of the cancelled possessions too. `amended_at` lists the desk that made each
// of a possession's amendments.
pub type Plan {
  pub readonly bookings: IdMap<Booking> = IdMap.new(),
  past_order: List<Id<Booking>> = [],
  amended_at: Map<Id<Booking>, List<Text>> = Map(),
}
  // No track is handed over to two possessions at once.
  // allow(slow-guard): a week has hundreds of possessions at most, and only the desk writes them
  claim every i in 0..@bookings.values.size {
    every j in 0..i {
      not clash(@bookings.values[i].possession, @bookings.values[j].possession)
    }
  }
  // A reused worksite's origin is in the plan, and is the same track.
  // allow(slow-guard): the inner loop visits each worksite just once
  claim every booked in @bookings.values {
    every site in booked.worksites.values { finds_origin(@bookings, booked.possession, site) }
  }

// Reading a plan tests its claims and those of its bookings, so an unsafe one can't be loaded.
pub Plan is Json { is_saved = true }

fn clash(one: Possession, other: Possession) -> Bool {
  one.limits.stretch().overlaps(other.limits.stretch())
    and one.hours.overlaps(other.hours)
    and one.line.matches(other.line)
}

pub fn Plan.new() -> Plan { Plan {} }

// Returns the id of each possession that has ever been confirmed, from the first to the last.
fn Plan.all_ids(self) -> List<Id<Booking>> { Set.of(@past_order + @bookings.ids()).keys() }

// The same, without those that have been cancelled.
fn Plan.ids(self) -> List<Id<Booking>> {
  claim every id: Id<Booking> { result.has(id) == @bookings.has(id) }

  @all_ids().filter(id => @bookings.has(id))
}

pub fn Plan.possession_names(self) -> List<Text> {
  @ids().map(id => @bookings.at(id).possession.name)
}

// Returns the bookings in the order in which their possessions are taken.
pub fn Plan.by_start(self) -> List<Booking> {
  @ids().map(id => @bookings.at(id)).sorted_by(booked => booked.possession.hours.start_ms())
}

pub fn Plan.find(self, name: Str) -> Id<Booking> {
  @ids()[names.find(@possession_names(), name, "confirmed possession")]
}

pub fn Plan.version(self, id: Id<Booking>) -> Version {
  require @bookings.has(id)

  // Harm: no difference but a link can hide between two possessions with the same version.
  claim result.id == id
    and result.possession == @bookings.at(id).possession
    and result.trains == @bookings.at(id).trains
  claim every site_id: Id<Worksite> {
    if @bookings.at(id).worksites.get(site_id) is some(site) {
      result.worksites.has((site_id, site.name, site.stretch))
    }
  }

  claim every listed in result.worksites {
    @bookings.at(id).worksites.get(listed.0) is some(site)
      and listed == (listed.0, site.name, site.stretch)
  }

  booked = @bookings.at(id)
  worksites = booked.worksites.ids().map(site_id => {
    site = booked.worksites.at(site_id)
    (site_id, site.name, site.stretch)
  })

  times_amended = @times_amended(id)
  Version { id, times_amended, possession: booked.possession, worksites, trains: booked.trains }
}

fn Plan.times_amended(self, id: Id<Booking>) -> Size { @amended_at.get(id)?.size else 0 }

pub spec fn Plan.is_current(self, shown: Version) -> Bool {
  @bookings.has(shown.id) and @version(shown.id) == shown
}

// Fails if the possession has been amended or cancelled since this version of it was shown.
pub fn Plan.check_version_current(self, shown: Version) {
  if not @bookings.has(shown.id) or @version(shown.id) != shown {
    fail Rejection {
      reason: "{quote(shown.possession.name)} has been amended or cancelled since it was shown",
    }
  }
}

// The same for the version that an amendment would replace. A new booking always passes.
pub fn Plan.check_amendment_current(self, open: Booking) {
  if open.amends is some(shown) { @check_version_current(shown) }
}

// The plan has this work just as it was kept, except for links whose originals have left.
pub spec fn Plan.has_all_of(self, kept: Booking) -> Bool {
  @accounts_for_links(kept) and any booked in @bookings.values {
    keeps_all_but_lost_links(booked, kept.as_confirmed(), @bookings)
  }
}

// True if the kept work has been written. The file may have been replaced since, so only the work
// itself shows that, and an amendment also has to be this desk's: another may have made the same.
pub fn Plan.was_written(self, kept: Booking, desk_name: Str) -> Bool {
  claim if result { @has_all_of(kept) }

  @check_links(kept) catch _ { return false }
  var work = kept.as_confirmed()
  drop_lost_links(edit work, @bookings)
  shown = kept.amends else return @bookings.values.any(booked => booked.is_same_but_for_notes(work))
  @bookings.get(shown.id) is some(booked)
    and booked.is_same_but_for_notes(work)
    and @amended_at.get(shown.id)?.get(shown.times_amended) is some(winner)
    and winner == desk_name
}

// Returns a line that's in the plan but not in the network. If a line were renamed unnoticed, its
// track could be booked a second time under the new name.
pub fn Plan.unknown_line(self, network: Network) -> Text? {
  claim (result is none) == every booked in @bookings.values {
    any line in network.lines { line.name.matches(booked.possession.line) }
  }

  @bookings.values
    .first_where(booked => not network.lines.any(line => line.name.matches(booked.possession.line)))
    .map(booked => booked.possession.line.text)
}

// Fails if another desk has booked a line from a different version of the network file.
pub fn Plan.check_lines_known(self, network: Network) {
  if @unknown_line(network) is some(line) {
    fail Rejection {
      reason: "the plan now uses {quote(line)}, which wasn't in the network when it was last read; "
        + "confirm again",
    }
  }
}

// No confirmed possession has this one's name, or any of its track in its hours, unless it's the
// one that's being replaced.
pub spec fn Plan.is_free(self, possession: Possession, replaced: Id<Booking>?) -> Bool {
  every id: Id<Booking> {
    if id != replaced and @bookings.get(id) is some(booked) {
      not names.are_same(booked.possession.name, possession.name)
        and not clash(possession, booked.possession)
    }
  }
}

// The booking's name and track are free, it moves no worksite that the plan reuses, and its own
// links are good.
pub spec fn Plan.has_room_for(self, booking: Booking) -> Bool {
  @is_free(booking.possession, booking.replaces())
    and @is_at_reusers(booking)
    and @accounts_for_links(booking)
}

fn Plan.ids_except(self, replaced: Id<Booking>?) -> List<Id<Booking>> {
  @ids().filter(id => id != replaced)
}

pub fn Plan.check_name_and_track_free(self, possession: Possession, replaced: Id<Booking>? = none) {
  claim succeeds == @is_free(possession, replaced)

  taken = @ids_except(replaced).map(id => @bookings.at(id).possession.name)
  names.check_unused(taken, possession.name, "confirmed possession")
  @check_track_free(possession, replaced)
}

pub fn Plan.check_track_free(self, possession: Possession, replaced: Id<Booking>?) {
  claim succeeds == every id: Id<Booking> {
    if id != replaced and @bookings.get(id) is some(booked) {
      not clash(possession, booked.possession)
    }
  }

  if @ids_except(replaced).first_where(id => clash(possession, @bookings.at(id).possession))
      is some(id) {
    other = @bookings.at(id).possession
    fail Rejection {
      reason: "{quote(other.name)} already has {other.limits.stretch().text()}, {other.hours.text()}",
    }
  }
}

// Fails unless the booking could go into the plan now. In order, this checks that its name and its
// track are free, that each worksite that it reuses is in place or lost, and that it moves no
// worksite that the plan reuses.
pub fn Plan.check_name_track_and_links(self, open: Booking) {
  claim succeeds == @has_room_for(open)

  @check_name_and_track_free(open.possession, open.replaces())
  @check_links(open)
  @check_at_reusers(open, open.worksites.ids())
}

pub fn Plan.add_or_amend(edit self, confirmed: Booking, desk_name: Str) {
  if confirmed.amends is none { @add(confirmed) } else { @amend(confirmed, desk_name) }
}

pub fn Plan.add(edit self, confirmed: Booking) {
  require confirmed.amends is none

  claim succeeds == (old self).has_room_for(confirmed)
  claim if succeeds {
    @bookings.values.last() is some(added)
      and identical(@bookings.values, old @bookings.values + [added])
      and keeps_all_but_lost_links(added, confirmed, old @bookings)
  }

  // An open booking at any desk may hold the id of one that's here.
  claim every id: Id<Booking> {
    if (old @bookings).has(id) {
      @bookings.has(id) and identical(@bookings.at(id), (old @bookings).at(id))
    }
  }

  claim if fails { identical(self, old self) }

  @check_name_track_and_links(confirmed)
  var booking = confirmed.as_confirmed()
  drop_lost_links(edit booking, @bookings)
  prove are_apart(@bookings)
  _ = @bookings.add(booking)
  proof apart_by_position(@bookings)
}

pub fn Plan.amend(edit self, amendment: Booking, desk_name: Str) {
  claim succeeds
    == (amendment.amends is some(shown)
      and (old self).is_current(shown)
      and (old self).has_room_for(amendment))
  claim if succeeds {
    amendment.amends is some(shown)
      and @bookings.get(shown.id) is some(now)
      and keeps_all_but_lost_links(now, amendment.as_confirmed(), @bookings)
      and @keeps_all_but(shown.id, old self)
  }

  // Harm: another possession never loses its link to a worksite that the amendment keeps.
  claim if succeeds
      and amendment.amends is some(shown)
      and amendment.possession.line.matches(shown.possession.line) {
    every id: Id<Booking> {
      every site_id: Id<Worksite> {
        if id != shown.id
            and (old @bookings).get(id) is some(was)
            and was.worksites.get(site_id) is some(site)
            and site.origin is some(origin)
            and (origin.booking != shown.id or amendment.worksites.has(origin.worksite)) {
          @bookings.get(id) is some(now) and now.worksites.get(site_id) == site
        }
      }
    }
  }

  // Harm: of two desks that were shown the same version, only the first gets its way.
  claim if succeeds and amendment.amends is some(shown) { not @is_current(shown) }
  claim if fails { identical(self, old self) }

  shown = amendment.amends else panic("a new booking is added, and replaces nothing")
  @check_version_current(shown)
  @check_name_track_and_links(amendment)
  var changed = copy @bookings
  changed.at(shown.id) = amendment.as_confirmed()
  @bookings = without_lost_links(changed)
  proof apart_by_position(@bookings)
  @amended_at.get_or_insert(shown.id, []).push(desk_name)
}

// Every other possession is as it was, except for its links to worksites that have gone.
spec fn Plan.keeps_all_but(self, changed: Id<Booking>, before: Plan) -> Bool {
  every id: Id<Booking> {
    if id != changed {
      @bookings.has(id) == before.bookings.has(id)
        and @amended_at.get(id) == before.amended_at.get(id)
        and if @bookings.has(id) {
          keeps_all_but_lost_links(@bookings.at(id), before.bookings.at(id), @bookings)
        }
    }
  }
}

pub fn Plan.cancel(edit self, shown: Version) {
  claim succeeds == (old self).is_current(shown)
  claim if succeeds {
    not @bookings.has(shown.id) and @keeps_all_but(shown.id, old self)
  }

  claim if fails { identical(self, old self) }

  @check_version_current(shown)
  var rest = copy @bookings
  _ = rest.remove(shown.id)
  prove are_apart(rest)
  @past_order = @all_ids()
  @bookings = without_lost_links(rest)
  proof apart_by_position(@bookings)
}

// The plan's rule on clashes, by id. Unlike a position, an id stays the same through a removal.
spec fn are_apart(bookings: IdMap<Booking>) -> Bool {
  every one: Id<Booking> {
    every other: Id<Booking> {
      if one != other and bookings.has(one) and bookings.has(other) {
        not clash(bookings.at(one).possession, bookings.at(other).possession)
      }
    }
  }
}

proof fn apart_by_position(bookings: IdMap<Booking>) {
  require are_apart(bookings)
  claim every i in 0..bookings.values.size {
    every j in 0..i {
      not clash(bookings.values[i].possession, bookings.values[j].possession)
    }
  }

  prove every i in 0..bookings.values.size {
    bookings.has(bookings.id_at(i)) and bookings.position_of(bookings.id_at(i)) == i
  }
}

// Harm: signallers are never asked to give the same yard of track to two possessions at one moment.
pub proof fn track_has_one_holder(plan: Plan, i: Size, j: Size, yard: Int, ms: Int) {
  require j < i < plan.bookings.values.size

  spec one = plan.bookings.values[i].possession
  spec other = plan.bookings.values[j].possession
  claim not (names.are_same(one.line.text, other.line.text)
    and holds(one, yard, ms)
    and holds(other, yard, ms))
}

// Harm: a planner is never told that track is taken unless both possessions would hold some yard
// of the same line at some moment.
pub proof fn only_real_clashes_count(one: Possession, other: Possession) {
  require clash(one, other)

  spec yard = max(one.limits.stretch().low, other.limits.stretch().low)
  spec ms = max(one.hours.start_ms(), other.hours.start_ms())
  claim one.line.matches(other.line) and holds(one, yard, ms) and holds(other, yard, ms)
}

spec fn holds(possession: Possession, yard: Int, ms: Int) -> Bool {
  (possession.limits.entry <= yard) != (possession.limits.far <= yard)
    and possession.hours.start_ms() <= ms < possession.hours.end_ms()
}

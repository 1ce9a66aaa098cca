// The week's plan: the bookings that have been confirmed.
import idmap { Id, IdMap }
import json { Json }
import ./booking { Booking, Origin, Original, Possession, Version, Worksite }
import ./mileage { Stretch }
import ./names { LineName }
import ./network { Network }
import ./words { Rejection, quote }

// A removal disturbs the order of `bookings`, so a cancellation first records it in `past_order`.
// That keeps the ids of the cancelled possessions too. `amended_at` lists the desk that made each
// of a possession's amendments.
pub type Plan {
  pub readonly bookings: IdMap<Booking> = IdMap.new(),
  past_order: List<Id<Booking>> = [],
  amended_at: Map<Id<Booking>, List<Text>> = Map(),
}
  // No track is handed over to two possessions at once.
  // allow(slow-guard): a week has hundreds of possessions at most, and only the desk writes them
  claim every i in 0..@bookings.values.size {
    every j in 0..i {
      not clash(@bookings.values[i].possession, @bookings.values[j].possession)
    }
  }
  // A reused worksite's origin is in the plan, and is the same track.
  // allow(slow-guard): the inner loop visits each worksite just once
  claim every booked in @bookings.values {
    every site in booked.worksites.values { finds_origin(@bookings, booked.possession, site) }
  }

// Reading a plan tests its claims and those of its bookings, so an unsafe one can't be loaded.
pub Plan is Json { is_saved = true }

fn clash(one: Possession, other: Possession) -> Bool {
  one.limits.stretch().overlaps(other.limits.stretch())
    and one.hours.overlaps(other.hours)
    and one.line.matches(other.line)
}

fn finds_origin(bookings: IdMap<Booking>, possession: Possession, site: Worksite) -> Bool {
  origin = site.origin else return true
  earlier = bookings.get(origin.booking) else return false
  original = earlier.worksites.get(origin.worksite) else return false
  earlier.possession.line.matches(possession.line) and original.stretch == site.stretch
}

// `now` is `was`, except that it has lost just those links that don't lead to one of `bookings`.
pub spec fn keeps_all_but_lost_links(now: Booking, was: Booking, bookings: IdMap<Booking>) -> Bool {
  now.possession == was.possession
    and now.trains == was.trains
    and now.amends == was.amends
    and every id: Id<Worksite> {
      now.worksites.get(id)
        == was.worksites.get(id).map(site => mended(site, was.possession, bookings))
    }
}

spec fn mended(site: Worksite, possession: Possession, bookings: IdMap<Booking>) -> Worksite {
  if site.origin is some(origin) and leads_to(bookings, origin, possession.line, site.stretch) {
    site
  } else {
    Worksite { ..site, origin: none }
  }
}

// Each reused worksite whose original isn't among `bookings` becomes the booking's own. An id is
// never given out twice, so the link can't come back.
fn drop_lost_links(edit booking: Booking, bookings: IdMap<Booking>) {
  claim keeps_all_but_lost_links(booking, old booking, bookings)

  ids = booking.worksites.ids()
  for at, id in ids {
    invariant every other: Id<Worksite> {
      was = (old booking).worksites.get(other)
      booking.worksites.get(other)
        == if ids[..at].has(other) {
          was.map(site => mended(site, booking.possession, bookings))
        } else {
          was
        }
    }

    if not finds_origin(bookings, booking.possession, booking.worksites.at(id)) {
      booking.drop_link(id)
    }
  }
}

fn without_lost_links(bookings: IdMap<Booking>) -> IdMap<Booking> {
  claim every id: Id<Booking> {
    result.has(id) == bookings.has(id)
      and if bookings.has(id) {
        keeps_all_but_lost_links(result.at(id), bookings.at(id), result)
      }
  }

  claim every booked in result.values {
    every site in booked.worksites.values { finds_origin(result, booked.possession, site) }
  }

  var rest = copy bookings
  ids = bookings.ids()
  for at, id in ids {
    invariant every other: Id<Booking> { rest.has(other) == bookings.has(other) }
    invariant every other in ids[..at] {
      keeps_all_but_lost_links(rest.at(other), bookings.at(other), bookings)
    }

    invariant every other in ids[at..] { identical(rest.at(other), bookings.at(other)) }

    drop_lost_links(edit rest.at(id), bookings)
  }

  proof same_originals(rest, bookings)
  prove every at in 0..rest.values.size {
    every site in rest.values[at].worksites.values {
      finds_origin(rest, rest.values[at].possession, site)
    }
  } by {
    none_is_lost(rest.at(rest.id_at(at)), bookings.at(rest.id_at(at)), rest)
  }

  rest
}

// Dropping links moves no worksite, so the links that were kept still lead where they did.
proof fn same_originals(now: IdMap<Booking>, was: IdMap<Booking>) {
  require every id: Id<Booking> {
    now.has(id) == was.has(id)
      and if was.has(id) { keeps_all_but_lost_links(now.at(id), was.at(id), was) }
  }

  claim every id: Id<Booking> {
    if was.has(id) { keeps_all_but_lost_links(now.at(id), was.at(id), now) }
  }
}

proof fn none_is_lost(now: Booking, was: Booking, bookings: IdMap<Booking>) {
  require keeps_all_but_lost_links(now, was, bookings)
  claim every site in now.worksites.values { finds_origin(bookings, now.possession, site) }

  prove every at in 0..now.worksites.values.size {
    now.worksites.get(now.worksites.id_at(at)) == now.worksites.values[at]
  }
}

pub fn Plan.new() -> Plan { Plan {} }

// Returns the id of each possession that has ever been confirmed, from the first to the last.
fn Plan.all_ids(self) -> List<Id<Booking>> { Set.of(@past_order + @bookings.ids()).keys() }

// The same, without those that have been cancelled.
fn Plan.ids(self) -> List<Id<Booking>> {
  claim every id: Id<Booking> { result.has(id) == @bookings.has(id) }

  @all_ids().filter(id => @bookings.has(id))
}

pub fn Plan.possession_names(self) -> List<Text> {
  @ids().map(id => @bookings.at(id).possession.name)
}

// Returns the bookings in the order in which their possessions are taken.
pub fn Plan.by_start(self) -> List<Booking> {
  @ids().map(id => @bookings.at(id)).sorted_by(booked => booked.possession.hours.start_ms())
}

pub fn Plan.find(self, name: Str) -> Id<Booking> {
  @ids()[names.find(@possession_names(), name, "confirmed possession")]
}

pub fn Plan.version(self, id: Id<Booking>) -> Version {
  require @bookings.has(id)

  // Harm: no difference but a link can hide between two possessions with the same version.
  claim result.id == id
    and result.possession == @bookings.at(id).possession
    and result.trains == @bookings.at(id).trains
  claim every site_id: Id<Worksite> {
    if @bookings.at(id).worksites.get(site_id) is some(site) {
      result.worksites.has((site_id, site.name, site.stretch))
    }
  }

  claim every listed in result.worksites {
    @bookings.at(id).worksites.get(listed.0) is some(site)
      and listed == (listed.0, site.name, site.stretch)
  }

  booked = @bookings.at(id)
  worksites = booked.worksites.ids().map(site_id => {
    site = booked.worksites.at(site_id)
    (site_id, site.name, site.stretch)
  })

  times_amended = @times_amended(id)
  Version { id, times_amended, possession: booked.possession, worksites, trains: booked.trains }
}

fn Plan.times_amended(self, id: Id<Booking>) -> Size { @amended_at.get(id)?.size else 0 }

pub spec fn Plan.is_current(self, shown: Version) -> Bool {
  @bookings.has(shown.id) and @version(shown.id) == shown
}

// Fails if the possession has been amended or cancelled since this version of it was shown.
pub fn Plan.check_version_current(self, shown: Version) {
  if not @bookings.has(shown.id) or @version(shown.id) != shown {
    fail Rejection {
      reason: "{quote(shown.possession.name)} has been amended or cancelled since it was shown",
    }
  }
}

// The same for the version that an amendment would replace. A new booking always passes.
pub fn Plan.check_amendment_current(self, open: Booking) {
  if open.amends is some(shown) { @check_version_current(shown) }
}

// The plan has this work just as it was kept, except for links whose originals have left.
pub spec fn Plan.has_all_of(self, kept: Booking) -> Bool {
  @accounts_for_links(kept) and any booked in @bookings.values {
    keeps_all_but_lost_links(booked, kept.as_confirmed(), @bookings)
  }
}

// True if the kept work has been written. The file may have been replaced since, so only the work
// itself shows that, and an amendment also has to be this desk's: another may have made the same.
pub fn Plan.was_written(self, kept: Booking, desk_name: Str) -> Bool {
  claim if result { @has_all_of(kept) }

  if not kept.worksites.ids().all(id => @knows_origin(kept, id)) { return false }
  var work = kept.as_confirmed()
  drop_lost_links(edit work, @bookings)
  shown = kept.amends else return @bookings.values.any(booked => booked.is_same_but_for_notes(work))
  @bookings.get(shown.id) is some(booked)
    and booked.is_same_but_for_notes(work)
    and @amended_at.get(shown.id)?.get(shown.times_amended) is some(winner)
    and winner == desk_name
}

// Returns a line that's in the plan but not in the network. If a line were renamed unnoticed, its
// track could be booked a second time under the new name.
pub fn Plan.unknown_line(self, network: Network) -> Text? {
  claim (result is none) == every booked in @bookings.values {
    any line in network.lines { line.name.matches(booked.possession.line) }
  }

  @bookings.values
    .first_where(booked => not network.lines.any(line => line.name.matches(booked.possession.line)))
    .map(booked => booked.possession.line.text)
}

// Fails if another desk has booked a line from a different version of the network file.
pub fn Plan.check_lines_known(self, network: Network) {
  if @unknown_line(network) is some(line) {
    fail Rejection {
      reason: "the plan now uses {quote(line)}, which wasn't in the network when it was last read; "
        + "confirm again",
    }
  }
}

// No confirmed possession has this one's name, or any of its track in its hours, unless it's the
// one that's being replaced.
pub spec fn Plan.is_free(self, possession: Possession, replaced: Id<Booking>?) -> Bool {
  every id: Id<Booking> {
    if id != replaced and @bookings.get(id) is some(booked) {
      not names.are_same(booked.possession.name, possession.name)
        and not clash(possession, booked.possession)
    }
  }
}

// The booking's name and track are free, it moves no worksite that the plan reuses, and its own
// links are good.
pub spec fn Plan.has_room_for(self, booking: Booking) -> Bool {
  @is_free(booking.possession, booking.replaces())
    and @is_at_reusers(booking)
    and @accounts_for_links(booking)
}

// Each worksite that the booking reuses is the one that was named, and is on the same track in the
// plan, or has left it.
spec fn Plan.accounts_for_links(self, booking: Booking) -> Bool {
  (every id in booking.worksites.ids() { not @finds_stranger(booking, id) })
    and every site in booking.worksites.values {
      if site.origin is some(origin) {
        leads_to(@bookings, origin, booking.possession.line, site.stretch) or @has_lost(origin)
      }
    }
}

spec fn Plan.is_at_reusers(self, booking: Booking) -> Bool {
  every booked in @bookings.values {
    every site in booked.worksites.values {
      if site.origin is some(origin)
          and origin.booking == booking.replaces()
          and booking.worksites.get(origin.worksite) is some(original) {
        original.stretch == site.stretch
      }
    }
  }
}

spec fn leads_to(
  bookings: IdMap<Booking>,
  origin: Origin,
  line: LineName,
  stretch: Stretch,
) -> Bool {
  bookings.get(origin.booking) is some(earlier)
    and earlier.possession.line.matches(line)
    and earlier.worksites.get(origin.worksite) is some(original)
    and original.stretch == stretch
}

// The worksite has left the plan, because its possession was cancelled or amended.
fn Plan.has_lost(self, origin: Origin) -> Bool {
  earlier = @bookings.get(origin.booking) else return @past_order.has(origin.booking)
  not earlier.worksites.has(origin.worksite) and @amended_at.has(origin.booking)
}

// Has the open booking remember what its links lead to now, unless it has already.
pub fn Plan.note_originals(self, edit open: Booking) {
  claim identical(open.as_confirmed(), (old open).as_confirmed()) and open.amends == old open.amends

  for id in open.worksites.ids() {
    if open.originals?.get(id) is not none { continue }
    origin = open.worksites.at(id).origin else continue
    (earlier, original) = @origin_of(open, id) else continue
    open.note_original(id, Original {
      name: original.name,
      stretch: original.stretch,
      possession_name: earlier.name,
      hours: earlier.hours,
      times_amended: @times_amended(origin.booking),
    })
  }
}

// True if this worksite's link finds a possession that can't be the one that it was made to, or a
// worksite that can't be. That happens only if the plan's file has been replaced.
fn Plan.finds_stranger(self, open: Booking, id: Id<Worksite>) -> Bool {
  named = open.originals?.get(id) else return false
  origin = open.worksites.get(id)?.origin else return false
  earlier = @bookings.get(origin.booking) else return false
  found = earlier.worksites.get(origin.worksite)

  // No amendment changes a name or a line.
  if not names.are_same(earlier.possession.name, named.possession_name)
      or not earlier.possession.line.matches(open.possession.line)
      or (found is some(site) and not names.are_same(site.name, named.name)) {
    return true
  }

  // A later version may differ in anything else, and one from a backup may have had other hours.
  times_amended = @times_amended(origin.booking)
  if times_amended > named.times_amended { return false }
  found?.stretch != named.stretch
    or (times_amended == named.times_amended and earlier.possession.hours != named.hours)
}

fn Plan.ids_except(self, replaced: Id<Booking>?) -> List<Id<Booking>> {
  @ids().filter(id => id != replaced)
}

pub fn Plan.check_name_and_track_free(self, possession: Possession, replaced: Id<Booking>? = none) {
  claim succeeds == @is_free(possession, replaced)

  taken = @ids_except(replaced).map(id => @bookings.at(id).possession.name)
  names.check_unused(taken, possession.name, "confirmed possession")
  @check_track_free(possession, replaced)
}

pub fn Plan.check_track_free(self, possession: Possession, replaced: Id<Booking>?) {
  claim succeeds == every id: Id<Booking> {
    if id != replaced and @bookings.get(id) is some(booked) {
      not clash(possession, booked.possession)
    }
  }

  if @ids_except(replaced).first_where(id => clash(possession, @bookings.at(id).possession))
      is some(id) {
    other = @bookings.at(id).possession
    fail Rejection {
      reason: "{quote(other.name)} already has {other.limits.stretch().text()}, {other.hours.text()}",
    }
  }
}

// Fails unless the booking could go into the plan now. In order, this checks that its name and its
// track are free, that each worksite that it reuses is in place or lost, and that it moves no
// worksite that the plan reuses.
pub fn Plan.check_name_track_and_links(self, open: Booking) {
  claim succeeds == @has_room_for(open)

  @check_name_and_track_free(open.possession, open.replaces())
  for id in open.worksites.ids() {
    site = open.worksites.at(id)
    @check_at_original(open, id, site.stretch)
    if not @knows_origin(open, id) {
      fail Rejection {
        reason: "{quote(site.name)} is reused from a worksite that isn't in the plan",
      }
    }
  }

  @check_at_reusers(open, open.worksites.ids())
}

// True if the worksite has no link, or its original is on the same track in the plan or has left
// it.
fn Plan.knows_origin(self, open: Booking, id: Id<Worksite>) -> Bool {
  require open.worksites.has(id)

  site = open.worksites.at(id)
  origin = site.origin else return true
  not @finds_stranger(open, id)
    and (finds_origin(@bookings, open.possession, site) or @has_lost(origin))
}

// A link joins two worksites on the same track, and a move can't end one. So this fails if the
// worksite that has just been moved is apart from its original, or from one that reuses it.
pub fn Plan.check_move(self, open: Booking, moved: Booking, id: Id<Worksite>) {
  require open.worksites.has(id) and moved.worksites.has(id)

  stretch = moved.worksites.at(id).stretch
  if stretch == open.worksites.at(id).stretch { return }
  @check_at_original(open, id, stretch)

  // An amendment that's out of date will never be written, and its ids may mean other worksites.
  @check_amendment_current(open) catch _ { return }
  @check_at_reusers(moved, [id])
}

fn Plan.check_at_original(self, open: Booking, id: Id<Worksite>, stretch: Stretch) {
  (earlier, original) = @origin_of(open, id) else return
  if original.stretch != stretch {
    site = open.worksites.at(id)
    fail Rejection {
      reason: "{quote(site.name)} reuses {quote(original.name)} from {quote(earlier.name)}, "
        + "so it has to be at {original.stretch.text()}",
    }
  }
}

// Fails if the plan reuses one of these worksites of an amendment, and has it somewhere else.
fn Plan.check_at_reusers(self, open: Booking, ids: [Id<Worksite>]) {
  claim if @is_at_reusers(open) { succeeds }
  claim if succeeds and every id: Id<Worksite> {
    if open.worksites.has(id) { ids.has(id) }
  } {
    @is_at_reusers(open)
  }

  replaced = open.replaces() else return
  for booked in @bookings.values {
    for site in booked.worksites.values {
      origin = site.origin else continue
      if origin.booking != replaced { continue }
      original = open.worksites.get(origin.worksite) else continue
      if original.stretch != site.stretch and ids.has(origin.worksite) {
        fail Rejection {
          reason: "{quote(original.name)} is reused by {quote(booked.possession.name)}, "
            + "so it has to be at {site.stretch.text()}",
        }
      }
    }
  }
}

// Returns the possession and the worksite that this worksite was booked from. If this one is in an
// open booking, an amendment may have moved the other since.
pub fn Plan.origin_of(
  self,
  booking: Booking,
  id: Id<Worksite>,
) -> (read Possession, read Worksite)? {
  if @finds_stranger(booking, id) { return none }

  site = try booking.worksites.get(id)
  origin = try site.origin
  earlier = try @bookings.get(origin.booking)
  original = try earlier.worksites.get(origin.worksite)

  // If they differ for any other reason, the plan's file has been replaced.
  may_be_original = original.stretch == site.stretch or @amended_at.has(origin.booking)
  if not earlier.possession.line.matches(booking.possession.line) or not may_be_original {
    return none
  }

  (earlier.possession, original)
}

pub fn Plan.add_or_amend(edit self, confirmed: Booking, desk_name: Str) {
  if confirmed.amends is none { @add(confirmed) } else { @amend(confirmed, desk_name) }
}

pub fn Plan.add(edit self, confirmed: Booking) {
  require confirmed.amends is none

  claim succeeds == (old self).has_room_for(confirmed)
  claim if succeeds {
    @bookings.values.last() is some(added)
      and identical(@bookings.values, old @bookings.values + [added])
      and keeps_all_but_lost_links(added, confirmed, old @bookings)
  }

  // An open booking at any desk may hold the id of one that's here.
  claim every id: Id<Booking> {
    if (old @bookings).has(id) {
      @bookings.has(id) and identical(@bookings.at(id), (old @bookings).at(id))
    }
  }

  claim if fails { identical(self, old self) }

  @check_name_track_and_links(confirmed)
  var booking = confirmed.as_confirmed()
  drop_lost_links(edit booking, @bookings)
  prove are_apart(@bookings)
  _ = @bookings.add(booking)
  proof apart_by_position(@bookings)
}

pub fn Plan.amend(edit self, amendment: Booking, desk_name: Str) {
  claim succeeds
    == (amendment.amends is some(shown)
      and (old self).is_current(shown)
      and (old self).has_room_for(amendment))
  claim if succeeds {
    amendment.amends is some(shown)
      and @bookings.get(shown.id) is some(now)
      and keeps_all_but_lost_links(now, amendment.as_confirmed(), @bookings)
      and @keeps_all_but(shown.id, old self)
  }

  // Harm: another possession never loses its link to a worksite that the amendment keeps.
  claim if succeeds
      and amendment.amends is some(shown)
      and amendment.possession.line.matches(shown.possession.line) {
    every id: Id<Booking> {
      every site_id: Id<Worksite> {
        if id != shown.id
            and (old @bookings).get(id) is some(was)
            and was.worksites.get(site_id) is some(site)
            and site.origin is some(origin)
            and (origin.booking != shown.id or amendment.worksites.has(origin.worksite)) {
          @bookings.get(id) is some(now) and now.worksites.get(site_id) == site
        }
      }
    }
  }

  // Harm: of two desks that were shown the same version, only the first gets its way.
  claim if succeeds and amendment.amends is some(shown) { not @is_current(shown) }
  claim if fails { identical(self, old self) }

  shown = amendment.amends else panic("a new booking is added, and replaces nothing")
  @check_version_current(shown)
  @check_name_track_and_links(amendment)
  var changed = copy @bookings
  changed.at(shown.id) = amendment.as_confirmed()
  @bookings = without_lost_links(changed)
  proof apart_by_position(@bookings)
  @amended_at.get_or_insert(shown.id, []).push(desk_name)
}

// Every other possession is as it was, except for its links to worksites that have gone.
spec fn Plan.keeps_all_but(self, changed: Id<Booking>, before: Plan) -> Bool {
  every id: Id<Booking> {
    if id != changed {
      @bookings.has(id) == before.bookings.has(id)
        and @amended_at.get(id) == before.amended_at.get(id)
        and if @bookings.has(id) {
          keeps_all_but_lost_links(@bookings.at(id), before.bookings.at(id), @bookings)
        }
    }
  }
}

pub fn Plan.cancel(edit self, shown: Version) {
  claim succeeds == (old self).is_current(shown)
  claim if succeeds {
    not @bookings.has(shown.id) and @keeps_all_but(shown.id, old self)
  }

  claim if fails { identical(self, old self) }

  @check_version_current(shown)
  var rest = copy @bookings
  _ = rest.remove(shown.id)
  prove are_apart(rest)
  @past_order = @all_ids()
  @bookings = without_lost_links(rest)
  proof apart_by_position(@bookings)
}

// The plan's rule on clashes, by id. Unlike a position, an id stays the same through a removal.
spec fn are_apart(bookings: IdMap<Booking>) -> Bool {
  every one: Id<Booking> {
    every other: Id<Booking> {
      if one != other and bookings.has(one) and bookings.has(other) {
        not clash(bookings.at(one).possession, bookings.at(other).possession)
      }
    }
  }
}

proof fn apart_by_position(bookings: IdMap<Booking>) {
  require are_apart(bookings)
  claim every i in 0..bookings.values.size {
    every j in 0..i {
      not clash(bookings.values[i].possession, bookings.values[j].possession)
    }
  }

  prove every i in 0..bookings.values.size {
    bookings.has(bookings.id_at(i)) and bookings.position_of(bookings.id_at(i)) == i
  }
}

// Harm: signallers are never asked to give the same yard of track to two possessions at one moment.
pub proof fn track_has_one_holder(plan: Plan, i: Size, j: Size, yard: Int, ms: Int) {
  require j < i < plan.bookings.values.size

  spec one = plan.bookings.values[i].possession
  spec other = plan.bookings.values[j].possession
  claim not (names.are_same(one.line.text, other.line.text)
    and holds(one, yard, ms)
    and holds(other, yard, ms))
}

// Harm: a planner is never told that track is taken unless both possessions would hold some yard
// of the same line at some moment.
pub proof fn only_real_clashes_count(one: Possession, other: Possession) {
  require clash(one, other)

  spec yard = max(one.limits.stretch().low, other.limits.stretch().low)
  spec ms = max(one.hours.start_ms(), other.hours.start_ms())
  claim one.line.matches(other.line) and holds(one, yard, ms) and holds(other, yard, ms)
}

spec fn holds(possession: Possession, yard: Int, ms: Int) -> Bool {
  (possession.limits.entry <= yard) != (possession.limits.far <= yard)
    and possession.hours.start_ms() <= ms < possession.hours.end_ms()
}

// Harm: a gang that follows a reused worksite back never finds nothing, or some other place.
pub proof fn origins_lead_to_the_same_track(plan: Plan) {
  claim every booked in plan.bookings.values {
    every site in booked.worksites.values {
      if site.origin is some(origin) {
        plan.bookings.get(origin.booking) is some(earlier)
          and earlier.possession.line.matches(booked.possession.line)
          and earlier.worksites.get(origin.worksite) is some(original)
          and original.stretch == site.stretch
      }
    }
  }
}

// Harm: whatever plan a booking is accepted into, none of its links leads to a worksite or a
// possession with a name other than the one that the planner gave.
pub proof fn origins_have_their_names(plan: Plan, open: Booking, id: Id<Worksite>) {
  require plan.has_room_for(open)

  claim if open.originals?.get(id) is some(named)
      and open.worksites.get(id)?.origin is some(origin)
      and plan.bookings.get(origin.booking) is some(earlier)
      and earlier.worksites.get(origin.worksite) is some(original) {
    names.are_same(earlier.possession.name, named.possession_name)
      and names.are_same(original.name, named.name)
  }
}

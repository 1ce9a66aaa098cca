// The links from reused worksites to their originals: where one leads, what it forbids, and how it
// ends.
part of plan

// Where a worksite's link leads, in the plan as it stands. A worksite that's in the plan is always
// `own` or `in_place`. The other three arise when the plan changes under an open booking.
pub type Link =
  // The worksite isn't reused.
  | own
  // Its original is on the same track.
  | in_place(earlier: read Possession, original: read Worksite)
  // An amendment has moved its original, and the worksite has to follow before it's confirmed.
  | moved(earlier: read Possession, original: read Worksite)
  // Its original has been removed or cancelled, so it'll be confirmed as the booking's own.
  | lost
  // The plan's file has been replaced by one without its original, so it can't be confirmed.
  | unknown

pub fn Plan.follow_link(self, booking: Booking, id: Id<Worksite>) -> Link {
  require booking.worksites.has(id)

  site = booking.worksites.at(id)
  origin = site.origin else return :own
  if @finds_stranger(booking, id) { return :unknown }
  if @has_lost(origin) { return :lost }

  earlier = @bookings.get(origin.booking) else return :unknown
  original = earlier.worksites.get(origin.worksite) else return :unknown
  if original.stretch == site.stretch {
    :in_place(earlier.possession, original)
  } else {
    :moved(earlier.possession, original)
  }
}

// True if the link's ids find a possession or a worksite that can't be the one that it was made to.
// That happens only if the plan's file has been replaced.
fn Plan.finds_stranger(self, booking: Booking, id: Id<Worksite>) -> Bool {
  site = booking.worksites.get(id) else return false
  origin = site.origin else return false
  earlier = @bookings.get(origin.booking) else return false
  found = earlier.worksites.get(origin.worksite)

  // Nothing changes a possession's line, and only an amendment moves a worksite.
  is_other_line = not earlier.possession.line.matches(booking.possession.line)
  if found is some(original)
      and (is_other_line
        or (original.stretch != site.stretch and not @amended_at.has(origin.booking))) {
    return true
  }

  // The rest goes by the link's note. No amendment changes a name.
  note = booking.originals?.get(id) else return false
  if is_other_line
      or not names.are_same(earlier.possession.name, note.possession_name)
      or (found is some(original) and not names.are_same(original.name, note.name)) {
    return true
  }

  // A later version may differ in anything else, and one from a backup may have had other hours.
  times_amended = @times_amended(origin.booking)
  if times_amended > note.times_amended { return false }
  found?.stretch != note.stretch
    or (times_amended == note.times_amended and earlier.possession.hours != note.hours)
}

// The worksite has left the plan, because its possession was cancelled or amended.
fn Plan.has_lost(self, origin: Origin) -> Bool {
  earlier = @bookings.get(origin.booking) else return @past_order.has(origin.booking)
  not earlier.worksites.has(origin.worksite) and @amended_at.has(origin.booking)
}

// The plan's own rule, that a worksite is `own` or `in_place`. A worksite in the plan has no note,
// and this is asked of `bookings` while they're being changed, so it goes by the ids alone.
fn finds_origin(bookings: IdMap<Booking>, possession: Possession, site: Worksite) -> Bool {
  origin = site.origin else return true
  earlier = bookings.get(origin.booking) else return false
  original = earlier.worksites.get(origin.worksite) else return false
  earlier.possession.line.matches(possession.line) and original.stretch == site.stretch
}

// `in_place`, as the claims state it.
spec fn leads_to(
  bookings: IdMap<Booking>,
  origin: Origin,
  line: LineName,
  stretch: Stretch,
) -> Bool {
  bookings.get(origin.booking) is some(earlier)
    and earlier.possession.line.matches(line)
    and earlier.worksites.get(origin.worksite) is some(original)
    and original.stretch == stretch
}

// Has the open booking remember what its links lead to now, unless it has already.
pub fn Plan.note_links(self, edit open: Booking) {
  claim identical(open.as_confirmed(), (old open).as_confirmed()) and open.amends == old open.amends

  for id in open.worksites.ids() {
    if open.originals?.get(id) is not none { continue }
    origin = open.worksites.at(id).origin else continue
    (:in_place(earlier, original) | :moved(earlier, original)) =
      @follow_link(open, id) else continue
    open.note_link(id, LinkNote {
      name: original.name,
      stretch: original.stretch,
      possession_name: earlier.name,
      hours: earlier.hours,
      times_amended: @times_amended(origin.booking),
    })
  }
}

// Each worksite that the booking reuses is the one that was named, and is on the same track in the
// plan, or has left it.
spec fn Plan.accounts_for_links(self, booking: Booking) -> Bool {
  (every id in booking.worksites.ids() { not @finds_stranger(booking, id) })
    and every site in booking.worksites.values {
      if site.origin is some(origin) {
        leads_to(@bookings, origin, booking.possession.line, site.stretch) or @has_lost(origin)
      }
    }
}

// Fails if one of the booking's links stops it from being confirmed.
fn Plan.check_links(self, open: Booking) {
  claim succeeds == @accounts_for_links(open)

  for id in open.worksites.ids() {
    site = open.worksites.at(id)
    match @follow_link(open, id) {
      :own | :in_place(_, _) | :lost => {}
      :moved(earlier, original) => fail has_to_follow(site, earlier, original)
      :unknown => fail Rejection {
        reason: "{quote(site.name)} is reused from a worksite that isn't in the plan",
      }
    }
  }
}

// A link joins two worksites on the same track, and a move can't end one. So this fails if the
// worksite that has just been moved is apart from its original, or from one that reuses it.
pub fn Plan.check_move(self, open: Booking, moved: Booking, id: Id<Worksite>) {
  require open.worksites.has(id) and moved.worksites.has(id)

  stretch = moved.worksites.at(id).stretch
  if stretch == open.worksites.at(id).stretch { return }
  if @follow_link(open, id) is :in_place(earlier, original) | :moved(earlier, original)
      and original.stretch != stretch {
    fail has_to_follow(open.worksites.at(id), earlier, original)
  }

  // An amendment that's out of date will never be written, and its ids may mean other worksites.
  @check_amendment_current(open) catch _ { return }
  @check_at_reusers(moved, [id])
}

fn has_to_follow(site: Worksite, earlier: Possession, original: Worksite) -> Rejection {
  Rejection {
    reason: "{quote(site.name)} reuses {quote(original.name)} from {quote(earlier.name)}, "
      + "so it has to be at {original.stretch.text()}",
  }
}

spec fn Plan.is_at_reusers(self, booking: Booking) -> Bool {
  every booked in @bookings.values {
    every site in booked.worksites.values {
      if site.origin is some(origin)
          and origin.booking == booking.replaces()
          and booking.worksites.get(origin.worksite) is some(original) {
        original.stretch == site.stretch
      }
    }
  }
}

// Fails if the plan reuses one of these worksites of an amendment, and has it somewhere else.
fn Plan.check_at_reusers(self, open: Booking, ids: [Id<Worksite>]) {
  claim if @is_at_reusers(open) { succeeds }
  claim if succeeds and every id: Id<Worksite> {
    if open.worksites.has(id) { ids.has(id) }
  } {
    @is_at_reusers(open)
  }

  replaced = open.replaces() else return
  for booked in @bookings.values {
    for site in booked.worksites.values {
      origin = site.origin else continue
      if origin.booking != replaced { continue }
      original = open.worksites.get(origin.worksite) else continue
      if original.stretch != site.stretch and ids.has(origin.worksite) {
        fail Rejection {
          reason: "{quote(original.name)} is reused by {quote(booked.possession.name)}, "
            + "so it has to be at {site.stretch.text()}",
        }
      }
    }
  }
}

// `now` is `was`, except that it has lost just those links that don't lead to one of `bookings`.
pub spec fn keeps_all_but_lost_links(now: Booking, was: Booking, bookings: IdMap<Booking>) -> Bool {
  now.possession == was.possession
    and now.trains == was.trains
    and now.amends == was.amends
    and every id: Id<Worksite> {
      now.worksites.get(id)
        == was.worksites.get(id).map(site => mended(site, was.possession, bookings))
    }
}

spec fn mended(site: Worksite, possession: Possession, bookings: IdMap<Booking>) -> Worksite {
  if site.origin is some(origin) and leads_to(bookings, origin, possession.line, site.stretch) {
    site
  } else {
    Worksite { ..site, origin: none }
  }
}

// Each reused worksite whose original isn't among `bookings` becomes the booking's own. An id is
// never given out twice, so the link can't come back.
fn drop_lost_links(edit booking: Booking, bookings: IdMap<Booking>) {
  claim keeps_all_but_lost_links(booking, old booking, bookings)

  ids = booking.worksites.ids()
  for at, id in ids {
    invariant every other: Id<Worksite> {
      was = (old booking).worksites.get(other)
      booking.worksites.get(other)
        == if ids[..at].has(other) {
          was.map(site => mended(site, booking.possession, bookings))
        } else {
          was
        }
    }

    if not finds_origin(bookings, booking.possession, booking.worksites.at(id)) {
      booking.drop_link(id)
    }
  }
}

fn without_lost_links(bookings: IdMap<Booking>) -> IdMap<Booking> {
  claim every id: Id<Booking> {
    result.has(id) == bookings.has(id)
      and if bookings.has(id) {
        keeps_all_but_lost_links(result.at(id), bookings.at(id), result)
      }
  }

  claim every booked in result.values {
    every site in booked.worksites.values { finds_origin(result, booked.possession, site) }
  }

  var rest = copy bookings
  ids = bookings.ids()
  for at, id in ids {
    invariant every other: Id<Booking> { rest.has(other) == bookings.has(other) }
    invariant every other in ids[..at] {
      keeps_all_but_lost_links(rest.at(other), bookings.at(other), bookings)
    }

    invariant every other in ids[at..] { identical(rest.at(other), bookings.at(other)) }

    drop_lost_links(edit rest.at(id), bookings)
  }

  proof same_originals(rest, bookings)
  prove every at in 0..rest.values.size {
    every site in rest.values[at].worksites.values {
      finds_origin(rest, rest.values[at].possession, site)
    }
  } by {
    none_is_lost(rest.at(rest.id_at(at)), bookings.at(rest.id_at(at)), rest)
  }

  rest
}

// Dropping links moves no worksite, so the links that were kept still lead where they did.
proof fn same_originals(now: IdMap<Booking>, was: IdMap<Booking>) {
  require every id: Id<Booking> {
    now.has(id) == was.has(id)
      and if was.has(id) { keeps_all_but_lost_links(now.at(id), was.at(id), was) }
  }

  claim every id: Id<Booking> {
    if was.has(id) { keeps_all_but_lost_links(now.at(id), was.at(id), now) }
  }
}

proof fn none_is_lost(now: Booking, was: Booking, bookings: IdMap<Booking>) {
  require keeps_all_but_lost_links(now, was, bookings)
  claim every site in now.worksites.values { finds_origin(bookings, now.possession, site) }

  prove every at in 0..now.worksites.values.size {
    now.worksites.get(now.worksites.id_at(at)) == now.worksites.values[at]
  }
}

// Harm: a gang that follows a reused worksite back never finds nothing, or some other place.
pub proof fn origins_lead_to_the_same_track(plan: Plan) {
  claim every booked in plan.bookings.values {
    every site in booked.worksites.values {
      if site.origin is some(origin) {
        plan.bookings.get(origin.booking) is some(earlier)
          and earlier.possession.line.matches(booked.possession.line)
          and earlier.worksites.get(origin.worksite) is some(original)
          and original.stretch == site.stretch
      }
    }
  }
}

// Harm: whatever plan a booking is accepted into, none of its links leads to a worksite or a
// possession with a name other than the one that the planner gave.
pub proof fn origins_have_their_names(plan: Plan, open: Booking, id: Id<Worksite>) {
  require plan.has_room_for(open)

  claim if open.originals?.get(id) is some(note)
      and open.worksites.get(id)?.origin is some(origin)
      and plan.bookings.get(origin.booking) is some(earlier)
      and earlier.worksites.get(origin.worksite) is some(original) {
    names.are_same(earlier.possession.name, note.possession_name)
      and names.are_same(original.name, note.name)
  }
}

// One possession and what's booked inside it. A Booking can't be made to break the safety rules.
import idmap { Id, IdMap }
import json { Json }
import ./hours { Hours }
import ./mileage { Stretch, Yards }
import ./names { LineName }

// The two ends of a possession. Trains come in at `entry`, which may be the higher mileage.
pub data Limits { entry: Yards, far: Yards } where entry != far

pub data Possession { name: Text, line: LineName, limits: Limits, hours: Hours, protection: Yards }

// A reused worksite has a link to its original, which is the worksite in the plan that it was
// booked from. `origin` has that one's ids, and links.stet says where they lead.
pub data Worksite { name: Text, stretch: Stretch, origin: Origin? = none }
pub data Origin { booking: Id<Booking>, worksite: Id<Worksite> }

// What an open booking remembers of an original, from when the link was made. Every plan gives out
// the same ids, so an Origin alone could find a stranger once the plan's file has been replaced.
pub data LinkNote {
  name: Text,
  stretch: Stretch,
  possession_name: Text,
  hours: Hours,
  times_amended: Size,
}

// Once it's in, a train occupies all of its worksites.
pub data Train { name: Text, worksites: List<Id<Worksite>> } where worksites.size > 0

// A possession in the plan, as a planner was shown it. Its links are left out, since losing one
// doesn't make a new version. The id and the count aren't enough, as a plan's file may be replaced.
pub data Version {
  id: Id<Booking>,
  times_amended: Size,
  possession: Possession,
  worksites: List<(Id<Worksite>, Text, Stretch)>,
  trains: List<Train>,
}

// The trains are in the order in which they enter. An open amendment has the version that it would
// replace in `amends`. An open booking has a note of each of its links in `originals`. In the
// plan both are none, so neither is saved there.
pub type Booking {
  pub readonly possession: Possession,
  pub readonly worksites: IdMap<Worksite> = IdMap.new(),
  pub readonly trains: List<Train> = [],
  pub readonly amends: Version? = none,
  pub readonly originals: Map<Id<Worksite>, LinkNote>? = none,
}
  // Every worksite is inside the possession, and the protection distance from each limit.
  claim every site in @worksites.values { @possession.protects(site.stretch) }
  // No two worksites overlap.
  // allow(slow-guard): a possession has tens of worksites at most
  claim every i in 0..@worksites.values.size {
    every j in 0..i {
      not @worksites.values[i].stretch.overlaps(@worksites.values[j].stretch)
    }
  }
  // Each train's worksites are in this booking.
  claim every train in @trains {
    every id in train.worksites { @worksites.has(id) }
  }
  // No train has to pass through a worksite that an earlier one occupies.
  // allow(slow-guard): a possession has tens of trains at most
  claim every later in 0..@trains.size {
    every earlier in 0..later {
      not blocks(@possession.limits, @worksites, @trains[earlier], @trains[later])
    }
  }

pub Booking is Json { is_saved = true }

// Whichever of `train` and `other` went in first would be in the way of the second.
pub data NoEntryOrder { train: Train, other: Train }

pub data StillNeeded { by: Train }

pub data Unprotected { site: Worksite }

pub data LeftUnprotected { site: Worksite, refusal: WorksiteRefusal }

pub type WorksiteRefusal =
  | outside_limits
  | too_close(limit: Yards, distance: Int)
  | overlaps(Worksite)

pub fn Limits.stretch(self) -> Stretch {
  Stretch { low: min(@entry, @far), high: max(@entry, @far) }
}

// The distance from the entry limit to the end of the stretch that a train reaches first.
pub fn Limits.distance_from_entry(self, stretch: Stretch) -> Int {
  if @entry < @far { stretch.low - @entry } else { @entry - stretch.high }
}

pub fn Limits.distance_from_far(self, stretch: Stretch) -> Int {
  if @entry < @far { @far - stretch.high } else { stretch.low - @far }
}

fn Limits.distance_from_nearer(self, stretch: Stretch) -> Int {
  min(@distance_from_entry(stretch), @distance_from_far(stretch))
}

// The rule as the claims state it. The code works from the distances above instead.
fn Possession.protects(self, stretch: Stretch) -> Bool {
  min(@limits.entry, @limits.far) + @protection <= stretch.low
    and stretch.high + @protection <= max(@limits.entry, @limits.far)
}

// The stretch is between the limits, and at least this far from each.
pub spec fn Limits.clear_by(self, stretch: Stretch, distance: Yards) -> Bool {
  (@entry + distance <= stretch.low and stretch.high + distance <= @far)
    or (@far + distance <= stretch.low and stretch.high + distance <= @entry)
}

pub fn Possession.check_protects(self, stretch: Stretch) {
  claim succeeds == @limits.clear_by(stretch, @protection)

  from_entry = @limits.distance_from_entry(stretch)
  from_far = @limits.distance_from_far(stretch)
  if from_entry < 0 or from_far < 0 { fail WorksiteRefusal.outside_limits }
  if from_entry < @protection { fail WorksiteRefusal.too_close(@limits.entry, from_entry) }
  if from_far < @protection { fail WorksiteRefusal.too_close(@limits.far, from_far) }
}

// True if `earlier` occupies a worksite that `later` has to pass through to reach one of its own.
// Sharing a worksite doesn't count, since the later train stops in it.
fn blocks(limits: Limits, worksites: IdMap<Worksite>, earlier: Train, later: Train) -> Bool {
  earlier.worksites.any(occupied => {
    later.worksites.any(goal => {
      worksites.has(occupied)
        and worksites.has(goal)
        and limits.distance_from_entry(worksites.at(occupied).stretch)
          < limits.distance_from_entry(worksites.at(goal).stretch)
    })
  })
}

pub fn Booking.new(take possession: Possession) -> Booking { Booking { possession } }

pub spec fn Booking.is_same_but_for_protection(self, other: Booking) -> Bool {
  identical(@worksites, other.worksites)
    and @trains == other.trains
    and @amends == other.amends
    and identical(@originals, other.originals)
    and @possession == Possession { ..other.possession, protection: @possession.protection }
}

// This leaves out `originals`, which the plan doesn't keep.
pub fn Booking.is_same_but_for_notes(self, other: Booking) -> Bool {
  claim if result {
    every id: Id<Worksite> { @worksites.get(id) == other.worksites.get(id) }
  }

  @possession == other.possession
    and @trains == other.trains
    and @amends == other.amends
    and @worksites.ids() == other.worksites.ids()
    and @worksites.values == other.worksites.values
}

// The copy's worksites keep their ids, so links to them survive the amendment.
pub fn Booking.as_amendment_of(self, version: Version) -> Booking {
  Booking { ..self, amends: version }
}

pub fn Booking.as_confirmed(self) -> Booking { Booking { ..self, amends: none, originals: none } }

// Returns the id of the possession in the plan that this booking would replace.
pub fn Booking.replaces(self) -> Id<Booking>? { @amends?.id }

pub fn Booking.worksite_names(self) -> List<Text> { @worksites.values.map(site => site.name) }

pub fn Booking.train_names(self) -> List<Text> { @trains.map(train => train.name) }

pub fn Booking.add_worksite(edit self, take site: Worksite) -> Id<Worksite> {
  // A worksite is accepted exactly when it's protected and its track is free.
  claim succeeds
    == (@possession.protects(old site.stretch)
      and (old @worksites).values.all(other => not other.stretch.overlaps(old site.stretch)))
  claim if succeeds { @worksites.values == old @worksites.values + [old site] }
  claim if succeeds {
    not (old @worksites).has(result) and @worksites.get(result) == old site
  }

  claim if succeeds { differ_only_at(@worksites, old @worksites, result) }
  claim identical(self, Booking { ..old self, worksites: @worksites })
  claim if fails { identical(self, old self) }

  @possession.check_protects(site.stretch)
  if @worksites.values.first_where(other => other.stretch.overlaps(site.stretch)) is some(other) {
    fail WorksiteRefusal.overlaps(other)
  }

  @worksites.add(site)
}

// Every other id finds the same worksite in both, or nothing in either.
pub spec fn differ_only_at(one: IdMap<Worksite>, other: IdMap<Worksite>, id: Id<Worksite>) -> Bool {
  every rest: Id<Worksite> {
    if rest != id { one.get(rest) == other.get(rest) }
  }
}

// Puts the train as late in the entry order as it can go, and keeps the others in their order.
pub fn Booking.add_train(edit self, take train: Train) {
  require every id in train.worksites { @worksites.has(id) }

  // A train is refused only if it and another are each in the other's way, so no order could work.
  claim fails == any other in old @trains {
    blocks(@possession.limits, @worksites, other, old train)
      and blocks(@possession.limits, @worksites, old train, other)
  }

  // It goes ahead of only those trains that would be in its way.
  claim if succeeds {
    any at in 0..@trains.size {
      @trains == (old @trains)[..at] + [old train] + (old @trains)[at..]
        and every behind in (old @trains)[at..] {
          blocks(@possession.limits, @worksites, behind, old train)
        }
    }
  }

  claim identical(self, Booking { ..old self, trains: @trains })
  claim if fails { identical(self, old self) }

  limits = @possession.limits
  at = @trains.find_where(other => blocks(limits, @worksites, other, train)) else @trains.size

  // The train has to go in ahead of this one. If that works, it's also clear of those behind,
  // since none of them goes further in than this one does.
  if @trains.get(at) is some(other) and blocks(limits, @worksites, train, other) {
    fail NoEntryOrder { train, other }
  }

  @trains.insert(at, train)
}

// Returns the train as it would be if those with these names also worked at the worksite.
pub fn Train.after_sending(self, sent: [Text], id: Id<Worksite>) -> Train {
  claim result.name == @name
  claim every other: Id<Worksite> {
    result.worksites.has(other) == (@worksites.has(other) or (other == id and sent.has(@name)))
  }

  var train = copy self
  if sent.has(@name) { train.worksites.push_unique(id) }
  train
}

// Has each of the trains with these names work at the worksite as well as where it already does.
pub fn Booking.send_trains(edit self, sent: [Text], id: Id<Worksite>) {
  require @worksites.has(id)

  spec wanted = (old @trains).map(train => train.after_sending(sent, id))

  // They're refused only if, with all of them sent, two trains would each be in the other's way.
  claim if fails { @has_deadlock(wanted) }
  claim if succeeds { is_permutation(@trains, wanted) }
  claim identical(self, Booking { ..old self, trains: @trains })
  claim if fails { identical(self, old self) }

  // They all leave the order first, so that each is only compared with trains as they'll end up.
  var trial = Booking { ..self, trains: @trains.filter(train => not sent.has(train.name)) }
  for at, train in @trains {
    invariant is_permutation(
      trial.trains,
      wanted[..at] + @trains[at..].filter(train => not sent.has(train.name)),
    )

    // allow(slow-guard): a train has only a few worksites
    if sent.has(train.name) { trial.add_train(train.after_sending(sent, id)) }
  }

  self = trial
}

// Two of the trains are each in the other's way.
pub spec fn Booking.has_deadlock(self, trains: [Train]) -> Bool {
  any i in 0..trains.size {
    any j in 0..trains.size {
      i != j
        and blocks(@possession.limits, @worksites, trains[i], trains[j])
        and blocks(@possession.limits, @worksites, trains[j], trains[i])
    }
  }
}

// Returns the train that was at this position in the entry order.
pub fn Booking.remove_train(edit self, position: Size) -> Train {
  require position < @trains.size
  claim @trains == (old @trains)[..position] + (old @trains)[position + 1..]
  claim result == (old @trains)[position]
  claim identical(self, Booking { ..old self, trains: @trains })

  @trains.remove(position)
}

pub fn Booking.remove_worksite(edit self, id: Id<Worksite>) {
  claim fails == (old @trains).any(train => train.worksites.has(id))
  claim if succeeds { not @worksites.has(id) }
  claim if succeeds {
    @worksites.size() == old @worksites.size() - Int((old @worksites).has(id))
  }

  claim differ_only_at(@worksites, old @worksites, id)
  claim identical(self, Booking { ..old self, worksites: @worksites })
  claim if fails { identical(self, old self) }

  if @trains.first_where(train => train.worksites.has(id)) is some(train) {
    fail StillNeeded { by: train }
  }

  _ = @worksites.remove(id)
}

// A worksite that passes another changes which trains are in each other's way, so they're all added
// again in their old order. Those whose order doesn't matter keep it.
pub fn Booking.move_worksite(edit self, id: Id<Worksite>, stretch: Stretch) {
  require @worksites.has(id)

  // If there's room, it's refused only if two trains would each be in the other's way.
  claim succeeds
    == ((old self).layout_after_move(id, stretch) returns layout
      and not layout.has_deadlock(old @trains))
  claim if succeeds {
    @is_after_move(old self, id, stretch) and @possession == old @possession
  }

  claim if fails { identical(self, old self) }

  var moved = @layout_after_move(id, stretch)
  for at, train in @trains {
    invariant is_permutation(moved.trains, @trains[..at])

    // allow(slow-guard): a train has only a few worksites
    moved.add_train(train)
  }

  self = moved
}

// Only that worksite's mileage has changed, and perhaps the entry order and the protection
// distance. Each train has the worksites that it had.
pub spec fn Booking.is_after_move(
  self,
  before: Booking,
  id: Id<Worksite>,
  stretch: Stretch,
) -> Bool {
  before.worksites.get(id) is some(site)
    and @worksites.get(id) == Worksite { ..site, stretch }
    and differ_only_at(@worksites, before.worksites, id)
    and is_permutation(@trains, before.trains)
    and @amends == before.amends
    and @possession == Possession { ..before.possession, protection: @possession.protection }
}

// Returns a copy of the booking that has the worksite at this stretch, and no trains.
pub fn Booking.layout_after_move(self, id: Id<Worksite>, stretch: Stretch) -> Booking {
  require @worksites.has(id)

  claim succeeds
    == (@possession.protects(stretch) and every other: Id<Worksite> {
      if other != id and @worksites.get(other) is some(site) { not site.stretch.overlaps(stretch) }
    })

  claim if succeeds {
    result.worksites.get(id) == Worksite { ..@worksites.at(id), stretch }
  }

  claim if succeeds { differ_only_at(result.worksites, @worksites, id) }
  claim if succeeds {
    identical(result, Booking { ..self, worksites: result.worksites, trains: [] })
  }

  @possession.check_protects(stretch)
  others = @worksites.ids().filter(other => other != id)
  if others.first_where(other => @worksites.at(other).stretch.overlaps(stretch)) is some(other) {
    fail WorksiteRefusal.overlaps(@worksites.at(other))
  }

  var worksites = copy @worksites
  worksites.at(id).stretch = stretch
  Booking { ..self, worksites, trains: [] }
}

pub fn Booking.note_link(edit self, id: Id<Worksite>, take note: LinkNote) {
  var noted = @originals.take() else Map<Id<Worksite>, LinkNote>()
  noted[id] = note
  @originals = noted
}

// Makes a reused worksite the booking's own.
pub fn Booking.drop_link(edit self, id: Id<Worksite>) {
  require @worksites.has(id)
  claim @worksites.get(id) == Worksite { ..(old @worksites).at(id), origin: none }
  claim differ_only_at(@worksites, old @worksites, id)
  claim identical(self, Booking { ..old self, worksites: @worksites })

  @worksites.at(id).origin = none
}

pub fn Booking.set_protection(edit self, protection: Yards) {
  claim succeeds == every site in old @worksites.values {
    (old @possession.limits).clear_by(site.stretch, protection)
  }

  claim if succeeds { @possession == Possession { ..old @possession, protection } }
  claim identical(self, Booking { ..old self, possession: @possession })
  claim if fails { identical(self, old self) }

  changed = Possession { ..@possession, protection }
  if @worksites.values.first_where(
    site => changed.limits.distance_from_nearer(site.stretch) < protection
  ) is some(site) {
    fail Unprotected { site }
  }

  @possession = changed
}

pub fn Booking.set_hours(edit self, hours: Hours) {
  claim @possession == Possession { ..old @possession, hours }
  claim identical(self, Booking { ..old self, possession: @possession })

  @possession = Possession { ..@possession, hours }
}

// If several worksites would be left unprotected, this fails with the one at the lowest mileage.
pub fn Booking.set_limits(edit self, limits: Limits, protection: Yards) {
  claim succeeds
    == every site in old @worksites.values { limits.clear_by(site.stretch, protection) }
  claim if succeeds {
    @possession == Possession { ..old @possession, limits, protection }
  }

  claim if succeeds { is_permutation(@trains, old @trains) }
  claim if fails LeftUnprotected { site, .. } {
    not limits.clear_by(site.stretch, protection) and every other in @worksites.values {
      if other.stretch.low < site.stretch.low { limits.clear_by(other.stretch, protection) }
    }
  }

  claim identical(self, Booking { ..old self, possession: @possession, trains: @trains })
  claim if fails { identical(self, old self) }

  changed = Possession { ..@possession, limits, protection }
  for site in @worksites.values.sorted_by(site => site.stretch.low) {
    changed.check_protects(site.stretch) catch refusal { fail LeftUnprotected { site, refusal } }
  }

  // The trains are added again in their old order, which those whose order doesn't matter keep.
  var moved = Booking { ..self, possession: changed, trains: [] }
  for train in @trains {
    // allow(slow-guard): a train has only a few worksites
    moved.add_train(train) catch _ {
      panic("trains with an order from one end have one from the other")
    }
  }

  self = moved
}

// Harm: wherever a worker stands in a worksite, both limits are the protection distance away, on
// either side, and no other gang has been given that yard of track.
pub proof fn workers_are_safe(booking: Booking, index: Size, yard: Int) {
  require index < booking.worksites.values.size

  spec stretch = booking.worksites.values[index].stretch
  spec limits = booking.possession.limits

  require stretch.low <= yard < stretch.high

  claim (limits.entry <= yard) != (limits.far <= yard)
  claim (yard - limits.entry).abs() >= booking.possession.protection
  claim (yard - limits.far).abs() >= booking.possession.protection
  claim every i, other in booking.worksites.values {
    if other.stretch.low <= yard < other.stretch.high { i == index }
  }
}

// Harm: on its way from the entry limit to any of its worksites, a train never runs over a yard of
// track in a worksite where an earlier train is standing.
pub proof fn trains_never_meet(booking: Booking, earlier: Size, later: Size, yard: Int) {
  require earlier < later < booking.trains.size

  spec entry = booking.possession.limits.entry
  claim every goal in booking.trains[later].worksites {
    every occupied in booking.trains[earlier].worksites {
      destination = booking.worksites.at(goal).stretch
      standing = booking.worksites.at(occupied).stretch
      is_on_the_way = entry <= yard < destination.low or destination.high <= yard < entry
      not (is_on_the_way and standing.low <= yard < standing.high)
    }
  }
}

// Harm: a planner is never told that one train is in another's way unless a whole worksite of the
// first lies between the entry limit and a worksite of the second.
pub proof fn only_real_obstacles_count(booking: Booking, earlier: Train, later: Train) {
  require blocks(booking.possession.limits, booking.worksites, earlier, later)

  spec entry = booking.possession.limits.entry
  claim any occupied in earlier.worksites {
    any goal in later.worksites {
      booking.worksites.has(occupied)
        and booking.worksites.has(goal)
        and lies_between(
          booking.worksites.at(occupied).stretch,
          entry,
          booking.worksites.at(goal).stretch,
        )
    }
  }
}

// Harm: trains that have an order from one end are never in each other's way from the other, which
// is why `set_limits` needn't reject them.
pub proof fn trains_can_enter_from_either_end(booking: Booking, limits: Limits, i: Size, j: Size) {
  require i < j < booking.trains.size
  claim not blocks(limits, booking.worksites, booking.trains[i], booking.trains[j])
    or not blocks(limits, booking.worksites, booking.trains[j], booking.trains[i])
}

// Harm: trains that could enter safely in some order are never said to be in a deadlock. `booking`
// has them in that order.
pub proof fn deadlocks_have_no_order(booking: Booking, trains: [Train]) {
  require is_permutation(booking.trains, trains)
  claim not booking.has_deadlock(trains)
}

pub spec fn lies_between(stretch: Stretch, entry: Yards, destination: Stretch) -> Bool {
  (entry <= stretch.low and stretch.high <= destination.low)
    or (destination.high <= stretch.low and stretch.high <= entry)
}

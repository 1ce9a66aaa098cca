// One possession and what's booked inside it. A Booking can't be made to break the safety rules.
import idmap { Id, IdMap }
import ./mileage { Stretch, Yards }

// The two ends of a possession. Trains come in at `entry`, which may be the higher mileage.
pub data Limits { entry: Yards, far: Yards } where entry != far

pub data Possession { name: Text, line: Text, limits: Limits, protection: Yards }
pub data Worksite { name: Text, stretch: Stretch }

pub type Booking {
  pub readonly possession: Possession,
  pub readonly worksites: IdMap<Worksite> = IdMap.new(),
}
  // Every worksite is inside the possession, and the protection distance from each limit.
  claim every site in @worksites.values { @possession.protects(site.stretch) }
  // No two worksites overlap.
  claim every i in 0..@worksites.values.size {
    every j in 0..i {
      not @worksites.values[i].stretch.overlaps(@worksites.values[j].stretch)
    }
  }

pub type WorksiteRefusal =
  | outside_limits
  | too_close(limit: Yards, distance: Int)
  | overlaps(Worksite)

pub fn Limits.stretch(self) -> Stretch {
  Stretch { low: min(@entry, @far), high: max(@entry, @far) }
}

// The distance from the entry limit to the end of the stretch that a train reaches first.
pub fn Limits.distance_from_entry(self, stretch: Stretch) -> Int {
  if @entry < @far { stretch.low - @entry } else { @entry - stretch.high }
}

pub fn Limits.distance_from_far(self, stretch: Stretch) -> Int {
  if @entry < @far { @far - stretch.high } else { stretch.low - @far }
}

// This states the rule for the claims, apart from the distances that the desk works with.
fn Possession.protects(self, stretch: Stretch) -> Bool {
  min(@limits.entry, @limits.far) + @protection <= stretch.low
    and stretch.high + @protection <= max(@limits.entry, @limits.far)
}

pub fn Booking.new(take possession: Possession) -> Booking { Booking { possession } }

pub fn Booking.add_worksite(edit self, take site: Worksite) -> Id<Worksite> {
  // A worksite is accepted exactly when it's protected and its track is free.
  claim succeeds
    == (@possession.protects(old site.stretch)
      and (old @worksites).values.all(other => not other.stretch.overlaps(old site.stretch)))
  claim if succeeds { @worksites.values == old @worksites.values + [old site] }
  claim if fails { identical(self, old self) }

  limits = @possession.limits
  from_entry = limits.distance_from_entry(site.stretch)
  from_far = limits.distance_from_far(site.stretch)
  if from_entry < 0 or from_far < 0 { fail WorksiteRefusal.outside_limits }
  if from_entry < @possession.protection {
    fail WorksiteRefusal.too_close(limits.entry, from_entry)
  }

  if from_far < @possession.protection { fail WorksiteRefusal.too_close(limits.far, from_far) }
  if @worksites.values.first_where(other => other.stretch.overlaps(site.stretch)) is some(other) {
    fail WorksiteRefusal.overlaps(other)
  }

  @worksites.add(site)
}

// Harm: wherever a worker stands in a worksite, both limits are the protection distance away, on
// either side, and no other gang has been given that yard of track.
pub proof fn workers_are_safe(booking: Booking, index: Size, yard: Int) {
  require index < booking.worksites.values.size

  spec stretch = booking.worksites.values[index].stretch
  spec limits = booking.possession.limits

  require stretch.low <= yard < stretch.high

  claim (limits.entry <= yard) != (limits.far <= yard)
  claim (yard - limits.entry).abs() >= booking.possession.protection
  claim (yard - limits.far).abs() >= booking.possession.protection
  claim every i, other in booking.worksites.values {
    if other.stretch.low <= yard < other.stretch.high { i == index }
  }
}

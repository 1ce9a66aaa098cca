// Measures how far each worksite is from its possession's limits and from its neighbors.
import idmap { Id }
import ./booking { Booking, Worksite, lies_between }
import ./mileage { Stretch, Yards }

// `previous` is the neighbor on the side of the entry limit.
pub data Distances { to_entry: Int, to_far: Int, previous: Neighbor?, next: Neighbor? }
pub data Neighbor { site: Worksite, gap: Int }

// Returns the worksites' ids in the order in which a train comes to them.
pub fn from_entry(booking: Booking) -> List<Id<Worksite>> {
  claim are_from_entry(booking, result)

  booking.worksites.ids().sorted_by(
    id => booking.possession.limits.distance_from_entry(booking.worksites.at(id).stretch)
  )
}

pub spec fn are_from_entry(booking: Booking, order: [Id<Worksite>]) -> Bool {
  is_permutation(order, booking.worksites.ids()) and every later in 0..order.size {
    every earlier in 0..later {
      lies_between(
        booking.worksites.at(order[earlier]).stretch,
        booking.possession.limits.entry,
        booking.worksites.at(order[later]).stretch,
      )
    }
  }
}

// Returns the distances for the worksite at this position in `from_entry`'s list.
pub fn measure(booking: Booking, order: [Id<Worksite>], at: Size) -> Distances {
  require at < order.size
  proved require are_from_entry(booking, order)

  spec measured = booking.worksites.at(order[at]).stretch
  spec ends = booking.possession.limits
  claim result.to_entry == yards_to(ends.entry, measured)
  claim result.to_far == yards_to(ends.far, measured)
  claim is_nearest_toward(ends.entry, booking, measured, result.previous)
  claim is_nearest_toward(ends.far, booking, measured, result.next)

  // Harm: a gang is never told that it has more room to a limit than it has, or too little.
  claim result.to_entry >= booking.possession.protection
    and result.to_far >= booking.possession.protection
  claim result.to_entry + (measured.high - measured.low) + result.to_far
    == (ends.far - ends.entry).abs()

  limits = booking.possession.limits
  stretch = booking.worksites.at(order[at]).stretch
  Distances {
    to_entry: limits.distance_from_entry(stretch),
    to_far: limits.distance_from_far(stretch),
    previous: neighbor(booking, stretch, order.get(at - 1)),
    next: neighbor(booking, stretch, order.get(at + 1)),
  }
}

fn neighbor(booking: Booking, stretch: Stretch, id: Id<Worksite>?) -> Neighbor? {
  other = booking.worksites.at(try id)
  gap = max(other.stretch.low - stretch.high, stretch.low - other.stretch.high)
  Neighbor { site: other, gap }
}

// The distance from a mileage to the nearer end of the stretch.
spec fn yards_to(mileage: Yards, stretch: Stretch) -> Int {
  min((stretch.low - mileage).abs(), (stretch.high - mileage).abs())
}

spec fn yards_between(one: Stretch, other: Stretch) -> Int {
  min(yards_to(one.low, other), yards_to(one.high, other))
}

// `found` is the first worksite that someone would reach on a walk from the stretch to the limit,
// with the length of that walk. It's none only if there's no worksite that way.
spec fn is_nearest_toward(
  limit: Yards,
  booking: Booking,
  stretch: Stretch,
  found: Neighbor?,
) -> Bool {
  sites = booking.worksites.values
  nearest = found else return every site in sites { not lies_between(site.stretch, limit, stretch) }
  sites.has(nearest.site)
    and lies_between(nearest.site.stretch, limit, stretch)
    and nearest.gap == yards_between(nearest.site.stretch, stretch)
    and every site in sites {
      if lies_between(site.stretch, limit, stretch) {
        nearest.gap <= yards_between(site.stretch, stretch)
      }
    }
}

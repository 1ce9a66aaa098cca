// Positions and distances along a line. Both are kept in whole yards.
import ./words { Rejection }

const yards_per_chain = 22
const chains_per_mile = 80
const yards_per_mile = 1760

// Up to 100,000 miles, which is longer than any railway and keeps sums far from overflow.
pub type Yards = Int where 0 <= it <= 176_000_000

// The track between two mileages.
pub data Stretch { low: Yards, high: Yards } where low < high

// Returns none if the two mileages are the same.
pub fn Stretch.between(one: Yards, other: Yards) -> Stretch? {
  claim (result is none) == (one == other)
  claim if result is some(stretch) {
    stretch.low == min(one, other) and stretch.high == max(one, other)
  }

  if one == other { return none }
  Stretch { low: min(one, other), high: max(one, other) }
}

// Stretches that only touch end to end don't overlap.
pub fn Stretch.overlaps(self, other: Stretch) -> Bool {
  // They overlap when they have at least a yard of track in common.
  claim result == (min(@high, other.high) - max(@low, other.low) >= 1)

  @low < other.high and other.low < @high
}

pub fn Stretch.text(self) -> Text { "{format(@low)} to {format(@high)}" }

// Reads miles, chains and yards, in that order, as in 12m34ch5y. Any two may be left out. Returns
// none for other text, which may be a name, and fails for a slip such as 10m85ch.
pub fn parse(text: Str) -> Yards? {
  if text.is_empty() { return none }

  var rest = text, counts: [Size?; 3] = [none; 3]
  for at, unit in ["m", "ch", "y"] {
    (digits, some(after)) = rest.cut_text(unit) else continue
    counts[at] = try digits.parse_size_clamped()
    rest = after
  }

  if not rest.is_empty() { return none }

  [miles, chains, yards] = counts
  if slip(miles, chains, yards) is some(why) {
    fail Rejection { reason: "{text} isn't a mileage: {why}" }
  }

  var total: Yards = 0
  for (count, yards_per_unit) in [(miles, yards_per_mile), (chains, yards_per_chain), (yards, 1)] {
    total = try Yards.of(total + (try Yards.of(count else 0)) * yards_per_unit)
  }

  total
}

// Only the first unit may run to a whole one of the next size up, as in 100ch.
fn slip(miles: Size?, chains: Size?, yards: Size?) -> Text? {
  match (miles, chains, yards) {
    (some(_), some(count), _) if count >= chains_per_mile => "a mile has {chains_per_mile} chains"
    (_, some(_), some(count)) if count >= yards_per_chain => "a chain has {yards_per_chain} yards"
    (some(_), none, some(count)) if count >= yards_per_mile => "a mile has {yards_per_mile} yards"
    else => none
  }
}

// Writes a position as miles and chains, with any yards that are left over.
pub fn format(position: Yards) -> Text {
  chains = position % yards_per_mile / yards_per_chain
  yards = position % yards_per_chain
  whole = "{position / yards_per_mile}m{chains.zero_pad(2)}ch"
  if yards == 0 { whole } else { "{whole}{yards}y" }
}

// Positions and distances along a line. Both are kept in whole yards.

const yards_per_chain = 22
const yards_per_mile = 1760

// Up to 100,000 miles, which is longer than any railway and keeps sums far from overflow.
pub type Yards = Int where 0 <= it <= 176_000_000

// The track between two mileages.
pub data Stretch { low: Yards, high: Yards } where low < high

// Returns none if the two mileages are the same.
pub fn Stretch.between(one: Yards, other: Yards) -> Stretch? {
  claim (result is none) == (one == other)
  claim if result is some(stretch) {
    stretch.low == min(one, other) and stretch.high == max(one, other)
  }

  if one == other { return none }
  Stretch { low: min(one, other), high: max(one, other) }
}

// Stretches that only touch end to end don't overlap.
pub fn Stretch.overlaps(self, other: Stretch) -> Bool {
  // They overlap when they have at least a yard of track in common.
  claim result == (min(@high, other.high) - max(@low, other.low) >= 1)

  @low < other.high and other.low < @high
}

pub fn Stretch.text(self) -> Text { "{format(@low)} to {format(@high)}" }

// Reads miles, chains and yards, in that order, as in 12m34ch5y. Any two may be left out.
pub fn parse(text: Str) -> Yards? {
  if text.is_empty() { return none }

  var rest = text, total: Yards = 0
  for (unit, yards_per_unit) in [("m", yards_per_mile), ("ch", yards_per_chain), ("y", 1)] {
    (digits, some(after)) = rest.cut_text(unit) else continue
    count = try Yards.of(try digits.parse_digits(10))
    total = try Yards.of(total + count * yards_per_unit)
    rest = after
  }

  if rest.is_empty() { total } else { none }
}

// Writes a position as miles and chains, with any yards that are left over.
pub fn format(position: Yards) -> Text {
  chains = position % yards_per_mile / yards_per_chain
  yards = position % yards_per_chain
  whole = "{position / yards_per_mile}m{chains.zero_pad(2)}ch"
  if yards == 0 { whole } else { "{whole}{yards}y" }
}

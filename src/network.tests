const sample = """
  line "Up Main" 10ch
  marker Stoke-on-Sea 2m
  marker "Ash Jn" 1m

  # A name may look as if it had an offset.
  marker Post+1y 1m40ch
  """

test "a network has lines, each with its protection distance and markers" {
  network = parse(sample)
  expect network.line_names() == ["Up Main"] and network.line("up main").protection == 220
  expect network.lines[0].marker_names() == ["Stoke-on-Sea", "Ash Jn", "Post+1y"]
}

test "a place is a marker, a mileage or a marker with an offset" {
  line = parse(sample).lines[0]
  expect line.locate("ash jn") == 1760 and line.locate("1m1ch") == 1782
  expect line.locate("Ash Jn+5y") == 1765 and line.locate("Stoke-on-Sea-1ch") == 3498
  expect line.locate("Post+1y") == 2640 and line.locate("Post+1y-1y") == 2639
}

test "a name that only has a mistyped mileage in it is still a name" {
  name = each("Post+1m85ch", "Post-1m85ch", "1m85ch Post")
  line = parse("{sample}\nmarker \"{name}\" 1m1y").lines[0]
  expect line.locate(name) == 1761 and line.locate("{name}-1y") == 1760
}

test "a place has to be on the line" {
  line = parse(sample).lines[0]
  place = each("Stoke-on-Sea+1y", "Stoke-on-Sea-100000m", "79ch", "2m1y")
  expect line.locate(place) fails Rejection { reason: "{place} is beyond the end of \"Up Main\"" }
  expect line.locate("Sea+5y") fails Rejection {
    reason: "there's no marker called Sea (did you mean Stoke-on-Sea?)",
  }
}

test "a mistake in the file is reported" {
  (text, reason) = each(
    ("", "it has no railway lines"),
    ("line A 1y", "A needs a marker at each of its ends"),
    ("line A 1y\nmarker B 1m\nmarker C 1m", "A needs a marker at each of its ends"),
    ("marker B 1m", "line 1: a marker has to follow its line"),
    ("line A 0y", "line 1: the protection distance can't be zero"),
    ("line A 200", "line 1: 200 isn't in miles, chains and yards, as 12m34ch and 220y are"),
    ("line A", "line 1: expected `line NAME PROTECTION` or `marker NAME MILEAGE`"),
    ("line A 1y\nline a 1y", "line 2: there's already a line called A"),
    ("line A 1y\nmarker B 1m\nmarker b 2m", "line 3: there's already a marker called B"),
    ("line A 1y\nmarker 2m 1m", "line 2: the name 2m would be mistaken for a mileage"),
    ("line A 1y\nmarker 10M 10m2ch", "line 2: the name 10M would be mistaken for a mileage"),
    ("line A 1y\nmarker 1m85ch 1m", "line 2: the name 1m85ch would be mistaken for a mileage"),
  )
  expect parse(text) fails Rejection { reason }
}

// Names are made of these, so that many of them look like a mileage or an offset.
table Piece | text: Str {
  one       | "1"
  miles     | "m"
  big_miles | "M"
  chains    | "2Ch"
  yards     | "3y"
  big_yards | "3Y"
  plus      | "+"
  minus     | "-"
  space     | " "
  post      | "Post"
}

type Pieces = List<Piece> where 1 <= it.size <= 4

test "a marker that's accepted is found by its name, however that's typed" (pieces: Pieces) {
  name = pieces.map(piece => piece.text).join("")
  text = "line L 1y\nmarker Post 0m\nmarker End 200m\nmarker \"{name}\" 7m7ch7y"
  network = parse(text) catch _ { return }
  for typed in [name, name.lower_ascii(), name.upper_ascii(), "{name.trim()}"] {
    expect network.lines[0].locate(typed) == mileage.parse("7m7ch7y")
  }
}

// A count is just under, at or just over one of these, which have a unit's limit among them.
data Count { near: Round, by: Nudge }
type Nudge = Int where -1 <= it <= 1

table Round | value: Int {
  one       | 1
  chain     | 22
  mile      | 80
  long_mile | 1760
}

data Typed { miles: Count?, chains: Count?, yards: Count? }
  where miles is not none or chains is not none or yards is not none

fn number(count: Count?) -> Int { count.map(it => it.near.value + it.by) else 0 }

fn Typed.text(self) -> Text {
  [(@miles, "m"), (@chains, "ch"), (@yards, "y")]
    .filter_map(((count, unit)) => count.map(_ => "{number(count)}{unit}"))
    .join("")
}

fn Typed.slip(self) -> Str? {
  if @miles is not none and number(@chains) >= 80 { return "a mile has 80 chains" }
  if @chains is not none and number(@yards) >= 22 { return "a chain has 22 yards" }
  if @miles is not none and @chains is none and number(@yards) >= 1760 {
    return "a mile has 1760 yards"
  }

  none
}

// Everywhere that a mileage or a distance can be written.
type Use = place | forward | backward | marker | protection

fn Use.read(self, text: Str) -> Int {
  rows = "line L 1y\nmarker Start 0m\nmarker End 2000m"
  match self {
    :place => parse(rows).lines[0].locate(text)
    :forward => parse(rows).lines[0].locate("Start+{text}")
    :backward => 2000 * 1760 - parse(rows).lines[0].locate("End-{text}")
    :marker => parse("{rows}\nmarker M {text}").lines[0].locate("M")
    :protection => parse("{rows}\nline K {text}\nmarker A 0m\nmarker B 1m").lines[1].protection
  }
}

test "wherever a mileage is written, no unit is carried into the one before it" (typed: Typed) {
  use = each(Use.all)
  text = typed.text()
  yards = number(typed.miles) * 1760 + number(typed.chains) * 22 + number(typed.yards)
  row = if use is :marker | :protection { "line 4: " } else { "" }
  if typed.slip() is some(why) {
    expect use.read(text) fails Rejection { reason: "{row}{text} isn't a mileage: {why}" }
  } else if use is :protection and yards == 0 {
    expect use.read(text) fails Rejection { reason: "{row}the protection distance can't be zero" }
  } else {
    expect use.read(text) == yards
  }
}

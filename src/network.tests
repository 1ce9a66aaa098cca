const sample = """
  line "Up Main" 10ch
  marker Stoke-on-Sea 2m
  marker "Ash Jn" 1m

  # A name may look as if it had an offset.
  marker Post+1y 1m40ch
  """

test "a network has lines, each with its protection distance and markers" {
  network = parse(sample)
  expect network.line_names() == ["Up Main"] and network.line("up main").protection == 220
  expect network.lines[0].marker_names() == ["Stoke-on-Sea", "Ash Jn", "Post+1y"]
}

test "a place is a marker, a mileage or a marker with an offset" {
  line = parse(sample).lines[0]
  expect line.locate("ash jn") == 1760 and line.locate("1m1ch") == 1782
  expect line.locate("Ash Jn+5y") == 1765 and line.locate("Stoke-on-Sea-1ch") == 3498
  expect line.locate("Post+1y") == 2640 and line.locate("Post+1y-1y") == 2639
}

test "a place has to be on the line" {
  line = parse(sample).lines[0]
  place = each("Stoke-on-Sea+1y", "Stoke-on-Sea-100000m", "79ch", "2m1y")
  expect line.locate(place) fails Rejection { reason: "{place} is beyond the end of \"Up Main\"" }
  expect line.locate("Sea+5y") fails Rejection {
    reason: "there's no marker called Sea (did you mean Stoke-on-Sea?)",
  }
}

test "a mistake in the file is reported" {
  (text, reason) = each(
    ("", "it has no railway lines"),
    ("line A 1y", "A needs a marker at each of its ends"),
    ("line A 1y\nmarker B 1m\nmarker C 1m", "A needs a marker at each of its ends"),
    ("marker B 1m", "line 1: a marker has to follow its line"),
    ("line A 0y", "line 1: the protection distance can't be zero"),
    ("line A 200", "line 1: 200 isn't in miles, chains and yards, as 12m34ch and 220y are"),
    ("line A", "line 1: expected `line NAME PROTECTION` or `marker NAME MILEAGE`"),
    ("line A 1y\nline a 1y", "line 2: there's already a line called A"),
    ("line A 1y\nmarker B 1m\nmarker b 2m", "line 3: there's already a marker called B"),
    ("line A 1y\nmarker 2m 1m", "line 2: the name 2m would be mistaken for a mileage"),
    ("line A 1y\nmarker 10M 10m2ch", "line 2: the name 10M would be mistaken for a mileage"),
  )
  expect parse(text) fails Rejection { reason }
}

// Names are made of these, so that many of them look like a mileage or an offset.
table Piece | text: Str {
  one       | "1"
  miles     | "m"
  big_miles | "M"
  chains    | "2Ch"
  yards     | "3y"
  big_yards | "3Y"
  plus      | "+"
  minus     | "-"
  space     | " "
  post      | "Post"
}

type Pieces = List<Piece> where 1 <= it.size <= 4

test "a marker that's accepted is found by its name, however that's typed" (pieces: Pieces) {
  name = pieces.map(piece => piece.text).join("")
  text = "line L 1y\nmarker Post 0m\nmarker End 200m\nmarker \"{name}\" 7m7ch7y"
  network = parse(text) catch _ { return }
  for typed in [name, name.lower_ascii(), name.upper_ascii(), "{name.trim()}"] {
    expect network.lines[0].locate(typed) == mileage.parse("7m7ch7y")
  }
}

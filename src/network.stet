// The railway's lines and mileage markers, as the network file gives them.
import unicode
import ./mileage { Yards }
import ./names { LineName }
import ./words { Rejection }

pub data Marker { name: Text, position: Yards }
pub data Line { name: LineName, protection: Yards, markers: List<Marker> = [] }

// `source` is the text that the lines were read from.
pub type Network { pub readonly source: Text, pub readonly lines: List<Line> = [] }

pub fn parse(text: Str) -> Network {
  var network = Network { source: text }
  for index, row in text.trim_prefix("\u{feff}").lines() {
    network.add_row(words.split(row)) catch e {
      fail Rejection { reason: "line {index + 1}: {e.reason}" }
    }
  }

  if network.lines.is_empty() { fail Rejection { reason: "it has no railway lines" } }
  for line in network.lines {
    if line.markers.all(marker => marker.position == line.markers[0].position) {
      fail Rejection { reason: "{words.quote(line.name.text)} needs a marker at each of its ends" }
    }
  }

  network
}

fn Network.add_row(edit self, row: [Text]) {
  match row {
    [] => {}
    ["line", name, distance] => {
      names.check_unused(@line_names(), name, "line")
      protection = read_yards(distance)
      if protection == 0 {
        fail Rejection { reason: "the protection distance can't be zero" }
      }

      @lines.push(Line { name: LineName(name), protection })
    }
    ["marker", name, position] => {
      edit line = @lines.last() else fail Rejection { reason: "a marker has to follow its line" }
      names.check_unused(line.marker_names(), name, "marker")

      // A name may be typed in any case, so 10M is as much a mileage as 10m is. One such as
      // 10m85ch would be rejected as a slip whenever it was typed.
      is_like_mileage = (mileage.parse(unicode.name_key(name)) is not none) catch _ { true }
      if is_like_mileage {
        fail Rejection { reason: "the name {name} would be mistaken for a mileage" }
      }

      line.markers.push(Marker { name, position: read_yards(position) })
    }
    else => fail Rejection { reason: "expected `line NAME PROTECTION` or `marker NAME MILEAGE`" }
  }
}

fn read_yards(text: Str) -> Yards {
  mileage.parse(text) else fail Rejection {
    reason: "{words.quote(text)} isn't in miles, chains and yards, as 12m34ch and 220y are",
  }
}

pub fn Network.line_names(self) -> List<Text> { @lines.map(line => line.name.text) }

pub fn Network.line(self, name: Str) -> read Line {
  @lines[names.find(@line_names(), name, "line")]
}

pub fn Line.marker_names(self) -> List<Text> { @markers.map(marker => marker.name) }

// A line runs from its lowest marker to its highest.
pub fn Line.reaches(self, position: Int) -> Bool {
  @markers.any(marker => marker.position <= position)
    and @markers.any(marker => marker.position >= position)
}

// A place is a marker, a mileage such as 12m34ch, or a marker with an offset such as Quarry-110y.
pub fn Line.locate(self, place: Str) -> Yards {
  claim if succeeds { @reaches(result) }

  position = @position_of(place)
  if not @reaches(position) {
    fail Rejection { reason: "{words.quote(place)} is beyond the end of {words.quote(@name.text)}" }
  }

  position
}

fn Line.position_of(self, place: Str) -> Int {
  if mileage.parse(place) is some(position) { return position }

  known = @marker_names()
  if names.position(known, place) is some(at) { return @markers[at].position }

  (name, offset) = split_offset(place)
  @markers[names.find(known, name, "marker")].position + offset
}

// Returns the marker's name and the yards to add. The offset is 0 if the place doesn't end in one.
fn split_offset(place: Str) -> (Str, Int) {
  if place.cut_last('+') is (name, some(text)) and mileage.parse(text) is some(yards) {
    return (name, yards)
  }

  if place.cut_last('-') is (name, some(text)) and mileage.parse(text) is some(yards) {
    return (name, -yards)
  }

  (place, 0)
}

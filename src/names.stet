// Finds and ranks the names of lines, markers, possessions, worksites and trains.
import unicode
import extra/fuzzy
import ./words { Rejection }

const max_hints = 3

// Names are the same if they differ only in case, or in how an accent is encoded.
pub fn are_same(one: Str, other: Str) -> Bool { unicode.name_key(one) == unicode.name_key(other) }

// A line's name as some version of the network file spelled it. Every two possessions' lines are
// compared, so the key is worked out just once. Only the spelling is saved.
pub type LineName { pub readonly text: Text, key: Text }
  claim @key == unicode.name_key(@text)

pub fn LineName.new(text: Str) -> LineName { LineName { text, key: unicode.name_key(text) } }

// Use this and not `==`, which compares the spelling.
pub fn LineName.matches(self, other: LineName) -> Bool {
  claim result == are_same(@text, other.text)

  @key == other.key
}

pub LineName is StandIn {
  fn stand_in(self) -> Text { @text }
  fn from_stand_in(take text: Text) -> LineName? { LineName(text) }
}

pub fn position(names: [Text], typed: Str) -> Size? {
  claim match result {
    some(at) => at < names.size and are_same(names[at], typed)
    none => every name in names { not are_same(name, typed) }
  }

  key = unicode.name_key(typed)
  names.find_where(name => unicode.name_key(name) == key)
}

// Returns the names that have the typed letters in order, with the best match first.
pub fn ranked(names: [Text], typed: Str) -> List<Text> {
  // A query with a capital in it would be sensitive to case, which names aren't.
  fuzzy.query(unicode.lower(typed)).best_match_indexes(names, names.size).map(at => names[at])
}

// Only a whole name is accepted, since a guess could book the wrong piece of railway. `kind` says
// what was wanted, as in "line".
pub fn find(names: [Text], typed: Str, kind: Str) -> Size {
  position(names, typed) else fail unknown(names, typed, kind)
}

pub fn unknown(names: [Text], typed: Str, kind: Str) -> Rejection {
  hints = ranked(names, typed).first_items(max_hints).map(name => words.quote(name))
  hint = if hints.is_empty() { "" } else { " (did you mean {hints.join(" or ")}?)" }
  Rejection { reason: "there's no {kind} called {words.quote(typed)}{hint}" }
}

pub fn check_unused(names: [Text], typed: Str, kind: Str) {
  claim fails == any name in names { are_same(name, typed) }

  if position(names, typed) is some(at) {
    fail Rejection { reason: "there's already a {kind} called {words.quote(names[at])}" }
  }
}

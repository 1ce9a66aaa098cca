// Works out which names could finish a half-typed command.
import ./commands { Verb }
import ./desk { Desk }
import ./names
import ./words { Word }

// Each of `choices` could replace the text from the byte offset `start` on. The best is first.
pub data Completion { start: Size, choices: List<Text> }

pub fn complete(desk: Desk, typed: Str) -> Completion {
  scanned = words.scan(typed)
  var earlier = scanned.words, current = Word { start: typed.size, text: "" }
  if scanned.ends_in_word {
    current = earlier.pop() else panic("the line ends in a word")
  }

  // Nothing can follow a word that names nothing. That's reported when the line is entered.
  fitting = names_after(desk, earlier.map(word => word.text)) catch _ { [] }
  Completion {
    start: current.start,
    choices: names.ranked(fitting, current.text).map(name => words.quote(name)),
  }
}

// A line that ends in ? asks what could go there, which works without a Tab key or a terminal.
// Returns none for any other line.
pub fn answer_query(desk: Desk, line: Str) -> Text? {
  if words.is_comment(line) { return none }

  choices = complete(desk, try line.trim_end().strip_suffix("?")).choices
  if choices.is_empty() { "No name fits there" } else { choices.join("\n") }
}

// Returns the names that make sense after these words.
fn names_after(desk: Desk, earlier: [Text]) -> List<Text> {
  verb = commands.find(earlier.first() else return commands.verb_names())
  match (verb, earlier[1..]) {
    (:possession, [_]) => desk.network.line_names()
    (:possession, [_, line] | [_, line, _]) => desk.network.line(line).marker_names()
    (:worksite | :move, [_] | [_, _]) | (:limits, [] | [_]) =>
      desk.network.line(desk.open_booking().possession.line.text).marker_names()
    (:worksite, [_, _, _, ..]) => desk.open_booking().train_names()
    (:train, [_, ..]) | (:move, []) => desk.open_booking().worksite_names()
    (:reuse | :plan | :amend | :cancel, []) => desk.plan.possession_names()
    (:reuse, [possession]) => desk.plan.bookings.at(desk.plan.find(possession)).worksite_names()
    (:remove, []) => ["worksite", "train"]
    (:remove, [kind]) if names.are_same(kind, "worksite") => desk.open_booking().worksite_names()
    (:remove, [kind]) if names.are_same(kind, "train") => desk.open_booking().train_names()
    else => []
  }
}

// Splits the lines of the network file, and those typed at the desk, into words. Double quotes
// hold a name with spaces together. Apostrophes are ordinary, as in King's Cross.

// Why a line wasn't accepted, in words for the person who wrote it.
pub data Rejection { reason: Text }

// A line that was typed at the desk and wasn't accepted.
pub data Rejected { line: Text, reason: Text }

// `start` is the word's byte offset in its line, and `text` has no quotes.
pub data Word { start: Size, text: Text }
pub data Scanned { words: List<Word>, ends_in_word: Bool, ends_in_quotes: Bool }

// Accepts any text, including a line that's only half typed.
pub fn scan(line: Str) -> Scanned {
  var words = List<Word>(), is_in_word = false, is_in_quotes = false, at = 0
  for char in line.chars {
    if char.is_space() and not is_in_quotes {
      is_in_word = false
    } else {
      if not is_in_word { words.push(Word { start: at, text: "" }) }
      is_in_word = true
      if char == '"' {
        is_in_quotes = not is_in_quotes
      } else {
        words[words.size - 1].text.push_char(char)
      }
    }

    at += char.utf8_size()
  }

  Scanned { words, ends_in_word: is_in_word, ends_in_quotes: is_in_quotes }
}

pub fn is_comment(line: Str) -> Bool { line.trim_start().starts_with("#") }

// Returns the words of a finished line. A comment has none.
pub fn split(line: Str) -> List<Text> {
  if is_comment(line) { return [] }

  scanned = scan(line)
  if scanned.ends_in_quotes { fail Rejection { reason: "a closing quote is missing" } }
  for word in scanned.words {
    if word.text.chars.all(char => char.is_space()) {
      fail Rejection { reason: "there's nothing between a pair of quotes" }
    }

    if word.text.chars.any(char => char.is_unsafe_to_print()) {
      fail Rejection { reason: "the line has a control character in it" }
    }
  }

  scanned.words.map(word => word.text)
}

// Writes a name as it would have to be typed. A bare ? at the end of a line asks for completions.
pub fn quote(name: Str) -> Text {
  if name.chars.any(char => char.is_space()) or name.ends_with("?") { "\"{name}\"" } else { name }
}

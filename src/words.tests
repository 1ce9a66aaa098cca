test "spaces separate words, except between quotes" {
  expect split("  a\tb  ") == ["a", "b"]
  expect split(`"King's Cross"+10ch St\ Ives`) == ["King's Cross+10ch", `St\`, "Ives"]
  expect split(each("", "  ", `# a "comment`)).is_empty()
}

test "a broken line is rejected" {
  expect split(`a "b`) fails Rejection { reason: "a closing quote is missing" }
  expect split(each(`a ""`, `" "`)) fails Rejection {
    reason: "there's nothing between a pair of quotes",
  }

  expect split(each("a\u{1b}[2J", "\"a\tb\"")) fails Rejection {
    reason: "the line has a control character in it",
  }
}

test "any word that's accepted can be typed again" (line: Text) {
  accepted = split(line) catch _ { return }
  for word in accepted { expect split("x {quote(word)}") == ["x", word] }
}

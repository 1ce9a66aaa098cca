const lines: List<Text> = ["Down Goods Loop", "Up Main", "Down Main", "Café Spur"]

test "a name is found whatever its case or the encoding of its accents" {
  expect find(lines, "down MAIN", "line") == 2 and find(lines, "cafe\u{301} spur", "line") == 3
  expect check_unused(lines, "UP MAIN", "line") fails Rejection {
    reason: `there's already a line called "Up Main"`,
  }
}

test "names are ranked against what's typed" {
  expect ranked(lines, each("dm", "DM")) == ["Down Main"]
  expect ranked(lines, "up") == ["Up Main"] and ranked(lines, "") == lines
  expect ranked(lines, "s") == ["Café Spur", "Down Goods Loop"]
}

test "part of a name is never taken for the name" {
  expect find(lines, "Up Mai", "line") fails Rejection {
    reason: `there's no line called "Up Mai" (did you mean "Up Main"?)`,
  }

  expect find(lines, "zzz", "line") fails Rejection { reason: "there's no line called zzz" }
}

test "a line's name matches each way to write it, and keeps its own spelling" {
  (one, other) = each(("Down Main", "DOWN MAIN"), ("Straße", "STRASSE"), ("Café", "CAFE\u{301}"))
  expect LineName(one).matches(LineName(other)) and LineName(other).text == other
  expect not LineName(one).matches(LineName("{other} 2"))
}

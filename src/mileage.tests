test "a mileage is read in miles, chains and yards" {
  expect parse("12m34ch5y") == 12 * 1760 + 34 * 22 + 5
  expect parse("1m") == 1760 and parse("10ch") == 220 and parse("1m440y") == 2200
  expect parse("0y") == 0 and parse("100000m") == 176_000_000
}

test "anything else isn't a mileage" {
  expect parse(each("", "12", "m", "12m34", "5y1m", "1m1m", "-1m", "+1m", "1.5m", "1m 2ch")) is none
  expect parse(each("100000m1y", "9223372036854775807m", "99999999999999999999y")) is none
}

test "a slip is reported however large its numbers are" {
  text = each("100000m80ch", "99999999999999999999m80ch", "1m99999999999999999999ch")
  expect parse(text) fails Rejection { reason: "{text} isn't a mileage: a mile has 80 chains" }
}

test "a position is written in miles and chains" {
  expect format(0) == "0m00ch" and format(1759) == "0m79ch21y" and format(21_868) == "12m34ch"
}

test "a written position reads back" (position: Yards) {
  expect parse(format(position)) == position
}

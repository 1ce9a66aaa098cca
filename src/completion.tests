import ./network
import ./samples { network_text, start_night }

// Returns a desk with Night in its plan, and a booking open on the branch.
fn busy_desk() -> Desk {
  var desk = Desk { network: network.parse(network_text) }
  for line in [start_night, `worksite "Relay north" 11m 11m1ch`, "worksite Drains 11m1ch 11m2ch"] {
    _ = desk.run(line)
  }

  desk.plan.add(desk.ready_booking())
  for line in [
    "discard",
    "possession Stone Branch Ashby Quarry 2027-01-12 23:00 05:30",
    `worksite "Why?" 1m 1m1ch`,
    "worksite Bridge 1m1ch 1m2ch",
    "train Crane Bridge",
  ] {
    _ = desk.run(line)
  }

  desk
}

test "each word completes from the names that can go there" {
  (typed, choices) = each(
    ("re", "reuse remove rejected worksite"),
    ("possession P ", `"Down Main" Branch`),
    ("possession P dm", `"Down Main"`),
    (`possession P "down main" "Barrow V`, `"Barrow Viaduct"`),
    ("possession P Branch Ashby ", "Ashby Quarry"),
    ("worksite W q", "Quarry"),
    ("worksite W 1m 2m ", "Crane"),
    ("train T Bridge w", `"Why?"`),
    ("plan ", "Night"),
    ("amend ", "Night"),
    ("cancel n", "Night"),
    ("reuse night r", `"Relay north" Drains`),
    ("remove ", "worksite train"),
    ("remove worksite b", "Bridge"),
    ("remove TRAIN ", "Crane"),
    ("mo", "move remove"),
    ("move ", `"Why?" Bridge`),
    ("move Bridge ", "Ashby Quarry"),
    ("move Bridge Ashby+6ch q", "Quarry"),
    ("move Bridge 1m 2m ", ""),
    ("li", "limits"),
    ("limits ", "Ashby Quarry"),
    ("limits Ashby q", "Quarry"),
  )
  expect complete(busy_desk(), typed).choices.join(" ") == choices
}

test "a new name, a date and what follows a mistake don't complete" {
  typed = each("possession ", "worksite Q", "possession P Branch 0m 1m ", "possession P X ", "x ")
  expect complete(busy_desk(), typed).choices.is_empty()
}

test "a completion replaces the whole of the last word" {
  expect complete(busy_desk(), `possession Café "Down M`).start == "possession Café ".size
}

test "a line that ends in a question mark lists the choices" {
  desk = busy_desk()
  expect answer_query(desk, "train T ? ") == "\"Why?\"\nBridge"
  expect answer_query(desk, "train T zz?") == "No name fits there"
  expect answer_query(desk, each(`train T "Why?"`, "# why?", "")) is none
}

test "any text can be completed" (verb: Verb, rest: Text) {
  typed = "{verb.name} {rest}"
  completion = complete(busy_desk(), typed)
  expect typed.slice(completion.start, typed.size) is not none
}

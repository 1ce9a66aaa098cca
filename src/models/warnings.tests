// Compares the plan's warnings with a model that walks each possession and its revised line a yard
// at a time.
import ../desk { Desk }
import ../desk_helpers { book, said }
import ../network
import ../plan { Plan }

// A few yards, or one of a few days.
type Few = Int where 1 <= it <= 3

// A possession of twelve yards from `low`, with a worksite of one yard at each of `sites` beyond
// it.
data Booked { is_up: Bool, is_rising: Bool, low: Few, sites: [Inside?; 2], day: Few }
type Inside = Int where 1 <= it <= 10
type Week = List<Booked> where it.size <= 4

// What becomes of a line after they're confirmed.
data Revised { protection: Few, low: Few, high: End }
type End = Int where 13 <= it <= 15

fn Booked.lines(self, name: Str) -> List<Text> {
  limits = if @is_rising { "{@low}y {@low + 12}y" } else { "{@low + 12}y {@low}y" }
  line = if @is_up { "Up" } else { "Down" }
  var lines: List<Text> = ["possession {name} {line} {limits} 2027-01-1{@day} 23:00 05:30"]
  for site in Set.of(@sites.filter_map(site => site)) {
    lines.push("worksite W{site} {@low + site}y {@low + site + 1}y")
  }

  lines
}

// Every yard of the possession is on the line, and it has each yard that protects a worksite.
fn Booked.fits(self, revised: Revised?) -> Bool {
  line = revised else return false
  for yard in @low..@low + 12 {
    if not line.low <= yard < line.high { return false }
  }

  for site in @sites.filter_map(site => site) {
    for yard in site - line.protection..=site + line.protection {
      if not 0 <= yard < 12 { return false }
    }
  }

  true
}

fn Revised.text(self, name: Str) -> Text {
  "line {name} {@protection}y\nmarker A {@low}y\nmarker B {@high}y\n"
}

test "a possession has a warning exactly when it doesn't fit the network" (
  week: Week,
  up: Revised,
  down: Revised?,
) {
  roomy = Revised { protection: 1, low: 1, high: 15 }
  before = network.parse(roomy.text("Up") + roomy.text("Down"))
  after = network.parse(up.text("Up") + (down.map(line => line.text("Down")) else ""))
  var desk = Desk { network: before }, warnings = List<(Int, Text, Text)>()
  for at, booked in week {
    // One that clashes with an earlier one is left out.
    lines = booked.lines("P{at}")
    _ = desk.run(lines[0]) catch _ { continue }
    for line in lines[1..] { _ = desk.run(line) }

    // The reason is the one that `confirm` would have given.
    reason = {
      _ = Desk { ..desk, network: after, plan: Plan.new() }.ready_booking()
      ""
    } catch rejection {
      rejection.reason
    }

    fits = booked.fits(if booked.is_up { up } else { down })
    warning = if fits { "" } else { "\nWarning: P{at} no longer fits the network: {reason}" }
    warnings.push((booked.day, "P{at}", warning))
    book(edit desk)
  }

  var later = Desk { ..desk, network: after }, listed = said(edit desk, "plan")
  for (_, name, warning) in warnings.sorted_by(warning => warning.0) {
    expect said(edit later, "plan {name}") == said(edit desk, "plan {name}") + warning
    listed.add(warning)
  }

  expect said(edit later, "plan") == listed and not said(edit desk, "plan").contains("Warning")
}

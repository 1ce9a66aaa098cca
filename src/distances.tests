// Lays out worksites with known gaps, and reads the distances back from what the desk prints.
import random
import ./desk { Desk }
import ./network

type Gap = Int where 0 <= it <= 2_000_000
type Length = Int where 1 <= it <= 2_000_000

// A worksite, and the clear track that a train crosses just before it.
data Leg { gap: Gap, length: Length }
type Legs = List<Leg> where 1 <= it.size <= 8

const protection = 110

fn total(legs: [Leg]) -> Int { legs.sum(leg => leg.gap + leg.length) }

// Returns the words of each row for a worksite, without the three that give its mileage.
fn rows_in(reply: desk.Reply) -> List<Text> {
  :say(text) = reply else panic("the desk answers")
  text.lines().filter(line => line.starts_with("S")).map(line => {
    cells = line.words().list()
    "{cells[0]} {cells[4..].join(" ")}"
  })
}

// Returns what the row for this leg has to say, while only those in `booked` have worksites.
fn expected_row(legs: [Leg], last_gap: Gap, booked: [Int], at: Int) -> Text {
  previous = booked
    .filter(other => other < at)
    .max()
    .map(other => "{total(legs[other + 1..at]) + legs[at].gap}y (S{other})")
  next = booked
    .filter(other => other > at)
    .min()
    .map(other => "{total(legs[at + 1..other]) + legs[other].gap}y (S{other})")
  to_entry = protection + total(legs[..at]) + legs[at].gap
  to_far = total(legs[at + 1..]) + last_gap + protection
  "S{at} {to_entry}y {to_far}y {previous else "-"} {next else "-"}"
}

test "the printed distances are the gaps that were left, whatever the order of booking" (
  legs: Legs,
  last_gap: Gap,
  start: Gap,
  is_rising: Bool,
  seed: Int,
) {
  length = protection + total(legs) + last_gap + protection
  (entry, step) = if is_rising { (Int(start), 1) } else { (start + length, -1) }
  var desk = Desk { network: network.parse("line L {protection}y\nmarker A 0y\nmarker B 100000m") }
  _ = desk.run("possession P L {entry}y {entry + step * length}y 2027-01-11 23:00 05:30")

  var order = List.filled_by(legs.size, at => Int(at)), rng = random.new(seed)
  rng.shuffle(edit order)
  for done, at in order {
    near_end = entry + step * (protection + total(legs[..at]) + legs[at].gap)
    reply = desk.run("worksite S{at} {near_end}y {near_end + step * legs[at].length}y")
    expect rows_in(reply) == [expected_row(legs, last_gap, order[..done], at)]
  }

  // A removal moves another worksite into its place in the booking.
  for done, at in order {
    left = order[done..].sorted()
    expect rows_in(desk.run("show")) == left.map(row => expected_row(legs, last_gap, left, row))
    _ = desk.run("remove worksite S{at}")
  }
}

// What the desk prints about a booking, the plan and the lines that it has rejected.
import idmap { Id }
import printf
import unicode
import ./booking { Booking, Possession, Train, Worksite }
import ./distances { Neighbor, from_entry }
import ./mileage
import ./plan { Link, Plan }
import ./words { Rejected, Rejection, quote }

pub fn booking_text(booking: Booking, plan: Plan) -> Text {
  order = from_entry(booking)
  rows = if order.is_empty() {
    "No worksites"
  } else {
    worksite_rows(booking, order, 0, order.size)
  }

  var parts: List<Text> = [heading(booking.possession), rows]
  if booking.amends is not none { parts.insert(0, "Amending {quote(booking.possession.name)}") }
  parts.append(
    order.filter_map(id => link_text(booking.worksites.at(id), plan.follow_link(booking, id)))
  )
  parts.push(entry_order(booking))
  parts.join("\n")
}

fn link_text(site: Worksite, link: Link) -> Text? {
  match link {
    :in_place(earlier, original) => reuse_text(site, earlier, original)
    :moved(earlier, original) =>
      "{reuse_text(site, earlier, original)}, which has moved to {original.stretch.text()}"
    :own | :lost | :unknown => none
  }
}

fn reuse_text(site: Worksite, earlier: Possession, original: Worksite) -> Text {
  "{quote(site.name)} reuses {quote(original.name)} from {quote(earlier.name)}"
}

// Returns what the planner is shown before being asked to confirm the booking.
pub fn preview(booking: Booking, plan: Plan) -> Text {
  var parts: List<Text> = [booking_text(booking, plan)]
  if booking.replaces() is some(id) { parts.append(lost_links(plan, id, booking.worksites.ids())) }
  parts.join("\n")
}

// Returns a line for each worksite in the plan that would lose its link, if that possession were
// left with only the `remaining` worksites.
pub fn lost_links(plan: Plan, changing: Id<Booking>, remaining: [Id<Worksite>]) -> List<Text> {
  var lines = List<Text>()
  for booked in plan.by_start() {
    for id in from_entry(booked) {
      site = booked.worksites.at(id)
      origin = site.origin else continue
      if origin.booking == changing and not remaining.has(origin.worksite) {
        lines.push("{quote(booked.possession.name)} will keep {quote(site.name)} as its own")
      }
    }
  }

  lines
}

pub fn question(booking: Booking) -> Text {
  name = quote(booking.possession.name)
  if booking.amends is none { "Write {name} to the plan?" } else { "Replace {name} in the plan?" }
}

pub fn written(booking: Booking) -> Text {
  name = quote(booking.possession.name)
  if booking.amends is none { "{name} is in the plan" } else { "{name} is amended" }
}

// `misfit` is why the booking no longer fits the network, if it doesn't.
pub fn still_open(kept: Booking, misfit: Rejection?) -> Text {
  message = "{quote(kept.possession.name)} is still open from last time"
  problem = misfit else return message
  "{message}, but can't be confirmed as it is: {problem.reason}"
}

pub fn discarded(booking: Booking) -> Text {
  name = quote(booking.possession.name)
  if booking.amends is none { "Discarded {name}" } else { "Discarded the changes to {name}" }
}

// `kind` is "worksite" or "train".
pub fn removed(kind: Str, name: Str) -> Text { "Removed {kind} {quote(name)}" }

pub fn heading(possession: Possession) -> Text {
  """
    Possession {quote(possession.name)} on {quote(possession.line.text)}, {possession.hours.text()}
    Entry limit {mileage.format(possession.limits.entry)}, far limit {mileage.format(possession.limits.far)}, protection distance {possession.protection}y
    """
}

// Returns the table of worksites with just the row for this one.
pub fn one_worksite(booking: Booking, site: Worksite) -> Text {
  order = from_entry(booking)
  at = order.find_where(id => booking.worksites.at(id) == site)
    else panic("the worksite is one of the booking's")
  worksite_rows(booking, order, at, at + 1)
}

fn worksite_rows(booking: Booking, order: [Id<Worksite>], first: Size, end: Size) -> Text {
  proved require distances.are_from_entry(booking, order)

  var rows: List<List<Text>> = [
    ["Worksite", "Mileage", "To entry", "To far", "To previous", "To next"],
  ]
  for at in first..end {
    site = booking.worksites.at(order[at])
    measured = distances.measure(booking, order, at)
    rows.push([
      site.name,
      site.stretch.text(),
      "{measured.to_entry}y",
      "{measured.to_far}y",
      neighbor_text(measured.previous),
      neighbor_text(measured.next),
    ])
  }

  unicode.format_table(rows, [:left, :left, :right, :right]).trim_end()
}

fn neighbor_text(neighbor: Neighbor?) -> Text {
  other = neighbor else return "-"
  "{other.gap}y ({other.site.name})"
}

pub fn entry_order(booking: Booking) -> Text {
  if booking.trains.is_empty() { return "No trains" }

  var text = "Trains enter at {mileage.format(booking.possession.limits.entry)} in this order:"
  for at, train in booking.trains { text.add("\n  {at + 1}. {train_text(booking, train)}") }
  text
}

pub fn train_text(booking: Booking, train: Train) -> Text {
  sites = train.worksites.map(id => quote(booking.worksites.at(id).name))
  "{quote(train.name)} at {sites.join(" and ")}"
}

pub fn plan_text(plan: Plan) -> Text {
  if plan.bookings.size() == 0 { return "The plan is empty" }

  var rows: List<List<Text>> = [["Possession", "Line", "Mileage", "Hours", "Worksites"]]
  for booked in plan.by_start() {
    rows.push([
      booked.possession.name,
      booked.possession.line.text,
      booked.possession.limits.stretch().text(),
      booked.possession.hours.text(),
      from_entry(booked).map(id => booked.worksites.at(id).name).join(", "),
    ])
  }

  unicode.format_table(rows, []).trim_end()
}

pub fn warning(booked: Booking, misfit: Rejection) -> Text {
  "Warning: {quote(booked.possession.name)} no longer fits the network: {misfit.reason}"
}

pub fn rejection(why: Rejection) -> Text { "Rejected: {why.reason}" }

pub fn rejections(rejected: [Rejected]) -> Text {
  if rejected.is_empty() { return "Nothing has been rejected" }

  var rows = List<Text>()
  for at, entry in rejected {
    rows.push("{at + 1}. {printf.replace_control_chars(entry.line)}\n   {entry.reason}")
  }

  rows.join("\n")
}

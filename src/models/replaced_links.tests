// Makes a link in one plan, replaces that plan with another, and compares where the link then leads
// with a rule that's written from the two plans' descriptions.
import ../desk { Desk }
import ../desk_helpers { book, links_in, links_of, said }
import ../words { Rejection }
import ./office { office_network, places }

type Choice = Int where 0 <= it <= 1

// A possession with one worksite, in one of two plans that know nothing of each other. An amendment
// may remove the worksite.
data Listed {
  name: Choice,
  day: Choice,
  site: Choice,
  is_shifted: Bool,
  amendments: Amendments,
  is_emptied: Bool,
}

type Amendments = Int where 0 <= it <= 2

fn Listed.has_site(self) -> Bool { not @is_emptied or @amendments == 0 }

const start_later = "possession Later L 0y 20y 2027-01-20 09:00 17:00"

fn desk_with(listed: Listed) -> Desk {
  var desk = Desk { network: office_network(true) }
  book(edit desk, [
    "possession P{listed.name} L 0y 20y 2027-01-1{listed.day} 09:00 17:00",
    "worksite W{listed.site} {places(:a, listed.is_shifted)}",
  ])
  for n in 0..listed.amendments {
    is_last = n == listed.amendments - 1
    edit_line = if listed.is_emptied and is_last {
      "remove worksite W{listed.site}"
    } else {
      "show"
    }

    book(edit desk, ["amend P{listed.name}", edit_line])
  }

  desk
}

test "in whatever plan replaces this one, a link leads only to the worksite that was named" (
  named: Listed,
  other: Listed,
  is_amendment: Bool,
  is_moved: Bool,
) {
  var desk = desk_with(Listed { ..named, is_emptied: false }), rival = desk_with(other)
  reuse: List<Text> = [start_later, "reuse P{named.name} W{named.site} Mine"]
  if is_amendment {
    // The other plan has the same Later, but for the link.
    book(edit desk, reuse)
    book(edit rival, [start_later, "worksite Mine {places(:a, named.is_shifted)}"])
    _ = desk.run("amend Later")
  } else {
    for line in reuse { _ = desk.run(line) }
  }

  desk.plan = rival.plan
  if is_moved {
    _ = desk.run("move Mine {places(:a, other.is_shifted)}") catch _ {}
  }

  // Only a possession that has been amended since may differ from the one that was named. One with
  // fewer amendments is an earlier version, whose hours can't be known.
  may_be_later = other.name == named.name and other.amendments > named.amendments
  may_be_same = other.name == named.name
    and other.is_shifted == named.is_shifted
    and (other.day == named.day or other.amendments < named.amendments)
  is_linked = other.has_site() and other.site == named.site and (may_be_later or may_be_same)
  is_lost = may_be_later and not other.has_site()

  link = "Mine reuses W{named.site} from P{named.name}"
  links = links_in(said(edit desk, "show"))
  expect links.size == Int(is_linked) and links.all(line => line.starts_with(link))
  if not is_linked and not is_lost {
    expect desk.ready_booking() fails Rejection {
      reason: "Mine is reused from a worksite that isn't in the plan",
    }
  } else if is_lost or is_moved or other.is_shifted == named.is_shifted {
    book(edit desk)
    expect links_of(edit desk, "Later") == if is_lost { [] } else { [link] }
  }
}

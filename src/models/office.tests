// Compares two desks that change one plan with a model of versions and links, which has no ids.
// Every possession has the same track, so two clash if they have the same day. Worksites with the
// same name are at the same place, or a yard on from it.
import ../desk { Desk }
import ../desk_helpers { lines_with, links_in, run_with_yes, said }
import ../mileage { Stretch }
import ../network { Network }

pub type Name = a | b | c | d

// Each worksite that's typed gets a new `number`, and so does each `version` that's confirmed.
data Site { name: Name, number: Int, original: Int? = none, is_shifted: Bool = false }
data Entry { name: Name, day: Day, sites: List<Site> = [], version: Int? = none }
data Office { plan: List<Entry> = [], open: [Entry?; 2] = [none, none], count: Int = 0 }

type Day = Int where 1 <= it <= 5
type Seat = Int where 0 <= it <= 1

type Action =
  | start(Name, Day)
  | amend(Name)
  | hours(Day)
  | worksite(Name)
  | reuse(Name, Name)
  | remove(Name)
  | move(Name, is_shifted: Bool)
  | discard
  | confirm
  | cancel(Name)

fn Office.entry(self, name: Name) -> read Entry? { @plan.first_where(entry => entry.name == name) }

fn Office.holder_of(self, original: Int?) -> read Entry? {
  @plan.first_where(entry => entry.sites.any(site => site.number == original))
}

// The entry's day is free, though it may be held by the version that it was copied from.
fn Office.has_day_for(self, open: Entry) -> Bool {
  @plan.all(
    entry => entry.day != open.day or (open.version is not none and entry.name == open.name)
  )
}

// The worksite is in the same place as its original, if that's in the plan.
fn Office.is_at_original(self, site: Site) -> Bool {
  @plan.all(
    entry => entry.sites.all(
      other => other.number != site.original or other.is_shifted == site.is_shifted
    )
  )
}

// Returns none if the action has to be rejected.
fn Office.after(self, seat: Seat, action: Action) -> Office? {
  var next = Office { ..self, count: @count + 1 }
  match action {
    :start(name, day) => {
      entry = Entry { name, day }
      if @open[seat] is not none or @entry(name) is not none or not @has_day_for(entry) {
        return none
      }

      next.open[seat] = entry
    }
    :amend(name) => {
      if @open[seat] is not none { return none }
      next.open[seat] = try @entry(name)
    }
    :hours(day) => {
      entry = Entry { ..try @open[seat], day }
      if not @has_day_for(entry) { return none }
      next.open[seat] = entry
    }
    :worksite(name) =>
      next.open[seat] = try (try @open[seat]).with_site(Site { name, number: @count })
    :reuse(from, name) => {
      open = try @open[seat]
      original = try (try @entry(from)).sites.first_where(site => site.name == name)
      if open.version is not none and from == open.name { return none }
      next.open[seat] =
        try open.with_site(Site { ..original, number: @count, original: original.number })
    }
    :remove(name) => {
      edit open = try next.open[seat]
      _ = open.sites.remove(try open.sites.find_where(site => site.name == name))
    }
    :move(name, is_shifted) => {
      edit open = try next.open[seat]
      edit site = try open.sites.first_where(site => site.name == name)
      if site.is_shifted == is_shifted { return self }
      site.is_shifted = is_shifted
      is_reused_elsewhere = @plan.any(
        entry => entry.sites.any(
          other => other.original == site.number and other.is_shifted != is_shifted
        )
      )
      if not @is_at_original(site) { return none }
      if is_reused_elsewhere and @entry(open.name)?.version == open.version { return none }
    }
    :discard => _ = try next.open[seat].take()
    :confirm => {
      open = try next.open[seat].take()
      if @entry(open.name)?.version != open.version or not @has_day_for(open) { return none }
      next.plan.retain(entry => entry.name != open.name)
      next.plan.push(Entry { ..open, version: @count })
      if not next.plan.all(entry => entry.sites.all(site => next.is_at_original(site))) {
        return none
      }
    }
    :cancel(name) => _ = next.plan.remove(try @plan.find_where(entry => entry.name == name))
  }

  next
}

fn Entry.with_site(self, site: Site) -> Entry? {
  if @sites.any(other => other.name == site.name) { return none }
  Entry { ..self, sites: (@sites + [site]).sorted_by(listed => Int(listed.name)) }
}

// Returns the `will keep` lines for the change from this plan to the next.
fn Office.notices(self, next: Office) -> List<Text> {
  var lines = List<Text>()
  for entry in @plan.sorted_by(entry => entry.day) {
    for site in entry.sites {
      if @holder_of(site.original) is not none and next.holder_of(site.original) is none {
        lines.push("{entry.name} will keep {site.name} as its own")
      }
    }
  }

  lines
}

fn Office.expect_shown(self, entry: Entry, text: Str) {
  expect text.replace(" on l, ", " on L, ")
    .contains("Possession {entry.name} on L, 2027-01-1{entry.day} ")
  expect not text.contains("Warning")
  for name in Name.all {
    expect text.contains("\n{name}   ") == entry.sites.any(site => site.name == name)
  }

  for site in entry.sites {
    expect text.contains("\n{site.name}         {stretch_of(site.name, site.is_shifted).text()} ")
  }

  links = entry.sites.filter_map(site => {
    link = "{site.name} reuses {site.name} from {(try @holder_of(site.original)).name}"
    other_place = stretch_of(site.name, not site.is_shifted).text()
    if @is_at_original(site) { link } else { "{link}, which has moved to {other_place}" }
  })

  expect links_in(text) == links
}

fn stretch_of(name: Name, is_shifted: Bool) -> Stretch {
  low = 5 + 2 * Int(name) + Int(is_shifted)
  Stretch { low, high: low + 1 }
}

pub fn places(name: Name, is_shifted: Bool) -> Text {
  stretch_of(name, is_shifted).text().replace(" to ", " ")
}

fn Action.line(self) -> Text {
  match self {
    :start(name, day) => "possession {name} L 0y 20y 2027-01-1{day} 09:00 17:00"
    :amend(name) => "amend {name}"
    :hours(day) => "hours 2027-01-1{day} 09:00 17:00"
    :worksite(name) => "worksite {name} {places(name, false)}"
    :move(name, is_shifted) => "move {name} {places(name, is_shifted)}"
    :reuse(from, name) => "reuse {from} {name}"
    :remove(name) => "remove worksite {name}"
    :discard => "discard"
    :confirm => "confirm"
    :cancel(name) => "cancel {name}"
  }
}

pub fn office_network(is_capital: Bool) -> Network {
  network.parse("line {if is_capital { "L" } else { "l" }} 2y\nmarker A 0y\nmarker B 20y")
}

// The model knows nothing of spelling. If there are `capitals`, the network file takes each in
// turn, with one for each action.
fn compare_office(actions: [(Seat, Action)], capitals: [Bool] = []) {
  empty = Desk { network: office_network(true) }
  var office = Office {}, desks = [empty, empty]
  for step, (seat, action) in actions {
    if not capitals.is_empty() {
      for edit desk in desks {
        desk.network = office_network(capitals[step % capitals.size])
      }
    }

    // Once an amendment's possession has gone, no rule says what its name stands for.
    is_orphan =
      desks[seat].booking?.replaces() is some(id) and not desks[seat].plan.bookings.has(id)
    if is_orphan and action is :hours(_) | :reuse(_, _) { continue }

    printed: Text? = run_with_yes(edit desks[seat], action.line()) catch _ { none }
    expected = office.after(seat, action)
    expect printed.map(text => lines_with(text, " will keep "))
      == expected.map(next => office.notices(next))
    if expected is some(next) { office = next }

    desks[1 - seat].plan = desks[seat].plan
    expect desks[seat].plan.bookings.size() == office.plan.size
    for entry in office.plan {
      office.expect_shown(entry, said(edit desks[seat], "plan {entry.name}"))
    }

    for at, open in office.open {
      expect (desks[at].booking is none) == (open is none)
      if open is some(entry) { office.expect_shown(entry, said(edit desks[at], "show")) }
    }
  }
}

// Random actions seldom get as far as a link, so these begin with a chain of them.
const linked_plan: List<Action> = [
  :start(:a, 3),
  :worksite(:a),
  :worksite(:b),
  :confirm,
  :start(:b, 2),
  :reuse(:a, :a),
  :reuse(:a, :b),
  :worksite(:c),
  :confirm,
  :start(:c, 1),
  :reuse(:b, :a),
  :reuse(:a, :b),
  :reuse(:b, :c),
  :confirm,
]

// A desk opens an amendment or a new booking, removes a worksite if it has one, edits it, and may
// confirm it.
data Sitting { seat: Seat, name: Name, removed: Name, edits: [Action?; 3], is_confirmed: Bool }

fn Sitting.actions(self) -> List<(Seat, Action)> {
  var actions: List<Action> = [:amend(@name), :start(@name, 4), :remove(@removed)]
  actions.append(@edits.filter_map(action => action))
  if @is_confirmed { actions.append([:confirm, :discard]) }
  actions.map(action => (@seat, action))
}

test "two desks that amend and cancel agree with a model of versions and links" (
  sittings: List<Sitting>,
) {
  set_time_limit(120s)
  compare_office(
    linked_plan.map(action => (Seat(0), action)) + sittings.flat_map(sitting => sitting.actions())
  )
}

test "they agree with it however often the line's name changes case" (
  sittings: List<Sitting>,
  capitals: List<Bool>,
) {
  set_time_limit(120s)
  compare_office(
    linked_plan.map(action => (Seat(0), action)) + sittings.flat_map(sitting => sitting.actions()),
    capitals,
  )
}

// Random sittings seldom confirm a booking that was open while the other desk changed the plan.
test "they agree with it when a desk confirms after the other has had its turn" (
  waiting: Sitting,
  other: Sitting,
) {
  set_time_limit(120s)
  opened = Sitting { ..waiting, seat: 0, edits: [none; 3], is_confirmed: false }.actions()
  turn = Sitting { ..other, seat: 1, is_confirmed: true }.actions()
  compare_office(
    linked_plan.map(action => (Seat(0), action)) + opened + turn + [(Seat(0), Action.confirm)]
  )
}

// Random sittings seldom move a worksite at one desk and reuse it at the other.
test "they agree with it on every order of a move and a reuse, and of their confirmations" {
  set_time_limit(120s)
  mover: List<Action> = [:amend(:a), :move(:a, true), :confirm, :move(:a, false), :confirm]
  reuser: List<Action> = [:start(:b, 2), :reuse(:a, :a), :confirm, :move(:a, true), :confirm]
  var actions =
    [Action.start(:a, 1), Action.worksite(:a), Action.confirm].map(action => (Seat(0), action))
  var queues = [mover, reuser]
  while not queues[0].is_empty() and not queues[1].is_empty() {
    seat: Seat = each(0, 1)
    actions.push((seat, queues[seat].remove(0)))
  }

  for seat in 0..2 {
    actions.append(queues[seat].map(action => (Seat(seat), action)))
  }

  compare_office(actions)
}

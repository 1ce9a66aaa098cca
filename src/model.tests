// Compares the desk with a slow model that's written from the spec. The model walks the track a
// yard at a time, and tries every order of the trains.
import ./desk { Desk }
import ./desk_helpers { book, lines_with, links_in, links_of, run_with_yes, said }
import ./mileage { Stretch }
import ./network { Network }
import ./words { Rejection }

// The possession runs from yard 2 to yard 14, and worksites have to keep 2 yards from its limits.
type Yard = Int where 0 <= it <= 16
type Length = Int where 1 <= it <= 3
type Name = a | b | c | d

type Step =
  | worksite(Name, Yard, Length, trains: [Name?; 2])
  | train(Name, Name, Name?)
  | remove_worksite(Name)
  | remove_train(Name)
  | swap_limits
  | move(Name, Yard, Length)

data Model {
  entry: Int,
  yards: Map<Text, List<Int>> = Map(),   // The yards of track in each worksite.
  trains: Map<Text, Set<Text>> = Map(),  // The worksites of each train.
}

fn Model.far(self) -> Int {
  if @entry == 2 { 14 } else { 2 }
}

fn Model.can_enter(self, order: [Text]) -> Bool {
  var occupied = Set<Int>()
  for train in order {
    var to_reach = copy @trains[train], yard = if @entry == 2 { 2 } else { 13 }
    loop {
      to_reach.retain(site => not @yards[site].has(yard))
      if to_reach.is_empty() { break }
      if occupied.has(yard) { return false }
      yard += if @entry == 2 { 1 } else { -1 }
    }

    for site in @trains[train] { occupied.extend(@yards[site]) }
  }

  true
}

fn Model.has_order(self, so_far: List<Text> = []) -> Bool {
  if so_far.size == @trains.size { return @can_enter(so_far) }
  @trains.keys().any(next => not so_far.has(next) and @has_order(so_far + [next]))
}

// Returns none if the step has to be rejected.
fn Model.after(self, step: Step) -> Model? {
  var next = copy self
  match step {
    :worksite(name, low, length, trains) => {
      if @yards.has(name.name) { return none }
      for yard in low..low + length {
        if not 4 <= yard < 12 or @yards.any((_, taken) => taken.has(yard)) { return none }
        next.yards.get_or_insert(name.name, []).push(yard)
      }

      for train in trains.filter_map(train => train) {
        edit sites = try next.trains.get(train.name)
        _ = sites.add(name.name)
      }
    }
    :train(name, first, second) => {
      sites: List<Text> = [first.name, (second else first).name]
      if @trains.has(name.name) or not sites.all(site => @yards.has(site)) { return none }
      next.trains[name.name] = Set.of(sites)
    }
    :remove_worksite(name) => {
      if @trains.any((_, sites) => sites.has(name.name)) { return none }
      _ = try next.yards.swap_remove(name.name)
    }
    :remove_train(name) => _ = try next.trains.swap_remove(name.name)
    :swap_limits => next.entry = @far()
    :move(name, low, length) => {
      _ = try next.yards.swap_remove(name.name)
      return next.after(:worksite(name, low, length, [none, none]))
    }
  }

  if next.has_order() { next } else { none }
}

fn Step.line(self, model: Model) -> Text {
  match self {
    :worksite(name, low, length, trains) => {
      sent = trains.filter_map(train => train).map(train => "{train}").join(" ")
      "worksite {name} {low}y {low + length}y {sent}"
    }
    :train(name, first, second) => "train {name} {first} {second else first}"
    :remove_worksite(name) => "remove worksite {name}"
    :remove_train(name) => "remove train {name}"
    :swap_limits => "limits {model.far()}y {model.entry}y"
    :move(name, low, length) => "move {name} {low + length}y {low}y"
  }
}

// Two trains that could enter either way round are still the way round that they were.
fn Model.expect_ties_kept(self, before: [Text], after: [Text]) {
  for at, first in before {
    for second in before[at + 1..] {
      if @can_enter([first, second]) and @can_enter([second, first]) {
        expect after.filter(name => name == first or name == second) == [first, second]
      }
    }
  }
}

fn compare(is_rising: Bool, steps: [Step]) {
  (entry, far) = if is_rising { (2, 14) } else { (14, 2) }
  var desk = Desk { network: network.parse("line L 2y\nmarker A 0y\nmarker B 20y") }
  var model = Model { entry }
  _ = desk.run("possession P L {entry}y {far}y 2027-01-11 23:00 05:30")
  for step in steps {
    earlier_order = desk.open_booking().train_names()
    is_accepted = {
      _ = desk.run(step.line(model))
      true
    } catch _ {
      false
    }

    expected = model.after(step)
    expect is_accepted == (expected is not none)
    if expected is some(next) { model = next }

    booking = desk.open_booking()
    expect booking.worksites.size() == model.yards.size and booking.trains.size == model.trains.size
    for site in booking.worksites.values {
      yards = model.yards[site.name]
      expect site.stretch.low == yards[0] and site.stretch.high == yards[0] + yards.size
    }

    for train in booking.trains {
      expect Set.of(train.worksites.map(id => booking.worksites.at(id).name))
        == model.trains[train.name]
    }

    expect model.can_enter(booking.trains.map(train => train.name))
    if step is :swap_limits | :move(_, _, _) {
      model.expect_ties_kept(earlier_order, booking.train_names())
    }
  }
}

fn bare_worksite(name: Name, low: Yard) -> Step { :worksite(name, low, 2, [none, none]) }

test "the desk agrees with the model" (is_rising: Bool, steps: List<Step>) {
  compare(is_rising, steps)
}

// Random steps seldom get as far as several trains, so these start with worksites in place.
test "the desk agrees with the model in a busy possession" (is_rising: Bool, steps: List<Step>) {
  start: List<Step> = [bare_worksite(:a, 8), bare_worksite(:b, 4), bare_worksite(:c, 10)]
  compare(is_rising, start + steps)
}

// Returns each way for a train to work at one or two of these worksites.
fn spans_of(sites: [Name]) -> List<(Name, Name)> {
  var spans = List<(Name, Name)>()
  for i, first in sites {
    for second in sites[i..] { spans.push((first, second)) }
  }

  spans
}

test "the desk agrees with the model on all sets of three trains at four worksites" {
  set_time_limit(120s)
  spans = spans_of(Name.all)
  start: List<Step> = [
    bare_worksite(:a, 8),
    bare_worksite(:b, 4),
    bare_worksite(:c, 10),
    bare_worksite(:d, 6),
  ]
  is_rising = each(true, false)
  for x in spans {
    for y in spans {
      for z in spans {
        trains: List<Step> = [:train(:a, x.0, x.1), :train(:b, y.0, y.1), :train(:c, z.0, z.1)]
        compare(is_rising, start + trains + [Step.swap_limits])
      }
    }
  }
}

test "the desk agrees with the model on all ways to send two of three trains to a third worksite" {
  set_time_limit(120s)
  spans = spans_of([:a, :b])
  start: List<Step> = [bare_worksite(:a, 9), bare_worksite(:b, 5)]
  is_rising = each(true, false)
  low = each(4, 7, 11)
  for x in spans {
    for y in spans {
      for z in spans {
        trains: List<Step> = [:train(:a, x.0, x.1), :train(:b, y.0, y.1), :train(:c, z.0, z.1)]
        for (first, second) in spans_of([:a, :b, :c]) {
          compare(is_rising, start + trains + [Step.worksite(:c, low, 1, [second, first])])
        }
      }
    }
  }
}

test "the desk agrees with the model on all ways to move one of three worksites with three trains" {
  set_time_limit(120s)
  spans = spans_of([:a, :b, :c])
  start: List<Step> = [
    bare_worksite(:a, 9),
    :worksite(:b, 5, 1, [none; 2]),
    :worksite(:c, 7, 1, [none; 2]),
  ]
  is_rising = each(true, false)
  name = each(Name.a, Name.b, Name.c)
  for x in spans {
    for y in spans {
      for z in spans {
        trains: List<Step> = [:train(:a, x.0, x.1), :train(:b, y.0, y.1), :train(:c, z.0, z.1)]
        moves = [4, 8, 11, 6].map(low => Step.move(name, low, 1))
        compare(is_rising, start + trains + moves)
      }
    }
  }
}

// A model of two desks that change one plan. It has no ids: each worksite that's typed and each
// version that's confirmed gets a new number. Every possession has the same track, so two clash if
// they have the same day, and worksites with the same name are at the same place, or a yard on from
// it.
data Site { name: Name, number: Int, original: Int? = none, is_shifted: Bool = false }
data Entry { name: Name, day: Day, sites: List<Site> = [], version: Int? = none }
data Office { plan: List<Entry> = [], open: [Entry?; 2] = [none, none], count: Int = 0 }

type Day = Int where 1 <= it <= 5
type Seat = Int where 0 <= it <= 1

type Action =
  | start(Name, Day)
  | amend(Name)
  | hours(Day)
  | worksite(Name)
  | reuse(Name, Name)
  | remove(Name)
  | move(Name, is_shifted: Bool)
  | discard
  | confirm
  | cancel(Name)

fn Office.entry(self, name: Name) -> read Entry? { @plan.first_where(entry => entry.name == name) }

fn Office.holder_of(self, original: Int?) -> read Entry? {
  @plan.first_where(entry => entry.sites.any(site => site.number == original))
}

// The entry's day is free, though it may be held by the version that it was copied from.
fn Office.has_day_for(self, open: Entry) -> Bool {
  @plan.all(
    entry => entry.day != open.day or (open.version is not none and entry.name == open.name)
  )
}

// The worksite is in the same place as its original, if that's in the plan.
fn Office.is_at_original(self, site: Site) -> Bool {
  @plan.all(
    entry => entry.sites.all(
      other => other.number != site.original or other.is_shifted == site.is_shifted
    )
  )
}

// Returns none if the action has to be rejected.
fn Office.after(self, seat: Seat, action: Action) -> Office? {
  var next = Office { ..self, count: @count + 1 }
  match action {
    :start(name, day) => {
      entry = Entry { name, day }
      if @open[seat] is not none or @entry(name) is not none or not @has_day_for(entry) {
        return none
      }

      next.open[seat] = entry
    }
    :amend(name) => {
      if @open[seat] is not none { return none }
      next.open[seat] = try @entry(name)
    }
    :hours(day) => {
      entry = Entry { ..try @open[seat], day }
      if not @has_day_for(entry) { return none }
      next.open[seat] = entry
    }
    :worksite(name) =>
      next.open[seat] = try (try @open[seat]).with_site(Site { name, number: @count })
    :reuse(from, name) => {
      open = try @open[seat]
      original = try (try @entry(from)).sites.first_where(site => site.name == name)
      if open.version is not none and from == open.name { return none }
      next.open[seat] =
        try open.with_site(Site { ..original, number: @count, original: original.number })
    }
    :remove(name) => {
      edit open = try next.open[seat]
      _ = open.sites.remove(try open.sites.find_where(site => site.name == name))
    }
    :move(name, is_shifted) => {
      edit open = try next.open[seat]
      edit site = try open.sites.first_where(site => site.name == name)
      if site.is_shifted == is_shifted { return self }
      site.is_shifted = is_shifted
      is_reused_elsewhere = @plan.any(
        entry => entry.sites.any(
          other => other.original == site.number and other.is_shifted != is_shifted
        )
      )
      if not @is_at_original(site) { return none }
      if is_reused_elsewhere and @entry(open.name)?.version == open.version { return none }
    }
    :discard => _ = try next.open[seat].take()
    :confirm => {
      open = try next.open[seat].take()
      if @entry(open.name)?.version != open.version or not @has_day_for(open) { return none }
      next.plan.retain(entry => entry.name != open.name)
      next.plan.push(Entry { ..open, version: @count })
      if not next.plan.all(entry => entry.sites.all(site => next.is_at_original(site))) {
        return none
      }
    }
    :cancel(name) => _ = next.plan.remove(try @plan.find_where(entry => entry.name == name))
  }

  next
}

fn Entry.with_site(self, site: Site) -> Entry? {
  if @sites.any(other => other.name == site.name) { return none }
  Entry { ..self, sites: (@sites + [site]).sorted_by(listed => Int(listed.name)) }
}

// Returns the `will keep` lines for the change from this plan to the next.
fn Office.notices(self, next: Office) -> List<Text> {
  var lines = List<Text>()
  for entry in @plan.sorted_by(entry => entry.day) {
    for site in entry.sites {
      if @holder_of(site.original) is not none and next.holder_of(site.original) is none {
        lines.push("{entry.name} will keep {site.name} as its own")
      }
    }
  }

  lines
}

fn Office.expect_shown(self, entry: Entry, text: Str) {
  expect text.replace(" on l, ", " on L, ")
    .contains("Possession {entry.name} on L, 2027-01-1{entry.day} ")
  expect not text.contains("Warning")
  for name in Name.all {
    expect text.contains("\n{name}   ") == entry.sites.any(site => site.name == name)
  }

  for site in entry.sites {
    expect text.contains("\n{site.name}         {stretch_of(site.name, site.is_shifted).text()} ")
  }

  links = entry.sites.filter_map(site => {
    link = "{site.name} reuses {site.name} from {(try @holder_of(site.original)).name}"
    other_place = stretch_of(site.name, not site.is_shifted).text()
    if @is_at_original(site) { link } else { "{link}, which has moved to {other_place}" }
  })

  expect links_in(text) == links
}

fn stretch_of(name: Name, is_shifted: Bool) -> Stretch {
  low = 5 + 2 * Int(name) + Int(is_shifted)
  Stretch { low, high: low + 1 }
}

fn places(name: Name, is_shifted: Bool) -> Text {
  stretch_of(name, is_shifted).text().replace(" to ", " ")
}

fn Action.line(self) -> Text {
  match self {
    :start(name, day) => "possession {name} L 0y 20y 2027-01-1{day} 09:00 17:00"
    :amend(name) => "amend {name}"
    :hours(day) => "hours 2027-01-1{day} 09:00 17:00"
    :worksite(name) => "worksite {name} {places(name, false)}"
    :move(name, is_shifted) => "move {name} {places(name, is_shifted)}"
    :reuse(from, name) => "reuse {from} {name}"
    :remove(name) => "remove worksite {name}"
    :discard => "discard"
    :confirm => "confirm"
    :cancel(name) => "cancel {name}"
  }
}

fn office_network(is_capital: Bool) -> Network {
  network.parse("line {if is_capital { "L" } else { "l" }} 2y\nmarker A 0y\nmarker B 20y")
}

// The model knows nothing of spelling. If there are `capitals`, the network file takes each in
// turn, with one for each action.
fn compare_office(actions: [(Seat, Action)], capitals: [Bool] = []) {
  empty = Desk { network: office_network(true) }
  var office = Office {}, desks = [empty, empty]
  for step, (seat, action) in actions {
    if not capitals.is_empty() {
      for edit desk in desks {
        desk.network = office_network(capitals[step % capitals.size])
      }
    }

    // Once an amendment's possession has gone, the ticket doesn't say what its name stands for.
    is_orphan =
      desks[seat].booking?.replaces() is some(id) and not desks[seat].plan.bookings.has(id)
    if is_orphan and action is :hours(_) | :reuse(_, _) { continue }

    printed: Text? = run_with_yes(edit desks[seat], action.line()) catch _ { none }
    expected = office.after(seat, action)
    expect printed.map(text => lines_with(text, " will keep "))
      == expected.map(next => office.notices(next))
    if expected is some(next) { office = next }

    desks[1 - seat].plan = desks[seat].plan
    expect desks[seat].plan.bookings.size() == office.plan.size
    for entry in office.plan {
      office.expect_shown(entry, said(edit desks[seat], "plan {entry.name}"))
    }

    for at, open in office.open {
      expect (desks[at].booking is none) == (open is none)
      if open is some(entry) { office.expect_shown(entry, said(edit desks[at], "show")) }
    }
  }
}

// Random actions seldom get as far as a link, so these begin with a chain of them.
const linked_plan: List<Action> = [
  :start(:a, 3),
  :worksite(:a),
  :worksite(:b),
  :confirm,
  :start(:b, 2),
  :reuse(:a, :a),
  :reuse(:a, :b),
  :worksite(:c),
  :confirm,
  :start(:c, 1),
  :reuse(:b, :a),
  :reuse(:a, :b),
  :reuse(:b, :c),
  :confirm,
]

// A desk opens an amendment or a new booking, removes a worksite if it has one, edits it, and may
// confirm it.
data Sitting { seat: Seat, name: Name, removed: Name, edits: [Action?; 3], is_confirmed: Bool }

fn Sitting.actions(self) -> List<(Seat, Action)> {
  var actions: List<Action> = [:amend(@name), :start(@name, 4), :remove(@removed)]
  actions.append(@edits.filter_map(action => action))
  if @is_confirmed { actions.append([:confirm, :discard]) }
  actions.map(action => (@seat, action))
}

test "two desks that amend and cancel agree with a model of versions and links" (
  sittings: List<Sitting>,
) {
  set_time_limit(120s)
  compare_office(
    linked_plan.map(action => (Seat(0), action)) + sittings.flat_map(sitting => sitting.actions())
  )
}

test "they agree with it however often the line's name changes case" (
  sittings: List<Sitting>,
  capitals: List<Bool>,
) {
  set_time_limit(120s)
  compare_office(
    linked_plan.map(action => (Seat(0), action)) + sittings.flat_map(sitting => sitting.actions()),
    capitals,
  )
}

// Random sittings seldom confirm a booking that was open while the other desk changed the plan.
test "they agree with it when a desk confirms after the other has had its turn" (
  waiting: Sitting,
  other: Sitting,
) {
  set_time_limit(120s)
  opened = Sitting { ..waiting, seat: 0, edits: [none; 3], is_confirmed: false }.actions()
  turn = Sitting { ..other, seat: 1, is_confirmed: true }.actions()
  compare_office(
    linked_plan.map(action => (Seat(0), action)) + opened + turn + [(Seat(0), Action.confirm)]
  )
}

// Random sittings seldom move a worksite at one desk and reuse it at the other.
test "they agree with it on every order of a move and a reuse, and of their confirmations" {
  set_time_limit(120s)
  mover: List<Action> = [:amend(:a), :move(:a, true), :confirm, :move(:a, false), :confirm]
  reuser: List<Action> = [:start(:b, 2), :reuse(:a, :a), :confirm, :move(:a, true), :confirm]
  var actions =
    [Action.start(:a, 1), Action.worksite(:a), Action.confirm].map(action => (Seat(0), action))
  var queues = [mover, reuser]
  while not queues[0].is_empty() and not queues[1].is_empty() {
    seat: Seat = each(0, 1)
    actions.push((seat, queues[seat].remove(0)))
  }

  for seat in 0..2 {
    actions.append(queues[seat].map(action => (Seat(seat), action)))
  }

  compare_office(actions)
}

// A possession with one worksite, in one of two plans that know nothing of each other. An amendment
// may remove the worksite.
data Listed {
  name: Seat,
  day: Seat,
  site: Seat,
  is_shifted: Bool,
  amendments: Amendments,
  is_emptied: Bool,
}

type Amendments = Int where 0 <= it <= 2

fn Listed.has_site(self) -> Bool { not @is_emptied or @amendments == 0 }

const start_later = "possession Later L 0y 20y 2027-01-20 09:00 17:00"

fn desk_with(listed: Listed) -> Desk {
  var desk = Desk { network: office_network(true) }
  book(edit desk, [
    "possession P{listed.name} L 0y 20y 2027-01-1{listed.day} 09:00 17:00",
    "worksite W{listed.site} {places(:a, listed.is_shifted)}",
  ])
  for n in 0..listed.amendments {
    is_last = n == listed.amendments - 1
    edit_line = if listed.is_emptied and is_last {
      "remove worksite W{listed.site}"
    } else {
      "show"
    }

    book(edit desk, ["amend P{listed.name}", edit_line])
  }

  desk
}

test "in whatever plan replaces this one, a link leads only to the worksite that was named" (
  named: Listed,
  other: Listed,
  is_amendment: Bool,
  is_moved: Bool,
) {
  var desk = desk_with(Listed { ..named, is_emptied: false }), rival = desk_with(other)
  reuse: List<Text> = [start_later, "reuse P{named.name} W{named.site} Mine"]
  if is_amendment {
    // The other plan has the same Later, but for the link.
    book(edit desk, reuse)
    book(edit rival, [start_later, "worksite Mine {places(:a, named.is_shifted)}"])
    _ = desk.run("amend Later")
  } else {
    for line in reuse { _ = desk.run(line) }
  }

  desk.plan = rival.plan
  if is_moved {
    _ = desk.run("move Mine {places(:a, other.is_shifted)}") catch _ {}
  }

  // Only a possession that has been amended since may differ from the one that was named. One with
  // fewer amendments is an earlier version, whose hours can't be known.
  may_be_later = other.name == named.name and other.amendments > named.amendments
  may_be_same = other.name == named.name
    and other.is_shifted == named.is_shifted
    and (other.day == named.day or other.amendments < named.amendments)
  is_linked = other.has_site() and other.site == named.site and (may_be_later or may_be_same)
  is_lost = may_be_later and not other.has_site()

  link = "Mine reuses W{named.site} from P{named.name}"
  links = links_in(said(edit desk, "show"))
  expect links.size == Int(is_linked) and links.all(line => line.starts_with(link))
  if not is_linked and not is_lost {
    expect desk.ready_booking() fails Rejection {
      reason: "Mine is reused from a worksite that isn't in the plan",
    }
  } else if is_lost or is_moved or other.is_shifted == named.is_shifted {
    book(edit desk)
    expect links_of(edit desk, "Later") == if is_lost { [] } else { [link] }
  }
}

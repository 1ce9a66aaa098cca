// Compares the desk with a slow model that's written from the spec. The model walks the track a
// yard at a time, and tries every order of the trains.
import ../desk { Desk }
import ../network

// The possession runs from yard 2 to yard 14, and worksites have to keep 2 yards from its limits.
type Yard = Int where 0 <= it <= 16
type Length = Int where 1 <= it <= 3
type Name = a | b | c | d

type Step =
  | worksite(Name, Yard, Length, trains: [Name?; 2])
  | train(Name, Name, Name?)
  | remove_worksite(Name)
  | remove_train(Name)
  | swap_limits
  | move(Name, Yard, Length)

data Model {
  entry: Int,
  yards: Map<Text, List<Int>> = Map(),   // The yards of track in each worksite.
  trains: Map<Text, Set<Text>> = Map(),  // The worksites of each train.
}

fn Model.far(self) -> Int {
  if @entry == 2 { 14 } else { 2 }
}

fn Model.can_enter(self, order: [Text]) -> Bool {
  var occupied = Set<Int>()
  for train in order {
    var to_reach = copy @trains[train], yard = if @entry == 2 { 2 } else { 13 }
    loop {
      to_reach.retain(site => not @yards[site].has(yard))
      if to_reach.is_empty() { break }
      if occupied.has(yard) { return false }
      yard += if @entry == 2 { 1 } else { -1 }
    }

    for site in @trains[train] { occupied.extend(@yards[site]) }
  }

  true
}

fn Model.has_order(self, so_far: List<Text> = []) -> Bool {
  if so_far.size == @trains.size { return @can_enter(so_far) }
  @trains.keys().any(next => not so_far.has(next) and @has_order(so_far + [next]))
}

// Returns none if the step has to be rejected.
fn Model.after(self, step: Step) -> Model? {
  var next = copy self
  match step {
    :worksite(name, low, length, trains) => {
      if @yards.has(name.name) { return none }
      for yard in low..low + length {
        if not 4 <= yard < 12 or @yards.any((_, taken) => taken.has(yard)) { return none }
        next.yards.get_or_insert(name.name, []).push(yard)
      }

      for train in trains.filter_map(train => train) {
        edit sites = try next.trains.get(train.name)
        _ = sites.add(name.name)
      }
    }
    :train(name, first, second) => {
      sites: List<Text> = [first.name, (second else first).name]
      if @trains.has(name.name) or not sites.all(site => @yards.has(site)) { return none }
      next.trains[name.name] = Set.of(sites)
    }
    :remove_worksite(name) => {
      if @trains.any((_, sites) => sites.has(name.name)) { return none }
      _ = try next.yards.swap_remove(name.name)
    }
    :remove_train(name) => _ = try next.trains.swap_remove(name.name)
    :swap_limits => next.entry = @far()
    :move(name, low, length) => {
      _ = try next.yards.swap_remove(name.name)
      return next.after(:worksite(name, low, length, [none, none]))
    }
  }

  if next.has_order() { next } else { none }
}

fn Step.line(self, model: Model) -> Text {
  match self {
    :worksite(name, low, length, trains) => {
      sent = trains.filter_map(train => train).map(train => "{train}").join(" ")
      "worksite {name} {low}y {low + length}y {sent}"
    }
    :train(name, first, second) => "train {name} {first} {second else first}"
    :remove_worksite(name) => "remove worksite {name}"
    :remove_train(name) => "remove train {name}"
    :swap_limits => "limits {model.far()}y {model.entry}y"
    :move(name, low, length) => "move {name} {low + length}y {low}y"
  }
}

// Two trains that could enter either way round are still the way round that they were.
fn Model.expect_ties_kept(self, before: [Text], after: [Text]) {
  for at, first in before {
    for second in before[at + 1..] {
      if @can_enter([first, second]) and @can_enter([second, first]) {
        expect after.filter(name => name == first or name == second) == [first, second]
      }
    }
  }
}

fn compare(is_rising: Bool, steps: [Step]) {
  (entry, far) = if is_rising { (2, 14) } else { (14, 2) }
  var desk = Desk { network: network.parse("line L 2y\nmarker A 0y\nmarker B 20y") }
  var model = Model { entry }
  _ = desk.run("possession P L {entry}y {far}y 2027-01-11 23:00 05:30")
  for step in steps {
    earlier_order = desk.open_booking().train_names()
    is_accepted = {
      _ = desk.run(step.line(model))
      true
    } catch _ {
      false
    }

    expected = model.after(step)
    expect is_accepted == (expected is not none)
    if expected is some(next) { model = next }

    booking = desk.open_booking()
    expect booking.worksites.size() == model.yards.size and booking.trains.size == model.trains.size
    for site in booking.worksites.values {
      yards = model.yards[site.name]
      expect site.stretch.low == yards[0] and site.stretch.high == yards[0] + yards.size
    }

    for train in booking.trains {
      expect Set.of(train.worksites.map(id => booking.worksites.at(id).name))
        == model.trains[train.name]
    }

    expect model.can_enter(booking.trains.map(train => train.name))
    if step is :swap_limits | :move(_, _, _) {
      model.expect_ties_kept(earlier_order, booking.train_names())
    }
  }
}

fn bare_worksite(name: Name, low: Yard) -> Step { :worksite(name, low, 2, [none, none]) }

test "the desk agrees with the model" (is_rising: Bool, steps: List<Step>) {
  compare(is_rising, steps)
}

// Random steps seldom get as far as several trains, so these start with worksites in place.
test "the desk agrees with the model in a busy possession" (is_rising: Bool, steps: List<Step>) {
  start: List<Step> = [bare_worksite(:a, 8), bare_worksite(:b, 4), bare_worksite(:c, 10)]
  compare(is_rising, start + steps)
}

// Returns each way for a train to work at one or two of these worksites.
fn spans_of(sites: [Name]) -> List<(Name, Name)> {
  var spans = List<(Name, Name)>()
  for i, first in sites {
    for second in sites[i..] { spans.push((first, second)) }
  }

  spans
}

test "the desk agrees with the model on all sets of three trains at four worksites" {
  set_time_limit(120s)
  spans = spans_of(Name.all)
  start: List<Step> = [
    bare_worksite(:a, 8),
    bare_worksite(:b, 4),
    bare_worksite(:c, 10),
    bare_worksite(:d, 6),
  ]
  is_rising = each(true, false)
  for x in spans {
    for y in spans {
      for z in spans {
        trains: List<Step> = [:train(:a, x.0, x.1), :train(:b, y.0, y.1), :train(:c, z.0, z.1)]
        compare(is_rising, start + trains + [Step.swap_limits])
      }
    }
  }
}

test "the desk agrees with the model on all ways to send two of three trains to a third worksite" {
  set_time_limit(120s)
  spans = spans_of([:a, :b])
  start: List<Step> = [bare_worksite(:a, 9), bare_worksite(:b, 5)]
  is_rising = each(true, false)
  low = each(4, 7, 11)
  for x in spans {
    for y in spans {
      for z in spans {
        trains: List<Step> = [:train(:a, x.0, x.1), :train(:b, y.0, y.1), :train(:c, z.0, z.1)]
        for (first, second) in spans_of([:a, :b, :c]) {
          compare(is_rising, start + trains + [Step.worksite(:c, low, 1, [second, first])])
        }
      }
    }
  }
}

test "the desk agrees with the model on all ways to move one of three worksites with three trains" {
  set_time_limit(120s)
  spans = spans_of([:a, :b, :c])
  start: List<Step> = [
    bare_worksite(:a, 9),
    :worksite(:b, 5, 1, [none; 2]),
    :worksite(:c, 7, 1, [none; 2]),
  ]
  is_rising = each(true, false)
  name = each(Name.a, Name.b, Name.c)
  for x in spans {
    for y in spans {
      for z in spans {
        trains: List<Step> = [:train(:a, x.0, x.1), :train(:b, y.0, y.1), :train(:c, z.0, z.1)]
        moves = [4, 8, 11, 6].map(low => Step.move(name, low, 1))
        compare(is_rising, start + trains + moves)
      }
    }
  }
}

// Changes a booking by the names that the planner uses, and puts each refusal into words.
import idmap { Id }
import ./booking { Booking, Limits, NoEntryOrder, Possession, Train, Worksite, WorksiteRefusal }
import ./mileage { Stretch, Yards }
import ./names
import ./report
import ./words { Rejection, quote }

// Adds a worksite, and has each of these trains work there as well as where it already does.
// `protection` is the line's distance, which a kept booking may not have been able to take on yet.
pub fn add_worksite(edit open: Booking, site: Worksite, train_names: [Text], protection: Yards) {
  claim if succeeds { open.possession.limits.clear_by(site.stretch, protection) }
  claim if fails { identical(open, old open) }

  // If the worksite and the names are good, the line is rejected only if there's no entry order.
  claim if with_worksite(old open, site, protection) returns (added, id)
      and find_trains(old open, train_names) returns sent {
    wanted = added.trains.map(train => train.after_sending(sent, id))
    if succeeds {
      is_permutation(open.trains, wanted)
        and identical(open.worksites, added.worksites)
        and open.possession == added.possession
    } else {
      added.has_deadlock(wanted)
    }
  }

  claim if succeeds {
    with_worksite(old open, site, protection) returns _
      and find_trains(old open, train_names) returns _
  }

  // The trains may turn out to have no order, so the work is done on a copy.
  var (trial, id) = with_worksite(open, site, protection)
  sent = find_trains(open, train_names)
  if not sent.is_empty() {
    trial.send_trains(sent, id) catch clash { fail no_entry_order(trial, clash) }
  }

  open = trial
}

// Returns a copy of the booking with the worksite in it, and the worksite's id there.
fn with_worksite(open: Booking, site: Worksite, protection: Yards) -> (Booking, Id<Worksite>) {
  claim succeeds
    == (open.possession.limits.clear_by(site.stretch, max(protection, open.possession.protection))
      and every other in open.worksites.values {
        not names.are_same(other.name, site.name) and not other.stretch.overlaps(site.stretch)
      })

  claim if succeeds {
    (added, id) = result
    added.worksites.get(id) == site
      and not open.worksites.has(id)
      and booking.differ_only_at(added.worksites, open.worksites, id)
      and added.possession == open.possession
      and added.trains == open.trains
  }

  names.check_unused(open.worksite_names(), site.name, "worksite")
  var added = open
  current = Possession { ..open.possession, protection }
  id = {
    current.check_protects(site.stretch)
    added.add_worksite(site)
  } catch refusal {
    fail Rejection { reason: explain(refusal, site.stretch, current) }
  }

  (added, id)
}

// Returns the trains' names as the booking spells them.
fn find_trains(open: Booking, typed: [Text]) -> List<Text> {
  claim succeeds == every name in typed {
    any train in open.trains { names.are_same(train.name, name) }
  }

  claim if succeeds {
    result.size == typed.size and every at, name in result {
      names.are_same(name, typed[at]) and any train in open.trains { train.name == name }
    }
  }

  known = open.train_names()
  var found = List<Text>()
  for name in typed { found.push(known[names.find(known, name, "train")]) }
  found
}

// `protection` is the line's distance, as it is for a new worksite.
pub fn move_worksite(edit open: Booking, id: Id<Worksite>, stretch: Stretch, protection: Yards) {
  require open.worksites.has(id)

  claim succeeds
    == (open.possession.limits.clear_by(stretch, protection)
      and (old open).layout_after_move(id, stretch) returns layout
      and not layout.has_deadlock(old open.trains))
  claim if succeeds { open.is_after_move(old open, id, stretch) }

  current = Possession { ..open.possession, protection }
  {
    current.check_protects(stretch)
    open.move_worksite(id, stretch)
  } catch e {
    fail match e {
      WorksiteRefusal(refusal) => Rejection { reason: explain(refusal, stretch, current) }
      NoEntryOrder(clash) => no_entry_order(open, clash)
    }
  }
}

pub fn set_limits(edit open: Booking, limits: Limits, protection: Yards) {
  wanted = Possession { ..open.possession, limits, protection }
  open.set_limits(limits, protection) catch left {
    fail Rejection {
      reason: "{quote(left.site.name)}: {explain(left.refusal, left.site.stretch, wanted)}",
    }
  }
}

fn explain(refusal: WorksiteRefusal, stretch: Stretch, possession: Possession) -> Text {
  why = match refusal {
    :outside_limits => "isn't inside the possession, which is {possession.limits.stretch().text()}"
    :too_close(limit, distance) => {
      "is {distance}y from the limit at {mileage.format(limit)}, "
        + "and the protection distance is {possession.protection}y"
    }
    :overlaps(other) => "overlaps {quote(other.name)}, which is {other.stretch.text()}"
  }

  "{stretch.text()} {why}"
}

pub fn add_train(edit open: Booking, name: Str, worksite_names: [Text]) {
  require worksite_names.size > 0

  // If the names are good, the train is rejected only if there's no entry order.
  claim if new_train(old open, name, worksite_names) returns train {
    wanted = old open.trains + [train]
    if succeeds { is_permutation(open.trains, wanted) } else { open.has_deadlock(wanted) }
  }

  claim if succeeds { new_train(old open, name, worksite_names) returns _ }
  claim open.possession == old open.possession and identical(open.worksites, old open.worksites)

  train = new_train(open, name, worksite_names)

  // allow(slow-guard): a train has only a few worksites
  open.add_train(train) catch clash { fail no_entry_order(open, clash) }
}

fn new_train(open: Booking, name: Str, worksite_names: [Text]) -> Train {
  require worksite_names.size > 0

  claim succeeds
    == ((every other in open.trains { not names.are_same(other.name, name) })
      and every typed in worksite_names {
        any site in open.worksites.values { names.are_same(site.name, typed) }
      })

  // It works at each of the worksites that were named, and at no other.
  claim if succeeds {
    result.name == name
      and (every typed in worksite_names {
        any id in result.worksites { is_called(open, id, typed) }
      })
      and every id in result.worksites {
        any typed in worksite_names { is_called(open, id, typed) }
      }
  }

  names.check_unused(open.train_names(), name, "train")
  var worksites = List<Id<Worksite>>()
  for at, worksite_name in worksite_names {
    invariant every typed in worksite_names[..at] {
      any id in worksites { is_called(open, id, typed) }
    }

    invariant every id in worksites {
      any typed in worksite_names { is_called(open, id, typed) }
    }

    worksites.push_unique(find_worksite(open, worksite_name))
  }

  Train { name, worksites }
}

pub spec fn is_called(open: Booking, id: Id<Worksite>, name: Str) -> Bool {
  open.worksites.get(id) is some(site) and names.are_same(site.name, name)
}

fn no_entry_order(open: Booking, clash: NoEntryOrder) -> Rejection {
  Rejection {
    reason: "there's no entry order for {report.train_text(open, clash.train)} "
      + "with {report.train_text(open, clash.other)}: "
      + "the second one in would have to pass through a worksite that the first occupies",
  }
}

pub fn remove_worksite(edit open: Booking, name: Str) {
  claim if find_worksite(old open, name) returns id {
    fails == (old open).trains.any(train => train.worksites.has(id))
  }

  // The worksite that goes is the one with that name, and nothing else changes.
  claim if succeeds {
    any id: Id<Worksite> {
      is_called(old open, id, name)
        and not open.worksites.has(id)
        and booking.differ_only_at(open.worksites, (old open).worksites, id)
    }
  }

  claim open.possession == old open.possession and open.trains == old open.trains

  id = find_worksite(open, name)
  open.remove_worksite(id) catch needed {
    fail Rejection { reason: "{quote(needed.by.name)} works there; remove that train first" }
  }
}

pub fn remove_train(edit open: Booking, name: Str) {
  // The train that goes is the one with that name, and nothing else changes.
  claim succeeds == any train in old open.trains { names.are_same(train.name, name) }
  claim if succeeds {
    any at, train in old open.trains {
      names.are_same(train.name, name) and open.trains == (old open.trains).without(at)
    }
  }

  claim open.possession == old open.possession and identical(open.worksites, old open.worksites)

  _ = open.remove_train(names.find(open.train_names(), name, "train"))
}

pub fn find_worksite(booking: Booking, name: Str) -> Id<Worksite> {
  claim succeeds == any site in booking.worksites.values { names.are_same(site.name, name) }
  claim if succeeds { is_called(booking, result, name) }

  booking.worksites.id_at(names.find(booking.worksite_names(), name, "worksite"))
}

// Changes a booking by the names that the planner uses, and puts each refusal into words.
import idmap { Id }
import ./booking { Booking, Possession, Train, Worksite, WorksiteRefusal }
import ./mileage { Stretch, Yards }
import ./names
import ./report
import ./words { Rejection, quote }

// Adds a worksite, and has each of these trains work there as well as where it already does.
// `protection` is the line's distance, which a kept booking may not have been able to take on yet.
pub fn add_worksite(edit open: Booking, site: Worksite, train_names: [Text], protection: Yards) {
  claim if succeeds { open.possession.limits.clear_by(site.stretch, protection) }
  claim if fails { identical(open, old open) }

  // Any of the trains may turn out to have no place in the order, so the work is done on a copy.
  var trial = open
  names.check_unused(trial.worksite_names(), site.name, "worksite")
  current = Possession { ..open.possession, protection }
  id = {
    current.check_protects(site.stretch)
    trial.add_worksite(site)
  } catch refusal {
    fail Rejection { reason: explain(refusal, site.stretch, current) }
  }

  for name in train_names {
    var train = trial.remove_train(names.find(trial.train_names(), name, "train"))
    train.worksites.push_unique(id)
    place_train(edit trial, train)
  }

  open = trial
}

fn explain(refusal: WorksiteRefusal, stretch: Stretch, possession: Possession) -> Text {
  why = match refusal {
    :outside_limits => "isn't inside the possession, which is {possession.limits.stretch().text()}"
    :too_close(limit, distance) => {
      "is {distance}y from the limit at {mileage.format(limit)}, "
        + "and the protection distance is {possession.protection}y"
    }
    :overlaps(other) => "overlaps {quote(other.name)}, which is {other.stretch.text()}"
  }

  "{stretch.text()} {why}"
}

pub fn add_train(edit open: Booking, name: Str, worksite_names: [Text]) {
  require worksite_names.size > 0

  names.check_unused(open.train_names(), name, "train")
  var worksites = List<Id<Worksite>>()
  for worksite_name in worksite_names { worksites.push_unique(find_worksite(open, worksite_name)) }
  place_train(edit open, Train { name, worksites })
}

fn place_train(edit open: Booking, train: Train) {
  // allow(slow-guard): a train has only a few worksites
  open.add_train(train) catch clash {
    fail Rejection {
      reason: "there's no entry order for {report.train_text(open, clash.train)} "
        + "with {report.train_text(open, clash.other)}: "
        + "the second one in would have to pass through a worksite that the first occupies",
    }
  }
}

pub fn remove_worksite(edit open: Booking, name: Str) {
  // The worksite that goes is the one with that name, and nothing else changes.
  claim if succeeds {
    any id: Id<Worksite> {
      (old open).worksites.get(id) is some(site)
        and names.are_same(site.name, name)
        and not open.worksites.has(id)
        and booking.differ_only_at(open.worksites, (old open).worksites, id)
    }
  }

  claim open.possession == old open.possession and open.trains == old open.trains

  id = find_worksite(open, name)
  open.remove_worksite(id) catch needed {
    fail Rejection { reason: "{quote(needed.by.name)} works there; remove that train first" }
  }
}

pub fn remove_train(edit open: Booking, name: Str) {
  // The train that goes is the one with that name, and nothing else changes.
  claim succeeds == any train in old open.trains { names.are_same(train.name, name) }
  claim if succeeds {
    any at, train in old open.trains {
      names.are_same(train.name, name) and open.trains == (old open.trains).without(at)
    }
  }

  claim open.possession == old open.possession and identical(open.worksites, old open.worksites)

  _ = open.remove_train(names.find(open.train_names(), name, "train"))
}

pub fn find_worksite(booking: Booking, name: Str) -> Id<Worksite> {
  claim succeeds == any site in booking.worksites.values { names.are_same(site.name, name) }
  claim if succeeds {
    booking.worksites.get(result) is some(site) and names.are_same(site.name, name)
  }

  booking.worksites.id_at(names.find(booking.worksite_names(), name, "worksite"))
}

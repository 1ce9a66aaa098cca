# Possession Booking Desk

A terminal desk for booking railway possessions. You name a possession, its limits and its hours, and add worksites and engineering trains. The desk shows each worksite's distances, works out the order in which the trains must enter, rejects what's unsafe with the reason, and writes the booking to the week's plan when you confirm it. A confirmed possession can be amended or cancelled.

## Running it

    stet build
    mkdir week && cp example/network.txt week/
    tmp/main week

The folder needs a `network.txt`, which lists each line with its protection distance and its mileage markers (see the example). The desk adds `plan.json`, and keeps your open booking and history under `desks/`, so you can quit and carry on later. Planners who share a folder each choose a desk, as in `tmp/main week --desk ann`.

Each folder stands alone. Clashes are found only within a folder, so weeks that share a night belong in one.

If the folder is renamed or replaced while a desk is open, or a link to it is pointed elsewhere, the desk stops with exit code 2 when it next reads the files. Its booking stays in the folder that it opened, and it changes nothing in the other. A command that was under way may still have been carried out in the first folder, so open that one to see. The desk can't catch a folder that's swapped and then swapped back in the middle of one command.

Tab completes line, marker, possession, worksite and train names from a few of their letters, so `dm` becomes `"Down Main"`. Ending a line with `?` lists the names that fit there. Commands can also be piped in:

    tmp/main week <<'END'
    possession Monday "Down Main" "Ashby Junction" "Cotes Crossing" 2027-01-11 23:00 05:30
    worksite Relay "Ashby Junction"+220y 10m60ch
    worksite Drains "Barrow Viaduct" "Barrow Viaduct"+10ch
    worksite Fence 12m "Cotes Crossing"-100y
    train Crane Relay
    train Tamper Drains
    rejected
    confirm
    yes
    possession Tuesday "Down Main" "King's Meadow" "Ashby Junction" 2027-01-12 23:00 05:30
    reuse Monday Drains
    show
    END

That rejects Fence, which is 100 yards from a limit, and writes this to the plan:

    Possession Monday on "Down Main", 2027-01-11 23:00 to 05:30 next day
    Entry limit 10m00ch, far limit 12m34ch, protection distance 220y
    Worksite  Mileage             To entry  To far  To previous   To next
    Relay     10m10ch to 10m60ch      220y   2948y  -             880y (Drains)
    Drains    11m20ch to 11m30ch     2200y   1848y  880y (Relay)  -
    Trains enter at 10m00ch in this order:
      1. Tamper at Drains
      2. Crane at Relay

| Command | What it does |
|-|-|
| `possession NAME LINE ENTRY FAR DATE START END` | Starts a booking between two limits. Trains come in at ENTRY. |
| `worksite NAME FROM TO [TRAIN...]` | Adds a worksite. Any trains that you name will work there too. |
| `reuse POSSESSION WORKSITE [NEW-NAME]` | Adds a worksite from a possession that's in the plan. |
| `train NAME WORKSITE...` | Adds a train that occupies those worksites. |
| `move WORKSITE FROM TO` | Gives a worksite new ends. It keeps its name and its trains. |
| `remove worksite NAME`, `remove train NAME` | Takes one out of the booking. |
| `limits ENTRY FAR`, `hours DATE START END` | Changes the booking's limits or hours. Its name and line stay fixed. |
| `show`, `rejected` | Shows the booking, or what was rejected and why. |
| `confirm`, `discard` | Writes the booking to the plan after a yes, or throws it away. |
| `plan [POSSESSION]` | Lists the plan, or shows one possession. It ends with a warning for each that no longer fits the network. |
| `amend POSSESSION` | Opens a copy of a possession that's in the plan, as this desk's booking. |
| `cancel POSSESSION` | Takes a possession out of the plan after a yes, which frees its name and its track. |
| `help`, `quit` | Lists the commands, or leaves the desk. |

A place is a marker, a mileage in miles, chains and yards (`12m34ch5y`), or a marker with an offset (`Quarry-5ch`). Note that `m` is miles. A later unit can't add up to a whole one of the unit before it, so `100ch` is good, but `10m80ch`, `10ch22y` and `10m1760y` are rejected, here and in the network file. Put double quotes around a name with spaces.

Each line is answered from the network file as it stands when the line is entered, and `confirm` reads the file again after the yes. Places that were typed earlier keep their mileage, so if a marker is corrected, use `move` or `limits` to follow it. If the file changes so that the desk couldn't open with it, the desk keeps the last good one, and rejects only `confirm`.

A booking that no longer fits the network is rejected at `confirm`, and stays open. A confirmed possession that no longer fits stays in the plan unchanged. Its warning isn't a rejection, and you can act on it with `amend` or `cancel`.

An amendment is edited, kept, confirmed and discarded like any booking, and is shown under `Amending NAME`. The old version holds its track until the amendment is confirmed. Several desks may amend one possession, and the first to confirm wins. The others are rejected, whatever the network file holds, and their amendments stay open. A `cancel` is rejected in the same way if the possession changes while it waits for its yes.

A moved worksite is checked as a new one is, so you can clear a warning about the protection distance by moving worksites one at a time. If it passes another, the trains' order is worked out again, and the move is rejected if they'd have none. A worksite can't be moved away from one that it reuses, or from one in the plan that reuses it. To end that link, remove the worksite and type it again. If another desk moves an original while your booking is open, `show` says where it has gone, and you can confirm once you've moved yours there too, or removed it.

If a worksite is removed from the plan, or its possession is cancelled, each worksite that reused it stays where it is, but loses the link for good. The desk lists those that are in the plan before it asks.

If `plan.json` is replaced, kept work stays open unless the new plan has that very work. A worksite whose original isn't in the new plan has no `reuses` line, and `confirm` is rejected until you remove it. The desk knows an original by its id in the plan's file, its name and mileage, and its possession's name, hours and count of amendments. That has limits:
- It can't tell the original from an identical one. If the possession there has been amended more often, only the two names have to match, and if less often, the hours needn't.
- It can't tell a removed original from one that was never there, if the new plan has cancelled the possession with that id, or has one of the same name there that has been amended more often. The worksite then loses its link, and can be confirmed.
- A booking that an older release kept is linked to whatever has that id when this release first opens it.

While a booking is open, a rejected `possession` or `amend` stops a script, and so does an unknown command other than a stray yes or no. A pipe prints `Stopped: the rest of the input wasn't run` and ends. A paste drops its remaining lines, and the prompt returns. A pipe also stops if the line after `confirm` or `cancel` is rejected as an answer. After any other rejection the desk carries on.

The exit code is 1 if a piped line was rejected, 2 if the options or the folder's files can't be used, and otherwise 0.

## What's proved

These hold for a booking or a plan in memory, once a line has been read into names, mileages and hours. That each command then asks for the right change, as when `reuse` copies the worksite that you named, is only tested. "The network" here means the last good network file that this desk has read.

**Worksites**
- Every worksite in a booking is inside its possession and at least the booking's protection distance from each limit, and no two overlap.
- A new worksite also keeps its line's distance in the network. One that meets these rules and has an unused name is accepted, unless the trains that are sent to it are unknown or have no entry order.
- A moved worksite keeps that distance too. A move is accepted exactly when the new stretch meets these rules and the trains still have an entry order, unless it would part a worksite from one that's linked to it by `reuse`. That last check is only tested.
- A worksite stops new limits exactly when it would be outside them or too near. If several do, the refusal is about the one with the lowest mileage. Once new limits are accepted, the booking has its line's distance in the network.
- A worksite's distance to each limit is measured from its nearer end. Its neighbors are the nearest worksites on each side, with the yards between them. Printing those numbers is only tested.

**Trains**
- In a booking's entry order, no train runs over a worksite that an earlier train occupies. A new train goes ahead of only those that would be in its way.
- A new train, or any number of trains that are sent to a new worksite, are refused a place in the order only when no order of all the trains would be safe.
- New limits and moves keep all the trains, in a safe order. Where several orders are safe, which one they get is only tested.

**Changes**
- A rejected line leaves the booking exactly as it was, except that a rejected `confirm` may give it a new protection distance.
- Any other line may first give the booking a new protection distance. The rest of this list is about what the command itself then does.
- Adding or removing a worksite or a train changes nothing else, with two exceptions. Trains that are sent to a new worksite gain it, and may enter in another order. Removing a worksite may let the booking take on a new protection distance.
- Taking on a new protection distance changes nothing else.
- New hours change nothing else in the booking. New limits change only the limits, the protection distance and the entry order.
- A move changes the mileage of the worksite that was named, and nothing else but the entry order and the protection distance. No train gains or loses a worksite.
- What's removed is the worksite or train that was named. A train can always be removed, and so can a worksite where no train works.
- A train's worksites are always in its booking. In the plan, a reused worksite always leads to a worksite on the same track.

**The plan**
- No two possessions in the plan share track at the same time on a line of the same name, however that is capitalized, and adding one to the plan changes none of the others.
- The plan accepts a new booking exactly when its name and its track are free, and each worksite that it reuses is either taken to be in the plan, on the same track, or taken to have been removed. Telling a removed worksite from one that was never there, or an original from a stranger in a replaced plan, is only tested.
- Whatever plan accepts a booking, no link leads to a worksite or a possession whose name differs from the one that the desk noted for it. Noting those names, at `reuse` and `amend`, is only tested.
- A booking goes into the plan unchanged, except that it loses any link whose original has gone.
- `amend` opens a copy of the possession that was named.
- The plan accepts a cancellation exactly when the possession is still as it was at `cancel`. That means the same limits, hours, worksites and trains, and the same count of amendments, though it may have lost a link.
- The plan accepts an amendment exactly when the possession is likewise as it was at `amend`, and the amendment passes a new booking's checks and moves no worksite that another possession reuses.
- Once an amendment or a cancellation is accepted, another that began from the same version is refused if it comes next. That it's still refused after further changes is only tested, and so is printing that version for the planner.
- A refused change leaves the plan as it was. An accepted one replaces or removes that possession. The others stay as they were, except that they lose their links to worksites that have gone. They keep their links to the worksites that an amendment keeps.
- What's sent to the plan is the open booking. It has its line's protection distance, and no limit or worksite beyond the line's ends, by the network file as it was read after the yes.
- A booking or a cancellation is sent only after the desk has taken an answer as a yes, and `cancel` leaves the open booking alone.
- `confirm` clears the booking only once the plan has been written. A desk that's opening clears a kept booking or amendment only if the plan has the same possession, worksites and trains, and the same links apart from any that are taken to be lost. That it does clear one that was written is only tested.
- The desk finds a warning for a possession exactly when its line is missing from the network, a limit is beyond the line's ends, or a worksite is nearer to a limit than the line's protection distance. That `plan` prints each one, in order and with the right reason, is only tested.

## What's checked as it runs

- Whenever the plan or a kept booking is read, it's checked for worksites that are too near a limit or overlap, for an unsafe entry order, and for a train whose worksite is missing. The plan is also checked for track that's booked twice, and for reused worksites that lead nowhere. The desk stops if one fails, and leaves the file alone. Names that have been edited by hand aren't checked for repeats, and a repeated name finds only the first.
- Whenever the desk reads the network file, and again as it writes the plan, it checks that it knows every line that the plan uses.

## What's only tested

- Turning what you type into commands, mileages, moments in time, names and a yes or no, and turning the network file's text into lines. That includes which hours fall on the next day, and reusing the last result if the text is the same.
- Asking for that yes, that a paste does what the same lines do in a pipe, and that either stops before it touches a booking that its `possession`, `amend` or unknown command found open.
- That names are unique, how they complete, that Tab sees what any desk has just confirmed, and the orders as they're printed. The printed distances are compared with generated layouts.
- That an open booking takes on its line's new protection distance as soon as it can, and that an open desk answers each line as a new one would, from the last good network file.
- The words and the order of `move`'s rejections.
- That possessions which start together keep their order, that the `will keep` lines are right, and that a lost link never comes back.
- The desk as a whole, against a model that walks the track and tries every order of the trains, and two desks with their plan, against a list of the miles and hours that are taken and a model of versions and links.
- Saving: that the files hold what was in memory, that a booking survives a kill, a power cut or a failing disk, that a rejected worksite or train leaves its file as it was, and that desks which confirm at once neither lose a booking nor double-book. An amendment or a cancellation is saved wholly or not at all, only one of several desks that answer at once changes a possession, and a folder from before amendments still opens.
- That a desk leaves the other week alone and loses nothing, whenever its folder is swapped.
- Size: 20 lines of 1,000 markers, 500 worksites and 500 trains in a possession, and 200 possessions.

# Possession Booking Desk

This is a terminal program for the planners who book railway possessions. A possession is a stretch of line that the signallers hand over for a night of work. You give its limits and its hours, and add worksites and engineering trains. The desk shows the distances between them, works out the order in which the trains must enter, and rejects anything unsafe with the reason. When you confirm the booking, it goes into the week's plan.

## Booking a possession

Build the desk, and make a folder for the week. The folder needs a `network.txt`, which lists each line with its protection distance and its mileage markers.

    stet build
    mkdir week && cp example/network.txt week/

Run `tmp/main week` to type commands at a prompt, or pipe them in like this:

    tmp/main week <<'END'
    possession Monday "Down Main" "Ashby Junction" "Cotes Crossing" 2027-01-11 23:00 05:30
    worksite Relay "Ashby Junction"+220y 10m60ch
    worksite Drains "Barrow Viaduct" "Barrow Viaduct"+10ch
    worksite Fence 12m "Cotes Crossing"-100y
    train Crane Relay
    train Tamper Drains
    confirm
    yes
    END

The desk answers each line in turn. Fence is too near the far limit, so its answer is this:

    Rejected: 12m00ch to 12m29ch10y is 100y from the limit at 12m34ch, and the protection distance is 220y

The last answers show the whole booking, and write it to the plan. Tamper enters first, because it would otherwise have to pass Crane.

    Possession Monday on "Down Main", 2027-01-11 23:00 to 05:30 next day
    Entry limit 10m00ch, far limit 12m34ch, protection distance 220y
    Worksite  Mileage             To entry  To far  To previous   To next
    Relay     10m10ch to 10m60ch      220y   2948y  -             880y (Drains)
    Drains    11m20ch to 11m30ch     2200y   1848y  880y (Relay)  -
    Trains enter at 10m00ch in this order:
      1. Tamper at Drains
      2. Crane at Relay
    Write Monday to the plan? [y/N]
    Monday is in the plan

## Commands

| Command | What it does |
|-|-|
| `possession NAME LINE ENTRY FAR DATE START END` | Starts a booking between two limits. Trains come in at ENTRY. |
| `worksite NAME FROM TO [TRAIN...]` | Adds a worksite. Any trains that you name will work there too. |
| `train NAME WORKSITE...` | Adds a train that occupies those worksites. |
| `show` | Shows the booking. |
| `confirm` | Writes the booking to the plan, after a yes. |
| `discard` | Throws the booking away. |
| `plan [POSSESSION]` | Lists the plan, or shows one possession. |
| `rejected` | Lists what was rejected in this session, and why. |
| `move WORKSITE FROM TO` | Gives a worksite new ends. It keeps its name and its trains, whose order is worked out again. |
| `remove worksite NAME`, `remove train NAME` | Takes one out of the booking. |
| `limits ENTRY FAR`, `hours DATE START END` | Changes the booking's limits or hours. To change its name or line, discard it and start again. |
| `reuse POSSESSION WORKSITE [NEW-NAME]` | Adds a worksite from a possession that's in the plan. |
| `amend POSSESSION` | Opens a copy of a confirmed possession as your booking. |
| `cancel POSSESSION` | Takes a possession out of the plan after a yes, which frees its name and its track. |
| `help`, `quit` | Lists the commands, or leaves the desk. |

A place is a marker, a mileage in miles, chains and yards (`12m34ch5y`), or a marker with an offset (`Quarry-5ch`). Note that `m` means miles. Only the first unit may run over, so `100ch` is good, but `10m80ch` is rejected, here and in the network file.

Put double quotes around a name with spaces. Tab completes a name from a few of its letters, so `dm` becomes `"Down Main"`. Ending a line with `?` lists the names that fit there.

The desk keeps the plan in `plan.json`, and your open booking and history under `desks/`, so you can quit and carry on later. Planners who share a folder each choose a desk, as in `tmp/main week --desk ann`. Clashes are found only within a folder, so weeks that share a night belong in the same one.

## Changing what's booked

You edit, confirm or discard an amendment like any other booking, and the old version holds its track until you confirm. If another desk amends or cancels the possession first, your `confirm` or `cancel` is rejected, and your amendment stays open.

A reused worksite is linked to its original, and neither can be moved away from the other. To end the link, remove the worksite and type it again. If an original is removed or its possession is cancelled, the worksites that reused it stay where they are, but lose the link for good. The desk lists those that are in the plan before it asks.

You can edit the network file while a desk is open, and the next command goes by it. Places that you typed earlier keep their mileage, so use `move` or `limits` to follow a corrected marker. A booking no longer fits the network if its line has gone, a limit is beyond the line's end, or a worksite is now too near a limit. `confirm` then rejects it, and it stays open for you to mend. A confirmed possession that no longer fits stays in the plan, and `plan` ends with a warning about it until you amend or cancel it.

## Scripts

You can pipe or paste many lines at once, and a line that starts with `#` is a comment. The desk carries on after most rejections, but it stops a script whose later lines may be meant for another booking. That happens when a `possession`, an `amend` or an unknown command is rejected while a booking is open, and when a piped `confirm` or `cancel` is followed by a line that isn't an answer. A pipe then ends, and a paste drops its remaining lines.

The exit code is 1 if a piped line was rejected, 2 if the options or the folder's files can't be used, and otherwise 0. A warning doesn't count as a rejection.

## Rare cases and their limits

**The network file is damaged.** A desk won't open with it. One that's already open keeps the last good file, and rejects only `confirm`.

**The folder is swapped.** If the week's folder, or the desk's own under `desks/`, is moved, replaced or deleted, or a link to it is pointed elsewhere, the desk stops with exit code 2 when it next reads the files. Its booking stays in the folder that it opened, and it changes nothing in the other. A command that was under way may still have been carried out, so open the first folder to see. The desk can't notice a folder that's swapped and swapped back during one command.

**The plan is replaced.** If `plan.json` is replaced by hand, your open booking stays open unless the new plan has that very work. An amendment can't be confirmed while its possession differs there. A reused worksite whose original is missing has no `reuses` line, and can't be confirmed until you remove it or put the old plan back. The desk knows an original by its id in the file, its name and mileage, and its possession's name, hours and count of amendments. That has three limits.
- The desk can't tell the original from an identical one. If the possession has been amended more often in the new plan, only the two names have to match, and if less often, the hours needn't.
- It takes the original to have been removed if the new plan has cancelled the possession with that id, or has one of the same name there that has been amended more often and lacks the worksite. Your worksite then loses its link, and can be confirmed.
- A booking that an older release kept is linked to whatever has that id when this release first opens it.

## What's proved

These hold for every booking and plan in the desk's memory, once a command has been read and understood. The last section lists what the proofs leave out.

**Worksites and trains**
- Every worksite is inside its possession and at least the booking's protection distance from each limit, and no two overlap. A new or moved worksite also keeps the distance that the desk last read for its line.
- The check of those rules refuses a worksite, a move or new limits only if a rule would really be broken.
- A worksite's distances are measured from its nearer end, to each limit and to the nearest worksite on each side.
- A train's worksites are always in its booking, and no train runs over a worksite that an earlier train occupies.
- Trains are refused an entry order only when no order would be safe.
- A rejected line leaves the booking as it was, except that a rejected `confirm` may give it a new protection distance.
- An edit changes only what it names, apart from the protection distance and the entry order.

**The plan**
- No two possessions hold the same track at the same time, however their line's name is capitalized.
- The plan accepts a new booking exactly when its name and its track are free, and the desk takes each original that it reuses to be on the same track or to have been removed.
- A reused worksite in the plan always leads to a worksite on the same track. A booking isn't accepted if a link would lead to a worksite or a possession with a name other than the one that the desk noted.
- Nothing is confirmed or cancelled until the desk has taken an answer as a yes. What's confirmed is the open booking, and it fits the network file as that was read after the yes.
- An amendment or a cancellation starts from the possession that you named, and is accepted only if that hasn't changed since, other than by losing a link.
- A refused change leaves the plan as it was. An accepted one adds, replaces or removes just that possession, and ends only the links whose originals have gone.
- `confirm` clears your booking only once the plan has been written, and a desk that's opening clears it only if the plan has that work. `cancel` leaves it alone.
- The desk finds a reason to warn about a possession exactly when it no longer fits the last good network file.

## What's checked as it runs

Whenever the desk reads the plan or a kept booking, it checks the worksites' distances and overlaps, and the trains' worksites and order. It also checks the plan for track that's booked twice, and for links that lead nowhere. If a check fails, the desk stops and leaves the file alone. It doesn't look for names that have been repeated by hand, and such a name finds only the first.

Whenever it reads the network file, and again as it writes a booking to the plan, it checks that it knows every line that the plan uses.

## What's only tested

- **Reading.** Tests cover how the network file and your typing become lines, commands, names, mileages, hours and a yes or no. They also check that each command asks for the right change, as when `reuse` copies the worksite that you named.
- **Printing.** Tests cover what the desk prints, including the distances, the entry order, the warnings, the `will keep` lines, and the words and order of rejections. They also cover completion, and the order of possessions that start together.
- **Choices.** Tests show which order the trains get after a move or new limits if several are safe, that names stay unique, and that a booking takes on a new protection distance as soon as it can.
- **Links.** Tests show that `move` refuses to part linked worksites, that the desk notes the right names for a link, and that a lost link never comes back. Telling a removed original from one that was never there, or from a stranger in a replaced plan, is only tested too.
- **Scripts.** Tests show that a paste does what a pipe does, and that each stops when it should.
- **Several desks.** Tests show that desks which answer at once neither lose a booking nor double-book, that an overtaken amendment is still refused after further changes, and that an open desk answers as a new one would.
- **Saving.** Tests show that the files hold what was in memory, and that a change is saved wholly or not at all through a kill, a power cut or a failing disk. They also show that work which was written is cleared from the desk, that a swapped folder loses nothing, and that older folders still open.
- **The whole desk.** Tests compare it with slow models, one of which walks the track and tries every order of the trains. The largest test has 20 lines of 1,000 markers, 200 possessions, and one possession with 500 worksites and 500 trains.

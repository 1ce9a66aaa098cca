# Possession Booking Desk

A terminal desk for booking railway possessions. You name a possession, its limits and its hours, and add worksites and engineering trains. The desk shows each worksite's distances, works out the order in which the trains must enter, rejects what's unsafe with the reason, and writes the booking to the week's plan when you confirm it.

## Running it

    stet build
    mkdir week && cp example/network.txt week/
    tmp/main week

The folder needs a `network.txt`, which lists each line with its protection distance and its mileage markers (see the example). The desk adds `plan.json`, and keeps your open booking and history under `desks/`, so you can quit and carry on later. Planners who share a folder each choose a desk, as in `tmp/main week --desk ann`.

Tab completes line, marker, worksite and train names from a few of their letters, so `dm` becomes `"Down Main"`. Ending a line with `?` lists the names that fit there. Commands can also be piped in:

    tmp/main week <<'END'
    possession Monday "Down Main" "Ashby Junction" "Cotes Crossing" 2027-01-11 23:00 05:30
    worksite Relay "Ashby Junction"+220y 10m60ch
    worksite Drains "Barrow Viaduct" "Barrow Viaduct"+10ch
    worksite Fence 12m "Cotes Crossing"-100y
    train Crane Relay
    train Tamper Drains
    rejected
    confirm
    yes
    possession Tuesday "Down Main" "King's Meadow" "Ashby Junction" 2027-01-12 23:00 05:30
    reuse Monday Drains
    show
    END

That rejects Fence, which is 100 yards from a limit, and writes this to the plan:

    Possession Monday on "Down Main", 2027-01-11 23:00 to 05:30 next day
    Entry limit 10m00ch, far limit 12m34ch, protection distance 220y
    Worksite  Mileage             To entry  To far  To previous   To next
    Relay     10m10ch to 10m60ch      220y   2948y  -             880y (Drains)
    Drains    11m20ch to 11m30ch     2200y   1848y  880y (Relay)  -
    Trains enter at 10m00ch in this order:
      1. Tamper at Drains
      2. Crane at Relay

| Command | What it does |
|-|-|
| `possession NAME LINE ENTRY FAR DATE START END` | Starts a booking between two limits. Trains come in at ENTRY. |
| `worksite NAME FROM TO [TRAIN...]` | Adds a worksite. Any trains that you name will work there too. |
| `reuse POSSESSION WORKSITE [NEW-NAME]` | Adds a worksite from a possession that's in the plan. |
| `train NAME WORKSITE...` | Adds a train that occupies those worksites. |
| `remove worksite NAME`, `remove train NAME` | Takes one out of the booking. |
| `show`, `rejected` | Shows the booking, or what was rejected and why. |
| `confirm`, `discard` | Writes the booking to the plan after a yes, or throws it away. |
| `plan [POSSESSION]` | Lists the plan, or shows one possession. |
| `help`, `quit` | Lists the commands, or leaves the desk. |

A place is a marker, a mileage in miles, chains and yards (`12m34ch5y`), or a marker with an offset (`Quarry-5ch`). Note that `m` is miles. Put double quotes around a name with spaces.

The exit code is 1 if a piped line was rejected, 2 if the options or the folder's files can't be used, and otherwise 0.

## What's proved

- Every worksite in a booking is inside its possession and at least the booking's protection distance from each limit, and no two overlap. A booking has room for any worksite that meets those rules.
- In a booking's entry order, no train runs over a worksite that an earlier train occupies. A train is refused a place in the order only when it and another would each have to pass through a worksite of the other.
- A rejected worksite or train leaves the booking in memory exactly as it was.
- A train's worksites are always in its booking. In the plan, a reused worksite always leads to a worksite on the same track.
- No two possessions in the plan share track on the same line at the same time, and adding one to the plan changes none of the others.
- A booking is added to the plan only after the desk has asked, and has taken the answer as a yes.

## What's checked as it runs

The plan and a kept booking are checked against the rules above whenever they're read. The desk stops if one fails, and leaves the file alone.

## What's only tested

- Turning what you type into mileages, moments in time, names and a yes or no, and reading the network file.
- That names are unique, how they complete, and the distances and orders as they're printed.
- The desk as a whole, against a model that walks the track and tries every order of the trains.
- Saving: that a booking survives a kill, a power cut or a failing disk, that a rejection leaves its file as it was, and that desks which confirm at once neither lose a booking nor double-book.
- Size: 20,000 markers, 500 worksites and 500 trains in a possession, and 200 possessions.

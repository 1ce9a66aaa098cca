# Reviews

Bugs 1 to 4 below have been fixed, and so have the gaps about a corrected marker and a warning that `plan` leaves out. README.md gives the limits that remain.

## 2027-01-07, after `move`

I found three bugs, and none is in `move` itself. The first two need `plan.json` to be replaced by hand, which NOTES.md allows for.

**What I tried**, all through the built program:
- About 60,000 random commands at two desks, each in a new session, against a model of my own. They covered moves, links, amendments, cancellations and a changing protection distance, and every answer agreed.
- A move and a reuse confirmed at once, 60 times. Just one won each time.
- Odd dates, times, mileages, offsets and desk names, names in several scripts, CR LF, a byte-order mark, and the desk piped into itself.
- A plan that was cut short, edited, deleted, replaced or reached through a link, and a network file that changed while the desk waited.
- Tab, pastes and the question at a terminal, and `TERM=dumb`.
- 20 lines of 1,000 accented markers (1.5 s to open), 500 worksites with 501 trains (0.3 s), and 200 possessions with 4,000 links (3 s to book).

### Bugs, worst first
Each starts in an empty folder, where `desk` is the built program:

    mkdir week other
    for f in week other; do cp "$PROJECT/example/network.txt" $f/; done
    desk week <<'END'
    possession Monday "Down Main" 10m 15m 2027-01-11 23:00 05:30
    worksite Relay 11m 12m
    confirm
    yes
    END

**1. After the plan is replaced, an unconfirmed amendment is deleted, and the desk says that it was written.**

    cp week/plan.json other/
    printf 'amend Monday\nhours 2027-01-11 22:00 05:30\nconfirm\nyes\n' | desk other
    printf 'amend Monday\nmove Relay 13m 14m\ntrain Crane Relay\n' | desk week
    cp other/plan.json week/
    echo 'plan Monday' | desk week

- Right answer: the amendment is still open, and `confirm` rejects it. SPEC.md keeps a booking until it's confirmed, and NOTES.md says that one which "amends a possession that differs there" can't be confirmed.
- What it did: it printed `Monday is amended`, deleted the kept amendment and exited with 0. The plan has Relay at 11m to 12m and no Crane, so the work is lost and the planner believes that it's booked.
- It says the same when the new plan has no Monday at all, but only a Friday that was amended once. In both cases the two folders used the default desk.

**2. After the plan is replaced, a booking is confirmed although the worksite that it reuses was never there, and can be linked to an unrelated one.**

    desk week <<'END'
    possession Tuesday "Down Main" 10m 15m 2027-01-12 23:00 05:30
    reuse Monday Relay
    END
    desk other <<'END'
    possession Friday "Down Main" 10m 15m 2027-01-15 23:00 05:30
    worksite Fence 13m 14m
    confirm
    yes
    amend Friday
    confirm
    yes
    END
    cp other/plan.json week/
    printf 'show\nmove Relay 13m 14m\nconfirm\nyes\n' | desk week

- Right answer: Relay has nothing to do with Fence, and `confirm` is rejected. NOTES.md says that a booking "can't be confirmed while it reuses a worksite that the new file never had".
- What it did: `show` said `Relay reuses Fence from Friday, which has moved to 13m00ch to 14m00ch`, though Fence never moved. Without the move, `confirm` says that Relay "has to be at" that mileage, which sends the planner to the wrong track. With it, Tuesday went into the plan with `Relay reuses Fence from Friday`.
- If Friday is cancelled before the copy, a plain `confirm` is accepted, and the link is dropped without a word.

**3. Changing the case of a line's name shuts every desk.**

    sed -i 's/Down Main/DOWN MAIN/' week/network.txt
    echo plan | desk week

- Right answer: the plan is listed. NOTES.md says that "names are compared without regard to case, except a desk's", so this is the same line.
- What it did: it exited with 2 and `network.txt: it lacks "Down Main", which the plan uses`. If only an open booking uses the line, its `worksite` and `confirm` are rejected with `the network no longer has "Down Main"`. Nothing is lost, and the old spelling mends it.

### For the owner to decide
Each of these does what README.md or NOTES.md says, but could hurt a planner.
- **A linked worksite can't be moved from either end.** With Tuesday reusing Monday's Relay and the distance raised to 440y, both moves are rejected, so `move` can't clear either warning. This is the open question in NOTES.md.
- **`plan` can leave out a warning.** A desk that was open when the distance went from 220y to 440y lists a worksite 220y from its limit with no warning, until a `confirm` or a restart.
- **A yes can cover something that wasn't shown.** A booking shown with 220y of protection was written with 22y, after the network file changed during the question. A `cancel` likewise ended a link that was made during its question, with no `will keep` line.
- **A script confirms after a rejected `move`.** It prints the rejection and then `Monday is amended`, with the worksite where it was. The exit code is 1.
- **A `possession` line that ends in `?` doesn't stop a script.** It's taken as a query, so the worksites after it went into the booking that was already open, which was then confirmed. The exit code is 0.
- **Trains that share a worksite needn't fit.** Three were accepted in a worksite one yard long.
- **Slips in the hours are accepted.** `05:30 05:00` books 23½ hours, and last year's date is taken as it is. On the night when the clocks go back, one possession may end at 01:30 and another start then, though that time comes twice.
- **Track can be booked twice if the plan is elsewhere.** A second folder doesn't see the first's possessions. If `plan.json` is deleted while a desk is open, the desk starts an empty plan without saying so.

## 2027-01-07, a second look

I found one more bug, which loses a kept booking when a week's folder is swapped while a desk is open. The code hasn't changed since the review above, so its bugs and gaps stand too.

**What I tried**, all through the built program, and where that review hadn't looked:
- The whole folder renamed, a link to it pointed elsewhere, and `desks/` or `booking.json` deleted, each while a desk was open. Odd names for the folder, and `plan.json` as a link within it.
- 995 runs of `confirm`, an amendment, `cancel` and `move`, each with a kill, an I/O error or a full disk at one system call. The next session always had the state from before or from after, and nothing was called saved that wasn't.
- Each number in `plan.json` and `booking.json` changed in turn (425 runs), and 1,500 scripts of garbled commands and queries. Nothing panicked.
- At a terminal: a command typed at the question, signals, a hang-up in a paste, pastes with tabs and CR LF, redirected output, a tiny window, history and a damaged history file.
- Completion of names that begin alike, or are Greek, Turkish or Japanese. `STRASSE` is accepted for `Straße` but doesn't complete to it, which I don't count as a bug.
- 1,500 lines of 30 markers (0.2 s to open), one line of 5,000 (0.6 s) or 20,000 (11 s), 1,000 possessions (about 40 ms for each `confirm`), and 12 possessions of 500 worksites and 500 trains, 11 of them reusing the first's (under 2 s each).

### Bug

**4. If the folder is swapped while a desk is open, that desk destroys the booking that's kept in the new folder.**

Start in an empty folder, where `desk` is the built program. Next week's folder has a booking that isn't confirmed yet, and the weeks are rolled over while a desk is open on this one:

    mkdir week next
    for f in week next; do cp "$PROJECT/example/network.txt" $f/; done
    desk next <<'END'
    possession Friday "Down Main" 10m 15m 2027-01-22 23:00 05:30
    worksite Fence 13m 14m
    END
    {
      echo 'possession Monday "Down Main" 10m 15m 2027-01-11 23:00 05:30'
      sleep 1; mv week last; mv next week
      echo 'worksite Relay 11m 12m'
    } | desk week
    echo show | desk week
    echo show | desk last

- Right answer: `week` still has Friday open. SPEC.md says that "a booking is kept until it's confirmed", and nobody confirmed or discarded it. The open desk could carry on in the folder that it opened, or stop and say why.
- What it did: it accepted Relay without a warning and exited with 0. Both folders now have Monday open, `week` with Relay and `last` without it. Friday is in no file.
- A link does the same. Run `ln -s week current` and open `desk current`, then run `ln -sfn next current` in place of the two `mv`s, and type `confirm` and `yes`. The desk says `Monday is in the plan`, but it's in next week's plan, and this week's is empty. Friday is deleted, even if another planner has `desk next` open on it, and that planner isn't told.
- The loss needs both folders to use the same desk name, as they do by default.

### For the owner to decide
Each of these does what README.md or NOTES.md says, but could hurt a planner.
- **A corrected marker is booked at its old mileage.** Barrow Viaduct was changed from 11m20ch to 11m60ch while a desk was open. A worksite typed there afterwards was written at 11m20ch, half a mile out, with no warning, though `confirm` had read the new file.
- **A paste that the terminal doesn't mark can confirm the wrong booking.** With `TERM=dumb` and Monday open, a pasted script for Tuesday had its `possession` rejected. Its worksite then went into Monday, and its `yes` wrote Monday to the plan.
- **A cancelled possession can come back.** A desk was killed just after it wrote Wed to the plan, and another desk cancelled Wed. The first then said `Wed is still open from last time`, and confirmed it again with no word of the cancellation.
- **An amendment that can never be confirmed looks healthy.** After another desk cancelled Monday, its amendment was `still open from last time` and accepted a `move`. Only `confirm` said so, and the edits can then only be discarded.
- **Rejections are forgotten while their booking is kept.** A planner who resumes a booking that had a worksite rejected is told `Nothing has been rejected`, and may confirm it without that worksite.

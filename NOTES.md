# Notes

## Rules that must always hold
1. Every worksite lies inside its possession, and at least the protection distance from each limit.
2. Worksites in one possession don't overlap.
3. No train has to pass through a worksite that an earlier train occupies. A booking with no such order is rejected, and one that has an order isn't rejected for lack of one.
4. A rejected worksite, train, `move`, `limits`, `hours`, `amend` or `cancel` leaves the booking and the plan exactly as they were.
5. The plan changes only after a yes, wholly or not at all, and then only in the possession that was named and the links to it. Nobody replaces or cancels a version that they weren't shown, even when desks answer at once.
6. A train always finds its worksites, and a link in the plan always finds its original, on the same track. A link leads only to the worksite that the planner named. It is lost only when its original is removed or cancelled, and then for good, so `move` never ends one.
7. No track is handed over to two possessions at once, however its line's name is capitalized.
8. Once a script's `possession`, `amend` or unknown command is rejected, other than a stray yes or no, none of that script's later lines changes, confirms or discards the booking that was open.
9. Every line is answered from the network file as it then stands, or from the last good one, and a possession has a warning exactly when it doesn't fit that. A booking is written to the plan only if it fits the file as it stands after the yes.
10. A move changes the mileage of that one worksite alone, and no train gains or loses a worksite.
11. A desk changes nothing outside the folder that it opened.
12. A kept booking goes only when it has really been written to its own folder's plan, or is discarded.

## Other rules

**Names, places and hours**
- Names are compared without regard to case, except a desk's, and only a whole name is accepted. A name can't contain a double quote or a control character. A possession's is unique in the plan, and a worksite's or a train's in its possession.
- A booking takes the network file's spelling of its line's name, and keeps it even through an amendment.
- A marker's name can't read as a mileage, even a mistyped one, so a network file with a marker called `10M` or `10m85ch` is refused.
- A line runs from its lowest marker to its highest, and every place has to be on it. No mileage is above 100,000 miles.
- Hours are by the wall clock, with no time zone. An end that's earlier than the start is on the next day, and one that equals the start is rejected.
- Any date is accepted, even one in the past or in another week, and a booking may reuse the worksites of any other possession, whatever its date.
- Worksites may touch end to end. So may possessions, in mileage or in time.

**A booking**
- A booking needs no worksites or trains, and a worksite needs no train. A worksite can't be removed while a train works there.
- A train occupies all of its worksites for the night. Trains may share one: the later stops behind the earlier, and nothing checks that they fit.
- Trains whose order doesn't matter enter in the order in which they were added, from either end.
- An open booking or amendment shows its old protection distance until no worksite is nearer than the current one. It then takes that on as the desk opens, or with the next command that's carried out, other than `cancel` or `quit`. A new or moved worksite always has to keep the current one. If the distance changes during `confirm`'s question and the booking still fits, it's written with the new one and isn't shown again.
- `limits` reports a bad place first, then a clash, and then a worksite. `hours` and `cancel` work whether or not the possession fits the network. Only `confirm` checks that the booking's name is still free and that an amendment is up to date, and it reports the latter before any fault in the network file.
- `move` reports an unknown worksite first, then a bad place, then what `worksite` would say of the stretch, then trains that would have no entry order, and then a link. A move to the same stretch is checked too.

**The plan**
- An open booking reserves nothing, so the first desk to confirm wins, and the other's booking is rejected and stays open. That goes for track, and for a worksite that one desk moves while another reuses it. The loser's worksite then has to be moved to match, or removed, and `show` says where a moved original has gone.
- If another desk reuses a worksite while a question waits, the yes still counts. If the change removes that worksite, the link is lost with no `will keep` line.
- An amendment that changes nothing still counts as one. A possession that's cancelled and booked again is a different one, even if it's the same in every way.
- Possessions that start together are listed in the order in which they were first confirmed.

**The files**
- A network file that lacks a line which the plan uses counts as damaged, since a renamed line could be booked twice. So to cancel a possession whose line has gone, put the line back first. If another desk books a line that isn't in this desk's last good file, that possession has a warning here until the file can be used again.
- If a desk is stopped between writing the plan and clearing its booking, its next session says that the booking is in the plan, or is amended. If another desk has since changed or cancelled that possession, the booking is opened again instead. A new booking is also cleared if another desk has confirmed one that's the same in every way, but an amendment isn't.
- The folder's files can't be links to somewhere outside it, and a desk's own two files can't be links at all.

**Scripts**
- In a paste, a yes or no on the line after `confirm` or `cancel` is its answer, as it is in a pipe. With any other line there, the desk waits for an answer and then carries on, but Ctrl-C at the question drops the rest of the paste.
- A stray yes or no, which is a line with only `y`, `yes`, `n` or `no` on it in any case, is rejected but doesn't stop a script. `yes please` is an unknown command.
- A pipe that's stopped prints `Stopped: the rest of the input wasn't run`, even at its last line, and a paste does so only if it had more lines. A paste that the terminal doesn't mark, as with `TERM=dumb`, counts as typed lines, and isn't stopped.

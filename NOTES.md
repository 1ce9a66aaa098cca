# Notes

## Open questions about the spec
- **Should a misspelled `possession` stop a script too?** Taken as no, since other rejections carry on. So after `posession ...`, a script's worksites still go into the booking that's open, and its `confirm` and `yes` write it. The alternative is to stop at any unknown command while a booking is open.
- **What is a paste at a terminal that doesn't mark one,** such as `TERM=dumb`? It's taken as lines that are typed one at a time, so it isn't stopped. Pipe a script in there instead.

## Rules that must always hold
1. Every worksite lies inside its possession, and at least the protection distance from each limit.
2. Worksites in one possession don't overlap.
3. No train has to pass through a worksite that an earlier train occupies. A booking with no such order is rejected, and one that has an order isn't rejected for lack of one.
4. A rejected worksite or train leaves the booking exactly as it was.
5. Nothing is written to the plan until the planner confirms it, and nothing that's in the plan is lost or changed.
6. A stored reference always finds its worksite.
7. No track is handed over to two possessions at once.
8. Once a script's `possession` is rejected, none of that script's later lines changes, confirms or discards the booking that was open.
9. What's written to the plan fits the network file as it stands after the yes.
10. A possession has a warning exactly when it doesn't fit the network.

## Other rules
- Names are compared without regard to case, except a desk's. Only a whole name is accepted, and never a guess from part of one. A name can't contain a double quote or a control character.
- A possession's name is unique in the plan. A worksite's or a train's is unique in its possession.
- A marker's name can't read as a mileage in any case, even a mistyped one, so a network file with a marker called `10m`, `10M` or `10m85ch` is refused.
- A planner can't change a line's protection distance at the desk.
- A line runs from its lowest marker to its highest, and every place has to be on it. No mileage is above 100,000 miles.
- Hours are by the wall clock, with no time zone. An end that's earlier than the start is on the next day, and one that equals the start is rejected.
- Worksites may touch end to end. So may possessions, in mileage or in time.
- A plan is whatever has been confirmed in its folder, and dates aren't held to one week. A date in the past is accepted. The folder's files can't be links to somewhere outside it.
- An open booking reserves nothing. The first desk to confirm gets the track, and the other's booking is rejected and stays open.
- An open booking's name, limits and hours are fixed. To change one, discard it and type it again.
- A confirmed possession can't be changed or cancelled. Any possession that's booked after it may reuse its worksites, whatever its date.
- A train may have several worksites, and then occupies them all for the night. Trains may share one: the later stops in it, behind the earlier, and nothing checks that they fit.
- Trains whose order doesn't matter enter in the order in which they were added.
- A booking needs no worksites or trains, and a worksite needs no train. A worksite can't be removed while a train works there.
- A booking can't be confirmed while a limit is beyond the end of its line, or a worksite is nearer to a limit than the line's current protection distance.
- An open booking shows its old protection distance until no worksite is nearer than the current one. A new worksite always has to keep the current one.
- If the distance changes while the desk waits for a yes, and the booking still fits, it's written with the new distance and isn't shown again. With no booking open, `confirm` doesn't read the network file.
- The desk doesn't open if the network file lacks a line that the plan uses, since a renamed line could be booked twice. For the same reason, `confirm` is rejected while the file lacks one.
- If another desk books a line that this one hasn't read yet, that possession has a warning here until this desk reads the network file again.
- In a paste, a yes or no on the line after `confirm` is its answer, as it is in a pipe. With any other line there, the desk waits for an answer and then carries on, but Ctrl-C at the question drops the rest of the paste.
- A pipe that's stopped says so even at its last line. A paste says so only if it had more lines.
- The list of rejections lasts for one session.
- A line that starts with # is a comment.

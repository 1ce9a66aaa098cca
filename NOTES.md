# Notes

## Open questions about the spec
None.

## Rules that must always hold
1. Every worksite lies inside its possession, and at least the protection distance from each limit.
2. Worksites in one possession don't overlap.
3. No train has to pass through a worksite that an earlier train occupies. A booking with no such order is rejected, and one that has an order isn't rejected for lack of one.
4. A rejected worksite, train, `move`, `limits`, `hours`, `amend` or `cancel` leaves the booking and the plan exactly as they were.
5. The plan changes only after a yes, wholly or not at all, and then only in the possession that was named and the links to it.
6. A train always finds its worksites, and a link in the plan always finds its original, on the same track. A link leads only to the worksite that the planner named. It is lost only when its original is removed or cancelled, and then for good, so `move` never ends one.
7. No track is handed over to two possessions at once, however its line's name is capitalized.
8. Once a script's `possession`, `amend` or unknown command is rejected, other than a stray yes or no, none of that script's later lines changes, confirms or discards the booking that was open.
9. A booking that's written to the plan fits the network file as it stands after the yes.
10. Every line is answered from the network file as it then stands, or from the last good one, and a possession has a warning exactly when it doesn't fit that.
11. Nobody replaces or cancels a version of a possession that they weren't shown, even when desks answer at once.
12. A move changes the mileage of that one worksite alone, and no train gains or loses a worksite.
13. A desk changes nothing outside the folder that it opened.
14. A kept booking goes only when it has really been written to its own folder's plan, or is discarded.

## Other rules
- Names are compared without regard to case, except a desk's. Only a whole name is accepted, and never a guess from part of one. A name can't contain a double quote or a control character.
- A booking keeps the spelling of its line's name that it was started with, even through an amendment. A new one takes the network file's.
- A possession's name is unique in the plan. A worksite's or a train's is unique in its possession.
- A marker's name can't read as a mileage in any case, even a mistyped one, so a network file with a marker called `10m`, `10M` or `10m85ch` is refused.
- A planner can't change a line's protection distance at the desk.
- A line runs from its lowest marker to its highest, and every place has to be on it. No mileage is above 100,000 miles.
- Hours are by the wall clock, with no time zone. An end that's earlier than the start is on the next day, and one that equals the start is rejected.
- Worksites may touch end to end. So may possessions, in mileage or in time.
- A plan is whatever has been confirmed in its folder, and dates aren't held to one week. A date in the past is accepted. The folder's files can't be links to somewhere outside it, and a desk's own two files can't be links at all.
- A desk also stops if its own folder under `desks/` is moved, replaced or deleted.
- An open booking reserves nothing. The first desk to confirm gets the track, and the other's booking is rejected and stays open.
- An open booking's name and line are fixed. To change one, discard it and type it again.
- `limits` reports a bad place first, then a clash, and then a worksite. Neither it nor `hours` checks that the booking's name is still free, or that an amendment is up to date. `confirm` does.
- `move` reports an unknown worksite first, then a bad place, then what `worksite` would say of the stretch, then trains that would have no entry order, and then a link. A move to the same stretch is checked too, and keeps its links.
- `hours` and `cancel` work whether or not the possession fits the network.
- An amendment that changes nothing still counts as one. A possession that's cancelled and booked again is a different one, even if it's the same in every way.
- Possessions that start together are listed in the order in which they were first confirmed.
- A booking may reuse the worksites of any other possession in the plan, whatever its date.
- A yes still counts if another desk has reused one of the possession's worksites while the question waited. If the change removes that worksite, the link is lost with no `will keep` line.
- If one desk moves a worksite while another reuses it, the first to confirm wins. The other's `confirm` is rejected, even after a yes, until its worksite is moved to match or is removed.
- If the plan's file is replaced by hand, an open amendment can't be confirmed while its possession differs there. A link that the new file lacks is good again if the old one is put back.
- If a desk is stopped between writing the plan and clearing its booking, its next session says that the booking is in the plan, or is amended. If another desk has since changed or cancelled that possession, the desk can't tell, and opens it again instead. A new booking is also cleared if another desk has confirmed one that's the same in every way, but an amendment isn't.
- A train may have several worksites, and then occupies them all for the night. Trains may share one: the later stops in it, behind the earlier, and nothing checks that they fit.
- Trains whose order doesn't matter enter in the order in which they were added, from either end.
- A booking needs no worksites or trains, and a worksite needs no train. A worksite can't be removed while a train works there.
- A booking can't be confirmed while a limit is beyond the end of its line, or a worksite is nearer to a limit than the line's current protection distance.
- An open booking, including an amendment that has just been opened, shows its old protection distance until no worksite is nearer than the current one. It then takes on the current one with the next command that's carried out, other than `cancel` or `quit`. A new or moved worksite always has to keep the current one.
- If the distance changes while the desk waits for a yes, and the booking still fits, it's written with the new distance and isn't shown again.
- The desk doesn't open if the network file lacks a line that the plan uses, since a renamed line could be booked twice. For the same reason, an open desk keeps its last good network while the file lacks one. To cancel a possession whose line has gone, put the line back first.
- If another desk books a line that isn't in this desk's last good network, that possession has a warning here until the file can be used again.
- In a paste, a yes or no on the line after `confirm` or `cancel` is its answer, as it is in a pipe. With any other line there, the desk waits for an answer and then carries on, but Ctrl-C at the question drops the rest of the paste.
- A stray yes or no is a line with only `y`, `yes`, `n` or `no` on it, in any case. So `yes please` is an unknown command.
- A paste that the terminal doesn't mark, as with `TERM=dumb`, counts as typed lines, and isn't stopped.
- A pipe that's stopped says so even at its last line. A paste says so only if it had more lines.
- The list of rejections lasts for one session.
- A line that starts with # is a comment.

# Notes

## Open questions about the spec
- **Who states the entry order?** Taken to be the desk, since it "shows the order in which the trains must enter". The planner says where each train works, and the desk finds the order or rejects the change.
- **Can a train work at several worksites?** Taken as yes, and it then occupies them all for the night. With one worksite each, there would always be an order.
- **Can two trains share a worksite?** Taken as yes: the later one stops in it, behind the earlier one, and so doesn't pass through it. Lengths of trains aren't known, so nothing checks that they fit.
- **What is the required protection distance?** The spec gives no figure, so each line has its own in the network file, and a planner can't change it at the desk.
- **May worksites touch end to end?** Taken as yes. The spec asks for no gap between them.
- **May two possessions hold the same track at the same time?** The spec doesn't say. Taken as no, which is the safer answer.

## Rules that must always hold
1. Every worksite lies inside its possession, and at least the protection distance from each limit.
2. Worksites in one possession don't overlap.
3. No train has to pass through a worksite that an earlier train occupies. A booking with no such order is rejected, and one that has an order isn't rejected for lack of one.
4. A rejected worksite or train leaves the booking exactly as it was.
5. Nothing is written to the plan until the planner confirms it, and nothing that's in the plan is lost or changed.
6. A stored reference always finds its worksite.
7. No track is handed over to two possessions at once.

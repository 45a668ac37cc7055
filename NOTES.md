# Notes
## Open questions
None.

## Rules that must always hold
1. A boat never carries more than its passenger limit.
2. A boat never overtakes or meets another where the canal is too narrow.
3. Riders keep their original starting time, even if they're put ashore or walk.
4. A boat is held only when the one ahead is too close.
5. No rider is lost or counted twice. Everyone who has turned up is in exactly one queue, on one boat, on foot or arrived.
6. A boat never goes under a bridge that it doesn't fit under.
7. An early turn puts riders ashore only if, at that moment, the relief has room for them and for everyone queuing ahead of them.
8. No boat counts as due beyond a bridge that it can't fit under at that moment.
9. Run and Compare refuse a bridge at a pier, or too many riders, with an error and no report.
10. With Shuttle, no boat casts off from a turning pier into a closed section.
11. Nobody sets off on foot unless their way is closed.
12. Nobody boards a boat from its Finish on.
13. A boat ties up only when it's empty, and never moves again.
14. A boat that has tied up never stands in another's way.
15. No boat is turned early for a relief that, by README.md's reckoning, hasn't time to take its riders before its Finish.
16. No headway spans a break in service.
17. A refused number's error says which one it was.

## Other rules
- The canal is one boat wide except at its two ends and its passing places. A wide reach is a long passing place.
- The wait of a rider who was put ashore counts once, at the pier where they started. It is all the time since their original start that they weren't on a boat.
- The boat ahead is too close if it left the same pier, the same way, less than the rule's minimum headway ago.
- The timetable fixes only each boat's start. A boat never waits for a later timetabled departure.
- A passing place, and a pier in one, has room for any number of boats. A boat at a pier in a narrow blocks those behind it.
- At a narrow, the side that came first goes first, and a boat that joins others still waiting on its side goes with them.
- A boat that comes out of a narrow has the use of it for the rest of that second.
- Boats have no length and don't accelerate. Each calls at every pier, and stays until its queue is empty, it's full or it has finished.
- Riders board the first boat going their way that has room and hasn't finished, even while it's held, and never give up. Of two boats at a pier, both take riders, and the earlier has first pick.
- A boat has left once it casts off. It takes no more riders, even if it then waits beside the pier for a narrow.
- A journey ends when the boat reaches the rider's pier.
- A boat is never held at a pier in a narrow, or if it was itself the last to leave that pier that way.
- When another boat is due is reckoned at full speed with no stops. A boat that hasn't started yet isn't due.
- A boat's way to a pier goes round the canal's ends if it has to, and with Shuttle round any pier where it would now be turned for water. It includes a bridge where the boat has stopped. A bridge beyond the end piers is on no boat's way, and closes no section.
- The boat that takes over from an early turn is the next one due, or the first listed of those due together. It has to be at that pier or on its way from the one before. No other boat going that way is turned early there until one has carried on. A turn for water neither starts nor ends that wait. A finished boat ends it by carrying on, though it takes nobody, and not by tying up.
- The relief's room is its limit, less those aboard when the turn is decided. Those who would queue behind everyone put ashore don't count against it, so no queue stops an empty boat from turning.
- Riders who are put ashore, or who walk to a pier, queue ahead of everyone who started after them, and behind anyone who started earlier or in the same second.
- A boat that would exactly touch a bridge doesn't fit. It stops to lower its canopy at each tight bridge, and raises it under way.
- A boat that can't fit with its canopy down waits at the bridge, with its riders, until the water falls. It isn't turned back for that, and it gives up its place if it was in line for a narrow.
- An end pier has no section behind it, so a boat there waits for water and is never turned for it.
- A boat is considered for an early turn once in a call, when it has unloaded, and so not after a wait for water.
- A boat doesn't think again while it's putting riders ashore. If it had decided to turn, it turns, even if the water changes or its Finish comes meanwhile.
- A boat isn't due beyond a pier where it would wait for water, even at a pier short of the bridge.
- A boat that was turned early can be turned again for water in the same call. The call shows both, and the boat leaves the way that it was first going.
- Riders put ashore are in the queue from the second of that decision, and can set off on foot in the next.
- Riders in a closed section walk even if a boat is at their pier, or their next pier is short of the bridge. Those aboard stay aboard until a turning pier.
- A boat can't tie up at a pier in a narrow, where it would block the canal. It goes on empty to a pier that's at an end or in a passing place, even one with no length.
- An empty boat that has finished ties up in place of a turn for water, even if its Finish and the change in the water come in the same second.
- A flow's pier that isn't on the canal, a Spacing of 0 and an unknown Holding count as numbers out of range. Their errors say what's wrong in words first, and then name the number.

# Notes
## Open questions
None.

## Rules that must always hold
1. A boat never carries more than its passenger limit.
2. A boat never overtakes or meets another where the canal is too narrow.
3. A boat never goes under a bridge that it doesn't fit under.
4. No rider is lost or counted twice. Everyone who has turned up is in exactly one queue, on one boat, on foot or arrived.
5. Riders keep their original starting time, even if they're put ashore or walk.
6. A boat is held only when the one ahead is too close.
7. A boat is turned early only if, at that moment, the relief has room for its riders and for everyone queuing ahead of them, and by README.md's reckoning has time to take them before its Finish.
8. No boat counts as due beyond a bridge that it can't fit under at that moment.
9. With Shuttle, no boat casts off from a turning pier into a closed section.
10. Nobody sets off on foot unless their way is closed.
11. Nobody boards a boat from its Finish on.
12. A boat ties up only when it's empty. It then never moves again, and never stands in another's way.
13. No headway spans a break in service.
14. Run and Compare refuse a bridge at a pier, too many riders or a number out of range, with an error and no report. A refused number's error says which one it was.

## Other rules
**Boats and narrows**

- The timetable fixes only each boat's start. A boat never waits for a later timetabled departure.
- Boats have no length and don't accelerate. Each calls at every pier, and stays until its queue is empty, it's full or it has finished.
- A passing place, and a pier in one, has room for any number of boats, even if it has no length, so a boat can tie up there. A wide reach is a long passing place. A boat at a pier in a narrow blocks those behind it.
- At a narrow, the side that came first goes first, and a boat that joins others still waiting on its side goes with them. A boat that comes out of a narrow has the use of it for the rest of that second.
- A boat that would exactly touch a bridge doesn't fit. It stops to lower its canopy at each tight bridge, and raises it under way.
- A boat that comes to a bridge that it can't fit under waits there with its riders, and isn't turned back. It gives up its place if it was in line for a narrow.

**Riders**

- Riders board the first boat going their way that has room and hasn't finished, even while it's held, and never give up. Of two boats at a pier, both take riders, and the earlier has first pick.
- A boat has left once it casts off. It takes no more riders, even if it then waits beside the pier for a narrow.
- A journey ends when the boat reaches the rider's pier.
- Riders who are put ashore, or who walk to a pier, queue ahead of everyone who started after them, and behind anyone who started earlier or in the same second. Those put ashore are in the queue from the second of that decision, and can set off on foot in the next.
- Riders in a closed section walk even if a boat is at their pier, or their next pier is short of the bridge. Those aboard stay aboard until a turning pier.

**Turns**

- After an early turn, the pier waits for a boat to carry on before it turns another. A turn for water neither starts nor ends that wait. A finished boat ends it by carrying on, though it takes nobody, and not by tying up.
- No early turn follows a wait for water in the same call. But a boat that was turned early can be turned again for water. The call then shows both, and the boat leaves the way that it was first going.
- A boat doesn't think again while it's putting riders ashore. If it had decided to turn, it turns, even if the water changes meanwhile.
- An end pier has no section behind it, so a bridge beyond it closes nothing, and a boat there waits for water and is never turned for it.
- An empty boat that has finished ties up in place of a turn for water, even if its Finish and the change in the water come in the same second.

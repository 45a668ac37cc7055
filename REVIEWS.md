# Reviews
## 2027-01-08, after Finish (58f1c49)
I found no wrong figure, lost rider or panic. Two kinds of allowed input take minutes where seconds would do.

### What I tried
All of it was from Go, with a caller that isn't committed.

- 20,000 random canals, eight at a time, with every rule, many ties, delays of zero, and bridges at the mouths of narrows. Each gave the same report when mirrored, moved later in the day, or given repeated or harmless bridges, moorings, passing places and boats. Cutting a run short changed no finished call.
- Each of their logs, added up against the scenario: loads, time at each pier, speed between piers, turns, and riders by pier. 5,000 were run on to look for jams. None jammed, but two never delivered everyone (question 3).
- Empty lists, and numbers that are negative or too large, in Run and Compare. Memory stayed level over 800 runs and 40,000 refusals.
- The gaps that README.md and NOTES.md name, ten million riders, 5,000 moorings, and times up to a billion.

### Bugs
**1. A run takes minutes over time in which nothing happens.** Times may be counted from "the caller's own zero", and go up to a billion. Each input is the demo's `morning()` under its `splitGap`, which takes 0.06 s as it stands.

| Input | Took |
|-|-|
| Every boat has Finish 41,400, and End is 1,000,000,000, to run until all have tied up | 6 min 15 s |
| Every time is 852,681,600 later, which is seconds since 2000 | 3 min 47 s |
| Every time is 364 days later, which is seconds since New Year | 9 s |

Each should take about as long as the morning itself, since it has the same 4,789 riders and at most 1,430 calls. The reports are right. Compare pays that for each rule, and a run can't be canceled.

**2. Walkers who keep joining a long queue make a run 35 to 50 times slower.** Piers are at 0, 3000 and 4000, pier 1 is CanTurn, and one passing place covers the canal. Handling and canopy are as in the questions below. A bridge at 700 has a clearance of 300, and the level is 130 all day. One boat starts inbound at 0, with a limit of 100. Two flows, from pier 0 to 2 and from pier 1 to 2, each bring N riders from 0 to 86,399. End is 86,400, and the rule is Shuttle.

| N | WalkSpeed 0 | WalkSpeed 300,000 | WalkSpeed 125 |
|-|-|-|-|
| 150,000 | 0.1 s | 0.1 s | 4 s |
| 500,000 | 0.3 s | 0.4 s | 17 s |
| 5,000,000 | 4 s | 4 s | 3 min 28 s |

The last column should be about the same as the one before, in which just as many riders walk. It only comes to minutes near the limit on riders, far above a real canal's demand.

### For the owner to decide
Each of these follows a ticket or NOTES.md, and can hurt riders. Piers are at 0, 500, 1000, 1500 and 2000, piers 1 and 3 are CanTurn, and one passing place covers the canal. Speed is 500, Spacing 20, DockTime 10, BoardTime 2000, AlightTime 1000 and TurnTime 30. The canopy is 250 raised and 180 lowered, and takes 20 seconds to lower. End is 3000. Unless it says otherwise, boats are outbound with a limit of 10, and three riders go from pier 0 to 4 at 0, which takes them 446 seconds on a boat that's left alone. An early turn has ReliefWithin 60, MinGap 60 and MaxPutAshore 10. A flood is a level of 130 at a bridge with a clearance of 300.

1. **Should a boat that's about to finish be the relief?** This is the open question in NOTES.md. Boats start at 0 and 30, with Finish 200 and 127. Boat 0 is turned early at 126 and puts the three ashore, and boat 1 ties up beside them at 150. They never arrive. If boat 0 has no Finish, they take 735 seconds. Unlike the water, a Finish is known beforehand.
2. **Should the last boat tie up and leave riders at a flood?** One boat has Finish 50, the rule is Shuttle, and a bridge at 700 is flooded from 0 to 130. It puts the three ashore at pier 1, and ties up at 129. They never arrive, even with WalkSpeed 125, since walkers stop at the next pier once the water has fallen. Without Shuttle they take 446.
3. **Should an empty boat turn away from a queue that the relief can't take?** Boats start at 0 and 30, with limits of 100 and 2, and the only riders are twenty from pier 1 to 2 at 0. With an early turn, the big boat turns back in front of them, and their mean journey goes from 256 to 508. A boat with a limit of 0 can be the relief too. On two random canals, one boat with seats was left, it was turned on every trip, and riders were still waiting after 16 hours.
4. **Is it still right to go by the water of that second alone?** Boats start at 0 and 30, with an early turn, and a bridge at 450 is flooded from 127 to 2000. The three are put ashore at 126, and take 2,346. Or take one boat from each end at 0, Shuttle, WalkSpeed 125, and a bridge at 700 that's flooded from 0 to 140. The three are put ashore and set off on foot, and take 1,196. Without Shuttle they take 446.
5. **Should riders walk on where a side has no boats?** With one boat, Shuttle, WalkSpeed 125, and a bridge at 700 that's flooded from 0 to 2000, the three walk to pier 3. They wait there, 500 m from their pier, and take 2,415 in all.
6. **Should an error for a number out of range say which one?** A negative Finish, MaxHold or MinGap, and an End that's too late, all give the same words: `Where at src/units.stet:7: the host's value isn't a valid Seconds (where 0 <= it <= 1_000_000_000)`.

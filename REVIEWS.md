# Reviews
## 2027-01-08, after Finish (58f1c49)
I found no wrong figure, lost rider or panic. Two kinds of allowed input take minutes where seconds would do.

### What I tried
All of it was from Go, with a caller that isn't committed.

- 20,000 random canals, eight at a time, with every rule, many ties, delays of zero, and bridges at the mouths of narrows. Each gave the same report when mirrored, moved later in the day, or given repeated or harmless bridges, moorings, passing places and boats. Cutting a run short changed no finished call.
- Each of their logs, added up against the scenario: loads, time at each pier, speed between piers, turns, and riders by pier. 5,000 were run on to look for jams. None jammed, but two never delivered everyone (question 3).
- Empty lists, and numbers that are negative or too large, in Run and Compare. Memory stayed level over 800 runs and 40,000 refusals.
- The gaps that README.md and NOTES.md name, ten million riders, 5,000 moorings, and times up to a billion.

### Bugs
**1. A run takes minutes over time in which nothing happens.** Times may be counted from "the caller's own zero", and go up to a billion. Each input is the demo's `morning()` under its `splitGap`, which takes 0.06 s as it stands.

| Input | Took |
|-|-|
| Every boat has Finish 41,400, and End is 1,000,000,000, to run until all have tied up | 6 min 15 s |
| Every time is 852,681,600 later, which is seconds since 2000 | 3 min 47 s |
| Every time is 364 days later, which is seconds since New Year | 9 s |

Each should take about as long as the morning itself, since it has the same 4,789 riders and at most 1,430 calls. The reports are right. Compare pays that for each rule, and a run can't be canceled.

**2. Walkers who keep joining a long queue make a run 35 to 50 times slower.** Piers are at 0, 3000 and 4000, pier 1 is CanTurn, and one passing place covers the canal. Handling and canopy are as in the questions below. A bridge at 700 has a clearance of 300, and the level is 130 all day. One boat starts inbound at 0, with a limit of 100. Two flows, from pier 0 to 2 and from pier 1 to 2, each bring N riders from 0 to 86,399. End is 86,400, and the rule is Shuttle.

| N | WalkSpeed 0 | WalkSpeed 300,000 | WalkSpeed 125 |
|-|-|-|-|
| 150,000 | 0.1 s | 0.1 s | 4 s |
| 500,000 | 0.3 s | 0.4 s | 17 s |
| 5,000,000 | 4 s | 4 s | 3 min 28 s |

The last column should be about the same as the one before, in which just as many riders walk. It only comes to minutes near the limit on riders, far above a real canal's demand.

### For the owner to decide
Each of these follows a ticket or NOTES.md, and can hurt riders. Piers are at 0, 500, 1000, 1500 and 2000, piers 1 and 3 are CanTurn, and one passing place covers the canal. Speed is 500, Spacing 20, DockTime 10, BoardTime 2000, AlightTime 1000 and TurnTime 30. The canopy is 250 raised and 180 lowered, and takes 20 seconds to lower. End is 3000. Unless it says otherwise, boats are outbound with a limit of 10, and three riders go from pier 0 to 4 at 0, which takes them 446 seconds on a boat that's left alone. An early turn has ReliefWithin 60, MinGap 60 and MaxPutAshore 10. A flood is a level of 130 at a bridge with a clearance of 300.

1. **Should a boat that's about to finish be the relief?** This is the open question in NOTES.md. Boats start at 0 and 30, with Finish 200 and 127. Boat 0 is turned early at 126 and puts the three ashore, and boat 1 ties up beside them at 150. They never arrive. If boat 0 has no Finish, they take 735 seconds. Unlike the water, a Finish is known beforehand.
2. **Should the last boat tie up and leave riders at a flood?** One boat has Finish 50, the rule is Shuttle, and a bridge at 700 is flooded from 0 to 130. It puts the three ashore at pier 1, and ties up at 129. They never arrive, even with WalkSpeed 125, since walkers stop at the next pier once the water has fallen. Without Shuttle they take 446.
3. **Should an empty boat turn away from a queue that the relief can't take?** Boats start at 0 and 30, with limits of 100 and 2, and the only riders are twenty from pier 1 to 2 at 0. With an early turn, the big boat turns back in front of them, and their mean journey goes from 256 to 508. A boat with a limit of 0 can be the relief too. On two random canals, one boat with seats was left, it was turned on every trip, and riders were still waiting after 16 hours.
4. **Is it still right to go by the water of that second alone?** Boats start at 0 and 30, with an early turn, and a bridge at 450 is flooded from 127 to 2000. The three are put ashore at 126, and take 2,346. Or take one boat from each end at 0, Shuttle, WalkSpeed 125, and a bridge at 700 that's flooded from 0 to 140. The three are put ashore and set off on foot, and take 1,196. Without Shuttle they take 446.
5. **Should riders walk on where a side has no boats?** With one boat, Shuttle, WalkSpeed 125, and a bridge at 700 that's flooded from 0 to 2000, the three walk to pier 3. They wait there, 500 m from their pier, and take 2,415 in all.
6. **Should an error for a number out of range say which one?** A negative Finish, MaxHold or MinGap, and an End that's too late, all give the same words: `Where at src/units.stet:7: the host's value isn't a valid Seconds (where 0 <= it <= 1_000_000_000)`.

## 2027-01-08, a second look (ec23a9a)
I found no wrong figure, lost rider or panic. One more kind of input takes minutes where seconds would do. The code hasn't changed since the review above, so its bugs and questions still stand.

### What I tried
All of it was from Go, against a release build, with a caller that isn't committed.

- Whether boats are held and turned whenever the rule calls for it. I wrote a second simulator, which finds when a boat is due by following it from pier to pier. On 50,000 random canals with every rule, narrows, moorings, floods, walkers and finishes, it gave the same 16 million calls and the same figures in every report. I wrote it after reading the code, so the two could share a misreading.
- The Go package with 3,000 goroutines that mix good, empty and refused scenarios, also under `-race` and `cgocheck2`. Each got its own report or error.
- Compare with 1,000 rules, which picked the right one. Over 20,000 seeds in a row, riders' times were evenly spread, and unrelated from one seed or flow to the next.
- The demo's morning with 300 random floods, with and without Shuttle and walking. Everyone arrived.
- 300,000 flows of one rider each, a water reading every second, 400 boats nearly always held, and runs of many days.

### Bugs
**1. With boats that finish each day, a run's time grows with the square of its days.** Repeat the boats and flows of the demo's `morning()` every 24 hours, under its `splitGap`. Each day's 16 boats finish at noon, and End is the last midnight. A boat can't start again, so that's the only way to stop for the night.

| Days | Boats listed | Took | With just the first 16 boats, which never finish |
|-|-|-|-|
| 7 | 112 | 2 s | 1 s |
| 30 | 480 | 40 s | 5 s |
| 60 | 960 | 2 min 32 s | 9 s |

It should take no longer than the last column, which has the same riders and End, and four times the calls. No more than 16 boats are ever in service, and 60 runs of one day take 4 s in all. So this is more than the idle time of bug 1 above: boats that haven't started, or have tied up, slow it too.

### For the owner to decide
Each follows a ticket, README.md or NOTES.md. Where it isn't the demo, the canal, boats and riders are those of the questions above.

1. **Should Bunching count the hours with no service, or mix different routes?** With the boats of bug 1, one day gives 1.17 when they're left alone, and 0.11 under the demo's "keep headway". Two days give 7.54 and 7.07, on a scale where 1 is pairs, since the night counts as a headway. So holding seems to do almost nothing. Or take CanTurn at piers 1 and 2, one boat from each end at 0, no riders, Shuttle, and a bridge at 700 that's flooded throughout. Every pier has a Bunching of 0, but Overall has 0.28.
2. **Should Shuttle act on water that wavers at the limit?** Take `floodedMorning()` under `splitGap`, with a reading each minute from seven to nine that's 99 and 100 by turns. The lowest bridge is never blocked for more than a minute. Shuttle puts riders ashore 991 times, and takes the mean journey from 1,301 to 2,513. A real gauge's readings could do that.
3. **Should riders be put ashore when their pier is short of the flood?** One boat starts at 0, three riders go from pier 0 to 2, and a bridge at 1400 is flooded from 0 to 2000. They never need to pass it, and take 226 without Shuttle. With it, they're put ashore at pier 1 and take 2,195, or 527 with WalkSpeed 125.
4. **Should the relief's time allow for moored craft?** Boats start at 0 and 250, with an early turn, and a mooring from 200 to 490 has a speed of 100 throughout. Boat 0 has just crawled by it, and at 358 puts the three ashore for a relief that's due within 60 seconds. That docks at 592. They take 928, against 678 with no early turn.
5. **Should a boat be held behind one that has finished?** Boats start at 0 and 20, the first with Finish 50, under KeepHeadway with MinHeadway and MaxHold 300. One rider goes from pier 0 to 1, and five from pier 1 to 4. Boat 0 ties up at pier 1 at 123, and takes none of the five. Boat 1, the only one left, is still held at pier 0 until 312, for 282 seconds in all.

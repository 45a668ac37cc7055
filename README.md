# Canal Boats in Bunches
A late canal boat collects extra passengers, and falls further behind until the next one catches it. This library lets an operator's Go program simulate a canal's service, for a morning or a month, and see which of the dispatcher's rules gets riders there soonest. A rule can hold boats, turn them back early, or shuttle them on each side of a flooded bridge.

You supply a `Scenario`, which has the piers, demand, passing places, moored craft, bridges, water levels and boats. The canal is one boat wide except at its two ends and its passing places. The library moves the boats a second at a time, and returns a `Report` of waits and crowding by pier, with a log of every call at a pier for your timetables and charts.

Its main safety rules are proved for every scenario, such as that no boat is overloaded, passes another in a narrow or hits a bridge, and that no rider is lost. Its speeds, timings and means are mostly only tested. The end of this page says just [what's proved](#whats-proved) and [what's only tested](#whats-only-tested).

## Build it
You need Stet, Go 1.24 or later, and a C compiler. These commands build the library, test it, and run a demo.

    stet release canalboats.stet --lib c -o hosts/go/lib
    cd hosts/go
    go test ./...
    go run ./cmd/morning

The demo tries four rules on a made-up morning in Bangkok, and then charts the waits by pier:

    rule           bunching   wait    95%  journey  left behind  holds  turns
    leave alone        1.17   5:11  15:20    23:36          216      0      0
    keep headway       0.11   1:59   4:21    21:36            0    956      0
    split the gap      0.32   2:25   5:42    21:05           69    434      0
    turn early         0.74   3:37   9:44    21:53          161      0      7

Last, it floods one bridge for two hours, and splits the gap with and without [shuttling](#when-a-bridge-floods):

    in a flood       wait     95%  journey  water turns  put ashore  walked
    no shuttle      42:40  123:23    71:13            0           0       0
    shuttle         24:24  102:09    44:41           27         912       0
    shuttle, walk    8:48   35:11    26:28           27         911    1273

## Call it
This program runs two boats with no rule, and then with one that holds them apart. Save it as main.go in a new folder. Then run these commands there, with this project's folder in place of PATH:

    go mod init example
    go mod edit -require canalboats@v0.0.0 -replace canalboats=PATH/hosts/go
    go run .

```go
package main

import (
	"fmt"
	"log"

	boats "canalboats"
)

func main() {
	scenario := boats.Scenario{
		Piers:         []boats.Pier{{At: 0}, {At: 500}, {At: 1000}},
		PassingPlaces: []boats.PassingPlace{{From: 300, To: 700}},
		Boats:         []boats.Boat{{PassengerLimit: 50}, {Start: 30, PassengerLimit: 50}},
		Handling:      boats.Handling{Speed: 500, Spacing: 20, DockTime: 10, BoardTime: 2000},
		Demand:        []boats.Flow{{Origin: 0, Destination: 2, End: boats.Hour, Riders: 200}},
		End:           2 * boats.Hour,
	}
	hold := boats.Rule{Holding: boats.KeepHeadway, MinHeadway: 4 * boats.Minute, MaxHold: 2 * boats.Minute}

	comparison, err := boats.Compare(scenario, []boats.Rule{{}, hold})
	if err != nil {
		log.Fatal(err)
	}
	for _, report := range comparison.Reports {
		pier := report.Piers[0]
		fmt.Printf("mean wait %.0f s, peak load %d\n", pier.Waits.Mean, pier.Crowding.PeakLoad)
	}
}
```

It prints the first pier's figures under each rule:

    mean wait 223 s, peak load 18
    mean wait 93 s, peak load 17

`Compare` gives every rule the same riders, and picks the one with the shortest mean journey. `Run` tries just one. Bunching magnifies a second's difference, so try several values of `Seed` before you trust a figure. [hosts/go/types.go](hosts/go/types.go) describes each field and its unit.

## What a rule does
An empty `Rule` leaves the boats alone. Otherwise it can do any of these three things, or all of them:

- `Holding` keeps a boat at a pier when the one ahead is too close.
- `EarlyTurn` takes a boat out of a bunch, and sends it back to fill a gap the other way.
- `Shuttle` turns boats back short of [a flooded bridge](#when-a-bridge-floods), so that they keep running on each side. With a `WalkSpeed` too, in centimeters a second, riders walk round the flood. With 0, nobody walks.

### Holding
The boat ahead is too close if it left the same pier, the same way, less than `MinHeadway` ago. `KeepHeadway` holds a boat until that's no longer so, for at most `MaxHold` in one call. `SplitGap` does the same, but lets it go sooner once the boat that's due behind it is as close as the one ahead.

A boat isn't held at a pier in a narrow, or once it has [finished](#when-a-boat-finishes), or if it was itself the last to leave that pier that way.

### Early turns
A boat that's turned early puts its riders ashore, and they queue for the next one, which is called the relief. The dispatcher decides once in each call, when the boat has unloaded. It turns the boat if all of these are true:

1. The pier is marked `CanTurn`, and isn't an end of the canal.
2. The boat hasn't finished, and has no more than `MaxPutAshore` riders aboard.
3. If another boat going this way has been turned early here, one has carried on from here since.
4. With `Shuttle`, the sections on both sides of the pier are open.
5. Going the other way, no boat has left the pier in the last `MinGap`, and none is due in the next.
6. The relief is due within `ReliefWithin`, and is at the pier or on its way from the one before. It's the next boat due going this way, or the first listed of those that are due together, and no other boat stands in for it.
7. Besides those already aboard it, the relief has room for the riders who would be put ashore, and for everyone queuing ahead of any of them. So no queue stops an empty boat from turning.
8. If the relief has a `Finish`, it has time to take them. To the second of the decision, add `ReliefWithin`, `DockTime`, `AlightTime` for each rider aboard it, and `BoardTime` for each that it needs room for. Its `Finish` has to be later than that, with no rounding, even if it's already at the pier or nobody would be put ashore.

That doesn't promise that the riders get aboard. Water that rises after the decision can still strand them. A relief that's delayed beyond that reckoning can still finish first, and they then wait for the next boat.

### When a boat is due
`SplitGap` and `EarlyTurn` reckon when another boat is due at a pier as if it went at full speed with no stops, round the canal's ends if it has to. A boat can be due from its `Start` until its `Finish`.

It isn't due if its way has a bridge that it can't fit under with its canopy down, even one where it has already stopped. A bridge beyond the end piers is on no boat's way. Each decision goes by the water level in that second, with no forecast.

With `Shuttle`, a boat's way goes round any pier where it would now be turned for water. It isn't due if that never brings it to the pier. Nor is it due if it would have to wait for water first, even at a pier that's short of the bridge.

## When a bridge floods
Without `Shuttle`, boats wait at the bridge until the water falls, and `WalkSpeed` does nothing. The rest of this section says what happens with `Shuttle`.

**Sections.** The turning piers are the two ends and those marked `CanTurn`, and a section runs from one to the next. It's closed while it has a bridge that boats can't fit under with the canopy down. That goes by each second's water, with no forecast.

**Boats.** At a turning pier, a boat checks the section ahead once it has unloaded (and turned, at an end), before each rider boards, each second that it's held, and before it casts off. If that's closed, it puts everyone ashore, at `AlightTime` each.

- If the section behind is open, it turns, taking `TurnTime`, and then boards and may be held as usual. That isn't an early turn, so it needs no relief and none of `EarlyTurn`'s limits apply. `MaxHold` covers the whole call.
- Otherwise it waits there empty, which isn't a hold. It carries on if the way ahead opens, and turns if only the way behind does.

A boat that has already cast off carries on, and waits at the bridge. Riders board even if the boat can't take them all the way. **A side with no boats gets no service** until the water falls, and nobody walks where the way is open.

**Walking.** Everyone who's queuing at any pier to go along a closed section sets off for the next pier. That takes the distance over `WalkSpeed`, rounded up to whole seconds, even if the water falls meanwhile. If it's their pier, their journey ends. If not, they join its queue by their starting time, keeping their order, and walk on at once if their way is still closed. Time on foot is part of a rider's wait. In each second, riders turn up, then walkers reach piers, then walkers set off, and then boats act.

**Reports.** A stop is one call, whose `Heading` is the way that the boat leaves. These fields say what a flood did:

| In | Field | What it is |
|-|-|-|
| A call | `TurnedForWater` | Whether the boat turned because the section ahead was closed. |
| | `WaitedForWater` | The seconds that it lay empty at the pier, with no open section to go into. |
| | `PutAshore` | Everyone put ashore, for any reason. |
| `Service` | `WaterTurns` | The calls with a turn for water. |
| | `WaitedForWater` | The calls' total. |
| `Waits` | `StillWalking` | The riders on foot when the run ends, who aren't in `StillWaiting`. |
| | `Walked` | The riders who ever set off on foot. Each counts once, where they started. |

## When a boat finishes
To take a boat off after the peak, give it a `Finish`, as in `boats.Boat{Start: 7 * boats.Hour, Finish: 9 * boats.Hour, PassengerLimit: 50}`. With 0, it never finishes.

**From that second, nobody boards it.** It isn't held or turned early, and it isn't due anywhere. It still calls at every pier, and takes those aboard to theirs. Its departures count like any others, so the next boat may be held behind it, but their `LeftBehind` is 0.

**Once it's empty, it ties up** for the rest of the run, at the first pier that isn't in a narrow. That may be the one that it's at, and needn't be marked `CanTurn`. Other boats go by as usual.

- It ties up as soon as it has unloaded, without turning, even at an end.
- If `Finish` comes later in that call, it ties up when it would next have boarded a rider, been held, waited for water or cast off. It first goes through with any turn that it has decided on. A boat that has cast off sails on.
- With `Shuttle`, it puts its riders ashore at a closed section, and then ties up without turning.

That call has `TiedUpAt`, the second when the boat tied up, which is nil in any other. It isn't a departure, so it has no `LeftAt`. Its `Heading` is the way that the boat was to leave, which at an end is back along the canal.

Before its `Finish`, a boat can be the relief for [an early turn](#early-turns) only if it has time. If every boat finishes, whoever is left in a queue counts as `StillWaiting`, up to the end of the run.

## Breaks in service
A boat is running from its `Start` through the second in which it ties up, and a second in which no boat is running is a break in service. A departure has no `Headway` if there has been a break since the one before it, so the night counts in neither `MeanHeadway` nor `Bunching`. Holds and early turns still go by that earlier departure.

Riders still turn up, wait and walk during a break, and the water still changes. A run goes straight from one of those events to the next, so a break's length costs no time, and you can count your times from any zero.

`MeanHeadway` and `Bunching` still have limits:

- **A thin night service is no break.** While even one boat is running, anywhere on the canal, every gap is a headway.
- **The overall figure pools every pier's headways,** even where a flood splits the line. Two sides that each run evenly, at different headways, show some bunching overall, so look at each pier's own.

## What's refused
Bad input is an error, with no report.

Times, lengths and counts go from 0 to a billion. A `Speed` or `Spacing` starts at 1, and a water level at minus a billion. For a number out of range, the error gives the field, the value and the range, and `Compare` adds the index of a rule. If several are wrong, it names one. A passing place that's back to front is named in the same way.

    canalboats: Boats[1].Finish is -1, but has to be from 0 to 1000000000
    canalboats: rules[1].EarlyTurn.MinGap is -5, but has to be from 0 to 1000000000
    canalboats: PassingPlaces[1] is back to front: From is 9, and To is 5

A flow's pier that isn't on the canal, a `Spacing` of 0 and an unknown `Holding` count as numbers out of range too. Their errors say what's wrong in words first.

    canalboats: 3 isn't a kind of holding; rules[1].Holding is 3, but has to be from 0 to 2

`Run` and `Compare` also refuse a call for any of these reasons. Where an item of a list is at fault, the error gives its index.

- The canal has fewer than two piers, or a pier isn't beyond the one before it.
- A pier that's marked `CanTurn` isn't at an end or in a passing place.
- A bridge is at the same place as a pier, whatever the water does. The error gives both indexes. Place the bridge a meter to the side that it's really on.
- A mooring ends before it starts, in place or in time.
- A water level isn't later than the one before it.
- The canopy is higher when it's lowered than when it's raised.
- A boat's `Finish` isn't 0, and isn't later than its `Start`.
- A flow goes from a pier to the same pier, or ends before it starts.
- The flows add up to more than 10,000,000 riders, even if some turn up after the run ends.
- `Compare` is given no rules.

## Time and memory
On a canal with 40 piers, a day with 100 boats and 312,000 riders takes about 3 seconds and 65 MB. Memory grows by about 180 bytes a rider, or 230 if they all walk or are put ashore at once, and 430 a call. Boats that aren't running and moorings that aren't in place cost next to no time, so a month of the demo's mornings, each with its own boats, takes about 2 seconds.

A run is slow if very many riders walk into a very long queue. If half a million walk in a day to a pier where as many more turn up, it takes about 15 seconds, and ten times as many take minutes. Only the riders are capped, and a run can't be canceled.

## What's proved
These hold for every scenario and rule. Most say what can't happen, so it's only tested that boats get anywhere, and that one is held or turned whenever your rule calls for it. The proofs don't rule out a panic, which Go gets as an error, and they don't cover the Go package.

**Boats**

- **A boat never carries more than its limit,** and no call in the log shows more.
- **No boat passes or draws level with one that's in a narrow.** A narrow is any water between your end piers that no passing place covers. The boats that use it in one second all go the same way, and end that second at least `Spacing` apart. None turns there.
- **A boat that a bridge blocks costs no other its place in line for a narrow.** How boats join a line and go in from it is only tested.
- **No boat goes under a bridge that it doesn't fit under,** at that second's water level and with its canopy as it is.
- **Docking, unloading, turning, boarding and lowering the canopy each take the time that you gave.** That no time is gained or lost between those steps is only tested.

**Riders**

- **No rider is lost, counted twice or given a new starting time,** even by a turn or a walk. Everyone who has turned up is in exactly one queue, on one boat, on foot or arrived. Each queue is in order of starting time.
- **There are as many riders as your flows add up to,** and each has the piers and times of one of the flows. That each flow gets its own share of them is only tested.
- **A wait runs from the rider's original start,** and counts just the seconds in a queue or on foot. A pier's counts of riders, waits and journeys are those of the riders who started there. The arithmetic of a mean is only tested.

**The dispatcher**

- **A boat is held only while the one ahead is too close:** another boat left that pier, the same way, less than `MinHeadway` ago. The log has that departure, and counts each second of the hold. No call shows a hold longer than `MaxHold`, or any under `NoHolding`.
- **The dispatcher turns a boat early only if another has room for its riders.** That boat is at the pier or bound for it, going the same way, with no bridge to stop it. It has room for everyone queuing ahead of them too, and by [the reckoning above](#early-turns) it has time to take them before its `Finish`. All that is as of the decision, and doesn't promise that they get aboard. That it's the next boat due, with no other standing in, is only tested.
- **It turns a boat early only into a gap.** No boat has left that pier the other way in the last `MinGap`. With `Shuttle`, the sections on both sides are open. The other conditions are only tested, and so is that a boat turns only at an end, for water or when the dispatcher says.
- **A boat doesn't count as due beyond a bridge that it can't fit under,** with its canopy down, at that second's water level. With `Shuttle`, its way doesn't go from a turning pier into a closed section. If any other boat in service has a clear way, one counts as due. That it's the nearest, how soon it's due, and how the rules use that time, are only tested.

**Floods**

- **With `Shuttle`, no boat casts off from a turning pier into a closed section,** and no call in the log shows one.
- **A boat stops for water only at a turning pier whose section ahead is closed.** It leaves all its riders in that pier's queue, and never turns toward another closed section. That it turns whenever it can, and a call's figures for water, are only tested.
- **Nobody sets off on foot unless they're queuing for a closed section,** and the rule has `Shuttle` and a `WalkSpeed`. A walk ends a journey only at the rider's own pier. The rest of walking is only tested: that they all set off, how long they take, which queue they join, and `Walked`.

**Finishing**

- **Nobody boards a boat from its `Finish` on.** From then it isn't due, held or turned early. It shows nobody left behind, and casts off empty only from a pier in a narrow. That it takes those aboard to their piers is only tested.
- **A boat ties up only when it has finished and is empty, and never moves again.** Its call has `TiedUpAt` and no `LeftAt`. The second in which it ties up is only tested.
- **A boat that has tied up is outside every narrow, and isn't in line for one.** That it delays no other boat is only tested.

**Breaks in service**

- **No headway spans a break.** In every second that a call's `Headway` covers, some boat had started and hadn't tied up any earlier. That a headway is the time since the last departure, and that only a break takes one away, are only tested.
- **Going straight to the next event misses no boat's start and no rider,** and waits grow by the seconds that are skipped. That it misses no walk, and how quick it is, are only tested.

**Run and Compare**

- **A scenario whose numbers are [in range](#whats-refused) is refused just when it makes no sense,** as `makes_sense` in [src/scenario.stet](src/scenario.stet) spells out. That covers each fault of a scenario in that section's list, and too many riders are refused before any is put in memory. What the error says is only tested.
- **`Compare` gives each rule the report that `Run` would.** Which it picks as best is only tested.
- **Every run comes to an end,** even if docking, boarding and turning take no time. That needn't be soon: a boat that's running for a billion seconds takes minutes.

## What's checked at run time
Each number's range, and that a passing place isn't back to front, are checked as a call comes in. Any index or sum that the compiler couldn't prove safe is checked as the run goes. Go gets an error if one fails.

That the error names the right number is only tested, by trying every field of a scenario and a rule at the edges of its range.

## What's only tested
Everything else is only tested, such as speeds and moorings, raising the canopy again, that riders queue at the pier where they start, who goes first at a narrow, and the figures for crowding and service.

- 1,500 random canals are watched at every second for overloading, passing, spacing, speeding, bridge strikes, canopies, lost riders, needless holds and boats that stand still with nothing in their way. The gaps that the dispatcher sees are worked out a second way, and each early turn that it would allow is rehearsed, to see that the next boat could take everyone before it finishes.
- 1,000 more are watched with `Shuttle`. On those, each turn, wait and departure is judged by the water, and each walk is paced out a second at a time.
- 1,500 more are watched with boats that finish, half of them with `Shuttle`.
- 400 are run until every rider has arrived, with and without `Shuttle`, to look for jams. So are 400 with boats that finish, all of which have to tie up.
- 2,000 with short shifts give the same report as going through every second, and 300 are spread over a billion seconds. On 1,000, each headway is worked out again from the log.
- On others, every figure in a report is checked against a stopwatch on each rider, or against the log.
- Go runs this page's example and the demo, and checks that they print what's shown here.
- Go times a month of mornings, a morning counted from the year 2000, and mornings with thousands of boats or moorings that play no part.

The model hasn't been compared with a real canal.

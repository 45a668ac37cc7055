# Canal Boats in Bunches
A late canal boat collects extra passengers, and falls further behind until the next one catches it. This library lets a Go program run that day again under different rules for holding boats or turning them back early.

You supply the piers, demand, passing places, moored craft, bridges, water levels and each boat's starting time. It moves the boats a second at a time, and returns waits and crowding by pier, with a log of every call for your timetables and charts.

## Build it
You need Stet, Go and a C compiler.

    stet release canalboats.stet --lib c -o hosts/go/lib
    cd hosts/go
    go test ./...
    go run ./cmd/morning

The demo tries four rules on a made-up morning in Bangkok, and then charts the waits by pier:

    rule           bunching   wait    95%  journey  left behind  holds  turns
    leave alone        1.25   5:23  14:52    23:59           93      0      0
    keep headway       0.10   2:01   4:26    21:55            0    919      0
    split the gap      0.31   2:21   5:22    20:56           28    436      0
    turn early         0.68   3:25   9:10    21:52          104      0      6

## Call it
In your go.mod, add `require canalboats v0.0.0` and `replace canalboats => PATH/hosts/go`.

```go
package main

import (
	"fmt"
	"log"

	boats "canalboats"
)

func main() {
	scenario := boats.Scenario{
		Piers:         []boats.Pier{{At: 0}, {At: 500}, {At: 1000}},
		PassingPlaces: []boats.PassingPlace{{From: 300, To: 700}},
		Boats:         []boats.Boat{{PassengerLimit: 50}, {Start: 30, PassengerLimit: 50}},
		Handling:      boats.Handling{Speed: 500, Spacing: 20, DockTime: 10, BoardTime: 2000},
		Demand:        []boats.Flow{{Origin: 0, Destination: 2, End: boats.Hour, Riders: 200}},
		End:           2 * boats.Hour,
	}
	hold := boats.Rule{Holding: boats.KeepHeadway, MinHeadway: 4 * boats.Minute, MaxHold: 2 * boats.Minute}

	comparison, err := boats.Compare(scenario, []boats.Rule{{}, hold})
	if err != nil {
		log.Fatal(err)
	}
	for _, report := range comparison.Reports {
		pier := report.Piers[0]
		fmt.Printf("mean wait %.0f s, peak load %d\n", pier.Waits.Mean, pier.Crowding.PeakLoad)
	}
}
```

`Compare` gives every rule the same riders, and picks the one with the shortest mean journey. `Run` tries just one. [hosts/go/types.go](hosts/go/types.go) describes each field and its unit. Times, lengths and counts go from 0 to a billion, and bad input is an error.

| Rule | What it does |
|-|-|
| `KeepHeadway` | Holds a boat until the one ahead has been gone from the pier for `MinHeadway`, for at most `MaxHold`. |
| `SplitGap` | The same, but lets it go once the boat behind is as close as the one ahead. |
| `EarlyTurn` | Turns a boat back at a pier marked `CanTurn`, if another is close behind to take its riders and there's a long gap the other way. It can be used with either. |

On a canal with 40 piers, a day with 100 boats and 312,000 riders takes about 3 seconds and 60 MB. Memory grows by about 170 bytes a rider and 350 a call, with no cap.

## What's proved
- **A boat never has more riders aboard than its limit,** and its limit never changes. That each boat gets the limit that you gave it is only tested.
- **No move takes a boat level with, or past, a boat that's in a narrow.** The boats in one narrow all head the same way and keep their spacing. The narrows that are found are exactly the water between the ends that no passing place covers. Setting the canal up from your scenario is only tested.
- **Putting riders ashore, or boarding them, loses nobody and changes nobody's starting time,** and a queue is always in order of starting time. Working out the waits from those times is only tested.
- **A boat that's ready to leave is held only if the pier's last departure that way was another boat's, less than `MinHeadway` ago.** Recording the departures is only tested.

That a boat never turns in a narrow is checked at each turn.

The rest is tested: bridges, moorings, when boats turn back, the figures in a report, and the Go package. A thousand random canals are watched at every second for overloading, passing, bridge strikes, lost riders and needless holds, and 400 are run until every rider has arrived, to look for jams. The model hasn't been compared with a real canal.

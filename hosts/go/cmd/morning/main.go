// Command morning tries a few rules on one morning's service, and charts the waits by pier. Then it
// floods a bridge, and tries shuttling on each side.
package main

import (
	"fmt"
	"log"
	"math"
	"strings"

	boats "canalboats"
)

var turnBack = &boats.EarlyTurn{ReliefWithin: 2 * boats.Minute, MinGap: 4 * boats.Minute, MaxPutAshore: 15}

var splitGap = boats.Rule{Holding: boats.SplitGap, MinHeadway: headway, MaxHold: 2 * boats.Minute}

type trial struct {
	name string
	rule boats.Rule
}

var trials = []trial{
	{"leave alone", boats.Rule{}},
	{"keep headway", boats.Rule{Holding: boats.KeepHeadway, MinHeadway: 5 * boats.Minute, MaxHold: 2 * boats.Minute}},
	{"split the gap", splitGap},
	{"turn early", boats.Rule{EarlyTurn: turnBack}},
}

var floodTrials = []trial{
	{"no shuttle", splitGap},
	{"shuttle", withShuttle(splitGap, 0)},
	{"shuttle, walk", withShuttle(splitGap, 125)},
}

func withShuttle(rule boats.Rule, walkSpeed boats.CentimetersPerSecond) boats.Rule {
	rule.Shuttle, rule.WalkSpeed = true, walkSpeed
	return rule
}

func main() {
	comparison := compare(morning(), trials)
	printRules(comparison)
	printPiers(trials[0].name, comparison.Reports[0])
	printPiers("best: "+trials[comparison.Best].name, comparison.Reports[comparison.Best])
	printFlood(compare(floodedMorning(), floodTrials))
}

func compare(scenario boats.Scenario, trials []trial) boats.Comparison {
	var rules []boats.Rule
	for _, trial := range trials {
		rules = append(rules, trial.rule)
	}
	comparison, err := boats.Compare(scenario, rules)
	if err != nil {
		log.Fatal(err)
	}
	return comparison
}

func printRules(comparison boats.Comparison) {
	fmt.Println("rule           bunching   wait    95%  journey  left behind  holds  turns")
	for i, report := range comparison.Reports {
		waits, service := report.Overall.Waits, report.Overall.Service
		fmt.Printf("%-14s %8.2f %6s %6s %8s %12d %6d %6d\n",
			trials[i].name, service.Bunching,
			minutes(waits.Mean), minutes(float64(waits.Percentile95)), minutes(waits.MeanJourney),
			report.Overall.Crowding.LeftBehind, service.Holds, service.EarlyTurns)
	}
}

func printFlood(comparison boats.Comparison) {
	fmt.Println("\nin a flood       wait     95%  journey  water turns  put ashore  walked")
	for i, report := range comparison.Reports {
		waits, service := report.Overall.Waits, report.Overall.Service
		fmt.Printf("%-14s %6s %7s %8s %12d %11d %7d\n",
			floodTrials[i].name,
			minutes(waits.Mean), minutes(float64(waits.Percentile95)), minutes(waits.MeanJourney),
			service.WaterTurns, service.PutAshore, waits.Walked)
	}
}

func printPiers(title string, report boats.Report) {
	fmt.Printf("\n%-20s riders  peak load  left behind   wait\n", title)
	for i, pier := range report.Piers {
		fmt.Printf("%-20s %6d %10d %12d %6s %s\n",
			piers[i].name, pier.Waits.Riders, pier.Crowding.PeakLoad, pier.Crowding.LeftBehind,
			minutes(pier.Waits.Mean), strings.Repeat("#", int(pier.Waits.Mean/20)))
	}
}

func minutes(seconds float64) string {
	whole := int(math.Round(seconds))
	return fmt.Sprintf("%d:%02d", whole/60, whole%60)
}

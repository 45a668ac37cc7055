package canalboats

import (
	"errors"
	"fmt"
	"math"
	"reflect"
	"strings"
	"testing"
)

func TestAnErrorNamesTheNumberThatIsOutOfRange(t *testing.T) {
	for want, spoil := range map[string]func(*Scenario){
		"Boats[1].Finish is -1, but has to be from 0 to 1000000000":  func(s *Scenario) { s.Boats[1].Finish = -1 },
		"Demand[2].Riders is -5, but has to be from 0 to 1000000000": func(s *Scenario) { s.Demand[2].Riders = -5 },
		"Handling.Speed is 0, but has to be from 1 to 1000000000":    func(s *Scenario) { s.Handling.Speed = 0 },
		"End is 1000000001, but has to be from 0 to 1000000000":      func(s *Scenario) { s.End = 1_000_000_001 },
		"PassingPlaces[1] is back to front: From is 9, and To is 5":  func(s *Scenario) { s.PassingPlaces[1] = PassingPlace{From: 9, To: 5} },
	} {
		scenario := smallCanal()
		scenario.Boats = append(scenario.Boats, Boat{Start: 30})
		scenario.Demand = append(scenario.Demand, Flow{Destination: 1}, Flow{Destination: 2})
		scenario.PassingPlaces = append(scenario.PassingPlaces, PassingPlace{})
		spoil(&scenario)
		expectRefusal(t, scenario, want)
	}
}

func TestCompareAlsoSaysWhichRuleHasTheNumber(t *testing.T) {
	const want = "EarlyTurn.MinGap is -5, but has to be from 0 to 1000000000"
	rule := Rule{EarlyTurn: &EarlyTurn{MinGap: -5}}

	report, err := Run(smallCanal(), rule)
	expect(t, report, Report{})
	expect(t, err, errors.New("canalboats: "+want))

	comparison, err := Compare(smallCanal(), []Rule{{}, rule})
	expect(t, comparison, Comparison{})
	expect(t, err, errors.New("canalboats: rules[1]."+want))
}

func TestAnErrorThatBeginsWithWordsKeepsThemAndThenNamesTheNumber(t *testing.T) {
	scenario := floodedCanal()
	scenario.Demand[0].Destination = 5
	expectRefusal(t, scenario, "flow 0 doesn't join two different piers of this canal; "+
		"Demand[0].Destination is 5, but has to be from 0 to 4")

	scenario = floodedCanal()
	scenario.Handling.Spacing = 0
	expectRefusal(t, scenario, "the spacing between boats has to be at least a meter; "+
		"Handling.Spacing is 0, but has to be from 1 to 1000000000")

	_, err := Run(floodedCanal(), Rule{Holding: 3})
	expect(t, err, errors.New("canalboats: 3 isn't a kind of holding; Holding is 3, but has to be from 0 to 2"))

	_, err = Compare(floodedCanal(), []Rule{{}, {Holding: 3}})
	expect(t, err, errors.New("canalboats: 3 isn't a kind of holding; rules[1].Holding is 3, but has to be from 0 to 2"))
}

// eachNumber visits every number inside a value, with its name as a caller would write it.
func eachNumber(name string, value reflect.Value, visit func(string, reflect.Value)) {
	switch value.Kind() {
	case reflect.Struct:
		for i := range value.NumField() {
			field := strings.TrimPrefix(name+"."+value.Type().Field(i).Name, ".")
			eachNumber(field, value.Field(i), visit)
		}
	case reflect.Slice:
		if value.Len() == 0 {
			panic(name + " needs an item to try")
		}
		for i := range value.Len() {
			eachNumber(fmt.Sprintf("%s[%d]", name, i), value.Index(i), visit)
		}
	case reflect.Pointer:
		eachNumber(name, value.Elem(), visit)
	case reflect.Bool:
	default:
		visit(name, value)
	}
}

// rangeOf is the range that README.md gives a number, on a canal with five piers.
func rangeOf(name string) (least, most int64) {
	switch name[strings.LastIndex(name, ".")+1:] {
	case "Speed", "Spacing":
		return 1, 1_000_000_000
	case "Level":
		return -1_000_000_000, 1_000_000_000
	case "Origin", "Destination":
		return 0, 4
	case "Holding":
		return 0, 2
	case "Seed":
		return math.MinInt64, math.MaxInt64
	}
	return 0, 1_000_000_000
}

// This finds the numbers by reflection, so it covers any field that's added later.
func TestEveryNumberIsNamedJustWhenItIsOutOfRange(t *testing.T) {
	scenario := floodedCanal()
	scenario.Moorings = []Mooring{{Speed: 100}, {Speed: 100}}
	scenario.Boats = []Boat{{Finish: 50}, {Finish: 50}}
	scenario.End = 0
	rules := []Rule{{EarlyTurn: &EarlyTurn{}}, {EarlyTurn: &EarlyTurn{}, Shuttle: true}}

	tryWith := func(call func() (any, error)) func(string, reflect.Value) {
		return func(name string, number reflect.Value) {
			defer number.SetInt(number.Int())
			least, most := rangeOf(name)
			for _, value := range []int64{math.MinInt64, least - 1, least, most, most + 1, math.MaxInt64} {
				number.SetInt(value)
				result, err := call()
				got := fmt.Sprint(err)
				want := fmt.Sprintf(" %s is %d, but has to be from %d to %d", name, value, least, most)

				// A number in range may still make no sense beside the others.
				isRight := !strings.Contains(got, "has to be from")
				if value < least || value > most {
					isRight = strings.HasSuffix(got, want) && reflect.ValueOf(result).IsZero()
				}
				if !isRight || strings.Contains(got, ".stet") {
					t.Errorf("with %s at %d, got %v", name, value, err)
				}
			}
		}
	}

	for _, rule := range rules {
		tryRun := tryWith(func() (any, error) { return Run(scenario, rule) })
		eachNumber("", reflect.ValueOf(&scenario), tryRun)
		eachNumber("", reflect.ValueOf(&rule), tryRun)
	}

	tryCompare := tryWith(func() (any, error) { return Compare(scenario, rules) })
	eachNumber("", reflect.ValueOf(&scenario), tryCompare)
	eachNumber("rules", reflect.ValueOf(rules), tryCompare)
}

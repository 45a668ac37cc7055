// Package canalboats runs passenger boats along a narrow canal, and tries holding rules to spread
// them out. Any number of goroutines may call it at once.
package canalboats

// #cgo LDFLAGS: ${SRCDIR}/lib/libcanalboats.a
// #include <stdlib.h>
// #include "lib/canalboats.h"
import "C"

import (
	"cmp"
	_ "embed"
	"errors"
	"runtime"
	"unsafe"
)

// Go's cache doesn't look at an archive in LDFLAGS, so this makes it notice a new build.
//
//go:embed lib/libcanalboats.a
var _ string

// Run runs a scenario to its end under one rule. The same input always gives the same report.
func Run(scenario Scenario, rule Rule) (Report, error) {
	report, reason := run(scenario, rule)
	if reason != nil {
		return Report{}, refusal(reason, cmp.Or(rule.badNumber(), scenario.badNumber()))
	}
	return report, nil
}

// Compare tries each rule on the same riders.
func Compare(scenario Scenario, rules []Rule) (Comparison, error) {
	comparison, reason := compare(scenario, rules)
	if reason != nil {
		return Comparison{}, refusal(reason, cmp.Or(inList("rules", rules, Rule.badNumber), scenario.badNumber()))
	}
	return comparison, nil
}

func run(scenario Scenario, rule Rule) (Report, error) {
	if err := checkHoldings(rule); err != nil {
		return Report{}, err
	}
	s := openSession()
	defer s.close()

	cScenario, cRule := s.scenario(scenario), rule.toC()
	var result C.canalboats_ReportOrProblem
	if C.canalboats_try_run(s.heap, &cScenario, &cRule, &result) != C.canalboats_RETURNED {
		return Report{}, s.whyStopped()
	}
	payload := unsafe.Pointer(&result.anon0)
	if result.kind != C.canalboats_ReportOrProblem_ok {
		return Report{}, s.explain((*C.canalboats_Problem)(payload))
	}
	return readReport(*(*C.canalboats_Report)(payload)), nil
}

func compare(scenario Scenario, rules []Rule) (Comparison, error) {
	if err := checkHoldings(rules...); err != nil {
		return Comparison{}, err
	}
	s := openSession()
	defer s.close()

	cScenario := s.scenario(scenario)
	var cRules C.canalboats_RuleSlice
	cRules.data, cRules.size = lend(s, rules, Rule.toC)
	var result C.canalboats_ComparisonOrProblem
	if C.canalboats_try_compare(s.heap, &cScenario, cRules, &result) != C.canalboats_RETURNED {
		return Comparison{}, s.whyStopped()
	}
	payload := unsafe.Pointer(&result.anon0)
	if result.kind != C.canalboats_ComparisonOrProblem_ok {
		return Comparison{}, s.explain((*C.canalboats_Problem)(payload))
	}
	return readComparison(*(*C.canalboats_Comparison)(payload)), nil
}

// session holds the memory of one call: the library's heap, and the Go slices that it was lent.
type session struct {
	heap *C.canalboats_Heap
	lent runtime.Pinner
}

func openSession() *session {
	// The reason that a call stopped is kept by its thread.
	runtime.LockOSThread()
	return &session{heap: (*C.canalboats_Heap)(C.calloc(1, C.sizeof_canalboats_Heap))}
}

// close frees everything that the library returned.
func (s *session) close() {
	C.canalboats_free_heap(s.heap)
	C.free(unsafe.Pointer(s.heap))
	s.lent.Unpin()
	runtime.UnlockOSThread()
}

func (s *session) whyStopped() stopped { return stopped(C.GoString(C.canalboats_stopped())) }

// explain gives the library's own words for what makes no sense in a call.
func (s *session) explain(problem *C.canalboats_Problem) error {
	var text C.canalboats_Text
	if C.canalboats_try_explain(s.heap, problem, &text) != C.canalboats_RETURNED {
		// It was the problem that refused the call, so this is only a stand-in for its words.
		return errors.New(string(s.whyStopped()))
	}
	return errors.New(C.GoStringN(text.data, C.int(text.size)))
}

// Package canalboats runs passenger boats along a narrow canal, and tries holding rules to spread
// them out. Any number of goroutines may call it at once.
package canalboats

// #cgo LDFLAGS: ${SRCDIR}/lib/libcanalboats.a
// #include <stdlib.h>
// #include "lib/canalboats.h"
import "C"

import (
	"cmp"
	_ "embed"
	"errors"
	"runtime"
	"unsafe"
)

// Go's cache doesn't look at an archive in LDFLAGS, so this makes it notice a new build.
//
//go:embed lib/libcanalboats.a
var _ string

// Run runs a scenario to its end under one rule. The same input always gives the same report.
func Run(scenario Scenario, rule Rule) (Report, error) {
	badNumber := func() error { return cmp.Or(rule.badNumber(), scenario.badNumber()) }
	if err := rule.check(); err != nil {
		return Report{}, withNumber(err, badNumber())
	}
	s := openSession()
	defer s.close()

	cScenario, cRule := s.scenario(scenario), rule.toC()
	var result C.canalboats_ReportOrProblem
	if C.canalboats_try_run(s.heap, &cScenario, &cRule, &result) != C.canalboats_RETURNED {
		return Report{}, s.stopped(badNumber())
	}
	payload := unsafe.Pointer(&result.anon0)
	if result.kind != C.canalboats_ReportOrProblem_ok {
		return Report{}, withNumber(s.explain((*C.canalboats_Problem)(payload)), badNumber())
	}
	return readReport(*(*C.canalboats_Report)(payload)), nil
}

// Compare tries each rule on the same riders.
func Compare(scenario Scenario, rules []Rule) (Comparison, error) {
	badNumber := func() error { return cmp.Or(inList("rules", rules, Rule.badNumber), scenario.badNumber()) }
	for _, rule := range rules {
		if err := rule.check(); err != nil {
			return Comparison{}, withNumber(err, badNumber())
		}
	}
	s := openSession()
	defer s.close()

	cScenario := s.scenario(scenario)
	var cRules C.canalboats_RuleSlice
	cRules.data, cRules.size = lend(s, rules, Rule.toC)
	var result C.canalboats_ComparisonOrProblem
	if C.canalboats_try_compare(s.heap, &cScenario, cRules, &result) != C.canalboats_RETURNED {
		return Comparison{}, s.stopped(badNumber())
	}
	payload := unsafe.Pointer(&result.anon0)
	if result.kind != C.canalboats_ComparisonOrProblem_ok {
		return Comparison{}, withNumber(s.explain((*C.canalboats_Problem)(payload)), badNumber())
	}
	return readComparison(*(*C.canalboats_Comparison)(payload)), nil
}

// session holds the memory of one call: the library's heap, and the Go slices that it was lent.
type session struct {
	heap *C.canalboats_Heap
	lent runtime.Pinner
}

func openSession() *session {
	// The reason that a call stopped is kept by its thread.
	runtime.LockOSThread()
	return &session{heap: (*C.canalboats_Heap)(C.calloc(1, C.sizeof_canalboats_Heap))}
}

// close frees everything that the library returned.
func (s *session) close() {
	C.canalboats_free_heap(s.heap)
	C.free(unsafe.Pointer(s.heap))
	s.lent.Unpin()
	runtime.UnlockOSThread()
}

// stopped says why a call stopped. For a number out of range, the library's own words only name a
// line of its source.
func (s *session) stopped(badNumber error) error {
	if badNumber != nil {
		return errors.New("canalboats: " + badNumber.Error())
	}
	return errors.New("canalboats: " + C.GoString(C.canalboats_stopped()))
}

func (s *session) explain(problem *C.canalboats_Problem) error {
	var text C.canalboats_Text
	if C.canalboats_try_explain(s.heap, problem, &text) != C.canalboats_RETURNED {
		return s.stopped(nil)
	}
	return errors.New("canalboats: " + C.GoStringN(text.data, C.int(text.size)))
}

// withNumber adds to a refusal which number is out of range, if any is.
func withNumber(refusal, badNumber error) error {
	if badNumber == nil {
		return refusal
	}
	return errors.New(refusal.Error() + "; " + badNumber.Error())
}

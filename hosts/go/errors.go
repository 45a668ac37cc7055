package canalboats

import (
	"errors"
	"fmt"
)

// stopped is the reason that a call into the library ended without returning.
type stopped string

func (s stopped) Error() string { return string(s) }

// refusal makes the error that a caller gets, from the reason that their call failed and the number
// in it that's out of range, if any is.
func refusal(reason, badNumber error) error {
	words := reason.Error()
	if badNumber != nil {
		if errors.As(reason, new(stopped)) {
			// The library stopped at that number, and its own words only name a line of its source.
			words = badNumber.Error()
		} else {
			words += "; " + badNumber.Error()
		}
	}
	return errors.New("canalboats: " + words)
}

// checkHoldings is the one check that's made before the library is called, since an unknown kind of
// holding can't be passed to it.
func checkHoldings(rules ...Rule) error {
	for _, rule := range rules {
		if _, known := holdings[rule.Holding]; !known {
			return fmt.Errorf("%d isn't a kind of holding", rule.Holding)
		}
	}
	return nil
}

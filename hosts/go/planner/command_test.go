package main

import (
	"strings"
	"testing"
)

// outcome is all that the planner's user sees.
type outcome struct {
	code           int
	stdout, stderr string
}

func plan(line string) outcome {
	var stdout, stderr strings.Builder
	code := command(strings.Fields(line), &stdout, &stderr)
	return outcome{code, stdout.String(), stderr.String()}
}

func TestTheDefaultIs200HousesFor30Weeks(t *testing.T) {
	got := plan("")
	if got.code != 0 || got.stderr != "" || strings.Count(got.stdout, "Week ") != 30 ||
		!strings.HasPrefix(got.stdout, "Week 1: 22 mm of rain, 200 displaced") {
		t.Errorf("got %+v", got)
	}
}

func TestHelpNamesTheOptions(t *testing.T) {
	if got := plan("-h"); got.code != 0 || got.stdout != "" || !strings.Contains(got.stderr, "-set-aside") {
		t.Errorf("got %+v", got)
	}
}

func expectRefusal(t *testing.T, line string) {
	t.Helper()
	if got := plan(line); got.code != 2 || got.stdout != "" || !strings.Contains(got.stderr, "Usage") {
		t.Errorf("%q wasn't refused: it exited with %d, and printed %.40q", line, got.code, got.stdout)
	}
}

func TestAStrayWordIsRefused(t *testing.T) { expectRefusal(t, "-set-aside false -weeks 1") }

func TestACountThatWouldWrapIsRefused(t *testing.T) {
	expectRefusal(t, "-houses 18446744073709551615")
	expectRefusal(t, "-weeks 9223372036854775808")
}

package main

import (
	"maps"
	"slices"
	"strings"
	"syscall"
	"testing"

	"recovery/roofs"
)

// outcome is all that the planner's user sees.
type outcome struct {
	code           int
	stdout, stderr string
}

func plan(line string) outcome {
	var stdout, stderr strings.Builder
	code := command(strings.Fields(line), &stdout, &stderr)
	return outcome{code, stdout.String(), stderr.String()}
}

func TestTheDefaultIs200HousesFor30Weeks(t *testing.T) {
	got := plan("")
	if got.code != 0 || got.stderr != "" || strings.Count(got.stdout, "Week ") != 30 ||
		!strings.HasPrefix(got.stdout, "Week 1: 22 mm of rain, 200 displaced") {
		t.Errorf("got %+v", got)
	}
}

// No turn lacks screws in this week, since each house that needs them is waiting for a roofer.
func TestWeek18BlamesScrews(t *testing.T) {
	const want = "Week 18: 21 mm of rain, 152 displaced, 80 waiting for screws\n"
	if got := plan("-weeks 18"); !strings.Contains(got.stdout, want) {
		t.Errorf("got %+v", got)
	}
}

func TestWeek16DependsOnThePolicy(t *testing.T) {
	for options, want := range map[string]string{
		"":                          "160 displaced, 112",
		"-keep-builders":            "161 displaced, 120",
		"-keep-builders -set-aside": "161 displaced, 119",
		"-keep-builders -order 4":   "161 displaced, 120",
	} {
		got := plan(options + " -weeks 52")
		if got.code != 0 || !strings.Contains(got.stdout, "Week 16: 27 mm of rain, "+want+" waiting for screws\n") {
			t.Errorf("%q gave %+v", options, got)
		}
	}
}

func TestHelpNamesTheOptions(t *testing.T) {
	if got := plan("-h"); got.code != 0 || got.stdout != "" || !strings.Contains(got.stderr, "-set-aside") {
		t.Errorf("got %+v", got)
	}
}

func expectRefusal(t *testing.T, line string) {
	t.Helper()
	if got := plan(line); got.code != 2 || got.stdout != "" || !strings.Contains(got.stderr, "Usage") {
		t.Errorf("%q wasn't refused: it exited with %d, and printed %.40q", line, got.code, got.stdout)
	}
}

func TestAStrayWordIsRefused(t *testing.T) { expectRefusal(t, "-set-aside false -weeks 1") }

func TestACountThatWouldWrapIsRefused(t *testing.T) {
	expectRefusal(t, "-houses 18446744073709551615")
	expectRefusal(t, "-weeks 9223372036854775808")
}

func TestAnOrderFollowsTheLastWeek(t *testing.T) {
	want := outcome{stdout: plan("-weeks 18").stdout + `Order for week 23:
  tarpaulins: buy 167, urgent 167, homes 78, spare 0
  screws: buy 27000, urgent 27000, homes 75, spare 0
  plywood: buy 514, urgent 514, homes 38, spare 0
  timber: buy 64, urgent 64, homes 4, spare 0
  gutters: buy 1060, urgent 0, homes 0, spare 0
  sheets: buy 0, urgent 0, homes 0, spare 20
  straps: buy 0, urgent 0, homes 0, spare 0
`}
	if got := plan("-weeks 18 -order 4"); got != want {
		t.Errorf("got %+v, want %+v", got, want)
	}
}

func TestAnOrderLooks0To520WeeksAhead(t *testing.T) {
	for line, want := range map[string]string{
		"-houses 0 -weeks 0 -order 0":   "Order for week 1:\n",
		"-houses 0 -weeks 0 -order 520": "Order for week 521:\n",
	} {
		if got := plan(line); got != (outcome{stdout: want}) {
			t.Errorf("%q gave %+v", line, got)
		}
	}
	for _, weeks := range []string{"-1", "521", "521 -order 4", "1.5", "18446744073709551616", ""} {
		expectRefusal(t, "-order "+weeks)
	}
}

// scenario is what a command line asks for.
type scenario struct {
	houses, weeks int
	policy        roofs.Policy
}

// story is what the planner has to print for a scenario. It doesn't go through the command line.
func (s scenario) story(t *testing.T) string {
	var out strings.Builder
	island := inventIsland(s.houses)
	err := island.live(s.weeks, s.policy, func(number int, week roofs.Week, report roofs.Report) error {
		return island.print(&out, number, week, report)
	})
	if err != nil {
		t.Fatal(err)
	}
	return out.String()
}

// This tries every line of up to three phrases. A mistake has no meaning, so its function is nil.
func TestACommandLineIsObeyedInFullOrRefused(t *testing.T) {
	phrases := map[string]func(*scenario){
		"-houses 0":        func(s *scenario) { s.houses = 0 },
		"-houses=40":       func(s *scenario) { s.houses = 40 },
		"-weeks 0":         func(s *scenario) { s.weeks = 0 },
		"--weeks 3":        func(s *scenario) { s.weeks = 3 },
		"-set-aside":       func(s *scenario) { s.policy.SetAside = true },
		"-set-aside=false": func(s *scenario) { s.policy.SetAside = false },
		"-keep-builders":   func(s *scenario) { s.policy.KeepBuilders = true },
		"false":            nil,
		"52":               nil,
		"-":                nil,
		"-- -set-aside":    nil,
		"-rain 5":          nil,
	}
	for _, count := range []string{"-1", "1.5", "9223372036854775808", "18446744073709551616"} {
		phrases["-houses "+count], phrases["-weeks "+count] = nil, nil
	}

	var try func(line string, asked scenario, valid bool, more int)
	try = func(line string, asked scenario, valid bool, more int) {
		if !valid {
			expectRefusal(t, line)
		} else if got, want := plan(line), (outcome{stdout: asked.story(t)}); got != want {
			t.Errorf("%q gave %+v, want %+v", line, got, want)
		}
		for _, phrase := range slices.Sorted(maps.Keys(phrases)) {
			if more == 0 || t.Failed() {
				return
			}
			next, means := asked, phrases[phrase]
			if means != nil {
				means(&next)
			}
			try(line+" "+phrase, next, valid && means != nil, more-1)
		}
	}
	try("-houses 20 -weeks 2", scenario{houses: 20, weeks: 2}, true, 3)
}

// disk takes this many more bytes, and is then full.
type disk struct{ room int }

func (d *disk) Write(bytes []byte) (int, error) {
	written := min(len(bytes), d.room)
	d.room -= written
	if written < len(bytes) {
		return written, syscall.ENOSPC
	}
	return written, nil
}

func TestAFullDiskIsAFailure(t *testing.T) {
	var stderr strings.Builder
	if code := command(nil, &disk{}, &stderr); code != 1 || !strings.Contains(stderr.String(), "no space") {
		t.Errorf("it exited with %d, and said %q", code, stderr.String())
	}
}

func TestThePlannerSucceedsOnlyIfItsWholeReportIsWritten(t *testing.T) {
	const line = "-houses 40 -weeks 4 -order 2"
	whole := plan(line).stdout
	for _, kindOfLine := range []string{"waiting for", "stranded", "passed over", "urgent"} {
		if !strings.Contains(whole, kindOfLine) {
			t.Fatalf("the report has no %q to cut short", kindOfLine)
		}
	}
	for room := range len(whole) + 1 {
		want := outcome{code: 1, stderr: syscall.ENOSPC.Error() + "\n"}
		if room == len(whole) {
			want = outcome{}
		}
		var stderr strings.Builder
		code := command(strings.Fields(line), &disk{room}, &stderr)
		if got := (outcome{code: code, stderr: stderr.String()}); got != want {
			t.Fatalf("with room for %d of %d bytes, got %+v, want %+v", room, len(whole), got, want)
		}
	}
}

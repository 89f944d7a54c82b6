package roofs

// The samples and checks that several test files share.

import (
	"errors"
	"math"
	"reflect"
	"slices"
	"strings"
	"testing"
)

var (
	framing  = Stage{Materials: Goods{"timber": 10}, Trade: "carpenter", Weeks: 2}
	sheeting = Stage{Materials: Goods{"tôles": 20, "screws": 200}, Trade: "roofer", Weeks: 1, Roof: true}
	tarps    = Tarpaulin{Item: "tarps", SoundWeeks: 2, FailingWeeks: 3}
)

func houseWith(stages ...Stage) House { return House{Stages: stages, RuinMM: 1000} }

func stageOf(item string, quantity int, livable, roof bool) Stage {
	return Stage{Materials: Goods{item: quantity}, Trade: "roofer", Weeks: 1, Livable: livable, Roof: roof}
}

func roofOf(screws int) House { return houseWith(stageOf("screws", screws, false, true)) }

func start(t *testing.T, houses ...House) *Recovery {
	recovery := must(New(houses, tarps))
	t.Cleanup(recovery.Close)
	return recovery
}

var oneScore = Policy{Scores: []int{0}}

func orderOf(recovery *Recovery) []Line {
	return must(recovery.Order(Outlook{Scores: oneScore.Scores}))
}

// Each house wears out the most tarpaulins that it can, in each week of the longest forecast.
func mostCover(t *testing.T, houses int) (*Recovery, Outlook) {
	house := House{Stages: []Stage{{Trade: "roofer", Weeks: 1, Roof: true}}, RuinMM: 1, Tarpaulins: math.MaxUint32}
	recovery := must(New(slices.Repeat([]House{house}, houses), Tarpaulin{Item: "tarps", SoundWeeks: 1}))
	t.Cleanup(recovery.Close)
	return recovery, Outlook{RainMM: make([]int, 520), Scores: make([]int, houses)}
}

// Nothing is ever built on this island, so each of its reports is as large as the last.
var (
	stuckHouses = slices.Repeat([]House{houseWith(sheeting)}, 1000)
	stuckWeek   = Week{Shipments: Goods{"screws": 1}, Policy: Policy{Scores: make([]int, 1000)}}
)

func advance(recovery *Recovery) error {
	_, err := recovery.Advance(stuckWeek)
	return err
}

func statuses(recovery *Recovery) error {
	_, err := recovery.Statuses()
	return err
}

func order(recovery *Recovery) error {
	_, err := recovery.Order(Outlook{RainMM: []int{40}, Coming: stuckWeek.Shipments, Scores: stuckWeek.Policy.Scores})
	return err
}

func giveAway(recovery *Recovery) error { return recovery.GiveAway(Goods{"screws": 0}) }

func must[T any](value T, err error) T {
	if err != nil {
		panic(err)
	}
	return value
}

func expect[T any](t *testing.T, got, want T) {
	t.Helper()
	if !reflect.DeepEqual(got, want) {
		t.Errorf("got  %+v\nwant %+v", got, want)
	}
}

func expectError(t *testing.T, err error, words string) {
	t.Helper()
	if err == nil || !strings.Contains(err.Error(), words) {
		t.Errorf("got the error %v, want one with %q", err, words)
	}
}

// A bad value that reached the library would be an error too, but one that loses the recovery.
func expectRefusal(t *testing.T, err error, words string) {
	t.Helper()
	expectError(t, err, words)
	if errors.Is(err, ErrClosed) {
		t.Errorf("the library stopped: %v", err)
	}
}

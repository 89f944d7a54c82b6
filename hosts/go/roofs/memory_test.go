package roofs

import (
	"errors"
	"slices"
	"strconv"
	"strings"
	"testing"

	"recovery/internal/cmemory"
)

// stop leaves the recovery's heap no room to grow, and makes a call that needs some.
func stop(recovery *Recovery, call func(*Recovery) error) error {
	recovery.heap.limit = 1
	return call(recovery)
}

func TestACallThatStopsClosesItsRecoveryAlone(t *testing.T) {
	for _, call := range []func(*Recovery) error{advance, statuses, order} {
		recovery, other := start(t, stuckHouses...), start(t, stuckHouses...)
		err := stop(recovery, call)
		expect(t, errors.Is(err, ErrClosed), true)
		expectError(t, err, "closed: Memory")

		// These are ErrClosed itself, with no reason added, since the library isn't called again.
		expect(t, advance(recovery), ErrClosed)
		expect(t, statuses(recovery), ErrClosed)
		expect(t, order(recovery), ErrClosed)
		expect(t, giveAway(recovery), ErrClosed)
		expect(t, advance(other), nil)
	}
}

func TestAReportOutlivesItsRecovery(t *testing.T) {
	recovery := start(t, stuckHouses...)
	report := must(recovery.Advance(stuckWeek))
	recovery.Close()
	must(start(t, slices.Repeat([]House{houseWith(framing)}, 1000)...).Advance(stuckWeek))
	for _, turn := range report.Turns {
		expect(t, turn.Lack, &Lack{Materials: Goods{"tôles": 20, "screws": 199}, Builder: "roofer"})
	}
}

// expectSteadyHeap lets the recovery's heap settle, and then expects many more rounds not to grow it.
func expectSteadyHeap(t *testing.T, recovery *Recovery, round func()) {
	t.Helper()
	sizeAfter := func(rounds int) int {
		for range rounds {
			round()
		}
		return int(recovery.heap.size)
	}
	settled := sizeAfter(3)
	expect(t, sizeAfter(50), settled)
}

func TestTheLibrarysHeapDoesNotGrowWithTheWeeks(t *testing.T) {
	recovery := start(t, stuckHouses...)
	expectSteadyHeap(t, recovery, func() {
		expect(t, advance(recovery), nil)
		expect(t, statuses(recovery), nil)
	})
}

// The lines are many, so that a list that wasn't freed would soon outgrow the heap.
func TestTheLibrarysHeapDoesNotGrowWithTheOrders(t *testing.T) {
	recovery, coming := start(t), Goods{}
	for i := range 1000 {
		coming[strconv.Itoa(i)] = 1
	}
	expectSteadyHeap(t, recovery, func() {
		must(recovery.Order(Outlook{Coming: coming}))
	})
}

// The name is long, so that a refusal that wasn't freed would soon outgrow the heap.
func TestTheLibrarysHeapDoesNotGrowWithRefusedGifts(t *testing.T) {
	recovery, gift := start(t), Goods{strings.Repeat("nails", 10_000): 1}
	expectSteadyHeap(t, recovery, func() {
		expectRefusal(t, recovery.GiveAway(gift), "with 0 spare")
	})
}

func TestARecoveryLeavesNothingInCsMemory(t *testing.T) {
	if _, known := cmemory.InUse(); !known {
		t.Skip("measuring C's memory needs glibc 2.33")
	}
	badHouses := append(slices.Clone(stuckHouses), House{})
	badWeek := stuckWeek
	badWeek.RainMM = -1
	for _, life := range []struct {
		name   string
		rounds int
		live   func()
	}{
		{"closed", 100, func() {
			recovery := must(New(stuckHouses, tarps))
			must(recovery.Advance(stuckWeek))
			expect(t, order(recovery), nil)
			recovery.Close()
		}},
		{"stopped", 100, func() { stop(must(New(stuckHouses, tarps)), advance) }},
		{"refused", 100, func() {
			New(badHouses, tarps)
			recovery := must(New(nil, tarps))
			recovery.Advance(badWeek)
			recovery.Close()
		}},
		{"empty", 30_000, func() { must(New(nil, tarps)).Close() }},
	} {
		inUseAfter := func(rounds int) int {
			for range rounds {
				life.live()
			}
			bytes, _ := cmemory.InUse()
			return bytes
		}

		// Each thread's cache in malloc counts as in use, which moves the total by some 10 KB.
		// There are enough rounds for a leak of the scores, or of one small block, to exceed this.
		const allowance = 256 << 10
		settled := inUseAfter(20)
		if grown := inUseAfter(life.rounds) - settled; grown > allowance {
			t.Errorf("%s: %d recoveries left %d bytes behind", life.name, life.rounds, grown)
		}
	}
}

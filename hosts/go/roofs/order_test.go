package roofs

import (
	"math"
	"slices"
	"sync"
	"testing"
)

// Each of these has straps to fit before its roof, and gutters after.
func threeHouses(t *testing.T, setAside bool) *Recovery {
	house := houseWith(stageOf("straps", 10, true, false), stageOf("screws", 100, false, true),
		stageOf("gutters", 4, true, false))
	recovery := start(t, house, house, house)
	must(recovery.Advance(Week{
		Shipments: Goods{"screws": 150, "gutters": 20},
		Policy:    Policy{Scores: []int{0, 0, 0}, SetAside: setAside},
	}))
	return recovery
}

func TestAnOrderCrossesIntoGo(t *testing.T) {
	for _, setAside := range []bool{false, true} {
		outlook := Outlook{Coming: Goods{"screws": 60, "paint": 5}, Scores: []int{0, 0, 0}}
		expect(t, must(threeHouses(t, setAside).Order(outlook)), []Line{
			{Item: "straps", ForReturn: 30, Buy: 30, Urgent: 30, Homes: 3},
			{Item: "screws", ForReturn: 300, InStore: 150, Coming: 60, Buy: 90, Urgent: 90, Homes: 1},
			{Item: "gutters", ForLater: 12, InStore: 20, Spare: 8},
			{Item: "paint", Coming: 5},
		})
	}
}

func TestAnOrderFollowsItsScores(t *testing.T) {
	recovery := start(t, roofOf(100), roofOf(30), roofOf(30), roofOf(20))
	for score, homes := range map[int]int{0: 3, math.MinInt: 1} {
		outlook := Outlook{Coming: Goods{"screws": 100}, Scores: []int{score, 0, 0, 0}}
		expect(t, must(recovery.Order(outlook))[0].Homes, homes)
	}
}

func TestAnOrderFollowsItsForecast(t *testing.T) {
	floor := stageOf("plywood", 10, true, false)
	floor.ExtraMaterials = Goods{"plywood": 50}
	house := House{Stages: []Stage{stageOf("tarps", 1, true, true), floor},
		RuinMM: 100, Tarpaulins: 2, Tarped: true, TarpaulinAge: 1}
	recovery := must(New([]House{house}, Tarpaulin{Item: "tarps", SoundWeeks: 2, FailingWeeks: 1}))
	defer recovery.Close()
	for covered, plywood := range map[bool]int{false: 52, true: 27} {
		outlook := Outlook{RainMM: []int{30, 31, 20, 10, 40}, Scores: []int{0}, Covered: covered}
		expect(t, must(recovery.Order(outlook)), []Line{
			{Item: "tarps", ForLater: 1, ForCover: 4, Buy: 5, Urgent: 4, Homes: 1},
			{Item: "plywood", ForLater: plywood, Buy: plywood},
		})
	}
}

func TestAnOrderMayBeEmptyOrLargerThanAShipment(t *testing.T) {
	expect(t, must(start(t).Order(Outlook{})), []Line{})
	recovery := start(t, slices.Repeat([]House{roofOf(math.MaxUint32)}, 3)...)
	expect(t, must(recovery.Order(Outlook{Scores: []int{0, 0, 0}}))[0].Buy, 12_884_901_885)
}

func TestAnOrderMayBeLargerThanTheStoreCouldHold(t *testing.T) {
	const need = 100_000 * 521 * math.MaxUint32 // Above 2^56.
	recovery, outlook := mostCover(t, 100_000)
	expect(t, must(recovery.Order(outlook)),
		[]Line{{Item: "tarps", ForCover: need, Buy: need, Urgent: need, Homes: 100_000}})
}

func TestAskingForAnOrderChangesNothing(t *testing.T) {
	asked, unasked, scores := threeHouses(t, false), threeHouses(t, false), []int{0, 0, 0}
	for words, outlook := range map[string]Outlook{
		"2 scores for 3 houses":                      {Scores: []int{0, 0}},
		"4 scores for 3 houses":                      {Scores: []int{0, 0, 0, 0}},
		"length is 521, and has to be from 0 to 520": {RainMM: make([]int, 521), Scores: scores},
		"RainMM is -1":                               {RainMM: []int{-1}, Scores: scores},
		"RainMM is 65536":                            {RainMM: []int{0, 65536}, Scores: scores},
		"screws is -1":                               {Coming: Goods{"screws": -1}, Scores: scores},
		"screws is 4294967296":                       {Coming: Goods{"screws": 1 << 32}, Scores: scores},
		"isn't UTF-8":                                {Coming: Goods{"\xff": 1}, Scores: scores},
	} {
		_, err := asked.Order(outlook)
		expectRefusal(t, err, words)
	}
	must(asked.Order(Outlook{
		RainMM: slices.Repeat([]int{65535}, 520),
		Coming: Goods{"straps": math.MaxUint32},
		Scores: scores,
	}))

	week := Week{Builders: Goods{"roofer": 3}, Policy: Policy{Scores: scores}, RainMM: 5}
	expect(t, must(asked.Statuses()), must(unasked.Statuses()))
	expect(t, must(asked.Advance(week)), must(unasked.Advance(week)))

	asked.Close()
	_, err := asked.Order(Outlook{Scores: scores})
	expect(t, err, ErrClosed)
}

// Each week brings one roof's screws and uses them, so an order in mid-week would find some in store.
func TestAnOrderSeesOnlyWholeWeeks(t *testing.T) {
	const houses = 64
	recovery := start(t, slices.Repeat([]House{roofOf(100)}, houses+1)...)
	scores := make([]int, houses+1)
	var group sync.WaitGroup
	for range houses {
		group.Add(1)
		go func() {
			defer group.Done()
			must(recovery.Advance(Week{
				Shipments: Goods{"screws": 100}, Builders: Goods{"roofer": 1}, Policy: Policy{Scores: scores},
			}))
			lines := must(recovery.Order(Outlook{Scores: scores}))
			need := 100 * lines[0].Homes
			expect(t, lines, []Line{{Item: "screws", ForReturn: need, Buy: need, Urgent: need, Homes: need / 100}})
		}()
	}
	group.Wait()
}

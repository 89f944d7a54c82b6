package roofs

import (
	"errors"
	"math"
	"slices"
	"sync"
	"testing"
)

func TestAReportCrossesIntoGo(t *testing.T) {
	painting := Stage{Trade: "painter", Weeks: 1, Livable: true}
	recovery := start(t, houseWith(framing, painting), houseWith(sheeting))
	week := Week{
		Shipments: Goods{"timber": 10, "screws": 250},
		Builders:  Goods{"carpenter": 1},
		Policy:    Policy{Scores: []int{math.MinInt, math.MaxInt}},
	}
	report := must(recovery.Advance(week))
	waiting := Turn{House: 1, Work: Waited, Lack: &Lack{Materials: Goods{"tôles": 20}, Builder: "roofer"}}
	expect(t, report.Turns, []Turn{waiting, {House: 0, Work: Started, Taken: Goods{"timber": 10}}})
	expect(t, report.PassedOver, []Turn{waiting})
	expect(t, report.Stranded, Goods{"screws": 250})
	expect(t, report.Bottleneck, &Bottleneck{Item: "tôles", Homes: 1})
	expect(t, must(recovery.Statuses())[0], Status{WeeksLeft: 1, Displaced: true})

	report = must(recovery.Advance(week))
	expect(t, report.Turns[1], Turn{House: 0, Work: Continued, FinishesStage: true})
	expect(t, report.Displaced, []int{1})
	expect(t, must(recovery.Statuses())[0], Status{StagesFinished: 1})
	expect(t, must(recovery.Advance(week)).Turns[1].Stage, 1)
}

// No turn is at its house's position or at its place in PassedOver, and no two lack the same.
func TestEachHouseholdPassedOverHasItsOwnLack(t *testing.T) {
	painting := Stage{Materials: Goods{"paint": 4}, Trade: "painter", Weeks: 1}
	recovery := start(t, houseWith(framing), houseWith(painting), houseWith(framing),
		houseWith(framing), houseWith(sheeting))
	report := must(recovery.Advance(Week{
		Shipments: Goods{"timber": 23, "screws": 150, "tôles": 20, "paint": 4},
		Builders:  Goods{"carpenter": 3, "roofer": 1},
		Policy:    Policy{Scores: []int{1, 3, 2, 5, 4}},
	}))
	noScrews := Turn{House: 4, Work: Waited, Lack: &Lack{Materials: Goods{"screws": 50}}}
	noPainter := Turn{House: 1, Work: Waited, Lack: &Lack{Builder: "painter"}}
	expect(t, report, Report{
		Turns: []Turn{
			{House: 3, Work: Started, Taken: Goods{"timber": 10}},
			noScrews,
			noPainter,
			{House: 2, Work: Started, Taken: Goods{"timber": 10}},
			{House: 0, Work: Waited, Lack: &Lack{Materials: Goods{"timber": 7}}},
		},
		PassedOver: []Turn{noScrews, noPainter},
		Displaced:  []int{0, 1, 2, 3, 4},
		Stranded:   Goods{"timber": 3, "screws": 150, "tôles": 20, "paint": 4},
		Bottleneck: &Bottleneck{Item: "screws", Homes: 1},

		PassedOverForCover: []Turn{},
	})
}

// No turn is at its house's position or at its place in PassedOverForCover.
func TestEachHouseholdPassedOverForCoverHasItsOwnTurn(t *testing.T) {
	var houses []House
	for _, takes := range []int{2, 1, 1, 5, 3} {
		houses = append(houses, House{Stages: []Stage{sheeting}, RuinMM: 1000, Tarpaulins: takes})
	}
	report := must(start(t, houses...).Advance(Week{
		Shipments: Goods{"tarps": 3, "tôles": 20, "screws": 200},
		Policy:    Policy{Scores: []int{1, 5, 2, 4, 3}},
	}))
	noRoofer := &Lack{Builder: "roofer"}
	expect(t, report.PassedOverForCover, []Turn{
		{House: 3, Work: Waited, Lack: noRoofer, TarpaulinsLacked: 3},
		{House: 4, Work: Waited, Lack: noRoofer, TarpaulinsLacked: 1},
	})
	expect(t, report.PassedOver, []Turn{})
}

func TestTheBottleneckCountsHomes(t *testing.T) {
	recovery := start(t, houseWith(sheeting), houseWith(framing), houseWith(framing))
	report := must(recovery.Advance(Week{Policy: Policy{Scores: []int{0, 0, 0}}}))
	expect(t, report.Bottleneck, &Bottleneck{Item: "timber", Homes: 2})
}

func TestRoofAndLivableAreIndependent(t *testing.T) {
	recovery := start(t,
		houseWith(Stage{Trade: "mason", Weeks: 1}),
		houseWith(Stage{Trade: "mason", Weeks: 1, Livable: true}),
		houseWith(Stage{Trade: "mason", Weeks: 1, Roof: true}),
		houseWith(Stage{Trade: "mason", Weeks: 1, Roof: true, Livable: true}))
	report := must(recovery.Advance(Week{RainMM: 70, Policy: Policy{Scores: make([]int, 4)}}))
	expect(t, report.Displaced, []int{0, 2})
	expect(t, must(recovery.Statuses()), []Status{
		{Displaced: true},
		{},
		{Displaced: true, Open: true, WaterMM: 70},
		{Open: true, WaterMM: 70},
	})
}

func TestRainEnlargesALaterJob(t *testing.T) {
	flooring := Stage{Trade: "mason", Weeks: 1, ExtraMaterials: Goods{"cement": 8}, ExtraWeeks: 4}
	recovery := start(t, houseWith(sheeting, flooring))
	policy := Policy{Scores: []int{0}}
	must(recovery.Advance(Week{RainMM: 500, Policy: policy}))
	expect(t, must(recovery.Statuses())[0], Status{Displaced: true, Open: true, WaterMM: 500})

	must(recovery.Advance(Week{Shipments: sheeting.Materials, Builders: Goods{"roofer": 1}, Policy: policy}))
	report := must(recovery.Advance(Week{Shipments: Goods{"cement": 9}, Builders: Goods{"mason": 1}, Policy: policy}))
	expect(t, report.Turns[0].Taken, Goods{"cement": 4})
	expect(t, must(recovery.Statuses())[0].WeeksLeft, 2)
}

func TestTarpaulinsLeakAndAreHandedOut(t *testing.T) {
	bare := House{Stages: []Stage{sheeting}, RuinMM: 1000, Tarpaulins: 2}
	leaking := bare
	leaking.Tarped, leaking.TarpaulinAge = true, 2
	recovery := start(t, leaking, bare, bare)
	week := Week{Shipments: Goods{"tarps": 3}, RainMM: 100, Policy: Policy{Scores: []int{0, 0, 0}}}
	turns := must(recovery.Advance(week)).Turns
	expect(t, []int{turns[1].TarpaulinsTaken, turns[2].TarpaulinsLacked}, []int{2, 1})
	expect(t, must(recovery.Statuses()), []Status{
		{Displaced: true, Open: true, WaterMM: 25, Tarped: true, TarpaulinAge: 3},
		{Displaced: true, Open: true, Tarped: true, TarpaulinAge: 1},
		{Displaced: true, Open: true, WaterMM: 100},
	})
}

func TestAHouseMayStartUnderNewTarpaulins(t *testing.T) {
	for _, takes := range []int{0, 2} {
		recovery := start(t, House{Stages: []Stage{sheeting}, RuinMM: 1000, Tarpaulins: takes, Tarped: true})
		expect(t, must(recovery.Statuses()), []Status{{Displaced: true, Open: true, Tarped: true}})

		week := Week{Shipments: Goods{"tarps": 2}, RainMM: 100, Policy: Policy{Scores: []int{0}}}
		expect(t, must(recovery.Advance(week)).Stranded, Goods{"tarps": 2})
		expect(t, must(recovery.Statuses()), []Status{{Displaced: true, Open: true, Tarped: true, TarpaulinAge: 1}})
	}
}

func TestEachHouseHasItsOwnRuinDepth(t *testing.T) {
	roof := Stage{Trade: "roofer", Weeks: 1, Roof: true, ExtraMaterials: Goods{"timber": 60}}
	recovery := start(t, House{Stages: []Stage{roof}, RuinMM: 2}, House{Stages: []Stage{roof}, RuinMM: 3})
	week := Week{RainMM: 1, Policy: Policy{Scores: []int{0, 0}}}
	must(recovery.Advance(week))
	turns := must(recovery.Advance(week)).Turns
	expect(t, []Goods{turns[0].Lack.Materials, turns[1].Lack.Materials}, []Goods{{"timber": 30}, {"timber": 20}})
}

func TestMaterialsAreSetAside(t *testing.T) {
	report := must(start(t, houseWith(framing), houseWith(framing)).Advance(Week{
		Shipments: Goods{"timber": 12},
		Policy:    Policy{Scores: []int{0, 0}, SetAside: true},
	}))
	expect(t, report.Turns[1].Lack, &Lack{Materials: Goods{"timber": 8}, Builder: "carpenter", SetAside: Goods{"timber": 2}})
}

func TestTarpaulinsAreSetAside(t *testing.T) {
	lining := Stage{Materials: Goods{"tarps": 3}, Trade: "roofer", Weeks: 1, Roof: true}
	bare := House{Stages: []Stage{lining}, RuinMM: 1000, Tarpaulins: math.MaxUint32}
	report := must(start(t, bare).Advance(Week{
		Shipments: Goods{"tarps": math.MaxUint32 - 1},
		Policy:    Policy{Scores: []int{0}, SetAside: true},
	}))
	expect(t, report.Turns, []Turn{{
		Work:               Waited,
		Lack:               &Lack{Builder: "roofer"},
		TarpaulinsLacked:   1,
		TarpaulinsSetAside: math.MaxUint32 - 1,
	}})
	expect(t, report.Stranded, Goods{"tarps": math.MaxUint32 - 1})
}

func TestBuildersAreKept(t *testing.T) {
	noCarpenter := &Lack{Builder: "carpenter"}
	for keep, want := range map[bool][]Turn{
		false: {{House: 0, Work: Started, Taken: framing.Materials}, {House: 1, Work: Waited, Lack: noCarpenter}},
		true:  {{House: 0, Work: Waited, Lack: noCarpenter}, {House: 1, Work: Continued, FinishesStage: true}},
	} {
		recovery := start(t, houseWith(framing), houseWith(framing))
		week := Week{
			Shipments: framing.Materials,
			Builders:  Goods{"carpenter": 1},
			Policy:    Policy{Scores: []int{0, 1}, KeepBuilders: keep},
		}
		must(recovery.Advance(week))
		week.Policy.Scores = []int{1, 0}
		expect(t, must(recovery.Advance(week)).Turns, want)
	}
}

func TestTheLargestNumbers(t *testing.T) {
	most := Goods{"nails": math.MaxUint32}
	huge := Stage{Materials: most, ExtraMaterials: most, Trade: "roofer", Weeks: 65535, ExtraWeeks: 65535, Roof: true}
	recovery := start(t, House{Stages: []Stage{huge}, RuinMM: 65535})
	week := Week{Shipments: most, RainMM: 65535, Policy: Policy{Scores: []int{0}}}
	must(recovery.Advance(week))
	week.Builders = Goods{"roofer": math.MaxUint32}
	expect(t, must(recovery.Advance(week)).Turns[0].Taken, Goods{"nails": 2 * math.MaxUint32})
	expect(t, must(recovery.Statuses())[0].WeeksLeft, 2*65535-1)
}

func TestTarpaulinsAndWaterBeyond16Bits(t *testing.T) {
	bare := House{Stages: []Stage{sheeting}, RuinMM: 1, Tarpaulins: math.MaxUint32}
	old := bare
	old.Tarped, old.TarpaulinAge = true, 65535
	recovery := start(t, bare, old)
	week := Week{Shipments: Goods{"tarps": math.MaxUint32}, RainMM: 65535, Policy: Policy{Scores: []int{0, 0}}}
	turns := must(recovery.Advance(week)).Turns
	expect(t, []int{turns[0].TarpaulinsTaken, turns[1].TarpaulinsLacked}, []int{math.MaxUint32, math.MaxUint32})

	week.Shipments = nil
	must(recovery.Advance(week))
	expect(t, must(recovery.Statuses())[1],
		Status{Displaced: true, Open: true, WaterMM: 2 * 65535, Tarped: true, TarpaulinAge: 65537})
}

func TestAStageCanStartAndFinishInOneTurn(t *testing.T) {
	report := must(start(t, houseWith(sheeting)).Advance(Week{
		Shipments: sheeting.Materials,
		Builders:  Goods{"roofer": 1},
		Policy:    Policy{Scores: []int{0}},
	}))
	expect(t, report.Turns, []Turn{{Work: Started, Taken: sheeting.Materials, FinishesStage: true}})
}

func TestAnIslandWithNoHouses(t *testing.T) {
	expect(t, must(start(t).Advance(Week{})),
		Report{Turns: []Turn{}, PassedOver: []Turn{}, PassedOverForCover: []Turn{}, Displaced: []int{}})
}

func TestABadHouseIsNamed(t *testing.T) {
	_, err := New([]House{houseWith(), houseWith(framing, Stage{Trade: "mason"})}, tarps)
	expectError(t, err, "house 1: stage 1: Weeks is 0")
	_, err = New([]House{houseWith(Stage{Weeks: 1})}, tarps)
	expectError(t, err, `Trade has the name ""`)
	_, err = New([]House{{}}, tarps)
	expectError(t, err, "house 0: RuinMM is 0")
	_, err = New([]House{{RuinMM: 1, TarpaulinAge: 3}}, tarps)
	expectError(t, err, "isn't Tarped")
}

func TestARefusedWeekChangesNothing(t *testing.T) {
	recovery := start(t, houseWith(framing))
	policy := Policy{Scores: []int{0}}
	for words, week := range map[string]Week{
		"0 scores for 1 houses": {Shipments: Goods{"timber": 10}},
		"nails is -1":           {Shipments: Goods{"timber": 10, "nails": -1}, Policy: policy},
		"timber is 4294967296":  {Shipments: Goods{"timber": 1 << 32}, Policy: policy},
		"RainMM is 65536":       {RainMM: 65536, Policy: policy},
		"isn't UTF-8":           {Builders: Goods{"\xff": 1}, Policy: policy},
	} {
		_, err := recovery.Advance(week)
		expectError(t, err, words)
	}
	expect(t, must(recovery.Advance(Week{Policy: policy})).Turns[0].Lack.Materials, Goods{"timber": 10})
}

func TestAClosedRecoverySaysSo(t *testing.T) {
	recovery := start(t)
	recovery.Close()
	_, err := recovery.Advance(Week{})
	expect(t, errors.Is(err, ErrClosed), true)
	_, err = recovery.Statuses()
	expect(t, errors.Is(err, ErrClosed), true)
}

func TestGoroutinesShareARecovery(t *testing.T) {
	const callers = 64
	recovery := start(t, slices.Repeat([]House{houseWith(sheeting)}, callers)...)
	roofed, each := make([]int, callers), make([]int, callers)
	var group sync.WaitGroup
	for i := range callers {
		each[i] = i
		group.Add(1)
		go func() {
			defer group.Done()
			must(recovery.Statuses())
			report := must(recovery.Advance(Week{
				Shipments: sheeting.Materials,
				Builders:  Goods{"roofer": 2},
				Policy:    Policy{Scores: make([]int, callers)},
			}))
			roofed[i] = report.Turns[0].House
		}()
	}
	group.Wait()
	slices.Sort(roofed)
	expect(t, roofed, each)
}

func TestARecoveryMayBeClosedWhileItIsInUse(t *testing.T) {
	recovery := start(t, stuckHouses...)
	var running, finished sync.WaitGroup
	for _, call := range slices.Repeat([]func(*Recovery) error{advance, statuses, order, giveAway}, 4) {
		running.Add(1)
		finished.Add(1)
		go func() {
			defer finished.Done()
			err := call(recovery)
			running.Done()
			for err == nil {
				err = call(recovery)
			}
			expect(t, err, ErrClosed)
		}()
	}
	running.Wait()
	recovery.Close()
	finished.Wait()
}

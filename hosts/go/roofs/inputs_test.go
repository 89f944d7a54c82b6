package roofs

import (
	"fmt"
	"math"
	"testing"
)

// inputs is everything that a planner passes in, for one week of a house with one stage.
type inputs struct {
	kind  Tarpaulin
	house House
	stage Stage
	week  Week
}

func validInputs() inputs {
	return inputs{
		kind:  tarps,
		house: House{RuinMM: 1000, Tarped: true},
		stage: sheeting,
		week:  Week{Policy: Policy{Scores: []int{0}}},
	}
}

func (in inputs) run() error {
	in.house.Stages = []Stage{in.stage}
	recovery, err := New([]House{in.house}, in.kind)
	if err != nil {
		return err
	}
	defer recovery.Close()
	_, err = recovery.Advance(in.week)
	return err
}

func TestEachNumberIsAcceptedOnlyInItsRange(t *testing.T) {
	const short, long = math.MaxUint16, math.MaxUint32
	for _, field := range []struct {
		name      string
		low, high int
		set       func(*inputs, int)
	}{
		{"SoundWeeks", 1, short, func(in *inputs, n int) { in.kind.SoundWeeks = n }},
		{"FailingWeeks", 0, short, func(in *inputs, n int) { in.kind.FailingWeeks = n }},
		{"RuinMM", 1, short, func(in *inputs, n int) { in.house.RuinMM = n }},
		{"Tarpaulins", 0, long, func(in *inputs, n int) { in.house.Tarpaulins = n }},
		{"TarpaulinAge", 0, short, func(in *inputs, n int) { in.house.TarpaulinAge = n }},
		{"Weeks", 1, short, func(in *inputs, n int) { in.stage.Weeks = n }},
		{"ExtraWeeks", 0, short, func(in *inputs, n int) { in.stage.ExtraWeeks = n }},
		{"a bill of nails", 0, long, func(in *inputs, n int) { in.stage.Materials = Goods{"nails": n} }},
		{"an extra of nails", 0, long, func(in *inputs, n int) { in.stage.ExtraMaterials = Goods{"nails": n} }},
		{"a shipment of nails", 0, long, func(in *inputs, n int) { in.week.Shipments = Goods{"nails": n} }},
		{"a crew of roofer", 0, long, func(in *inputs, n int) { in.week.Builders = Goods{"roofer": n} }},
		{"RainMM", 0, short, func(in *inputs, n int) { in.week.RainMM = n }},
	} {
		t.Run(field.name, func(t *testing.T) {
			runWith := func(n int) error {
				in := validInputs()
				field.set(&in, n)
				return in.run()
			}
			expect(t, runWith(field.low), nil)
			expect(t, runWith(field.high), nil)
			for _, n := range []int{math.MinInt, field.low - 1, field.high + 1, math.MaxInt} {
				expectRefusal(t, runWith(n),
					fmt.Sprintf(": %s is %d, and has to be from %d to %d", field.name, n, field.low, field.high))
			}
		})
	}
}

func TestEachNameHasToBeText(t *testing.T) {
	for field, set := range map[string]func(*inputs, string){
		"the tarpaulin": func(in *inputs, name string) { in.kind.Item = name },
		"Trade":         func(in *inputs, name string) { in.stage.Trade = name },
		"a bill":        func(in *inputs, name string) { in.stage.Materials = Goods{name: 1} },
		"an extra":      func(in *inputs, name string) { in.stage.ExtraMaterials = Goods{name: 1} },
		"a shipment":    func(in *inputs, name string) { in.week.Shipments = Goods{name: 1} },
		"a crew":        func(in *inputs, name string) { in.week.Builders = Goods{name: 1} },
	} {
		t.Run(field, func(t *testing.T) {
			in := validInputs()
			set(&in, "tôles")
			expect(t, in.run(), nil)
			for _, name := range []string{"", "t\xf4les"} {
				set(&in, name)
				expectRefusal(t, in.run(), fmt.Sprintf(": %s has the name %q", field, name))
			}
		})
	}
}

func TestNamesComeBackExactly(t *testing.T) {
	shipments := Goods{"nails": 1, "Nails": 2, " nails": 3, "nails\x00long": 4, "釘": 5}
	expect(t, must(start(t).Advance(Week{Shipments: shipments})).Stranded, shipments)
}

func TestAWordSpelledInTwoWaysIsTwoItems(t *testing.T) {
	const joined, apart = "t\u00f4les", "to\u0302les"
	recovery := start(t, houseWith(stageOf(joined, 20, false, false)))
	week := Week{Shipments: Goods{apart: 20}, Builders: Goods{"roofer": 1}, Policy: oneScore}
	expect(t, must(recovery.Advance(week)).Turns[0].Lack, &Lack{Materials: Goods{joined: 20}})
	expect(t, orderOf(recovery), []Line{
		{Item: joined, ForReturn: 20, Buy: 20, Urgent: 20, Homes: 1},
		{Item: apart, InStore: 20, Spare: 20},
	})
}

func TestTooManyScoresAreRefused(t *testing.T) {
	in := validInputs()
	in.week.Policy.Scores = []int{0, 0}
	expectRefusal(t, in.run(), "2 scores for 1 houses")
}

package main

import (
	"maps"
	"slices"
	"strings"
	"testing"

	"recovery/roofs"
)

// live runs a new recovery of the island.
func (i island) live(weeks int, policy roofs.Policy, show func(int, roofs.Week, roofs.Report) error) error {
	recovery, err := i.start()
	if err != nil {
		return err
	}
	defer recovery.Close()
	return i.run(recovery, weeks, policy, show)
}

func TestAWeekIsPrinted(t *testing.T) {
	lack := &roofs.Lack{Materials: roofs.Goods{"screws": 90}, Builder: "roofer"}
	house := roofs.House{Name: "1 Bellevue", Stages: stagesFor(2, true)}
	var out strings.Builder
	island{houses: []roofs.House{house}}.print(&out, 3, roofs.Week{RainMM: 40}, roofs.Report{
		PassedOver: []roofs.Turn{{Stage: 1, Work: roofs.Waited, Lack: lack}},
		Displaced:  []int{0},
		Stranded:   roofs.Goods{"sheets": 50, "screws": 110},
		Bottleneck: &roofs.Bottleneck{Item: "screws", Homes: 1},
	})
	want := `Week 3: 40 mm of rain, 1 displaced, 1 waiting for screws
  stranded: 110 screws, 50 sheets
  1 passed over, first 1 Bellevue, whose sheeting lacked 90 screws, a roofer
`
	if out.String() != want {
		t.Errorf("got\n%swant\n%s", out.String(), want)
	}
}

func TestThosePassedOverForCoverAreCounted(t *testing.T) {
	var out strings.Builder
	island{}.print(&out, 1, roofs.Week{}, roofs.Report{PassedOverForCover: make([]roofs.Turn, 2)})
	if want := "Week 1: 0 mm of rain, 0 displaced\n  2 passed over for cover\n"; out.String() != want {
		t.Errorf("got\n%swant\n%s", out.String(), want)
	}
}

func TestTheDisplacedComeFirstThenTheFrailThenOpenHouses(t *testing.T) {
	scores := island{frail: []bool{false, false, true, true, false, false}}.scores([]roofs.Status{
		{}, {Open: true}, {}, {Open: true}, {Displaced: true}, {Displaced: true, Open: true},
	})
	if want := []int{0, 1, 2, 3, 4, 5}; !slices.Equal(scores, want) {
		t.Errorf("got %v, want %v", scores, want)
	}
}

func TestThePolicyReachesTheLibrary(t *testing.T) {
	for _, setAside := range []bool{false, true} {
		house := roofs.House{RuinMM: 900, Stages: stagesFor(2, false)}
		island := island{houses: []roofs.House{house, house}, frail: []bool{false, true}}
		var turns []roofs.Turn
		err := island.live(1, roofs.Policy{SetAside: setAside}, func(_ int, _ roofs.Week, report roofs.Report) error {
			turns = report.Turns
			return nil
		})
		if err != nil {
			t.Fatal(err)
		}
		if first := turns[0]; first.House != 1 || (len(first.Lack.SetAside) > 0) != setAside {
			t.Errorf("with setAside %v, house %d went first, with %+v", setAside, first.House, first.Lack)
		}
	}
}

func TestKeptBuildersLeaveNoStageHalfDone(t *testing.T) {
	for keep, want := range map[bool]int{false: 8, true: 0} {
		halfDone, left := map[int]bool{}, map[int]bool{}
		policy := roofs.Policy{KeepBuilders: keep}
		err := inventIsland(200).live(52, policy, func(_ int, _ roofs.Week, report roofs.Report) error {
			for _, turn := range report.Turns {
				if turn.Work != roofs.Waited {
					halfDone[turn.House] = !turn.FinishesStage
				} else if halfDone[turn.House] {
					left[turn.House] = true
				}
			}
			return nil
		})
		if err != nil || len(left) != want {
			t.Errorf("with KeepBuilders %v, %d houses were left, with the error %v", keep, len(left), err)
		}
	}
}

// An auditor who has only the shipments and the reports can balance the books.
func TestTheBooksBalanceOnALargeIsland(t *testing.T) {
	for _, policy := range []roofs.Policy{
		{}, {SetAside: true}, {KeepBuilders: true}, {SetAside: true, KeepBuilders: true},
	} {
		island := inventIsland(5000)
		store, finished, displaced := roofs.Goods{}, make([]int, len(island.houses)), 0
		err := island.live(104, policy, func(number int, week roofs.Week, report roofs.Report) error {
			for item, quantity := range week.Shipments {
				store[item] += quantity
			}
			idle := maps.Clone(week.Builders)
			for _, turn := range report.Turns {
				if turn.Stage != finished[turn.House] {
					t.Fatalf("week %d: out of order: %+v", number, turn)
				}
				stage := island.houses[turn.House].Stages[turn.Stage]
				if turn.Work != roofs.Waited {
					idle[stage.Trade]--
				} else if len(turn.Lack.Materials) == 0 && turn.Lack.Builder == "" {
					t.Fatalf("week %d: waited for nothing: %+v", number, turn)
				}
				if idle[stage.Trade] < 0 {
					t.Fatalf("week %d: too many of %s at work", number, stage.Trade)
				}
				for item, quantity := range stage.Materials {
					if turn.Work == roofs.Started && turn.Taken[item] < quantity {
						t.Fatalf("week %d: started without its %s: %+v", number, item, turn)
					}
				}
				for item, quantity := range turn.Taken {
					store[item] -= quantity
				}
				store[tarpaulin.Item] -= turn.TarpaulinsTaken
				if turn.FinishesStage {
					finished[turn.House]++
				}
			}
			maps.DeleteFunc(store, func(_ string, quantity int) bool { return quantity == 0 })
			if !maps.Equal(store, report.Stranded) {
				t.Fatalf("week %d: the books say %v, and the report %v", number, store, report.Stranded)
			}
			displaced = len(report.Displaced)
			return nil
		})
		if err != nil || displaced != 0 {
			t.Errorf("after two years, %d are displaced, with the error %v", displaced, err)
		}
	}
}

package roofs

import (
	"math"
	"sync"
	"sync/atomic"
	"testing"
)

func TestWhatWasGivenAwayIsNotSpareAgain(t *testing.T) {
	recovery := start(t, houseWith(stageOf("screws", 100, false, false)))
	must(recovery.Advance(Week{Shipments: Goods{"screws": 150}, Policy: oneScore}))
	expectRefusal(t, recovery.GiveAway(Goods{"screws": 51}), "can't give away that much of screws, with 50 spare")
	expect(t, recovery.GiveAway(Goods{"screws": 50}), nil)
	expect(t, orderOf(recovery), []Line{{Item: "screws", ForReturn: 100, InStore: 100}})
	expectRefusal(t, recovery.GiveAway(Goods{"screws": 1}), "of screws, with 0 spare")
	expectRefusal(t, recovery.GiveAway(Goods{"screws": -1}), "a gift of screws is -1")

	report := must(recovery.Advance(Week{Builders: Goods{"roofer": 1}, Policy: oneScore}))
	expect(t, report.Turns[0].Work, Started)
	expect(t, report.Stranded, nil)
}

func TestAGiftIsRefusedWhole(t *testing.T) {
	roof := stageOf("screws", 100, false, true)
	roof.ExtraMaterials = Goods{"screws": 30}
	recovery := start(t, House{Stages: []Stage{roof}, RuinMM: 100, Tarpaulins: 2})
	must(recovery.Advance(Week{Shipments: Goods{"screws": 150, "tarps": 5, "paint": 7}, Policy: oneScore}))
	before := orderOf(recovery)
	expectRefusal(t, recovery.GiveAway(Goods{"paint": 7, "screws": 21, "tarps": 1}), "of screws, with 20 spare")
	expectRefusal(t, recovery.GiveAway(Goods{"paint": 7, "nails": 1 << 32}), "a gift of nails is 4294967296")
	expectRefusal(t, recovery.GiveAway(Goods{"paint": 7, "": 0}), `a gift has the name ""`)
	expectRefusal(t, recovery.GiveAway(Goods{"paint": 7, "\xff": 0}), "isn't UTF-8")
	expect(t, orderOf(recovery), before)

	expect(t, recovery.GiveAway(Goods{"paint": 7, "screws": 20, "tarps": 0}), nil)
	expect(t, orderOf(recovery), []Line{{Item: "screws", ForReturn: 100, InStore: 130}, {Item: "tarps", InStore: 3}})
	expect(t, must(recovery.Advance(Week{Policy: oneScore})).Stranded, Goods{"screws": 130, "tarps": 3})

	recovery.Close()
	expect(t, recovery.GiveAway(nil), ErrClosed)
}

func TestAGiftMayBeEmptyOrAsLargeAsAShipment(t *testing.T) {
	recovery, most := start(t), Goods{"nails": math.MaxUint32}
	expect(t, recovery.GiveAway(nil), nil)
	expect(t, recovery.GiveAway(Goods{"nails": 0}), nil)
	must(recovery.Advance(Week{Shipments: most}))
	expect(t, recovery.GiveAway(most), nil)
	expect(t, must(recovery.Order(Outlook{})), []Line{})
}

func TestGoroutinesGiveAwayOnlyWhatIsSpareBetweenThem(t *testing.T) {
	recovery := start(t, roofOf(100))
	must(recovery.Advance(Week{Shipments: Goods{"screws": 150}, Policy: oneScore}))
	var given atomic.Int64
	var group sync.WaitGroup
	for range 64 {
		group.Add(1)
		go func() {
			defer group.Done()
			must(recovery.Advance(Week{Policy: oneScore}))
			if err := recovery.GiveAway(Goods{"screws": 1}); err == nil {
				given.Add(1)
			} else {
				expectRefusal(t, err, "of screws, with 0 spare")
			}
		}()
	}
	group.Wait()
	expect(t, given.Load(), 50)
	expect(t, orderOf(recovery), []Line{{Item: "screws", ForReturn: 100, InStore: 100}})
}

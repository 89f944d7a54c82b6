package roofs

import (
	"testing"

	"recovery/internal/cmemory"
)

func TestScoresThatDoNotFitInMemoryAreRefused(t *testing.T) {
	recovery, scores := start(t, roofOf(100)), make([]int, 40_000_000)
	week := Week{Shipments: Goods{"screws": 60}, RainMM: 7, Policy: Policy{Scores: scores}}
	cmemory.Ration(200<<20, func() {
		_, err := recovery.Advance(week)
		expectRefusal(t, err, "memory")
		_, err = recovery.Order(Outlook{Scores: scores})
		expectRefusal(t, err, "memory")

		week.Policy = oneScore
		expect(t, must(recovery.Advance(week)).Stranded, Goods{"screws": 60})
		expect(t, must(recovery.Statuses())[0].WaterMM, 7)
	})
}

// Each call is made with its first block refused, then its second, and so on until it has them all.
func TestACallWithNoMemoryForItsArgumentsChangesNothing(t *testing.T) {
	houses, scores := []House{houseWith(framing, sheeting), houseWith(sheeting)}, []int{0, 0}
	goods := Goods{"nails": 1, "paint": 2}
	week := Week{Shipments: goods, Builders: Goods{"roofer": 1}, Policy: Policy{Scores: scores}, RainMM: 5}
	outlook := Outlook{RainMM: []int{40}, Coming: goods, Scores: scores}
	for name, call := range map[string]func(*Recovery) error{
		"New": func(*Recovery) error {
			other, err := New(houses, tarps)
			if err == nil {
				other.Close()
			}
			return err
		},
		"Advance":  func(r *Recovery) error { _, err := r.Advance(week); return err },
		"Order":    func(r *Recovery) error { _, err := r.Order(outlook); return err },
		"GiveAway": func(r *Recovery) error { return r.GiveAway(goods) },
	} {
		t.Run(name, func(t *testing.T) {
			recovery := start(t, houses...)
			must(recovery.Advance(week))
			statuses, lines := must(recovery.Statuses()), must(recovery.Order(outlook))
			for n := 1; ; n++ {
				var err error
				refused, held := cmemory.RefuseBlock(n, func() { err = call(recovery) })
				if !refused {
					expect(t, err, nil)
					expect(t, n > len(goods), true)
					return
				}
				expectRefusal(t, err, "memory")
				expect(t, held, 0)
				expect(t, must(recovery.Statuses()), statuses)
				expect(t, must(recovery.Order(outlook)), lines)
			}
		})
	}
}

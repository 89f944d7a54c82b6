package roofs

import (
	"testing"

	"recovery/internal/cmemory"
)

func TestScoresThatDoNotFitInMemoryAreRefused(t *testing.T) {
	recovery, scores := start(t, roofOf(100)), make([]int, 40_000_000)
	week := Week{Shipments: Goods{"screws": 60}, RainMM: 7, Policy: Policy{Scores: scores}}
	cmemory.Ration(200<<20, func() {
		_, err := recovery.Advance(week)
		expectRefusal(t, err, "memory")
		_, err = recovery.Order(Outlook{Scores: scores})
		expectRefusal(t, err, "memory")

		week.Policy = oneScore
		expect(t, must(recovery.Advance(week)).Stranded, Goods{"screws": 60})
		expect(t, must(recovery.Statuses())[0].WaterMM, 7)
	})
}

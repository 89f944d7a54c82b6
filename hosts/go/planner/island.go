package main

import (
	"fmt"
	"math/rand/v2"

	"recovery/roofs"
)

var tarpaulin = roofs.Tarpaulin{Item: "tarpaulins", SoundWeeks: 12, FailingWeeks: 8}

// island is an invented scenario. The same number of houses always gives the same island.
type island struct {
	houses []roofs.House
	frail  []bool // Whether someone in each household is old or ill.
}

func inventIsland(houses int) island {
	random := rand.New(rand.NewPCG(2027, 1))
	villages := []string{"Anse Noire", "Bellevue", "Grand Fond", "Morne Vert"}
	var invented island
	for i := range houses {
		rooms := 2 + random.IntN(4)
		house := roofs.House{
			Name:       fmt.Sprintf("%d %s", i/len(villages)+1, villages[i%len(villages)]),
			RuinMM:     900,
			Tarpaulins: (rooms + 1) / 2,
			Stages:     stagesFor(rooms, random.IntN(2) == 0),
		}
		if random.IntN(4) > 0 {
			house.Tarped, house.TarpaulinAge = true, 6+random.IntN(10)
		}
		invented.houses = append(invented.houses, house)
		invented.frail = append(invented.frail, random.IntN(5) == 0)
	}
	return invented
}

func stagesFor(rooms int, lostRafters bool) []roofs.Stage {
	stages := []roofs.Stage{{
		Name: "rafters", Trade: "carpenter", Weeks: 2,
		Materials:      roofs.Goods{"timber": 8 * rooms, "straps": 12 * rooms},
		ExtraMaterials: roofs.Goods{"timber": 4 * rooms},
	}, {
		Name: "sheeting", Trade: "roofer", Weeks: 1, Roof: true,
		Materials: roofs.Goods{"sheets": 6 * rooms, "screws": 100 * rooms},
	}, {
		Name: "floors", Trade: "carpenter", Weeks: 1,
		Materials:      roofs.Goods{"plywood": rooms},
		ExtraMaterials: roofs.Goods{"plywood": 6 * rooms, "timber": 2 * rooms},
		ExtraWeeks:     3,
	}, {
		Name: "gutters", Trade: "roofer", Weeks: 1, Livable: true,
		Materials: roofs.Goods{"gutters": 2 * rooms},
	}}
	if lostRafters {
		return stages
	}
	return stages[1:]
}

// week invents a week's shipments, builders and rain. Sheets come early, and screws late.
func (i island) week(number int) roofs.Week {
	perHundredHouses := func(n int) int { return (n*len(i.houses) + 99) / 100 }
	week := roofs.Week{
		Shipments: roofs.Goods{},
		Builders:  roofs.Goods{"carpenter": perHundredHouses(10), "roofer": perHundredHouses(8)},
		RainMM:    15 + number*7%20,
	}
	if (number-1)%52 >= 20 {
		week.RainMM *= 4
	}
	ship := func(item string, quantity, first, every int) {
		if number >= first && (number-first)%every == 0 {
			week.Shipments[item] = perHundredHouses(quantity)
		}
	}
	ship("sheets", 2200, 1, 52)
	ship("screws", 2000, 1, 52)
	ship("screws", 7000, 14, 4)
	ship("timber", 300, 2, 4)
	ship("straps", 800, 3, 8)
	ship("plywood", 150, 4, 4)
	ship("gutters", 200, 20, 8)
	ship("tarpaulins", 40, 1, 8)
	return week
}

// scores is the office's policy: displaced households first, then the frail, then open houses.
func (i island) scores(statuses []roofs.Status) []int {
	scores := make([]int, len(statuses))
	for house, status := range statuses {
		for _, counts := range []bool{status.Displaced, i.frail[house], status.Open} {
			scores[house] *= 2
			if counts {
				scores[house]++
			}
		}
	}
	return scores
}

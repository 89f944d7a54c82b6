package roofs_test

import (
	"fmt"
	"log"

	"recovery/roofs"
)

func Example() {
	house := roofs.House{RuinMM: 900, Stages: []roofs.Stage{
		{Materials: roofs.Goods{"sheets": 20, "screws": 200}, Trade: "roofer", Weeks: 1, Roof: true},
	}}
	tarpaulin := roofs.Tarpaulin{Item: "tarpaulins", SoundWeeks: 12, FailingWeeks: 8}
	recovery, err := roofs.New([]roofs.House{house, house}, tarpaulin)
	if err != nil {
		log.Fatal(err)
	}
	defer recovery.Close()

	report, err := recovery.Advance(roofs.Week{
		Shipments: roofs.Goods{"sheets": 500, "screws": 200},
		Builders:  roofs.Goods{"roofer": 2},
		Policy:    roofs.Policy{Scores: []int{1, 5}},
		RainMM:    40,
	})
	if err != nil {
		log.Fatal(err)
	}
	fmt.Println(report.Displaced, report.Stranded, *report.Bottleneck)
	// Output: [0] map[sheets:480] {screws 1}
}

func ExampleRecovery_Order() {
	house := roofs.House{RuinMM: 900, Tarpaulins: 2, Stages: []roofs.Stage{
		{Materials: roofs.Goods{"sheets": 20, "screws": 200}, Trade: "roofer", Weeks: 1, Roof: true},
	}}
	tarpaulin := roofs.Tarpaulin{Item: "tarpaulins", SoundWeeks: 12, FailingWeeks: 8}
	recovery, err := roofs.New([]roofs.House{house, house}, tarpaulin)
	if err != nil {
		log.Fatal(err)
	}
	defer recovery.Close()

	lines, err := recovery.Order(roofs.Outlook{
		RainMM: []int{40, 10, 90},
		Coming: roofs.Goods{"sheets": 500, "screws": 250},
		Scores: []int{1, 5},
	})
	if err != nil {
		log.Fatal(err)
	}
	for _, line := range lines {
		fmt.Println(line.Item, line.Buy, line.Homes)
	}
	// Output:
	// tarpaulins 4 2
	// screws 150 1
	// sheets 0 0
}

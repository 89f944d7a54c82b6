// Planner runs an invented island's recovery, and prints a line for each week, and an order if asked.
package main

import (
	"bufio"
	"flag"
	"fmt"
	"io"
	"maps"
	"os"
	"slices"
	"strings"

	"recovery/roofs"
)

func main() { os.Exit(command(os.Args[1:], os.Stdout, os.Stderr)) }

// command runs the planner, and returns its exit code.
func command(args []string, stdout, stderr io.Writer) int {
	asked, err := parseOptions(args, stderr)
	if err == flag.ErrHelp {
		return 0
	} else if err != nil {
		return 2
	}
	if err := asked.carryOut(stdout); err != nil {
		fmt.Fprintln(stderr, err)
		return 1
	}
	return 0
}

// carryOut invents an island, prints its weeks, and ends with an order if one was asked for.
func (o options) carryOut(to io.Writer) error {
	island := inventIsland(int(o.houses))
	recovery, err := island.start()
	if err != nil {
		return err
	}
	defer recovery.Close()

	err = island.run(recovery, int(o.weeks), o.policy, func(number int, week roofs.Week, report roofs.Report) error {
		return island.print(to, number, week, report)
	})
	if err != nil || o.forecast == nil {
		return err
	}
	return island.order(to, recovery, int(o.weeks), int(*o.forecast))
}

func (i island) start() (*roofs.Recovery, error) { return roofs.New(i.houses, tarpaulin) }

// run advances the recovery, and shows each week. It fills in the policy's scores.
func (i island) run(recovery *roofs.Recovery, weeks int, policy roofs.Policy,
	show func(int, roofs.Week, roofs.Report) error) error {
	for number := 1; number <= weeks; number++ {
		statuses, err := recovery.Statuses()
		if err != nil {
			return err
		}
		week := i.week(number)
		week.Policy = policy
		week.Policy.Scores = i.scores(statuses)
		report, err := recovery.Advance(week)
		if err != nil {
			return err
		}
		if err := show(number, week, report); err != nil {
			return err
		}
	}
	return nil
}

// order prints an order, with the island's own rain and shipments after its last week as the outlook.
func (i island) order(to io.Writer, recovery *roofs.Recovery, lastWeek, forecast int) error {
	statuses, err := recovery.Statuses()
	if err != nil {
		return err
	}
	outlook := roofs.Outlook{Coming: roofs.Goods{}, Scores: i.scores(statuses)}
	for ahead := range forecast {
		week := i.week(lastWeek + 1 + ahead)
		outlook.RainMM = append(outlook.RainMM, week.RainMM)
		for item, quantity := range week.Shipments {
			outlook.Coming[item] += quantity
		}
	}
	lines, err := recovery.Order(outlook)
	if err != nil {
		return err
	}

	out := bufio.NewWriter(to)
	fmt.Fprintf(out, "Order for week %d:\n", lastWeek+forecast+1)
	for _, line := range lines {
		fmt.Fprintf(out, "  %s: buy %d, urgent %d, homes %d, spare %d\n",
			line.Item, line.Buy, line.Urgent, line.Homes, line.Spare)
	}
	return out.Flush()
}

func (i island) print(to io.Writer, number int, week roofs.Week, report roofs.Report) error {
	out := bufio.NewWriter(to) // It keeps the first error of any write, for Flush to return.
	fmt.Fprintf(out, "Week %d: %d mm of rain, %d displaced", number, week.RainMM, len(report.Displaced))
	if worst := report.Bottleneck; worst != nil {
		fmt.Fprintf(out, ", %d waiting for %s", worst.Homes, worst.Item)
	}
	fmt.Fprintln(out)
	if len(report.Stranded) > 0 {
		fmt.Fprintf(out, "  stranded: %s\n", strings.Join(describe(report.Stranded), ", "))
	}
	if len(report.PassedOver) > 0 {
		first := report.PassedOver[0]
		house, lacked := i.houses[first.House], describe(first.Lack.Materials)
		if first.Lack.Builder != "" {
			lacked = append(lacked, "a "+first.Lack.Builder)
		}
		fmt.Fprintf(out, "  %d passed over, first %s, whose %s lacked %s\n", len(report.PassedOver),
			house.Name, house.Stages[first.Stage].Name, strings.Join(lacked, ", "))
	}
	if len(report.PassedOverForCover) > 0 {
		fmt.Fprintf(out, "  %d passed over for cover\n", len(report.PassedOverForCover))
	}
	return out.Flush()
}

func describe(goods roofs.Goods) []string {
	var parts []string
	for _, item := range slices.Sorted(maps.Keys(goods)) {
		parts = append(parts, fmt.Sprintf("%d %s", goods[item], item))
	}
	return parts
}

// Planner runs an invented island's recovery, and prints a line for each week, and an order if asked.
package main

import (
	"bufio"
	"flag"
	"fmt"
	"io"
	"maps"
	"os"
	"slices"
	"strconv"
	"strings"

	"recovery/roofs"
)

func main() { os.Exit(command(os.Args[1:], os.Stdout, os.Stderr)) }

// command runs the planner, and returns its exit code.
func command(args []string, stdout, stderr io.Writer) int {
	flags := flag.NewFlagSet("planner", flag.ContinueOnError)
	flags.SetOutput(stderr)
	houses, weeks := count(200), count(30)
	flags.Var(&houses, "houses", "the `number` of damaged houses to invent")
	flags.Var(&weeks, "weeks", "the `number` of weeks to run")
	var policy roofs.Policy
	flags.BoolVar(&policy.SetAside, "set-aside", false, "keep materials and tarpaulins for households that wait")
	flags.BoolVar(&policy.KeepBuilders, "keep-builders", false, "let builders finish the stage that they started")
	var forecast *count // Nil unless an order is asked for.
	flags.Func("order", "end with an order, for a forecast of this `number` of weeks", func(text string) error {
		forecast = new(count)
		if forecast.Set(text) != nil || *forecast > roofs.MaxForecastWeeks {
			return fmt.Errorf("it has to be from 0 to %d", roofs.MaxForecastWeeks)
		}
		return nil
	})
	if err := flags.Parse(args); err == flag.ErrHelp {
		return 0
	} else if err != nil {
		return 2
	}
	if flags.NArg() > 0 {
		fmt.Fprintf(stderr, "%q isn't an option\n", flags.Arg(0))
		flags.Usage()
		return 2
	}

	island := inventIsland(int(houses))
	var after []func(*roofs.Recovery) error
	if forecast != nil {
		after = append(after, func(recovery *roofs.Recovery) error {
			return island.order(stdout, recovery, int(weeks), int(*forecast))
		})
	}
	err := island.run(int(weeks), policy, func(number int, week roofs.Week, report roofs.Report) error {
		return island.print(stdout, number, week, report)
	}, after...)
	if err != nil {
		fmt.Fprintln(stderr, err)
		return 1
	}
	return 0
}

// count is an option that fits an int, and isn't negative.
type count int

func (c *count) String() string { return strconv.Itoa(int(*c)) }

func (c *count) Set(text string) error {
	n, err := strconv.ParseUint(text, 0, strconv.IntSize-1)
	*c = count(n)
	return err
}

// run shows each week, and then passes the recovery to each of after. It fills in the policy's scores.
func (i island) run(weeks int, policy roofs.Policy, show func(int, roofs.Week, roofs.Report) error,
	after ...func(*roofs.Recovery) error) error {
	recovery, err := roofs.New(i.houses, tarpaulin)
	if err != nil {
		return err
	}
	defer recovery.Close()

	for number := 1; number <= weeks; number++ {
		statuses, err := recovery.Statuses()
		if err != nil {
			return err
		}
		week := i.week(number)
		week.Policy = policy
		week.Policy.Scores = i.scores(statuses)
		report, err := recovery.Advance(week)
		if err != nil {
			return err
		}
		if err := show(number, week, report); err != nil {
			return err
		}
	}
	for _, step := range after {
		if err := step(recovery); err != nil {
			return err
		}
	}
	return nil
}

// order prints an order, with the island's own rain and shipments after its last week as the outlook.
func (i island) order(to io.Writer, recovery *roofs.Recovery, lastWeek, forecast int) error {
	statuses, err := recovery.Statuses()
	if err != nil {
		return err
	}
	outlook := roofs.Outlook{Coming: roofs.Goods{}, Scores: i.scores(statuses)}
	for ahead := range forecast {
		week := i.week(lastWeek + 1 + ahead)
		outlook.RainMM = append(outlook.RainMM, week.RainMM)
		for item, quantity := range week.Shipments {
			outlook.Coming[item] += quantity
		}
	}
	lines, err := recovery.Order(outlook)
	if err != nil {
		return err
	}

	out := bufio.NewWriter(to)
	fmt.Fprintf(out, "Order for week %d:\n", lastWeek+forecast+1)
	for _, line := range lines {
		fmt.Fprintf(out, "  %s: buy %d, urgent %d, homes %d, spare %d\n",
			line.Item, line.Buy, line.Urgent, line.Homes, line.Spare)
	}
	return out.Flush()
}

func (i island) print(to io.Writer, number int, week roofs.Week, report roofs.Report) error {
	out := bufio.NewWriter(to) // It keeps the first error of any write, for Flush to return.
	fmt.Fprintf(out, "Week %d: %d mm of rain, %d displaced", number, week.RainMM, len(report.Displaced))
	if worst := report.Bottleneck; worst != nil {
		fmt.Fprintf(out, ", %d waiting for %s", worst.Homes, worst.Item)
	}
	fmt.Fprintln(out)
	if len(report.Stranded) > 0 {
		fmt.Fprintf(out, "  stranded: %s\n", strings.Join(describe(report.Stranded), ", "))
	}
	if len(report.PassedOver) > 0 {
		first := report.PassedOver[0]
		house, lacked := i.houses[first.House], describe(first.Lack.Materials)
		if first.Lack.Builder != "" {
			lacked = append(lacked, "a "+first.Lack.Builder)
		}
		fmt.Fprintf(out, "  %d passed over, first %s, whose %s lacked %s\n", len(report.PassedOver),
			house.Name, house.Stages[first.Stage].Name, strings.Join(lacked, ", "))
	}
	if len(report.PassedOverForCover) > 0 {
		fmt.Fprintf(out, "  %d passed over for cover\n", len(report.PassedOverForCover))
	}
	return out.Flush()
}

func describe(goods roofs.Goods) []string {
	var parts []string
	for _, item := range slices.Sorted(maps.Keys(goods)) {
		parts = append(parts, fmt.Sprintf("%d %s", goods[item], item))
	}
	return parts
}

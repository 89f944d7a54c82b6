// Planner runs an invented island's recovery, and prints a line for each week.
package main

import (
	"bufio"
	"flag"
	"fmt"
	"io"
	"maps"
	"os"
	"slices"
	"strconv"
	"strings"

	"recovery/roofs"
)

func main() { os.Exit(command(os.Args[1:], os.Stdout, os.Stderr)) }

// command runs the planner, and returns its exit code.
func command(args []string, stdout, stderr io.Writer) int {
	flags := flag.NewFlagSet("planner", flag.ContinueOnError)
	flags.SetOutput(stderr)
	houses, weeks := count(200), count(30)
	flags.Var(&houses, "houses", "the `number` of damaged houses to invent")
	flags.Var(&weeks, "weeks", "the `number` of weeks to run")
	setAside := flags.Bool("set-aside", false, "keep materials and tarpaulins for households that wait")
	if err := flags.Parse(args); err == flag.ErrHelp {
		return 0
	} else if err != nil {
		return 2
	}
	if flags.NArg() > 0 {
		fmt.Fprintf(stderr, "%q isn't an option\n", flags.Arg(0))
		flags.Usage()
		return 2
	}

	island := inventIsland(int(houses))
	err := island.run(int(weeks), *setAside, func(number int, week roofs.Week, report roofs.Report) error {
		return island.print(stdout, number, week, report)
	})
	if err != nil {
		fmt.Fprintln(stderr, err)
		return 1
	}
	return 0
}

// count is an option that fits an int, and isn't negative.
type count int

func (c *count) String() string { return strconv.Itoa(int(*c)) }

func (c *count) Set(text string) error {
	n, err := strconv.ParseUint(text, 0, strconv.IntSize-1)
	*c = count(n)
	return err
}

func (i island) run(weeks int, setAside bool, show func(int, roofs.Week, roofs.Report) error) error {
	recovery, err := roofs.New(i.houses, tarpaulin)
	if err != nil {
		return err
	}
	defer recovery.Close()

	for number := 1; number <= weeks; number++ {
		statuses, err := recovery.Statuses()
		if err != nil {
			return err
		}
		week := i.week(number)
		week.Policy = roofs.Policy{Scores: i.scores(statuses), SetAside: setAside}
		report, err := recovery.Advance(week)
		if err != nil {
			return err
		}
		if err := show(number, week, report); err != nil {
			return err
		}
	}
	return nil
}

func (i island) print(to io.Writer, number int, week roofs.Week, report roofs.Report) error {
	out := bufio.NewWriter(to) // It keeps the first error of any write, for Flush to return.
	fmt.Fprintf(out, "Week %d: %d mm of rain, %d displaced", number, week.RainMM, len(report.Displaced))
	if worst := report.Bottleneck; worst != nil {
		fmt.Fprintf(out, ", %d waiting for %s", worst.Homes, worst.Item)
	}
	fmt.Fprintln(out)
	if len(report.Stranded) > 0 {
		fmt.Fprintf(out, "  stranded: %s\n", strings.Join(describe(report.Stranded), ", "))
	}
	if len(report.PassedOver) > 0 {
		first := report.PassedOver[0]
		house, lacked := i.houses[first.House], describe(first.Lack.Materials)
		if first.Lack.Builder != "" {
			lacked = append(lacked, "a "+first.Lack.Builder)
		}
		fmt.Fprintf(out, "  %d passed over, first %s, whose %s lacked %s\n", len(report.PassedOver),
			house.Name, house.Stages[first.Stage].Name, strings.Join(lacked, ", "))
	}
	if len(report.PassedOverForCover) > 0 {
		fmt.Fprintf(out, "  %d passed over for cover\n", len(report.PassedOverForCover))
	}
	return out.Flush()
}

func describe(goods roofs.Goods) []string {
	var parts []string
	for _, item := range slices.Sorted(maps.Keys(goods)) {
		parts = append(parts, fmt.Sprintf("%d %s", goods[item], item))
	}
	return parts
}

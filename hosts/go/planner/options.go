package main

import (
	"flag"
	"fmt"
	"io"
	"strconv"

	"recovery/roofs"
)

// options is what a command line asks for.
type options struct {
	houses, weeks count
	policy        roofs.Policy // Without its scores.
	forecast      *count       // Nil unless an order is asked for.
}

// parseOptions reads a command line. If it returns an error, it has already told the user on stderr.
func parseOptions(args []string, stderr io.Writer) (options, error) {
	o := options{houses: 200, weeks: 30}
	flags := flag.NewFlagSet("planner", flag.ContinueOnError)
	flags.SetOutput(stderr)
	flags.Var(&o.houses, "houses", "the `number` of damaged houses to invent")
	flags.Var(&o.weeks, "weeks", "the `number` of weeks to run")
	flags.BoolVar(&o.policy.SetAside, "set-aside", false, "keep materials and tarpaulins for households that wait")
	flags.BoolVar(&o.policy.KeepBuilders, "keep-builders", false, "let builders finish the stage that they started")
	flags.Func("order", "end with an order, for a forecast of this `number` of weeks", func(text string) error {
		o.forecast = new(count)
		if o.forecast.Set(text) != nil || *o.forecast > roofs.MaxForecastWeeks {
			return fmt.Errorf("it has to be from 0 to %d", roofs.MaxForecastWeeks)
		}
		return nil
	})
	if err := flags.Parse(args); err != nil {
		return options{}, err
	}
	if flags.NArg() > 0 {
		err := fmt.Errorf("%q isn't an option", flags.Arg(0))
		fmt.Fprintln(stderr, err)
		flags.Usage()
		return options{}, err
	}
	return o, nil
}

// count is an option that fits an int, and isn't negative.
type count int

func (c *count) String() string { return strconv.Itoa(int(*c)) }

func (c *count) Set(text string) error {
	n, err := strconv.ParseUint(text, 0, strconv.IntSize-1)
	*c = count(n)
	return err
}

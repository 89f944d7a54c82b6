# Roofs Before the Next Rains

Months after a hurricane, a recovery office may have plenty of roofing sheets and no screws. This
library follows an island's damaged houses as tarpaulins age, rain worsens the damage and shipments
bring only some of what each repair needs.

You call it from a planner written in Go. Your planner supplies the houses, and each week's shipments,
builders, rain and priorities. The library says which households are still displaced, which supplies
are stranded and which missing item holds up the most homes. Between weeks, it can also say what to
order, and record that spare goods were given away.

## Build it and try it
You need Stet, Go 1.24 or later and a C compiler. These commands build the library, and then run a
small planner on an invented island.

    stet release roofs.stet --lib c -o hosts/go/roofs/lib
    cd hosts/go
    go run ./planner                       # thirty weeks of 200 houses
    go run ./planner -set-aside -weeks 52  # a year in which houses that wait can save up
    go run ./planner -keep-builders        # builders finish what they start
    go run ./planner -weeks 18 -order 4    # ends with an order for four more weeks

The planner's options can be combined, and its policy is the same in every week. Its order takes the
island's own coming rain and shipments as the outlook, with the office's scores and without `Covered`.

## Run a recovery
Make a folder for your own module, and save this in it as go.mod. Change the path on the last line so
that it leads to this project's hosts/go.

```go.mod
module office

go 1.24

require recovery v0.0.0

replace recovery => ../roofs/hosts/go
```

Save this program beside it as main.go. It runs a week, asks what to order, gives away what is spare,
and then runs the week in which the order arrives.

```go
package main

import (
	"fmt"
	"log"

	"recovery/roofs"
)

func check(err error) {
	if err != nil {
		log.Fatal(err)
	}
}

func main() {
	house := roofs.House{RuinMM: 900, Tarpaulins: 2, Stages: []roofs.Stage{
		{Materials: roofs.Goods{"sheets": 20, "screws": 200}, Trade: "roofer", Weeks: 1, Roof: true},
	}}
	tarpaulin := roofs.Tarpaulin{Item: "tarpaulins", SoundWeeks: 12, FailingWeeks: 8}
	recovery, err := roofs.New([]roofs.House{house, house}, tarpaulin)
	check(err)
	defer recovery.Close()

	// There are screws for only one roof, and house 1 has the higher score.
	week := roofs.Week{
		Shipments: roofs.Goods{"sheets": 500, "screws": 200},
		Builders:  roofs.Goods{"roofer": 2},
		Policy:    roofs.Policy{Scores: []int{1, 5}},
		RainMM:    40,
	}
	report, err := recovery.Advance(week)
	check(err)
	fmt.Println("Displaced:", report.Displaced, "Stranded:", report.Stranded)
	if worst := report.Bottleneck; worst != nil {
		fmt.Printf("Homes held up by %s: %d\n", worst.Item, worst.Homes)
	}

	lines, err := recovery.Order(roofs.Outlook{RainMM: []int{40, 10, 90}, Scores: week.Policy.Scores})
	check(err)
	bought, spare := roofs.Goods{}, roofs.Goods{}
	for _, line := range lines {
		fmt.Printf("%s: buy %d, spare %d\n", line.Item, line.Buy, line.Spare)
		bought[line.Item], spare[line.Item] = line.Buy, line.Spare
	}
	check(recovery.GiveAway(spare))

	week.Shipments = bought
	report, err = recovery.Advance(week)
	check(err)
	fmt.Println("Displaced:", report.Displaced, "Stranded:", report.Stranded)
}
```

`go run .` prints this:

```text
Displaced: [0] Stranded: map[sheets:480]
Homes held up by screws: 1
screws: buy 200, spare 0
tarpaulins: buy 2, spare 0
sheets: buy 0, spare 460
Displaced: [] Stranded: map[tarpaulins:2]
```

`Statuses` says where each house stands between weeks, for a map or for next week's scores.
hosts/go/roofs/types.go explains every field, and NOTES.md has the finer rules.

### Three warnings
- Names are matched byte for byte, so one word spelled two ways is two items. If a house needs `tôles`
  and they arrive with the accent as a separate character, an order both buys them and calls them spare.
- A forecast should last until the roofs are on, or its order may not finish the repairs. Rain that
  gets in after the forecast makes the later stages larger than the order allowed for.
- `SetAside` keeps materials only for a house's next stage. A house behind it may take what its later
  stages will need.

## How it works
### A week
1. The shipments go into the store.
2. Each unfinished house has a turn, highest score first, and a tie goes to the earlier house. It gets
   a week's work on its earliest unfinished stage if a builder of that trade is free and, for a stage
   that is starting, all the materials are there. Otherwise it waits, and its turn says what it lacked.
3. In the same turn, a house that is still open to the rain gets new tarpaulins if it has none or they
   are worn out, and there are enough to cover it. Otherwise its turn says how many it lacked.
4. Rain gets into the open houses, less what their tarpaulins keep out. Each stage that hasn't started
   grows toward its extra materials and weeks, which it reaches when `RuinMM` of rain has got in.

Tarpaulins let in nothing for their first `SoundWeeks` weeks, counting the week that they go up. In
the nth week after those, they let in `RainMM × n / (FailingWeeks + 1)`, rounded down. Once
`FailingWeeks` such weeks have passed they are worn out, and let in everything. They are gone once
the roof is finished.

The report lists the turns, and what is stranded, which is all that is left in the store. A household
is displaced while it has an unfinished stage that isn't livable. A house is passed over if it waited
while one behind it was worked on, and passed over for cover if it lacked tarpaulins while one behind it
took some for cover.

The report's bottleneck is the item that holds up the most homes, and a tie goes to the first name in
byte order. With `SetAside`, an item holds up only the homes whose turns lacked it. Without it, they
are the waiting homes that what is stranded doesn't stretch to, so a shortage shows even while the
houses wait only for builders. Only a stage's materials count, and a lack of cover never does.

### The policy
Besides the scores, the policy has two switches, which you choose afresh each week.

With `SetAside`, a house that goes without keeps what there is from the houses behind it, so that a
large repair can save up. If it lacks cover, it keeps the tarpaulins that are free. If its stage waits,
it then keeps what is left of that stage's materials. So a house's cover comes after a stage that
starts, and before one that waits.

`KeepBuilders` is for builders who are hired by the job. Without it, a builder leaves a stage under way
whenever a house with a higher score can use that trade. With it, a trade's builders go first to the
stages under way that were worked on last week, whatever that week's policy was, and then to the other
stages under way, each in order of priority. Only the rest can start a stage. A builder is kept for a
stage and not for a house, so one who finishes it is free from the next week. The turns, materials and
tarpaulins still go in order of priority.

### Orders and gifts
`Order` says what to buy for a forecast of 0 to 520 weeks, supposing that no work is done meanwhile.
A house needs the materials of every stage that hasn't started, at their size after the forecast's
rain. That rain gets in as today's tarpaulins age. No new ones go up, since the ship may be late,
unless you set `Covered`. Either way, an open house needs tarpaulins each time that it would be due
them if it always got them at once, in the forecast's weeks and the week after.

| In a line | What it counts |
|-|-|
| `ForReturn` | The needs of each house's stages, up to and including its last unfinished one that isn't livable |
| `ForLater` | The needs of the other stages |
| `ForCover` | The tarpaulins needed for cover |
| `InStore`, `Coming` | The supply. `InStore` includes anything set aside |
| `Buy` | How far the supply falls short of all three needs |
| `Urgent` | How far it falls short of `ForReturn` and `ForCover` together |
| `Homes` | The homes whose share of those two is more than is left, when the supply is counted out in order of priority. Nothing is deducted for them |
| `Spare` | What is in store beyond all that the unstarted stages could need, if every open house were ruined. No tarpaulin is spare while an open house takes any |

An item has a line if any of these is above 0. The most `Homes` come first, and then names in byte
order.

`GiveAway` takes goods out of the store at once. If any quantity is more than that item's `Spare`, the
whole gift is refused, and the error names the first such item in byte order and how much of it is
spare. Names and quantities are checked as a shipment's are, and a quantity of 0 does nothing.

## What's proved
The proofs cover the library itself, from what it is handed to what it hands back. They don't cover
the Go code that you call, or the generated C between the two. They rely on Stet's standard library,
and assume that its sort compares only the items that it's given. Each call's claims are in roofs.stet,
and rules.stet spells out those of a week. The promises that span several calls are in proved.stet, and
those about a job's size are in plan.stet.

**A recovery starts as it was described.** It has an empty store, no work done and no water in, and a
house with no roof stage has no tarpaulins up. `Statuses` is always true of each house.

**Every week goes as described above,** under either switch. That covers the order of turns, who gets
materials, builders and tarpaulins, what is set aside, how tarpaulins age, how much rain gets in and
how jobs grow. These are proved as well:
- A stage starts only when the earlier ones are finished, and takes all of its materials. It finishes
  only when all its weeks have been worked, and a finished house never changes.
- No item or builder goes to two houses, and no item is set aside for two. Last week's store plus the
  shipments is exactly what the houses took plus what is reported as stranded.
- The report says exactly what each turn lacked, who was passed over for work or for cover, and who is
  still displaced. It lists no item with a quantity of 0.
- No rain gets in under a finished roof or sound tarpaulins, and rain never makes a job smaller.
- With `SetAside`, no house takes a tarpaulin behind one that lacked cover, and what is set aside for
  a waiting stage never keeps its own house from cover.
- With `KeepBuilders`, no stage under way stands idle while another house starts a stage of its trade.
  One that was worked on last week stands idle only for others that were too. A house lacks a builder
  only if every builder of that trade worked.

**The bottleneck is the right item,** with the right number of homes, counted as NOTES.md says.
- A home whose stage lacked a material is always counted for that material.
- If there is no bottleneck, the store has enough for every waiting house's next stage at once, at its
  size before the week's rain. With `SetAside`, that leaves out any tarpaulins that a waiting stage
  found in store and then lost to its own house's cover, since its turn didn't lack them.
- Without `SetAside`, the store really has too little of the blamed item for those stages.

**An order has exactly the lines and numbers described above,** and asking for one changes nothing.
- If no week's rain is worse than forecast, then once all of `Buy` and `Coming` have arrived, no turn
  lacks a material or cover, up to and including the week after the forecast. With `Covered`, they
  have to arrive in the very next week. Nothing is promised if you buy only what is `Urgent`, since
  a livable stage ahead in the queue may take it.
- If some of an item is spare, no turn ever lacks that item, and the spare amount is never taken or
  set aside, whatever the rain, builders and policy.

**A gift changes no later turn.** Exactly what was given leaves the store and what is spare, and no
house changes.

**A call that passes Go's checks is refused only for a good reason,** and then it changes nothing.
- A week is refused only for the wrong number of scores, and the error gives the true numbers.
- An order is refused only for that, or because an item's needs add up to more than 2^63 - 1.
- A gift is refused exactly when it has more of some item than is spare, with the error described above.
- Every call ends, given enough memory. It can panic only in `goods.add` and `Repair.weather`, which
  add to counts, and whose limit is given below.

## What's only tested
- All of the Go code is only tested. That includes the planner, the lock that lets goroutines share a
  recovery, the checks of ranges and names, and the copying of each field in and out. It also includes
  Go's `PassedOver` and `PassedOverForCover`, which it builds from the library's positions.
- Tests show that Go frees each report, argument and recovery, and closes a recovery whose call
  stopped. The test for leaks outside the library's heap needs glibc 2.33, and is skipped without it.
- On Linux, tests show that a call with no memory for its arguments leaks nothing and changes nothing.
- Tests show that `goods.add` and `Repair.weather` work for counts right up to 2^56.

As a check on the claims themselves, tests/model.tests compares generated recoveries with a plain
model, and the other tests in tests/ run real weeks after orders, after gifts and with kept builders.

`stet prove` proves the claims, and `stet test --scripts` runs the tests, including Go's and the
program above. The scripts in slow/ have to be run by hand: too_large.sh asks for an order that an
`int` can't hold, and release.sh follows the build above. Each script builds the current source in a
temporary folder, and leaves a released library as it is.

## Limits
A year of 100,000 houses takes the planner about 5 seconds and 750 MB, and an order for them takes
about half a second.

Go refuses a quantity above 4,294,967,295, including one in `Coming`. The planner's `-order 520` passes
that limit only on an island of more than about 460,000 houses. An order's own numbers may be larger,
and one whose needs are too large for an `int` is refused and leaves the recovery open.

The library checks as it runs that no count in the store or a house passes 2^56. The store can get
there first, in week 16,777,217 of the largest shipments. That, or running out of memory inside the
library, ends the recovery with `ErrClosed`. A call that has no memory to copy its arguments returns
a different error, and the recovery stays open. If Go runs out of its own memory, as it may while it
builds a report, the program crashes.

# Roofs Before the Next Rains

A library, called from Go, that follows an island's damaged houses as tarpaulins age, rain worsens
the damage and shipments bring only some of what each repair needs. Your planner supplies the houses,
and each week's shipments, builders, rain and priorities. It gets back the households still
displaced, the stranded supplies and the missing item that holds up the most homes. At any
point, it can also ask what to order, and give away what is spare.

## Build it and try it
You need Stet, Go 1.24 or later and a C compiler.

    stet release roofs.stet --lib c -o hosts/go/roofs/lib
    cd hosts/go
    go run ./planner                       # an invented island, week by week
    go run ./planner -set-aside -weeks 52  # the same island under another policy
    go run ./planner -keep-builders        # or with builders who finish what they start
    go run ./planner -weeks 18 -order 4    # and then what to order for four more weeks
    go test ./...

To use it from your own module, add `require recovery v0.0.0` to go.mod, with a `replace` that points
`recovery` at hosts/go. Then import `recovery/roofs`. hosts/go/roofs/types.go explains each field.

```go
house := roofs.House{RuinMM: 900, Stages: []roofs.Stage{
	{Materials: roofs.Goods{"sheets": 20, "screws": 200}, Trade: "roofer", Weeks: 1, Roof: true},
}}
tarpaulin := roofs.Tarpaulin{Item: "tarpaulins", SoundWeeks: 12, FailingWeeks: 8}
recovery, err := roofs.New([]roofs.House{house, house}, tarpaulin)
if err != nil {
	log.Fatal(err)
}
defer recovery.Close()

report, err := recovery.Advance(roofs.Week{
	Shipments: roofs.Goods{"sheets": 500, "screws": 200},
	Builders:  roofs.Goods{"roofer": 2},
	Policy:    roofs.Policy{Scores: []int{1, 5}},
	RainMM:    40,
})
if err != nil {
	log.Fatal(err)
}
fmt.Println(report.Displaced, report.Stranded, *report.Bottleneck)
// Output: [0] map[sheets:480] {screws 1}
```

## A week
1. Shipments go into the store.
2. Each unfinished house has a turn, highest score first. It gets a week's work on its earliest
   unfinished stage if a builder of that trade is free and, for a stage that is starting, all the
   materials are there. Otherwise it waits, and its turn says what it lacked.
3. In the same turn, a house that is still open to the rain gets new tarpaulins if it has none or
   they are worn out, and there are enough to cover it. If there are too few, `SetAside` keeps those
   that are free from the houses behind it.
4. Last in its turn, with `SetAside`, a house that waits keeps what is left of its stage's materials
   from the houses behind it. So its cover comes before a stage that waits, and after one that starts.
5. Rain gets into open houses, less what their tarpaulins keep out. Each stage that hasn't started
   grows toward its extra materials and weeks, which it reaches when `RuinMM` of rain has got in.

Tarpaulins let in nothing for their first `SoundWeeks` weeks, counting the week that they go up. In
the nth week after those, they let in `RainMM × n / (FailingWeeks + 1)`, rounded down. Once
`FailingWeeks` such weeks have passed they are worn out, and let in everything.

The bottleneck is the item that holds up the most homes. With `SetAside`, those are the homes whose
turns lacked it. Without it, they are the waiting homes that what is stranded doesn't stretch to, so
it shows a shortage even while the houses wait only for builders. Only a stage's materials count, so
a lack of cover never makes tarpaulins the bottleneck.

## Keeping builders
Ordinarily a builder leaves a half-done stage whenever a house with a higher score wants that trade.
If your builders are hired by the job, set `KeepBuilders` in the policy, which is chosen afresh each
week. The planner's `-keep-builders` sets it for every week, and works with its other options.
- Each stage that is under way as the week begins keeps its builder, whatever its house's score, even
  if it stood idle last week.
- The trade's other builders go to the houses that can start a stage, in order of priority. A house
  that finds none free waits, and its turn names the trade and any materials that it lacked.
- A builder is kept for a stage, and not for a house. One who finishes a stage is free from the next week.
- If a trade has fewer builders than stages under way, those that were worked on last week come first,
  and then the others, each in order of priority. The rest wait, and no stage of that trade starts.
  It doesn't matter whether last week had `KeepBuilders`, and a refused week doesn't count.

Turns are still listed in order of priority, and materials and tarpaulins still go in that order.

## An order
`Order` says what to buy, before or after any week, and changes nothing. Suppose that the two houses
above each take 2 tarpaulins, and that no week has been run:

```go
lines, err := recovery.Order(roofs.Outlook{
	RainMM: []int{40, 10, 90},
	Coming: roofs.Goods{"sheets": 500, "screws": 250},
	Scores: []int{1, 5},
})
if err != nil {
	log.Fatal(err)
}
for _, line := range lines {
	fmt.Println(line.Item, line.Buy, line.Homes)
}
// Output:
// tarpaulins 4 2
// screws 150 1
// sheets 0 0
```

An order assumes that no work is done during the forecast, which is of 0 to 520 weeks.
- A house needs the materials of every stage that hasn't started, at their size after the forecast's
  rain. A stage under way needs nothing.
- That rain gets in as today's tarpaulins age. No new ones go up, since the ship may be late. With
  `Covered`, they go up whenever they are due.
- Either way, an open house needs tarpaulins each time that it would be due them if it always got them
  at once, in the forecast's weeks and the week after.

| In a line | What it counts |
|-|-|
| `ForReturn` | The needs of each house's stages, up to and including its last unfinished one that isn't livable |
| `ForLater` | The needs of the other stages |
| `ForCover` | The tarpaulins needed for cover |
| `InStore`, `Coming` | The supply. `InStore` includes anything set aside |
| `Buy` | How far the supply falls short of all three needs |
| `Urgent` | How far it falls short of `ForReturn` and `ForCover` together |
| `Homes` | The homes whose share of those two is more than is left, when the supply is counted out in order of priority. Nothing is deducted for them |
| `Spare` | What is in store beyond all that the unstarted stages could need, if every open house were ruined. No tarpaulin is spare while an open house takes any |

An item has a line if any of these is above 0. The most `Homes` come first, and then names in byte
order. The planner's `-order N` takes the island's next N weeks of rain and shipments as its outlook,
with the office's scores and without `Covered`. `-weeks 18 -order 4` ends with:

    Order for week 23:
      tarpaulins: buy 167, urgent 167, homes 78, spare 0
      screws: buy 27000, urgent 27000, homes 75, spare 0
      plywood: buy 514, urgent 514, homes 38, spare 0
      timber: buy 64, urgent 64, homes 4, spare 0
      gutters: buy 1060, urgent 0, homes 0, spare 0
      sheets: buy 0, urgent 0, homes 0, spare 20
      straps: buy 0, urgent 0, homes 0, spare 0

`Coming` may hold up to 4,294,967,295 of an item, and an order with more is refused. The planner's
`-order 520` passes that limit only on an island of more than about 460,000 houses.

## Giving away
`GiveAway` records that spare goods have left the store, before or after any week:

```go
err := recovery.GiveAway(roofs.Goods{"sheets": 20})
```

- The goods leave at once, so later orders and reports count only what is left.
- No quantity may be more than that item's `Spare`. Otherwise the whole gift is refused and nothing
  changes. The error names the first such item in byte order, and how much of it is spare.
- Names and quantities are checked as a shipment's are. A quantity of 0 does nothing.

NOTES.md has the finer rules. A year of 100,000 houses takes the planner about 5 seconds and 750 MB,
and an order for them takes about half a second.

## What's proved
The proofs cover the library itself, from what it is handed to what it hands back. They don't cover
the Go code that you call, or the generated C between the two. They rely on Stet's standard library,
and assume that its sort compares only the items that it's given.

These hold for every week that the library completes. The claims are in roofs.stet, except that those
about a job's size are in plan.stet.

**Repairs**
- A recovery starts with the houses and tarpaulins that it was given, an empty store, no work done
  and no water in. A house with no roof stage starts with no tarpaulins up.
- A stage starts only when the earlier ones are finished, and takes all of its materials. It finishes
  only when all its weeks have been worked. A finished house never changes.
- Rain adds exactly its share of a stage's extra materials and weeks, and never makes a job smaller.
- The displaced are exactly the households with an unfinished stage that isn't livable, in order.
- Each field of `Statuses` is true of its house, and only an open house shows tarpaulins.

**Materials and builders**
- No item, tarpaulins included, goes to two houses or is set aside for two. Last week's store plus
  the shipments is exactly what the houses took plus what is reported as stranded.
- No more builders of a trade work than were supplied.
- Each unfinished house has one turn, in order of priority. It waits only if, when its turn comes,
  a material is short or no builder is free for it. Its turn says exactly what was missing.
- The passed-over list is exactly those who waited while someone behind was worked on, in order.
- A report lists no item with a quantity of 0.
- With `KeepBuilders`, a trade's builders go first to its stages under way that were worked on last
  week, and then to its others under way, each in order of priority. Only the rest are free to start
  one. Without it, no builder is kept.
- So with it, no half-done stage stands idle while another house starts a stage of its trade, and a
  house lacks a builder only if every builder of that trade worked. A half-done stage that was
  worked on last week stands idle only for others that were too, which is claimed of two real weeks in
  proved_builders.stet.

**Tarpaulins and rain**
- An open house with no tarpaulins, or worn-out ones, gets all that it needs if that many are left
  after any stage that it starts. Otherwise it gets none, and is told how many it lacked. No other
  house gets cover.
- What is set aside for a waiting stage never keeps its house from cover. The stage keeps as much of
  its materials as the cover leaves.
- With `SetAside`, a house that lacks cover keeps all the tarpaulins that are free, and no house
  behind it takes one, for cover or for a stage. Without it, none are kept.
- Those listed as passed over for cover are exactly those who lacked it while someone behind got it,
  in order.
- Tarpaulins are new in the week that a turn takes them, age by one week each week, and are gone
  once the roof is finished.
- The rain that gets into an open house is exactly what the formula above gives, or all of it if
  there are no tarpaulins. None gets in under a finished roof or sound tarpaulins.

**The bottleneck**, which counts only the stages' materials, and never a lack of cover
- No item holds up more homes than the bottleneck, counting as NOTES.md says. Its number of homes is
  right, and a tie goes to the first name. There is none only if no item holds up a home.
- A home whose stage lacked a material is always counted for that material.
- If there is no bottleneck, the store has enough for every waiting house's next stage at once, at
  its size before the week's rain. With `SetAside`, that leaves out any tarpaulins that a waiting
  stage found in store and then lost to its own house's cover, since its turn didn't lack them.
- Without `SetAside`, the store really has too little of the blamed item for those stages.

These hold for every order. The first two are claimed in proved.stet, and the rest in roofs.stet.
- If no week's rain is worse than forecast, then once all of `Buy` and `Coming` have arrived, no turn
  lacks a material or cover, up to and including the week after the forecast. With `Covered`, they
  have to arrive in the very next week. Nothing is promised if you buy only what is `Urgent`, since
  a livable stage ahead in the queue may take it.
- If some of an item is spare, no turn ever lacks that item, and the spare amount is never taken or
  set aside, whatever the rain, builders and policy.
- Each number is exactly as described above. The items with a line are exactly those that are needed,
  in store or coming, once each and in the order described.
- Asking for an order changes nothing, which the compiler enforces.

These hold for every gift. The first is claimed in proved_gift.stet, and the other in roofs.stet.
- Every turn of every later week is what it would have been without the gift, whatever the shipments,
  rain, builders and policy.
- Exactly what was given leaves the store and what is spare, and no house changes. So all that was
  shipped has been taken, is in store or was given away.

These hold for any call whose arguments pass Go's checks.
- A week is refused only for the wrong number of scores. Then nothing changes, and the error gives the
  true numbers of houses and scores.
- An order is refused only for the wrong number of scores, or because an item's needs add up to more
  than 2^63 - 1.
- A gift is refused exactly when it has more of some item than is spare. Then nothing changes, and the
  error gives the first such item and how much of it is spare.
- Each of the library's five calls ends, given enough memory. It can panic only in two functions that
  add to counts, `goods.add` and `Repair.weather`, whose limit is given below.

## What's only tested
- All of the Go code: its copying of each field in and out, both ends of each range, its checks of
  names, its lock, and the planner. So Go's `PassedOver` and `PassedOverForCover`, which it builds
  from the library's positions, are only tested.
- That Go frees each report, argument and recovery, and closes a recovery whose call stopped. The
  test for leaks outside the library's heap needs glibc 2.33, and is skipped without it.
- That a call with no memory for its arguments returns an error, leaks nothing and changes nothing.
  Those tests run only on Linux.
- That `goods.add` and `Repair.weather` work for counts right up to 2^56.

As a check on the claims themselves, tests/model.tests compares the reports, `Statuses`, orders and
gifts of generated recoveries with a plain model, tests/promises.tests runs weeks after an order, and
tests/gifts.tests runs them after gifts.
`stet test --scripts` runs the Go tests too. The scripts in slow/ have to be run by hand: too_large.sh
asks for an order that an `int` can't hold, and release.sh follows the build above. Each script builds
the current source in a temporary folder, and leaves a released library as it is.

## What's checked at run time
The ranges of what Go passes in, and that no count passes 2^56. The store can get there first, in
week 16,777,217 of the largest shipments. That, or a failed allocation inside the library, ends the
recovery with `ErrClosed`. An order's needs may pass 2^56.

A call that has no memory to copy its arguments for the library returns an error that says so. That
isn't `ErrClosed`, and the recovery stays open and unchanged. If Go runs out of its own memory, as it
may while it builds a report, the program still crashes, since Go can't recover from that.

# Roofs Before the Next Rains

A library, called from Go, that follows an island's damaged houses as tarpaulins age, rain worsens
the damage and shipments bring only some of what each repair needs. Your planner supplies the houses,
and each week's shipments, builders, rain and priorities. It gets back the households still
displaced, the stranded supplies and the missing item that holds up the most homes.

## Build it and try it
You need Stet, Go 1.24 or later and a C compiler.

    stet release roofs.stet --lib c -o hosts/go/roofs/lib
    cd hosts/go
    go run ./planner                       # an invented island, week by week
    go run ./planner -set-aside -weeks 52  # the same island under another policy
    go test ./...

To use it from your own module, add `require recovery v0.0.0` to go.mod, with a `replace` that points
`recovery` at hosts/go. Then import `recovery/roofs`. hosts/go/roofs/types.go explains each field.

```go
house := roofs.House{RuinMM: 900, Stages: []roofs.Stage{
	{Materials: roofs.Goods{"sheets": 20, "screws": 200}, Trade: "roofer", Weeks: 1, Roof: true},
}}
tarpaulin := roofs.Tarpaulin{Item: "tarpaulins", SoundWeeks: 12, FailingWeeks: 8}
recovery, err := roofs.New([]roofs.House{house, house}, tarpaulin)
if err != nil {
	log.Fatal(err)
}
defer recovery.Close()

report, err := recovery.Advance(roofs.Week{
	Shipments: roofs.Goods{"sheets": 500, "screws": 200},
	Builders:  roofs.Goods{"roofer": 2},
	Policy:    roofs.Policy{Scores: []int{1, 5}},
	RainMM:    40,
})
if err != nil {
	log.Fatal(err)
}
fmt.Println(report.Displaced, report.Stranded, *report.Bottleneck)
// Output: [0] map[sheets:480] {screws 1}
```

## A week
1. Shipments go into the store.
2. Each unfinished house has a turn, highest score first. It gets a week's work on its earliest
   unfinished stage if a builder of that trade is free and, for a stage that is starting, all the
   materials are there. Otherwise it waits, and its turn says what it lacked. With `SetAside`, what
   there is of its materials is then kept from the houses behind it.
3. In the same turn, a house that is still open to the rain gets new tarpaulins if it has none or
   they are worn out, and there are enough to cover it.
4. Rain gets into open houses, less what their tarpaulins keep out. Each stage that hasn't started
   grows toward its extra materials and weeks, which it reaches when `RuinMM` of rain has got in.

Tarpaulins let in nothing for their first `SoundWeeks` weeks, counting the week that they go up. In
the nth week after those, they let in `RainMM × n / (FailingWeeks + 1)`, rounded down. Once
`FailingWeeks` such weeks have passed they are worn out, and let in everything.

NOTES.md has the finer rules and the open questions. A year of 100,000 houses takes the planner
about 5 seconds and 750 MB.

## What's proved
These hold for every week that the library completes. The claims are on `Recovery.advance` in
roofs.stet, except that the one about a job's size is in plan.stet.
- A stage starts only when the earlier ones are finished, and takes all of its materials, including
  what rain has added. It finishes only when all its weeks have been worked.
- No item goes to two houses, or is set aside for two. Last week's store plus the shipments is
  exactly what the houses took plus what is reported as stranded.
- No more builders of a trade work than were supplied.
- Each unfinished house has one turn, in order of priority. It waits only if something is missing
  after the turns ahead of it, and the report gives each missing item, how many, and the missing
  builder. The passed-over list is exactly those who waited while someone behind was worked on.
- No rain gets in under a finished roof or sound tarpaulins, and more rain never makes a job smaller.
- The displaced are exactly the households with an unfinished stage that can't be lived with.
- No item was lacked by more homes than the bottleneck, whose count is right. There is none only if
  no repair lacked an item.
- A week is refused only for the wrong number of scores, and then nothing changes.

## What's only tested
- Who gets tarpaulins, how much rain gets into a house that isn't covered, how many weeks it adds,
  ties for the bottleneck and `Statuses`. Generated recoveries are compared with a plain model in
  tests/model.tests.
- All of the Go code: its checks of ranges and names, its copying, its lock and the planner.

Overflow is checked at run time. A store of more than 2^56 of one item, or a failed allocation inside
the library, ends that recovery with `ErrClosed`.

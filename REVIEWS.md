# Reviews

## 2027-01-09, at 274a54b
**No bug found.** Five gaps could hurt an office, and are listed below for the owner to decide.

### What was tried
All of it ran from Go against the released library, with a caller that isn't committed.
- 20,000 random recoveries of 20 weeks each, against a model written in Go for this review. Every
  report, status and order matched. They mixed `SetAside` and `KeepBuilders` from week to week, with
  too few builders, tied and extreme scores, the largest quantities, 520-week forecasts, tarpaulins
  as a material, odd names (NUL, accents, 300 bytes) and refused weeks in between.
- 200,000 houses with an item or a trade each, one house of 200,000 stages, and a bill of 200,000
  items, under tied, sorted, reversed and random scores. No call took over half a second.
- 100,000 recoveries open at once, and eight goroutines sharing one for 480,000 weeks. Nothing went
  missing from the shared store, and its memory didn't grow.
- The largest shipment every week, which closes the recovery in week 16,777,217, as README.md says.
  slow/too_large.sh passes.
- The planner with no houses, no weeks, bad options, a full disk and all its options together, and
  the lines that README.md and the ticket quote. It reads `-weeks 010` as 8, as Go's own flags do.

### For the owner to decide
Each of these follows the rules as they are written. The worst comes first.
1. **Giving away what is spare can't be recorded.** One house needs 100 screws and 150 arrive, so 50
   are spare. The office gives them away, but a shipment of -50 is refused. Next week's order still
   has 150 in store and 50 spare, and giving those away leaves the house short. Should a week be able
   to take goods out of the store?
2. **`KeepBuilders` can move a builder off a half-done stage.** This is NOTES.md's open question. Two
   5-week stages start in week 1, and after that there is one roofer. With scores of 1 and 2, then 2
   and 1, then 1 and 2, the roofer goes to house 1, house 0 and house 1, and neither has finished. An
   office that hires by the job can't follow that. Should last week's stage come first?
3. **`Urgent` can be 0 while a household is kept from going home.** House 0 has a livable stage of 100
   screws, and house 1, behind it, has a roof of 100. With 100 coming, `Buy` is 100, and `Urgent` and
   `Homes` are 0. When they arrive, with two roofers, house 0 takes them, and house 1 lacks 100 and
   stays displaced, even with `SetAside`. Should those two numbers allow for livable stages ahead in
   the queue? The planner's own policy puts displaced households first.
4. **A `Covered` order that is a week late can be far too small.** A bare house takes 2 tarpaulins, has
   a `RuinMM` of 100, and needs 100 screws with 100 extra. For a forecast of 100 mm, the order is 100
   screws and 2 tarpaulins. If they come in week 2, the house lacks 100 screws. README.md warns of it.
5. **A shortage of cover is never the bottleneck.** A bare house that has its screws and no roofer
   lacks 2 tarpaulins, and is ruined by that week's rain. `Bottleneck` is nil and nobody is passed over
   for cover, so only its turn, or an order, shows the shortage. An earlier ticket chose this.

## 2027-01-09, at e397cf6
**No bug found.** This review looked where the one above didn't, mostly at the boundary between Go
and C. It adds gaps 6 to 13 for the owner to decide.

### What was tried
All of it ran from Go against the released library, with a caller that isn't committed.
- Each call at 1,500 depths of a goroutine's stack, with empty and full answers, and one recovery
  passed through 20,000 short-lived threads. These also ran with `-race`, `-asan`, `cgocheck2`, no
  optimizing, static and PIE linking, the profiler on and 128 KB stacks. In each of 1,000 fresh
  processes, 16 goroutines made the first calls at once.
- Every Unicode character in a name, at eight offsets. All came back exactly, and in byte order.
- Stores drawn from 1 to over 60,000 items, which ran out and came back, against a ledger. 200,000
  long names that differ only at the end or in the middle took about a second a call.
- 30,000 islands with no cover, whose forecast came true. `Buy` finished every house with nothing
  left over, and one fewer of any item never did.
- 10,000 islands with their houses shuffled and sent through JSON, their scores stretched, and their
  arguments overwritten after `New`. The reports and orders were the same.
- Memory running out at each allocation of each call. Inside the library, it always gave `ErrClosed`.
- 400 weeks of changing reports, and 100 large recoveries in turn. Memory levelled off. After `Close`,
  glibc keeps some for each thread's arena: 21 threads that each ran 100,000 houses held 1.3 GB, or
  100 MB with `MALLOC_ARENA_MAX=1`.

### For the owner to decide
None of these breaks a written rule. The worst comes first. Each house has a `RuinMM` of 100, and
tarpaulins are sound for 12 weeks and fail for 8.

6. **`SetAside` doesn't protect a house's later stages.** House 0 has a carpenter's week and then a
   roof of 100 screws. House 1, behind it, has only that roof. 100 screws arrive, with a builder of
   each trade. House 1 takes them and goes home, and from week 2 house 0 lacks all 100. It is never
   listed as passed over. Should a house keep materials for all the stages before its return?
7. **`SetAside` can keep a house's tarpaulins from its own cover.** A bare house takes 2, and its roof
   needs 2 as a material, and screws. 2 tarpaulins arrive, with no screws, and 100 mm falls. Both stay
   in the store for a stage that can't start, and the house is ruined. Without `SetAside` it stays
   dry. An earlier ticket put the stage first. Should cover come first when the stage has to wait?
8. **A name spelled two ways is both bought and called spare.** A roof needs 20 `tôles`, and 20 arrive
   with the accent as a separate character (U+0302). The order has two lines that look alike, one with
   `Buy` 20 and one with `Spare` 20. Only types.go says that names have to match exactly. Should a
   report point out a shipped item that no house names?
9. **A house can be ruined under leaking tarpaulins beside a full store.** Its 2 are 19 weeks old, 50
   are in store, and 120 mm falls. 106 mm gets in, and its turn lacks no cover. An earlier ticket
   chose to replace them only once they are worn out.
10. **Buying a whole order may not finish a repair.** A bare house has a roof of 3 weeks, and then a
    floor of 10 plywood with 50 extra. For a forecast of one week of 20 mm, the order has 20 plywood.
    It arrives at once, builders are free, and 20 mm falls every week. In week 4 the floor lacks 10.
    README.md's promise ends with the week after the forecast, but nothing says that a forecast is
    too short for the roofs to go on.
11. **The bottleneck can send nobody home.** One displaced household lacks screws, and two that are at
    home lack gutters. The report blames gutters. An earlier ticket chose this.
12. **Running out of memory while Go copies the arguments is a panic.** With `calloc` made to fail,
    `New`, `Advance` and `Order` panic with `unsafe.Slice: ptr is nil and len is not zero`, and an
    existing recovery stays open. README.md promises `ErrClosed` only inside the library. Should this
    be an error too?
13. **README.md's build has two snags.** In a folder named `roofs (2)`, Go refuses it with `malformed
    #cgo argument`, though spaces and accents work. And test/hosts.sh, which `stet test --scripts`
    runs, replaces the released library with an unproved build, so release again before shipping.

# Reviews

## 2027-01-09, at 274a54b
**No bug found.** Five gaps could hurt an office, and are listed below for the owner to decide.

### What was tried
All of it ran from Go against the released library, with a caller that isn't committed.
- 20,000 random recoveries of 20 weeks each, against a model written in Go for this review. Every
  report, status and order matched. They mixed `SetAside` and `KeepBuilders` from week to week, with
  too few builders, tied and extreme scores, the largest quantities, 520-week forecasts, tarpaulins
  as a material, odd names (NUL, accents, 300 bytes) and refused weeks in between.
- 200,000 houses with an item or a trade each, one house of 200,000 stages, and a bill of 200,000
  items, under tied, sorted, reversed and random scores. No call took over half a second.
- 100,000 recoveries open at once, and eight goroutines sharing one for 480,000 weeks. Nothing went
  missing from the shared store, and its memory didn't grow.
- The largest shipment every week, which closes the recovery in week 16,777,217, as README.md says.
  slow/too_large.sh passes.
- The planner with no houses, no weeks, bad options, a full disk and all its options together, and
  the lines that README.md and the ticket quote. It reads `-weeks 010` as 8, as Go's own flags do.

### For the owner to decide
Each of these follows the rules as they are written. The worst comes first.
1. **Giving away what is spare can't be recorded.** One house needs 100 screws and 150 arrive, so 50
   are spare. The office gives them away, but a shipment of -50 is refused. Next week's order still
   has 150 in store and 50 spare, and giving those away leaves the house short. Should a week be able
   to take goods out of the store?
2. **`KeepBuilders` can move a builder off a half-done stage.** This is NOTES.md's open question. Two
   5-week stages start in week 1, and after that there is one roofer. With scores of 1 and 2, then 2
   and 1, then 1 and 2, the roofer goes to house 1, house 0 and house 1, and neither has finished. An
   office that hires by the job can't follow that. Should last week's stage come first?
3. **`Urgent` can be 0 while a household is kept from going home.** House 0 has a livable stage of 100
   screws, and house 1, behind it, has a roof of 100. With 100 coming, `Buy` is 100, and `Urgent` and
   `Homes` are 0. When they arrive, with two roofers, house 0 takes them, and house 1 lacks 100 and
   stays displaced, even with `SetAside`. Should those two numbers allow for livable stages ahead in
   the queue? The planner's own policy puts displaced households first.
4. **A `Covered` order that is a week late can be far too small.** A bare house takes 2 tarpaulins, has
   a `RuinMM` of 100, and needs 100 screws with 100 extra. For a forecast of 100 mm, the order is 100
   screws and 2 tarpaulins. If they come in week 2, the house lacks 100 screws. README.md warns of it.
5. **A shortage of cover is never the bottleneck.** A bare house that has its screws and no roofer
   lacks 2 tarpaulins, and is ruined by that week's rain. `Bottleneck` is nil and nobody is passed over
   for cover, so only its turn, or an order, shows the shortage. An earlier ticket chose this.

# Notes

## Open questions about the spec
- With `SetAside`, should tarpaulins hold up a home whose waiting stage found them in store, and then
  lost them to its own cover? A house takes 2, its stage needs 2 more, 2 arrive and there's no builder.
  Its turn lacks no material, so for now there's no bottleneck, though the store is 2 short. Its
  next turn lacks them, unless more arrive, and an order shows the shortage at once.

## Rules that must always hold
1. Work on my house never starts before the earlier stages are finished, or without every material.
2. Nothing is promised both to me and to a neighbour, and nothing that was shipped goes missing: it
   has been taken, is in store or was given away. That goes for tarpaulins too, whether they are taken
   or kept.
3. If I am passed over, the report says what my repair lacked, and it really was lacking.
4. No builder is sent to two houses in one week.
5. Rain never harms a house that is covered, by a finished roof or by sound tarpaulins, and never
   makes a job smaller.
6. I am listed as displaced until my house is fit to live in.
7. No item holds up more homes than the one that the report blames, and if my turn lacked an item, my
   home is counted for it.
8. With `SetAside`, no house behind mine takes a tarpaulin in a week when I lacked cover. Without it,
   if one does for its cover, I am listed.
9. If the rain is never worse than an order's forecast, then once its `Buy` and `Coming` have all
   arrived, my turn lacks no material and no cover, up to and including the week after the forecast.
   With `Covered`, they have to arrive in the very next week.
10. My house would never miss what an order calls spare, whatever the rain, builders and policy.
11. Asking for an order changes nothing, even if it is refused. Only running out of memory inside the
    library closes the recovery, as in any call.
12. With `KeepBuilders`, my half-done stage never stands idle while another house starts a stage of
    the same trade.
13. Giving away changes no later turn, and a gift that is refused changes nothing.
14. What is set aside for my waiting stage never keeps me from cover.
15. With `KeepBuilders`, if my half-done stage was worked on last week, it never stands idle while one
    of its trade that stood idle goes on.

## Other rules
- A house gets at most one builder and one stage in a week, so its next stage starts the week after.
- A stage under way keeps its materials. Without `KeepBuilders` it doesn't keep its builder, who goes
  to a higher priority if one needs that trade.
- With `KeepBuilders`, a trade's builders go first to the stages that are under way as the week begins,
  even those that stood idle last week. Only the rest can start a stage. If there are too few, they go
  first to those that were worked on last week and then to the others, each in order of priority, and
  the rest wait and lack a builder.
- A builder is kept for a stage, and not for a house. One who finishes a stage is free from the next
  week. The policy chooses each week whether builders are kept.
- A stage's size is settled on the day that it starts. Rain doesn't undo a stage that has started.
- The store is dry. Rain spoils only houses.
- The policy chooses each week whether anything is set aside. What is set aside is shared out afresh
  each week, so a change of priorities frees it.
- Materials are set aside for a house that lacks only a builder too. No builder is kept for a stage
  that hasn't started.
- With `SetAside`, a house that is due tarpaulins and can't get enough keeps those that are free from
  all the houses behind it, for their cover and their stages alike. Its own stage goes first only if it
  starts. `TarpaulinsSetAside` is what was kept for its cover, and `Lack.SetAside` is the stage's alone.
- `PassedOverForCover` lists, in order of priority, the turns that lacked tarpaulins while a house
  behind took some for cover, whether or not they got work. The planner prints how many there are, in
  a week that has any.
- Stranded is all that is left in the store, including the materials and tarpaulins that are set aside.
- With `SetAside`, an item holds up the homes whose turns lacked it.
- Without it, each item is counted on its own. Begin with what is stranded of it, and go through the
  houses that waited, in order of priority. Each needs what its stage needed at its turn, before the
  week's rain, and a stage under way needs nothing. If what is left covers the need, deduct it,
  whatever else the house lacked. Otherwise the item holds up that home, and nothing is deducted.
  This count gives and keeps nothing.
- The bottleneck is the item that holds up the most homes, whether or not their households are
  displaced. A tie goes to the first name in byte order. A lack of cover doesn't count, but a stage
  that lacks tarpaulins as a material does, even if they were kept for another house's cover.
- Tarpaulins are replaced once they are worn out. One that only leaks stays up, even if there are spares.
- Each week's leak is rounded down, and the fractions aren't carried over.
- A household puts up its own tarpaulins, with no builder. They aren't recovered when the roof is on.
- Only an open house has tarpaulins up. One that starts with no roof stage has none, even if it is
  given as `Tarped`.
- Rain is no worse than a forecast only if that is so in each week. The same total in other weeks
  may meet older tarpaulins.
- With `Covered`, a house whose `Tarpaulins` is 0 still gets none, and any that it has go on ageing.
- An order's `Homes` counts any house whose share isn't covered, even one that is lived in and needs
  only cover.
- An order is refused if an item's three needs add up to more than 2^63 - 1, which Go's `int` can't
  hold. The recovery stays open.
- The planner's order is headed with the week after its forecast, even if it has no lines.
- The planner exits with 2 for a command line that it can't obey in full, and with 1 if a week or the
  order fails, or its report can't be written.

# Notes

## Rules that must always hold
1. Work on my house never starts before the earlier stages are finished, or without every material.
2. No item or builder is promised both to me and to a neighbour in one week, whether it is taken or set
   aside. Nothing that was shipped goes missing: it has been taken, is in store or was given away.
3. If I am passed over, for work or for cover, I am listed. The report says what I lacked, and it
   really was lacking.
4. Rain never harms a house that is covered, by a finished roof or by sound tarpaulins, and never
   makes a job smaller.
5. I am listed as displaced until my house is fit to live in.
6. No item holds up more homes than the one that the report blames, and if my stage lacked an item, my
   home is counted for it.
7. With `SetAside`, if I lack cover, no house behind mine takes a tarpaulin that week, and none is set
   aside for my own waiting stage.
8. With `KeepBuilders`, my stage under way never stands idle while another house starts a stage of the
   same trade. If mine was worked on last week, it stands idle only for others that were too.
9. If the rain is never worse than an order's forecast, then once its `Buy` and `Coming` have all
   arrived, my turn lacks no material and no cover, up to and including the week after the forecast.
   With `Covered`, they have to arrive in the very next week.
10. My house would never miss what an order calls spare, whatever the rain, builders and policy, so
    giving it away changes no later turn.
11. Asking for an order changes nothing, and nor does any call that is refused. Only running out of
    memory inside the library closes the recovery during an order.

## Other rules
- A house gets at most one builder and one stage in a week, so its next stage starts the week after.
- A stage's size is settled on the day that it starts, and it keeps its materials even if it then
  stands idle. Rain spoils neither a stage that has started nor anything in the store.
- What is set aside is shared out afresh each week, so a change of priorities frees it. A house that
  lacks only a builder sets materials aside too, but no builder is set aside for a stage that hasn't
  started. `TarpaulinsSetAside` is what was kept for a house's cover, and `Lack.SetAside` is what was
  kept for its stage. Both count as stranded.
- Those passed over are listed in order of priority. A house can be passed over for cover even if it
  got work, and the planner prints how many were, in a week that has any.
- Without `SetAside`, the bottleneck counts each item on its own. Begin with what is stranded of it,
  and go through the houses that waited, in order of priority. Each needs what its stage needed at its
  turn, before the week's rain, and a stage under way needs nothing. If what is left covers the need,
  deduct it, whatever else the house lacked. Otherwise the item holds up that home, and nothing is
  deducted. This count gives and keeps nothing.
- The bottleneck and an order's `Homes` count a home whether or not its household is displaced. A stage
  that lacks tarpaulins as a material counts for the bottleneck, even if they were kept for another
  house's cover.
- A tarpaulin that only leaks stays up, even if there are more in store. The fractions that are rounded
  off a week's leak aren't carried over.
- A household puts up its own tarpaulins, with no builder. They aren't recovered when the roof is on.
- Rain is no worse than a forecast only if that is so in each week. The same total in other weeks
  may meet older tarpaulins.
- With `Covered`, a house whose `Tarpaulins` is 0 still gets none, and any that it has go on ageing.
- The planner's order is headed with the week after its forecast, even if it has no lines.
- The planner exits with 2 for a command line that it can't obey in full, and with 1 if a week or the
  order fails, or its report can't be written.

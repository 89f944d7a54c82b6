# Notes

## Open questions about the spec
- **Does rain spoil supplies too?** Here it spoils only houses. The office's store is taken to be dry.
- **Is anything kept back for a household that is passed over?** If not, a large repair can wait for
  ever behind small ones. If so, supplies lie idle. The planner's policy chooses, each week.
- **What counts as stranded?** Here it is everything still in the store after each house has had its
  turn, whether it waits for another item, waits for a builder or is wanted by nobody.

## Rules that must always hold
1. Work on my house never starts before the earlier stages are finished, or without every material.
2. Nothing is promised both to me and to a neighbour, and nothing that was shipped goes missing.
3. If I am passed over, the report says what my repair lacked, and it really was lacking.
4. No builder is sent to two houses in one week.
5. Rain never harms a house that is covered, by a finished roof or by sound tarpaulins, and never
   makes a job smaller.
6. I am listed as displaced until my house is fit to live in.
7. No missing item holds up more homes than the one that the report blames.

## Other rules
- A house gets at most one builder and one stage in a week, so its next stage starts the week after.
- A stage under way keeps its materials, but not its builder, who goes to a higher priority if one
  needs that trade.
- A stage's size is settled on the day that it starts. Rain doesn't undo a stage that has started.
- A lack is measured at the house's own turn, and only for its next stage. So while builders are what
  is short, an item that will soon run out may not show as the bottleneck.
- The bottleneck counts every repair that lacked the item, even if it lacked other things too or its
  household is already home. A lack of tarpaulins for cover is reported on the turn, and isn't counted.
- Materials are set aside for a house that lacks only a builder too. They are shared out afresh each
  week, so a change of priorities frees them. Builders and tarpaulins for cover are never set aside.
- A household puts up its own tarpaulins, with no builder. They aren't recovered when the roof is on.
- Only an open house has tarpaulins up. One that starts with no roof stage has none, even if it is
  given as `Tarped`.

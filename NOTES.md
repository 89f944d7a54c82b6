# Notes

## Open questions about the spec
- **Does rain spoil supplies too?** Here it spoils only houses. The office's store is taken to be dry.
- **Is anything kept back for a household that is passed over?** If not, a large repair can wait for
  ever behind small ones. If so, supplies lie idle. The planner's policy chooses, each week.
- **What counts as stranded?** Here it is everything still in the store after each house has had its
  turn, whether it waits for another item, waits for a builder or is wanted by nobody. So it
  includes what is set aside, which a house further back may have been able to use.
- **Should the bottleneck look past a shortage of builders?** Here a lack is measured at the house's
  own turn, for its next stage, against a store that the houses waiting ahead haven't drawn on unless
  materials are set aside. In the planner's week 18, 104 homes wait only for a roofer, and will need
  37,600 screws from a store of 7,900, yet the report blames gutters. It could instead count the homes
  that the store can't serve together.
- **Should the bottleneck count only displaced households?** Here it counts every repair that lacked
  the item, even if it lacked other things too or its household is home. The 48 homes that wait for
  gutters in that week are all lived in, while 152 households are displaced.
- **Is a household passed over when tarpaulins go to one behind it?** Here it isn't, though its turn
  says how many it lacked, and they don't count toward the bottleneck. They are never set aside for
  cover. So with 2 a week, the first house in the queue, which needs 3, stays bare while others take them.
- **Should a leaking tarpaulin be replaced when there are spares?** Here it is replaced only once it's
  worn out, so a house can take in most of the rain while tarpaulins are reported as stranded. Spares
  could go to such houses once the bare ones have theirs, leaving fewer for later weeks.
- **Should a drizzle add up?** Here each week's leak is rounded down, so 1 mm a week never gets through
  a failing tarpaulin. Carrying the fractions would add less than 1 mm for each failing week.

## Rules that must always hold
1. Work on my house never starts before the earlier stages are finished, or without every material.
2. Nothing is promised both to me and to a neighbour, and nothing that was shipped goes missing.
3. If I am passed over, the report says what my repair lacked, and it really was lacking.
4. No builder is sent to two houses in one week.
5. Rain never harms a house that is covered, by a finished roof or by sound tarpaulins, and never
   makes a job smaller.
6. I am listed as displaced until my house is fit to live in.
7. No missing item holds up more homes than the one that the report blames.

## Other rules
- A house gets at most one builder and one stage in a week, so its next stage starts the week after.
- A stage under way keeps its materials, but not its builder, who goes to a higher priority if one
  needs that trade.
- A stage's size is settled on the day that it starts. Rain doesn't undo a stage that has started.
- Materials are set aside for a house that lacks only a builder too. They are shared out afresh each
  week, so a change of priorities frees them. Builders and tarpaulins for cover are never set aside.
- A household puts up its own tarpaulins, with no builder. They aren't recovered when the roof is on.
- Only an open house has tarpaulins up. One that starts with no roof stage has none, even if it is
  given as `Tarped`.
- The planner exits with 2 for a command line that it can't obey in full, and with 1 if a week fails
  or its report can't be written.

// The promises of an order or a gift are about the weeks that follow it. So each is claimed here,
// of a function that makes a real one and then runs real weeks. Nothing calls these functions.

part proved_builders, proved_enough, proved_gift, proved_spare, proved_week

import ./builders
import ./depot { Depot }
import ./forecast { leaks, life, times_due, water, wear }
import ./goods { Goods, Lot, count }
import ./needs { Prospect }
import ./order { Line, Outlook }
import ./plan { RuinDepth, Stage, needed_by }
import ./queue { is_covered_fairly, is_fair, kept, taken }
import ./repair { Repair, Standing }
import ./report { Report, Turn }
import ./roofs { Recovery }
import ./rules { is_ranked }
import ./spare { at_most, may_need_cover }
import ./tarpaulin { Tarpaulin }
import ./week { Week }

// An order, and the reports of the weeks after it.
pub data Story { lines: List<Line>, reports: List<Report> }

// True if no turn lacked this item, as a material or for cover.
spec fn nobody_lacks(turns: [Turn], item: Str, kind: Tarpaulin) -> Bool {
  every turn in turns {
    turn.work.lacked(item) == 0 and (item != kind.item or turn.tarpaulins.lacked == 0)
  }
}

// True if these weeks brought all that the order says to buy, and all that was coming.
spec fn has_arrived(lines: [Line], weeks: [Week]) -> Bool {
  every line in lines { shipped(weeks, line.item) >= line.buy + line.coming }
}

spec fn shipped(weeks: [Week], item: Str) -> Int {
  weeks.sum(week => goods.total(week.shipments, item))
}

// True if an order promises that nothing is lacked in the week at this position.
spec fn is_promised(at: Size, lines: [Line], outlook: Outlook, weeks: [Week]) -> Bool {
  is_on_course(at, lines, outlook, weeks) and has_arrived(lines, weeks[..at + 1])
}

// True if that week is no later than the week after the forecast, the rain before it was never
// worse than forecast, and an order that counts on cover arrived in the very first week.
spec fn is_on_course(at: Size, lines: [Line], outlook: Outlook, weeks: [Week]) -> Bool {
  at < weeks.size
    and at <= outlook.rain_mm.size
    and (every earlier in 0..at { weeks[earlier].rain_mm <= outlook.rain_mm[earlier] })
    and (not outlook.is_covered or has_arrived(lines, weeks[..1]))
}

// Once an order has arrived, nobody lacks anything, whatever the builders and the policy.
pub fn an_order_is_enough(take recovery: Recovery, outlook: Outlook, weeks: [Week]) -> Story {
  spec kind = old recovery.tarpaulin
  claim if succeeds {
    result.reports.size == weeks.size and every at, outcome in result.reports {
      if is_promised(at, result.lines, outlook, weeks) { nothing_is_lacked(outcome, kind) }
    }
  }

  lines = recovery.order(outlook)
  var reports = List<Report>(), prospect = outlook.prospect(recovery.tarpaulin)
  for at, week in weeks {
    invariant prospect.rain_mm == outlook.rain_mm[min(at, outlook.rain_mm.size)..]

    // Whatever the store is short of is still on its way.
    invariant if is_on_course(at, lines, outlook, weeks) {
      every item: Text {
        short = short_of(recovery, prospect, item) + shipped(weeks[..at], item)
        short <= 0 or any line in lines { line.item == item and short <= line.buy + line.coming }
      }
    }

    prove if is_promised(at, lines, outlook, weeks) { is_supplied(recovery, prospect, week) }
    prove if outlook.is_covered and is_on_course(at, lines, outlook, weeks) {
      is_promised(at, lines, outlook, weeks)
    }

    reports.push(advance_through(edit prospect, edit recovery, week))
  }

  Story { lines, reports }
}

spec fn nothing_is_lacked(outcome: Report, kind: Tarpaulin) -> Bool {
  every item: Text { nobody_lacks(outcome.turns, item, kind) }
}

// Whatever the weeks bring, nobody lacks an item of which some is spare, and that much of it is
// never taken or set aside.
pub fn spare_is_never_missed(take recovery: Recovery, outlook: Outlook, weeks: [Week]) -> Story {
  spec kind = old recovery.tarpaulin
  claim if succeeds {
    result.reports.size == weeks.size and every outcome in result.reports {
      every line in result.lines {
        line.spare == 0 or leaves(outcome, line.item, line.spare, kind)
      }
    }
  }

  lines = recovery.order(outlook)
  var reports = List<Report>()
  for week in weeks {
    invariant every line in lines { line.spare <= recovery.spare_of(line.item) }

    reports.push(advance_past_spare(edit recovery, week))
  }

  Story { lines, reports }
}

// True if nobody lacked this item, and this much of it was neither taken nor set aside.
spec fn leaves(outcome: Report, item: Str, quantity: Int, kind: Tarpaulin) -> Bool {
  nobody_lacks(outcome.turns, item, kind)
    and count(outcome.stranded, item) - kept(outcome.turns, item, kind) >= quantity
}

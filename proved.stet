// An order's promises are about the weeks that follow it. So each is claimed here, of a function
// that asks for a real order and then runs real weeks. Nothing calls these functions.

part proved_spare, proved_week

import ./goods { Goods, count }
import ./order { Line, Outlook }
import ./plan { RuinDepth, Stage, needed_by }
import ./queue { is_covered_fairly, is_fair, kept, taken }
import ./repair { Depot, Repair }
import ./report { Report, Turn }
import ./roofs { Recovery, Week }
import ./spare { at_most, may_need_cover }
import ./tarpaulin { Tarpaulin }

// An order, and the reports of the weeks after it.
pub data Story { lines: List<Line>, reports: List<Report> }

// True if no turn lacked this item, as a material or for cover.
spec fn nobody_lacks(turns: [Turn], item: Str, kind: Tarpaulin) -> Bool {
  every turn in turns {
    turn.work.lacked(item) == 0 and (item != kind.item or turn.tarpaulins.lacked == 0)
  }
}

// Whatever the weeks bring, nobody lacks an item of which some is spare, and that much of it is
// never taken or set aside.
pub fn spare_is_never_missed(take recovery: Recovery, outlook: Outlook, weeks: [Week]) -> Story {
  spec kind = old recovery.tarpaulin
  claim if succeeds {
    result.reports.size == weeks.size and every outcome in result.reports {
      every line in result.lines {
        line.spare == 0 or leaves(outcome, line.item, line.spare, kind)
      }
    }
  }

  lines = recovery.order(outlook)
  var reports = List<Report>()
  for at, week in weeks {
    invariant reports.size == at and identical(recovery.tarpaulin, kind)
    invariant every line in lines { line.spare <= spare_in(recovery, line.item) }
    invariant every outcome in reports {
      every line in lines {
        line.spare == 0 or leaves(outcome, line.item, line.spare, kind)
      }
    }

    reports.push(advance_past_spare(edit recovery, week))
  }

  Story { lines, reports }
}

// True if nobody lacked this item, and this much of it was neither taken nor set aside.
spec fn leaves(outcome: Report, item: Str, quantity: Int, kind: Tarpaulin) -> Bool {
  nobody_lacks(outcome.turns, item, kind)
    and count(outcome.stranded, item) - kept(outcome.turns, item, kind) >= quantity
}

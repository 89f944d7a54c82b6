// The promises that take more than one call to state: those of an order, a gift and a kept builder.
// Each is claimed here, of a function that makes the real calls. Nothing calls these functions. The
// parts in proofs/ hold only the steps of their proofs.

part proofs/gift, proofs/one_week, proofs/order, proofs/spare

import ./depot { Depot }
import ./forecast { leaks, life, times_due, water, wear }
import ./goods { Goods, Lot, count }
import ./needs { Prospect }
import ./order { Line, Outlook }
import ./plan { RuinDepth, Stage, needed_by }
import ./queue { is_covered_fairly, is_fair, kept, taken }
import ./repair { Repair, Standing }
import ./report { Report, Turn }
import ./roofs { Recovery }
import ./rules { are_for_different_houses, is_ranked }
import ./spare { at_most, may_need_cover }
import ./tarpaulin { Tarpaulin }
import ./week { Week }

// An order, and the reports of the weeks after it.
pub data Story { lines: List<Line>, reports: List<Report> }

// True if no turn lacked this item, as a material or for cover.
spec fn nobody_lacks(turns: [Turn], item: Str, kind: Tarpaulin) -> Bool {
  every turn in turns {
    turn.work.lacked(item) == 0 and (item != kind.item or turn.tarpaulins.lacked == 0)
  }
}

// True if these weeks brought all that the order says to buy, and all that was coming.
spec fn has_arrived(lines: [Line], weeks: [Week]) -> Bool {
  every line in lines { shipped(weeks, line.item) >= line.buy + line.coming }
}

spec fn shipped(weeks: [Week], item: Str) -> Int {
  weeks.sum(week => goods.total(week.shipments, item))
}

// True if an order promises that nothing is lacked in the week at this position.
spec fn is_promised(at: Size, lines: [Line], outlook: Outlook, weeks: [Week]) -> Bool {
  is_on_course(at, lines, outlook, weeks) and has_arrived(lines, weeks[..at + 1])
}

// True if that week is no later than the week after the forecast, the rain before it was never
// worse than forecast, and an order that counts on cover arrived in the very first week.
spec fn is_on_course(at: Size, lines: [Line], outlook: Outlook, weeks: [Week]) -> Bool {
  at < weeks.size
    and at <= outlook.rain_mm.size
    and (every earlier in 0..at { weeks[earlier].rain_mm <= outlook.rain_mm[earlier] })
    and (not outlook.is_covered or has_arrived(lines, weeks[..1]))
}

// Once an order has arrived, nobody lacks anything, whatever the builders and the policy.
pub fn an_order_is_enough(take recovery: Recovery, outlook: Outlook, weeks: [Week]) -> Story {
  spec kind = old recovery.tarpaulin
  claim if succeeds {
    result.reports.size == weeks.size and every at, outcome in result.reports {
      if is_promised(at, result.lines, outlook, weeks) { nothing_is_lacked(outcome, kind) }
    }
  }

  lines = recovery.order(outlook)
  var reports = List<Report>(), prospect = outlook.prospect(recovery.tarpaulin)
  for at, week in weeks {
    invariant prospect.rain_mm == outlook.rain_mm[min(at, outlook.rain_mm.size)..]

    // Whatever the store is short of is still on its way.
    invariant if is_on_course(at, lines, outlook, weeks) {
      every item: Text {
        short = short_of(recovery, prospect, item) + shipped(weeks[..at], item)
        short <= 0 or any line in lines { line.item == item and short <= line.buy + line.coming }
      }
    }

    prove if is_promised(at, lines, outlook, weeks) { is_supplied(recovery, prospect, week) }
    prove if outlook.is_covered and is_on_course(at, lines, outlook, weeks) {
      is_promised(at, lines, outlook, weeks)
    }

    reports.push(advance_through(edit prospect, edit recovery, week))
  }

  Story { lines, reports }
}

spec fn nothing_is_lacked(outcome: Report, kind: Tarpaulin) -> Bool {
  every item: Text { nobody_lacks(outcome.turns, item, kind) }
}

// Whatever the weeks bring, nobody lacks an item of which some is spare, and that much of it is
// never taken or set aside.
pub fn spare_is_never_missed(take recovery: Recovery, outlook: Outlook, weeks: [Week]) -> Story {
  spec kind = old recovery.tarpaulin
  claim if succeeds {
    result.reports.size == weeks.size and every outcome in result.reports {
      every line in result.lines {
        line.spare == 0 or leaves(outcome, line.item, line.spare, kind)
      }
    }
  }

  lines = recovery.order(outlook)
  var reports = List<Report>()
  for week in weeks {
    invariant every line in lines { line.spare <= recovery.spare_of(line.item) }

    reports.push(run_week(edit recovery, week))
  }

  Story { lines, reports }
}

// True if nobody lacked this item, and this much of it was neither taken nor set aside.
spec fn leaves(outcome: Report, item: Str, quantity: Int, kind: Tarpaulin) -> Bool {
  nobody_lacks(outcome.turns, item, kind)
    and count(outcome.stranded, item) - kept(outcome.turns, item, kind) >= quantity
}

// One week's reports, in an office that gave something away and in one that kept it.
pub data Twins { giver: Report, keeper: Report }

// Whatever the weeks bring, their turns after a gift are those that they would have had without it.
pub fn a_gift_changes_no_turn(take keeper: Recovery, gift: [Lot], weeks: [Week]) -> List<Twins> {
  claim if succeeds {
    result.size == weeks.size
      and every twins in result { are_the_same(twins.giver.turns, twins.keeper.turns) }
  }

  var giver = copy keeper, reports = List<Twins>()
  giver.give_away(gift)
  for week in weeks { reports.push(advance_both(edit giver, edit keeper, week)) }

  reports
}

spec fn is_the_same(a: Turn, b: Turn) -> Bool {
  a.house == b.house
    and a.stage == b.stage
    and a.finishes_stage == b.finishes_stage
    and a.tarpaulins == b.tarpaulins
    and (a.work is :started(_)) == (b.work is :started(_))
    and (a.work is :continued) == (b.work is :continued)
    and if a.work is :waited(lack) {
      b.work is :waited(other) and lack.builder == other.builder
    } else {
      true
    }
    and every item: Text {
      a.work.taken(item) == b.work.taken(item)
        and a.work.lacked(item) == b.work.lacked(item)
        and a.work.kept(item) == b.work.kept(item)
    }
}

spec fn are_the_same(a: [Turn], b: [Turn]) -> Bool {
  a.size == b.size and every at, turn in a { is_the_same(turn, b[at]) }
}

pub data Fortnight { first: Report, second: Report }

// A stage under way that was worked on last week stands idle only for others that were too.
pub fn a_kept_builder_stays(take recovery: Recovery, first: Week, second: Week) -> Fortnight {
  spec repairs = old recovery.repairs
  claim if succeeds and second.policy.keeps_builders {
    every idle in result.second.turns {
      every busy in result.second.turns {
        if idle.work is :waited(_)
            and busy.work is not :waited(_)
            and trade_of(idle, repairs) == trade_of(busy, repairs)
            and is_active_after(idle.house, result.first) {
          is_active_after(busy.house, result.first)
        }
      }
    }
  }

  last_week = recovery.advance(first)
  spec between = recovery.repairs
  prove every house, repair in between {
    identical(repair.house, repairs[house].house)
      and is_active_after(house, last_week) == (repair.standing is :active)
  }

  this_week = recovery.advance(second)
  prove every turn in this_week.turns {
    trade = between[turn.house].house.stages[turn.stage].trade
    not second.policy.keeps_builders or rules.none_is_moved(this_week.turns, between, trade)
  }

  Fortnight { first: last_week, second: this_week }
}

spec fn trade_of(turn: Turn, repairs: [Repair]) -> Str {
  repair = repairs.get(turn.house) else return ""
  if repair.house.stages.get(turn.stage) is some(stage) { stage.trade } else { "" }
}

// True if this house's stage was worked on in that week, and not finished.
spec fn is_active_after(house: Size, outcome: Report) -> Bool {
  any turn in outcome.turns {
    turn.house == house and turn.work is not :waited(_) and not turn.finishes_stage
  }
}

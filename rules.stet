// The rules of a week, which `Recovery.advance` claims. None of this runs.
// `before` and `after` are the recovery as the week begins and ends.

part proofs/bottleneck, proofs/kept_builders

import ./bottleneck
import ./depot { Depot, ahead_of }
import ./goods { Goods, count }
import ./queue {
  at_work, is_covered_fairly, is_covered_in_order, is_fair, kept, outranks, taken, turns_of,
}
import ./repair { Repair }
import ./report { Report, Turn }
import ./roofs { Recovery }
import ./tally
import ./tarpaulin { Tarpaulin }
import ./week { Week }

// Each unfinished house has one turn, in order of priority, and no other house has any.
pub spec fn turns_go_by_priority(turns: [Turn], repairs: [Repair], scores: [Int]) -> Bool {
  (every turn in turns {
    turn.house < repairs.size and not repairs[turn.house].is_finished()
  })
    and (every house, repair in repairs {
      repair.is_finished() or any turn in turns { turn.house == house }
    })
    and is_ranked(turns, scores)
}

pub spec fn is_ranked(turns: [Turn], scores: [Int]) -> Bool {
  every at, turn in turns {
    every ahead in turns[..at] { outranks(scores, ahead.house, turn.house) }
  }
}

// True if each turn is for one of this many houses, and no two are for the same.
pub spec fn are_for_different_houses(turns: [Turn], houses: Int) -> Bool {
  every i in 0..turns.size {
    turns[i].house < houses and every j in 0..i { turns[j].house != turns[i].house }
  }
}

// A house's stages advance only as its turn says, and a finished house never changes.
pub spec fn stages_advance_as_told(turns: [Turn], before: [Repair], after: [Repair]) -> Bool {
  after.size == before.size
    and (every turn in turns {
      turn.house < before.size and turn.describes(before[turn.house], after[turn.house])
    })
    and every house, repair in before {
      if repair.is_finished() { identical(after[house], repair) }
    }
}

// A stage starts only with all its materials, and a house that waits is told what it lacked.
pub spec fn work_is_shared_fairly(turns: [Turn], opening: Depot, before: Recovery) -> Bool {
  every at, turn in turns {
    turn.work.has_no_zeros()
      and is_fair(turn, turns[..at], opening, before.repairs, before.tarpaulin)
  }
}

// Nothing is promised twice, and nothing goes missing.
pub spec fn books_balance(outcome: Report, before: Recovery, week: Week, after: Recovery) -> Bool {
  goods.has_no_zeros(outcome.stranded) and every item: Text {
    left = count(after.stock, item)
    count(before.stock, item) + goods.total(week.shipments, item)
        == taken(outcome.turns, item, before.tarpaulin) + left
      and kept(outcome.turns, item, before.tarpaulin) <= left == count(outcome.stranded, item)
  }
}

// No builder is sent to two houses. If builders are kept, the stages under way have the first call
// on them. So none of those stands idle for a new stage, nor last week's for one that stood idle,
// and no builder does while a house lacks one.
pub spec fn builders_follow_the_policy(turns: [Turn], repairs: [Repair], week: Week) -> Bool {
  every trade: Text {
    supplied = goods.total(week.builders, trade)
    at_work(turns, repairs, trade) <= supplied
      and if week.policy.keeps_builders {
        are_kept(turns, repairs, trade, supplied)
          and none_is_abandoned(turns, repairs, trade)
          and none_is_moved(turns, repairs, trade)
          and none_is_wasted(turns, repairs, trade, supplied)
      }
  }
}

// True if a trade's builders went to its active stages and then to its paused ones, each in
// order of priority, and only those that no such stage needs were free to start one.
spec fn are_kept(turns: [Turn], repairs: [Repair], trade: Str, supplied: Int) -> Bool {
  every at, turn in turns {
    if turn.is_for(trade, repairs) {
      standing = repairs[turn.house].standing
      left =
        supplied - ahead_of(standing, other => repairs.count(repair => repair.stands(other, trade)))
      if standing is :unstarted {
        turn.work.lacks_builder() == (started(turns[..at], repairs, trade) >= left)
      } else {
        (turn.work is :continued) == (turns_of(turns[..at], repairs, standing, trade) < left)
      }
    }
  }
}

// True if no stage of this trade that was under way stood idle while another was started.
spec fn none_is_abandoned(turns: [Turn], repairs: [Repair], trade: Str) -> Bool {
  every idle in turns {
    if idle.work is :waited(_)
        and repairs.get(idle.house) is some(repair)
        and repair.standing is not :unstarted
        and repair.trade() == trade {
      every other in turns {
        not (other.work is :started(_) and other.is_for(trade, repairs))
      }
    }
  }
}

// True if an active stage of this trade stood idle only for other active ones.
pub spec fn none_is_moved(turns: [Turn], repairs: [Repair], trade: Str) -> Bool {
  every idle in turns {
    if idle.work is :waited(_)
        and repairs.get(idle.house) is some(repair)
        and repair.stands(:active, trade) {
      every other in turns {
        if other.work is not :waited(_) and other.is_for(trade, repairs) {
          repairs[other.house].standing is :active
        }
      }
    }
  }
}

// True if a house was told that it lacked this trade only when all its builders worked.
spec fn none_is_wasted(turns: [Turn], repairs: [Repair], trade: Str, supplied: Int) -> Bool {
  every turn in turns {
    if turn.work.lacks_builder() and turn.is_for(trade, repairs) {
      at_work(turns, repairs, trade) == supplied
    }
  }
}

// How many stages of a trade were started in these turns, given the repairs as the week began.
spec fn started(turns: [Turn], repairs: [Repair], trade: Str) -> Int {
  turns.count(turn => turn.work is :started(_) and turn.is_for(trade, repairs))
}

pub spec fn cover_is_shared_fairly(
  turns: [Turn],
  opening: Depot,
  before: Recovery,
  after: Recovery,
) -> Bool {
  kind = before.tarpaulin

  // An open house with no tarpaulins, or worn-out ones, gets new ones if enough are left.
  goes_where_due = every at, turn in turns {
    is_covered_fairly(turn, turns[..at], opening, before.repairs, kind)
  }

  // If things are set aside, no tarpaulin goes to a house behind one that lacked cover.
  goes_in_order = not opening.sets_aside or is_covered_in_order(turns, kind)

  // What is set aside for a house's own stage never keeps it from cover.
  comes_first = every turn in turns {
    turn.tarpaulins.lacked == 0 or turn.work.kept(kind.item) == 0
  }

  // No tarpaulin is wasted on a house that would have stayed dry without it.
  is_not_wasted = every turn in turns {
    if stays_dry(turn.house, before, after) { turn.tarpaulins.taken == 0 }
  }

  goes_where_due and goes_in_order and comes_first and is_not_wasted
}

// True if a house began the week under sound tarpaulins, or ends it with a roof.
spec fn stays_dry(house: Size, before: Recovery, after: Recovery) -> Bool {
  was = before.repairs.get(house) else return false
  now = after.repairs.get(house) else return false
  now.has_roof() or (was.tarpaulin_age is some(age) and age < before.tarpaulin.sound_weeks)
}

pub spec fn cover_keeps_out_rain(
  turns: [Turn],
  before: Recovery,
  rain_mm: u16,
  after: Recovery,
) -> Bool {
  // The rain meets the tarpaulins that the turn took, or else last week's, and they age by a week.
  // None gets past those that were just put up.
  meets_the_cover = every turn in turns {
    before.repairs.get(turn.house) is some(was)
      and after.repairs.get(turn.house) is some(now)
      and now.is_rained_on(was.water_mm, turn.tarpaulin_age(was), before.tarpaulin, rain_mm)
      and (turn.tarpaulins.taken == 0 or now.water_mm == was.water_mm)
  }

  // Whatever a leak's formula, no house dries out or takes in more rain than fell, and none gets
  // wetter under a roof or sound tarpaulins.
  is_within_bounds = every house, now in after.repairs {
    most_mm = if stays_dry(house, before, after) { 0 } else { Int(rain_mm) }
    before.repairs.get(house) is some(was) and 0 <= now.water_mm - was.water_mm <= most_mm
  }

  meets_the_cover and is_within_bounds
}

// Those who were passed over, for work or for cover, and those still displaced, are listed exactly.
pub spec fn households_are_listed(outcome: Report, after: [Repair]) -> Bool {
  report.lists_passed_over(outcome.passed_over, outcome.turns)
    and report.lists_passed_over_for_cover(outcome.passed_over_for_cover, outcome.turns)
    and report.lists_displaced(outcome.displaced, after)
}

pub spec fn the_right_item_is_blamed(outcome: Report, before: Recovery, sets_aside: Bool) -> Bool {
  (turns, repairs, stranded) = (outcome.turns, before.repairs, outcome.stranded)
  is_the_worst = bottleneck.is_worst(outcome.bottleneck, turns, repairs, stranded, sets_aside)

  // A home whose turn lacked an item is counted for it...
  counts_each_lack = sets_aside or every at, turn in turns {
    every item: Text {
      left = tally.left_after(bottleneck.shares(turns, item, repairs)[..at], count(stranded, item))
      if turn.work.lacked(item) > 0 { turn.awaits(item, repairs) > left }
    }
  }

  // ...so no item was lacked by more homes than are blamed.
  outnumbers_each_lack = every item: Text {
    bottleneck.homes_lacking(turns, item) <= (outcome.bottleneck?.homes else 0)
  }

  // A shortage never goes unreported, unless things are set aside and a house's own cover made it
  // after its stage's lack was settled...
  misses_no_shortage = outcome.bottleneck is not none or every item: Text {
    lost = if sets_aside { queue.lost_to_cover(turns, item, repairs, before.tarpaulin) } else { 0 }
    bottleneck.awaited(turns, item, repairs) <= count(stranded, item) + lost
  }

  // ...and with nothing set aside, the office is never told to order what it has enough of.
  is_a_shortage = if not sets_aside and outcome.bottleneck is some(worst) {
    bottleneck.awaited(turns, worst.item, repairs) > count(stranded, worst.item)
  } else {
    true
  }

  is_the_worst
    and counts_each_lack
    and outnumbers_each_lack
    and misses_no_shortage
    and is_a_shortage
}

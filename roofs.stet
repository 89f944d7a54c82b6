// Follows an island's damaged houses, week by week, as they are repaired. Houses and stages are
// known by their positions in the lists that the planner gave, counting from 0.

import ./builders
import ./depot { Depot }
import ./goods { Goods, Lot, count }
import ./needs { TooLarge }
import ./order { Line, Outlook }
import ./plan { House }
import ./queue {
  at_work, is_covered_fairly, is_covered_in_order, is_fair, kept, queue_for, serve, taken,
}
import ./repair { Repair }
import ./report { Report }
import ./rules
import ./spare
import ./tarpaulin { Tarpaulin }
import ./week { Week }

pub data WrongScoreCount { houses: Size, scores: Size }

// A gift had more of this item than is spare.
pub data NotSpare { item: Text, spare: Size }

// Where a house stands between two weeks.
pub data Status {
  stages_finished: Size,
  // The work that remains on the stage under way, or 0 if none is.
  weeks_left: Size,
  is_displaced: Bool,
  // True while a roof stage is unfinished.
  is_open: Bool,
  // All the rain that has got in.
  water_mm: Size,
  // In weeks, if it has tarpaulins up, however worn.
  tarpaulin_age: Size?,
}

pub type Recovery {
  pub readonly repairs: List<Repair>,
  pub readonly tarpaulin: Tarpaulin,
  pub readonly stock: Goods = Goods(),
}
  // Between weeks, only an open house has tarpaulins up.
  claim every repair in @repairs {
    if repair.has_roof() { repair.tarpaulin_age is none }
  }

export fn Recovery.new(houses: [House], tarpaulin: Tarpaulin) -> Recovery {
  claim never panics
  claim terminates
  claim result.stock.is_empty() and result.repairs.size == houses.size
  claim identical(result.tarpaulin, tarpaulin)
  claim every at, repair in result.repairs {
    identical(repair.house, houses[at])
      and repair.stage == 0
      and repair.weeks_left == 0
      and not repair.was_worked_on
      and repair.water_mm == 0
  }

  claim every at, repair in result.repairs {
    if not repair.has_roof() and houses[at].tarpaulin_age is some(age) {
      repair.tarpaulin_age == Int(age)
    } else {
      repair.tarpaulin_age is none
    }
  }

  Recovery { repairs: houses.map(house => Repair.new(house)), tarpaulin }
}

export fn Recovery.statuses(self) -> List<Status> {
  claim never panics
  claim terminates
  claim result.size == @repairs.size and every house, status in result {
    repair = @repairs[house]
    status.stages_finished == repair.stage
      and status.weeks_left == repair.weeks_left
      and status.is_displaced == not repair.is_habitable()
      and status.is_open == not repair.has_roof()
      and status.water_mm == repair.water_mm
      and status.tarpaulin_age == repair.tarpaulin_age
  }

  claim every status in result { status.is_open or status.tarpaulin_age is none }

  @repairs.map(repair => Status {
    stages_finished: repair.stage,
    weeks_left: repair.weeks_left,
    is_displaced: repair.is_displaced(),
    is_open: repair.is_open(),
    water_mm: repair.water_mm,
    tarpaulin_age: repair.tarpaulin_age,
  })
}

// Says what to order, and how much. The item that holds up the most homes comes first.
export fn Recovery.order(self, outlook: Outlook) -> List<Line> fails WrongScoreCount | TooLarge {
  spec prospect = outlook.prospect(@tarpaulin)

  // A panic would cost the planner its recovery. Here goods.add only makes up one stage's bill,
  // adds up the lots that are coming, and counts homes.
  claim never panics except [goods.add]
  claim terminates

  claim (fails WrongScoreCount) == (outlook.scores.size != @repairs.size)
  claim if fails WrongScoreCount(wrong) {
    wrong.houses == @repairs.size and wrong.scores == outlook.scores.size
  }

  claim if fails TooLarge(large) { prospect.total(@repairs, large.item) > Int.max_value() }

  claim if succeeds {
    every line in result { line.is_right(@repairs, @tarpaulin, @stock, outlook) }
  }

  claim if succeeds {
    houses = queue_for(@repairs, outlook.scores)
    every line in result { line.counts_homes(houses, @repairs, prospect) }
  }

  claim if succeeds {
    order.lists_every_item(result, @repairs, @tarpaulin, @stock, outlook)
  }

  claim if succeeds { order.is_in_order(result) }

  if outlook.scores.size != @repairs.size {
    fail WrongScoreCount { houses: @repairs.size, scores: outlook.scores.size }
  }

  order.lines(@repairs, @tarpaulin, @stock, outlook)
}

// Takes spare goods out of the store. A gift that is refused changes nothing.
export fn Recovery.give_away(edit self, gift: [Lot]) fails NotSpare {
  spec before = old self

  // Here goods.add only adds up the gift's lots, and makes up one stage's bill.
  claim never panics except [goods.add]
  claim terminates

  claim succeeds == every item: Text { goods.total(gift, item) <= before.spare_of(item) }
  claim if fails { identical(self, before) }
  claim if fails NotSpare(first) {
    first.spare == before.spare_of(first.item) < goods.total(gift, first.item)
      and every item: Text {
        first.item <= item or goods.total(gift, item) <= before.spare_of(item)
      }
  }

  claim identical(@repairs, before.repairs) and identical(@tarpaulin, before.tarpaulin)

  // What was given is gone from the store, and is never called spare again.
  claim if succeeds {
    every item: Text {
      count(@stock, item) == count(before.stock, item) - goods.total(gift, item)
        and @spare_of(item) == before.spare_of(item) - goods.total(gift, item)
    }
  }

  var given = Goods()
  goods.add_lots(edit given, gift)
  spares = spare.spare(@stock, @repairs, @tarpaulin)
  if goods.shortfall(spares, given).keys().min() is some(item) {
    fail NotSpare { item, spare: count(spares, item) }
  }

  goods.remove(edit @stock, given)
  @stock = goods.on_hand(@stock)
}

// What an order would call spare.
pub spec fn Recovery.spare_of(self, item: Str) -> Int {
  spare.unneeded(count(@stock, item), @repairs, @tarpaulin, item)
}

// Runs one week. A week that is refused changes nothing.
export fn Recovery.advance(edit self, week: Week) -> Report fails WrongScoreCount {
  spec before = old @repairs

  // A panic would cost the planner its recovery. These two stop only when a count passes 2^56.
  claim never panics except [goods.add, Repair.weather]
  claim terminates

  claim fails == (week.policy.scores.size != before.size)
  claim if fails { identical(self, old self) }
  claim if fails WrongScoreCount(wrong) {
    wrong.houses == before.size and wrong.scores == week.policy.scores.size
  }

  claim @repairs.size == before.size and identical(@tarpaulin, old @tarpaulin)

  // Each unfinished house has one turn, in order of priority, and stages advance only as it says.
  claim if succeeds {
    rules.turns_go_by_priority(result.turns, before, week.policy.scores)
  }

  claim if succeeds {
    every turn in result.turns {
      turn.house < before.size and turn.describes(before[turn.house], @repairs[turn.house])
    }
  }

  claim every house, repair in before {
    if repair.is_finished() { identical(@repairs[house], repair) }
  }

  // A stage starts only with all its materials, and a house that waits is told what it lacked.
  claim if succeeds {
    every at, turn in result.turns {
      is_fair(
        turn,
        result.turns[..at],
        Depot.open(old @stock, before, week),
        before,
        week.policy.sets_aside,
        @tarpaulin,
      )
    }
  }

  // An open house with no tarpaulins, or worn-out ones, gets new ones if enough are left.
  claim if succeeds {
    every at, turn in result.turns {
      is_covered_fairly(
        turn,
        result.turns[..at],
        Depot.open(old @stock, before, week),
        before,
        week.policy.sets_aside,
        @tarpaulin,
      )
    }
  }

  // If things are set aside, no tarpaulin goes to a house behind one that lacked cover.
  claim if succeeds and week.policy.sets_aside { is_covered_in_order(result.turns, @tarpaulin) }

  // What is set aside for a house's own stage never keeps it from cover.
  claim if succeeds {
    every turn in result.turns {
      turn.tarpaulins.lacked == 0 or turn.work.kept(@tarpaulin.item) == 0
    }
  }

  // No tarpaulin is wasted on a house that would have stayed dry without it.
  claim if succeeds {
    every turn in result.turns {
      was_sound = before[turn.house].tarpaulin_age is some(age) and age < @tarpaulin.sound_weeks
      if @repairs[turn.house].has_roof() or was_sound { turn.tarpaulins.taken == 0 }
    }
  }

  // Nothing is promised twice, and nothing goes missing.
  claim if succeeds {
    every item: Text {
      count(old @stock, item) + goods.total(week.shipments, item)
          == taken(result.turns, item, @tarpaulin) + count(@stock, item)
        and kept(result.turns, item, @tarpaulin)
          <= count(@stock, item)
          == count(result.stranded, item)
    }
  }

  claim if succeeds {
    every trade: Text {
      at_work(result.turns, before, trade) <= goods.total(week.builders, trade)
    }
  }

  // If builders are kept, the stages under way have the first call on them...
  claim if succeeds and week.policy.keeps_builders {
    every trade: Text {
      builders.are_kept(result.turns, before, trade, goods.total(week.builders, trade))
    }
  }

  // ...so no half-done stage stands idle for a new one, nor last week's for one that stood idle,
  // and no builder does while a house lacks one.
  claim if succeeds and week.policy.keeps_builders {
    every trade: Text {
      builders.none_is_abandoned(result.turns, before, trade)
        and builders.none_is_moved(result.turns, before, trade)
        and builders.none_is_wasted(result.turns, before, trade, goods.total(week.builders, trade))
    }
  }

  // The rain meets the tarpaulins that the turn took, or else last week's, and they age by a week.
  claim if succeeds {
    every turn in result.turns {
      was = before[turn.house]
      @repairs[turn.house].is_rained_on(
        was.water_mm,
        turn.tarpaulin_age(was),
        @tarpaulin,
        week.rain_mm,
      )
    }
  }

  // Whatever a leak's formula, no house dries out, or takes in more rain than fell...
  claim every house, repair in @repairs {
    0 <= repair.water_mm - before[house].water_mm <= week.rain_mm
  }

  // ...and none gets wetter under a roof, under sound tarpaulins or under those it was just given.
  claim every house, repair in @repairs {
    was_sound = before[house].tarpaulin_age is some(age) and age < @tarpaulin.sound_weeks
    if repair.has_roof() or was_sound { repair.water_mm == before[house].water_mm }
  }

  claim if succeeds {
    every turn in result.turns {
      if turn.tarpaulins.taken > 0 { @repairs[turn.house].water_mm == before[turn.house].water_mm }
    }
  }

  claim if succeeds {
    goods.has_no_zeros(result.stranded) and every turn in result.turns { turn.work.has_no_zeros() }
  }

  claim if succeeds { report.lists_passed_over(result.passed_over, result.turns) }
  claim if succeeds {
    report.lists_passed_over_for_cover(result.passed_over_for_cover, result.turns)
  }

  claim if succeeds {
    report.is_worst(
      result.bottleneck, result.turns, before, result.stranded, week.policy.sets_aside,
    )
  }

  // A home whose turn lacked an item is counted for it, so no item was lacked by more than are
  // blamed.
  claim if succeeds and not week.policy.sets_aside {
    every at, turn in result.turns {
      every item: Text {
        left = report.left_after(result.turns[..at], item, before, count(result.stranded, item))
        if turn.work.lacked(item) > 0 { turn.awaits(item, before) > left }
      }
    }
  }

  claim if succeeds {
    every item: Text {
      report.homes_lacking(result.turns, item) <= (result.bottleneck?.homes else 0)
    }
  }

  // A shortage never goes unreported, unless things are set aside and a house's own cover made it
  // after its stage's lack was settled...
  claim if succeeds and result.bottleneck is none {
    every item: Text {
      lost = queue.lost_to_cover(result.turns, item, before, @tarpaulin)
      report.awaited(result.turns, item, before)
        <= count(result.stranded, item) + if week.policy.sets_aside { lost } else { 0 }
    }
  }

  // ...and with nothing set aside, the office is never told to order what it has enough of.
  claim if succeeds and not week.policy.sets_aside and result.bottleneck is some(worst) {
    report.awaited(result.turns, worst.item, before) > count(result.stranded, worst.item)
  }

  claim if succeeds { report.lists_displaced(result.displaced, @repairs) }

  scores = week.policy.scores
  if scores.size != @repairs.size {
    fail WrongScoreCount { houses: @repairs.size, scores: scores.size }
  }

  var depot = Depot.open(@stock, @repairs, week)
  spec opening = depot
  turns = serve(
    edit @repairs,
    queue_for(@repairs, scores),
    week.policy.sets_aside,
    @tarpaulin,
    edit depot,
  )
  prove every trade: Text {
    supplied = goods.total(week.builders, trade)
    if week.policy.keeps_builders {
      builders.are_kept(turns, before, trade, supplied)
        and builders.none_is_abandoned(turns, before, trade)
        and builders.none_is_moved(turns, before, trade)
        and builders.none_is_wasted(turns, before, trade, supplied)
    }
  } by {
    if week.policy.keeps_builders {
      builders.each_is_counted_once(
        turns,
        before.map(repair => repair.is_under_way(trade)),
        turn => before.get(turn.house) is some(repair) and repair.is_under_way(trade),
      )
      builders.each_is_counted_once(
        turns,
        before.map(repair => repair.is_in_hand(trade)),
        turn => before.get(turn.house) is some(repair) and repair.is_in_hand(trade),
      )
      builders.owing_keeps_them(turns, opening, before, week.policy.sets_aside, @tarpaulin, trade)
    }
  }

  @stock = depot.close()
  prove every item: Text {
    report.homes_unserved(turns, item, before, count(@stock, item))
      == report.homes_unserved(turns, item, @repairs, count(@stock, item))
  } by {
    report.only_needs_count(turns, item, before, @repairs, count(@stock, item))
  }

  prove every item: Text {
    (report.homes_unserved(turns, item, before, count(@stock, item)) == 0)
      == (report.awaited(turns, item, before) <= count(@stock, item))
  } by {
    report.all_are_served_if_there_is_enough(turns, item, before, count(@stock, item))
  }

  prove every item: Text {
    week.policy.sets_aside
      or report.homes_lacking(turns, item)
        <= report.homes_unserved(turns, item, before, count(@stock, item))
  } by {
    if not week.policy.sets_aside {
      report.a_lack_is_counted(turns, item, before, count(@stock, item))
    }
  }

  bottleneck = report.bottleneck(turns, @repairs, @stock, week.policy.sets_aside)
  week.rain_on(edit @repairs, @tarpaulin)
  Report {
    turns,
    passed_over: report.passed_over(turns),
    passed_over_for_cover: report.passed_over_for_cover(turns),
    displaced: report.displaced(@repairs),
    stranded: @stock,
    bottleneck,
  }
}

// Follows an island's damaged houses, week by week, as they are repaired. Houses and stages are
// known by their positions in the lists that the planner gave, counting from 0.

import ./bottleneck
import ./depot { Depot }
import ./goods { Goods, Lot, count }
import ./needs { TooLarge }
import ./order { Line, Outlook }
import ./plan { House }
import ./queue { queue_for, serve }
import ./repair { Repair }
import ./report { Report }
import ./rules
import ./spare
import ./tarpaulin { Tarpaulin }
import ./week { Policy, Week }

pub data WrongScoreCount { houses: Size, scores: Size }

// A gift had more of this item than is spare.
pub data NotSpare { item: Text, spare: Size }

// Where a house stands between two weeks.
pub data Status {
  stages_finished: Size,
  // The work that remains on the stage under way, or 0 if none is.
  weeks_left: Size,
  is_displaced: Bool,
  // True while a roof stage is unfinished.
  is_open: Bool,
  // All the rain that has got in.
  water_mm: Size,
  // In weeks, if it has tarpaulins up, however worn.
  tarpaulin_age: Size?,
}

pub type Recovery {
  pub readonly repairs: List<Repair>,
  pub readonly tarpaulin: Tarpaulin,
  pub readonly stock: Goods = Goods(),
}
  // Between weeks, only an open house has tarpaulins up.
  claim every repair in @repairs {
    if repair.has_roof() { repair.tarpaulin_age is none }
  }

export fn Recovery.new(houses: [House], tarpaulin: Tarpaulin) -> Recovery {
  claim never panics
  claim terminates
  claim result.stock.is_empty() and result.repairs.size == houses.size
  claim identical(result.tarpaulin, tarpaulin)
  claim every at, repair in result.repairs {
    identical(repair.house, houses[at])
      and repair.stage == 0
      and repair.weeks_left == 0
      and repair.standing is :unstarted
      and repair.water_mm == 0
  }

  claim every at, repair in result.repairs {
    if not repair.has_roof() and houses[at].tarpaulin_age is some(age) {
      repair.tarpaulin_age == Int(age)
    } else {
      repair.tarpaulin_age is none
    }
  }

  Recovery { repairs: houses.map(house => Repair.new(house)), tarpaulin }
}

export fn Recovery.statuses(self) -> List<Status> {
  claim never panics
  claim terminates
  claim result.size == @repairs.size and every house, status in result {
    repair = @repairs[house]
    status.stages_finished == repair.stage
      and status.weeks_left == repair.weeks_left
      and status.is_displaced == not repair.is_habitable()
      and status.is_open == not repair.has_roof()
      and status.water_mm == repair.water_mm
      and status.tarpaulin_age == repair.tarpaulin_age
  }

  claim every status in result { status.is_open or status.tarpaulin_age is none }

  @repairs.map(repair => Status {
    stages_finished: repair.stage,
    weeks_left: repair.weeks_left,
    is_displaced: repair.is_displaced(),
    is_open: repair.is_open(),
    water_mm: repair.water_mm,
    tarpaulin_age: repair.tarpaulin_age,
  })
}

// Says what to order, and how much. The item that holds up the most homes comes first.
export fn Recovery.order(self, outlook: Outlook) -> List<Line> fails WrongScoreCount | TooLarge {
  spec prospect = outlook.prospect(@tarpaulin)

  // A panic would cost the planner its recovery. Here goods.add only makes up one stage's bill,
  // adds up the lots that are coming, and counts homes.
  claim never panics except [goods.add]
  claim terminates

  claim (fails WrongScoreCount) == (outlook.scores.size != @repairs.size)
  claim if fails WrongScoreCount(wrong) {
    wrong.houses == @repairs.size and wrong.scores == outlook.scores.size
  }

  claim if fails TooLarge(large) { prospect.total(@repairs, large.item) > Int.max_value() }

  claim if succeeds {
    every line in result { line.is_right(@repairs, @tarpaulin, @stock, outlook) }
  }

  claim if succeeds {
    houses = queue_for(@repairs, outlook.scores)
    every line in result { line.counts_homes(houses, @repairs, prospect) }
  }

  claim if succeeds {
    order.lists_every_item(result, @repairs, @tarpaulin, @stock, outlook)
  }

  claim if succeeds { order.is_in_order(result) }

  if outlook.scores.size != @repairs.size {
    fail WrongScoreCount { houses: @repairs.size, scores: outlook.scores.size }
  }

  order.lines(@repairs, @tarpaulin, @stock, outlook)
}

// Takes spare goods out of the store. A gift that is refused changes nothing.
export fn Recovery.give_away(edit self, gift: [Lot]) fails NotSpare {
  spec before = old self

  // Here goods.add only adds up the gift's lots, and makes up one stage's bill.
  claim never panics except [goods.add]
  claim terminates

  claim succeeds == every item: Text { goods.total(gift, item) <= before.spare_of(item) }
  claim if fails { identical(self, before) }
  claim if fails NotSpare(first) {
    first.spare == before.spare_of(first.item) < goods.total(gift, first.item)
      and every item: Text {
        first.item <= item or goods.total(gift, item) <= before.spare_of(item)
      }
  }

  claim identical(@repairs, before.repairs) and identical(@tarpaulin, before.tarpaulin)

  // What was given is gone from the store, and is never called spare again.
  claim if succeeds {
    every item: Text {
      count(@stock, item) == count(before.stock, item) - goods.total(gift, item)
        and @spare_of(item) == before.spare_of(item) - goods.total(gift, item)
    }
  }

  var given = Goods()
  goods.add_lots(edit given, gift)
  spares = spare.spare(@stock, @repairs, @tarpaulin)
  if goods.shortfall(spares, given).keys().min() is some(item) {
    fail NotSpare { item, spare: count(spares, item) }
  }

  goods.remove(edit @stock, given)
  @stock = goods.on_hand(@stock)
}

// What an order would call spare.
pub spec fn Recovery.spare_of(self, item: Str) -> Int {
  spare.unneeded(count(@stock, item), @repairs, @tarpaulin, item)
}

// Runs one week. A week that is refused changes nothing.
export fn Recovery.advance(edit self, week: Week) -> Report fails WrongScoreCount {
  spec before = old self
  spec opening = Depot.open(before.stock, before.repairs, week)

  // A panic would cost the planner its recovery. These two stop only when a count passes 2^56.
  claim never panics except [goods.add, Repair.weather]
  claim terminates

  claim fails == (week.policy.scores.size != before.repairs.size)
  claim if fails { identical(self, before) }
  claim if fails WrongScoreCount(wrong) {
    wrong.houses == before.repairs.size and wrong.scores == week.policy.scores.size
  }

  claim identical(@tarpaulin, before.tarpaulin)
  claim if succeeds {
    rules.turns_go_by_priority(result.turns, before.repairs, week.policy.scores)
  }

  claim if succeeds {
    rules.stages_advance_as_told(result.turns, before.repairs, @repairs)
  }

  claim if succeeds { rules.work_is_shared_fairly(result.turns, opening, before) }

  claim if succeeds { rules.books_balance(result, before, week, self) }
  claim if succeeds {
    rules.builders_follow_the_policy(result.turns, before.repairs, week)
  }

  claim if succeeds {
    rules.cover_is_shared_fairly(result.turns, opening, before, self)
  }

  claim if succeeds {
    rules.cover_keeps_out_rain(result.turns, before, week.rain_mm, self)
  }

  claim if succeeds { rules.households_are_listed(result, @repairs) }
  claim if succeeds {
    rules.the_right_item_is_blamed(result, before, week.policy.sets_aside)
  }

  Policy { scores, sets_aside, .. } = week.policy
  if scores.size != @repairs.size {
    fail WrongScoreCount { houses: @repairs.size, scores: scores.size }
  }

  var depot = Depot.open(@stock, @repairs, week)
  turns = serve(edit @repairs, queue_for(@repairs, scores), @tarpaulin, edit depot)
  @stock = depot.close()
  worst = bottleneck.find(turns, @repairs, @stock, sets_aside)
  proof rules.fair_turns_keep_builders(turns, opening, before, week, @repairs)
  proof rules.the_count_is_sound(turns, before.repairs, @repairs, @stock, sets_aside)

  week.rain_on(edit @repairs, @tarpaulin)
  Report {
    turns,
    passed_over: report.passed_over(turns),
    passed_over_for_cover: report.passed_over_for_cover(turns),
    displaced: report.displaced(@repairs),
    stranded: @stock,
    bottleneck: worst,
  }
}

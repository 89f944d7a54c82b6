// What the planner is told about a week.

import ./bottleneck { Bottleneck }
import ./goods { Goods }
import ./repair { Cover, Repair, Work, progresses }

// What happened when a house's turn came.
pub data Turn { house: Size, stage: Size, work: Work, finishes_stage: Bool, tarpaulins: Cover }

// How many of an item left the store in this turn.
pub spec fn Turn.taken(self, item: Str, tarpaulin_item: Str) -> Int {
  @work.taken(item) + if item == tarpaulin_item { @tarpaulins.taken } else { 0 }
}

// How many of an item were set aside in this turn, for its stage and for its cover.
pub spec fn Turn.kept(self, item: Str, tarpaulin_item: Str) -> Int {
  @work.kept(item) + if item == tarpaulin_item { @tarpaulins.set_aside } else { 0 }
}

// True if a stage that needs this many of an item, with this many free, took or lacked the right
// number. One that waits sets aside only from what its house's cover left.
pub spec fn Turn.accounts_for(
  self,
  item: Str,
  needed: Int,
  free: Int,
  sets_aside: Bool,
  tarpaulin_item: Str,
) -> Bool {
  for_cover = if item == tarpaulin_item { @tarpaulins.taken + @tarpaulins.set_aside } else { 0 }
  keeps = sets_aside and @work is :waited(_)
  @work.accounts_for(item, needed, free)
    and @work.kept(item) == if keeps { min(needed, free - for_cover) } else { 0 }
}

// True if this turn was for a stage of this trade, given the repairs as the week began.
pub spec fn Turn.is_for(self, trade: Str, repairs: [Repair]) -> Bool {
  repairs.get(@house) is some(repair) and repair.trade() == trade
}

// How many of an item a house is left waiting for, given the repairs as the week began.
pub spec fn Turn.awaits(self, item: Str, repairs: [Repair]) -> Int {
  if @work is :waited(_) and repairs.get(@house) is some(repair) { repair.needs(item) } else { 0 }
}

// True if the turn tells the truth about a repair's stages, and nothing else happened to them.
pub spec fn Turn.describes(self, before: Repair, after: Repair) -> Bool {
  @stage == before.stage
    and @finishes_stage == (after.stage > before.stage)
    and progresses(before, @work, after)
    and identical(after.house, before.house)
}

// The age of a house's tarpaulins as this turn ends, given its repair as the week began.
pub spec fn Turn.tarpaulin_age(self, before: Repair) -> Size? {
  if @tarpaulins.taken > 0 { 0 } else { before.tarpaulin_age }
}

pub data Report {
  // One turn for each house that was unfinished when the week began, highest priority first.
  turns: List<Turn>,
  // The positions in `turns` of the houses that waited while one behind them was worked on.
  passed_over: List<Size>,
  // The positions of those that lacked tarpaulins while one behind them took some for cover.
  passed_over_for_cover: List<Size>,
  // The houses that are still unfit to live in, in the planner's order.
  displaced: List<Size>,
  // What is still in the store after the week's turns, including what was set aside.
  stranded: Goods,
  // The item that holds up the most homes, if any does. A tie goes to the first name in byte order.
  bottleneck: Bottleneck?,
}

// True if these are positions in a list of this size, in order and with none twice.
pub spec fn are_positions(positions: [Size], size: Int) -> Bool {
  (every at in positions { at < size }) and every i in 0..positions.size {
    every j in 0..i { positions[j] < positions[i] }
  }
}

pub spec fn lists_passed_over(positions: [Size], turns: [Turn]) -> Bool {
  are_positions(positions, turns.size) and every at, turn in turns {
    positions.has(at)
      == (turn.work is :waited(_)
        and any later in at + 1..turns.size { turns[later].work is not :waited(_) })
  }
}

pub fn passed_over(turns: [Turn]) -> List<Size> {
  claim lists_passed_over(result, turns)

  last_served = turns.find_last_where(turn => turn.work is not :waited(_)) else return []
  var positions = List<Size>()
  for at in 0..last_served {
    if turns[at].work is :waited(_) { positions.push(at) }
  }

  positions
}

pub spec fn lists_passed_over_for_cover(positions: [Size], turns: [Turn]) -> Bool {
  are_positions(positions, turns.size) and every at, turn in turns {
    positions.has(at)
      == (turn.tarpaulins.lacked > 0
        and any later in at + 1..turns.size { turns[later].tarpaulins.taken > 0 })
  }
}

pub fn passed_over_for_cover(turns: [Turn]) -> List<Size> {
  claim lists_passed_over_for_cover(result, turns)

  last_covered = turns.find_last_where(turn => turn.tarpaulins.taken > 0) else return []
  var positions = List<Size>()
  for at in 0..last_covered {
    if turns[at].tarpaulins.lacked > 0 { positions.push(at) }
  }

  positions
}

pub spec fn lists_displaced(houses: [Size], repairs: [Repair]) -> Bool {
  are_positions(houses, repairs.size) and every house, repair in repairs {
    houses.count(listed => listed == house) == Int(not repair.is_habitable())
  }
}

pub fn displaced(repairs: [Repair]) -> List<Size> {
  claim lists_displaced(result, repairs)

  var houses = List<Size>()
  for house, repair in repairs {
    if repair.is_displaced() { houses.push(house) }
  }

  houses
}

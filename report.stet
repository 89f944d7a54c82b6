// What the planner is told about a week.

import ./goods { Goods, count }
import ./repair { Cover, Repair, Work, progresses }

// What happened when a house's turn came.
pub data Turn { house: Size, stage: Size, work: Work, finishes_stage: Bool, tarpaulins: Cover }

// How many of an item left the store in this turn.
pub spec fn Turn.taken(self, item: Str, tarpaulin_item: Str) -> Int {
  @work.taken(item) + if item == tarpaulin_item { @tarpaulins.taken } else { 0 }
}

// How many of an item were set aside in this turn, for its stage and for its cover.
pub spec fn Turn.kept(self, item: Str, tarpaulin_item: Str) -> Int {
  @work.kept(item) + if item == tarpaulin_item { @tarpaulins.set_aside } else { 0 }
}

// True if a stage that needs this many of an item, with this many free, took or lacked the right
// number. One that waits sets aside only from what its house's cover left.
pub spec fn Turn.accounts_for(
  self,
  item: Str,
  needed: Int,
  free: Int,
  sets_aside: Bool,
  tarpaulin_item: Str,
) -> Bool {
  for_cover = if item == tarpaulin_item { @tarpaulins.taken + @tarpaulins.set_aside } else { 0 }
  keeps = sets_aside and @work is :waited(_)
  @work.accounts_for(item, needed, free)
    and @work.kept(item) == if keeps { min(needed, free - for_cover) } else { 0 }
}

// True if this turn was for a stage of this trade, given the repairs as the week began.
pub spec fn Turn.is_for(self, trade: Str, repairs: [Repair]) -> Bool {
  repairs.get(@house) is some(repair) and repair.trade() == trade
}

// True if the turn tells the truth about a repair's stages, and nothing else happened to them.
pub spec fn Turn.describes(self, before: Repair, after: Repair) -> Bool {
  @stage == before.stage
    and @finishes_stage == (after.stage > before.stage)
    and progresses(before, @work, after)
    and identical(after.house, before.house)
}

// The age of a house's tarpaulins as this turn ends, given its repair as the week began.
pub spec fn Turn.tarpaulin_age(self, before: Repair) -> Size? {
  if @tarpaulins.taken > 0 { 0 } else { before.tarpaulin_age }
}

pub data Bottleneck { item: Text, homes: Size }

pub data Report {
  // One turn for each house that was unfinished when the week began, highest priority first.
  turns: List<Turn>,
  // The positions in `turns` of the houses that waited while one behind them was worked on.
  passed_over: List<Size>,
  // The positions of those that lacked tarpaulins while one behind them took some for cover.
  passed_over_for_cover: List<Size>,
  // The houses that are still unfit to live in, in the planner's order.
  displaced: List<Size>,
  // What is still in the store after the week's turns, including what was set aside.
  stranded: Goods,
  // The item that holds up the most homes, if any does. A tie goes to the first name in byte order.
  bottleneck: Bottleneck?,
}

// True if these are positions in a list of this size, in order and with none twice.
pub spec fn are_positions(positions: [Size], size: Int) -> Bool {
  (every at in positions { at < size }) and every i in 0..positions.size {
    every j in 0..i { positions[j] < positions[i] }
  }
}

pub spec fn lists_passed_over(positions: [Size], turns: [Turn]) -> Bool {
  are_positions(positions, turns.size) and every at, turn in turns {
    positions.has(at)
      == (turn.work is :waited(_)
        and any later in at + 1..turns.size { turns[later].work is not :waited(_) })
  }
}

pub fn passed_over(turns: [Turn]) -> List<Size> {
  claim lists_passed_over(result, turns)

  last_served = turns.find_last_where(turn => turn.work is not :waited(_)) else return []
  var positions = List<Size>()
  for at in 0..last_served {
    if turns[at].work is :waited(_) { positions.push(at) }
  }

  positions
}

pub spec fn lists_passed_over_for_cover(positions: [Size], turns: [Turn]) -> Bool {
  are_positions(positions, turns.size) and every at, turn in turns {
    positions.has(at)
      == (turn.tarpaulins.lacked > 0
        and any later in at + 1..turns.size { turns[later].tarpaulins.taken > 0 })
  }
}

pub fn passed_over_for_cover(turns: [Turn]) -> List<Size> {
  claim lists_passed_over_for_cover(result, turns)

  last_covered = turns.find_last_where(turn => turn.tarpaulins.taken > 0) else return []
  var positions = List<Size>()
  for at in 0..last_covered {
    if turns[at].tarpaulins.lacked > 0 { positions.push(at) }
  }

  positions
}

pub spec fn homes_lacking(turns: [Turn], item: Str) -> Int {
  turns.count(turn => turn.work.lacked(item) > 0)
}

// How many of an item a house is left waiting for, given the repairs as the week began.
pub spec fn Turn.awaits(self, item: Str, repairs: [Repair]) -> Int {
  if @work is :waited(_) and repairs.get(@house) is some(repair) { repair.needs(item) } else { 0 }
}

// How many of an item the houses that waited need between them.
pub spec fn awaited(turns: [Turn], item: Str, repairs: [Repair]) -> Int {
  turns.sum(turn => turn.awaits(item, repairs))
}

// What is left of a supply, once each of these turns that it covers has had its need deducted.
pub spec fn left_after(turns: [Turn], item: Str, repairs: [Repair], supply: Int) -> Int {
  claim min(supply, 0) <= result <= supply

  last = turns.last() else return supply
  left = left_after(turns[..turns.size - 1], item, repairs, supply)
  need = last.awaits(item, repairs)
  if need <= left { left - need } else { left }
}

// How many of these turns a supply doesn't cover, when each is measured against what is left.
pub spec fn homes_unserved(turns: [Turn], item: Str, repairs: [Repair], supply: Int) -> Int {
  claim result >= 0

  last = turns.last() else return 0
  earlier = turns[..turns.size - 1]
  homes_unserved(earlier, item, repairs, supply)
    + Int(last.awaits(item, repairs) > left_after(earlier, item, repairs, supply))
}

pub proof fn all_are_served_if_there_is_enough(
  turns: [Turn],
  item: Str,
  repairs: [Repair],
  supply: Int,
) {
  require supply >= 0

  spec is_enough = awaited(turns, item, repairs) <= supply
  claim (homes_unserved(turns, item, repairs, supply) == 0) == is_enough
  claim if is_enough {
    left_after(turns, item, repairs, supply) == supply - awaited(turns, item, repairs)
  }

  if turns.size > 0 {
    all_are_served_if_there_is_enough(turns[..turns.size - 1], item, repairs, supply)
  }
}

pub proof fn a_lack_is_counted(turns: [Turn], item: Str, repairs: [Repair], supply: Int) {
  require every turn in turns {
    if turn.work.lacked(item) > 0 { turn.awaits(item, repairs) > supply }
  }

  claim homes_lacking(turns, item) <= homes_unserved(turns, item, repairs, supply)

  if turns.size > 0 {
    a_lack_is_counted(turns[..turns.size - 1], item, repairs, supply)
  }
}

// The count is the same for any repairs in which the waiting houses have the same needs.
pub proof fn only_needs_count(
  turns: [Turn],
  item: Str,
  before: [Repair],
  after: [Repair],
  supply: Int,
) {
  require every turn in turns { turn.awaits(item, before) == turn.awaits(item, after) }
  claim left_after(turns, item, before, supply) == left_after(turns, item, after, supply)
  claim homes_unserved(turns, item, before, supply) == homes_unserved(turns, item, after, supply)

  if turns.size > 0 {
    only_needs_count(turns[..turns.size - 1], item, before, after, supply)
  }
}

pub spec fn homes_held_up(
  turns: [Turn],
  item: Str,
  repairs: [Repair],
  stranded: Goods,
  sets_aside: Bool,
) -> Int {
  if sets_aside { return homes_lacking(turns, item) }
  homes_unserved(turns, item, repairs, count(stranded, item))
}

pub spec fn is_worst(
  blamed: Bottleneck?,
  turns: [Turn],
  repairs: [Repair],
  stranded: Goods,
  sets_aside: Bool,
) -> Bool {
  worst = blamed else return every item: Text {
    homes_held_up(turns, item, repairs, stranded, sets_aside) == 0
  }

  0 < worst.homes == homes_held_up(turns, worst.item, repairs, stranded, sets_aside)
    and every item: Text {
      homes = homes_held_up(turns, item, repairs, stranded, sets_aside)
      homes < worst.homes or (homes == worst.homes and worst.item <= item)
    }
}

// Counts the homes that lacked each item.
fn count_lacking(turns: [Turn]) -> Goods {
  claim every item: Text { count(result, item) == homes_lacking(turns, item) }

  var held_up = Goods()
  for turn in turns {
    :waited(lack) = turn.work else continue
    for item, quantity in lack.materials {
      if quantity > 0 { goods.add(edit held_up, item, 1) }
    }
  }

  held_up
}

// Counts, for each item on its own, the waiting homes that what is stranded can't serve together.
// Their turns can't show this, since each was measured against the same items.
fn count_unserved(turns: [Turn], repairs: [Repair], stranded: Goods) -> Goods {
  proved require can_bill(turns, repairs)
  claim every item: Text {
    count(result, item) == homes_unserved(turns, item, repairs, count(stranded, item))
  }

  var left = copy stranded, held_up = Goods()
  for at, turn in turns {
    invariant every item: Text {
      count(left, item) == left_after(turns[..at], item, repairs, count(stranded, item))
        and count(held_up, item)
          == homes_unserved(turns[..at], item, repairs, count(stranded, item))
    }

    if turn.work is not :waited(_) { continue }
    spec left_before = left
    spec held_up_before = held_up
    bill = repairs[turn.house].bill()
    for item, need in bill {
      invariant every name: Text {
        counted = if _rest.has(name) { 0 } else { count(bill, name) }
        is_short = counted > count(left_before, name)
        count(left, name) == count(left_before, name) - (if is_short { 0 } else { counted })
          and count(held_up, name) == count(held_up_before, name) + Int(is_short)
      }

      on_hand = count(left, item)
      if need <= on_hand { left[item] = on_hand - need } else { goods.add(edit held_up, item, 1) }
    }
  }

  held_up
}

// True if each house that waited is one of these, and has a stage left to need something for.
spec fn can_bill(turns: [Turn], repairs: [Repair]) -> Bool {
  every turn in turns {
    if turn.work is :waited(_) {
      turn.house < repairs.size and not repairs[turn.house].is_finished()
    }
  }
}

// The repairs have to be as the turns left them, since the week's rain makes their bills grow.
pub fn bottleneck(
  turns: [Turn],
  repairs: [Repair],
  stranded: Goods,
  sets_aside: Bool,
) -> Bottleneck? {
  proved require can_bill(turns, repairs)
  claim is_worst(result, turns, repairs, stranded, sets_aside)

  homes = if sets_aside { count_lacking(turns) } else { count_unserved(turns, repairs, stranded) }
  held_up = goods.on_hand(homes).entry_list()
  worst = try held_up.min_by(entry => (-entry.value, entry.key[..]))
  Bottleneck { item: worst.key, homes: worst.value }
}

pub spec fn lists_displaced(houses: [Size], repairs: [Repair]) -> Bool {
  are_positions(houses, repairs.size) and every house, repair in repairs {
    houses.count(listed => listed == house) == Int(not repair.is_habitable())
  }
}

pub fn displaced(repairs: [Repair]) -> List<Size> {
  claim lists_displaced(result, repairs)

  var houses = List<Size>()
  for house, repair in repairs {
    if repair.is_displaced() { houses.push(house) }
  }

  houses
}

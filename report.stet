// What the planner is told about a week.

import ./goods { Goods, count }
import ./repair { Cover, Work }

// What happened when a house's turn came.
pub data Turn { house: Size, stage: Size, work: Work, finishes_stage: Bool, tarpaulins: Cover }

pub data Bottleneck { item: Text, homes: Size }

pub data Report {
  // One turn for each house that was unfinished when the week began, highest priority first.
  turns: List<Turn>,
  // The positions in `turns` of the houses that waited while one behind them was worked on.
  passed_over: List<Size>,
  // The houses that are still unfit to live in, in the planner's order.
  displaced: List<Size>,
  // What is still in the store, because no house could use it this week.
  stranded: Goods,
  // The item that the most repairs lacked, if any did. A tie goes to the first name in byte order.
  bottleneck: Bottleneck?,
}

pub fn passed_over(turns: [Turn]) -> List<Size> {
  last_served = turns.find_last_where(turn => turn.work is not :waited(_)) else return []
  var positions = List<Size>()
  for at in 0..last_served {
    if turns[at].work is :waited(_) { positions.push(at) }
  }

  positions
}

pub fn bottleneck(turns: [Turn]) -> Bottleneck? {
  var held_up = Goods()
  for turn in turns {
    :waited(lack) = turn.work else continue
    for item, quantity in lack.materials {
      if quantity > 0 { goods.add(edit held_up, item, 1) }
    }
  }

  var worst: Bottleneck? = none
  for item, homes in held_up {
    if worst is some(other)
        and (homes < other.homes or (homes == other.homes and item > other.item)) {
      continue
    }

    worst = Bottleneck { item, homes }
  }

  worst
}

// What the planner is told about a week.

import ./repair { Cover, Work }

// What happened when a house's turn came.
pub data Turn { house: Size, stage: Size, work: Work, finishes_stage: Bool, tarpaulins: Cover }

pub data Report {
  // One turn for each house that was unfinished when the week began, highest priority first.
  turns: List<Turn>,
  // The positions in `turns` of the houses that waited while one behind them was worked on.
  passed_over: List<Size>,
  // The houses that are still unfit to live in, in the planner's order.
  displaced: List<Size>,
}

pub fn passed_over(turns: [Turn]) -> List<Size> {
  last_served = turns.find_last_where(turn => turn.work is not :waited(_)) else return []
  var positions = List<Size>()
  for at in 0..last_served {
    if turns[at].work is :waited(_) { positions.push(at) }
  }

  positions
}

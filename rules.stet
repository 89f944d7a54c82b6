// The rules of a week, which `Recovery.advance` claims. None of this runs.

import ./queue { outranks }
import ./repair { Repair }
import ./report { Turn }

// Each unfinished house has one turn, in order of priority, and no other house has any.
pub spec fn turns_go_by_priority(turns: [Turn], repairs: [Repair], scores: [Int]) -> Bool {
  (every turn in turns {
    turn.house < repairs.size and not repairs[turn.house].is_finished()
  })
    and (every house, repair in repairs {
      repair.is_finished() or any turn in turns { turn.house == house }
    })
    and is_ranked(turns, scores)
}

pub spec fn is_ranked(turns: [Turn], scores: [Int]) -> Bool {
  every at, turn in turns {
    every ahead in turns[..at] { outranks(scores, ahead.house, turn.house) }
  }
}

// Who gets a builder in a week that keeps them, and why serving the turns in order brings that
// about. Only claims use this module.

import ./depot { Depot }
import ./goods { count }
import ./queue { at_work, in_hand, is_fair, under_way }
import ./repair { Repair }
import ./report { Turn }
import ./tarpaulin { Tarpaulin }

// How many stages of a trade were started in these turns, given the repairs as the week began.
spec fn started(turns: [Turn], repairs: [Repair], trade: Str) -> Int {
  turns.count(turn => turn.work is :started(_) and turn.is_for(trade, repairs))
}

// How many of these turns were for a half-done stage of this trade that stood idle last week.
spec fn paused(turns: [Turn], repairs: [Repair], trade: Str) -> Int {
  under_way(turns, repairs, trade) - in_hand(turns, repairs, trade)
}

// True if a trade's builders went to last week's stages and then to its others under way, each in
// order of priority, and only those that no such stage needs were free to start one.
pub spec fn are_kept(turns: [Turn], repairs: [Repair], trade: Str, supplied: Int) -> Bool {
  for_paused = supplied - repairs.count(repair => repair.is_in_hand(trade))
  others = supplied - repairs.count(repair => repair.is_under_way(trade))
  every at, turn in turns {
    if turn.is_for(trade, repairs) {
      if repairs[turn.house].is_in_hand(trade) {
        (turn.work is :continued) == (in_hand(turns[..at], repairs, trade) < supplied)
      } else if repairs[turn.house].weeks_left > 0 {
        (turn.work is :continued) == (paused(turns[..at], repairs, trade) < for_paused)
      } else {
        turn.work.lacks_builder() == (started(turns[..at], repairs, trade) >= others)
      }
    }
  }
}

// True if no half-done stage of this trade stood idle while another was started.
pub spec fn none_is_abandoned(turns: [Turn], repairs: [Repair], trade: Str) -> Bool {
  every idle in turns {
    if idle.work is :waited(_)
        and repairs.get(idle.house) is some(repair)
        and repair.is_under_way(trade) {
      every other in turns {
        not (other.work is :started(_) and other.is_for(trade, repairs))
      }
    }
  }
}

// True if a stage of this trade that was worked on last week stood idle only for others that were.
pub spec fn none_is_moved(turns: [Turn], repairs: [Repair], trade: Str) -> Bool {
  every idle in turns {
    if idle.work is :waited(_)
        and repairs.get(idle.house) is some(repair)
        and repair.is_in_hand(trade) {
      every other in turns {
        if other.work is not :waited(_) and other.is_for(trade, repairs) {
          repairs[other.house].is_in_hand(trade)
        }
      }
    }
  }
}

// True if a house was told that it lacked this trade only when all its builders worked.
pub spec fn none_is_wasted(turns: [Turn], repairs: [Repair], trade: Str, supplied: Int) -> Bool {
  every turn in turns {
    if turn.work.lacks_builder() and turn.is_for(trade, repairs) {
      at_work(turns, repairs, trade) == supplied
    }
  }
}

pub proof fn owing_keeps_them(
  turns: [Turn],
  opening: Depot,
  repairs: [Repair],
  sets_aside: Bool,
  kind: Tarpaulin,
  trade: Str,
) {
  spec supplied = count(opening.builders, trade)
  spec owed = count(opening.owed, trade)
  spec owed_first = count(opening.owed_first, trade)

  require owed == repairs.count(repair => repair.is_under_way(trade))
  require owed_first == repairs.count(repair => repair.is_in_hand(trade))
  require in_hand(turns, repairs, trade) <= owed_first
  require paused(turns, repairs, trade) <= owed - owed_first
  require every at, turn in turns {
    is_fair(turn, turns[..at], opening, repairs, sets_aside, kind)
  }

  require every turn in turns {
    turn.house < repairs.size and match turn.work {
      :started(_) => repairs[turn.house].weeks_left == 0
      :continued => repairs[turn.house].weeks_left > 0
      :waited(_) => repairs[turn.house].weeks_left == 0
        or every item: Text { turn.work.lacked(item) == 0 }
    }
  }

  claim at_work(turns, repairs, trade)
    == started(turns, repairs, trade)
      + min(in_hand(turns, repairs, trade), supplied)
      + min(paused(turns, repairs, trade), max(supplied - owed_first, 0))
  claim paused(turns, repairs, trade) >= 0
  claim started(turns, repairs, trade) <= max(supplied - owed, 0)
  claim are_kept(turns, repairs, trade, supplied)
  claim none_is_abandoned(turns, repairs, trade)
  claim none_is_moved(turns, repairs, trade)
  claim if under_way(turns, repairs, trade) == owed {
    none_is_wasted(turns, repairs, trade, supplied)
  }

  if turns.size > 0 {
    owing_keeps_them(turns[..turns.size - 1], opening, repairs, sets_aside, kind, trade)
  }
}

// If each marked house has exactly one turn, then as many turns are marked as houses.
pub proof fn each_is_counted_once(turns: [Turn], marks: [Bool], is_marked: fn(Turn) -> Bool) {
  require every i in 0..turns.size {
    turns[i].house < marks.size and every j in 0..i { turns[j].house != turns[i].house }
  }

  require every turn in turns { is_marked(turn) == marks[turn.house] }
  require every house, mark in marks {
    not mark or any turn in turns { turn.house == house }
  }

  claim turns.count(is_marked) == marks.count(mark => mark)

  if turns.last() is some(last) {
    each_is_counted_once(turns[..turns.size - 1], marks.with_item_at(last.house, false), is_marked)
  }
}

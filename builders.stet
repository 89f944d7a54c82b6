// Who gets a builder in a week that keeps them, and why serving the turns in order brings that
// about. Only claims use this module.

import ./depot { Depot, ahead_of }
import ./goods { count }
import ./queue { at_work, is_fair, turns_of }
import ./repair { Repair }
import ./report { Turn }
import ./tarpaulin { Tarpaulin }

// How many stages of a trade were started in these turns, given the repairs as the week began.
spec fn started(turns: [Turn], repairs: [Repair], trade: Str) -> Int {
  turns.count(turn => turn.work is :started(_) and turn.is_for(trade, repairs))
}

// True if a trade's builders went to its active stages and then to its paused ones, each in
// order of priority, and only those that no such stage needs were free to start one.
pub spec fn are_kept(turns: [Turn], repairs: [Repair], trade: Str, supplied: Int) -> Bool {
  every at, turn in turns {
    if turn.is_for(trade, repairs) {
      standing = repairs[turn.house].standing
      left =
        supplied - ahead_of(standing, other => repairs.count(repair => repair.stands(other, trade)))
      if standing is :unstarted {
        turn.work.lacks_builder() == (started(turns[..at], repairs, trade) >= left)
      } else {
        (turn.work is :continued) == (turns_of(turns[..at], repairs, standing, trade) < left)
      }
    }
  }
}

// True if no stage of this trade that was under way stood idle while another was started.
pub spec fn none_is_abandoned(turns: [Turn], repairs: [Repair], trade: Str) -> Bool {
  every idle in turns {
    if idle.work is :waited(_)
        and repairs.get(idle.house) is some(repair)
        and repair.standing is not :unstarted
        and repair.trade() == trade {
      every other in turns {
        not (other.work is :started(_) and other.is_for(trade, repairs))
      }
    }
  }
}

// True if an active stage of this trade stood idle only for other active ones.
pub spec fn none_is_moved(turns: [Turn], repairs: [Repair], trade: Str) -> Bool {
  every idle in turns {
    if idle.work is :waited(_)
        and repairs.get(idle.house) is some(repair)
        and repair.stands(:active, trade) {
      every other in turns {
        if other.work is not :waited(_) and other.is_for(trade, repairs) {
          repairs[other.house].standing is :active
        }
      }
    }
  }
}

// True if a house was told that it lacked this trade only when all its builders worked.
pub spec fn none_is_wasted(turns: [Turn], repairs: [Repair], trade: Str, supplied: Int) -> Bool {
  every turn in turns {
    if turn.work.lacks_builder() and turn.is_for(trade, repairs) {
      at_work(turns, repairs, trade) == supplied
    }
  }
}

pub proof fn owing_keeps_them(
  turns: [Turn],
  opening: Depot,
  repairs: [Repair],
  kind: Tarpaulin,
  trade: Str,
) {
  spec supplied = count(opening.builders, trade)
  spec active = opening.owes(:active, trade)
  spec paused = opening.owes(:paused, trade)
  spec active_turns = turns_of(turns, repairs, :active, trade)
  spec paused_turns = turns_of(turns, repairs, :paused, trade)

  require active_turns <= active == repairs.count(repair => repair.stands(:active, trade))
  require paused_turns <= paused == repairs.count(repair => repair.stands(:paused, trade))
  require every at, turn in turns { is_fair(turn, turns[..at], opening, repairs, kind) }

  require every turn in turns {
    turn.house < repairs.size and match turn.work {
      :started(_) => repairs[turn.house].standing is :unstarted
      :continued => repairs[turn.house].standing is not :unstarted
      :waited(_) => repairs[turn.house].standing is :unstarted
        or every item: Text { turn.work.lacked(item) == 0 }
    }
  }

  claim at_work(turns, repairs, trade)
    == started(turns, repairs, trade)
      + min(active_turns, supplied)
      + min(paused_turns, max(supplied - active, 0))
  claim started(turns, repairs, trade) <= max(supplied - active - paused, 0)
  claim are_kept(turns, repairs, trade, supplied)
  claim none_is_abandoned(turns, repairs, trade)
  claim none_is_moved(turns, repairs, trade)
  claim if active_turns == active and paused_turns == paused {
    none_is_wasted(turns, repairs, trade, supplied)
  }

  if turns.size > 0 {
    owing_keeps_them(turns[..turns.size - 1], opening, repairs, kind, trade)
  }
}

// If each marked house has exactly one turn, then as many turns are marked as houses.
pub proof fn each_is_counted_once(turns: [Turn], marks: [Bool], is_marked: fn(Turn) -> Bool) {
  require every i in 0..turns.size {
    turns[i].house < marks.size and every j in 0..i { turns[j].house != turns[i].house }
  }

  require every turn in turns { is_marked(turn) == marks[turn.house] }
  require every house, mark in marks {
    not mark or any turn in turns { turn.house == house }
  }

  claim turns.count(is_marked) == marks.count(mark => mark)

  if turns.last() is some(last) {
    each_is_counted_once(turns[..turns.size - 1], marks.with_item_at(last.house, false), is_marked)
  }
}

// Why fair turns, served in order, give builders first to the stages under way.

part of rules

pub proof fn fair_turns_keep_builders(
  turns: [Turn],
  opening: Depot,
  before: Recovery,
  week: Week,
  after: [Repair],
) {
  require turns_go_by_priority(turns, before.repairs, week.policy.scores)
  require stages_advance_as_told(turns, before.repairs, after)
  require work_is_shared_fairly(turns, opening, before)
  require opening.is_staffed_for(week, before.repairs)
  require every turn in turns {
    before.repairs[turn.house].weeks_left == 0 or every item: Text { turn.work.lacked(item) == 0 }
  }

  require every trade: Text {
    at_work(turns, before.repairs, trade) <= goods.total(week.builders, trade)
  }

  claim builders_follow_the_policy(turns, before.repairs, week)

  repairs = before.repairs
  prove every repair in repairs { (repair.standing is :unstarted) == (repair.weeks_left == 0) }
  prove every trade: Text {
    supplied = goods.total(week.builders, trade)
    if week.policy.keeps_builders {
      are_kept(turns, repairs, trade, supplied)
        and none_is_abandoned(turns, repairs, trade)
        and none_is_moved(turns, repairs, trade)
        and none_is_wasted(turns, repairs, trade, supplied)
    }
  } by {
    if week.policy.keeps_builders {
      each_is_counted_once(
        turns,
        repairs.map(repair => repair.stands(:paused, trade)),
        turn => repairs.get(turn.house) is some(repair) and repair.stands(:paused, trade),
      )
      each_is_counted_once(
        turns,
        repairs.map(repair => repair.stands(:active, trade)),
        turn => repairs.get(turn.house) is some(repair) and repair.stands(:active, trade),
      )
      prove turns_of(turns, repairs, :active, trade) == opening.owes(:active, trade)
      prove turns_of(turns, repairs, :paused, trade) == opening.owes(:paused, trade)
      owing_keeps_them(turns, opening, repairs, before.tarpaulin, trade)
    }
  }
}

proof fn owing_keeps_them(
  turns: [Turn],
  opening: Depot,
  repairs: [Repair],
  kind: Tarpaulin,
  trade: Str,
) {
  spec supplied = count(opening.builders, trade)
  spec active = opening.owes(:active, trade)
  spec paused = opening.owes(:paused, trade)
  spec active_turns = turns_of(turns, repairs, :active, trade)
  spec paused_turns = turns_of(turns, repairs, :paused, trade)

  require active_turns <= active == repairs.count(repair => repair.stands(:active, trade))
  require paused_turns <= paused == repairs.count(repair => repair.stands(:paused, trade))
  require every at, turn in turns { is_fair(turn, turns[..at], opening, repairs, kind) }

  require every turn in turns {
    turn.house < repairs.size and match turn.work {
      :started(_) => repairs[turn.house].standing is :unstarted
      :continued => repairs[turn.house].standing is not :unstarted
      :waited(_) => repairs[turn.house].standing is :unstarted
        or every item: Text { turn.work.lacked(item) == 0 }
    }
  }

  claim at_work(turns, repairs, trade)
    == started(turns, repairs, trade)
      + min(active_turns, supplied)
      + min(paused_turns, max(supplied - active, 0))
  claim started(turns, repairs, trade) <= max(supplied - active - paused, 0)
  claim are_kept(turns, repairs, trade, supplied)
  claim none_is_abandoned(turns, repairs, trade)
  claim none_is_moved(turns, repairs, trade)
  claim if active_turns == active and paused_turns == paused {
    none_is_wasted(turns, repairs, trade, supplied)
  }

  if turns.size > 0 {
    owing_keeps_them(turns[..turns.size - 1], opening, repairs, kind, trade)
  }
}

// If each marked house has exactly one turn, then as many turns are marked as houses.
proof fn each_is_counted_once(turns: [Turn], marks: [Bool], is_marked: fn(Turn) -> Bool) {
  require are_for_different_houses(turns, marks.size)
  require every turn in turns { is_marked(turn) == marks[turn.house] }
  require every house, mark in marks {
    not mark or any turn in turns { turn.house == house }
  }

  claim turns.count(is_marked) == marks.count(mark => mark)

  if turns.last() is some(last) {
    each_is_counted_once(turns[..turns.size - 1], marks.with_item_at(last.house, false), is_marked)
  }
}

// Why fair turns, served in order, give builders first to the stages under way.

part of rules

pub proof fn fair_turns_keep_builders(
  turns: [Turn],
  opening: Depot,
  before: Recovery,
  week: Week,
  after: [Repair],
) {
  require turns_go_by_priority(turns, before.repairs, week.policy.scores)
  require stages_advance_as_told(turns, before.repairs, after)
  require work_is_shared_fairly(turns, opening, before)
  require opening.is_staffed_for(week, before.repairs)
  require every turn in turns {
    before.repairs[turn.house].weeks_left == 0 or every item: Text { turn.work.lacked(item) == 0 }
  }

  require every trade: Text {
    at_work(turns, before.repairs, trade) <= goods.total(week.builders, trade)
  }

  claim builders_follow_the_policy(turns, before.repairs, week)

  repairs = before.repairs
  prove every repair in repairs { (repair.standing is :unstarted) == (repair.weeks_left == 0) }
  prove every trade: Text {
    supplied = goods.total(week.builders, trade)
    if week.policy.keeps_builders {
      builders.are_kept(turns, repairs, trade, supplied)
        and builders.none_is_abandoned(turns, repairs, trade)
        and builders.none_is_moved(turns, repairs, trade)
        and builders.none_is_wasted(turns, repairs, trade, supplied)
    }
  } by {
    if week.policy.keeps_builders {
      builders.each_is_counted_once(
        turns,
        repairs.map(repair => repair.stands(:paused, trade)),
        turn => repairs.get(turn.house) is some(repair) and repair.stands(:paused, trade),
      )
      builders.each_is_counted_once(
        turns,
        repairs.map(repair => repair.stands(:active, trade)),
        turn => repairs.get(turn.house) is some(repair) and repair.stands(:active, trade),
      )
      prove queue.turns_of(turns, repairs, :active, trade) == opening.owes(:active, trade)
      prove queue.turns_of(turns, repairs, :paused, trade) == opening.owes(:paused, trade)
      builders.owing_keeps_them(turns, opening, repairs, before.tarpaulin, trade)
    }
  }
}

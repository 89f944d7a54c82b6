// Keeping builders promises something about one week and the next, so it too is claimed of a
// function that runs real weeks.

part of proved

pub data Fortnight { first: Report, second: Report }

// A stage under way that was worked on last week stands idle only for others that were too.
pub fn a_kept_builder_stays(take recovery: Recovery, first: Week, second: Week) -> Fortnight {
  spec repairs = old recovery.repairs
  claim if succeeds and second.policy.keeps_builders {
    every idle in result.second.turns {
      every busy in result.second.turns {
        if idle.work is :waited(_)
            and busy.work is not :waited(_)
            and trade_of(idle, repairs) == trade_of(busy, repairs)
            and is_active_after(idle.house, result.first) {
          is_active_after(busy.house, result.first)
        }
      }
    }
  }

  last_week = recovery.advance(first)
  spec between = recovery.repairs
  prove every house, repair in between {
    identical(repair.house, repairs[house].house)
      and is_active_after(house, last_week) == (repair.standing is :active)
  }

  this_week = recovery.advance(second)
  prove every turn in this_week.turns { trade_of(turn, repairs) == between[turn.house].trade() }
  prove every turn in this_week.turns {
    trade = between[turn.house].house.stages[turn.stage].trade
    not second.policy.keeps_builders or builders.none_is_moved(this_week.turns, between, trade)
  }

  Fortnight { first: last_week, second: this_week }
}

spec fn trade_of(turn: Turn, repairs: [Repair]) -> Str {
  repair = repairs.get(turn.house) else return ""
  if repair.house.stages.get(turn.stage) is some(stage) { stage.trade } else { "" }
}

// True if this house's stage was worked on in that week, and not finished.
spec fn is_active_after(house: Size, outcome: Report) -> Bool {
  any turn in outcome.turns {
    turn.house == house and turn.work is not :waited(_) and not turn.finishes_stage
  }
}

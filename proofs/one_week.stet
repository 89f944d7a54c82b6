// What the promises of an order or a gift need to know about one week.

part of proved

// The most of an item that a house could take or set aside this week.
spec fn wants(repair: Repair, item: Str, kind: Tarpaulin) -> Int {
  claim result >= 0

  repair.needs(item) + if item == kind.item { repair.tarpaulins_due(repair.stage, kind) } else { 0 }
}

spec fn wanted(repairs: [Repair], item: Str, kind: Tarpaulin) -> Int {
  repairs.sum(repair => wants(repair, item, kind))
}

// True if this turn, and then this rain, is all that happened to a house.
spec fn is_a_turn(
  before: Repair,
  turn: Turn,
  after: Repair,
  kind: Tarpaulin,
  rain_mm: u16,
) -> Bool {
  due = before.tarpaulins_due(after.stage, kind)
  turn.describes(before, after)
    and after.is_rained_on(before.water_mm, turn.tarpaulin_age(before), kind, rain_mm)
    and turn.tarpaulins.taken == (if turn.tarpaulins.lacked > 0 { 0 } else { due })
    and every item: Text { turn.work.taken(item) <= before.needs(item) }
}

spec fn is_a_week(
  before: [Repair],
  turns: [Turn],
  after: [Repair],
  kind: Tarpaulin,
  rain_mm: u16,
) -> Bool {
  after.size == before.size
    and are_for_different_houses(turns, before.size)
    and (every turn in turns {
      is_a_turn(before[turn.house], turn, after[turn.house], kind, rain_mm)
    })
    and every house, repair in before {
      (any turn in turns { turn.house == house })
        or (repair.is_finished() and identical(after[house], repair))
    }
}

// True if these turns were served fairly from this depot, and left their houses like this.
spec fn are_served(
  turns: [Turn],
  opening: Depot,
  before: [Repair],
  after: [Repair],
  kind: Tarpaulin,
) -> Bool {
  after.size == before.size and every at, turn in turns {
    turn.house < before.size
      and turn.describes(before[turn.house], after[turn.house])
      and is_fair(turn, turns[..at], opening, before, kind)
      and is_covered_fairly(turn, turns[..at], opening, before, kind)
  }
}

// Calls `Recovery.advance`, and restates its claims in the form that the promises use.
fn run_week(edit recovery: Recovery, week: Week) -> Report {
  spec before = old recovery
  spec kind = before.tarpaulin
  claim identical(recovery.tarpaulin, kind)
  claim if succeeds {
    is_a_week(before.repairs, result.turns, recovery.repairs, kind, week.rain_mm)
  }

  claim if succeeds {
    every item: Text {
      supply = count(before.stock, item) + goods.total(week.shipments, item)
      count(recovery.stock, item)
        == count(result.stranded, item)
        == supply - taken(result.turns, item, kind)
    }
  }

  claim if succeeds {
    every item: Text {
      surplus = count(before.stock, item)
        + goods.total(week.shipments, item)
        - wanted(before.repairs, item, kind)
      surplus < 0 or leaves(result, item, surplus, kind)
    }
  }

  // An item that the store has in plenty stays that way, and nobody touches its excess.
  claim if succeeds {
    every item: Text {
      if is_ample(before, item) {
        is_ample(recovery, item)
          and excess(recovery, item) >= excess(before, item)
          and leaves(result, item, excess(before, item), kind)
      }
    }
  }

  claim if succeeds {
    depot = Depot.open(before.stock, before.repairs, week)
    are_served(result.turns, depot, before.repairs, recovery.repairs, kind)
  }

  claim if succeeds {
    rules.turns_go_by_priority(result.turns, before.repairs, week.policy.scores)
  }

  opening = Depot.open(recovery.stock, recovery.repairs, week)
  outcome = recovery.advance(week)
  prove every item: Text {
    taken(outcome.turns, item, kind) + kept(outcome.turns, item, kind)
        <= wanted(before.repairs, item, kind)
      and (count(opening.stock, item) < wanted(before.repairs, item, kind)
        or nobody_lacks(outcome.turns, item, kind))
  } by {
    enough_for_all(outcome.turns, opening, before.repairs, kind, item)
  }

  prove is_a_week(before.repairs, outcome.turns, recovery.repairs, kind, week.rain_mm)
  prove every item: Text {
    if is_ample(before, item) {
      wanted(before.repairs, item, kind) <= most(before.repairs, item)
        and most(recovery.repairs, item) + taken(outcome.turns, item, kind)
          <= most(before.repairs, item)
    }
  } by {
    if is_ample(before, item) {
      the_most_needed_falls(
        before.repairs, outcome.turns, recovery.repairs, kind, week.rain_mm, item,
      )
    }
  }

  prove if not may_need_cover(before.repairs) { not may_need_cover(recovery.repairs) }
  outcome
}

spec fn wanted_in(turn: Turn, repairs: [Repair], item: Str, kind: Tarpaulin) -> Int {
  if repairs.get(turn.house) is some(repair) { wants(repair, item, kind) } else { 0 }
}

proof fn enough_for_all(
  turns: [Turn],
  opening: Depot,
  repairs: [Repair],
  kind: Tarpaulin,
  item: Str,
) {
  require are_for_different_houses(turns, repairs.size)
  require every turn in turns { turn.stage == repairs[turn.house].stage }
  require every at, turn in turns {
    is_fair(turn, turns[..at], opening, repairs, kind)
      and is_covered_fairly(turn, turns[..at], opening, repairs, kind)
  }

  claim taken(turns, item, kind) + kept(turns, item, kind)
    <= turns.sum(turn => wanted_in(turn, repairs, item, kind))
    <= wanted(repairs, item, kind)
  claim count(opening.stock, item) < wanted(repairs, item, kind) or nobody_lacks(turns, item, kind)

  if turns.size > 0 {
    enough_for_all(turns[..turns.size - 1], opening, repairs, kind, item)
    falls_by_turns(
      repairs.map(repair => wants(repair, item, kind)),
      turns,
      repairs.map(_ => 0),
      turn => wanted_in(turn, repairs, item, kind),
    )
  }
}

// If no house's number rises, and each turn lowers its house's by so much, then so does the total.
proof fn falls_by_turns(before: [Int], turns: [Turn], after: [Int], fall: fn(Turn) -> Int) {
  require after.size == before.size and are_for_different_houses(turns, before.size)
  require every house in 0..before.size { after[house] <= before[house] }
  require every turn in turns { after[turn.house] + fall(turn) <= before[turn.house] }
  claim after.sum() + turns.sum(fall) <= before.sum()

  if turns.last() is some(last) {
    falls_by_turns(
      before,
      turns[..turns.size - 1],
      after.with_item_at(last.house, before[last.house]),
      fall,
    )
  }
}

// True if this is at least as much water as is in a house, or enough to ruin it.
spec fn is_as_wet(water_mm: Size, than_mm: Size, repair: Repair) -> Bool {
  water_mm >= min(than_mm, repair.house.ruin_mm)
}

proof fn next_stage_is_counted(repair: Repair, water_mm: Size, item: Str) {
  require is_as_wet(water_mm, repair.water_mm, repair)

  spec ruin_mm = repair.house.ruin_mm
  claim repair.needs(item) <= needed_by(repair.unstarted(), water_mm, ruin_mm, item)

  if repair.unstarted().first() is some(stage) {
    plan.rain_never_shrinks_a_job(stage, min(repair.water_mm, ruin_mm), water_mm, ruin_mm)
  }
}

// What a turn takes comes off its house's needs, so long as the water to come hasn't risen.
proof fn stages_need_less(
  before: Repair,
  turn: Turn,
  after: Repair,
  kind: Tarpaulin,
  rain_mm: u16,
  before_mm: Size,
  after_mm: Size,
  item: Str,
) {
  require is_a_turn(before, turn, after, kind, rain_mm)
  require is_as_wet(before_mm, before.water_mm, before) and after_mm <= before_mm

  spec ruin_mm = before.house.ruin_mm
  claim needed_by(after.unstarted(), after_mm, ruin_mm, item) + turn.work.taken(item)
    <= needed_by(before.unstarted(), before_mm, ruin_mm, item)

  drier_stages_need_less(after.unstarted(), after_mm, before_mm, ruin_mm, item)
  if turn.work is :started(_) {
    stage = before.house.stages[before.stage]
    prove identical(before.unstarted(), [stage] + after.unstarted())
    plan.rain_never_shrinks_a_job(stage, min(before.water_mm, ruin_mm), before_mm, ruin_mm)
  }
}

proof fn drier_stages_need_less(
  stages: [Stage],
  less_mm: Size,
  more_mm: Size,
  ruin_mm: RuinDepth,
  item: Str,
) {
  require less_mm <= more_mm
  claim needed_by(stages, less_mm, ruin_mm, item) <= needed_by(stages, more_mm, ruin_mm, item)

  if stages.last() is some(last) {
    drier_stages_need_less(stages[..stages.size - 1], less_mm, more_mm, ruin_mm, item)
    plan.rain_never_shrinks_a_job(last, less_mm, more_mm, ruin_mm)
  }
}

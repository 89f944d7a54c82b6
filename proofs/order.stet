// Why an order is enough: each week lowers what the houses need in the rest of the forecast by at
// least what it takes from the store, and no house asks for more in a week than it needs in all.

part of proved

// How far the store falls short of what the houses need, which is negative if it has more.
spec fn short_of(recovery: Recovery, prospect: Prospect, item: Str) -> Int {
  prospect.total(recovery.repairs, item) - count(recovery.stock, item)
}

spec fn is_supplied(recovery: Recovery, prospect: Prospect, week: Week) -> Bool {
  every item: Text {
    short_of(recovery, prospect, item) <= goods.total(week.shipments, item)
  }
}

// True if a week with this rain was no worse than a prospect's first, and leaves the other
// prospect.
spec fn is_followed_by(now: Prospect, rain_mm: u16, next: Prospect) -> Bool {
  now.rain_mm.first() is some(most_mm)
    and rain_mm <= most_mm
    and next.rain_mm == now.rain_mm[1..]
    and next.is_covered == now.is_covered
    and identical(next.kind, now.kind)
}

// Runs a week, and drops it from the forecast.
fn advance_through(edit prospect: Prospect, edit recovery: Recovery, week: Week) -> Report {
  proved require identical(prospect.kind, recovery.tarpaulin)

  spec before = old recovery
  spec now = old prospect
  spec kind = before.tarpaulin
  spec was_supplied = is_supplied(before, now, week)
  claim identical(recovery.tarpaulin, kind) and identical(prospect.kind, kind)
  claim prospect.is_covered == now.is_covered
  claim if succeeds { prospect.rain_mm == now.rain_mm[min(1, now.rain_mm.size)..] }
  claim if succeeds and was_supplied { nothing_is_lacked(result, kind) }
  claim if succeeds
      and is_followed_by(now, week.rain_mm, prospect)
      and (was_supplied or not now.is_covered) {
    every item: Text {
      short_of(recovery, prospect, item) + goods.total(week.shipments, item)
        <= short_of(before, now, item)
    }
  }

  outcome = run_week(edit recovery, week)
  prospect.rain_mm = copy prospect.rain_mm[min(1, prospect.rain_mm.size)..]
  prove every item: Text {
    wanted(before.repairs, item, kind) <= now.total(before.repairs, item)
  } by {
    this_week_is_counted(before.repairs, now, item)
  }

  spec is_as_assumed = is_followed_by(now, week.rain_mm, prospect)
    and (not now.is_covered or nobody_lacks(outcome.turns, kind.item, kind))
  prove every item: Text {
    if is_as_assumed {
      prospect.total(recovery.repairs, item) + taken(outcome.turns, item, kind)
        <= now.total(before.repairs, item)
    }
  } by {
    if is_as_assumed {
      the_need_falls(
        before.repairs, outcome.turns, recovery.repairs, now, week.rain_mm, prospect, item,
      )
    }
  }

  outcome
}

spec fn water_in(repair: Repair, prospect: Prospect) -> Size {
  water(repair, prospect.kind, prospect.rain_mm, prospect.is_covered)
}

proof fn this_week_is_counted(repairs: [Repair], prospect: Prospect, item: Str) {
  claim wanted(repairs, item, prospect.kind) <= prospect.total(repairs, item)

  if repairs.last() is some(last) {
    this_week_is_counted(repairs[..repairs.size - 1], prospect, item)
    next_stage_is_counted(last, water_in(last, prospect), item)
  }
}

proof fn the_need_falls(
  before: [Repair],
  turns: [Turn],
  after: [Repair],
  now: Prospect,
  rain_mm: u16,
  next: Prospect,
  item: Str,
) {
  require is_a_week(before, turns, after, now.kind, rain_mm) and is_followed_by(now, rain_mm, next)
  require not now.is_covered or every turn in turns { turn.tarpaulins.lacked == 0 }
  claim next.total(after, item) + taken(turns, item, now.kind) <= now.total(before, item)

  prove every turn in turns {
    next.for_all(after[turn.house], item) + turn.taken(item, now.kind.item)
      <= now.for_all(before[turn.house], item)
  } by {
    (was, is_now) = (before[turn.house], after[turn.house])
    no_more_water_is_ahead(was, turn, is_now, now, rain_mm, next)
    stages_need_less(
      was,
      turn,
      is_now,
      now.kind,
      rain_mm,
      water_in(was, now),
      water_in(is_now, next),
      item,
    )
    cover_needs_less(was, turn, is_now, now.kind, rain_mm, now.rain_mm.size)
  }

  falls_by_turns(
    before.map(repair => now.for_all(repair, item)),
    turns,
    after.map(repair => next.for_all(repair, item)),
    turn => turn.taken(item, now.kind.item),
  )
}

proof fn no_more_water_is_ahead(
  before: Repair,
  turn: Turn,
  after: Repair,
  now: Prospect,
  rain_mm: u16,
  next: Prospect,
) {
  require is_a_turn(before, turn, after, now.kind, rain_mm) and is_followed_by(now, rain_mm, next)
  require not now.is_covered or turn.tarpaulins.lacked == 0
  claim water_in(after, next) <= water_in(before, now)

  kind = now.kind
  if not after.has_roof() {
    worn = wear(kind, before.tarpaulin_age)
    renews = now.is_covered and before.house.tarpaulins > 0
    assumed: Size = if renews and worn >= life(kind) { 0 } else { worn }
    actual = wear(kind, turn.tarpaulin_age(before))
    newer_lets_in_less(kind, actual, rain_mm, assumed, now.rain_mm[0])
    newer_leaks_less(kind, min(actual + 1, life(kind)), min(assumed + 1, life(kind)), next.rain_mm)
  }
}

proof fn newer_lets_in_less(kind: Tarpaulin, newer: Size, less_mm: u16, older: Size, more_mm: u16) {
  require newer <= older and less_mm <= more_mm
  claim kind.lets_in(newer, less_mm) <= kind.lets_in(older, more_mm)
}

proof fn newer_leaks_less(kind: Tarpaulin, newer: Size, older: Size, rain_mm: [u16]) {
  require newer <= older
  claim leaks(kind, newer, rain_mm, false) <= leaks(kind, older, rain_mm, false)

  if rain_mm.first() is some(week_mm) {
    newer_leaks_less(kind, min(newer + 1, life(kind)), min(older + 1, life(kind)), rain_mm[1..])
  }
}

proof fn cover_needs_less(
  before: Repair,
  turn: Turn,
  after: Repair,
  kind: Tarpaulin,
  rain_mm: u16,
  weeks: Size,
) {
  require is_a_turn(before, turn, after, kind, rain_mm)
  claim forecast.cover(after, kind, weeks) + turn.tarpaulins.taken
    <= forecast.cover(before, kind, weeks + 1)

  if not after.has_roof() {
    worn = wear(kind, before.tarpaulin_age)
    fewer_weeks_need_less(kind, worn, weeks)
  }
}

// This is why a house that gets its tarpaulins late never needs more of them.
proof fn fewer_weeks_need_less(kind: Tarpaulin, worn: Int, weeks: Int) {
  claim times_due(kind, worn, weeks) <= times_due(kind, worn, weeks + 1)

  if weeks > 0 {
    fewer_weeks_need_less(kind, if worn >= life(kind) { 1 } else { worn + 1 }, weeks - 1)
  }
}

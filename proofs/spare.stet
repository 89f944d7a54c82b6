// Why nobody misses what is spare: each week lowers the most that the houses could need by at least
// what it takes from the store.

part of proved

// True if the store has all of an item that the houses could ever need.
spec fn is_ample(recovery: Recovery, item: Str) -> Bool {
  excess(recovery, item) >= 0
    and (item != recovery.tarpaulin.item or not may_need_cover(recovery.repairs))
}

// How much more of an item the store has than that.
spec fn excess(recovery: Recovery, item: Str) -> Int {
  count(recovery.stock, item) - most(recovery.repairs, item)
}

spec fn most(repairs: [Repair], item: Str) -> Int { repairs.sum(repair => at_most(repair, item)) }

proof fn the_most_needed_falls(
  before: [Repair],
  turns: [Turn],
  after: [Repair],
  kind: Tarpaulin,
  rain_mm: u16,
  item: Str,
) {
  require is_a_week(before, turns, after, kind, rain_mm)
  require item != kind.item or not may_need_cover(before)
  claim wanted(before, item, kind) <= most(before, item)
  claim most(after, item) + taken(turns, item, kind) <= most(before, item)

  prove every repair in before { wants(repair, item, kind) <= at_most(repair, item) }

  prove every turn in turns {
    at_most(after[turn.house], item) + turn.taken(item, kind.item)
      <= at_most(before[turn.house], item)
  } by {
    (was, now) = (before[turn.house], after[turn.house])
    stages_need_less(was, turn, now, kind, rain_mm, worst_mm(was), worst_mm(now), item)
  }

  falls_by_turns(
    before.map(repair => at_most(repair, item)),
    turns,
    after.map(repair => at_most(repair, item)),
    turn => turn.taken(item, kind.item),
  )
}

spec fn worst_mm(repair: Repair) -> Size {
  if repair.has_roof() { min(repair.water_mm, repair.house.ruin_mm) } else { repair.house.ruin_mm }
}

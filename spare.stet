// What the store holds that no house could ever need.

import ./goods { Goods, count }
import ./plan { RuinDepth, Stage, needed_by }
import ./repair { Repair }
import ./tarpaulin { Tarpaulin }

// The most of an item that a house's unstarted stages could ever need.
pub spec fn at_most(repair: Repair, item: Str) -> Int {
  claim result >= 0

  ruin_mm = repair.house.ruin_mm
  water_mm: Size = if repair.has_roof() { repair.water_mm } else { ruin_mm }
  needed_by(repair.unstarted(), water_mm, ruin_mm, item)
}

pub spec fn may_need_cover(repairs: [Repair]) -> Bool {
  any repair in repairs { not repair.has_roof() and repair.house.tarpaulins > 0 }
}

pub spec fn unneeded(in_store: Int, repairs: [Repair], kind: Tarpaulin, item: Str) -> Int {
  if item == kind.item and may_need_cover(repairs) { return 0 }
  max(in_store - repairs.sum(repair => at_most(repair, item)), 0)
}

fn use_up(edit stock: Goods, stages: [Stage], water_mm: Size, ruin_mm: RuinDepth) {
  claim every item: Text {
    count(stock, item)
      == max(count(old stock, item) - needed_by(stages, water_mm, ruin_mm, item), 0)
  }

  for stage in stages { goods.use_up(edit stock, stage.bill(water_mm, ruin_mm)) }
}

pub fn spare(stock: Goods, repairs: [Repair], kind: Tarpaulin) -> Goods {
  claim every item: Text {
    count(result, item) == unneeded(count(stock, item), repairs, kind, item)
  }

  var left = copy stock
  for repair in repairs {
    is_open = repair.is_open()
    ruin_mm = repair.house.ruin_mm
    water_mm: Size = if is_open { ruin_mm } else { repair.water_mm }
    use_up(edit left, repair.unstarted(), water_mm, ruin_mm)

    // There's no end to the tarpaulins that it could wear out while it waits for a roof.
    if is_open and repair.house.tarpaulins > 0 { left[kind.item] = 0 }
  }

  left
}

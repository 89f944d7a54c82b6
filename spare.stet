// What the store holds that no house could ever need.

import ./goods { Goods }
import ./repair { Repair }
import ./tarpaulin { Tarpaulin }

pub fn spare(stock: Goods, repairs: [Repair], kind: Tarpaulin) -> Goods {
  var left = copy stock
  for repair in repairs {
    is_open = repair.is_open()
    ruin_mm = repair.house.ruin_mm
    water_mm: Size = if is_open { ruin_mm } else { repair.water_mm }
    for stage in repair.unstarted() { goods.use_up(edit left, stage.bill(water_mm, ruin_mm)) }

    // There's no end to the tarpaulins that it could wear out while it waits for a roof.
    if is_open and repair.house.tarpaulins > 0 { left[kind.item] = 0 }
  }

  left
}

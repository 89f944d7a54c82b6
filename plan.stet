// A damaged house as the planner describes it, and how its jobs grow as rain gets in.

import ./goods { Goods, Lot, count }

pub type Weeks = u16 where it >= 1
pub type RuinDepth = u16 where it >= 1

pub data Stage {
  // All of these are handed over on the day that the stage starts.
  materials: List<Lot>,
  // The stage takes one builder of this trade, for this many weeks.
  trade: Text,
  weeks: Weeks,
  // True if the household can live at home while this stage is unfinished, as with painting.
  is_livable: Bool = false,
  // True if the house is open to the rain until this stage is finished.
  is_roof: Bool = false,
  // What the stage needs on top of the above, if rain has ruined the house before it starts.
  extra_materials: List<Lot> = [],
  extra_weeks: u16 = 0,
}

pub data House {
  // The stages still to do, in the order that they have to be done.
  stages: List<Stage>,
  // When this much rain has got in, all that can spoil has spoiled.
  ruin_mm: RuinDepth,
  // How many tarpaulins it takes to cover the house. With 0, it is never given any.
  tarpaulins: u32 = 0,
  // The age in weeks of those that it has at the start, if any.
  tarpaulin_age: u16? = none,
}

// The part of an extra that is due after some rain. It rounds down, so that a drizzle doesn't ask
// for one more of everything.
pub fn spoiled(extra: u32, water_mm: Size, ruin_mm: RuinDepth) -> u32 {
  claim result == Int(extra) * min(water_mm, ruin_mm) / ruin_mm

  u32(Int(extra) * min(water_mm, Int(ruin_mm)) / ruin_mm)
}

// How many of an item a stage needs, if it starts after this much rain has got in.
pub spec fn needed(stage: Stage, water_mm: Size, ruin_mm: RuinDepth, item: Str) -> Int {
  goods.total(stage.materials, item) + stage.extra_materials.sum(lot => {
    if lot.item == item { Int(spoiled(lot.quantity, water_mm, ruin_mm)) } else { 0 }
  })
}

// The same for several stages together.
pub spec fn needed_by(stages: [Stage], water_mm: Size, ruin_mm: RuinDepth, item: Str) -> Int {
  claim result >= 0

  stages.sum(stage => needed(stage, water_mm, ruin_mm, item))
}

pub fn Stage.bill(self, water_mm: Size, ruin_mm: RuinDepth) -> Goods {
  claim every item: Text { count(result, item) == needed(self, water_mm, ruin_mm, item) }
  claim goods.has_no_zeros(result)

  var bill = Goods()
  goods.add_lots(edit bill, @materials)
  for lot in @extra_materials {
    goods.add(edit bill, lot.item, spoiled(lot.quantity, water_mm, ruin_mm))
  }

  bill
}

pub fn Stage.duration(self, water_mm: Size, ruin_mm: RuinDepth) -> Size {
  claim result >= @weeks
  claim result == @weeks + Int(@extra_weeks) * min(water_mm, ruin_mm) / ruin_mm

  Int(@weeks) + spoiled(@extra_weeks, water_mm, ruin_mm)
}

pub proof fn rain_never_shrinks_a_job(
  stage: Stage,
  less_mm: Size,
  more_mm: Size,
  ruin_mm: RuinDepth,
) {
  require less_mm <= more_mm
  claim every item: Text {
    goods.total(stage.materials, item)
      <= needed(stage, less_mm, ruin_mm, item)
      <= needed(stage, more_mm, ruin_mm, item)
  }

  claim stage.duration(less_mm, ruin_mm) <= stage.duration(more_mm, ruin_mm)
}

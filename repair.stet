// One house's repair, and what happens to it when its turn comes.

import ./goods { Goods, count }
import ./plan { House, Stage }

// What is left for the houses that haven't had their turn this week.
pub data Depot { stock: Goods, builders: Goods }

// Why a repair couldn't go ahead.
pub data Lack {
  // How many more of each item the stage needed.
  materials: Goods,
  // The stage's trade, if none of its builders was free.
  builder: Text?,
}

// What a house got in one week. A stage that starts holds the materials that it took.
pub type Work = started(Goods) | continued | waited(Lack)

pub type Repair {
  pub readonly house: House,
  // The stages before this position are finished, and those after it haven't started.
  pub readonly stage: Size = 0,
  // The work that remains on that stage, or 0 if it hasn't started.
  pub readonly weeks_left: Size = 0,
  // All the rain that has got in.
  pub readonly water_mm: Size = 0,
} where stage <= house.stages.size

pub fn Repair.new(take house: House) -> Repair { Repair { house } }

pub fn Repair.is_finished(self) -> Bool { @stage == @house.stages.size }

pub fn Repair.is_displaced(self) -> Bool {
  @house.stages[@stage..].any(stage => not stage.is_livable)
}

pub fn Repair.is_open(self) -> Bool { @house.stages[@stage..].any(stage => stage.is_roof) }

// The materials that the repair needs before work can go on. A stage under way already has its own.
pub fn Repair.bill(self) -> Goods {
  require not @is_finished()

  if @weeks_left > 0 { Goods() } else { @house.stages[@stage].bill(@water_mm, @house.ruin_mm) }
}

// Does a week's work on the earliest unfinished stage, if the depot has all that it needs.
pub fn Repair.take_turn(edit self, edit depot: Depot) -> Work {
  require not @is_finished()

  stage = @house.stages[@stage]
  bill = @bill()
  short = goods.shortfall(depot.stock, bill)
  has_builder = count(depot.builders, stage.trade) > 0
  if not short.is_empty() or not has_builder {
    return :waited(Lack { materials: short, builder: if has_builder { none } else { stage.trade } })
  }

  depot.builders[stage.trade] = count(depot.builders, stage.trade) - 1
  goods.remove(edit depot.stock, bill)
  is_starting = @weeks_left == 0
  if is_starting { @weeks_left = stage.duration(@water_mm, @house.ruin_mm) }
  @weeks_left -= 1
  if @weeks_left == 0 { @stage += 1 }
  if is_starting { :started(bill) } else { :continued }
}

// Lets a week's rain fall on the house.
pub fn Repair.weather(edit self, rain_mm: u16) {
  if @is_open() { @water_mm += rain_mm }
}

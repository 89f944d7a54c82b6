// One house's repair, and what happens to it when its turn comes.

import ./goods { Goods, count }
import ./plan { House }
import ./tarpaulin { Tarpaulin }

pub data Depot {
  // What is left for the houses that haven't had their turn this week.
  stock: Goods,
  builders: Goods,
  // What is being kept for houses that waited. It all goes back into stock when the week ends.
  set_aside: Goods = Goods(),
}

// Why a repair couldn't go ahead.
pub data Lack {
  // How many more of each item the stage needed.
  materials: Goods,
  // The stage's trade, if none of its builders was free.
  builder: Text?,
  // What was kept for this house, and so from those behind it, this week.
  set_aside: Goods = Goods(),
}

// What a house got in one week. A stage that starts holds the materials that it took.
pub type Work = started(Goods) | continued | waited(Lack)

// How many tarpaulins a house took in one week, or how many more it needed to take any.
pub data Cover { taken: Size = 0, lacked: Size = 0 }

pub type Repair {
  pub readonly house: House,
  // The stages before this position are finished, and those after it haven't started.
  pub readonly stage: Size = 0,
  // The work that remains on that stage, or 0 if it hasn't started.
  pub readonly weeks_left: Size = 0,
  // All the rain that has got in.
  pub readonly water_mm: Size = 0,
  pub readonly tarpaulin_age: Size?,
} where stage <= house.stages.size

pub fn Repair.new(take house: House) -> Repair {
  tarpaulin_age: Size? = if house.tarpaulin_age is some(age) { age } else { none }
  Repair { house, tarpaulin_age }
}

pub fn Repair.is_finished(self) -> Bool { @stage == @house.stages.size }

pub fn Repair.is_displaced(self) -> Bool {
  @house.stages[@stage..].any(stage => not stage.is_livable)
}

pub fn Repair.is_open(self) -> Bool { @house.stages[@stage..].any(stage => stage.is_roof) }

// The materials that the repair needs before work can go on. A stage under way already has its own.
pub fn Repair.bill(self) -> Goods {
  require not @is_finished()

  if @weeks_left > 0 { Goods() } else { @house.stages[@stage].bill(@water_mm, @house.ruin_mm) }
}

// Does a week's work on the earliest unfinished stage, if the depot has all that it needs.
pub fn Repair.take_turn(edit self, edit depot: Depot, sets_aside: Bool = false) -> Work {
  require not @is_finished()

  stage = @house.stages[@stage]
  bill = @bill()
  short = goods.shortfall(depot.stock, bill)
  has_builder = count(depot.builders, stage.trade) > 0
  if not short.is_empty() or not has_builder {
    set_aside = if sets_aside { goods.overlap(depot.stock, bill) } else { Goods() }
    goods.remove(edit depot.stock, set_aside)
    goods.add_all(edit depot.set_aside, set_aside)
    builder: Text? = if has_builder { none } else { stage.trade }
    return :waited(Lack { materials: short, builder, set_aside })
  }

  depot.builders[stage.trade] = count(depot.builders, stage.trade) - 1
  goods.remove(edit depot.stock, bill)
  is_starting = @weeks_left == 0
  if is_starting { @weeks_left = stage.duration(@water_mm, @house.ruin_mm) }
  @weeks_left -= 1
  if @weeks_left == 0 { @stage += 1 }
  if is_starting { :started(bill) } else { :continued }
}

// A tarpaulin that only leaks isn't replaced, since another house may have none.
pub fn Repair.wants_cover(self, kind: Tarpaulin) -> Bool {
  has_cover = @tarpaulin_age is some(age) and not kind.is_worn_out(age)
  @is_open() and @house.tarpaulins > 0 and not has_cover
}

// Gives new tarpaulins to a house that wants them, if there are enough to cover all of it. The
// household puts them up without a builder.
pub fn Repair.cover(edit self, kind: Tarpaulin, edit stock: Goods) -> Cover {
  if not @wants_cover(kind) { return Cover {} }
  on_hand = count(stock, kind.item)
  if on_hand < @house.tarpaulins { return Cover { lacked: @house.tarpaulins - on_hand } }
  stock[kind.item] = on_hand - @house.tarpaulins
  @tarpaulin_age = 0
  Cover { taken: @house.tarpaulins }
}

// Lets a week's rain fall on the house, and ages its tarpaulins.
pub fn Repair.weather(edit self, kind: Tarpaulin, rain_mm: u16) {
  if not @is_open() {
    @tarpaulin_age = none
    return
  }

  @water_mm += kind.leak(@tarpaulin_age, rain_mm)
  if @tarpaulin_age is some(age) { @tarpaulin_age = age + 1 }
}

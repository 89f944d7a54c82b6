// One house's repair, and what happens to it when its turn comes.

import ./depot { Depot }
import ./goods { Goods, count }
import ./plan { House, Stage }
import ./report { Turn }
import ./tarpaulin { Tarpaulin }

// Why a repair couldn't go ahead.
pub data Lack {
  // How many more of each item the stage needed.
  materials: Goods,
  // The stage's trade, if none of its builders was free.
  builder: Text?,
  // What was kept for this house, and so from those behind it, this week.
  set_aside: Goods = Goods(),
}

// What a house got in one week. A stage that starts holds the materials that it took.
pub type Work = started(Goods) | continued | waited(Lack)

pub spec fn Work.taken(self, item: Str) -> Int {
  if self is :started(materials) { count(materials, item) } else { 0 }
}

pub spec fn Work.kept(self, item: Str) -> Int {
  if self is :waited(lack) { count(lack.set_aside, item) } else { 0 }
}

pub spec fn Work.lacked(self, item: Str) -> Int {
  if self is :waited(lack) { count(lack.materials, item) } else { 0 }
}

pub spec fn Work.lacks_builder(self) -> Bool { self is :waited(lack) and lack.builder is not none }

// True if each item that the work names really was taken, lacked or set aside.
pub spec fn Work.has_no_zeros(self) -> Bool {
  match self {
    :started(materials) => goods.has_no_zeros(materials)
    :continued => true
    :waited(lack) => goods.has_no_zeros(lack.materials) and goods.has_no_zeros(lack.set_aside)
  }
}

// How many tarpaulins a house took in one week, or else how many more it needed to take any, and
// how many were kept for it.
pub data Cover { taken: Size = 0, lacked: Size = 0, set_aside: Size = 0 }

// True if a house that is due this many tarpaulins, with this many free, took them all, or took
// none, reported exactly how many it lacked, and kept the free ones if the policy sets things
// aside.
pub spec fn Cover.accounts_for(self, due: Int, free: Int, sets_aside: Bool) -> Bool {
  if due <= free { return @taken == due and @lacked == 0 and @set_aside == 0 }
  @taken == 0 and @lacked == due - free and @set_aside == if sets_aside { free } else { 0 }
}

// Where a house's earliest unfinished stage stands. One that is under way is active if it was
// worked on last week, and otherwise it is paused. Builders who are kept go to stages in this
// order.
pub type Standing = active | paused | unstarted

pub type Repair {
  pub readonly house: House,
  // The stages before this position are finished, and those after it haven't started.
  pub readonly stage: Size = 0,
  // The work that remains on that stage, or 0 if it hasn't started.
  pub readonly weeks_left: Size = 0,
  pub readonly standing: Standing = :unstarted,
  // All the rain that has got in.
  pub readonly water_mm: Size = 0,
  pub readonly tarpaulin_age: Size?,
} where stage + Int(weeks_left > 0) <= house.stages.size
  claim (@standing is :unstarted) == (@weeks_left == 0)

pub fn Repair.new(take house: House) -> Repair {
  is_open = house.stages.any(stage => stage.is_roof)
  tarpaulin_age: Size? = if is_open and house.tarpaulin_age is some(age) { age } else { none }
  Repair { house, tarpaulin_age }
}

pub fn Repair.is_finished(self) -> Bool {
  claim result == @house.stages[@stage..].is_empty()

  @stage == @house.stages.size
}

pub fn Repair.is_displaced(self) -> Bool {
  @house.stages[@stage..].any(stage => not stage.is_livable)
}

pub fn Repair.is_open(self) -> Bool {
  claim result == not @has_roof()

  @house.stages[@stage..].any(stage => stage.is_roof)
}

// The stages that have yet to take their materials.
pub fn Repair.unstarted(self) -> [Stage] {
  claim identical(result, @house.stages[@stage + Int(@weeks_left > 0)..])

  unfinished = @house.stages[@stage..]
  if @weeks_left > 0 { unfinished[1..] } else { unfinished }
}

pub spec fn Repair.has_roof(self) -> Bool {
  every stage in @house.stages[@stage..] { not stage.is_roof }
}

pub spec fn Repair.is_habitable(self) -> Bool {
  every stage in @house.stages[@stage..] { stage.is_livable }
}

// The trade of the earliest unfinished stage.
pub spec fn Repair.trade(self) -> Str {
  if @house.stages.get(@stage) is some(stage) { stage.trade } else { "" }
}

// True if that stage has this standing and this trade.
pub spec fn Repair.stands(self, standing: Standing, trade: Str) -> Bool {
  @standing == standing and @trade() == trade
}

// How many of an item have to be on hand for work to go on.
pub spec fn Repair.needs(self, item: Str) -> Int {
  stage = @house.stages.get(@stage) else return 0
  if @weeks_left > 0 { 0 } else { plan.needed(stage, @water_mm, @house.ruin_mm, item) }
}

// True if this work is all that happened to the stages. A stage is finished only by working all of
// its weeks, and only then does the next one become the earliest.
pub spec fn progresses(before: Repair, work: Work, after: Repair) -> Bool {
  stage = before.house.stages.get(before.stage) else return false
  weeks = if before.weeks_left > 0 {
    before.weeks_left
  } else {
    stage.duration(before.water_mm, before.house.ruin_mm)
  }

  is_worked = after.weeks_left == weeks - 1 and after.stage == before.stage + Int(weeks == 1)
  standing: Standing = if work is :waited(_) { :paused } else { :active }
  (after.weeks_left == 0 or after.standing == standing) and match work {
    :started(_) => before.weeks_left == 0 and is_worked
    :continued => before.weeks_left > 0 and is_worked
    :waited(_) => after.stage == before.stage and after.weeks_left == before.weeks_left
  }
}

// True if a repair that needs this many of an item, with this many free, went ahead with all of
// them, or waited and reported exactly how many it lacked.
pub spec fn Work.accounts_for(self, item: Str, needed: Int, free: Int) -> Bool {
  if self is :waited(_) {
    @lacked(item) == max(needed - free, 0)
  } else {
    @taken(item) == needed <= free
  }
}

// True if work went ahead only with a builder, and otherwise the report names something missing,
// which is a builder exactly when none was free.
pub spec fn Work.is_explained(self, trade: Str, free_builders: Int) -> Bool {
  :waited(lack) = self else return free_builders > 0
  if free_builders <= 0 { return lack.builder is some(named) and named == trade }
  lack.builder is none and any item: Text { count(lack.materials, item) > 0 }
}

// The materials that the repair needs before work can go on. A stage under way already has its own.
pub fn Repair.bill(self) -> Goods {
  require not @is_finished()
  claim every item: Text { count(result, item) == @needs(item) }

  if @weeks_left > 0 { Goods() } else { @house.stages[@stage].bill(@water_mm, @house.ruin_mm) }
}

// Does a week's work on the earliest unfinished stage if the depot has all that it needs, and then
// sees to the house's cover. `house` is its position among the houses.
pub fn Repair.take_turn(edit self, house: Size, kind: Tarpaulin, edit depot: Depot) -> Turn {
  require not @is_finished()

  spec was = old self
  spec found = old depot
  claim result.house == house and result.describes(was, self)
  claim @water_mm == was.water_mm and @tarpaulin_age == result.tarpaulin_age(was)
  claim result.work.has_no_zeros()
  claim result.work.is_explained(was.trade(), found.free_for(was.standing, was.trade()))
  claim every item: Text {
    result.accounts_for(
      item,
      was.needs(item),
      count(found.stock, item),
      found.sets_aside,
      kind.item,
    )
  }

  claim result.tarpaulins.accounts_for(
    was.tarpaulins_due(@stage, kind),
    count(found.stock, kind.item) - result.work.taken(kind.item),
    found.sets_aside,
  )

  claim depot.sets_aside == found.sets_aside and every item: Text {
    kept = result.kept(item, kind.item)
    count(depot.stock, item) == count(found.stock, item) - result.taken(item, kind.item) - kept
      and count(depot.aside, item) == count(found.aside, item) + kept
  }

  claim every trade: Text {
    is_sent = result.work is not :waited(_) and trade == was.trade()
    count(depot.builders, trade) == count(found.builders, trade) - Int(is_sent)
      and every standing: Standing {
        depot.owes(standing, trade)
          == max(found.owes(standing, trade) - Int(was.stands(standing, trade)), 0)
      }
  }

  stage = @stage
  trade = @house.stages[stage].trade
  bill = @bill()
  short = goods.shortfall(depot.stock, bill)
  has_builder = depot.has_builder_for(@standing, trade)
  depot.stop_owing(@standing, trade)
  if short.is_empty() and has_builder {
    depot.send(trade, bill)
    work = @work(bill)
    tarpaulins = @cover(kind, edit depot)
    return Turn { house, stage, work, finishes_stage: @stage > stage, tarpaulins }
  }

  builder: Text? = if has_builder { none } else { trade }
  if @standing is :active { @standing = :paused }

  // Cover comes before what is set aside for the stage, since rain won't wait as the stage does.
  tarpaulins = @cover(kind, edit depot)
  lack = Lack { materials: short, builder, set_aside: depot.set_aside_all(bill) }
  Turn { house, stage, work: :waited(lack), finishes_stage: false, tarpaulins }
}

// Does a week's work, with the materials that it was sent.
fn Repair.work(edit self, take materials: Goods) -> Work {
  require not @is_finished()

  is_starting = @weeks_left == 0
  if is_starting {
    @weeks_left = @house.stages[@stage].duration(@water_mm, @house.ruin_mm)
  }

  @weeks_left -= 1
  @standing = if @weeks_left > 0 { :active } else { :unstarted }
  if @weeks_left == 0 { @stage += 1 }
  if is_starting { :started(materials) } else { :continued }
}

// How many tarpaulins the house is due, once this many of its stages are finished.
pub spec fn Repair.tarpaulins_due(self, finished: Int, kind: Tarpaulin) -> Int {
  has_cover = @tarpaulin_age is some(age) and age < kind.sound_weeks + kind.failing_weeks
  is_open = any at, stage in @house.stages { at >= finished and stage.is_roof }
  if is_open and not has_cover { @house.tarpaulins } else { 0 }
}

// A tarpaulin that only leaks isn't replaced, since another house may have none.
pub fn Repair.wants_cover(self, kind: Tarpaulin) -> Bool {
  has_cover = @tarpaulin_age is some(age) and not kind.is_worn_out(age)
  @is_open() and @house.tarpaulins > 0 and not has_cover
}

// Gives new tarpaulins to a house that wants them, if there are enough to cover all of it. The
// household puts them up without a builder.
fn Repair.cover(edit self, kind: Tarpaulin, edit depot: Depot) -> Cover {
  claim identical(self, Repair { ..old self, tarpaulin_age: @tarpaulin_age })
  claim result.accounts_for(
    (old self).tarpaulins_due(@stage, kind),
    count(old depot.stock, kind.item),
    depot.sets_aside,
  )
  claim @tarpaulin_age == if result.taken > 0 { 0 } else { old @tarpaulin_age }
  claim every item: Text {
    (taken, kept) = if item == kind.item { (result.taken, result.set_aside) } else { (0, 0) }
    count(depot.stock, item) == count(old depot.stock, item) - taken - kept
      and count(depot.aside, item) == count(old depot.aside, item) + kept
  }

  claim identical(depot, Depot { ..old depot, stock: depot.stock, aside: depot.aside })

  if not @wants_cover(kind) { return Cover {} }
  on_hand = count(depot.stock, kind.item)
  if on_hand < @house.tarpaulins {
    set_aside = depot.set_aside(kind.item, @house.tarpaulins)
    return Cover { lacked: @house.tarpaulins - on_hand, set_aside }
  }

  depot.stock[kind.item] = on_hand - @house.tarpaulins
  @tarpaulin_age = 0
  Cover { taken: @house.tarpaulins }
}

// True of a house after a week's rain, given its water and its tarpaulins' age as that rain began.
pub spec fn Repair.is_rained_on(
  self,
  water_before_mm: Size,
  age_before: Size?,
  kind: Tarpaulin,
  rain_mm: u16,
) -> Bool {
  if @has_roof() {
    return @water_mm == water_before_mm and @tarpaulin_age is none
  }

  @water_mm == water_before_mm + kind.lets_in(age_before, rain_mm)
    and if age_before is some(age) {
      @tarpaulin_age is some(now) and now == age + 1
    } else {
      @tarpaulin_age is none
    }
}

// Lets a week's rain fall on the house, and ages its tarpaulins.
pub fn Repair.weather(edit self, kind: Tarpaulin, rain_mm: u16) {
  claim identical(self, Repair { ..old self, water_mm: @water_mm, tarpaulin_age: @tarpaulin_age })
  claim @is_rained_on(old @water_mm, old @tarpaulin_age, kind, rain_mm)

  if not @is_open() {
    @tarpaulin_age = none
    return
  }

  @water_mm += kind.leak(@tarpaulin_age, rain_mm)
  if @tarpaulin_age is some(age) { @tarpaulin_age = age + 1 }
}

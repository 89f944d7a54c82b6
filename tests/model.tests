// Compares the library with a slow, plain model of README.md's week, order and gift, which calls
// none of its code. There are few names and small numbers, so that houses often compete.

import /goods { Goods, Lot }
import /order { Line, Outlook }
import /plan { House, Stage }
import /report { Report }
import /roofs { NotSpare, Policy, Recovery, Status, Week }
import /tarpaulin { Tarpaulin }

// In byte order. A stage may use tarps as a material.
type Item = screws | sheets | tarps
pub type Trade = mason | roofer
pub type Few = u8 where it <= 3

pub data SmallStage {
  base: [Few; 3],
  extra: [Few; 3],
  trade: Trade,
  more_weeks: Bool,
  extra_weeks: Few,
  is_livable: Bool,
  is_roof: Bool,
}

pub type Depth = u8 where it >= 1
pub type SoundWeeks = u8 where 1 <= it <= 3

pub data SmallHouse { stages: List<SmallStage>, ruin_mm: Depth, tarps: Few, tarp_age: Few? }
pub data SmallTarp { sound_weeks: SoundWeeks, failing_weeks: Few }

pub data SmallWeek {
  shipped: [Few; 3],
  builders: [Few; 2],
  seed: u8,
  sets_aside: Bool,
  keeps_builders: Bool,
  rain_mm: u8,
}

pub data SmallOutlook { rain_mm: List<u8>, coming: [Few; 3], seed: u8, is_covered: Bool }

fn lots_of(counts: [Few; 3]) -> List<Lot> {
  Item.all.map(item => Lot { item: item.name, quantity: counts[Int(item)] })
}

fn SmallStage.real(self) -> Stage {
  Stage {
    materials: lots_of(@base),
    trade: @trade.name,
    weeks: if @more_weeks { 2 } else { 1 },
    is_livable: @is_livable,
    is_roof: @is_roof,
    extra_materials: lots_of(@extra),
    extra_weeks: @extra_weeks,
  }
}

pub fn SmallHouse.real(self) -> House {
  House {
    stages: @stages.map(stage => stage.real()),
    ruin_mm: @ruin_mm,
    tarpaulins: @tarps,
    tarpaulin_age: @tarp_age.map(age => u16(age)),
  }
}

pub fn SmallTarp.real(self) -> Tarpaulin {
  Tarpaulin { item: "tarps", sound_weeks: @sound_weeks, failing_weeks: @failing_weeks }
}

// The seed's digits in base 3, so that any five houses in a row can come in any order of scores.
fn score_of(seed: u8, house: Int) -> Int { Int(seed) / [1, 3, 9, 27, 81][house % 5] % 3 }

pub fn SmallWeek.real(self, houses: Size) -> Week {
  Week {
    shipments: lots_of(@shipped) + lots_of(@shipped),
    builders: Trade.all.map(trade => Lot { item: trade.name, quantity: @builders[Int(trade)] }),
    policy: Policy {
      scores: List.filled_by(houses, house => score_of(@seed, house)),
      sets_aside: @sets_aside,
      keeps_builders: @keeps_builders,
    },
    rain_mm: @rain_mm,
  }
}

pub fn SmallOutlook.real(self, houses: Size) -> Outlook {
  Outlook {
    rain_mm: @rain_mm.first_items(520).map(mm => u16(mm)),
    coming: lots_of(@coming),
    scores: List.filled_by(houses, house => score_of(@seed, house)),
    is_covered: @is_covered,
  }
}

// A week is compared as lines of text, which read well when they differ.
fn counts(goods: Goods) -> List<Int> { Item.all.map(item => Int(goods.get(item.name) else 0)) }

fn story(outcome: Report) -> List<Text> {
  var lines = List<Text>()
  for turn in outcome.turns {
    lines.push(match turn.work {
      :started(taken) => "{turn.house} starts with {counts(taken)}"
      :continued => "{turn.house} continues"
      :waited(lack) => {
        builder = lack.builder else "nobody"
        "{turn.house} lacks {counts(lack.materials)} and {builder}, keeps {counts(lack.set_aside)}"
      }
    })

    if turn.finishes_stage { lines.push("finishes {turn.stage}") }
    if turn.tarpaulins.taken > 0 { lines.push("takes {turn.tarpaulins.taken} tarps") }
    if turn.tarpaulins.lacked > 0 { lines.push("lacks {turn.tarpaulins.lacked} tarps") }
    if turn.tarpaulins.set_aside > 0 { lines.push("keeps {turn.tarpaulins.set_aside} tarps") }
  }

  lines.push("passed over {outcome.passed_over.map(at => outcome.turns[at].house)}")
  lines.push("and for cover {outcome.passed_over_for_cover.map(at => outcome.turns[at].house)}")
  lines.push("displaced {outcome.displaced}, stranded {counts(outcome.stranded)}")
  if outcome.bottleneck is some(worst) { lines.push("{worst.item} holds up {worst.homes}") }
  lines
}

// A house with no tarps is treated as having very old ones.
data Home {
  todo: List<SmallStage>,
  done: Int = 0,
  work_left: Int = 0,
  water: Int = 0,
  ruin_mm: Int,
  tarps: Int,
  age: Int,
}

const no_tarps = 1_000_000

data Island {
  homes: List<Home>,
  tarp: SmallTarp,
  store: List<Int> = [0, 0, 0],
  // The houses that waited last week.
  idle_homes: List<Int> = [],
}

fn Island.new(houses: [SmallHouse], tarp: SmallTarp) -> Island {
  Island {
    homes: houses.map(house => Home {
      todo: house.stages,
      ruin_mm: house.ruin_mm,
      tarps: house.tarps,
      age: house.tarp_age.map(age => Int(age)) else no_tarps,
    }),
    tarp,
  }
}

fn Home.grown(self, extra: Int) -> Int { extra * min(@water, @ruin_mm) / @ruin_mm }

fn Home.status(self) -> Status {
  is_open = @todo.any(stage => stage.is_roof)
  Status {
    stages_finished: @done,
    weeks_left: @work_left,
    is_displaced: not @todo.all(stage => stage.is_livable),
    is_open,
    water_mm: @water,
    tarpaulin_age: if is_open and @age < no_tarps { @age } else { none },
  }
}

// A tarpaulin is in equal parts, and one more gives way in each week after its sound ones.
fn SmallTarp.parts(self) -> Int { Int(@failing_weeks) + 1 }
fn SmallTarp.torn(self, age: Int) -> Int { (age + 1 - @sound_weeks).clamp(0, @parts()) }

fn Home.is_due_tarps(self, tarp: SmallTarp) -> Bool {
  @todo.any(stage => stage.is_roof) and tarp.torn(@age) == tarp.parts() and @tarps > 0
}

fn Island.live(edit self, week: SmallWeek) -> List<Text> {
  for i in 0..3 { @store[i] += 2 * Int(week.shipped[i]) }
  var lines = List<Text>(), kept = [0, 0, 0], held_up = [0, 0, 0], busy = [0, 0]
  var waiting = List<Int>(), passed_over = List<Int>(), unmet_needs = List<List<Int>>()
  var uncovered = List<Int>(), passed_over_for_cover = List<Int>()

  // Builders who are kept are sent out before any house has its turn, first to last week's stages.
  var staffed = List<Int>()
  half_done = List.filled_by(@homes.size, at => at).filter(house => @homes[house].work_left > 0)
  for house in half_done.sorted_by(at => (@idle_homes.has(at), -score_of(week.seed, at))) {
    trade = Int(@homes[house].todo[0].trade)
    if week.keeps_builders and busy[trade] < week.builders[trade] {
      busy[trade] += 1
      staffed.push(house)
    }
  }

  for score in reverse 0..3 {
    for house in 0..@homes.size {
      edit home = @homes[house]
      if score_of(week.seed, house) != score or home.todo.is_empty() { continue }
      stage = home.todo[0]
      var need = List<Int>(), lack = List<Int>()
      for i in 0..3 {
        need.push(if home.work_left > 0 { 0 } else { stage.base[i] + home.grown(stage.extra[i]) })
        lack.push(max(need[i] + kept[i] - @store[i], 0))
        if week.sets_aside and lack[i] > 0 { held_up[i] += 1 }
      }

      has_builder = staffed.has(house) or busy[Int(stage.trade)] < week.builders[Int(stage.trade)]
      if has_builder and lack.sum() == 0 {
        lines.push(
          if home.work_left > 0 { "{house} continues" } else { "{house} starts with {need}" }
        )
        if home.work_left == 0 {
          home.work_left = 1 + Int(stage.more_weeks) + home.grown(stage.extra_weeks)
        }

        for i in 0..3 { @store[i] -= need[i] }
        if not staffed.has(house) { busy[Int(stage.trade)] += 1 }
        passed_over = waiting
        home.work_left -= 1
        if home.work_left == 0 {
          lines.push("finishes {home.done}")
          _ = home.todo.remove(0)
          home.done += 1
        }
      } else {
        // It gets only the tarps that its own cover will leave.
        var free = List.filled_by(3, i => @store[i] - kept[i])
        if home.is_due_tarps(@tarp) { free[2] = max(free[2] - home.tarps, 0) }
        keeps = List.filled_by(3, i => if week.sets_aside { min(need[i], free[i]) } else { 0 })
        for i in 0..3 { kept[i] += keeps[i] }
        builder = if has_builder { "nobody" } else { stage.trade.name }
        lines.push("{house} lacks {lack} and {builder}, keeps {keeps}")
        waiting.push(house)
        unmet_needs.push(need)
      }

      if home.is_due_tarps(@tarp) {
        if @store[2] - kept[2] >= home.tarps {
          @store[2] -= home.tarps
          home.age = 0
          passed_over_for_cover = uncovered
          lines.push("takes {home.tarps} tarps")
        } else {
          lines.push("lacks {home.tarps + kept[2] - @store[2]} tarps")
          uncovered.push(house)
          if week.sets_aside and kept[2] < @store[2] {
            lines.push("keeps {@store[2] - kept[2]} tarps")
            kept[2] = @store[2]
          }
        }
      }
    }
  }

  if not week.sets_aside {
    for i in 0..3 {
      var left = @store[i]
      for need in unmet_needs {
        if need[i] <= left { left -= need[i] } else { held_up[i] += 1 }
      }
    }
  }

  @idle_homes = waiting
  var displaced = List<Int>()
  for house in 0..@homes.size {
    edit home = @homes[house]
    if not home.todo.all(stage => stage.is_livable) { displaced.push(house) }
    if home.todo.any(stage => stage.is_roof) {
      home.water += Int(week.rain_mm) * @tarp.torn(home.age) / @tarp.parts()
    }

    home.age += 1
  }

  lines.push("passed over {passed_over}")
  lines.push("and for cover {passed_over_for_cover}")
  lines.push("displaced {displaced}, stranded {@store}")
  if Item.all.first_where(item => held_up[Int(item)] == held_up.max()) is some(item)
      and held_up[Int(item)] > 0 {
    lines.push("{item.name} holds up {held_up[Int(item)]}")
  }

  lines
}

test "every week agrees with the model" (
  houses: List<SmallHouse>,
  tarp: SmallTarp,
  weeks: List<SmallWeek>,
) {
  var recovery = Recovery.new(houses.map(house => house.real()), tarp.real())
  var island = Island.new(houses, tarp)
  expect recovery.statuses() == island.homes.map(home => home.status())

  // Going round the weeks again lets long repairs finish.
  for week in weeks + weeks {
    expect story(recovery.advance(week.real(houses.size))) == island.live(week)
    expect recovery.statuses() == island.homes.map(home => home.status())
  }
}

// The stages that haven't started, each with its need of an item and whether that is for the
// return.
fn Home.jobs(self, i: Int) -> List<(Int, Bool)> {
  var jobs = List<(Int, Bool)>()
  for at, stage in @todo {
    if at == 0 and @work_left > 0 { continue }
    need = stage.base[i] + @grown(stage.extra[i])
    jobs.push((need, @todo[at..].any(later => not later.is_livable)))
  }

  jobs
}

// The island after some weeks with no builders, and either plenty of tarps or none.
fn Island.idle(self, rain_mm: [u8], has_tarps: Bool) -> Island {
  var island = Island { ..self, store: [0, 0, if has_tarps { 1_000_000_000 } else { 0 }] }
  for mm in rain_mm {
    _ = island.live(SmallWeek {
      shipped: [0, 0, 0],
      builders: [0, 0],
      seed: 0,
      sets_aside: false,
      keeps_builders: false,
      rain_mm: mm,
    })
  }

  island
}

// How many tarps a home would take in some weeks, if there were plenty.
fn Island.tarps_for(self, home: Home, weeks: Int) -> Int {
  alone = Island { ..self, homes: [home] }
  alone.idle([], true).store[2] - alone.idle(List.filled(weeks, u8(0)), true).store[2]
}

fn Island.spare(self, i: Int) -> Int {
  var left = @store[i]
  for home in @homes {
    is_open = home.status().is_open
    if is_open and home.tarps > 0 and i == 2 { return 0 }
    worst = Home { ..home, water: if is_open { home.ruin_mm } else { home.water } }
    left -= worst.jobs(i).sum(((need, _)) => need)
  }

  max(left, 0)
}

fn Island.order(self, outlook: SmallOutlook) -> List<Line> {
  rain_mm = outlook.rain_mm.first_items(520)
  soaked = @idle(rain_mm, outlook.is_covered)
  var lines = List<Line>()
  for i, item in Item.all {
    supply = @store[i] + outlook.coming[i]
    var line = Line { item: item.name, in_store: @store[i], coming: outlook.coming[i] }
    var left = supply
    for score in reverse 0..3 {
      for house, home in @homes {
        if score_of(outlook.seed, house) != score { continue }
        var share = if item == :tarps { @tarps_for(home, rain_mm.size + 1) } else { 0 }
        line.for_cover += share
        for (need, is_for_return) in soaked.homes[house].jobs(i) {
          if is_for_return { line.for_return += need } else { line.for_later += need }
          if is_for_return { share += need }
        }

        if share <= left { left -= share } else { line.homes += 1 }
      }
    }

    line.buy = max(line.for_return + line.for_later + line.for_cover - supply, 0)
    line.urgent = max(line.for_return + line.for_cover - supply, 0)
    line.spare = @spare(i)
    if line != (Line { item: item.name }) { lines.push(line) }
  }

  lines.sorted_by(line => -line.homes)
}

test "an order agrees with the model, before and after each week" (
  houses: List<SmallHouse>,
  tarp: SmallTarp,
  weeks: List<SmallWeek>,
  outlook: SmallOutlook,
) {
  var recovery = Recovery.new(houses.map(house => house.real()), tarp.real())
  var island = Island.new(houses, tarp)
  expect recovery.order(outlook.real(houses.size)) == island.order(outlook)
  for week in weeks {
    expect story(recovery.advance(week.real(houses.size))) == island.live(week)
    expect recovery.order(outlook.real(houses.size)) == island.order(outlook)
  }
}

test "a gift agrees with the model, before and after each week" (
  houses: List<SmallHouse>,
  tarp: SmallTarp,
  steps: List<([Few; 3], [Few; 3], SmallWeek)>,
  outlook: SmallOutlook,
) {
  var recovery = Recovery.new(houses.map(house => house.real()), tarp.real())
  var island = Island.new(houses, tarp)
  for (first, second, week) in steps + steps {
    gift = lots_of(first).reversed() + lots_of(second)
    given = List.filled_by(3, i => Int(first[i]) + second[i])
    if Item.all.first_where(item => given[Int(item)] > island.spare(Int(item))) is some(refused) {
      expect recovery.give_away(gift) fails NotSpare {
        item: refused.name,
        spare: island.spare(Int(refused)),
      }
    } else {
      recovery.give_away(gift)
      for i in 0..3 { island.store[i] -= given[i] }
    }

    expect recovery.order(outlook.real(houses.size)) == island.order(outlook)
    expect story(recovery.advance(week.real(houses.size))) == island.live(week)
  }
}

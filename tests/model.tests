// Compares the library with a slow, plain model of README.md's week, order and gift, which calls
// none of its code.

import /goods { Goods }
import /order { Line }
import /report { Report }
import /roofs { NotSpare, Status }
import ./generated {
  Few, Item, SmallHouse, SmallOutlook, SmallStage, SmallTarp, SmallWeek, lots_of, score_of, start,
}

// The model keeps a count for each item, and this is the tarps' position among them.
const tarp_slot = Int(Item.tarps)

// A week is compared as lines of text, which read well when they differ.
fn counts(goods: Goods) -> List<Int> { Item.all.map(item => Int(goods.get(item.name) else 0)) }

fn story(outcome: Report) -> List<Text> {
  var lines = List<Text>()
  for turn in outcome.turns {
    lines.push(match turn.work {
      :started(taken) => "{turn.house} starts with {counts(taken)}"
      :continued => "{turn.house} continues"
      :waited(lack) => {
        builder = lack.builder else "nobody"
        "{turn.house} lacks {counts(lack.materials)} and {builder}, keeps {counts(lack.set_aside)}"
      }
    })

    if turn.finishes_stage { lines.push("finishes {turn.stage}") }
    if turn.tarpaulins.taken > 0 { lines.push("takes {turn.tarpaulins.taken} tarps") }
    if turn.tarpaulins.lacked > 0 { lines.push("lacks {turn.tarpaulins.lacked} tarps") }
    if turn.tarpaulins.set_aside > 0 { lines.push("keeps {turn.tarpaulins.set_aside} tarps") }
  }

  lines.push("passed over {outcome.passed_over.map(at => outcome.turns[at].house)}")
  lines.push("and for cover {outcome.passed_over_for_cover.map(at => outcome.turns[at].house)}")
  lines.push("displaced {outcome.displaced}, stranded {counts(outcome.stranded)}")
  if outcome.bottleneck is some(worst) { lines.push("{worst.item} holds up {worst.homes}") }
  lines
}

// A house with no tarps is treated as having very old ones.
data Home {
  todo: List<SmallStage>,
  done: Int = 0,
  work_left: Int = 0,
  water: Int = 0,
  ruin_mm: Int,
  tarps: Int,
  age: Int,
}

const no_tarps = 1_000_000

data Island {
  homes: List<Home>,
  tarp: SmallTarp,
  store: List<Int> = [0, 0, 0],
  // The houses that waited last week.
  idle_homes: List<Int> = [],
}

fn Island.new(houses: [SmallHouse], tarp: SmallTarp) -> Island {
  Island {
    homes: houses.map(house => Home {
      todo: house.stages,
      ruin_mm: house.ruin_mm,
      tarps: house.tarps,
      age: house.tarp_age.map(age => Int(age)) else no_tarps,
    }),
    tarp,
  }
}

fn Home.grown(self, extra: Int) -> Int { extra * min(@water, @ruin_mm) / @ruin_mm }

fn Home.status(self) -> Status {
  is_open = @todo.any(stage => stage.is_roof)
  Status {
    stages_finished: @done,
    weeks_left: @work_left,
    is_displaced: not @todo.all(stage => stage.is_livable),
    is_open,
    water_mm: @water,
    tarpaulin_age: if is_open and @age < no_tarps { @age } else { none },
  }
}

// A tarpaulin is in equal parts, and one more gives way in each week after its sound ones.
fn SmallTarp.parts(self) -> Int { Int(@failing_weeks) + 1 }
fn SmallTarp.torn(self, age: Int) -> Int { (age + 1 - @sound_weeks).clamp(0, @parts()) }

fn Home.is_due_tarps(self, tarp: SmallTarp) -> Bool {
  @todo.any(stage => stage.is_roof) and tarp.torn(@age) == tarp.parts() and @tarps > 0
}

// What has happened so far in a week.
data Diary {
  lines: List<Text> = [],
  // For each item, how many are set aside. They are still in the store.
  kept: [Int; 3] = [0, 0, 0],
  // For each trade, how many builders have been sent out.
  busy: [Int; 2] = [0, 0],
  // The houses whose builders were kept for them.
  staffed: List<Int> = [],
  // The houses that waited, and what each one needed and lacked of each item.
  waiting: List<Int> = [],
  needs: List<List<Int>> = [],
  lacks: List<List<Int>> = [],
  passed_over: List<Int> = [],
  // The houses that lacked cover.
  uncovered: List<Int> = [],
  passed_over_for_cover: List<Int> = [],
}

fn Island.live(edit self, week: SmallWeek) -> List<Text> {
  for i in 0..3 { @store[i] += 2 * Int(week.shipped[i]) }
  var diary = Diary {}
  if week.keeps_builders { @send_kept_builders(week, edit diary) }
  for score in reverse 0..3 {
    for house in 0..@homes.size {
      if score_of(week.seed, house) != score or @homes[house].todo.is_empty() { continue }
      @work_or_wait(house, week, edit diary)
      @cover(house, week, edit diary)
    }
  }

  @idle_homes = diary.waiting
  @rain(week.rain_mm)
  diary.lines + @summary(diary, week.sets_aside)
}

fn Island.houses_where(self, is_wanted: fn(Home) -> Bool) -> List<Int> {
  List.filled_by(@homes.size, house => house).filter(house => is_wanted(@homes[house]))
}

// Builders who are kept are sent out before any house has its turn, first to last week's stages.
fn Island.send_kept_builders(self, week: SmallWeek, edit diary: Diary) {
  under_way = @houses_where(home => home.work_left > 0)
  for house in under_way.sorted_by(at => (@idle_homes.has(at), -score_of(week.seed, at))) {
    trade = Int(@homes[house].todo[0].trade)
    if diary.busy[trade] < week.builders[trade] {
      diary.busy[trade] += 1
      diary.staffed.push(house)
    }
  }
}

fn Island.work_or_wait(edit self, house: Int, week: SmallWeek, edit diary: Diary) {
  edit home = @homes[house]
  stage = home.todo[0]
  trade = Int(stage.trade)
  need = List.filled_by(3, i => {
    if home.work_left > 0 { 0 } else { stage.base[i] + home.grown(stage.extra[i]) }
  })

  var free = List.filled_by(3, i => @store[i] - diary.kept[i])
  lack = List.filled_by(3, i => max(need[i] - free[i], 0))
  has_builder = diary.staffed.has(house) or diary.busy[trade] < week.builders[trade]
  if has_builder and lack.sum() == 0 {
    diary.lines.push(
      if home.work_left > 0 { "{house} continues" } else { "{house} starts with {need}" }
    )
    for i in 0..3 { @store[i] -= need[i] }
    if not diary.staffed.has(house) { diary.busy[trade] += 1 }
    diary.passed_over = diary.waiting
    home.work(edit diary.lines)
    return
  }

  // It gets only the tarps that its own cover will leave.
  if home.is_due_tarps(@tarp) { free[tarp_slot] = max(free[tarp_slot] - home.tarps, 0) }
  keeps = List.filled_by(3, i => if week.sets_aside { min(need[i], free[i]) } else { 0 })
  for i in 0..3 { diary.kept[i] += keeps[i] }
  builder = if has_builder { "nobody" } else { stage.trade.name }
  diary.lines.push("{house} lacks {lack} and {builder}, keeps {keeps}")
  diary.waiting.push(house)
  diary.needs.push(need)
  diary.lacks.push(lack)
}

fn Home.work(edit self, edit lines: List<Text>) {
  stage = @todo[0]
  if @work_left == 0 {
    @work_left = 1 + Int(stage.more_weeks) + @grown(stage.extra_weeks)
  }

  @work_left -= 1
  if @work_left == 0 {
    lines.push("finishes {@done}")
    _ = @todo.remove(0)
    @done += 1
  }
}

fn Island.cover(edit self, house: Int, week: SmallWeek, edit diary: Diary) {
  edit home = @homes[house]
  if not home.is_due_tarps(@tarp) { return }
  free = @store[tarp_slot] - diary.kept[tarp_slot]
  if free >= home.tarps {
    @store[tarp_slot] -= home.tarps
    home.age = 0
    diary.passed_over_for_cover = diary.uncovered
    diary.lines.push("takes {home.tarps} tarps")
    return
  }

  diary.lines.push("lacks {home.tarps - free} tarps")
  diary.uncovered.push(house)
  if week.sets_aside and free > 0 {
    diary.lines.push("keeps {free} tarps")
    diary.kept[tarp_slot] += free
  }
}

fn Island.rain(edit self, rain_mm: u8) {
  for edit home in @homes {
    if home.todo.any(stage => stage.is_roof) {
      home.water += Int(rain_mm) * @tarp.torn(home.age) / @tarp.parts()
    }

    home.age += 1
  }
}

// How many homes an item holds up, once the turns are over.
fn Island.held_up(self, i: Int, diary: Diary, sets_aside: Bool) -> Int {
  if sets_aside { return diary.lacks.count(lack => lack[i] > 0) }
  var left = @store[i], homes = 0
  for need in diary.needs {
    if need[i] <= left { left -= need[i] } else { homes += 1 }
  }

  homes
}

fn Island.summary(self, diary: Diary, sets_aside: Bool) -> List<Text> {
  displaced = @houses_where(home => not home.todo.all(stage => stage.is_livable))
  var lines: List<Text> = [
    "passed over {diary.passed_over}",
    "and for cover {diary.passed_over_for_cover}",
    "displaced {displaced}, stranded {@store}",
  ]

  held_up = List.filled_by(3, i => @held_up(i, diary, sets_aside))
  if Item.all.first_where(item => held_up[Int(item)] == held_up.max()) is some(item)
      and held_up[Int(item)] > 0 {
    lines.push("{item.name} holds up {held_up[Int(item)]}")
  }

  lines
}

test "every week agrees with the model" (
  houses: List<SmallHouse>,
  tarp: SmallTarp,
  weeks: List<SmallWeek>,
) {
  var recovery = start(houses, tarp)
  var island = Island.new(houses, tarp)
  expect recovery.statuses() == island.homes.map(home => home.status())

  // Going round the weeks again lets long repairs finish.
  for week in weeks + weeks {
    expect story(recovery.advance(week.real(houses.size))) == island.live(week)
    expect recovery.statuses() == island.homes.map(home => home.status())
  }
}

// The stages that haven't started, each with its need of an item and whether that is for the
// return.
fn Home.jobs(self, i: Int) -> List<(Int, Bool)> {
  var jobs = List<(Int, Bool)>()
  for at, stage in @todo {
    if at == 0 and @work_left > 0 { continue }
    need = stage.base[i] + @grown(stage.extra[i])
    jobs.push((need, @todo[at..].any(later => not later.is_livable)))
  }

  jobs
}

// The island after some weeks with no builders, and either plenty of tarps or none.
fn Island.idle(self, rain_mm: [u8], has_tarps: Bool) -> Island {
  var island = Island { ..self, store: [0, 0, 0] }
  if has_tarps { island.store[tarp_slot] = 1_000_000_000 }
  for mm in rain_mm {
    _ = island.live(SmallWeek {
      shipped: [0, 0, 0],
      builders: [0, 0],
      seed: 0,
      sets_aside: false,
      keeps_builders: false,
      rain_mm: mm,
    })
  }

  island
}

// How many tarps a home would take in some weeks, if there were plenty.
fn Island.tarps_for(self, home: Home, weeks: Int) -> Int {
  alone = Island { ..self, homes: [home] }
  alone.idle([], true).store[tarp_slot]
    - alone.idle(List.filled(weeks, u8(0)), true).store[tarp_slot]
}

fn Island.spare(self, i: Int) -> Int {
  var left = @store[i]
  for home in @homes {
    is_open = home.status().is_open
    if is_open and home.tarps > 0 and i == tarp_slot { return 0 }
    worst = Home { ..home, water: if is_open { home.ruin_mm } else { home.water } }
    left -= worst.jobs(i).sum(((need, _)) => need)
  }

  max(left, 0)
}

fn Island.order(self, outlook: SmallOutlook) -> List<Line> {
  rain_mm = outlook.rain_mm.first_items(520)
  soaked = @idle(rain_mm, outlook.is_covered)
  var lines = List<Line>()
  for i, item in Item.all {
    supply = @store[i] + outlook.coming[i]
    var line = Line { item: item.name, in_store: @store[i], coming: outlook.coming[i] }
    var left = supply
    for score in reverse 0..3 {
      for house, home in @homes {
        if score_of(outlook.seed, house) != score { continue }
        var share = if item == :tarps { @tarps_for(home, rain_mm.size + 1) } else { 0 }
        line.for_cover += share
        for (need, is_for_return) in soaked.homes[house].jobs(i) {
          if is_for_return { line.for_return += need } else { line.for_later += need }
          if is_for_return { share += need }
        }

        if share <= left { left -= share } else { line.homes += 1 }
      }
    }

    line.buy = max(line.for_return + line.for_later + line.for_cover - supply, 0)
    line.urgent = max(line.for_return + line.for_cover - supply, 0)
    line.spare = @spare(i)
    if line != (Line { item: item.name }) { lines.push(line) }
  }

  lines.sorted_by(line => -line.homes)
}

test "an order agrees with the model, before and after each week" (
  houses: List<SmallHouse>,
  tarp: SmallTarp,
  weeks: List<SmallWeek>,
  outlook: SmallOutlook,
) {
  var recovery = start(houses, tarp)
  var island = Island.new(houses, tarp)
  expect recovery.order(outlook.real(houses.size)) == island.order(outlook)
  for week in weeks {
    expect story(recovery.advance(week.real(houses.size))) == island.live(week)
    expect recovery.order(outlook.real(houses.size)) == island.order(outlook)
  }
}

test "a gift agrees with the model, before and after each week" (
  houses: List<SmallHouse>,
  tarp: SmallTarp,
  steps: List<([Few; 3], [Few; 3], SmallWeek)>,
  outlook: SmallOutlook,
) {
  var recovery = start(houses, tarp)
  var island = Island.new(houses, tarp)
  for (first, second, week) in steps + steps {
    gift = lots_of(first).reversed() + lots_of(second)
    given = List.filled_by(3, i => Int(first[i]) + second[i])
    if Item.all.first_where(item => given[Int(item)] > island.spare(Int(item))) is some(refused) {
      expect recovery.give_away(gift) fails NotSpare {
        item: refused.name,
        spare: island.spare(Int(refused)),
      }
    } else {
      recovery.give_away(gift)
      for i in 0..3 { island.store[i] -= given[i] }
    }

    expect recovery.order(outlook.real(houses.size)) == island.order(outlook)
    expect story(recovery.advance(week.real(houses.size))) == island.live(week)
  }
}

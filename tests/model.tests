// Compares the library with a slow, plain model of README.md's week, which calls none of its code.
// There are few names and small numbers, so that houses often compete.

import /goods { Goods, Lot }
import /plan { House, Stage }
import /report { Report }
import /roofs { Policy, Recovery, Status, Week }
import /tarpaulin { Tarpaulin }

// In byte order. A stage may use tarps as a material.
type Item = screws | sheets | tarps
type Trade = mason | roofer
type Few = u8 where it <= 3

data SmallStage {
  base: [Few; 3],
  extra: [Few; 3],
  trade: Trade,
  more_weeks: Bool,
  extra_weeks: Few,
  is_livable: Bool,
  is_roof: Bool,
}

type Depth = u8 where it >= 1
type SoundWeeks = u8 where 1 <= it <= 3

data SmallHouse { stages: List<SmallStage>, ruin_mm: Depth, tarps: Few, tarp_age: Few? }
data SmallTarp { sound_weeks: SoundWeeks, failing_weeks: Few }
data SmallWeek { shipped: [Few; 3], builders: [Few; 2], seed: u8, sets_aside: Bool, rain_mm: u8 }

fn lots_of(counts: [Few; 3]) -> List<Lot> {
  Item.all.map(item => Lot { item: item.name, quantity: counts[Int(item)] })
}

fn SmallStage.real(self) -> Stage {
  Stage {
    materials: lots_of(@base),
    trade: @trade.name,
    weeks: if @more_weeks { 2 } else { 1 },
    is_livable: @is_livable,
    is_roof: @is_roof,
    extra_materials: lots_of(@extra),
    extra_weeks: @extra_weeks,
  }
}

fn SmallHouse.real(self) -> House {
  House {
    stages: @stages.map(stage => stage.real()),
    ruin_mm: @ruin_mm,
    tarpaulins: @tarps,
    tarpaulin_age: @tarp_age.map(age => u16(age)),
  }
}

fn SmallTarp.real(self) -> Tarpaulin {
  Tarpaulin { item: "tarps", sound_weeks: @sound_weeks, failing_weeks: @failing_weeks }
}

// The seed's digits in base 3, so that any five houses in a row can come in any order of scores.
fn SmallWeek.score(self, house: Int) -> Int { Int(@seed) / [1, 3, 9, 27, 81][house % 5] % 3 }

fn SmallWeek.real(self, houses: Size) -> Week {
  Week {
    shipments: lots_of(@shipped) + lots_of(@shipped),
    builders: Trade.all.map(trade => Lot { item: trade.name, quantity: @builders[Int(trade)] }),
    policy: Policy {
      scores: List.filled_by(houses, house => @score(house)),
      sets_aside: @sets_aside,
    },
    rain_mm: @rain_mm,
  }
}

// A week is compared as lines of text, which read well when they differ.
fn counts(goods: Goods) -> List<Int> { Item.all.map(item => Int(goods.get(item.name) else 0)) }

fn story(outcome: Report) -> List<Text> {
  var lines = List<Text>()
  for turn in outcome.turns {
    lines.push(match turn.work {
      :started(taken) => "{turn.house} starts with {counts(taken)}"
      :continued => "{turn.house} continues"
      :waited(lack) => {
        builder = lack.builder else "nobody"
        "{turn.house} lacks {counts(lack.materials)} and {builder}, keeps {counts(lack.set_aside)}"
      }
    })

    if turn.finishes_stage { lines.push("finishes {turn.stage}") }
    if turn.tarpaulins.taken > 0 { lines.push("takes {turn.tarpaulins.taken} tarps") }
    if turn.tarpaulins.lacked > 0 { lines.push("lacks {turn.tarpaulins.lacked} tarps") }
    if turn.tarpaulins.set_aside > 0 { lines.push("keeps {turn.tarpaulins.set_aside} tarps") }
  }

  lines.push("passed over {outcome.passed_over.map(at => outcome.turns[at].house)}")
  lines.push("and for cover {outcome.passed_over_for_cover.map(at => outcome.turns[at].house)}")
  lines.push("displaced {outcome.displaced}, stranded {counts(outcome.stranded)}")
  if outcome.bottleneck is some(worst) { lines.push("{worst.item} holds up {worst.homes}") }
  lines
}

// A house with no tarps is treated as having very old ones.
data Home {
  todo: List<SmallStage>,
  done: Int = 0,
  work_left: Int = 0,
  water: Int = 0,
  ruin_mm: Int,
  tarps: Int,
  age: Int,
}

const no_tarps = 1_000_000

data Island { homes: List<Home>, tarp: SmallTarp, store: List<Int> = [0, 0, 0] }

fn Home.grown(self, extra: Int) -> Int { extra * min(@water, @ruin_mm) / @ruin_mm }

fn Home.status(self) -> Status {
  is_open = @todo.any(stage => stage.is_roof)
  Status {
    stages_finished: @done,
    weeks_left: @work_left,
    is_displaced: not @todo.all(stage => stage.is_livable),
    is_open,
    water_mm: @water,
    tarpaulin_age: if is_open and @age < no_tarps { @age } else { none },
  }
}

// A tarpaulin is in equal parts, and one more gives way in each week after its sound ones.
fn SmallTarp.parts(self) -> Int { Int(@failing_weeks) + 1 }
fn SmallTarp.torn(self, age: Int) -> Int { (age + 1 - @sound_weeks).clamp(0, @parts()) }

fn Island.live(edit self, week: SmallWeek) -> List<Text> {
  for i in 0..3 { @store[i] += 2 * Int(week.shipped[i]) }
  var lines = List<Text>(), kept = [0, 0, 0], held_up = [0, 0, 0], busy = [0, 0]
  var waiting = List<Int>(), passed_over = List<Int>(), unmet_needs = List<List<Int>>()
  var uncovered = List<Int>(), passed_over_for_cover = List<Int>()
  for score in reverse 0..3 {
    for house in 0..@homes.size {
      edit home = @homes[house]
      if week.score(house) != score or home.todo.is_empty() { continue }
      stage = home.todo[0]
      var need = List<Int>(), lack = List<Int>()
      for i in 0..3 {
        need.push(if home.work_left > 0 { 0 } else { stage.base[i] + home.grown(stage.extra[i]) })
        lack.push(max(need[i] + kept[i] - @store[i], 0))
        if week.sets_aside and lack[i] > 0 { held_up[i] += 1 }
      }

      has_builder = busy[Int(stage.trade)] < week.builders[Int(stage.trade)]
      if has_builder and lack.sum() == 0 {
        lines.push(
          if home.work_left > 0 { "{house} continues" } else { "{house} starts with {need}" }
        )
        if home.work_left == 0 {
          home.work_left = 1 + Int(stage.more_weeks) + home.grown(stage.extra_weeks)
        }

        for i in 0..3 { @store[i] -= need[i] }
        busy[Int(stage.trade)] += 1
        passed_over = waiting
        home.work_left -= 1
        if home.work_left == 0 {
          lines.push("finishes {home.done}")
          _ = home.todo.remove(0)
          home.done += 1
        }
      } else {
        keeps = List.filled_by(3, i => if week.sets_aside { need[i] - lack[i] } else { 0 })
        for i in 0..3 { kept[i] += keeps[i] }
        builder = if has_builder { "nobody" } else { stage.trade.name }
        lines.push("{house} lacks {lack} and {builder}, keeps {keeps}")
        waiting.push(house)
        unmet_needs.push(need)
      }

      is_bare = @tarp.torn(home.age) == @tarp.parts()
      if home.todo.any(later => later.is_roof) and is_bare and home.tarps > 0 {
        if @store[2] - kept[2] >= home.tarps {
          @store[2] -= home.tarps
          home.age = 0
          passed_over_for_cover = uncovered
          lines.push("takes {home.tarps} tarps")
        } else {
          lines.push("lacks {home.tarps + kept[2] - @store[2]} tarps")
          uncovered.push(house)
          if week.sets_aside and kept[2] < @store[2] {
            lines.push("keeps {@store[2] - kept[2]} tarps")
            kept[2] = @store[2]
          }
        }
      }
    }
  }

  if not week.sets_aside {
    for i in 0..3 {
      var left = @store[i]
      for need in unmet_needs {
        if need[i] <= left { left -= need[i] } else { held_up[i] += 1 }
      }
    }
  }

  var displaced = List<Int>()
  for house in 0..@homes.size {
    edit home = @homes[house]
    if not home.todo.all(stage => stage.is_livable) { displaced.push(house) }
    if home.todo.any(stage => stage.is_roof) {
      home.water += Int(week.rain_mm) * @tarp.torn(home.age) / @tarp.parts()
    }

    home.age += 1
  }

  lines.push("passed over {passed_over}")
  lines.push("and for cover {passed_over_for_cover}")
  lines.push("displaced {displaced}, stranded {@store}")
  if Item.all.first_where(item => held_up[Int(item)] == held_up.max()) is some(item)
      and held_up[Int(item)] > 0 {
    lines.push("{item.name} holds up {held_up[Int(item)]}")
  }

  lines
}

test "every week agrees with the model" (
  houses: List<SmallHouse>,
  tarp: SmallTarp,
  weeks: List<SmallWeek>,
) {
  var recovery = Recovery.new(houses.map(house => house.real()), tarp.real())
  var island = Island {
    homes: houses.map(house => Home {
      todo: house.stages,
      ruin_mm: house.ruin_mm,
      tarps: house.tarps,
      age: house.tarp_age.map(age => Int(age)) else no_tarps,
    }),
    tarp,
  }

  expect recovery.statuses() == island.homes.map(home => home.status())

  // Going round the weeks again lets long repairs finish.
  for week in weeks + weeks {
    expect story(recovery.advance(week.real(houses.size))) == island.live(week)
    expect recovery.statuses() == island.homes.map(home => home.status())
  }
}

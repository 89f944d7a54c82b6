// Weeks in which the policy keeps builders on the stages that they started.

import /bottleneck { Bottleneck }
import /goods { Goods }
import /plan { Weeks }
import /repair { Cover, Lack, Work }
import /report { Report }
import /roofs { Recovery }
import /samples { goods_of, house_of, one_roofer, recovery_of, stage_of, week_of }
import ./generated { Few, SmallHouse, SmallTarp, SmallWeek, Trade, start }

// A house for each of these, with one roofer's stage of that many weeks.
fn roofers_jobs(lengths: [Weeks]) -> Recovery {
  recovery_of(lengths.map(weeks => house_of([stage_of(weeks: weeks)])))
}

fn both_trades() -> List<(Str, u32)> { [("roofer", 1), ("carpenter", 1)] }

// Runs a week that brings nothing but roofers.
fn Recovery.work(
  edit self,
  scores: [Int],
  roofers: u32 = 1,
  keeps_builders: Bool = true,
) -> Report {
  @advance(week_of(scores, builders: [("roofer", roofers)], keeps_builders: keeps_builders))
}

// Each turn in words, in the report's order.
fn told(outcome: Report) -> List<Text> {
  outcome.turns.map(turn => match turn.work {
    :started(_) => "{turn.house} starts"
    :continued => if turn.finishes_stage {
      "{turn.house} finishes"
    } else {
      "{turn.house} continues"
    }
    :waited(lack) => "{turn.house} lacks {lack.builder else "materials"}"
  })
}

test "a stage under way keeps its builder from a higher score" {
  var recovery = roofers_jobs([1, 3])
  expect told(recovery.work([0, 1])) == ["1 starts", "0 lacks roofer"]
  second = recovery.work([1, 0])
  expect told(second) == ["0 lacks roofer", "1 continues"] and second.passed_over == [0]
  third = recovery.work([1, 0])
  expect told(third) == ["0 lacks roofer", "1 finishes"] and third.passed_over == [0]
  expect told(recovery.work([1, 0])) == ["0 starts"]
}

test "the same stage loses its builder if the policy doesn't keep them" {
  var recovery = roofers_jobs([1, 3])
  _ = recovery.work([0, 1], keeps_builders: false)
  expect told(recovery.work([1, 0], keeps_builders: false)) == ["0 starts", "1 lacks roofer"]
  expect told(recovery.work([1, 0], keeps_builders: false)) == ["1 continues"]
  expect told(recovery.work([1, 0], keeps_builders: false)) == ["1 finishes"]
}

test "the trade's other builders go by priority" {
  var recovery = roofers_jobs([2, 2, 2])
  expect told(recovery.work([1, 2, 3]))[0] == "2 starts"
  second = recovery.work([3, 2, 1], roofers: 2)
  expect told(second) == ["0 starts", "1 lacks roofer", "2 finishes"] and second.passed_over == [1]
}

test "a stage under way keeps no builder of another trade" {
  var recovery =
    recovery_of([house_of([stage_of(trade: "carpenter")]), house_of([stage_of(weeks: 3)])])
  _ = recovery.work([0, 1])
  second = recovery.advance(week_of([1, 0], builders: both_trades(), keeps_builders: true))
  expect told(second) == ["0 starts", "1 continues"] and second.passed_over == []
}

test "a builder is kept for a stage, and not for a house" {
  var recovery = recovery_of([house_of([stage_of()]), house_of([stage_of(weeks: 2), stage_of()])])
  _ = recovery.work([0, 1])
  expect told(recovery.work([1, 0])) == ["0 lacks roofer", "1 finishes"]
  expect told(recovery.work([1, 0])) == ["0 starts", "1 lacks roofer"]
}

test "a house that finds no builder free is told of its materials too, and may set them aside" {
  sets_aside = each(false, true)
  var recovery = recovery_of([
    house_of([stage_of([("screws", 10)])]),
    house_of([stage_of(weeks: 3)]),
    house_of([stage_of([("screws", 6)], "carpenter")]),
  ])
  _ = recovery.work([1, 2, 0])
  second = recovery.advance(
    week_of([2, 1, 0], [("screws", 6)], both_trades(), sets_aside: sets_aside, keeps_builders: true)
  )
  six = goods_of([("screws", 6)])
  lack = Lack { materials: goods_of([("screws", 4)]), builder: "roofer" }
  expected: List<Work> = if sets_aside {
    [
      :waited(Lack { ..lack, set_aside: six }),
      :continued,
      :waited(Lack { materials: six, builder: none }),
    ]
  } else {
    [:waited(lack), :continued, :started(six)]
  }

  expect second.turns.map(turn => turn.work) == expected
  expect second.bottleneck == Bottleneck { item: "screws", homes: if sets_aside { 2 } else { 1 } }
}

test "tarpaulins still go by priority" {
  roofs = [stage_of(is_roof: true), stage_of(weeks: 3, is_roof: true)]
  var recovery = recovery_of(roofs.map(roof => house_of([roof], tarpaulins: 2)))
  _ = recovery.work([0, 1])
  second = recovery.advance(week_of([1, 0], [("tarps", 2)], one_roofer(), keeps_builders: true))
  expect told(second) == ["0 lacks roofer", "1 continues"]
  expect second.turns.map(turn => turn.tarpaulins) == [Cover { taken: 2 }, Cover { lacked: 2 }]
  expect second.passed_over_for_cover == []
}

test "a stage that stood idle last week gets its builder back" {
  var recovery = recovery_of([house_of([stage_of(), stage_of()]), house_of([stage_of(weeks: 3)])])
  _ = recovery.work([0, 1])
  expect told(recovery.work([1, 0], keeps_builders: false)) == ["0 starts", "1 lacks roofer"]
  expect told(recovery.work([1, 0])) == ["0 lacks roofer", "1 continues"]
  expect told(recovery.work([1, 0])) == ["0 lacks roofer", "1 finishes"]
  expect told(recovery.work([1, 0])) == ["0 starts"]
}

test "too few builders go to the stages under way by priority, and none starts a stage" {
  var recovery = roofers_jobs([1, 4, 4])
  _ = recovery.work([0, 1, 1], roofers: 2)
  second = recovery.work([3, 1, 2])
  expect told(second) == ["0 lacks roofer", "2 continues", "1 lacks roofer"]
  expect second.turns[2].work == :waited(Lack { materials: Goods(), builder: "roofer" })
  expect second.passed_over == [0]
  expect told(recovery.work([0, 0, 0])) == ["0 lacks roofer", "1 lacks roofer", "2 continues"]
  expect told(recovery.work([0, 0, 0], roofers: 0))
    == ["0 lacks roofer", "1 lacks roofer", "2 lacks roofer"]
  expect told(recovery.work([0, 0, 0])) == ["0 lacks roofer", "1 continues", "2 lacks roofer"]
}

test "a builder stays on an active stage when the scores swap" {
  var recovery = roofers_jobs([5, 5])
  _ = recovery.work([1, 2], roofers: 2)
  expect told(recovery.work([1, 2])) == ["1 continues", "0 lacks roofer"]
  for week in 3..=5 {
    outcome = recovery.work([2, 1])
    expect told(outcome) == ["0 lacks roofer", if week < 5 { "1 continues" } else { "1 finishes" }]
    expect outcome.passed_over == [0]
  }

  for _ in 6..=8 { expect told(recovery.work([2, 1])) == ["0 continues"] }

  expect told(recovery.work([2, 1])) == ["0 finishes"]
}

test "last week's stages come first, whatever its policy, and a refused week doesn't count" {
  var recovery = roofers_jobs([5, 5, 5])
  _ = recovery.work([0, 0, 0], roofers: 3, keeps_builders: false)
  expect told(recovery.work([1, 2, 3], keeps_builders: false))
    == ["2 continues", "1 lacks roofer", "0 lacks roofer"]
  expect told(recovery.work([3, 2, 1], roofers: 2))
    == ["0 continues", "1 lacks roofer", "2 continues"]
  expect recovery.work([], roofers: 0) fails roofs.WrongScoreCount { .. }
  expect told(recovery.work([1, 3, 2])) == ["1 lacks roofer", "2 continues", "0 lacks roofer"]
  _ = recovery.work([1, 3, 2], roofers: 0)
  expect told(recovery.work([1, 3, 2])) == ["1 continues", "2 lacks roofer", "0 lacks roofer"]
}

test "a stage that started last week counts as worked on" {
  var recovery = roofers_jobs([5, 5])
  expect told(recovery.work([1, 0], keeps_builders: false)) == ["0 starts", "1 lacks roofer"]
  expect told(recovery.work([0, 1], keeps_builders: false)) == ["1 starts", "0 lacks roofer"]
  third = recovery.work([1, 0])
  expect told(third) == ["0 lacks roofer", "1 continues"] and third.passed_over == [0]
  expect recovery.statuses().map(status => status.weeks_left) == [4, 3]
}

test "a stage under way stands idle only if every builder of its trade is on another" (
  houses: List<SmallHouse>,
  tarp: SmallTarp,
  weeks: List<SmallWeek>,
) {
  var recovery = start(houses, tarp)
  for week in weeks + weeks {
    before = recovery.statuses()
    outcome = recovery.advance(week.real(houses.size))
    if not week.keeps_builders { continue }
    for trade in Trade.all {
      turns = outcome.turns.filter(turn => houses[turn.house].stages[turn.stage].trade == trade)
      if turns.any(turn => before[turn.house].weeks_left > 0 and turn.work is :waited(_)) {
        expect not turns.any(turn => turn.work is :started(_))
        expect turns.count(turn => turn.work is :continued) == week.builders[Int(trade)]
      }
    }
  }
}

// The jobs are long and need no materials, so that there are often too few builders for them.
test "a stage that was worked on last week never stands idle for one that wasn't" (
  jobs: [(Trade, Few); 5],
  weeks: List<SmallWeek>,
) {
  stages = jobs.map(((trade, more)) => stage_of(trade: trade.name, weeks: 3 + u16(more)))
  var recovery = recovery_of(stages.map(stage => house_of([stage, stage])))
  var active = List<Size>()
  for week in weeks + weeks {
    turns = recovery.advance(week.real(jobs.size)).turns
    busy = turns.filter(turn => turn.work is not :waited(_))
    for house in active {
      if week.keeps_builders and not busy.any(turn => turn.house == house) {
        expect busy.all(turn => jobs[turn.house].0 != jobs[house].0 or active.has(turn.house))
      }
    }

    active = busy.filter(turn => not turn.finishes_stage).map(turn => turn.house)
  }
}

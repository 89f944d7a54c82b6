import sim
import tasks
import ./bottleneck { Bottleneck }
import ./plan { Stage }
import ./repair { Cover, Lack }
import ./samples {
  flooring, framing, goods_of, house_of, many_builders, one_roofer, painting, recovery_of,
  screwing_down, sheeting, stage_of, week_of,
}

test "the only roof goes to the highest score, and a tie to the earlier house" {
  var recovery = recovery_of(List.filled(3, house_of([sheeting()])))
  outcome =
    recovery.advance(week_of([-1, 5, 5], [("sheets", 30), ("screws", 200)], many_builders()))
  expect outcome.turns.map(turn => turn.house) == [1, 2, 0]
  expect outcome.turns[0].finishes_stage and outcome.displaced == [0, 2]
  expect outcome.turns[1].work
    == :waited(Lack { materials: goods_of([("sheets", 10), ("screws", 200)]), builder: none })
  expect outcome.passed_over == []
}

test "a household that is passed over is told what it lacked" {
  var recovery = recovery_of([house_of([sheeting()]), house_of([framing()])])
  outcome = recovery.advance(week_of([2, 1], [("sheets", 20), ("timber", 10)], many_builders()))
  expect outcome.passed_over == [0]
  expect outcome.turns[0].work
    == :waited(Lack { materials: goods_of([("screws", 200)]), builder: none })
}

test "supplies keep from week to week, but builders don't" {
  var recovery = recovery_of([house_of([sheeting()])])
  _ = recovery.advance(week_of([0], [("sheets", 20)], many_builders()))
  idle = recovery.advance(week_of([0], [("screws", 200)]))
  expect idle.turns[0].work == :waited(Lack { materials: Goods(), builder: "roofer" })
  expect recovery.advance(week_of([0], builders: many_builders())).displaced == []
  expect recovery.advance(week_of([0], builders: many_builders())).turns == []
}

test "a new priority takes the builder, and the paused stage keeps its materials" {
  var recovery = recovery_of(List.filled(2, house_of([framing()])))
  builders: List<(Str, u32)> = [("carpenter", 1)]
  _ = recovery.advance(week_of([1, 0], [("timber", 20)], builders))
  second = recovery.advance(week_of([0, 1], builders: builders))
  expect second.turns[1].work == :waited(Lack { materials: Goods(), builder: "carpenter" })
  expect recovery.statuses().map(status => status.weeks_left) == [1, 1]
  expect recovery.advance(week_of([1, 0], builders: builders)).displaced == [1]
}

test "the most extreme scores are put in order" {
  var recovery = recovery_of(List.filled(2, house_of([painting()])))
  outcome = recovery.advance(week_of([Int.min_value(), Int.max_value()], builders: many_builders()))
  expect outcome.turns.map(turn => turn.house) == [1, 0]
}

test "a house with nothing to repair has no turn and isn't displaced" {
  var recovery = recovery_of([house_of([])])
  outcome = recovery.advance(week_of([0], builders: many_builders()))
  expect outcome.turns == [] and outcome.displaced == []
}

test "a week with the wrong number of scores is refused, shipments and all" {
  var recovery = recovery_of([house_of([painting()])])
  expect recovery.advance(week_of([], [("paint", 4)], many_builders())) fails WrongScoreCount {
    houses: 1,
    scores: 0,
  }

  expect recovery.stock.is_empty()
}

test "a roof that is finished this week keeps out this week's rain" {
  var recovery = recovery_of(List.filled(2, house_of([sheeting(), flooring()])))
  _ = recovery.advance(
    week_of([1, 0], [("sheets", 20), ("screws", 200)], many_builders(), rain_mm: 90)
  )
  expect recovery.statuses().map(status => (status.is_open, status.water_mm))
    == [(false, 0), (true, 90)]
}

test "tarpaulins age, and are replaced only when they are worn out" {
  var recovery = recovery_of([house_of([sheeting()], tarpaulins: 2, tarpaulin_age: 1)])
  var taken = List<Size>(), water = List<Size>()
  for _ in 0..4 {
    outcome = recovery.advance(week_of([0], [("tarps", 2)], many_builders(), rain_mm: 100))
    taken.push(outcome.turns[0].tarpaulins.taken)
    water.push(recovery.statuses()[0].water_mm)
  }

  expect taken == [0, 0, 2, 0] and water == [0, 50, 50, 50]
}

test "a house shows no tarpaulins once its roof is finished" {
  var recovery = recovery_of([house_of([sheeting(), painting()], tarpaulin_age: 0)])
  expect recovery.statuses()[0].tarpaulin_age == 0
  _ = recovery.advance(week_of([0], [("sheets", 20), ("screws", 200)], many_builders()))
  expect recovery.statuses()[0].tarpaulin_age is none
}

test "a house that needs no roof shows no tarpaulins, even before the first week" {
  recovery = recovery_of([house_of([painting()], tarpaulin_age: 1)])
  expect recovery.statuses()[0].tarpaulin_age is none
}

test "a house can be lived in and still be open to the rain" {
  var recovery = recovery_of([house_of([Stage { ..sheeting(), is_livable: true }])])
  expect recovery.advance(week_of([0], builders: many_builders(), rain_mm: 70)).displaced == []
  expect recovery.statuses().map(status => (status.is_displaced, status.is_open, status.water_mm))
    == [(false, true, 70)]
}

test "tarpaulins go by priority to open houses that they can wholly cover" {
  houses = [1, 3, 2, 1].map(tarpaulins => house_of([sheeting()], u32(tarpaulins)))
  var recovery = recovery_of(houses)
  outcome = recovery.advance(
    week_of([0, 0, 0, 0], [("tarps", 2), ("sheets", 20), ("screws", 200)], many_builders())
  )
  expect outcome.turns.map(turn => turn.tarpaulins)
    == [Cover {}, Cover { lacked: 1 }, Cover { taken: 2 }, Cover { lacked: 1 }]
}

test "plenty of sheets and no screws" {
  var recovery = recovery_of(List.filled(5, house_of([sheeting()])))
  outcome =
    recovery.advance(week_of([0, 0, 0, 0, 0], [("sheets", 500), ("screws", 200)], many_builders()))
  expect outcome.stranded == goods_of([("sheets", 480)])
  expect outcome.bottleneck == Bottleneck { item: "screws", homes: 4 }
}

test "the bottleneck counts homes and not quantities, and only each house's next stage" {
  timber_first = house_of([framing(), sheeting()])
  var recovery = recovery_of([house_of([sheeting()]), timber_first, timber_first])
  expect recovery.advance(week_of([0, 0, 0], builders: many_builders())).bottleneck
    == Bottleneck { item: "timber", homes: 2 }
}

test "a tie for the bottleneck goes to the first name, whatever the priorities" {
  var recovery = recovery_of([house_of([framing()]), house_of([painting()])])
  expect recovery.advance(week_of([each(-1, 1), 0], builders: many_builders())).bottleneck
    == Bottleneck { item: "paint", homes: 1 }
}

test "no item is blamed when only builders and tarpaulins are short" {
  var recovery = recovery_of([house_of([sheeting()], tarpaulins: 1)])
  outcome = recovery.advance(week_of([0], [("sheets", 20), ("screws", 200)]))
  expect outcome.bottleneck is none
  expect outcome.stranded == goods_of([("sheets", 20), ("screws", 200)])
}

test "the bottleneck looks past a shortage of builders" {
  guttering = stage_of([("gutters", 4)], is_livable: true)
  var recovery = recovery_of(List.filled(4, house_of([screwing_down()])) + [house_of([guttering])])
  outcome = recovery.advance(week_of([0, 0, 0, 0, 0], [("screws", 250)], one_roofer()))
  expect outcome.turns[0].work is :started(_) and outcome.stranded == goods_of([("screws", 150)])
  expect outcome.turns[each(1, 2, 3)].work
    == :waited(Lack { materials: Goods(), builder: "roofer" })
  expect outcome.bottleneck == Bottleneck { item: "screws", homes: 2 }
}

test "a need that the store can't cover uses none of it up, unless it is set aside" {
  (sets_aside, homes) = each((false, 2), (true, 4))
  var recovery =
    recovery_of([100, 30, 30, 20].map(screws => house_of([screwing_down(u32(screws))])))
  outcome = recovery.advance(week_of([0, 0, 0, 0], [("screws", 50)], sets_aside: sets_aside))
  expect outcome.bottleneck == Bottleneck { item: "screws", homes }
  expect outcome.stranded == goods_of([("screws", 50)])
}

test "each item is counted on its own, whatever else a house lacked" {
  both = house_of([stage_of([("screws", 100), ("sheets", 10)], is_roof: true)])
  var recovery = recovery_of([both, both, house_of([screwing_down()])])
  outcome = recovery.advance(week_of([0, 0, 0], [("screws", 100)]))
  expect outcome.bottleneck == Bottleneck { item: "screws", homes: 2 }
  expect outcome.turns.all(turn => turn.work is :waited(lack) and not lack.materials.has("screws"))
}

test "the bottleneck counts needs before the rain, and none for a stage under way" {
  slow = Stage { ..screwing_down(), weeks: 2 }
  spoiling = stage_of([("screws", 100)], is_roof: true, extra: [("screws", 50)])
  var recovery = recovery_of([slow, spoiling].map(stage => house_of([stage])))
  first = recovery.advance(week_of([0, 0], [("screws", 200)], one_roofer(), rain_mm: 100))
  expect first.turns[0].work is :started(_) and first.bottleneck is none
  second = recovery.advance(week_of([0, 0]))
  expect second.turns.map(turn => turn.work is :waited(_)) == [true, true]
  expect second.bottleneck == Bottleneck { item: "screws", homes: 1 }
}

test "a home is held up by what a house behind it took" {
  carpentry = Stage { ..screwing_down(), trade: "carpenter" }
  var recovery = recovery_of([house_of([carpentry]), house_of([screwing_down()])])
  outcome = recovery.advance(week_of([0, 0], [("screws", 100)], one_roofer()))
  expect outcome.turns[0].work == :waited(Lack { materials: Goods(), builder: "carpenter" })
  expect outcome.bottleneck == Bottleneck { item: "screws", homes: 1 }
}

test "a large repair can save up only if the policy sets materials aside" {
  sets_aside = each(false, true)
  large = house_of([stage_of([("timber", 25)], "carpenter", weeks: 2)])
  var recovery = recovery_of([large] + List.filled(3, house_of([framing()])))
  week = week_of([9, 0, 0, 0], [("timber", 10)], many_builders(), sets_aside: sets_aside)
  _ = recovery.advance(week)
  _ = recovery.advance(week)
  expect (recovery.advance(week).turns[0].work is :started(_)) == sets_aside
}

test "what is set aside is kept for one house only, and is freed when priorities change" {
  var recovery = recovery_of(List.filled(2, house_of([sheeting()])))
  first = recovery.advance(week_of([1, 0], [("sheets", 25)], many_builders(), sets_aside: true))
  expect first.turns[1].work == :waited(Lack {
    materials: goods_of([("sheets", 15), ("screws", 200)]),
    builder: none,
    set_aside: goods_of([("sheets", 5)]),
  })

  expect first.stranded == goods_of([("sheets", 25)])
  second = week_of([0, 1], [("screws", 200)], many_builders(), sets_aside: true)
  expect recovery.advance(second).displaced == [0]
}

test "nothing is set aside for a house's later stages" {
  var recovery = recovery_of([
    house_of([stage_of(trade: "carpenter"), screwing_down()]),
    house_of([screwing_down()]),
  ])
  builders: List<(Str, u32)> = [("carpenter", 1), ("roofer", 1)]
  first = recovery.advance(week_of([0, 0], [("screws", 100)], builders, sets_aside: true))
  expect first.turns[1].work == :started(goods_of([("screws", 100)])) and first.displaced == [0]
  second = recovery.advance(week_of([0, 0], builders: builders, sets_aside: true))
  expect second.turns.map(turn => turn.work)
    == [:waited(Lack { materials: goods_of([("screws", 100)]), builder: none })]
  expect first.passed_over == [] and second.passed_over == []
}

fn four_bare_houses() -> Recovery {
  recovery_of([3, 1, 1, 2].map(tarpaulins => house_of([screwing_down()], u32(tarpaulins))))
}

test "a house is passed over for cover if one behind it takes tarpaulins" {
  var recovery = four_bare_houses()
  outcome = recovery.advance(week_of([0, 0, 0, 0], [("tarps", 2)], rain_mm: 10))
  expect outcome.turns.map(turn => turn.tarpaulins)
    == [Cover { lacked: 1 }, Cover { taken: 1 }, Cover { taken: 1 }, Cover { lacked: 2 }]
  expect outcome.passed_over_for_cover == [0] and outcome.passed_over == []
  expect outcome.bottleneck == Bottleneck { item: "screws", homes: 4 }
}

test "a house that gets work can still be passed over for cover" {
  slow = Stage { ..screwing_down(), weeks: 2 }
  var recovery =
    recovery_of([house_of([slow], tarpaulins: 3), house_of([screwing_down()], tarpaulins: 1)])
  outcome = recovery.advance(week_of([0, 0], [("screws", 100), ("tarps", 2)], one_roofer()))
  expect outcome.turns[0].work is :started(_)
  expect outcome.turns.map(turn => turn.tarpaulins) == [Cover { lacked: 1 }, Cover { taken: 1 }]
  expect outcome.passed_over_for_cover == [0] and outcome.passed_over == []
}

test "a house isn't passed over for cover by a stage that uses tarpaulins" {
  lining = stage_of([("tarps", 1)], is_roof: true)
  var recovery = recovery_of([house_of([screwing_down()], tarpaulins: 3), house_of([lining])])
  outcome = recovery.advance(week_of([0, 0], [("tarps", 2)], one_roofer()))
  expect outcome.turns[0].tarpaulins == Cover { lacked: 1 } and outcome.turns[1].work is :started(_)
  expect outcome.passed_over_for_cover == [] and outcome.passed_over == [0]
}

test "the first house can save up tarpaulins if the policy sets them aside" {
  var recovery = four_bare_houses()
  week = week_of([0, 0, 0, 0], [("tarps", 2)], rain_mm: 10, sets_aside: true)
  first = recovery.advance(week)
  expect first.turns.map(turn => turn.tarpaulins) == [
    Cover { lacked: 1, set_aside: 2 },
    Cover { lacked: 1 },
    Cover { lacked: 1 },
    Cover { lacked: 2 },
  ]
  expect first.stranded == goods_of([("tarps", 2)])

  second = recovery.advance(week)
  expect second.turns.map(turn => turn.tarpaulins)
    == [Cover { taken: 3 }, Cover { taken: 1 }, Cover { lacked: 1 }, Cover { lacked: 2 }]
  expect second.stranded.is_empty()
  expect first.passed_over_for_cover == [] and second.passed_over_for_cover == []
  expect recovery.statuses().map(status => status.water_mm) == [10, 10, 20, 20]
}

test "tarpaulins kept for cover are kept from a stage behind, until priorities change" {
  lining = stage_of([("tarps", 1)], is_roof: true)
  var recovery = recovery_of([house_of([screwing_down()], tarpaulins: 3), house_of([lining])])
  first = recovery.advance(week_of([0, 0], [("tarps", 2)], one_roofer(), sets_aside: true))
  expect first.turns[0].tarpaulins == Cover { lacked: 1, set_aside: 2 }
  expect first.turns[0].work is :waited(lack) and lack.set_aside.is_empty()
  expect first.turns[1].work == :waited(Lack { materials: goods_of([("tarps", 1)]), builder: none })

  second = recovery.advance(week_of([0, 1], builders: one_roofer(), sets_aside: true))
  expect second.turns[0].house == 1 and second.turns[0].work is :started(_)
  expect second.turns[1].tarpaulins == Cover { lacked: 2, set_aside: 1 }
  expect second.stranded == goods_of([("tarps", 1)])
}

test "a house's own stage has tarpaulins before its cover does only if it starts" {
  roofers: u32 = each(0, 1)
  lining = stage_of([("tarps", 1)], weeks: 2, is_roof: true)
  var recovery = recovery_of([house_of([lining], tarpaulins: 3)])
  turn =
    recovery.advance(week_of([0], [("tarps", 3)], [("roofer", roofers)], sets_aside: true)).turns[0]
  if roofers > 0 {
    expect turn.work == :started(goods_of([("tarps", 1)]))
    expect turn.tarpaulins == Cover { lacked: 1, set_aside: 2 }
  } else {
    expect turn.work == :waited(Lack { materials: Goods(), builder: "roofer" })
    expect turn.tarpaulins == Cover { taken: 3 }
  }
}

// It takes 2 tarpaulins for cover, and its roof needs 2 more.
fn lined_house() -> Recovery {
  roof = stage_of([("screws", 100), ("tarps", 2)], weeks: 2, is_roof: true)
  recovery_of([house_of([roof], tarpaulins: 2)])
}

test "a stage that waits sets aside only the tarpaulins that its house's cover leaves" {
  (arrive, lacked, kept, cover, water_mm) = each(
    (2, 0, 0, Cover { taken: 2 }, 0),
    (3, 0, 1, Cover { taken: 2 }, 0),
    (1, 1, 0, Cover { lacked: 1, set_aside: 1 }, 100),
  )

  var recovery = lined_house()
  week = week_of([0], [("tarps", u32(arrive))], one_roofer(), rain_mm: 100, sets_aside: true)
  turn = recovery.advance(week).turns[0]
  expect turn.tarpaulins == cover and recovery.statuses()[0].water_mm == water_mm
  expect turn.work == :waited(Lack {
    materials: goods.on_hand(goods_of([("screws", 100), ("tarps", lacked)])),
    builder: none,
    set_aside: goods.on_hand(goods_of([("tarps", kept)])),
  })
}

test "a stage takes its house's only tarpaulins if it starts, and not if it lacks a builder" {
  shipments: List<(Str, u32)> = [("screws", 100), ("tarps", 2)]
  week = week_of([0], shipments, one_roofer(), rain_mm: 100, sets_aside: true)
  var busy = lined_house(), idle = lined_house()
  started = busy.advance(week).turns[0]
  expect started.work == :started(goods_of([("screws", 100), ("tarps", 2)]))
  expect started.tarpaulins == Cover { lacked: 2 }

  waited = idle.advance(Week { ..week, builders: [] }).turns[0]
  screws = goods_of([("screws", 100)])
  expect waited.work == :waited(Lack { materials: Goods(), builder: "roofer", set_aside: screws })
  expect waited.tarpaulins == Cover { taken: 2 } and idle.statuses()[0].water_mm == 0
}

test "tarpaulins that a stage lost to its house's cover are blamed from the next week" {
  var recovery = lined_house()
  first = recovery.advance(week_of([0], [("screws", 100), ("tarps", 2)], sets_aside: true))
  expect first.bottleneck is none and first.stranded == goods_of([("screws", 100)])
  expect recovery.advance(week_of([0], sets_aside: true)).bottleneck
    == Bottleneck { item: "tarps", homes: 1 }
}

test "a stage's loss to its house's cover is blamed at once, unless things are set aside" {
  sets_aside = each(false, true)
  roof = stage_of([("screws", 100), ("tarps", 2)], is_roof: true)
  var recovery = recovery_of([house_of([roof], tarpaulins: 2)], sound_weeks: 12)
  outcome = recovery.advance(week_of([0], [("screws", 100), ("tarps", 2)], sets_aside: sets_aside))
  expect outcome.turns[0].tarpaulins == Cover { taken: 2 }
  expect outcome.turns[0].work is :waited(lack)
    and lack.materials.is_empty()
    and lack.builder == "roofer"
  expect outcome.stranded == goods_of([("screws", 100)])
  if sets_aside {
    expect outcome.bottleneck is none
  } else {
    expect outcome.bottleneck == Bottleneck { item: "tarps", homes: 1 }
  }
}

test "tarpaulins that are set aside for a stage are kept from the cover of a house behind" {
  lined = house_of([stage_of([("screws", 100), ("tarps", 2)], is_roof: true)], tarpaulins: 2)
  var recovery = recovery_of([lined, house_of([screwing_down()], tarpaulins: 2)], sound_weeks: 12)
  outcome = recovery.advance(week_of([0, 0], [("tarps", 5)], rain_mm: 30, sets_aside: true))
  expect outcome.turns.map(turn => turn.tarpaulins)
    == [Cover { taken: 2 }, Cover { lacked: 1, set_aside: 1 }]
  expect outcome.turns[0].work is :waited(lack) and lack.set_aside == goods_of([("tarps", 2)])
  expect recovery.statuses().map(status => status.water_mm) == [0, 30]
  expect outcome.stranded == goods_of([("tarps", 3)]) and outcome.passed_over_for_cover == []
  expect outcome.bottleneck == Bottleneck { item: "screws", homes: 2 }
}

test "the store holds 2^56 of an item, and one more stops the call" {
  var full = Recovery { ..recovery_of([]), stock: goods_of([("nails", (1 << 56) - 1)]) }
  week = week_of([], [("nails", 1)], many_builders())
  expect full.advance(week).stranded == goods_of([("nails", 1 << 56)])

  sim.allow_panics(1)
  expect tasks.isolated(() => {
    var recovery = copy full
    recovery.advance(week).stranded
  }) fails tasks.StopReport { .. }
}

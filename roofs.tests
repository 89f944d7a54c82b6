import sim
import tasks
import ./plan { Stage }
import ./repair { Cover, Lack }
import ./report { Bottleneck }
import ./samples {
  flooring, framing, goods_of, house_with, lots, painting, screwing_down, sheeting, tarps,
}

fn recovery_of(houses: [House]) -> Recovery { Recovery.new(houses, tarps()) }

// A house with no tarpaulins up, which takes this many.
fn bare_house(tarpaulins: u32, take stage: Stage = screwing_down()) -> House {
  House { ..house_with([stage]), tarpaulins }
}

// A week with builders to spare.
fn week_with(shipments: [(Str, u32)], take scores: List<Int>) -> Week {
  Week {
    shipments: lots(shipments),
    builders: lots([("carpenter", 9), ("roofer", 9), ("painter", 9)]),
    policy: Policy { scores },
  }
}

// A week in which scores are equal, and any builders are roofers.
fn even_week(
  houses: Size,
  shipments: [(Str, u32)],
  roofers: u32 = 0,
  sets_aside: Bool = false,
  rain_mm: u16 = 0,
) -> Week {
  Week {
    shipments: lots(shipments),
    builders: lots([("roofer", roofers)]),
    policy: Policy { scores: List.filled(houses, 0), sets_aside },
    rain_mm,
  }
}

test "the only roof goes to the highest score, and a tie to the earlier house" {
  var recovery = recovery_of(List.filled(3, house_with([sheeting()])))
  outcome = recovery.advance(week_with([("sheets", 30), ("screws", 200)], [-1, 5, 5]))
  expect outcome.turns.map(turn => turn.house) == [1, 2, 0]
  expect outcome.turns[0].finishes_stage and outcome.displaced == [0, 2]
  expect outcome.turns[1].work
    == :waited(Lack { materials: goods_of([("sheets", 10), ("screws", 200)]), builder: none })
  expect outcome.passed_over == []
}

test "a household that is passed over is told what it lacked" {
  var recovery = recovery_of([house_with([sheeting()]), house_with([framing()])])
  outcome = recovery.advance(week_with([("sheets", 20), ("timber", 10)], [2, 1]))
  expect outcome.passed_over == [0]
  expect outcome.turns[0].work
    == :waited(Lack { materials: goods_of([("screws", 200)]), builder: none })
}

test "supplies keep from week to week, but builders don't" {
  var recovery = recovery_of([house_with([sheeting()])])
  _ = recovery.advance(week_with([("sheets", 20)], [0]))
  idle = recovery.advance(Week { ..week_with([("screws", 200)], [0]), builders: [] })
  expect idle.turns[0].work == :waited(Lack { materials: Goods(), builder: "roofer" })
  expect recovery.advance(week_with([], [0])).displaced == []
  expect recovery.advance(week_with([], [0])).turns == []
}

test "a new priority takes the builder, and the paused stage keeps its materials" {
  var recovery = recovery_of(List.filled(2, house_with([framing()])))
  builders = lots([("carpenter", 1)])
  _ = recovery.advance(Week { ..week_with([("timber", 20)], [1, 0]), builders })
  second = recovery.advance(Week { ..week_with([], [0, 1]), builders })
  expect second.turns[1].work == :waited(Lack { materials: Goods(), builder: "carpenter" })
  expect recovery.statuses().map(status => status.weeks_left) == [1, 1]
  expect recovery.advance(Week { ..week_with([], [1, 0]), builders }).displaced == [1]
}

test "the most extreme scores are put in order" {
  var recovery = recovery_of(List.filled(2, house_with([painting()])))
  outcome = recovery.advance(week_with([], [Int.min_value(), Int.max_value()]))
  expect outcome.turns.map(turn => turn.house) == [1, 0]
}

test "a house with nothing to repair has no turn and isn't displaced" {
  var recovery = recovery_of([house_with([])])
  outcome = recovery.advance(week_with([], [0]))
  expect outcome.turns == [] and outcome.displaced == []
}

test "a week with the wrong number of scores is refused, shipments and all" {
  var recovery = recovery_of([house_with([painting()])])
  expect recovery.advance(week_with([("paint", 4)], [])) fails WrongScoreCount {
    houses: 1,
    scores: 0,
  }

  expect recovery.stock.is_empty()
}

test "a roof that is finished this week keeps out this week's rain" {
  var recovery = recovery_of(List.filled(2, house_with([sheeting(), flooring()])))
  _ = recovery.advance(Week { ..week_with([("sheets", 20), ("screws", 200)], [1, 0]), rain_mm: 90 })
  expect recovery.statuses().map(status => (status.is_open, status.water_mm))
    == [(false, 0), (true, 90)]
}

test "tarpaulins age, and are replaced only when they are worn out" {
  var recovery =
    recovery_of([House { ..house_with([sheeting()]), tarpaulins: 2, tarpaulin_age: 1 }])
  var taken = List<Size>(), water = List<Size>()
  for _ in 0..4 {
    outcome = recovery.advance(Week { ..week_with([("tarps", 2)], [0]), rain_mm: 100 })
    taken.push(outcome.turns[0].tarpaulins.taken)
    water.push(recovery.statuses()[0].water_mm)
  }

  expect taken == [0, 0, 2, 0] and water == [0, 50, 50, 50]
}

test "a house shows no tarpaulins once its roof is finished" {
  var recovery = recovery_of([House { ..house_with([sheeting(), painting()]), tarpaulin_age: 0 }])
  expect recovery.statuses()[0].tarpaulin_age == 0
  _ = recovery.advance(week_with([("sheets", 20), ("screws", 200)], [0]))
  expect recovery.statuses()[0].tarpaulin_age is none
}

test "a house that needs no roof shows no tarpaulins, even before the first week" {
  recovery = recovery_of([House { ..house_with([painting()]), tarpaulin_age: 1 }])
  expect recovery.statuses()[0].tarpaulin_age is none
}

test "a house can be lived in and still be open to the rain" {
  var recovery = recovery_of([house_with([Stage { ..sheeting(), is_livable: true }])])
  expect recovery.advance(Week { ..week_with([], [0]), rain_mm: 70 }).displaced == []
  expect recovery.statuses().map(status => (status.is_displaced, status.is_open, status.water_mm))
    == [(false, true, 70)]
}

test "tarpaulins go by priority to open houses that they can wholly cover" {
  houses = [1, 3, 2, 1].map(tarpaulins => House {
    ..house_with([sheeting()]),
    tarpaulins: u32(tarpaulins),
  })

  var recovery = recovery_of(houses)
  outcome =
    recovery.advance(week_with([("tarps", 2), ("sheets", 20), ("screws", 200)], [0, 0, 0, 0]))
  expect outcome.turns.map(turn => turn.tarpaulins)
    == [Cover {}, Cover { lacked: 1 }, Cover { taken: 2 }, Cover { lacked: 1 }]
}

test "plenty of sheets and no screws" {
  var recovery = recovery_of(List.filled(5, house_with([sheeting()])))
  outcome = recovery.advance(week_with([("sheets", 500), ("screws", 200)], [0, 0, 0, 0, 0]))
  expect outcome.stranded == goods_of([("sheets", 480)])
  expect outcome.bottleneck == Bottleneck { item: "screws", homes: 4 }
}

test "the bottleneck counts homes and not quantities, and only each house's next stage" {
  timber_first = house_with([framing(), sheeting()])
  var recovery = recovery_of([house_with([sheeting()]), timber_first, timber_first])
  expect recovery.advance(week_with([], [0, 0, 0])).bottleneck
    == Bottleneck { item: "timber", homes: 2 }
}

test "a tie for the bottleneck goes to the first name, whatever the priorities" {
  var recovery = recovery_of([house_with([framing()]), house_with([painting()])])
  expect recovery.advance(week_with([], [each(-1, 1), 0])).bottleneck
    == Bottleneck { item: "paint", homes: 1 }
}

test "no item is blamed when only builders and tarpaulins are short" {
  var recovery = recovery_of([House { ..house_with([sheeting()]), tarpaulins: 1 }])
  outcome =
    recovery.advance(Week { ..week_with([("sheets", 20), ("screws", 200)], [0]), builders: [] })
  expect outcome.bottleneck is none
  expect outcome.stranded == goods_of([("sheets", 20), ("screws", 200)])
}

test "the bottleneck looks past a shortage of builders" {
  guttering = Stage {
    materials: lots([("gutters", 4)]),
    trade: "roofer",
    weeks: 1,
    is_livable: true,
  }

  var recovery =
    recovery_of(List.filled(4, house_with([screwing_down()])) + [house_with([guttering])])
  outcome = recovery.advance(even_week(5, [("screws", 250)], roofers: 1))
  expect outcome.turns[0].work is :started(_) and outcome.stranded == goods_of([("screws", 150)])
  expect outcome.turns[each(1, 2, 3)].work
    == :waited(Lack { materials: Goods(), builder: "roofer" })
  expect outcome.bottleneck == Bottleneck { item: "screws", homes: 2 }
}

test "a need that the store can't cover uses none of it up, unless it is set aside" {
  (sets_aside, homes) = each((false, 2), (true, 4))
  var recovery =
    recovery_of([100, 30, 30, 20].map(screws => house_with([screwing_down(u32(screws))])))
  outcome = recovery.advance(even_week(4, [("screws", 50)], sets_aside: sets_aside))
  expect outcome.bottleneck == Bottleneck { item: "screws", homes }
  expect outcome.stranded == goods_of([("screws", 50)])
}

test "each item is counted on its own, whatever else a house lacked" {
  both = house_with([Stage { ..sheeting(), materials: lots([("screws", 100), ("sheets", 10)]) }])
  var recovery = recovery_of([both, both, house_with([screwing_down()])])
  outcome = recovery.advance(even_week(3, [("screws", 100)]))
  expect outcome.bottleneck == Bottleneck { item: "screws", homes: 2 }
  expect outcome.turns.all(turn => turn.work is :waited(lack) and not lack.materials.has("screws"))
}

test "the bottleneck counts needs before the rain, and none for a stage under way" {
  slow = Stage { ..screwing_down(), weeks: 2 }
  spoiling = Stage { ..screwing_down(), extra_materials: lots([("screws", 50)]) }
  var recovery = recovery_of([slow, spoiling].map(stage => House { stages: [stage], ruin_mm: 100 }))
  first = recovery.advance(even_week(2, [("screws", 200)], roofers: 1, rain_mm: 100))
  expect first.turns[0].work is :started(_) and first.bottleneck is none
  second = recovery.advance(even_week(2, []))
  expect second.turns.map(turn => turn.work is :waited(_)) == [true, true]
  expect second.bottleneck == Bottleneck { item: "screws", homes: 1 }
}

test "a home is held up by what a house behind it took" {
  carpentry = Stage { ..screwing_down(), trade: "carpenter" }
  var recovery = recovery_of([house_with([carpentry]), house_with([screwing_down()])])
  outcome = recovery.advance(even_week(2, [("screws", 100)], roofers: 1))
  expect outcome.turns[0].work == :waited(Lack { materials: Goods(), builder: "carpenter" })
  expect outcome.bottleneck == Bottleneck { item: "screws", homes: 1 }
}

test "a large repair can save up only if the policy sets materials aside" {
  sets_aside = each(false, true)
  large = house_with([Stage { ..framing(), materials: lots([("timber", 25)]) }])
  var recovery = recovery_of([large] + List.filled(3, house_with([framing()])))
  week = Week {
    ..week_with([("timber", 10)], []),
    policy: Policy { scores: [9, 0, 0, 0], sets_aside },
  }

  _ = recovery.advance(week)
  _ = recovery.advance(week)
  expect (recovery.advance(week).turns[0].work is :started(_)) == sets_aside
}

test "what is set aside is kept for one house only, and is freed when priorities change" {
  var recovery = recovery_of(List.filled(2, house_with([sheeting()])))
  policy = Policy { scores: [1, 0], sets_aside: true }
  first = recovery.advance(Week { ..week_with([("sheets", 25)], []), policy })
  expect first.turns[1].work == :waited(Lack {
    materials: goods_of([("sheets", 15), ("screws", 200)]),
    builder: none,
    set_aside: goods_of([("sheets", 5)]),
  })

  expect first.stranded == goods_of([("sheets", 25)])
  second = Week { ..week_with([("screws", 200)], []), policy: Policy { ..policy, scores: [0, 1] } }
  expect recovery.advance(second).displaced == [0]
}

test "a house is passed over for cover if one behind it takes tarpaulins" {
  var recovery = recovery_of([bare_house(3), bare_house(1), bare_house(1), bare_house(2)])
  outcome = recovery.advance(even_week(4, [("tarps", 2)], rain_mm: 10))
  expect outcome.turns.map(turn => turn.tarpaulins)
    == [Cover { lacked: 1 }, Cover { taken: 1 }, Cover { taken: 1 }, Cover { lacked: 2 }]
  expect outcome.passed_over_for_cover == [0] and outcome.passed_over == []
  expect outcome.bottleneck == Bottleneck { item: "screws", homes: 4 }
}

test "a house that gets work can still be passed over for cover" {
  var recovery = recovery_of([bare_house(3, Stage { ..screwing_down(), weeks: 2 }), bare_house(1)])
  outcome = recovery.advance(even_week(2, [("screws", 100), ("tarps", 2)], roofers: 1))
  expect outcome.turns[0].work is :started(_)
  expect outcome.turns.map(turn => turn.tarpaulins) == [Cover { lacked: 1 }, Cover { taken: 1 }]
  expect outcome.passed_over_for_cover == [0] and outcome.passed_over == []
}

test "a house isn't passed over for cover by a stage that uses tarpaulins" {
  lining = Stage { ..sheeting(), materials: lots([("tarps", 1)]) }
  var recovery = recovery_of([bare_house(3), house_with([lining])])
  outcome = recovery.advance(even_week(2, [("tarps", 2)], roofers: 1))
  expect outcome.turns[0].tarpaulins == Cover { lacked: 1 } and outcome.turns[1].work is :started(_)
  expect outcome.passed_over_for_cover == [] and outcome.passed_over == [0]
}

test "the first house can save up tarpaulins if the policy sets them aside" {
  var recovery = recovery_of([bare_house(3), bare_house(1), bare_house(1), bare_house(2)])
  week = even_week(4, [("tarps", 2)], sets_aside: true, rain_mm: 10)
  first = recovery.advance(week)
  expect first.turns.map(turn => turn.tarpaulins) == [
    Cover { lacked: 1, set_aside: 2 },
    Cover { lacked: 1 },
    Cover { lacked: 1 },
    Cover { lacked: 2 },
  ]
  expect first.stranded == goods_of([("tarps", 2)])

  second = recovery.advance(week)
  expect second.turns.map(turn => turn.tarpaulins)
    == [Cover { taken: 3 }, Cover { taken: 1 }, Cover { lacked: 1 }, Cover { lacked: 2 }]
  expect second.stranded.is_empty()
  expect first.passed_over_for_cover == [] and second.passed_over_for_cover == []
  expect recovery.statuses().map(status => status.water_mm) == [10, 10, 20, 20]
}

test "tarpaulins kept for cover are kept from a stage behind, until priorities change" {
  lining = Stage { ..sheeting(), materials: lots([("tarps", 1)]) }
  var recovery = recovery_of([bare_house(3), house_with([lining])])
  first = recovery.advance(even_week(2, [("tarps", 2)], roofers: 1, sets_aside: true))
  expect first.turns[0].tarpaulins == Cover { lacked: 1, set_aside: 2 }
  expect first.turns[0].work is :waited(lack) and lack.set_aside.is_empty()
  expect first.turns[1].work == :waited(Lack { materials: goods_of([("tarps", 1)]), builder: none })

  policy = Policy { scores: [0, 1], sets_aside: true }
  second = recovery.advance(Week { ..even_week(2, [], roofers: 1), policy })
  expect second.turns[0].house == 1 and second.turns[0].work is :started(_)
  expect second.turns[1].tarpaulins == Cover { lacked: 2, set_aside: 1 }
  expect second.stranded == goods_of([("tarps", 1)])
}

test "a house's own stage has tarpaulins before its cover does only if it starts" {
  roofers: u32 = each(0, 1)
  lining = Stage { ..sheeting(), materials: lots([("tarps", 1)]), weeks: 2 }
  var recovery = recovery_of([bare_house(3, lining)])
  turn = recovery.advance(even_week(1, [("tarps", 3)], roofers, sets_aside: true)).turns[0]
  if roofers > 0 {
    expect turn.work == :started(goods_of([("tarps", 1)]))
    expect turn.tarpaulins == Cover { lacked: 1, set_aside: 2 }
  } else {
    expect turn.work == :waited(Lack { materials: Goods(), builder: "roofer" })
    expect turn.tarpaulins == Cover { taken: 3 }
  }
}

// It takes 2 tarpaulins for cover, and its roof needs 2 more.
fn lined_house() -> Recovery {
  roof = Stage { ..sheeting(), materials: lots([("screws", 100), ("tarps", 2)]), weeks: 2 }
  recovery_of([House { stages: [roof], ruin_mm: 100, tarpaulins: 2 }])
}

test "a stage that waits sets aside only the tarpaulins that its house's cover leaves" {
  (arrive, lacked, kept, cover, water_mm) = each(
    (2, 0, 0, Cover { taken: 2 }, 0),
    (3, 0, 1, Cover { taken: 2 }, 0),
    (1, 1, 0, Cover { lacked: 1, set_aside: 1 }, 100),
  )

  var recovery = lined_house()
  week = even_week(1, [("tarps", u32(arrive))], roofers: 1, sets_aside: true, rain_mm: 100)
  turn = recovery.advance(week).turns[0]
  expect turn.tarpaulins == cover and recovery.statuses()[0].water_mm == water_mm
  expect turn.work == :waited(Lack {
    materials: goods.on_hand(goods_of([("screws", 100), ("tarps", lacked)])),
    builder: none,
    set_aside: goods.on_hand(goods_of([("tarps", kept)])),
  })
}

test "a stage takes its house's only tarpaulins if it starts, and not if it lacks a builder" {
  shipments: List<(Str, u32)> = [("screws", 100), ("tarps", 2)]
  week = even_week(1, shipments, roofers: 1, sets_aside: true, rain_mm: 100)
  var busy = lined_house(), idle = lined_house()
  started = busy.advance(week).turns[0]
  expect started.work == :started(goods_of([("screws", 100), ("tarps", 2)]))
  expect started.tarpaulins == Cover { lacked: 2 }

  waited = idle.advance(Week { ..week, builders: [] }).turns[0]
  screws = goods_of([("screws", 100)])
  expect waited.work == :waited(Lack { materials: Goods(), builder: "roofer", set_aside: screws })
  expect waited.tarpaulins == Cover { taken: 2 } and idle.statuses()[0].water_mm == 0
}

test "tarpaulins that a stage lost to its house's cover are blamed from the next week" {
  var recovery = lined_house()
  first = recovery.advance(even_week(1, [("screws", 100), ("tarps", 2)], sets_aside: true))
  expect first.bottleneck is none and first.stranded == goods_of([("screws", 100)])
  expect recovery.advance(even_week(1, [], sets_aside: true)).bottleneck
    == Bottleneck { item: "tarps", homes: 1 }
}

test "the store holds 2^56 of an item, and one more stops the call" {
  var full = Recovery { ..recovery_of([]), stock: goods_of([("nails", (1 << 56) - 1)]) }
  week = week_with([("nails", 1)], [])
  expect full.advance(week).stranded == goods_of([("nails", 1 << 56)])

  sim.allow_panics(1)
  expect tasks.isolated(() => {
    var recovery = copy full
    recovery.advance(week).stranded
  }) fails tasks.StopReport { .. }
}

import ./plan { House, Stage }
import ./repair { Lack }
import ./roofs { Recovery, WrongScoreCount }
import ./samples {
  goods_of, house_of, lots, one_roofer, recovery_of, screwing_down, stage_of, week_of,
}

fn roofs_of(screws: [u32]) -> Recovery {
  recovery_of(screws.map(quantity => house_of([screwing_down(quantity)])))
}

fn three_houses() -> Recovery {
  house = house_of([
    stage_of([("straps", 10)], is_livable: true),
    screwing_down(100),
    stage_of([("gutters", 4)], is_livable: true),
  ])

  recovery_of(List.filled(3, house))
}

// It takes 2 tarpaulins, and its floor grows with the rain.
fn floored_house(take roof: Stage) -> House {
  floor = stage_of([("plywood", 10)], extra: [("plywood", 50)])
  house_of([roof, floor], tarpaulins: 2)
}

// A line for an item that is needed for a return, with none in supply.
fn lacking(item: Str, quantity: Amount, homes: Size = 1) -> Line {
  Line { item, for_return: quantity, buy: quantity, urgent: quantity, homes }
}

test "each item that is needed, stored or coming has a line, whatever is set aside" {
  var recovery = three_houses()
  shipments: List<(Str, u32)> = [("screws", 150), ("gutters", 20)]
  _ = recovery.advance(week_of([0, 0, 0], shipments, sets_aside: each(false, true)))
  outlook = Outlook { coming: lots([("screws", 60), ("paint", 5)]), scores: [0, 0, 0] }
  expect recovery.order(outlook) == [
    lacking("straps", 30, homes: 3),
    Line { ..lacking("screws", 90), for_return: 300, in_store: 150, coming: 60 },
    Line { item: "gutters", for_later: 12, in_store: 20, spare: 8 },
    Line { item: "paint", coming: 5 },
  ]
}

test "the supply is counted out in order of priority, past a home that it doesn't cover" {
  recovery = roofs_of([100, 30, 30, 20])
  outlook = Outlook { coming: lots([("screws", 100)]), scores: [0, 0, 0, 0] }
  line = Line { item: "screws", for_return: 180, coming: 100, buy: 80, urgent: 80, homes: 3 }
  expect recovery.order(outlook) == [line]
  expect recovery.order(Outlook { ..outlook, scores: [-1, 0, 0, 0] }) == [Line { ..line, homes: 1 }]
  expect recovery.order(Outlook { ..outlook, coming: lots([("screws", 50)]) })
    == [Line { ..line, coming: 50, buy: 130, urgent: 130, homes: 2 }]
}

test "a forecast's rain enlarges the order, and wears out tarpaulins" {
  recovery = recovery_of([House { ..floored_house(screwing_down()), tarpaulin_age: 1 }])
  expect recovery.order(Outlook { scores: [0] }) == [lacking("plywood", 10), lacking("screws", 100)]

  (weeks, is_covered, plywood, cover) =
    each((4, false, 32, 2), (4, true, 17, 2), (5, false, 52, 4), (5, true, 27, 4))
  rain_mm: List<u16> = [30, 31, 20, 10, 40]
  expect recovery.order(Outlook { rain_mm: rain_mm[..weeks], scores: [0], is_covered }) == [
    lacking("plywood", plywood),
    lacking("screws", 100),
    Line { item: "tarps", for_cover: cover, buy: cover, urgent: cover, homes: 1 },
  ]
}

test "more is spare once the roof is on" {
  var recovery = recovery_of([floored_house(Stage { ..screwing_down(), weeks: 2 })])
  shipments: List<(Str, u32)> = [("screws", 100), ("plywood", 100), ("tarps", 5)]
  _ = recovery.advance(week_of([0], shipments, one_roofer()))
  expect recovery.order(Outlook { scores: [0] }) == [
    Line { item: "plywood", for_return: 10, in_store: 100, spare: 40 },
    Line { item: "tarps", in_store: 3 },
  ]

  _ = recovery.advance(week_of([0], builders: one_roofer()))
  expect recovery.order(Outlook { rain_mm: [500], scores: [0] }) == [
    Line { item: "plywood", for_return: 10, in_store: 100, spare: 90 },
    Line { item: "tarps", in_store: 3, spare: 3 },
  ]
}

test "tarpaulins for cover are urgent, and those for a livable stage aren't" {
  roof = stage_of([("tarps", 1)], is_livable: true, is_roof: true)
  recovery = recovery_of([house_of([roof], tarpaulins: 3)])
  expect recovery.order(Outlook { coming: lots([("tarps", 2)]), scores: [0] })
    == [Line { item: "tarps", for_later: 1, for_cover: 3, coming: 2, buy: 2, urgent: 1, homes: 1 }]
}

test "an order can be larger than any shipment" {
  recovery = roofs_of(List.filled(3, u32.max_value()))
  expect recovery.order(Outlook { scores: [0, 0, 0] })
    == [lacking("screws", 12_884_901_885, homes: 3)]
}

test "an item with nothing but zeros has no line" {
  expect roofs_of([]).order(Outlook { scores: [] }) == []
  expect roofs_of([0]).order(Outlook { coming: lots([("paint", 0)]), scores: [0] }) == []
}

test "a tie goes to the first name in byte order" {
  coming = lots([("é", 1), ("z", 1), ("Z", 1), ("a", 1)])
  expect roofs_of([]).order(Outlook { coming, scores: [] }).map(line => line.item)
    == ["Z", "a", "z", "é"]
}

test "a word that is spelled in two ways is two items" {
  (joined, apart) = ("t\u{f4}les", "to\u{302}les")
  var recovery = recovery_of([house_of([stage_of([(joined, 20)])])])
  expect recovery.advance(week_of([0], [(apart, 20)], one_roofer())).turns[0].work
    == :waited(Lack { materials: goods_of([(joined, 20)]), builder: none })
  expect recovery.order(Outlook { scores: [0] })
    == [lacking(joined, 20), Line { item: apart, in_store: 20, spare: 20 }]
}

test "an order whose forecast ends before the roof is on may not finish the repair" {
  floor = stage_of([("plywood", 10)], extra: [("plywood", 50)])
  var recovery = recovery_of([house_of([stage_of(weeks: 3, is_roof: true), floor])])
  expect recovery.order(Outlook { rain_mm: [20], scores: [0] }) == [lacking("plywood", 20)]

  _ = recovery.advance(week_of([0], [("plywood", 20)], one_roofer(), rain_mm: 20))
  week = week_of([0], builders: one_roofer(), rain_mm: 20)
  _ = recovery.advance(week)
  expect recovery.advance(week).turns[0].finishes_stage and recovery.statuses()[0].water_mm == 40
  expect recovery.advance(week).turns[0].work
    == :waited(Lack { materials: goods_of([("plywood", 10)]), builder: none })
}

test "an order with the wrong number of scores is refused" {
  expect three_houses().order(Outlook { scores: [0, 0] }) fails WrongScoreCount {
    houses: 3,
    scores: 2,
  }
}

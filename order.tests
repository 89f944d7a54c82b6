import ./plan { House, Stage }
import ./roofs { Policy, Recovery, Week, WrongScoreCount }
import ./samples { lots, screwing_down, tarps }

fn stage_of(item: Str, quantity: u32) -> Stage {
  Stage { materials: lots([(item, quantity)]), trade: "roofer", weeks: 1 }
}

fn house_of(take stages: List<Stage>) -> House { House { stages, ruin_mm: 100 } }

fn roofs_of(screws: [u32]) -> Recovery {
  Recovery.new(screws.map(quantity => house_of([screwing_down(quantity)])), tarps())
}

fn three_houses() -> Recovery {
  house = house_of([
    Stage { ..stage_of("straps", 10), is_livable: true },
    screwing_down(100),
    Stage { ..stage_of("gutters", 4), is_livable: true },
  ])

  Recovery.new(List.filled(3, house), tarps())
}

// It takes 2 tarpaulins, and its floor grows with the rain.
fn floored_house(take roof: Stage) -> House {
  floor = Stage { ..stage_of("plywood", 10), extra_materials: lots([("plywood", 50)]) }
  House { ..house_of([roof, floor]), tarpaulins: 2 }
}

// A line for an item that is needed for a return, with none in supply.
fn lacking(item: Str, quantity: Amount, homes: Size = 1) -> Line {
  Line { item, for_return: quantity, buy: quantity, urgent: quantity, homes }
}

test "each item that is needed, stored or coming has a line, whatever is set aside" {
  var recovery = three_houses()
  _ = recovery.advance(Week {
    shipments: lots([("screws", 150), ("gutters", 20)]),
    builders: [],
    policy: Policy { scores: [0, 0, 0], sets_aside: each(false, true) },
  })

  outlook = Outlook { coming: lots([("screws", 60), ("paint", 5)]), scores: [0, 0, 0] }
  expect recovery.order(outlook) == [
    lacking("straps", 30, homes: 3),
    Line { ..lacking("screws", 90), for_return: 300, in_store: 150, coming: 60 },
    Line { item: "gutters", for_later: 12, in_store: 20, spare: 8 },
    Line { item: "paint", coming: 5 },
  ]
}

test "the supply is counted out in order of priority, past a home that it doesn't cover" {
  recovery = roofs_of([100, 30, 30, 20])
  outlook = Outlook { coming: lots([("screws", 100)]), scores: [0, 0, 0, 0] }
  line = Line { item: "screws", for_return: 180, coming: 100, buy: 80, urgent: 80, homes: 3 }
  expect recovery.order(outlook) == [line]
  expect recovery.order(Outlook { ..outlook, scores: [-1, 0, 0, 0] }) == [Line { ..line, homes: 1 }]
  expect recovery.order(Outlook { ..outlook, coming: lots([("screws", 50)]) })
    == [Line { ..line, coming: 50, buy: 130, urgent: 130, homes: 2 }]
}

test "a forecast's rain enlarges the order, and wears out tarpaulins" {
  recovery = Recovery.new([House { ..floored_house(screwing_down()), tarpaulin_age: 1 }], tarps())
  expect recovery.order(Outlook { scores: [0] }) == [lacking("plywood", 10), lacking("screws", 100)]

  (weeks, is_covered, plywood, cover) =
    each((4, false, 32, 2), (4, true, 17, 2), (5, false, 52, 4), (5, true, 27, 4))
  rain_mm: List<u16> = [30, 31, 20, 10, 40]
  expect recovery.order(Outlook { rain_mm: rain_mm[..weeks], scores: [0], is_covered }) == [
    lacking("plywood", plywood),
    lacking("screws", 100),
    Line { item: "tarps", for_cover: cover, buy: cover, urgent: cover, homes: 1 },
  ]
}

test "more is spare once the roof is on" {
  var recovery = Recovery.new([floored_house(Stage { ..screwing_down(), weeks: 2 })], tarps())
  week = Week { shipments: [], builders: lots([("roofer", 1)]), policy: Policy { scores: [0] } }
  shipments = lots([("screws", 100), ("plywood", 100), ("tarps", 5)])
  _ = recovery.advance(Week { ..week, shipments })
  expect recovery.order(Outlook { scores: [0] }) == [
    Line { item: "plywood", for_return: 10, in_store: 100, spare: 40 },
    Line { item: "tarps", in_store: 3 },
  ]

  _ = recovery.advance(week)
  expect recovery.order(Outlook { rain_mm: [500], scores: [0] }) == [
    Line { item: "plywood", for_return: 10, in_store: 100, spare: 90 },
    Line { item: "tarps", in_store: 3, spare: 3 },
  ]
}

test "tarpaulins for cover are urgent, and those for a livable stage aren't" {
  roof = Stage { ..stage_of("tarps", 1), is_livable: true, is_roof: true }
  recovery = Recovery.new([House { ..house_of([roof]), tarpaulins: 3 }], tarps())
  expect recovery.order(Outlook { coming: lots([("tarps", 2)]), scores: [0] })
    == [Line { item: "tarps", for_later: 1, for_cover: 3, coming: 2, buy: 2, urgent: 1, homes: 1 }]
}

test "an order can be larger than any shipment" {
  recovery = roofs_of(List.filled(3, u32.max_value()))
  expect recovery.order(Outlook { scores: [0, 0, 0] })
    == [lacking("screws", 12_884_901_885, homes: 3)]
}

test "an item with nothing but zeros has no line" {
  expect roofs_of([]).order(Outlook { scores: [] }) == []
  expect roofs_of([0]).order(Outlook { coming: lots([("paint", 0)]), scores: [0] }) == []
}

test "a tie goes to the first name in byte order" {
  coming = lots([("é", 1), ("z", 1), ("Z", 1), ("a", 1)])
  expect roofs_of([]).order(Outlook { coming, scores: [] }).map(line => line.item)
    == ["Z", "a", "z", "é"]
}

test "an order with the wrong number of scores is refused" {
  expect three_houses().order(Outlook { scores: [0, 0] }) fails WrongScoreCount {
    houses: 3,
    scores: 2,
  }
}

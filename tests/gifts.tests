// Giving away what an order calls spare.

import /goods { Goods, Lot, count }
import /order { Line, Outlook }
import /report { Report }
import /roofs { NotSpare, Recovery }
import /samples { goods_of, house_of, lots, one_roofer, recovery_of, stage_of, week_of }
import ./generated { Few, SmallHouse, SmallTarp, SmallWeek, start }

fn order_of(recovery: Recovery) -> List<Line> { recovery.order(Outlook { scores: [0] }) }

fn one_job() -> Recovery { recovery_of([house_of([stage_of([("screws", 100)])])]) }

test "what was given away isn't called spare again" {
  var recovery = one_job()
  _ = recovery.advance(week_of([0], [("screws", 150)]))
  expect recovery.give_away(lots([("screws", 51)])) fails NotSpare { item: "screws", spare: 50 }
  recovery.give_away(lots([("screws", 50)]))
  expect order_of(recovery) == [Line { item: "screws", for_return: 100, in_store: 100 }]
  expect recovery.give_away(lots([("screws", 1)])) fails NotSpare { item: "screws", spare: 0 }

  second = recovery.advance(week_of([0], builders: one_roofer()))
  expect second.turns[0].work is :started(_) and second.stranded.is_empty()
}

test "a gift with too much of any item is refused whole, and names the first" {
  roof = stage_of([("screws", 100)], is_roof: true, extra: [("screws", 30)])
  var recovery = recovery_of([house_of([roof], tarpaulins: 2)])
  _ = recovery.advance(week_of([0], [("screws", 150), ("tarps", 5), ("paint", 7)]))
  before = order_of(recovery)
  too_much = lots([("tarps", 1), ("paint", 7), ("screws", 21)])
  expect recovery.give_away(too_much) fails NotSpare { item: "screws", spare: 20 }
  expect order_of(recovery) == before

  recovery.give_away(lots([("paint", 7), ("screws", 20), ("tarps", 0)]))
  expect order_of(recovery).map(line => line.item) == ["screws", "tarps"]
  expect recovery.advance(week_of([0])).stranded == goods_of([("screws", 130), ("tarps", 3)])
}

test "a gift leaves what is set aside" {
  var recovery = one_job()
  screws = goods_of([("screws", 100)])
  first = recovery.advance(week_of([0], [("screws", 150)], sets_aside: true))
  expect first.turns[0].work is :waited(lack) and lack.set_aside == screws
  recovery.give_away(lots([("screws", 50)]))
  second = recovery.advance(week_of([0], sets_aside: true))
  expect second.turns[0].work == first.turns[0].work
  expect second.stranded == screws and second.bottleneck is none
}

test "tarpaulins can be given away only once the roof is on" {
  house = house_of([stage_of(weeks: 2, is_roof: true)], tarpaulins: 2)
  var recovery = recovery_of([house], sound_weeks: 12)
  _ = recovery.advance(week_of([0], [("tarps", 5)], one_roofer()))
  expect recovery.give_away(lots([("tarps", 1)])) fails NotSpare { item: "tarps", spare: 0 }
  _ = recovery.advance(week_of([0], builders: one_roofer()))
  recovery.give_away(lots([("tarps", 3)]))
  expect order_of(recovery) == []
}

test "before the first week, only nothing can be given away" {
  var recovery = one_job()
  recovery.give_away([])
  recovery.give_away(lots([("paint", 0)]))
  expect recovery.stock.is_empty()
  expect recovery.give_away(lots([("é", 1), ("a", 1), ("Z", 1), ("A", 0)])) fails NotSpare {
    item: "Z",
    spare: 0,
  }
}

test "giving away changes no later turn, and the books still balance" (
  houses: List<SmallHouse>,
  tarp: SmallTarp,
  steps: List<(SmallWeek, Few)>,
) {
  var keeper = start(houses, tarp)
  var giver = copy keeper, books = Goods()
  for (small_week, thirds) in steps + steps {
    week = small_week.real(houses.size)
    outcome = giver.advance(week)
    expect Report { ..outcome, stranded: Goods() }
      == Report { ..keeper.advance(week), stranded: Goods() }
    expect giver.statuses() == keeper.statuses()

    goods.add_lots(edit books, week.shipments)
    for turn in outcome.turns {
      if turn.work is :started(materials) { goods.remove(edit books, materials) }
      books["tarps"] = count(books, "tarps") - turn.tarpaulins.taken
    }

    expect outcome.stranded == goods.on_hand(books)

    // The office believes each order, and asks again straight away.
    outlook = Outlook { scores: week.policy.scores }
    for _ in 0..2 {
      for line in giver.order(outlook) {
        expect line.in_store == count(books, line.item)
        quantity = line.spare * thirds / 3
        giver.give_away([Lot { item: line.item, quantity: u32(quantity) }])
        books[line.item] = line.in_store - quantity
      }
    }
  }
}

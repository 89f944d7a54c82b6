import ./depot { Depot }
import ./samples {
  flooring, framing, goods_of, house_of, painting, sheeting, stage_of, tarps, work_on,
}

fn needs_of(repair: Repair, rain_mm: Forecast = []) -> Needs {
  of_house(repair, Prospect { kind: tarps(), rain_mm, is_covered: false })
}

test "a livable stage is needed for the return only if one that isn't comes after it" {
  needs = needs_of(Repair.new(house_of([painting(), sheeting(), painting(), painting()])))
  expect need_for(needs, "paint") == Need { for_return: 4, for_later: 8 }
  expect need_for(needs, "screws") == Need { for_return: 200 }
  expect need_for(needs, "timber") == Need {}
}

test "a stage under way needs nothing" {
  var repair = Repair.new(house_of([framing(), painting()]))
  var depot = Depot { stock: goods_of([("timber", 10)]), builders: goods_of([("carpenter", 1)]) }
  expect work_on(edit repair, edit depot) is :started(_)
  expect need_for(needs_of(repair), "timber") == Need {}
  expect need_for(needs_of(repair), "paint") == Need { for_later: 4 }
}

test "each stage is sized on its own, after the forecast's rain" {
  house = house_of([sheeting(), flooring(), flooring()], ruin_mm: 1000)
  needs = needs_of(Repair.new(house), [200, 50])
  expect need_for(needs, "boards") == Need { for_return: 40 }
  expect need_for(needs, "joists") == Need { for_return: 2 }
}

test "tarpaulins for a stage are kept apart from those for cover" {
  lining = stage_of([("tarps", 1)], is_roof: true)
  needs = needs_of(Repair.new(house_of([lining], tarpaulins: 3)))
  expect need_for(needs, "tarps") == Need { for_return: 1, for_cover: 3 }
}

test "needs add up as far as an Int goes, and are then refused" {
  var needs: Needs = Map.of_pairs([("tarps", Need { for_cover: Int.max_value() - 1 })])
  one: Needs = Map.of_pairs([("tarps", Need { for_later: 1 })])
  add_all(edit needs, one)
  expect need_for(needs, "tarps").total() == Int.max_value()
  expect add_all(edit needs, one) fails TooLarge { item: "tarps" }
}

import ./depot { Depot }
import ./samples { flooring, goods_of, house_of, painting, sheeting, tarps, work_on }

fn spare_of(stock: [(Str, Size)], repairs: [Repair]) -> Goods {
  goods.on_hand(spare(goods_of(stock), repairs, tarps()))
}

test "what is beyond all the houses' stages is spare" {
  repairs = List.filled(2, Repair.new(house_of([painting(), painting()])))
  expect spare_of([("paint", 17), ("nails", 3)], repairs) == goods_of([("paint", 1), ("nails", 3)])
  expect spare_of([("paint", each(0, 15, 16))], repairs).is_empty()
}

test "an open house is taken as ruined, and one with a roof as it is" {
  var repair = Repair.new(house_of([sheeting(), flooring()], ruin_mm: 1000))
  repair.weather(tarps(), 500)
  expect spare_of([("boards", 100)], [repair]) == goods_of([("boards", 50)])

  var depot = Depot { stock: repair.bill(), builders: goods_of([("roofer", 1)]) }
  expect work_on(edit repair, edit depot) is :started(_)
  expect spare_of([("boards", 100)], [repair]) == goods_of([("boards", 70)])
}

test "no tarpaulin is spare while an open house takes any, even if its own are new" {
  covered = Repair.new(house_of([sheeting()], tarpaulins: 1, tarpaulin_age: 0))
  takes_none = Repair.new(house_of([sheeting()]))
  roofed = Repair.new(house_of([painting()], tarpaulins: 1))
  expect spare_of([("tarps", 900)], [takes_none, covered, roofed]).is_empty()
  expect spare_of([("tarps", 900)], [takes_none, roofed]) == goods_of([("tarps", 900)])
}

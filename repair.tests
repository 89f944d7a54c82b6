import ./samples { flooring, framing, goods_of, house_of, painting, sheeting, tarps, work_on }

fn full_depot() -> Depot {
  Depot {
    stock: goods_of([("timber", 10), ("sheets", 20), ("screws", 200), ("paint", 4)]),
    builders: goods_of([("carpenter", 2), ("roofer", 1), ("painter", 1)]),
  }
}

test "stages are done in order, and each takes its materials once" {
  var repair = Repair.new(house_of([framing(), sheeting()])), depot = full_depot()
  expect work_on(edit repair, edit depot) == :started(goods_of([("timber", 10)]))
  expect repair.stage == 0 and repair.weeks_left == 1
  expect work_on(edit repair, edit depot) == :continued
  expect work_on(edit repair, edit depot) == :started(goods_of([("sheets", 20), ("screws", 200)]))
  expect repair.is_finished()
  expect depot.stock == goods_of([("timber", 0), ("sheets", 0), ("screws", 0), ("paint", 4)])
  expect depot.builders == goods_of([("carpenter", 0), ("roofer", 0), ("painter", 1)])
}

test "a stage that is one screw short takes nothing" {
  var repair = Repair.new(house_of([sheeting()])), depot = full_depot()
  depot.stock["screws"] = 199
  before = depot
  expect work_on(edit repair, edit depot)
    == :waited(Lack { materials: goods_of([("screws", 1)]), builder: none })
  expect depot == before and repair.stage == 0 and repair.weeks_left == 0
}

test "a later stage doesn't start just because its materials are there" {
  var repair = Repair.new(house_of([framing(), sheeting()])), depot = full_depot()
  depot.stock["timber"] = 0
  depot.builders["carpenter"] = 0
  expect work_on(edit repair, edit depot)
    == :waited(Lack { materials: goods_of([("timber", 10)]), builder: "carpenter" })
}

test "a stage under way pauses without a builder, and lacks no materials" {
  var repair = Repair.new(house_of([framing()])), depot = full_depot()
  depot.builders["carpenter"] = 1
  _ = work_on(edit repair, edit depot)
  expect work_on(edit repair, edit depot)
    == :waited(Lack { materials: Goods(), builder: "carpenter" })
  expect repair.weeks_left == 1
}

test "a household goes home when only livable stages remain" {
  var repair = Repair.new(house_of([painting(), sheeting(), painting()]))
  var depot = full_depot()
  _ = work_on(edit repair, edit depot)
  expect repair.is_displaced()
  _ = work_on(edit repair, edit depot)
  expect not repair.is_displaced() and not repair.is_finished()
}

test "rain gets in until the last roof stage is finished" {
  var repair = Repair.new(house_of([framing(), sheeting(), flooring()], ruin_mm: 1000))
  var depot = full_depot()
  for _ in 0..3 {
    _ = work_on(edit repair, edit depot)
    repair.weather(tarps(), 250)
  }

  expect repair.water_mm == 500
  expect repair.bill() == goods_of([("boards", 30), ("joists", 3)])
}

test "a stage's size is settled when it starts" {
  var repair = Repair.new(house_of([flooring(), sheeting()], ruin_mm: 1000))
  var depot = full_depot()
  depot.stock = goods_of([("boards", 30), ("joists", 3)])
  repair.weather(tarps(), 500)
  expect work_on(edit repair, edit depot) is :started(_) and repair.weeks_left == 1
  repair.weather(tarps(), 500)
  expect work_on(edit repair, edit depot) == :continued and repair.stage == 1
}

test "a house's water and its tarpaulins' age can reach 2^56" {
  almost = (1 << 56) - 1
  var repair = Repair { house: house_of([sheeting()]), water_mm: almost, tarpaulin_age: almost }
  repair.weather(tarps(), 1)
  expect repair.water_mm == 1 << 56 and repair.tarpaulin_age == 1 << 56
}

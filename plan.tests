import ./samples { flooring, goods_of }

test "a job grows in step with the rain, until the house is ruined" {
  expect flooring().bill(0, 1000) == goods_of([("boards", 10)])
  expect flooring().bill(24, 1000) == goods_of([("boards", 10)])
  expect flooring().bill(500, 1000) == goods_of([("boards", 30), ("joists", 3)])
  expect flooring().bill(9000, 1000) == goods_of([("boards", 50), ("joists", 6)])
  expect [0, 499, 500, 9000].map(mm => flooring().duration(mm, 1000)) == [1, 1, 2, 3]
}

test "the largest extra doesn't overflow" {
  expect spoiled(u32.max_value(), 1 << 56, u16.max_value()) == u32.max_value()
}

import ./samples { goods_of }

test "a share that isn't covered uses nothing up, and each item is counted on its own" {
  (stock, coming) = (goods_of([("screws", 30), ("sheets", 10)]), goods_of([("screws", 20)]))
  var tally = Tally { stock, coming }
  for screws in [100, 30, 30, 20] {
    tally.count_out(goods_of([("screws", screws), ("sheets", 10)]), quantity => quantity)
  }

  expect tally.short == goods_of([("screws", 2), ("sheets", 3)])
}

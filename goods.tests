test "lots of the same item add up" {
  var stock = Goods()
  add_lots(edit stock, [Lot { item: "screws", quantity: 40 }, Lot { item: "screws", quantity: 2 }])
  expect count(stock, "screws") == 42 and count(stock, "sheets") == 0
}

test "a shortfall names only what is short, and by how much" {
  stock: Goods = Map.of_pairs([("sheets", 20), ("screws", 30)])
  bill: Goods = Map.of_pairs([("sheets", 20), ("screws", 200), ("straps", 8), ("nails", 0)])
  expect shortfall(stock, bill) == Map.of_pairs([("screws", 170), ("straps", 8)])
}

test "removing a bill leaves the rest" {
  var stock: Goods = Map.of_pairs([("sheets", 20), ("screws", 30)])
  remove(edit stock, Map.of_pairs([("sheets", 15)]))
  expect stock == Map.of_pairs([("sheets", 5), ("screws", 30)])
}

// Counts of things by name: materials in the store, a job's bill, or builders by trade.

// A name that is absent has a count of 0.
pub type Goods = Map<Text, Size>

// One line of a shipment, a bill or a roster of builders.
pub data Lot { item: Text, quantity: u32 }

pub fn count(goods: Goods, item: Str) -> Size {
  // The other claims speak of counts, and Go reads the entries. These tie the two together.
  claim every name, quantity in goods {
    if name == item { result == quantity }
  }

  claim result == 0 or any name, _ in goods { name == item }

  goods.get(item) else 0
}

// `count` can't tell a name with a count of 0 from one that is absent, but a planner can.
pub spec fn has_no_zeros(goods: Goods) -> Bool {
  every _, quantity in goods { quantity > 0 }
}

pub fn add(edit goods: Goods, item: Str, quantity: Size) {
  claim every name: Text {
    count(goods, name) == count(old goods, name) + if name == item { quantity } else { 0 }
  }

  claim if has_no_zeros(old goods) { has_no_zeros(goods) }

  if quantity > 0 { goods.get_or_insert(item, 0) += quantity }
}

pub spec fn total(lots: [Lot], item: Str) -> Int {
  lots.sum(lot => if lot.item == item { Int(lot.quantity) } else { 0 })
}

pub fn add_lots(edit goods: Goods, lots: [Lot]) {
  claim every item: Text {
    count(goods, item) == count(old goods, item) + total(lots, item)
  }

  claim if has_no_zeros(old goods) { has_no_zeros(goods) }

  for lot in lots { add(edit goods, lot.item, lot.quantity) }
}

// Returns what the stock lacks to fill the bill. It names only items that are short.
pub fn shortfall(stock: Goods, bill: Goods) -> Goods {
  claim every item: Text {
    count(result, item) == max(count(bill, item) - count(stock, item), 0)
  }

  claim has_no_zeros(result)
  claim result.is_empty() or any item: Text { count(result, item) > 0 }

  var short = Goods()
  for item, wanted in bill {
    on_hand = count(stock, item)
    if on_hand < wanted { short[item] = wanted - on_hand }
  }

  short
}

pub fn remove(edit stock: Goods, bill: Goods) {
  proved require every item: Text { count(bill, item) <= count(stock, item) }
  claim every item: Text {
    count(stock, item) == count(old stock, item) - count(bill, item)
  }

  for item, wanted in bill { stock[item] = count(stock, item) - wanted }
}

// Removes as much of the bill as the stock can fill.
pub fn use_up(edit stock: Goods, bill: Goods) {
  claim every item: Text {
    count(stock, item) == max(count(old stock, item) - count(bill, item), 0)
  }

  for item, wanted in bill { stock[item] = max(count(stock, item) - wanted, 0) }
}

// Leaves out the items that have run out.
pub fn on_hand(stock: Goods) -> Goods {
  claim every item: Text { count(result, item) == count(stock, item) }
  claim has_no_zeros(result)

  var left = copy stock
  left.retain((_, quantity) => quantity > 0)
  left
}

pub fn add_all(edit stock: Goods, more: Goods) {
  claim every item: Text {
    count(stock, item) == count(old stock, item) + count(more, item)
  }

  for item, quantity in more { add(edit stock, item, quantity) }
}

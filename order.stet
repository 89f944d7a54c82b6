// What the office should order, item by item.

import ./forecast { Forecast }
import ./goods { Goods, Lot, count }
import ./needs { Amount, Needs, Prospect, TooLarge, need_for }
import ./queue { queue_for }
import ./repair { Repair }
import ./spare
import ./tally { Tally, homes_short }
import ./tarpaulin { Tarpaulin }

pub data Outlook {
  rain_mm: Forecast = [],
  // Goods already ordered, which haven't arrived.
  coming: List<Lot> = [],
  // One for each house, as in a policy.
  scores: List<Int>,
  // Whether to count on new tarpaulins going up whenever they are due.
  is_covered: Bool = false,
}

pub fn Outlook.prospect(self, kind: Tarpaulin) -> Prospect {
  // The claims about an order call this too, so they wouldn't see a slip in it.
  claim identical(result.kind, kind)
    and result.rain_mm == @rain_mm
    and result.is_covered == @is_covered

  Prospect { kind, rain_mm: @rain_mm, is_covered: @is_covered }
}

pub data Line {
  item: Text,
  // The three needs of all the houses.
  for_return: Amount = 0,
  for_later: Amount = 0,
  for_cover: Amount = 0,
  // Together these are the supply.
  in_store: Size = 0,
  coming: Size = 0,
  // How far the supply falls short of all three needs, and of those for return and cover.
  buy: Amount = 0,
  urgent: Amount = 0,
  // How many homes the supply doesn't stretch to, for their return and cover.
  homes: Size = 0,
  // How much of the store no house could ever need.
  spare: Size = 0,
}

// Each of these houses' share of what is needed of an item for return and cover.
spec fn shares(queue: [Size], repairs: [Repair], prospect: Prospect, item: Str) -> [Int] {
  queue.map(house => {
    if repairs.get(house) is some(repair) {
      prospect.for_return(repair, item) + prospect.for_cover(repair, item)
    } else {
      0
    }
  })
}

// True if each number but `homes` is as README.md defines it.
pub spec fn Line.is_right(
  self,
  repairs: [Repair],
  kind: Tarpaulin,
  stock: Goods,
  outlook: Outlook,
) -> Bool {
  prospect = outlook.prospect(kind)
  supply = @in_store + @coming
  @for_return == repairs.sum(repair => prospect.for_return(repair, @item))
    and @for_later == repairs.sum(repair => prospect.for_later(repair, @item))
    and @for_cover == repairs.sum(repair => prospect.for_cover(repair, @item))
    and @in_store == count(stock, @item)
    and @coming == goods.total(outlook.coming, @item)
    and @buy == max(prospect.total(repairs, @item) - supply, 0)
    and @urgent == max(@for_return + @for_cover - supply, 0)
    and @spare == spare.unneeded(@in_store, repairs, kind, @item)
}

pub spec fn Line.counts_homes(self, queue: [Size], repairs: [Repair], prospect: Prospect) -> Bool {
  @homes == homes_short(shares(queue, repairs, prospect, @item), @in_store + @coming)
}

// True if the items with a line are exactly those that are needed, in store or coming.
pub spec fn lists_every_item(
  lines: [Line],
  repairs: [Repair],
  kind: Tarpaulin,
  stock: Goods,
  outlook: Outlook,
) -> Bool {
  every item: Text {
    supply = count(stock, item) + goods.total(outlook.coming, item)
    (any line in lines { line.item == item })
      == (outlook.prospect(kind).total(repairs, item) > 0 or supply > 0)
  }
}

pub spec fn is_in_order(lines: [Line]) -> Bool {
  every at, line in lines {
    every ahead in lines[..at] {
      ahead.homes > line.homes or (ahead.homes == line.homes and ahead.item < line.item)
    }
  }
}

// The other numbers are 0 if these are.
fn Line.is_blank(self) -> Bool {
  @for_return == 0 and @for_later == 0 and @for_cover == 0 and @in_store == 0 and @coming == 0
}

spec fn urgent_needs(queue: [Size], houses: [Needs], item: Str) -> [Int] {
  queue.map(house => if houses.get(house) is some(its) { need_for(its, item).urgent() } else { 0 })
}

// Counts, for each item, the homes that the supply doesn't stretch to for their return and cover.
fn count_homes(queue: [Size], houses: [Needs], stock: Goods, coming: Goods) -> Goods {
  proved require every house in queue { house < houses.size }
  claim every item: Text {
    count(result, item)
      == homes_short(urgent_needs(queue, houses, item), count(stock, item) + count(coming, item))
  }

  var tally = Tally { stock, coming }
  for at, house in queue {
    invariant every item: Text {
      tally.has_counted(
        item,
        urgent_needs(queue, houses, item)[..at],
        count(stock, item) + count(coming, item),
      )
    }

    tally.count_out(houses[house], need => need.urgent())
  }

  tally.short
}

// Each item that any of these names, once.
fn items_in(total: Needs, stock: Goods, coming: Goods) -> List<Text> {
  claim every item: Text {
    result.has(item) == (total.has(item) or stock.has(item) or coming.has(item))
  }

  claim every at, item in result { not result[..at].has(item) }

  var items = Set.of(total.keys())
  items.extend(stock.keys())
  items.extend(coming.keys())
  items.keys()
}

spec fn are_for_different_items(lines: [Line]) -> Bool {
  every i in 0..lines.size {
    every j in 0..i { lines[j].item != lines[i].item }
  }
}

fn in_order(lines: [Line]) -> List<Line> {
  proved require are_for_different_items(lines)
  claim is_permutation(result, lines) and is_in_order(result)

  lines.sorted_by(line => (-line.homes, line.item[..]))
}

pub fn lines(repairs: [Repair], kind: Tarpaulin, stock: Goods, outlook: Outlook) -> List<Line>
    fails TooLarge {
  require outlook.scores.size == repairs.size
  claim if succeeds {
    every line in result { line.is_right(repairs, kind, stock, outlook) }
  }

  claim if succeeds {
    queue = queue_for(repairs, outlook.scores)
    every line in result { line.counts_homes(queue, repairs, outlook.prospect(kind)) }
  }

  claim if succeeds { lists_every_item(result, repairs, kind, stock, outlook) }
  claim if succeeds { is_in_order(result) }
  claim if fails TooLarge(large) {
    outlook.prospect(kind).total(repairs, large.item) > Int.max_value()
  }

  var coming = Goods()
  goods.add_lots(edit coming, outlook.coming)
  prospect = outlook.prospect(kind)
  survey = needs.survey(repairs, prospect)
  queue = queue_for(repairs, outlook.scores)
  short = count_homes(queue, survey.houses, stock, coming)
  spares = spare.spare(stock, repairs, kind)

  prove every item: Text {
    urgent_needs(queue, survey.houses, item) == shares(queue, repairs, prospect, item)
  }

  items = items_in(survey.total, stock, coming)
  var found = List<Line>()
  for at, item in items {
    invariant every line in found {
      line.is_right(repairs, kind, stock, outlook) and line.counts_homes(queue, repairs, prospect)
    }

    invariant are_for_different_items(found)
    invariant every line in found { items[..at].has(line.item) and not line.is_blank() }
    invariant every name in items[..at] {
      if need_for(survey.total, name).total() + count(stock, name) + count(coming, name) > 0 {
        any line in found { line.item == name }
      }
    }

    need = need_for(survey.total, item)
    supply = count(stock, item) + count(coming, item)
    line = Line {
      item,
      for_return: need.for_return,
      for_later: need.for_later,
      for_cover: need.for_cover,
      in_store: count(stock, item),
      coming: count(coming, item),
      buy: max(need.total() - supply, 0),
      urgent: max(need.urgent() - supply, 0),
      homes: count(short, item),
      spare: count(spares, item),
    }

    if not line.is_blank() { found.push(line) }
  }

  in_order(found)
}

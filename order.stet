// What the office should order, item by item.

import ./forecast { Forecast }
import ./goods { Goods, Lot, count }
import ./needs { Amount, Needs, Prospect, TooLarge, need_for }
import ./queue { queue_for }
import ./repair { Repair }
import ./spare
import ./tarpaulin { Tarpaulin }

pub data Outlook {
  rain_mm: Forecast = [],
  // Goods already ordered, which haven't arrived.
  coming: List<Lot> = [],
  // One for each house, as in a policy.
  scores: List<Int>,
  // Whether to count on new tarpaulins going up whenever they are due.
  is_covered: Bool = false,
}

pub fn Outlook.prospect(self, kind: Tarpaulin) -> Prospect {
  Prospect { kind, rain_mm: @rain_mm, is_covered: @is_covered }
}

pub data Line {
  item: Text,
  // The three needs of all the houses.
  for_return: Amount = 0,
  for_later: Amount = 0,
  for_cover: Amount = 0,
  // Together these are the supply.
  in_store: Size = 0,
  coming: Size = 0,
  // How far the supply falls short of all three needs, and of those for return and cover.
  buy: Amount = 0,
  urgent: Amount = 0,
  // How many homes the supply doesn't stretch to, for their return and cover.
  homes: Size = 0,
  // How much of the store no house could ever need.
  spare: Size = 0,
}

// The other numbers are 0 if these are.
fn Line.is_blank(self) -> Bool {
  @for_return == 0 and @for_later == 0 and @for_cover == 0 and @in_store == 0 and @coming == 0
}

// Counts, for each item on its own, the homes whose share is more than is left of the supply.
fn count_short(houses: [Needs], queue: [Size], stock: Goods, coming: Goods) -> Goods {
  var left = Map<Text, Amount>(), short = Goods()
  for house in queue {
    for item, need in houses[house] {
      on_hand = left.get(item) else (count(stock, item) + count(coming, item))
      if need.urgent() <= on_hand {
        left[item] = on_hand - need.urgent()
      } else {
        goods.add(edit short, item, 1)
      }
    }
  }

  short
}

pub fn lines(repairs: [Repair], kind: Tarpaulin, stock: Goods, outlook: Outlook) -> List<Line>
    fails TooLarge {
  require outlook.scores.size == repairs.size

  var coming = Goods()
  goods.add_lots(edit coming, outlook.coming)
  survey = needs.survey(repairs, outlook.prospect(kind))
  short = count_short(survey.houses, queue_for(repairs, outlook.scores), stock, coming)
  spares = spare.spare(stock, repairs, kind)

  var items = Set.of(survey.total.keys())
  items.extend(stock.keys())
  items.extend(coming.keys())

  var found = List<Line>()
  for item in items {
    need = need_for(survey.total, item)
    supply = count(stock, item) + count(coming, item)
    line = Line {
      item,
      for_return: need.for_return,
      for_later: need.for_later,
      for_cover: need.for_cover,
      in_store: count(stock, item),
      coming: count(coming, item),
      buy: max(need.total() - supply, 0),
      urgent: max(need.urgent() - supply, 0),
      homes: count(short, item),
      spare: count(spares, item),
    }

    if not line.is_blank() { found.push(line) }
  }

  found.sort_by(line => (-line.homes, line.item[..]))
  found
}

// What houses need of each item, if no work is done on them during a forecast.

import ./forecast { Forecast }
import ./goods { Goods, count }
import ./plan { RuinDepth, Stage, needed_by }
import ./repair { Repair }
import ./tarpaulin { Tarpaulin }

// Needs add up over every house and week, so they can be far more than the store holds.
pub type Amount = Int where it >= 0

pub data Need {
  // For the stages up to and including the last unfinished one that isn't livable.
  for_return: Amount = 0,
  // For the other stages.
  for_later: Amount = 0,
  // The tarpaulins that keep the rain out meanwhile.
  for_cover: Amount = 0,
} where for_return <= Int.max_value() - for_later - for_cover

// An item that is absent isn't needed.
pub type Needs = Map<Text, Need>

// An item's three needs add up to more than an Int holds.
pub data TooLarge { item: Text }

pub fn Need.urgent(self) -> Amount { @for_return + @for_cover }
pub fn Need.total(self) -> Amount { @for_return + @for_later + @for_cover }

pub spec fn Need.equals(self, for_return: Int, for_later: Int, for_cover: Int) -> Bool {
  @for_return == for_return and @for_later == for_later and @for_cover == for_cover
}

pub fn need_for(needs: Needs, item: Str) -> Need { needs.get(item) else Need {} }

// How many of these stages have to be finished before the household can go home.
pub fn stages_before_return(stages: [Stage]) -> Size {
  claim result <= stages.size and every stage in stages[result..] { stage.is_livable }
  claim result == 0 or not stages[result - 1].is_livable

  last = stages.find_last_where(stage => not stage.is_livable) else return 0
  last + 1
}

// What an order takes for granted about the coming weeks.
pub data Prospect { kind: Tarpaulin, rain_mm: Forecast, is_covered: Bool }

pub spec fn Prospect.for_return(self, repair: Repair, item: Str) -> Int {
  claim result >= 0

  stages = repair.unstarted()
  water_mm = forecast.water(repair, @kind, @rain_mm, @is_covered)
  needed_by(stages[..stages_before_return(stages)], water_mm, repair.house.ruin_mm, item)
}

pub spec fn Prospect.for_later(self, repair: Repair, item: Str) -> Int {
  claim result >= 0

  stages = repair.unstarted()
  water_mm = forecast.water(repair, @kind, @rain_mm, @is_covered)
  needed_by(stages[stages_before_return(stages)..], water_mm, repair.house.ruin_mm, item)
}

pub spec fn Prospect.for_cover(self, repair: Repair, item: Str) -> Int {
  claim result >= 0

  if item == @kind.item { forecast.cover(repair, @kind, @rain_mm.size + 1) } else { 0 }
}

pub spec fn Prospect.for_all(self, repair: Repair, item: Str) -> Int {
  claim result >= 0

  @for_return(repair, item) + @for_later(repair, item) + @for_cover(repair, item)
}

// True if these are a house's needs.
pub spec fn Prospect.describes(self, needs: Needs, repair: Repair) -> Bool {
  every item: Text {
    need_for(needs, item)
      .equals(@for_return(repair, item), @for_later(repair, item), @for_cover(repair, item))
  }
}

fn add(edit needs: Needs, item: Str, more: Need) fails TooLarge {
  spec was = need_for(old needs, item)
  claim fails == (was.total() + more.total() > Int.max_value())
  claim if fails TooLarge(large) { large.item == item }
  claim if succeeds {
    need_for(needs, item).equals(
      was.for_return + more.for_return,
      was.for_later + more.for_later,
      was.for_cover + more.for_cover,
    )
  }

  claim every other: Text {
    other == item or need_for(needs, other) == need_for(old needs, other)
  }

  need = need_for(needs, item)
  if more.total() > Int.max_value() - need.total() { fail TooLarge { item } }
  needs[item] = Need {
    for_return: need.for_return + more.for_return,
    for_later: need.for_later + more.for_later,
    for_cover: need.for_cover + more.for_cover,
  }
}

fn add_bill(edit needs: Needs, bill: Goods, is_for_return: Bool) fails TooLarge {
  claim if fails TooLarge(large) {
    need_for(old needs, large.item).total() + count(bill, large.item) > Int.max_value()
  }

  claim if succeeds {
    every item: Text {
      was = need_for(old needs, item)
      need_for(needs, item).equals(
        was.for_return + if is_for_return { count(bill, item) } else { 0 },
        was.for_later + if is_for_return { 0 } else { count(bill, item) },
        was.for_cover,
      )
    }
  }

  for item, quantity in bill {
    more = if is_for_return { Need { for_return: quantity } } else { Need { for_later: quantity } }
    add(edit needs, item, more)
  }
}

pub fn of_house(repair: Repair, prospect: Prospect) -> Needs fails TooLarge {
  claim if succeeds { prospect.describes(result, repair) }
  claim if fails TooLarge(large) { prospect.for_all(repair, large.item) > Int.max_value() }

  stages = repair.unstarted()
  before_return = stages_before_return(stages)
  ruin_mm = repair.house.ruin_mm
  water_mm = forecast.water_after(repair, prospect.kind, prospect.rain_mm, prospect.is_covered)
  var needs = Needs()
  for at, stage in stages {
    invariant every item: Text {
      split = min(at, before_return)
      need_for(needs, item).equals(
        needed_by(stages[..split], water_mm, ruin_mm, item),
        needed_by(stages[split..at], water_mm, ruin_mm, item),
        0,
      )
    }

    add_bill(edit needs, stage.bill(water_mm, ruin_mm), at < before_return)
  }

  for_cover = forecast.cover_for(repair, prospect.kind, prospect.rain_mm)
  add(edit needs, prospect.kind.item, Need { for_cover })
  needs
}

fn add_all(edit needs: Needs, more: Needs) fails TooLarge {
  claim if fails TooLarge(large) {
    need_for(old needs, large.item).total() + need_for(more, large.item).total() > Int.max_value()
  }

  claim if succeeds {
    every item: Text {
      was = need_for(old needs, item)
      added = need_for(more, item)
      need_for(needs, item).equals(
        was.for_return + added.for_return,
        was.for_later + added.for_later,
        was.for_cover + added.for_cover,
      )
    }
  }

  for item, need in more { add(edit needs, item, need) }
}

// The needs of each house, and of all of them together.
pub data Survey { houses: List<Needs>, total: Needs }

// True if this is what the houses need of an item between them.
pub spec fn Prospect.adds_up_to(self, need: Need, repairs: [Repair], item: Str) -> Bool {
  need.equals(
    repairs.sum(repair => @for_return(repair, item)),
    repairs.sum(repair => @for_later(repair, item)),
    repairs.sum(repair => @for_cover(repair, item)),
  )
}

pub spec fn Prospect.total(self, repairs: [Repair], item: Str) -> Int {
  claim result >= 0

  repairs.sum(repair => @for_all(repair, item))
}

pub fn survey(repairs: [Repair], prospect: Prospect) -> Survey fails TooLarge {
  claim if succeeds {
    result.houses.size == repairs.size
      and every house, repair in repairs { prospect.describes(result.houses[house], repair) }
  }

  claim if succeeds {
    every item: Text {
      prospect.adds_up_to(need_for(result.total, item), repairs, item)
        and need_for(result.total, item).total() == prospect.total(repairs, item)
    }
  }

  claim if fails TooLarge(large) { prospect.total(repairs, large.item) > Int.max_value() }

  var houses = List<Needs>(), total = Needs()
  for at, repair in repairs {
    invariant houses.size == at
      and every house in 0..at { prospect.describes(houses[house], repairs[house]) }

    invariant every item: Text {
      prospect.adds_up_to(need_for(total, item), repairs[..at], item)
        and need_for(total, item).total() == prospect.total(repairs[..at], item)
    }

    needs = of_house(repair, prospect)
    add_all(edit total, needs)
    houses.push(needs)
  }

  Survey { houses, total }
}

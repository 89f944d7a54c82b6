// What houses need of each item, if no work is done on them during a forecast.

import ./forecast { Forecast }
import ./repair { Repair }
import ./tarpaulin { Tarpaulin }

// Needs add up over every house and week, so they can be far more than the store holds.
pub type Amount = Int where it >= 0

pub data Need {
  // For the stages up to and including the last unfinished one that isn't livable.
  for_return: Amount = 0,
  // For the other stages.
  for_later: Amount = 0,
  // The tarpaulins that keep the rain out meanwhile.
  for_cover: Amount = 0,
} where for_return <= Int.max_value() - for_later - for_cover

// An item that is absent isn't needed.
pub type Needs = Map<Text, Need>

// An item's three needs add up to more than an Int holds.
pub data TooLarge { item: Text }

pub fn Need.urgent(self) -> Amount { @for_return + @for_cover }
pub fn Need.total(self) -> Amount { @for_return + @for_later + @for_cover }

pub fn need_for(needs: Needs, item: Str) -> Need { needs.get(item) else Need {} }

fn add(edit needs: Needs, item: Str, more: Need) fails TooLarge {
  edit need = needs.get_or_insert(item, Need {})
  if more.total() > Int.max_value() - need.total() { fail TooLarge { item } }
  need = Need {
    for_return: need.for_return + more.for_return,
    for_later: need.for_later + more.for_later,
    for_cover: need.for_cover + more.for_cover,
  }
}

pub fn of_house(repair: Repair, kind: Tarpaulin, rain_mm: Forecast, is_covered: Bool) -> Needs
    fails TooLarge {
  stages = repair.unstarted()
  water_mm = forecast.water_after(repair, kind, rain_mm, is_covered)
  last_unlivable = stages.find_last_where(stage => not stage.is_livable)
  var needs = Needs()
  for at, stage in stages {
    is_for_return = last_unlivable is some(last) and at <= last
    for item, quantity in stage.bill(water_mm, repair.house.ruin_mm) {
      more = if is_for_return {
        Need { for_return: quantity }
      } else {
        Need { for_later: quantity }
      }

      add(edit needs, item, more)
    }
  }

  add(edit needs, kind.item, Need { for_cover: forecast.cover_for(repair, kind, rain_mm) })
  needs
}

pub fn sum(houses: [Needs]) -> Needs fails TooLarge {
  var needs = Needs()
  for house in houses {
    for item, more in house { add(edit needs, item, more) }
  }

  needs
}

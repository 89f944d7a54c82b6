// What the coming weeks would do to a house, if no work were done on it.

import ./repair { Repair }
import ./tarpaulin { Tarpaulin }

// The millimetres of rain in each of the next weeks.
pub type Forecast = List<u16> where it.size <= 520

// The age at which tarpaulins are worn out.
pub spec fn life(kind: Tarpaulin) -> Size { kind.sound_weeks + kind.failing_weeks }

// How many weeks of their life a house's tarpaulins have used. Having none is like having used all.
pub spec fn wear(kind: Tarpaulin, age: Size?) -> Size { min(age else life(kind), life(kind)) }

// The millimetres that get into an open house in these weeks.
pub spec fn leaks(kind: Tarpaulin, worn: Size, rain_mm: [u16], renews: Bool) -> Int {
  claim result >= 0

  week_mm = rain_mm.first() else return 0
  age: Size = if renews and worn >= life(kind) { 0 } else { worn }
  kind.lets_in(age, week_mm) + leaks(kind, min(age + 1, life(kind)), rain_mm[1..], renews)
}

// In how many of these weeks an open house is due tarpaulins, if it always gets them at once.
pub spec fn times_due(kind: Tarpaulin, worn: Int, weeks: Int) -> Int {
  claim result >= 0

  if weeks <= 0 { return 0 }
  if worn >= life(kind) { return 1 + times_due(kind, 1, weeks - 1) }
  times_due(kind, worn + 1, weeks - 1)
}

pub spec fn water(repair: Repair, kind: Tarpaulin, rain_mm: [u16], is_covered: Bool) -> Size {
  renews = is_covered and repair.house.tarpaulins > 0
  leaked_mm = leaks(kind, wear(kind, repair.tarpaulin_age), rain_mm, renews)
  min(repair.water_mm + (if repair.has_roof() { 0 } else { leaked_mm }), repair.house.ruin_mm)
}

pub spec fn cover(repair: Repair, kind: Tarpaulin, weeks: Int) -> Int {
  claim result >= 0

  if repair.has_roof() { return 0 }
  repair.house.tarpaulins * times_due(kind, wear(kind, repair.tarpaulin_age), weeks)
}

// True if a house under tarpaulins of this age, or under none, is due new ones.
fn is_bare(kind: Tarpaulin, age: Size?) -> Bool {
  weeks = age else return true
  kind.is_worn_out(weeks)
}

// The age of tarpaulins a week later. Worn-out ones are as good as none, so they are forgotten.
fn aged(kind: Tarpaulin, age: Size?) -> Size? {
  weeks = try age
  if kind.is_worn_out(weeks) { none } else { weeks + 1 }
}

// All the rain that would have got in by the end of the forecast, up to the depth that ruins the
// house. With `is_covered`, new tarpaulins go up whenever they are due, and otherwise none do.
pub fn water_after(repair: Repair, kind: Tarpaulin, rain_mm: Forecast, is_covered: Bool) -> Size {
  claim result == water(repair, kind, rain_mm, is_covered)

  renews = is_covered and repair.house.tarpaulins > 0
  var leaked_mm = 0, age = repair.tarpaulin_age
  if repair.is_open() {
    for at, week_mm in rain_mm {
      invariant 0 <= leaked_mm <= at * u16.max_value()
      invariant leaked_mm + leaks(kind, wear(kind, age), rain_mm[at..], renews)
        == leaks(kind, wear(kind, repair.tarpaulin_age), rain_mm, renews)

      if renews and is_bare(kind, age) { age = 0 }
      leaked_mm += kind.leak(age, week_mm)
      age = aged(kind, age)
    }
  }

  min(repair.water_mm + leaked_mm, Int(repair.house.ruin_mm))
}

// How many tarpaulins the house would take in the forecast's weeks and the week after, if it always
// got them at once.
pub fn cover_for(repair: Repair, kind: Tarpaulin, rain_mm: Forecast) -> Size {
  claim result == cover(repair, kind, rain_mm.size + 1)

  if not repair.is_open() { return 0 }
  var times = 0, age = repair.tarpaulin_age
  for week in 0..rain_mm.size + 1 {
    invariant times + times_due(kind, wear(kind, age), rain_mm.size + 1 - week)
      == times_due(kind, wear(kind, repair.tarpaulin_age), rain_mm.size + 1)

    if is_bare(kind, age) {
      times += 1
      age = 0
    }

    age = aged(kind, age)
  }

  times * repair.house.tarpaulins
}

// What the coming weeks would do to a house, if no work were done on it.

import ./repair { Repair }
import ./tarpaulin { Tarpaulin }

// The millimetres of rain in each of the next weeks.
pub type Forecast = List<u16> where it.size <= 520

// True if a house under tarpaulins of this age, or under none, is due new ones.
fn is_bare(kind: Tarpaulin, age: Size?) -> Bool {
  weeks = age else return true
  kind.is_worn_out(weeks)
}

// The age of tarpaulins a week later. Worn-out ones are as good as none, so they are forgotten.
fn aged(kind: Tarpaulin, age: Size?) -> Size? {
  weeks = try age
  if kind.is_worn_out(weeks) { none } else { weeks + 1 }
}

// All the rain that would have got in by the end of the forecast, up to the depth that ruins the
// house. With `is_covered`, new tarpaulins go up whenever they are due, and otherwise none do.
pub fn water_after(repair: Repair, kind: Tarpaulin, rain_mm: Forecast, is_covered: Bool) -> Size {
  renews = is_covered and repair.house.tarpaulins > 0
  var leaked_mm = 0, age = repair.tarpaulin_age
  if repair.is_open() {
    for week_mm in rain_mm {
      if renews and is_bare(kind, age) { age = 0 }
      leaked_mm += kind.leak(age, week_mm)
      age = aged(kind, age)
    }
  }

  min(repair.water_mm + leaked_mm, Int(repair.house.ruin_mm))
}

// How many tarpaulins the house would take in the forecast's weeks and the week after, if it always
// got them at once.
pub fn cover_for(repair: Repair, kind: Tarpaulin, rain_mm: Forecast) -> Size {
  if not repair.is_open() { return 0 }
  var taken = 0, age = repair.tarpaulin_age
  for _ in 0..rain_mm.size + 1 {
    if is_bare(kind, age) {
      taken += repair.house.tarpaulins
      age = 0
    }

    age = aged(kind, age)
  }

  taken
}

// What the planner supplies each week.

import ./goods { Lot }
import ./repair { Repair }
import ./tarpaulin { Tarpaulin }

pub data Policy {
  // One score for each house. A higher score is served first, and a tie goes to the earlier house.
  scores: List<Int>,
  // If true, a house that waits keeps what there is of its next stage's materials from those behind
  // it, so that a large repair can save up, and one that lacks cover keeps the free tarpaulins.
  // If false, those behind may use them.
  sets_aside: Bool = false,
  // If true, builders go first to the stages that are under way, whatever their houses' scores, and
  // only the rest can start a stage. Of those under way, last week's come first.
  keeps_builders: Bool = false,
}

pub data Week {
  // These arrive before any work starts.
  shipments: List<Lot>,
  // How many builders of each trade there are, in this week only.
  builders: List<Lot>,
  policy: Policy,
  // This falls after the week's work.
  rain_mm: u16 = 0,
}

// Lets the week's rain fall on every house, and ages their tarpaulins.
pub fn Week.rain_on(self, edit repairs: [Repair], tarpaulin: Tarpaulin) {
  claim every house, repair in repairs {
    before = (old repairs)[house]
    identical(repair.house, before.house)
      and repair.stage == before.stage
      and repair.weeks_left == before.weeks_left
      and repair.standing == before.standing
      and repair.is_rained_on(before.water_mm, before.tarpaulin_age, tarpaulin, @rain_mm)
  }

  for edit repair in repairs { repair.weather(tarpaulin, @rain_mm) }
}

// The inputs that generated tests draw, and the real values that they stand for. There are few
// names and small numbers, so that houses often compete.

import /goods { Lot }
import /order { Outlook }
import /plan { House, Stage }
import /roofs { Recovery }
import /tarpaulin { Tarpaulin }
import /week { Policy, Week }

// In byte order. A stage may use tarps as a material.
pub type Item = screws | sheets | tarps
pub type Trade = mason | roofer
pub type Few = u8 where it <= 3

pub data SmallStage {
  base: [Few; 3],
  extra: [Few; 3],
  trade: Trade,
  more_weeks: Bool,
  extra_weeks: Few,
  is_livable: Bool,
  is_roof: Bool,
}

pub type Depth = u8 where it >= 1
pub type SoundWeeks = u8 where 1 <= it <= 3

pub data SmallHouse { stages: List<SmallStage>, ruin_mm: Depth, tarps: Few, tarp_age: Few? }
pub data SmallTarp { sound_weeks: SoundWeeks, failing_weeks: Few }

pub data SmallWeek {
  shipped: [Few; 3],
  builders: [Few; 2],
  seed: u8,
  sets_aside: Bool,
  keeps_builders: Bool,
  rain_mm: u8,
}

pub data SmallOutlook { rain_mm: List<u8>, coming: [Few; 3], seed: u8, is_covered: Bool }

pub fn lots_of(counts: [Few; 3]) -> List<Lot> {
  Item.all.map(item => Lot { item: item.name, quantity: counts[Int(item)] })
}

fn SmallStage.real(self) -> Stage {
  Stage {
    materials: lots_of(@base),
    trade: @trade.name,
    weeks: if @more_weeks { 2 } else { 1 },
    is_livable: @is_livable,
    is_roof: @is_roof,
    extra_materials: lots_of(@extra),
    extra_weeks: @extra_weeks,
  }
}

fn SmallHouse.real(self) -> House {
  House {
    stages: @stages.map(stage => stage.real()),
    ruin_mm: @ruin_mm,
    tarpaulins: @tarps,
    tarpaulin_age: @tarp_age.map(age => u16(age)),
  }
}

fn SmallTarp.real(self) -> Tarpaulin {
  Tarpaulin { item: "tarps", sound_weeks: @sound_weeks, failing_weeks: @failing_weeks }
}

pub fn start(houses: [SmallHouse], tarp: SmallTarp) -> Recovery {
  Recovery.new(houses.map(house => house.real()), tarp.real())
}

// The seed's digits in base 3, so that any five houses in a row can come in any order of scores.
pub fn score_of(seed: u8, house: Int) -> Int { Int(seed) / [1, 3, 9, 27, 81][house % 5] % 3 }

pub fn SmallWeek.real(self, houses: Size) -> Week {
  Week {
    shipments: lots_of(@shipped) + lots_of(@shipped),
    builders: Trade.all.map(trade => Lot { item: trade.name, quantity: @builders[Int(trade)] }),
    policy: Policy {
      scores: List.filled_by(houses, house => score_of(@seed, house)),
      sets_aside: @sets_aside,
      keeps_builders: @keeps_builders,
    },
    rain_mm: @rain_mm,
  }
}

pub fn SmallOutlook.real(self, houses: Size) -> Outlook {
  Outlook {
    rain_mm: @rain_mm.first_items(520).map(mm => u16(mm)),
    coming: lots_of(@coming),
    scores: List.filled_by(houses, house => score_of(@seed, house)),
    is_covered: @is_covered,
  }
}

// Shorthand for the tests' stages, houses and weeks.

import ./depot { Depot }
import ./goods { Goods, Lot }
import ./plan { House, RuinDepth, Stage, Weeks }
import ./repair { Repair, Work }
import ./roofs { Recovery }
import ./tarpaulin { Tarpaulin }
import ./week { Policy, Week }

pub fn lots(pairs: [(Str, u32)]) -> List<Lot> {
  pairs.map(((item, quantity)) => Lot { item, quantity })
}

pub fn goods_of(pairs: [(Str, Size)]) -> Goods {
  var goods = Goods()
  for (item, quantity) in pairs { goods[item] = quantity }
  goods
}

pub fn stage_of(
  materials: [(Str, u32)] = [],
  trade: Str = "roofer",
  weeks: Weeks = 1,
  is_livable: Bool = false,
  is_roof: Bool = false,
  extra: [(Str, u32)] = [],
) -> Stage {
  Stage {
    materials: lots(materials),
    trade,
    weeks,
    is_livable,
    is_roof,
    extra_materials: lots(extra),
  }
}

pub fn framing() -> Stage { stage_of([("timber", 10)], "carpenter", weeks: 2) }
pub fn sheeting() -> Stage { stage_of([("sheets", 20), ("screws", 200)], is_roof: true) }
pub fn screwing_down(screws: u32 = 100) -> Stage { stage_of([("screws", screws)], is_roof: true) }
pub fn painting() -> Stage { stage_of([("paint", 4)], "painter", is_livable: true) }

pub fn flooring() -> Stage {
  Stage {
    ..stage_of([("boards", 10)], "carpenter", extra: [("boards", 40), ("joists", 6)]),
    extra_weeks: 2,
  }
}

pub fn house_of(
  take stages: List<Stage>,
  tarpaulins: u32 = 0,
  tarpaulin_age: u16? = none,
  ruin_mm: RuinDepth = 100,
) -> House {
  House { stages, ruin_mm, tarpaulins, tarpaulin_age }
}

pub fn tarps() -> Tarpaulin {
  Tarpaulin { item: "tarps", sound_weeks: 2, failing_weeks: 1 }
}

// What a house's stage gets from one turn.
pub fn work_on(edit repair: Repair, edit depot: Depot) -> Work {
  repair.take_turn(0, tarps(), edit depot).work
}

pub fn recovery_of(houses: [House], sound_weeks: Weeks = 2) -> Recovery {
  Recovery.new(houses, Tarpaulin { ..tarps(), sound_weeks })
}

pub fn one_roofer() -> List<(Str, u32)> { [("roofer", 1)] }
pub fn many_builders() -> List<(Str, u32)> { [("carpenter", 9), ("roofer", 9), ("painter", 9)] }

pub fn week_of(
  take scores: List<Int>,
  shipments: [(Str, u32)] = [],
  builders: [(Str, u32)] = [],
  rain_mm: u16 = 0,
  sets_aside: Bool = false,
  keeps_builders: Bool = false,
) -> Week {
  Week {
    shipments: lots(shipments),
    builders: lots(builders),
    policy: Policy { scores, sets_aside, keeps_builders },
    rain_mm,
  }
}

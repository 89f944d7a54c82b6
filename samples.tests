// Shorthand for the tests' houses and supplies.

import ./goods { Goods, Lot }
import ./plan { House, Stage }
import ./tarpaulin { Tarpaulin }

pub fn lots(pairs: [(Str, u32)]) -> List<Lot> {
  pairs.map(((item, quantity)) => Lot { item, quantity })
}

pub fn goods_of(pairs: [(Str, Size)]) -> Goods {
  var goods = Goods()
  for (item, quantity) in pairs { goods[item] = quantity }
  goods
}

pub fn framing() -> Stage {
  Stage { materials: lots([("timber", 10)]), trade: "carpenter", weeks: 2 }
}

pub fn sheeting() -> Stage {
  Stage {
    materials: lots([("sheets", 20), ("screws", 200)]),
    trade: "roofer",
    weeks: 1,
    is_roof: true,
  }
}

// A roof that needs nothing but screws.
pub fn screwing_down(screws: u32 = 100) -> Stage {
  Stage { ..sheeting(), materials: lots([("screws", screws)]) }
}

pub fn painting() -> Stage {
  Stage { materials: lots([("paint", 4)]), trade: "painter", weeks: 1, is_livable: true }
}

pub fn flooring() -> Stage {
  Stage {
    materials: lots([("boards", 10)]),
    trade: "carpenter",
    weeks: 1,
    extra_materials: lots([("boards", 40), ("joists", 6)]),
    extra_weeks: 2,
  }
}

pub fn house_with(take stages: List<Stage>) -> House { House { stages, ruin_mm: 1000 } }

pub fn tarps() -> Tarpaulin {
  Tarpaulin { item: "tarps", sound_weeks: 2, failing_weeks: 1 }
}

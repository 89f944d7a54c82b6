// Shorthand for the tests' houses and supplies.

import ./goods { Goods, Lot }
import ./plan { Stage }

pub fn lots(pairs: [(Str, u32)]) -> List<Lot> {
  pairs.map(((item, quantity)) => Lot { item, quantity })
}

pub fn goods_of(pairs: [(Str, Size)]) -> Goods {
  var goods = Goods()
  for (item, quantity) in pairs { goods[item] = quantity }
  goods
}

pub fn framing() -> Stage {
  Stage { materials: lots([("timber", 10)]), trade: "carpenter", weeks: 2 }
}

pub fn sheeting() -> Stage {
  Stage { materials: lots([("sheets", 20), ("screws", 200)]), trade: "roofer", weeks: 1 }
}

pub fn painting() -> Stage {
  Stage { materials: lots([("paint", 4)]), trade: "painter", weeks: 1, is_livable: true }
}

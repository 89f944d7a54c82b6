// A damaged house as the planner describes it.

import ./goods { Goods, Lot, count }

pub type Weeks = u16 where it >= 1

pub data Stage {
  // All of these are handed over on the day that the stage starts.
  materials: List<Lot>,
  // The stage takes one builder of this trade, for this many weeks.
  trade: Text,
  weeks: Weeks,
  // True if the household can live at home while this stage is unfinished, as with painting.
  is_livable: Bool = false,
}

// The stages are those still to do, in the order that they have to be done.
pub data House { stages: List<Stage> }

pub fn Stage.bill(self) -> Goods {
  claim every item: Text { count(result, item) == goods.total(@materials, item) }

  var bill = Goods()
  goods.add_lots(edit bill, @materials)
  bill
}

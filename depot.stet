// The materials and builders that a week's turns draw on.

import ./goods { Goods, count }
import ./repair { Repair }
import ./week { Week }

pub data Depot {
  // What is left for the houses that haven't had their turn this week.
  stock: Goods,
  builders: Goods,
  // How many builders of each trade are owed to stages under way that haven't had their turn. It
  // may be more than there are, and is empty unless the policy keeps builders.
  owed: Goods = Goods(),
  // How many of those are owed to stages that were worked on last week.
  owed_first: Goods = Goods(),
  // What is being kept for houses that waited or lacked cover. It all goes back into stock when the
  // week ends.
  set_aside: Goods = Goods(),
}

// True if the depot has the week's builders, and owes them to the stages under way if they are
// kept.
pub spec fn Depot.has_builders_for(self, week: Week, repairs: [Repair]) -> Bool {
  every trade: Text {
    count(@builders, trade) == goods.total(week.builders, trade)
      and count(@owed, trade)
        == if week.policy.keeps_builders {
          repairs.count(repair => repair.is_under_way(trade))
        } else {
          0
        }
      and count(@owed_first, trade)
        == if week.policy.keeps_builders {
          repairs.count(repair => repair.is_in_hand(trade))
        } else {
          0
        }
  }
}

// The depot as the week's work begins.
pub fn Depot.open(stock: Goods, repairs: [Repair], week: Week) -> Depot {
  claim every item: Text {
    count(result.stock, item) == count(stock, item) + goods.total(week.shipments, item)
  }

  claim result.has_builders_for(week, repairs)
  claim result.set_aside.is_empty()

  var depot = Depot { stock, builders: Goods() }
  goods.add_lots(edit depot.stock, week.shipments)
  goods.add_lots(edit depot.builders, week.builders)
  if week.policy.keeps_builders {
    for repair in repairs {
      if repair.weeks_left > 0 {
        trade = repair.house.stages[repair.stage].trade
        goods.add(edit depot.owed, trade, 1)
        if repair.was_worked_on { goods.add(edit depot.owed_first, trade, 1) }
      }
    }
  }

  depot
}

// Keeps what there is of a bill from the houses that haven't had their turn, and returns it.
pub fn Depot.keep(edit self, bill: Goods) -> Goods {
  claim goods.has_no_zeros(result)
  claim every item: Text {
    count(result, item) == min(count(bill, item), count(old @stock, item))
      and count(@stock, item) == count(old @stock, item) - count(result, item)
      and count(@set_aside, item) == count(old @set_aside, item) + count(result, item)
  }

  claim identical(self, Depot { ..old self, stock: @stock, set_aside: @set_aside })

  kept = goods.overlap(@stock, bill)
  goods.remove(edit @stock, kept)
  goods.add_all(edit @set_aside, kept)
  kept
}

// What is in store once the turns are over, including what was set aside.
pub fn Depot.close(take self) -> Goods {
  claim goods.has_no_zeros(result)
  claim every item: Text {
    count(result, item) == count(old @stock, item) + count(old @set_aside, item)
  }

  goods.add_all(edit @stock, @set_aside)
  goods.on_hand(@stock)
}

// The materials and builders that a week's turns draw on.

import ./goods { Goods, count }
import ./repair { Repair, Standing }
import ./week { Week }

pub data Depot {
  // What is left for the houses that haven't had their turn this week.
  stock: Goods,
  builders: Goods,
  // For each standing, how many builders of each trade are owed to stages that haven't had their
  // turn. That may be more than there are. Only stages under way are owed any, and only if the
  // policy keeps builders.
  owed: [Goods; 3] = [Goods(), Goods(), Goods()],
  // The policy's choice.
  sets_aside: Bool = false,
  // What is being kept for houses that waited or lacked cover. It all goes back into stock when the
  // week ends.
  aside: Goods = Goods(),
}

pub spec fn Depot.owes(self, standing: Standing, trade: Str) -> Int {
  count(@owed[Int(standing)], trade)
}

// How many builders of a trade aren't owed to stages that come before one of this standing.
pub spec fn Depot.free_for(self, standing: Standing, trade: Str) -> Int {
  count(@builders, trade) - ahead_of(standing, other => @owes(other, trade))
}

// Adds up a number for each standing that comes before this one.
pub spec fn ahead_of(standing: Standing, number: fn(Standing) -> Int) -> Int {
  match standing {
    :active => 0
    :paused => number(:active)
    :unstarted => number(:active) + number(:paused)
  }
}

// True if the depot has the week's builders, and owes them to the stages under way if they are
// kept.
pub spec fn Depot.is_staffed_for(self, week: Week, repairs: [Repair]) -> Bool {
  every trade: Text {
    count(@builders, trade) == goods.total(week.builders, trade) and every standing: Standing {
      is_owed = week.policy.keeps_builders and standing is not :unstarted
      @owes(standing, trade)
        == if is_owed { repairs.count(repair => repair.stands(standing, trade)) } else { 0 }
    }
  }
}

// The depot as the week's work begins.
pub fn Depot.open(stock: Goods, repairs: [Repair], week: Week) -> Depot {
  claim every item: Text {
    count(result.stock, item) == count(stock, item) + goods.total(week.shipments, item)
  }

  claim result.is_staffed_for(week, repairs)
  claim result.sets_aside == week.policy.sets_aside and result.aside.is_empty()

  var depot = Depot { stock, builders: Goods(), sets_aside: week.policy.sets_aside }
  goods.add_lots(edit depot.stock, week.shipments)
  goods.add_lots(edit depot.builders, week.builders)
  if week.policy.keeps_builders {
    for repair in repairs {
      if repair.standing is :unstarted { continue }
      goods.add(edit depot.owed[Int(repair.standing)], repair.house.stages[repair.stage].trade, 1)
    }
  }

  depot
}

pub fn Depot.has_builder_for(self, standing: Standing, trade: Str) -> Bool {
  claim result == (@free_for(standing, trade) > 0)

  var free: Int = count(@builders, trade)
  for owed in @owed[..Int(standing)] {
    if free > 0 { free -= count(owed, trade) }
  }

  free > 0
}

// A stage is owed a builder only until its turn, whether or not it gets one.
pub fn Depot.stop_owing(edit self, standing: Standing, trade: Str) {
  if edit @owed[Int(standing)].get(trade) is some(owed) and owed > 0 { owed -= 1 }
}

// Sends a builder and these materials to a stage.
pub fn Depot.send(edit self, trade: Str, materials: Goods) {
  proved require count(@builders, trade) > 0
  proved require every item: Text { count(materials, item) <= count(@stock, item) }

  @builders[trade] = count(@builders, trade) - 1
  goods.remove(edit @stock, materials)
}

// If the policy sets things aside, keeps what there is of an item that a house wants from the
// houses that haven't had their turn. Returns how many it kept.
pub fn Depot.set_aside(edit self, item: Str, wanted: Size) -> Size {
  claim result == if @sets_aside { min(wanted, count(old @stock, item)) } else { 0 }
  claim every name: Text {
    kept = if name == item { result } else { 0 }
    count(@stock, name) == count(old @stock, name) - kept
      and count(@aside, name) == count(old @aside, name) + kept
  }

  claim identical(self, Depot { ..old self, stock: @stock, aside: @aside })

  if not @sets_aside { return 0 }
  on_hand = count(@stock, item)
  kept = min(wanted, on_hand)
  if kept > 0 {
    @stock[item] = on_hand - kept
    goods.add(edit @aside, item, kept)
  }

  kept
}

// The same for each item of a bill.
pub fn Depot.set_aside_all(edit self, bill: Goods) -> Goods {
  claim goods.has_no_zeros(result)
  claim every item: Text {
    kept = if @sets_aside { min(count(bill, item), count(old @stock, item)) } else { 0 }
    count(result, item) == kept
      and count(@stock, item) == count(old @stock, item) - kept
      and count(@aside, item) == count(old @aside, item) + kept
  }

  claim identical(self, Depot { ..old self, stock: @stock, aside: @aside })

  var found = Goods()
  if not @sets_aside { return found }
  for item, wanted in bill { goods.add(edit found, item, @set_aside(item, wanted)) }
  found
}

// What is in store once the turns are over, including what was set aside.
pub fn Depot.close(take self) -> Goods {
  claim goods.has_no_zeros(result)
  claim every item: Text {
    count(result, item) == count(old @stock, item) + count(old @aside, item)
  }

  goods.add_all(edit @stock, @aside)
  goods.on_hand(@stock)
}

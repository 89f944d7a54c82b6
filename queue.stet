// Puts the houses in order of priority, and gives each its turn at the depot.

import ./bottleneck
import ./depot { Depot, ahead_of }
import ./goods { count }
import ./repair { Repair, Standing }
import ./report { Turn }
import ./tarpaulin { Tarpaulin }

pub spec fn outranks(scores: [Int], a: Size, b: Size) -> Bool {
  scores.get(a) is some(first)
    and scores.get(b) is some(second)
    and (first > second or (first == second and a < b))
}

// The houses that still need work, in the order that they are served.
pub fn queue_for(repairs: [Repair], scores: [Int]) -> List<Size> {
  require scores.size == repairs.size
  claim every house in result { house < repairs.size and not repairs[house].is_finished() }
  claim every house, repair in repairs { repair.is_finished() or result.has(house) }
  claim every i in 0..result.size {
    every j in 0..i { outranks(scores, result[j], result[i]) }
  }

  var queue = List<Size>()
  for house, repair in repairs {
    invariant every i in 0..queue.size {
      every j in 0..i { queue[j] < queue[i] }
    }

    if not repair.is_finished() { queue.push(house) }
  }

  queue.sort_with((a, b) => scores[a] > scores[b])
  queue
}

// How many of an item these turns took from the store.
pub spec fn taken(turns: [Turn], item: Str, tarpaulin: Tarpaulin) -> Int {
  turns.sum(turn => turn.taken(item, tarpaulin.item))
}

// How many of an item these turns set aside.
pub spec fn kept(turns: [Turn], item: Str, tarpaulin: Tarpaulin) -> Int {
  turns.sum(turn => turn.kept(item, tarpaulin.item))
}

// How many tarpaulins the waiting stages found in store, and then couldn't set aside because their
// own houses took them for cover. It is 0 for any other item.
pub spec fn lost_to_cover(turns: [Turn], item: Str, repairs: [Repair], kind: Tarpaulin) -> Int {
  turns.sum(turn => {
    found = turn.awaits(item, repairs) - turn.work.lacked(item)
    if item == kind.item { min(found - turn.work.kept(item), turn.tarpaulins.taken) } else { 0 }
  })
}

// How many builders of a trade worked in these turns, given the repairs as the week began.
pub spec fn at_work(turns: [Turn], repairs: [Repair], trade: Str) -> Int {
  turns.count(
    turn => turn.work is not :waited(_)
      and repairs.get(turn.house) is some(repair)
      and repair.trade() == trade
  )
}

// How many of these turns were for a stage of this standing and trade, as the week began.
pub spec fn turns_of(turns: [Turn], repairs: [Repair], standing: Standing, trade: Str) -> Int {
  turns.count(turn => repairs.get(turn.house) is some(repair) and repair.stands(standing, trade))
}

// How many builders of a trade are still owed to stages of this standing, after these turns.
spec fn still_owed(
  opening: Depot,
  turns: [Turn],
  repairs: [Repair],
  standing: Standing,
  trade: Str,
) -> Int {
  max(opening.owes(standing, trade) - turns_of(turns, repairs, standing, trade), 0)
}

// True if this is what is left of the opening depot after these turns.
spec fn is_left(
  depot: Depot,
  opening: Depot,
  turns: [Turn],
  repairs: [Repair],
  tarpaulin: Tarpaulin,
) -> Bool {
  depot.sets_aside == opening.sets_aside
    and (every item: Text {
      count(depot.stock, item)
          == count(opening.stock, item)
            - taken(turns, item, tarpaulin)
            - kept(turns, item, tarpaulin)
        and count(depot.aside, item) == count(opening.aside, item) + kept(turns, item, tarpaulin)
    })
    and every trade: Text {
      count(depot.builders, trade)
          == count(opening.builders, trade) - at_work(turns, repairs, trade)
        and every standing: Standing {
          depot.owes(standing, trade) == still_owed(opening, turns, repairs, standing, trade)
        }
    }
}

// True if a house went ahead exactly when the earlier turns had left all that it needed, and
// otherwise its turn says exactly what was missing. A builder who is owed elsewhere isn't free.
pub spec fn is_fair(
  turn: Turn,
  earlier: [Turn],
  opening: Depot,
  repairs: [Repair],
  tarpaulin: Tarpaulin,
) -> Bool {
  repair = repairs.get(turn.house) else return false
  trade = repair.trade()
  owed = ahead_of(repair.standing, other => still_owed(opening, earlier, repairs, other, trade))
  free_builders = count(opening.builders, trade) - at_work(earlier, repairs, trade) - owed
  turn.work.is_explained(trade, free_builders) and every item: Text {
    free =
      count(opening.stock, item) - taken(earlier, item, tarpaulin) - kept(earlier, item, tarpaulin)
    turn.accounts_for(item, repair.needs(item), free, opening.sets_aside, tarpaulin.item)
  }
}

// True if a house got the tarpaulins that it was due exactly when they were left, after the earlier
// turns and any stage that it started, and otherwise its turn says how many were missing and kept.
pub spec fn is_covered_fairly(
  turn: Turn,
  earlier: [Turn],
  opening: Depot,
  repairs: [Repair],
  tarpaulin: Tarpaulin,
) -> Bool {
  repair = repairs.get(turn.house) else return false
  item = tarpaulin.item
  left =
    count(opening.stock, item) - taken(earlier, item, tarpaulin) - kept(earlier, item, tarpaulin)
  turn.tarpaulins.accounts_for(
    repair.tarpaulins_due(turn.stage + Int(turn.finishes_stage), tarpaulin),
    left - turn.work.taken(item),
    opening.sets_aside,
  )
}

// True if no house behind one that lacked cover took a tarpaulin, for its cover or its stage.
pub spec fn is_covered_in_order(turns: [Turn], tarpaulin: Tarpaulin) -> Bool {
  every at, turn in turns {
    every ahead in turns[..at] {
      if ahead.tarpaulins.lacked > 0 { turn.taken(tarpaulin.item, tarpaulin.item) == 0 }
    }
  }
}

pub fn serve(
  edit repairs: [Repair],
  queue: [Size],
  tarpaulin: Tarpaulin,
  edit depot: Depot,
) -> List<Turn> {
  proved require every house in queue { house < repairs.size and not repairs[house].is_finished() }
  proved require every i in 0..queue.size {
    every j in 0..i { queue[j] != queue[i] }
  }

  spec before = old repairs
  spec opening = old depot
  claim result.size == queue.size and every at, turn in result { turn.house == queue[at] }
  claim every house, repair in repairs { queue.has(house) or identical(repair, before[house]) }
  claim every house, repair in repairs {
    identical(repair.house, before[house].house) and repair.water_mm == before[house].water_mm
  }

  claim every turn in result { turn.describes(before[turn.house], repairs[turn.house]) }
  claim every turn in result {
    repairs[turn.house].tarpaulin_age == turn.tarpaulin_age(before[turn.house])
  }

  claim every turn in result { turn.work.has_no_zeros() }
  claim is_left(depot, opening, result, before, tarpaulin)
  claim every at, turn in result { is_fair(turn, result[..at], opening, before, tarpaulin) }

  claim every at, turn in result {
    is_covered_fairly(turn, result[..at], opening, before, tarpaulin)
  }

  claim if opening.sets_aside { is_covered_in_order(result, tarpaulin) }

  // The stock only shrinks, so what was too little for a house at its turn is still too little.
  claim every turn in result {
    every item: Text {
      if turn.work.lacked(item) > 0 { turn.awaits(item, before) > count(depot.stock, item) }
    }
  }

  claim every item: Text {
    if opening.sets_aside {
      bottleneck.homes_lacking(result, item) > 0
        or bottleneck.awaited(result, item, before)
          <= kept(result, item, tarpaulin) + lost_to_cover(result, item, before, tarpaulin)
    } else {
      kept(result, item, tarpaulin) == 0
    }
  }

  var turns = List<Turn>()
  turns.reserve(queue.size)
  for done, house in queue {
    invariant turns.size == done and every at, turn in turns { turn.house == queue[at] }
    invariant every other, repair in repairs {
      queue[..done].has(other) or identical(repair, before[other])
    }

    invariant is_left(depot, opening, turns, before, tarpaulin)
    invariant every turn in turns {
      if opening.sets_aside and turn.tarpaulins.lacked > 0 {
        count(depot.stock, tarpaulin.item) == 0
      }
    }

    turns.push(repairs[house].take_turn(house, tarpaulin, edit depot))
  }

  turns
}

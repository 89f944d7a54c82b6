// Finds the item that holds up the most homes.

import ./goods { Goods, count }
import ./repair { Repair }
import ./report { Turn }
import ./tally { Tally, homes_short }

pub data Bottleneck { item: Text, homes: Size }

pub spec fn homes_lacking(turns: [Turn], item: Str) -> Int {
  turns.count(turn => turn.work.lacked(item) > 0)
}

// How many of an item the houses that waited need between them.
pub spec fn awaited(turns: [Turn], item: Str, repairs: [Repair]) -> Int {
  turns.sum(turn => turn.awaits(item, repairs))
}

// Each turn's share of an item, when what is stranded is counted out.
pub spec fn shares(turns: [Turn], item: Str, repairs: [Repair]) -> [Int] {
  turns.map(turn => turn.awaits(item, repairs))
}

pub spec fn homes_held_up(
  turns: [Turn],
  item: Str,
  repairs: [Repair],
  stranded: Goods,
  sets_aside: Bool,
) -> Int {
  if sets_aside { return homes_lacking(turns, item) }
  homes_short(shares(turns, item, repairs), count(stranded, item))
}

pub spec fn is_worst(
  blamed: Bottleneck?,
  turns: [Turn],
  repairs: [Repair],
  stranded: Goods,
  sets_aside: Bool,
) -> Bool {
  worst = blamed else return every item: Text {
    homes_held_up(turns, item, repairs, stranded, sets_aside) == 0
  }

  0 < worst.homes == homes_held_up(turns, worst.item, repairs, stranded, sets_aside)
    and every item: Text {
      homes = homes_held_up(turns, item, repairs, stranded, sets_aside)
      homes < worst.homes or (homes == worst.homes and worst.item <= item)
    }
}

// Counts the homes that lacked each item.
fn count_lacking(turns: [Turn]) -> Goods {
  claim every item: Text { count(result, item) == homes_lacking(turns, item) }

  var held_up = Goods()
  for turn in turns {
    :waited(lack) = turn.work else continue
    for item, quantity in lack.materials {
      if quantity > 0 { goods.add(edit held_up, item, 1) }
    }
  }

  held_up
}

// Counts, for each item on its own, the waiting homes that what is stranded can't serve together.
// Their turns can't show this, since each was measured against the same items.
fn count_unserved(turns: [Turn], repairs: [Repair], stranded: Goods) -> Goods {
  proved require can_bill(turns, repairs)
  claim every item: Text {
    count(result, item) == homes_short(shares(turns, item, repairs), count(stranded, item))
  }

  nothing = Goods()
  var tally = Tally { stock: stranded, coming: nothing }
  for at, turn in turns {
    invariant every item: Text {
      tally.has_counted(item, shares(turns, item, repairs)[..at], count(stranded, item))
    }

    if turn.work is :waited(_) {
      tally.count_out(repairs[turn.house].bill(), quantity => quantity)
    }
  }

  tally.short
}

// True if each house that waited is one of these, and has a stage left to need something for.
spec fn can_bill(turns: [Turn], repairs: [Repair]) -> Bool {
  every turn in turns {
    if turn.work is :waited(_) {
      turn.house < repairs.size and not repairs[turn.house].is_finished()
    }
  }
}

// The repairs have to be as the turns left them, since the week's rain makes their bills grow.
pub fn find(turns: [Turn], repairs: [Repair], stranded: Goods, sets_aside: Bool) -> Bottleneck? {
  proved require can_bill(turns, repairs)
  claim is_worst(result, turns, repairs, stranded, sets_aside)

  homes = if sets_aside { count_lacking(turns) } else { count_unserved(turns, repairs, stranded) }
  held_up = goods.on_hand(homes).entry_list()
  worst = try held_up.min_by(entry => (-entry.value, entry.key[..]))
  Bottleneck { item: worst.key, homes: worst.value }
}

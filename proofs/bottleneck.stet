// Why the bottleneck's count misses no shortage, and invents none.

part of rules

// `served` is the repairs as the turns left them, which is what the count is made from.
pub proof fn the_count_is_sound(
  turns: [Turn],
  before: [Repair],
  served: [Repair],
  stranded: Goods,
  sets_aside: Bool,
) {
  require every turn in turns {
    every item: Text {
      turn.awaits(item, before) == turn.awaits(item, served)
        and (sets_aside
          or turn.work.lacked(item) == 0
          or turn.awaits(item, before) > count(stranded, item))
    }
  }

  claim every item: Text {
    shares = bottleneck.shares(turns, item, before)
    homes = tally.homes_short(shares, count(stranded, item))
    shares == bottleneck.shares(turns, item, served)
      and (homes == 0) == (bottleneck.awaited(turns, item, before) <= count(stranded, item))
      and (sets_aside or bottleneck.homes_lacking(turns, item) <= homes)
  } by {
    all_are_served_if_there_is_enough(bottleneck.shares(turns, item, before), count(stranded, item))
  }
}

proof fn all_are_served_if_there_is_enough(shares: [Int], supply: Int) {
  require supply >= 0 and every share in shares { share >= 0 }

  spec is_enough = shares.sum() <= supply
  claim (tally.homes_short(shares, supply) == 0) == is_enough
  claim if is_enough { tally.left_after(shares, supply) == supply - shares.sum() }

  if shares.size > 0 {
    all_are_served_if_there_is_enough(shares[..shares.size - 1], supply)
  }
}

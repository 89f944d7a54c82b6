// Why giving away changes no later turn: with or without the gift, the store has enough of each of
// its items for all that the houses could ever need, so each turn finds all that it wants of them.

part of proved

spec fn differs_by_spare(giver: Recovery, keeper: Recovery) -> Bool {
  identical(giver.repairs, keeper.repairs)
    and identical(giver.tarpaulin, keeper.tarpaulin)
    and every item: Text {
      given = count(keeper.stock, item) - count(giver.stock, item)
      given == 0 or (given > 0 and is_ample(giver, item))
    }
}

fn advance_both(edit giver: Recovery, edit keeper: Recovery, week: Week) -> Twins {
  proved require differs_by_spare(giver, keeper)
  claim if succeeds { differs_by_spare(giver, keeper) }
  claim if succeeds { are_the_same(result.giver.turns, result.keeper.turns) }

  spec was = giver
  spec kind = was.tarpaulin
  less = Depot.open(giver.stock, giver.repairs, week)
  more = Depot.open(keeper.stock, keeper.repairs, week)
  gave = run_week(edit giver, week)
  held = run_week(edit keeper, week)
  prove every turn in gave.turns {
    turn.finishes_stage == (giver.repairs[turn.house].stage > was.repairs[turn.house].stage)
  }

  proof there_is_one_order(gave.turns, held.turns, week.policy.scores)
  proof turns_agree(
    gave.turns, less, giver.repairs, held.turns, more, keeper.repairs, was.repairs, kind,
  )
  prove every turn in gave.turns {
    identical(giver.repairs[turn.house], keeper.repairs[turn.house])
  }

  prove every house, repair in giver.repairs { identical(repair, keeper.repairs[house]) }
  Twins { giver: gave, keeper: held }
}

// Turns for the same houses can be put in order of priority in only one way.
proof fn there_is_one_order(a: [Turn], b: [Turn], scores: [Int]) {
  require is_ranked(a, scores) and is_ranked(b, scores)
  require every turn in a {
    any other in b { other.house == turn.house }
  }

  require every turn in b {
    any other in a { other.house == turn.house }
  }

  claim a.size == b.size and every at, turn in a { turn.house == b[at].house }

  if a.size > 0 { there_is_one_order(a[..a.size - 1], b[..b.size - 1], scores) }
}

proof fn turns_agree(
  a: [Turn],
  less: Depot,
  after_a: [Repair],
  b: [Turn],
  more: Depot,
  after_b: [Repair],
  before: [Repair],
  kind: Tarpaulin,
) {
  require a.size == b.size and every at, turn in a { turn.house == b[at].house }
  require are_served(a, less, before, after_a, kind)
  require are_served(b, more, before, after_b, kind)
  require less.sets_aside == more.sets_aside
  require every trade: Text {
    count(less.builders, trade) == count(more.builders, trade)
      and every standing: Standing { less.owes(standing, trade) == more.owes(standing, trade) }
  }

  require every item: Text {
    count(less.stock, item) == count(more.stock, item)
      or (count(less.stock, item) < count(more.stock, item)
        and nobody_lacks(a, item, kind)
        and (item != kind.item or not may_need_cover(before)))
  }

  claim are_the_same(a, b)
  claim every item: Text {
    taken(a, item, kind) == taken(b, item, kind) and kept(a, item, kind) == kept(b, item, kind)
  }

  claim every trade: Text {
    queue.at_work(a, before, trade) == queue.at_work(b, before, trade)
      and every standing: Standing {
        queue.turns_of(a, before, standing, trade) == queue.turns_of(b, before, standing, trade)
      }
  }

  if a.size > 0 {
    last = a.size - 1
    turns_agree(a[..last], less, after_a, b[..last], more, after_b, before, kind)
    prove a[last].work.lacks_builder() == b[last].work.lacks_builder()
    prove every item: Text { a[last].work.lacked(item) == b[last].work.lacked(item) }
    prove (a[last].work is :waited(_)) == (b[last].work is :waited(_))
    prove a[last].finishes_stage == b[last].finishes_stage
    prove a[last].tarpaulins == b[last].tarpaulins
    prove is_the_same(a[last], b[last])
  }
}

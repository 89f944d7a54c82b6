// Why the bottleneck's count misses no shortage, and invents none.

part of rules

// `served` is the repairs as the turns left them, which is what the count is made from.
pub proof fn the_count_is_sound(
  turns: [Turn],
  before: [Repair],
  served: [Repair],
  stranded: Goods,
  sets_aside: Bool,
) {
  require every turn in turns {
    every item: Text {
      turn.awaits(item, before) == turn.awaits(item, served)
        and (sets_aside
          or turn.work.lacked(item) == 0
          or turn.awaits(item, before) > count(stranded, item))
    }
  }

  claim every item: Text {
    homes = report.homes_unserved(turns, item, before, count(stranded, item))
    homes == report.homes_unserved(turns, item, served, count(stranded, item))
      and (homes == 0) == (report.awaited(turns, item, before) <= count(stranded, item))
      and (sets_aside or report.homes_lacking(turns, item) <= homes)
  } by {
    report.only_needs_count(turns, item, before, served, count(stranded, item))
    report.all_are_served_if_there_is_enough(turns, item, before, count(stranded, item))
    if not sets_aside {
      report.a_lack_is_counted(turns, item, before, count(stranded, item))
    }
  }
}

// Follows an island's damaged houses, week by week, as they are repaired. Houses and stages are
// known by their positions in the lists that the planner gave, counting from 0.

import ./goods { Goods, Lot, count }
import ./plan { House }
import ./repair { Depot, Repair }
import ./report { Report, Turn }
import ./tarpaulin { Tarpaulin }

pub data Policy {
  // One score for each house. A higher score is served first, and a tie goes to the earlier house.
  scores: List<Int>,
  // If true, a house that waits keeps what there is of its next stage's materials from those behind
  // it, so that a large repair can save up. If false, they may use it.
  sets_aside: Bool = false,
}

pub data Week {
  // These arrive before any work starts.
  shipments: List<Lot>,
  // How many builders of each trade there are, in this week only.
  builders: List<Lot>,
  policy: Policy,
  // This falls after the week's work.
  rain_mm: u16 = 0,
}

pub data WrongScoreCount { houses: Size, scores: Size }

// Where a house stands between two weeks.
pub data Status {
  stages_finished: Size,
  // The work that remains on the stage under way, or 0 if none is.
  weeks_left: Size,
  is_displaced: Bool,
  // True while a roof stage is unfinished.
  is_open: Bool,
  // All the rain that has got in.
  water_mm: Size,
  // In weeks, if it has tarpaulins up, however worn.
  tarpaulin_age: Size?,
}

pub type Recovery { repairs: List<Repair>, tarpaulin: Tarpaulin, stock: Goods = Goods() }

export fn Recovery.new(houses: [House], tarpaulin: Tarpaulin) -> Recovery {
  Recovery { repairs: houses.map(house => Repair.new(house)), tarpaulin }
}

export fn Recovery.statuses(self) -> List<Status> {
  @repairs.map(repair => Status {
    stages_finished: repair.stage,
    weeks_left: repair.weeks_left,
    is_displaced: repair.is_displaced(),
    is_open: repair.is_open(),
    water_mm: repair.water_mm,
    tarpaulin_age: repair.tarpaulin_age,
  })
}

// Runs one week. A week that is refused changes nothing.
export fn Recovery.advance(edit self, week: Week) -> Report fails WrongScoreCount {
  scores = week.policy.scores
  if scores.size != @repairs.size {
    fail WrongScoreCount { houses: @repairs.size, scores: scores.size }
  }

  var depot = Depot { stock: @stock, builders: Goods() }
  goods.add_lots(edit depot.stock, week.shipments)
  goods.add_lots(edit depot.builders, week.builders)
  turns = serve(
    edit @repairs,
    queue_for(@repairs, scores),
    week.policy.sets_aside,
    @tarpaulin,
    edit depot,
  )
  goods.add_all(edit depot.stock, depot.set_aside)
  @stock = goods.on_hand(depot.stock)
  for edit repair in @repairs { repair.weather(@tarpaulin, week.rain_mm) }
  Report {
    turns,
    passed_over: report.passed_over(turns),
    displaced: displaced(@repairs),
    stranded: @stock,
    bottleneck: report.bottleneck(turns),
  }
}

spec fn outranks(scores: [Int], a: Size, b: Size) -> Bool {
  scores.get(a) is some(first)
    and scores.get(b) is some(second)
    and (first > second or (first == second and a < b))
}

// The houses that still need work, in the order that they are served.
fn queue_for(repairs: [Repair], scores: [Int]) -> List<Size> {
  require scores.size == repairs.size
  claim every house in result { house < repairs.size and not repairs[house].is_finished() }
  claim every house, repair in repairs { repair.is_finished() or result.has(house) }
  claim every i in 0..result.size {
    every j in 0..i { outranks(scores, result[j], result[i]) }
  }

  var queue = List<Size>()
  for house, repair in repairs {
    invariant every queued in queue { queued < house }
    invariant every i in 0..queue.size {
      every j in 0..i { queue[j] < queue[i] }
    }

    if not repair.is_finished() { queue.push(house) }
  }

  queue.sort_with((a, b) => scores[a] > scores[b])
  queue
}

fn serve(
  edit repairs: [Repair],
  queue: [Size],
  sets_aside: Bool,
  tarpaulin: Tarpaulin,
  edit depot: Depot,
) -> List<Turn> {
  var turns = List<Turn>()
  for house in queue {
    stage = repairs[house].stage
    work = repairs[house].take_turn(edit depot, sets_aside)
    tarpaulins = repairs[house].cover(tarpaulin, edit depot.stock)
    finishes_stage = repairs[house].stage > stage
    turns.push(Turn { house, stage, work, finishes_stage, tarpaulins })
  }

  turns
}

fn displaced(repairs: [Repair]) -> List<Size> {
  claim every house in result { house < repairs.size }
  claim every house, repair in repairs {
    result.has(house) == any stage in repair.house.stages[repair.stage..] { not stage.is_livable }
  }

  var houses = List<Size>()
  for house, repair in repairs {
    if repair.is_displaced() { houses.push(house) }
  }

  houses
}

// Takes an order at its word, and then runs real weeks to see whether any house goes without.

import /goods { Lot, count }
import /report { Report }
import /roofs { Recovery }
import /week { Week }
import ./generated { SmallHouse, SmallOutlook, SmallTarp, SmallWeek, start }

fn recovery_after(houses: [SmallHouse], tarp: SmallTarp, past: [SmallWeek]) -> Recovery {
  var recovery = start(houses, tarp)
  for week in past { _ = recovery.advance(week.real(houses.size)) }
  recovery
}

fn lacks_nothing(outcome: Report) -> Bool {
  outcome.turns.all(turn => {
    has_materials = if turn.work is :waited(lack) { lack.materials.is_empty() } else { true }
    has_materials and turn.tarpaulins.lacked == 0
  })
}

test "once an order has arrived, nothing is lacked until the forecast is over" (
  houses: List<SmallHouse>,
  tarp: SmallTarp,
  past: List<SmallWeek>,
  small_outlook: SmallOutlook,
  weeks: [SmallWeek; 5],
  delay: u8,
  is_as_wet_as_forecast: Bool,
) {
  var recovery = recovery_after(houses, tarp, past)
  outlook = small_outlook.real(houses.size)
  bought = recovery.order(outlook).map(line => Lot { item: line.item, quantity: u32(line.buy) })
  arrival = if outlook.is_covered { 0 } else { Int(delay) % (outlook.rain_mm.size + 1) }
  for at in 0..=outlook.rain_mm.size {
    week = weeks[at % 5].real(houses.size)
    most_mm = outlook.rain_mm.get(at) else u16.max_value()
    outcome = recovery.advance(Week {
      ..week,
      shipments: if at == arrival { bought + outlook.coming } else { [] },
      rain_mm: if is_as_wet_as_forecast { most_mm } else { min(week.rain_mm, most_mm) },
    })

    expect at < arrival or lacks_nothing(outcome)
  }
}

test "what is spare is never lacked, taken or set aside" (
  houses: List<SmallHouse>,
  tarp: SmallTarp,
  past: List<SmallWeek>,
  outlook: SmallOutlook,
  weeks: List<SmallWeek>,
) {
  var recovery = recovery_after(houses, tarp, past)
  spares = recovery.order(outlook.real(houses.size)).filter(line => line.spare > 0)
  for small_week in weeks + weeks {
    // No more of a spare item arrives, but the others do, so that work goes on.
    var week = small_week.real(houses.size)
    week.shipments.retain(lot => not spares.any(line => line.item == lot.item))
    outcome = recovery.advance(week)
    for line in spares {
      var free = count(outcome.stranded, line.item)
      for turn in outcome.turns {
        if turn.work is :waited(lack) {
          expect count(lack.materials, line.item) == 0
          free -= count(lack.set_aside, line.item)
        }

        expect line.item != "tarps" or turn.tarpaulins.lacked == 0
      }

      expect free >= line.spare
    }
  }
}

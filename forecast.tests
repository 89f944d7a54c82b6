import ./samples { framing, house_of, sheeting, tarps }

fn open_house(tarpaulins: u32, tarpaulin_age: u16?) -> Repair {
  Repair.new(house_of([sheeting()], tarpaulins, tarpaulin_age, ruin_mm: 1000))
}

test "a forecast's rain gets in as today's tarpaulins age, unless new ones go up" {
  repair = open_house(2, 1)
  expect water_after(repair, tarps(), [], false) == 0
  expect water_after(repair, tarps(), [30, 31, 20, 10], false) == 45
  expect water_after(repair, tarps(), [30, 31, 20, 10], true) == 15
  expect water_after(repair, tarps(), [30, 31, 20, 10, 40], false) == 85
  expect water_after(repair, tarps(), [30, 31, 20, 10, 40], true) == 35
}

test "a house that takes no tarpaulins gets no new ones, even if cover is counted on" {
  expect water_after(open_house(0, 1), tarps(), [30, 31, 20, 10], true) == 45
  expect cover_for(open_house(0, 1), tarps(), [30, 31, 20, 10]) == 0
}

test "a forecast adds to the water that is in, as far as ruin" {
  var repair = open_house(2, none)
  repair.weather(tarps(), 900)
  expect water_after(repair, tarps(), [99], false) == 999
  expect water_after(repair, tarps(), [99, 2], false) == 1000
}

test "a house with a roof takes in no rain, and needs no cover" {
  repair = Repair.new(house_of([framing()], tarpaulins: 2))
  expect water_after(repair, tarps(), [500], each(false, true)) == 0
  expect cover_for(repair, tarps(), [500]) == 0
}

test "cover is counted each time that it is due, in the forecast and the week after" {
  ages: List<u16?> = [none, 0, 1, 2, 3, 900]
  needed = ages.map(age => {
    List.filled_by(6, weeks => cover_for(open_house(2, age), tarps(), List.filled(weeks, u16(0))))
  })

  expect needed == [
    [2, 2, 2, 4, 4, 4],
    [0, 0, 0, 2, 2, 2],
    [0, 0, 2, 2, 2, 4],
    [0, 2, 2, 2, 4, 4],
    [2, 2, 2, 4, 4, 4],
    [2, 2, 2, 4, 4, 4],
  ]
}

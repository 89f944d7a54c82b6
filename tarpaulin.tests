test "a tarpaulin is sound, then leaks more each week, and then keeps nothing out" {
  kind = Tarpaulin { item: "tarps", sound_weeks: 2, failing_weeks: 3 }
  expect [0, 1, 2, 3, 4, 5, 900].map(age => kind.leak(age, 100)) == [0, 0, 25, 50, 75, 100, 100]
  expect not kind.is_worn_out(4) and kind.is_worn_out(5)
}

test "a leak is rounded down to a whole millimetre" {
  kind = Tarpaulin { item: "tarps", sound_weeks: 2, failing_weeks: 3 }
  expect [2, 3, 4].map(age => kind.leak(age, 7)) == [1, 3, 5]
  expect [2, 3, 4, 5].map(age => kind.leak(age, 1)) == [0, 0, 0, 1]
}

test "a tarpaulin with no failing weeks goes straight from sound to worn out" {
  kind = Tarpaulin { item: "tarps", sound_weeks: 1, failing_weeks: 0 }
  expect [0, 1].map(age => (kind.leak(age, 7), kind.is_worn_out(age))) == [(0, false), (7, true)]
}

test "the longest-lived tarpaulin doesn't overflow in the heaviest rain" {
  kind = Tarpaulin { item: "tarps", sound_weeks: 65_535, failing_weeks: 65_535 }
  expect [65_534, 65_536, 131_069, 131_070].map(age => kind.leak(age, 65_535))
    == [0, 1, 65_534, 65_535]
}

test "an older tarpaulin never leaks less" (kind: Tarpaulin, age: u16, rain_mm: u16) {
  expect kind.leak(Int(age), rain_mm) <= kind.leak(Int(age) + 1, rain_mm)
}

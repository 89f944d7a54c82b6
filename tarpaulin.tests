test "a tarpaulin is sound, then leaks more each week, and then keeps nothing out" {
  kind = Tarpaulin { item: "tarps", sound_weeks: 2, failing_weeks: 3 }
  expect [0, 1, 2, 3, 4, 5, 900].map(age => kind.leak(age, 100)) == [0, 0, 25, 50, 75, 100, 100]
  expect not kind.is_worn_out(4) and kind.is_worn_out(5)
}

test "an older tarpaulin never leaks less" (kind: Tarpaulin, age: u16, rain_mm: u16) {
  expect kind.leak(Int(age), rain_mm) <= kind.leak(Int(age) + 1, rain_mm)
}

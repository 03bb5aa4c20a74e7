fn total_of(cents: [Int]) -> Text {
  amounts = Amounts.of(cents.map(each => Amount.units(each)))
  "{amounts.total(Selection.of(cents.map(_ => true)))}"
}

expect total_of([]) == "0.00"
expect total_of([10, 20]) == "0.30"
expect total_of([100, -105]) == "-0.05"
expect total_of([-123_400, -50]) == "-1234.50"

test "totals don't overflow" {
  expect total_of([Int.max_value(), Int.max_value()]) == "184467440737095516.14"
  expect total_of([Int.min_value(), Int.min_value()]) == "-184467440737095516.16"
}

test "a total is printed as an amount would be" (cents: Int) {
  expect total_of([cents]) == "{Amount.units(cents)}"
}

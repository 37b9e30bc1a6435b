test "a value is shown with its unit" {
  expect Unit.per_gallon.show(300) == "$3.00/gal"
  expect Unit.years.show(10) == "1 year" and Unit.years.show(65) == "6.5 years"
  expect Unit.dollars.show(31_000) == "$31,000"
}

test "a value can be typed with its unit's sign" {
  expect Unit.dollars.parse(" $31,000 ")?.value == 31_000
  expect Unit.percent.parse("90%")?.value == 90
}

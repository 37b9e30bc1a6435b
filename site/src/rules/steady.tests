import ./car { example_plug_in }

fn first_unsteady_value(field: CarInput, car: Car, home: Household) -> Int? {
  for value in field.low..field.high {
    if not loses_steadily_at(value, field, car, home) { return value }
  }

  none
}

test "the resale curve is steady at every dollar of price and resale" (car: Car, home: Household) {
  set_time_limit(120s)
  expect first_unsteady_value(:price, car, home) is none
  expect first_unsteady_value(:resale, car, home) is none
}

test "that holds for the flattest and steepest curves too, and on either side of a straight one" {
  set_time_limit(120s)
  (years_kept, resale_year) = each((10, 20), (200, 1), (199, 20), (200, 20), (191, 19))
  (price, resale) = each((1, 0), (150_000, 1), (150_000, 149_999), (37_500, 19_500))
  (car, home) = (Car { ..example_plug_in, price, resale }, Household { years_kept, resale_year })
  expect first_unsteady_value(each(CarInput.price, CarInput.resale), car, home) is none
}

import ./car { example_gasoline }
import ./slow_model

test "a car starts at its price, and is worth its resale value in the resale year" (
  car: Car,
  home: Household,
) {
  expect value_at(0, car, home) == car.price * per_dollar
  expect value_at(home.resale_year * 10, car, home) == min(car.resale, car.price) * per_dollar
}

test "the yearly loss is the nearest percent to that model's first year" (
  car: Car,
  home: Household,
) {
  shown = F64(yearly_loss(car, home) * car.price) / 100.0
  expect (shown - slow_model.lost_dollars(10, car, home)).abs() < F64(car.price) / 200.0 + 0.001
}

test "half a percent of yearly loss is rounded up" {
  percent = each(1..=100)
  car = Car { ..example_gasoline, price: 20_000, resale: 20_100 - 200 * percent }
  expect yearly_loss(car, Household { resale_year: 1 }) == percent
}

// What a car is worth as it ages.
import ./car { Car }
import ./household { Age, Household, one_year }
import ./miles { Percent }
import ./money { per_dollar }

// A car loses the same share of its value each year, at the rate that leaves its resale value in
// the resale year. It never gains value. The result is in parts of a dollar.
pub fn value_at(age: Age, car: Car, home: Household) -> Int {
  claim never panics
  claim terminates
  claim 0 <= result <= car.price * per_dollar

  if car.resale >= car.price { return car.price * per_dollar }

  // Rounding to a billionth drops a float's error, so a resale value comes back exactly.
  billionths = car.price * 1_000_000_000
  share_kept = F64(car.resale) / F64(car.price)
  value = F64(billionths) * share_kept.pow(F64(age) / F64(home.resale_year * one_year))
  value.round().to_int_clamped(0, billionths) * (per_dollar / 1_000_000_000)
}

// The share of its value that a car loses each year, and so in its first.
pub fn yearly_loss(car: Car, home: Household) -> Percent {
  claim never panics
  claim if car.resale >= car.price { result == 0 }

  // It's the nearest whole percent to what a year's bill counts as lost.
  spec whole = car.price * per_dollar
  claim (result * whole - (whole - value_at(one_year, car, home)) * 100).abs() * 2 <= whole

  if car.price == 0 { return 0 }
  one_percent = car.price * (per_dollar / 100)
  lost = car.price * per_dollar - value_at(one_year, car, home)
  (lost + one_percent / 2) / one_percent
}

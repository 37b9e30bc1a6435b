import ./car { example_gasoline, example_plug_in }

// 13,245 miles at 28 mpg and $3.60 cost $1,702.93 a year. The car is worth 17,000² / 31,000.
test "ten years of the gasoline car" {
  expect costs_at(100, example_gasoline, Household {}).bill()
    == Bill { lost_value: 21_677, upkeep: 9000, fuel: 17_029, electricity: 0, total: 47_706 }
}

// 2,560.5 miles at 38 mpg cost $242.57 a year. (7,386 + 3,298.5 / 0.75) × 0.34 kWh at 15.9¢ cost
// $637.04. The car is worth 19,500² / 37,500.
test "ten years of the plug-in hybrid" {
  expect costs_at(100, example_plug_in, Household {}).bill()
    == Bill { lost_value: 27_360, upkeep: 9000, fuel: 2426, electricity: 6370, total: 45_156 }
}

test "a car starts at its price, and is worth its resale value in the resale year" (
  car: Car,
  home: Household,
) {
  expect value_at(0, car, home) == car.price
  expect value_at(home.resale_year * 10, car, home) == min(car.resale, car.price)
}

// A slow model, which drives through the year one charge at a time with a battery measured in kWh.
fn yearly_energy_dollars(car: Car, home: Household) -> F64 {
  kwh_per_mile = F64(car.consumption) / 1000.0
  battery = if car.plugs_in { F64(car.range) * kwh_per_mile } else { 0.0 }
  var kwh = 0.0, gallons = 0.0
  for day in household.Day.all {
    stretch = F64(home.distance(day)) / 100.0 / F64(home.charges(day))
    for season in household.Season.all {
      loss = if season == :winter { F64(home.winter_loss) / 100.0 } else { 0.0 }
      draw = kwh_per_mile / (1.0 - loss)
      for _ in 0..home.days_in(day, season) * home.charges(day) {
        used = min(battery, stretch * draw)
        kwh += used
        gallons += (stretch - used / draw) / (F64(car.mpg) / 10.0)
      }
    }
  }

  at_home = kwh * F64(home.home_share) / 100.0
  charging = (at_home * F64(home.home_price) + (kwh - at_home) * F64(home.away_price)) / 1000.0
  charging + gallons * F64(home.fuel_price) / 100.0
}

test "energy costs match a model that drives every day" (car: Car, home: Household, age: Age) {
  found = costs_at(age, car, home)
  dollars = F64(found.fuel + found.electricity) / 1e6
  expect (dollars - yearly_energy_dollars(car, home) * F64(age) / 10.0).abs() < 0.001
}

import ./car { example_gasoline, example_plug_in }
import ./money { Bill }
import ./slow_model

// 13,245 miles at 28 mpg and $3.60 cost $1,702.93 a year. The car is worth 17,000² / 31,000. The
// total is $47,706.71, and the fuel is rounded up so that the lines add up.
test "ten years of the gasoline car" {
  expect costs_at(100, example_gasoline, Household {}).bill()
    == Bill { lost_value: 21_677, upkeep: 9000, fuel: 17_030, electricity: 0, total: 47_707 }
}

// 2,560.5 miles at 38 mpg cost $242.57 a year. (7,386 + 3,298.5 / 0.75) × 0.34 kWh at 15.9¢ cost
// $637.04. The car is worth 19,500² / 37,500.
test "ten years of the plug-in hybrid" {
  expect costs_at(100, example_plug_in, Household {}).bill()
    == Bill { lost_value: 27_360, upkeep: 9000, fuel: 2426, electricity: 6370, total: 45_156 }
}

// 260 commutes of 80 miles take 70,720 kWh in ten years, half at 13¢ and half at 42¢.
test "a charge at work has the price at work, even if every night's is at home" {
  home = Household {
    commute_miles: 80,
    commute_charges: 2,
    away_price: 1000,
    home_share: 100,
    other_miles: 0,
    trips: 0,
    winter_months: 0,
  }

  expect costs_at(100, example_plug_in, home).bill().electricity == 19_448
}

test "a trip's stops are priced as elsewhere" {
  bill = costs_at(100, example_plug_in, Household { trip_stops: 8, work_price: 0 }).bill()
  expect bill.fuel == 675 and bill.electricity == 9249
}

test "skipping the nights elsewhere takes $670 off the plug-in hybrid" {
  expect costs_at(100, example_plug_in, Household { only_when_it_pays: true }).bill().total
    == 44_486
}

test "energy costs match a model that drives every day" (car: Car, home: Household, age: Age) {
  found = costs_at(age, car, home)
  year = slow_model.drive_year(car, home)
  (fuel, charging) = (year.fuel_dollars(car, home), year.charging_dollars(home))
  expect is_close(found, found.fuel, fuel * F64(age) / 10.0)
  expect is_close(found, found.electricity, charging * F64(age) / 10.0)
  expect is_close(found, found.fuel + found.electricity, (fuel + charging) * F64(age) / 10.0)
}

test "lost value matches a model that ages the car in steps" (car: Car, home: Household, age: Age) {
  found = costs_at(age, car, home)
  expect is_close(found, found.lost_value, slow_model.lost_dollars(age, car, home))
}

fn is_close(found: Costs, amount: Money, dollars: F64) -> Bool {
  (F64(amount) / F64(found.divisor) / 1e11 - dollars).abs() < 0.001
}

import ./car { example_gasoline, example_plug_in }
import ./slow_model

test "the example's year has 260 commutes, 6 trips and 99 other days" {
  home = Household {}
  expect Day.all.map(day => home.days_in(day, :mild)) == [173, 66, 4]
  expect Day.all.map(day => home.days_in(day, :winter)) == [87, 33, 2]
  expect home.yearly_distance() == 1_324_500
}

test "trips take the place of commutes once there are no days off left" {
  home = Household { commute_days: 7, trips: 10 }
  expect Day.all.map(day => home.days_a_year(day)) == [355, 0, 10]
}

test "a commute that fits the battery in mild weather needs fuel in winter" {
  home = Household {}
  expect split_day(example_plug_in, home, :commute, :mild, :at_home)
    == Split { electric: 3600, fuel: 0 }
  expect split_day(example_plug_in, home, :commute, :winter, :at_home)
    == Split { electric: 3150, fuel: 450 }
}

test "charging at work or on a trip gives that season's range again" {
  home = Household { commute_miles: 70, commute_charges: 2, other_miles: 70, trip_stops: 2 }
  electric = Day.all.map(day => split_day(example_plug_in, home, day, :winter, :at_home).electric)
  expect electric == [6300, 3150, 9450]
}

// Mild: 173 × 36 + 66 × 15 + 4 × 42 = 7,386. Winter: 87 × 31.5 + 33 × 15 + 2 × 31.5 = 3,298.5.
test "a year adds up its days, and of its two halves only the electric one goes up" {
  expect split_year(example_plug_in, Household {})
    == Split { electric: 106_845_000, fuel: 25_605_000 }
  expect shown_year(example_plug_in, Household {}) == Split { electric: 1_068_500, fuel: 256_000 }
  expect shown_year(example_gasoline, Household {}) == Split { electric: 0, fuel: 1_324_500 }
}

test "a year's miles match a model that drives every day" (car: Car, home: Household) {
  (found, year) = (split_year(car, home), slow_model.drive_year(car, home))
  expect (F64(found.electric) / 10_000.0 - year.electric_miles).abs() < 0.001
  expect (F64(found.fuel) / 10_000.0 - year.fuel_miles).abs() < 0.001
}

// Nights at home are 33% of 10,684.5 miles, or 3,525.885.
test "the nights are weighed exactly, and only the miles shown are rounded" {
  home = Household { only_when_it_pays: true, home_share: 33 }
  expect split_year(example_plug_in, home).electric == 35_258_850
  expect shown_year(example_plug_in, home) == Split { electric: 352_600, fuel: 971_900 }
}

test "a car charges where a mile costs the same either way, and not a step above" {
  car = Car { ..example_plug_in, mpg: 400, consumption: 300 }
  home = Household { only_when_it_pays: true, home_share: 100, winter_months: 0 }
  expect shown_year(car, Household { ..home, home_price: 300 }).electric == 1_109_700
  expect shown_year(car, Household { ..home, home_price: 301 }).electric == 0
}

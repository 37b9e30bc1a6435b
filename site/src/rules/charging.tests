// One charge covers 40 of its 60 miles.
const commute = Drive {
  distance: 6000,
  range: 4000,
  entered: 2,
  fuel_rate: 100,
  overnight_rate: 40,
  daytime_rate: 40,
}

fn way_at(overnight_rate: Rate, daytime_rate: Rate) -> Way {
  Drive { ..commute, overnight_rate, daytime_rate }.cheapest_way()
}

test "each of the four ways can be the cheapest" {
  expect way_at(40, 40) == :every_charge
  expect way_at(40, 140) == :overnight_only
  expect way_at(140, 40) == :daytime_only
  expect way_at(140, 140) == :no_charge
}

// Both charges cost 30 × 40 + 30 × 80, and the overnight one alone costs 40 × 40 + 20 × 100.
test "a charge that beats fuel is still skipped if it displaces too much of a cheaper one" {
  expect way_at(40, 80) == :every_charge
  expect way_at(40, 81) == :overnight_only
}

test "of equal ways, the earliest is taken" {
  expect way_at(100, 100) == :every_charge
  expect way_at(100, 101) == :overnight_only
  expect way_at(101, 100) == :daytime_only
  expect Drive { ..commute, distance: 0, fuel_rate: 0 }.cheapest_way() == :every_charge
  expect Drive { ..commute, range: 0, fuel_rate: 0 }.cheapest_way() == :every_charge
}

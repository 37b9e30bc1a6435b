// The proof that a car's total adds up its days, which choice_never_costs.stet and steady.stet
// build on.
part of costs

// What a car costs apart from its energy, in parts of a dollar.
pub spec fn owning_cost(age: Age, car: Car, home: Household) -> Int {
  opaque

  car.price * per_dollar - value_at(age, car, home) + car.upkeep * age * (per_dollar / 10)
}

pub spec fn divisor_of(car: Car, home: Household) -> Int {
  opaque

  claim result > 0

  car.mpg * (100 - home.winter_loss) * home.energy_parts()
}

pub spec fn total_of(age: Age, car: Car, home: Household) -> Int {
  opaque

  owning_cost(age, car, home) * divisor_of(car, home) + age * energy.running_cost(car, home)
}

// A car is billed for each day just what it reckoned with when it chose that day's charges.
pub proof fn total_adds_up_the_days(age: Age, car: Car, home: Household) {
  spec parts = costs_at(age, car, home)
  claim parts.divisor == divisor_of(car, home)
  claim parts.total() == total_of(age, car, home)

  prove parts.lost_value + parts.upkeep == owning_cost(age, car, home) * divisor_of(car, home)
  energy_adds_up_the_days(age, car, home)
}

proof fn energy_adds_up_the_days(age: Age, car: Car, home: Household) {
  spec yearly = energy.in_a_year(car, home)
  claim fuel_cost(yearly.fuel, age, home) + charging_cost(yearly, age, car, home)
    == age * energy.running_cost(car, home)

  energy.year_costs_its_days(car, home)
  both_lines_add_up(yearly, age, car, home)
}

proof fn both_lines_add_up(yearly: Energy, age: Age, car: Car, home: Household) {
  claim fuel_cost(yearly.fuel, age, home) + charging_cost(yearly, age, car, home)
    == age * yearly.cost(car, home)
}

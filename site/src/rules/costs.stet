// What one car costs. Nothing here sees the other car, or knows which of them comes first.
import ./car { Car }
import ./driving { Weighted }
import ./energy { Energy }
import ./household { Age, Household }
import ./miles { Percent }

// Money is counted in parts of a dollar that are small enough to price a millionth of a kWh.
pub const per_dollar = 100_000_000_000
const largest_divisor = 80_000 * household.most_energy_parts

// No cost comes to $100 million. This shows that costs can be added up and compared.
pub type Money = i128 where 0 <= it <= i128(100_000_000) * per_dollar * largest_divisor

// Fuel's cost has to be divided by the mpg, and electricity's by what winter leaves of the range
// and by a day's charges. Rounding either would make up ties. So each amount is kept as a fraction,
// over `divisor`.
pub data Costs {
  lost_value: Money,
  upkeep: Money,
  fuel: Money,
  electricity: Money,
  divisor: Int where 1 <= it <= largest_divisor,
}

pub fn Costs.total(self) -> i128 { @lost_value + @upkeep + @fuel + @electricity }

fn Costs.dollar(self) -> i128 { per_dollar * @divisor }

fn Costs.to_dollars(self, amount: i128) -> Int { Int((amount + @dollar() / 2) / @dollar()) }

// The same costs in whole dollars, as the page shows them.
pub data Bill { lost_value: Int, upkeep: Int, fuel: Int, electricity: Int, total: Int }

// Rounds the running total and not each line, so that the lines still add up.
pub fn Costs.bill(self) -> Bill {
  spec dollar = per_dollar * @divisor
  claim -dollar < (result.total * dollar - @total()) * 2 <= dollar  // A half goes up.
  claim result.total == result.lost_value + result.upkeep + result.fuel + result.electricity
  claim (result.lost_value * dollar - @lost_value).abs() < dollar
  claim (result.upkeep * dollar - @upkeep).abs() < dollar
  claim (result.fuel * dollar - @fuel).abs() < dollar
  claim (result.electricity * dollar - @electricity).abs() < dollar

  lost_value = @to_dollars(@lost_value)
  with_upkeep = @to_dollars(@lost_value + @upkeep)
  with_fuel = @to_dollars(@lost_value + @upkeep + @fuel)
  total = @to_dollars(@total())
  Bill {
    lost_value,
    upkeep: with_upkeep - lost_value,
    fuel: with_fuel - with_upkeep,
    electricity: total - with_fuel,
    total,
  }
}

// What it has cost to buy the car, drive it and sell it at this age.
pub fn costs_at(age: Age, car: Car, home: Household) -> Costs {
  claim never panics
  claim terminates

  spec kept_in_winter = 100 - home.winter_loss
  spec dollar = per_dollar * result.divisor
  claim result.divisor == car.mpg * kept_in_winter * home.energy_parts()
  claim car.plugs_in or result.electricity == 0
  claim result.lost_value + value_at(age, car, home) * result.divisor == car.price * dollar
  claim result.upkeep * 10 == car.upkeep * age * dollar

  // It pays for just the miles of the days shown, and no rounding can choose the cheaper car.
  // Fuel costs miles × years × price ÷ mpg, and electricity costs miles × years × kWh a mile ×
  // price. What's charged at work or at a stop has that place's price, whatever the share at home.
  spec year = driving.split_year(car, home)
  spec drawn = energy.in_a_year(car, home)
  spec priced = drawn.at_home * home.home_price
    + drawn.at_work * home.work_price
    + (drawn.on_nights_away + drawn.at_stops) * home.away_price
  claim result.fuel * car.mpg * 1_000_000 == year.fuel * age * home.fuel_price * dollar
  claim result.electricity * kept_in_winter * home.energy_parts() * 100_000_000_000
    == priced * age * car.consumption * dollar

  // Nobody pays for a kind of energy that they don't use, and no mile is free unless its energy is.
  claim if year.fuel == 0 { result.fuel == 0 }
  claim if year.electric == 0 { result.electricity == 0 }
  claim if age > 0 and year.fuel > 0 and home.fuel_price > 0 { result.fuel > 0 }
  spec least_price = min(home.home_price, min(home.work_price, home.away_price))
  spec elsewhere = drawn.on_nights_away + drawn.at_stops
  claim if age > 0 and year.electric > 0 and least_price > 0 { result.electricity > 0 }
  claim if age > 0 and drawn.at_home > 0 and home.home_price > 0 { result.electricity > 0 }
  claim if age > 0 and drawn.at_work > 0 and home.work_price > 0 { result.electricity > 0 }
  claim if age > 0 and elsewhere > 0 and home.away_price > 0 { result.electricity > 0 }

  yearly = energy.in_a_year(car, home)
  divisor = car.mpg * (100 - home.winter_loss) * home.energy_parts()
  Costs {
    lost_value: i128(car.price * per_dollar - value_at(age, car, home)) * divisor,
    upkeep: i128(car.upkeep * age * divisor) * (per_dollar / 10),
    fuel: fuel_cost(yearly.fuel, age, home),
    electricity: charging_cost(yearly, age, car, home),
    divisor,
  }
}

// What a car costs apart from its energy, in parts of a dollar.
pub spec fn owning_cost(age: Age, car: Car, home: Household) -> Int {
  opaque

  car.price * per_dollar - value_at(age, car, home) + car.upkeep * age * (per_dollar / 10)
}

pub spec fn divisor_of(car: Car, home: Household) -> Int {
  opaque

  claim result > 0

  car.mpg * (100 - home.winter_loss) * home.energy_parts()
}

pub spec fn total_of(age: Age, car: Car, home: Household) -> Int {
  opaque

  owning_cost(age, car, home) * divisor_of(car, home) + age * energy.running_cost(car, home)
}

// A car is billed for each day just what it reckoned with when it chose that day's charges.
pub proof fn total_adds_up_the_days(age: Age, car: Car, home: Household) {
  spec parts = costs_at(age, car, home)
  claim parts.divisor == divisor_of(car, home)
  claim parts.total() == total_of(age, car, home)

  prove parts.lost_value + parts.upkeep == owning_cost(age, car, home) * divisor_of(car, home)
  energy_adds_up_the_days(age, car, home)
}

proof fn energy_adds_up_the_days(age: Age, car: Car, home: Household) {
  spec yearly = energy.in_a_year(car, home)
  claim fuel_cost(yearly.fuel, age, home) + charging_cost(yearly, age, car, home)
    == age * energy.running_cost(car, home)

  energy.year_costs_its_days(car, home)
  both_lines_add_up(yearly, age, car, home)
}

proof fn both_lines_add_up(yearly: Energy, age: Age, car: Car, home: Household) {
  claim fuel_cost(yearly.fuel, age, home) + charging_cost(yearly, age, car, home)
    == age * yearly.cost(car, home)
}

// However cheap it is at home, and whatever share is entered, a family is never told that what it
// charges at work or at a stop costs less than the price there. Nor is it billed for such a charge
// if it entered none.
pub proof fn no_charge_away_is_priced_as_home(age: Age, car: Car, home: Household) {
  spec drawn = energy.in_a_year(car, home)
  spec priced = drawn.at_work * home.work_price + drawn.at_stops * home.away_price
  claim costs_at(age, car, home).electricity >= priced * age * car.consumption * car.mpg
  claim if home.commute_charges == 1 { drawn.at_work == 0 }
  claim if home.trip_stops == 0 { drawn.at_stops == 0 }

  // If it only commutes, and always plugs in at work, that's half of all its electricity.
  claim if home.commute_charges == 2 and home.other_miles == 0 and home.trips == 0 {
    home.only_when_it_pays or drawn.at_work == drawn.at_home + drawn.on_nights_away
  }
}

// How far the car's shown total drops when the switch is turned on.
pub fn saved_by_choosing(car: Car, home: Household) -> Int {
  choosing = Household { ..home, only_when_it_pays: true }
  costs_at(home.years_kept, car, home).bill().total
    - costs_at(home.years_kept, car, choosing).bill().total
}

// A car loses the same share of its value each year, at the rate that leaves its resale value in
// the resale year. It never gains value. The result is in parts of a dollar.
pub fn value_at(age: Age, car: Car, home: Household) -> Int {
  claim never panics
  claim terminates
  claim 0 <= result <= car.price * per_dollar

  if car.resale >= car.price { return car.price * per_dollar }

  // Rounding to a billionth drops a float's error, so a resale value comes back exactly.
  billionths = car.price * 1_000_000_000
  share_kept = F64(car.resale) / F64(car.price)
  value = F64(billionths) * share_kept.pow(F64(age) / F64(home.resale_year * 10))
  value.round().to_int_clamped(0, billionths) * (per_dollar / 1_000_000_000)
}

// The share of its value that a car loses each year, and so in its first.
pub fn yearly_loss(car: Car, home: Household) -> Percent {
  claim never panics
  claim if car.resale >= car.price { result == 0 }

  // It's the nearest whole percent to what a year's bill counts as lost.
  spec whole = car.price * per_dollar
  claim (result * whole - (whole - value_at(10, car, home)) * 100).abs() * 2 <= whole

  if car.price == 0 { return 0 }
  one_percent = car.price * (per_dollar / 100)
  lost = car.price * per_dollar - value_at(10, car, home)
  (lost + one_percent / 2) / one_percent
}

// This and `charging_cost` are over the divisor of Costs, which does their dividing.
pub fn fuel_cost(yearly: Weighted, age: Age, home: Household) -> Money {
  claim (result > 0) == (yearly > 0 and age > 0 and home.fuel_price > 0)

  i128(yearly * age * home.fuel_price * (100 - home.winter_loss))
    * (home.energy_parts() * (per_dollar / 1_000_000))
}

fn charging_cost(yearly: Energy, age: Age, car: Car, home: Household) -> Money {
  claim never panics

  spec elsewhere = yearly.on_nights_away + yearly.at_stops
  spec not_at_home = yearly.at_work * home.work_price + elsewhere * home.away_price
  claim result == (yearly.at_home * home.home_price + not_at_home) * age * car.consumption * car.mpg
  claim (result > 0)
    == (age > 0
      and ((yearly.at_home > 0 and home.home_price > 0)
        or (yearly.at_work > 0 and home.work_price > 0)
        or (elsewhere > 0 and home.away_price > 0)))

  priced = yearly.at_home * home.home_price
    + yearly.at_work * home.work_price
    + (yearly.on_nights_away + yearly.at_stops) * home.away_price
  i128(priced) * (age * car.consumption * car.mpg)
}

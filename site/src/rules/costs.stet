// What one car costs. Nothing here sees the other car, or knows which of them comes first.
import ./car { Car }
import ./driving { Weighted }
import ./energy { Energy }
import ./household { Age, Household, one_year }
import ./money { Costs, Money, per_dollar }
import ./resale { value_at }

part costs_by_day

// What it has cost to buy the car, drive it and sell it at this age.
pub fn costs_at(age: Age, car: Car, home: Household) -> Costs {
  claim never panics
  claim terminates

  spec kept_in_winter = 100 - home.winter_loss
  spec dollar = per_dollar * result.divisor
  claim result.divisor == car.mpg * kept_in_winter * home.energy_parts()
  claim car.plugs_in or result.electricity == 0
  claim result.lost_value + value_at(age, car, home) * result.divisor == car.price * dollar
  claim result.upkeep * 10 == car.upkeep * age * dollar  // An age is in tenths of a year.

  // It pays for just the year's exact miles, so no rounding can choose the cheaper car. Fuel costs
  // miles × years × price ÷ mpg.
  spec year = driving.split_year(car, home)
  claim result.fuel * car.mpg * 1_000_000 == year.fuel * age * home.fuel_price * dollar

  // Electricity costs miles × years × kWh a mile × price. What's charged at work or at a stop has
  // that place's price, whatever the share at home.
  spec drawn = energy.in_a_year(car, home)
  spec priced = drawn.at_home * home.home_price
    + drawn.at_work * home.work_price
    + (drawn.on_nights_away + drawn.at_stops) * home.away_price
  claim result.electricity * kept_in_winter * home.energy_parts() * 100_000_000_000
    == priced * age * car.consumption * dollar

  yearly = energy.in_a_year(car, home)
  divisor = car.mpg * (100 - home.winter_loss) * home.energy_parts()
  Costs {
    lost_value: i128(car.price * per_dollar - value_at(age, car, home)) * divisor,
    upkeep: i128(car.upkeep * age * divisor) * (per_dollar / one_year),
    fuel: fuel_cost(yearly.fuel, age, home),
    electricity: charging_cost(yearly, age, car, home),
    divisor,
  }
}

// This and `charging_cost` are over the divisor of Costs, which does their dividing.
fn fuel_cost(yearly: Weighted, age: Age, home: Household) -> Money {
  i128(yearly * age * home.fuel_price * (100 - home.winter_loss))
    * (home.energy_parts() * (per_dollar / 1_000_000))
}

fn charging_cost(yearly: Energy, age: Age, car: Car, home: Household) -> Money {
  priced = yearly.at_home * home.home_price
    + yearly.at_work * home.work_price
    + (yearly.on_nights_away + yearly.at_stops) * home.away_price
  i128(priced) * (age * car.consumption * car.mpg)
}

// However cheap it is at home, and whatever share is entered, a family is never told that what it
// charges at work or at a stop costs less than the price there. Nor is it billed for such a charge
// if it entered none.
pub proof fn no_charge_away_is_priced_as_home(age: Age, car: Car, home: Household) {
  spec drawn = energy.in_a_year(car, home)
  spec priced = drawn.at_work * home.work_price + drawn.at_stops * home.away_price
  claim costs_at(age, car, home).electricity >= priced * age * car.consumption * car.mpg
  claim if home.commute_charges == 1 { drawn.at_work == 0 }
  claim if home.trip_stops == 0 { drawn.at_stops == 0 }

  // If it only commutes, and always plugs in at work, that's half of all its electricity.
  claim if home.commute_charges == 2 and home.other_miles == 0 and home.trips == 0 {
    home.only_when_it_pays or drawn.at_work == drawn.at_home + drawn.on_nights_away
  }
}

// How far the car's shown total drops when the switch is turned on.
pub fn saved_by_choosing(car: Car, home: Household) -> Int {
  choosing = Household { ..home, only_when_it_pays: true }
  costs_at(home.years_kept, car, home).bill().total
    - costs_at(home.years_kept, car, choosing).bill().total
}

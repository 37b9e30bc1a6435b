// What one car costs. Nothing here sees the other car, or knows which of them comes first.
import ./car { Car, Price }
import ./driving { YearlyDistance }
import ./household { Age, Household }

// Money is counted in billionths of a dollar, so that an amount of energy can be priced exactly.
pub type Money = Int where it >= 0
pub const per_dollar = 1_000_000_000

pub fn to_dollars(amount: Money) -> Int { (amount + per_dollar / 2) / per_dollar }

pub data Costs { lost_value: Money, upkeep: Money, fuel: Money, electricity: Money }

pub fn Costs.total(self) -> Money { @lost_value + @upkeep + @fuel + @electricity }

// The same costs in whole dollars, as the page shows them.
pub data Bill { lost_value: Int, upkeep: Int, fuel: Int, electricity: Int, total: Int }

// Rounds the running total and not each line, so that the lines still add up.
pub fn Costs.bill(self) -> Bill {
  claim result.total == to_dollars(@total())
  claim result.total == result.lost_value + result.upkeep + result.fuel + result.electricity
  claim (result.lost_value * per_dollar - @lost_value).abs() < per_dollar
  claim (result.upkeep * per_dollar - @upkeep).abs() < per_dollar
  claim (result.fuel * per_dollar - @fuel).abs() < per_dollar
  claim (result.electricity * per_dollar - @electricity).abs() < per_dollar

  lost_value = to_dollars(@lost_value)
  with_upkeep = to_dollars(@lost_value + @upkeep)
  with_fuel = to_dollars(@lost_value + @upkeep + @fuel)
  total = to_dollars(@total())
  Bill {
    lost_value,
    upkeep: with_upkeep - lost_value,
    fuel: with_fuel - with_upkeep,
    electricity: total - with_fuel,
    total,
  }
}

// What it has cost to buy the car, drive it and sell it at this age.
pub fn costs_at(age: Age, car: Car, home: Household) -> Costs {
  // Even a billion dollars fits in Money, so the costs can be added up and compared.
  claim never panics
  claim terminates
  claim result.lost_value + result.upkeep + result.fuel + result.electricity
    <= 1_000_000_000 * per_dollar

  claim car.plugs_in or result.electricity == 0
  claim result.lost_value + value_at(age, car, home) * per_dollar == car.price * per_dollar
  claim result.upkeep * 10 == car.upkeep * age * per_dollar

  // It pays for just the miles that the page shows.
  spec year = driving.split_year(car, home)
  spec in_winter = driving.split_season(car, home, :winter).electric
  claim result.fuel == gallons(year.fuel, age, car) * home.fuel_price
  claim result.electricity
    == kwh(year.electric - in_winter, in_winter, age, car, home) * kwh_price(home)

  // No cost is rounded, so rounding never chooses the cheaper car. Fuel costs miles × years × price
  // ÷ mpg, and electricity costs miles × years × kWh a mile × price.
  spec percent_left = 100 - home.winter_loss
  spec draw = (year.electric - in_winter) * percent_left + in_winter * 100
  claim result.fuel * car.mpg * 10_000 == year.fuel * age * home.fuel_price * per_dollar
  claim result.electricity * percent_left * 100_000_000_000
    == draw * age * car.consumption * kwh_price(home) * per_dollar

  // Nobody pays for a kind of energy that they don't use, and no mile is free unless its energy is.
  claim if year.fuel == 0 { result.fuel == 0 }
  claim if year.electric == 0 { result.electricity == 0 }
  claim if age > 0 and year.fuel > 0 and home.fuel_price > 0 { result.fuel > 0 }
  claim if age > 0 and year.electric > 0 and kwh_price(home) > 0 { result.electricity > 0 }

  mild = driving.split_season(car, home, :mild)
  winter = driving.split_season(car, home, :winter)

  // The energy is rounded before it's priced, and never after. So each cost is a straight line in
  // its price, and rounding can't make two cars change places more than once.
  Costs {
    lost_value: (car.price - value_at(age, car, home)) * per_dollar,
    upkeep: car.upkeep * per_dollar * age / 10,
    fuel: gallons(mild.fuel + winter.fuel, age, car) * home.fuel_price,
    electricity: kwh(mild.electric, winter.electric, age, car, home) * kwh_price(home),
  }
}

// A car loses the same share of its value each year, at the rate that leaves its resale value in
// the resale year. It never gains value.
pub fn value_at(age: Age, car: Car, home: Household) -> Price {
  claim never panics
  claim terminates
  claim result <= car.price

  if car.resale >= car.price { return car.price }
  share_kept = F64(car.resale) / F64(car.price)
  value = F64(car.price) * share_kept.pow(F64(age) / F64(home.resale_year * 10))
  value.round().to_int_clamped(0, car.price)
}

// The fuel burned by this age, in ten-millionths of a gallon. Times cents a gallon, that's Money.
pub fn gallons(yearly: YearlyDistance, age: Age, car: Car) -> Int {
  // At the car's mpg it covers the distance, to within its last place.
  spec driven = yearly * age * 100_000  // In 100-millionths of a mile
  claim result * car.mpg <= driven < (result + 1) * car.mpg

  yearly * age * 100_000 / car.mpg
}

// The energy charged by this age, in 10,000ths of a kWh. In winter a full battery holds the same
// and covers fewer miles, so each of them takes more.
pub fn kwh(
  mild: YearlyDistance,
  winter: YearlyDistance,
  age: Age,
  car: Car,
  home: Household,
) -> Int {
  // What's left after the mild miles covers the winter ones, to within its last place.
  spec per_distance = age * car.consumption  // These two are in millionths of a kWh.
  spec left = result * 100 - mild * per_distance
  claim left * (100 - home.winter_loss) <= winter * per_distance * 100
  claim (left + 100) * (100 - home.winter_loss) > winter * per_distance * 100
  claim if age > 0 and mild + winter > 0 { result > 0 }

  percent_left = 100 - home.winter_loss
  (mild * percent_left + winter * 100) * age * car.consumption / (percent_left * 100)
}

// In 100,000ths of a dollar.
pub fn kwh_price(home: Household) -> Int {
  claim min(home.home_price, home.away_price) * 100 <= result
  claim result <= max(home.home_price, home.away_price) * 100
  claim if home.home_share == 100 { result == home.home_price * 100 }
  claim if home.home_share == 0 { result == home.away_price * 100 }

  home.home_price * home.home_share + home.away_price * (100 - home.home_share)
}

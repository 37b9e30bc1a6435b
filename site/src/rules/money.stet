// A car's exact costs, and how they're rounded to a bill.
import ./household

// Money is counted in parts of a dollar that are small enough to price a millionth of a kWh.
pub const per_dollar = 100_000_000_000
const largest_divisor = 80_000 * household.most_energy_parts

// No cost comes to $100 million. This shows that costs can be added up and compared.
pub type Money = i128 where 0 <= it <= i128(100_000_000) * per_dollar * largest_divisor

// Fuel's cost has to be divided by the mpg, and electricity's by what winter leaves of the range
// and by a day's charges. Rounding either would make up ties. So each amount is kept as a fraction,
// over `divisor`.
pub data Costs {
  lost_value: Money,
  upkeep: Money,
  fuel: Money,
  electricity: Money,
  divisor: Int where 1 <= it <= largest_divisor,
}

pub fn Costs.total(self) -> i128 { @lost_value + @upkeep + @fuel + @electricity }

fn Costs.dollar(self) -> i128 { per_dollar * @divisor }

fn Costs.to_dollars(self, amount: i128) -> Int { Int((amount + @dollar() / 2) / @dollar()) }

// The same costs in whole dollars, as the page shows them.
pub data Bill { lost_value: Int, upkeep: Int, fuel: Int, electricity: Int, total: Int }

// Rounds the running total and not each line, so that the lines still add up.
pub fn Costs.bill(self) -> Bill {
  spec dollar = per_dollar * @divisor
  claim -dollar < (result.total * dollar - @total()) * 2 <= dollar  // A half goes up.
  claim result.total == result.lost_value + result.upkeep + result.fuel + result.electricity
  claim (result.lost_value * dollar - @lost_value).abs() < dollar
  claim (result.upkeep * dollar - @upkeep).abs() < dollar
  claim (result.fuel * dollar - @fuel).abs() < dollar
  claim (result.electricity * dollar - @electricity).abs() < dollar

  lost_value = @to_dollars(@lost_value)
  with_upkeep = @to_dollars(@lost_value + @upkeep)
  with_fuel = @to_dollars(@lost_value + @upkeep + @fuel)
  total = @to_dollars(@total())
  Bill {
    lost_value,
    upkeep: with_upkeep - lost_value,
    fuel: with_fuel - with_upkeep,
    electricity: total - with_fuel,
    total,
  }
}

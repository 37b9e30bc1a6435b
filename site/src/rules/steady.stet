// The proof that each input that's marked steady really is, so that the solver may search it by
// halving. Marking any other input steady makes this proof fail.
//
// No steady input moves a mile. One of the household's only prices the energy, so both cars' costs
// are straight lines in it. One of a car's moves that car's cost one way, and leaves the other's.
import ./car { Car }
import ./comparison { Comparison }
import ./costs
import ./driving { YearlyDistance }
import ./household { Age, Household }
import ./inputs { CarInput, HomeInput, Input, Side }

// A dollar more of price never makes a car lose less, and a dollar more of resale value never makes
// it lose more.
fn loses_steadily_at(value: Int, field: CarInput, car: Car, home: Household) -> Bool {
  require field.low <= value < field.high
  claim never panics
  claim terminates

  match field {
    :price => dollars_lost(Car { ..car, price: value }, home)
      <= dollars_lost(Car { ..car, price: value + 1 }, home)
    :resale => dollars_lost(Car { ..car, resale: value }, home)
      >= dollars_lost(Car { ..car, resale: value + 1 }, home)
    else => true
  }
}

// The prover can't follow the resale curve's `pow`, so this is the one fact that's left to tests.
// It asks nothing of any input but a car's price and its resale value.
pub spec fn has_steady_resale_curve(pair: Comparison, input: Input) -> Bool {
  opaque

  claim result or input is :car(_, :price | :resale)

  :car(side, field) = input else return true
  every value in field.low..field.high {
    loses_steadily_at(value, field, pair.car(side), pair.home)
  }
}

// As a steady input grows, the gap between the cars never turns back.
pub proof fn gap_moves_one_way(pair: Comparison, input: Input, low: Int, middle: Int, high: Int) {
  require input.limits().is_steady and has_steady_resale_curve(pair, input)
  require input.limits().low <= low <= middle <= high <= input.limits().high

  spec at_low = pair.having(input, low).gap()
  spec at_high = pair.having(input, high).gap()
  claim min(at_low, at_high) <= pair.having(input, middle).gap() <= max(at_low, at_high)

  match input {
    :home(field) => {
      gap_follows_slopes(pair, field, low, middle)
      gap_follows_slopes(pair, field, middle, high)
    }
    :car(side, field) => {
      gap_follows_one_car(pair, side, field, low, middle)
      gap_follows_one_car(pair, side, field, middle, high)
    }
  }
}

// A car's total over the years that it's kept, and the three amounts that it's made of.
spec fn total(car: Car, home: Household) -> Int {
  opaque

  dollars_lost(car, home) * costs.per_dollar
    + car.upkeep * home.years_kept * (costs.per_dollar / 10)
    + gallons_burned(car, home) * home.fuel_price
    + kwh_charged(car, home) * costs.kwh_price(home)
}

fn dollars_lost(car: Car, home: Household) -> Int {
  claim never panics
  claim terminates

  car.price - costs.value_at(home.years_kept, car, home)
}

spec fn gallons_burned(car: Car, home: Household) -> Int {
  opaque

  costs.gallons(driving.split_year(car, home).fuel, home.years_kept, car)
}

spec fn kwh_charged(car: Car, home: Household) -> Int {
  opaque

  mild = driving.split_season(car, home, :mild)
  winter = driving.split_season(car, home, :winter)
  costs.kwh(mild.electric, winter.electric, home.years_kept, car, home)
}

proof fn costs_in_amounts(car: Car, home: Household) {
  spec parts = costs.costs_at(home.years_kept, car, home)
  claim parts.lost_value == dollars_lost(car, home) * costs.per_dollar
  claim parts.upkeep == car.upkeep * home.years_kept * (costs.per_dollar / 10)
  claim parts.fuel == gallons_burned(car, home) * home.fuel_price
  claim parts.electricity == kwh_charged(car, home) * costs.kwh_price(home)
}

proof fn gap_in_totals(pair: Comparison) {
  claim pair.gap() == total(pair.second, pair.home) - total(pair.first, pair.home)

  costs_in_amounts(pair.first, pair.home)
  costs_in_amounts(pair.second, pair.home)
}

// The cars have the same battery, and the households differ only in what they pay for energy.
spec fn drive_alike(car: Car, home: Household, twin: Car, neighbor: Household) -> Bool {
  car.plugs_in == twin.plugs_in
    and car.range == twin.range
    and neighbor == Household {
      ..home,
      fuel_price: neighbor.fuel_price,
      home_price: neighbor.home_price,
      away_price: neighbor.away_price,
      home_share: neighbor.home_share,
    }
}

proof fn thriftier_uses_no_more(car: Car, home: Household, twin: Car, neighbor: Household) {
  require drive_alike(car, home, twin, neighbor)
  claim if car.mpg >= twin.mpg { gallons_burned(car, home) <= gallons_burned(twin, neighbor) }
  claim if car.consumption <= twin.consumption {
    kwh_charged(car, home) <= kwh_charged(twin, neighbor)
  }

  spec mild = driving.split_season(car, home, :mild)
  spec winter = driving.split_season(car, home, :winter)
  fewer_gallons(driving.split_year(car, home).fuel, home.years_kept, car, twin)
  fewer_kwh(mild.electric, winter.electric, car, home, twin, neighbor)
}

proof fn fewer_gallons(yearly: YearlyDistance, age: Age, car: Car, twin: Car) {
  claim if car.mpg >= twin.mpg {
    costs.gallons(yearly, age, car) <= costs.gallons(yearly, age, twin)
  }
}

proof fn fewer_kwh(
  mild: YearlyDistance,
  winter: YearlyDistance,
  car: Car,
  home: Household,
  twin: Car,
  neighbor: Household,
) {
  require drive_alike(car, home, twin, neighbor)
  claim if car.consumption <= twin.consumption {
    costs.kwh(mild, winter, home.years_kept, car, home)
      <= costs.kwh(mild, winter, home.years_kept, twin, neighbor)
  }
}

// What each step of one of the household's steady inputs adds to a car's total.
spec fn slope(car: Car, home: Household, field: HomeInput) -> Int {
  opaque

  match field {
    :fuel_price => gallons_burned(car, home)
    :home_price => kwh_charged(car, home) * home.home_share
    :away_price => kwh_charged(car, home) * (100 - home.home_share)
    else => kwh_charged(car, home) * (home.home_price - home.away_price)
  }
}

proof fn energy_is_straight(
  car: Car,
  home: Household,
  before: Household,
  after: Household,
  field: HomeInput,
) {
  require field.is_steady
  require every other: HomeInput {
    other == field or (other.get(before) == other.get(home) and other.get(after) == other.get(home))
  }

  claim gallons_burned(car, home) * after.fuel_price
      + kwh_charged(car, home) * costs.kwh_price(after)
      - gallons_burned(car, home) * before.fuel_price
      - kwh_charged(car, home) * costs.kwh_price(before)
    == (field.get(after) - field.get(before)) * slope(car, home, field)
}

proof fn same_amounts(car: Car, home: Household, neighbor: Household) {
  require drive_alike(car, home, car, neighbor)
  claim dollars_lost(car, home) == dollars_lost(car, neighbor)
  claim gallons_burned(car, home) == gallons_burned(car, neighbor)
  claim kwh_charged(car, home) == kwh_charged(car, neighbor)
}

proof fn total_is_straight(pair: Comparison, field: HomeInput, low: Int, high: Int, side: Side) {
  require field.is_steady and field.low <= low <= high <= field.high

  spec before = pair.having(:home(field), low).home
  spec after = pair.having(:home(field), high).home
  spec car = pair.car(side)
  claim total(car, after) - total(car, before) == (high - low) * slope(car, pair.home, field)

  same_amounts(car, pair.home, before)
  same_amounts(car, pair.home, after)
  energy_is_straight(car, pair.home, before, after, field)
}

proof fn gap_follows_slopes(pair: Comparison, field: HomeInput, low: Int, high: Int) {
  require field.is_steady and field.low <= low <= high <= field.high

  spec rise = pair.having(:home(field), high).gap() - pair.having(:home(field), low).gap()
  spec is_rising = slope(pair.second, pair.home, field) >= slope(pair.first, pair.home, field)
  claim if is_rising { rise >= 0 } else { rise <= 0 }

  // At both values the gap is a difference of totals, so the steeper total decides its direction.
  gap_in_totals(pair.having(:home(field), low))
  gap_in_totals(pair.having(:home(field), high))
  total_is_straight(pair, field, low, high, :first)
  total_is_straight(pair, field, low, high, :second)
  spec first = slope(pair.first, pair.home, field)
  spec second = slope(pair.second, pair.home, field)
  if is_rising {
    mul_monotonic(first, second, high - low)
  } else {
    mul_monotonic(second, first, high - low)
  }
}

proof fn better_car_costs_no_more(car: Car, twin: Car, home: Household) {
  require drive_alike(car, home, twin, home)
  require dollars_lost(car, home) <= dollars_lost(twin, home) and car.upkeep <= twin.upkeep
  require car.mpg >= twin.mpg and car.consumption <= twin.consumption
  claim total(car, home) <= total(twin, home)

  thriftier_uses_no_more(car, home, twin, home)
}

proof fn loss_moves_one_way(pair: Comparison, side: Side, field: CarInput, low: Int, high: Int) {
  require has_steady_resale_curve(pair, :car(side, field))
  require field.low <= low <= high <= field.high
  decreases high - low

  spec before = dollars_lost(pair.having(:car(side, field), low).car(side), pair.home)
  spec after = dollars_lost(pair.having(:car(side, field), high).car(side), pair.home)
  claim match field {
    :price => before <= after
    :resale => before >= after
    else => before == after
  }

  if low < high { loss_moves_one_way(pair, side, field, low, high - 1) }
}

proof fn gap_follows_one_car(pair: Comparison, side: Side, field: CarInput, low: Int, high: Int) {
  require field.is_steady and has_steady_resale_curve(pair, :car(side, field))
  require field.low <= low <= high <= field.high

  spec before = pair.having(:car(side, field), low)
  spec after = pair.having(:car(side, field), high)
  spec is_more_better = field is :resale | :mpg
  spec rise = after.gap() - before.gap()
  claim if is_more_better == (side == :first) { rise >= 0 } else { rise <= 0 }

  // At both values the gap is a difference of totals, and only this car's moves.
  gap_in_totals(before)
  gap_in_totals(after)
  loss_moves_one_way(pair, side, field, low, high)
  if is_more_better {
    better_car_costs_no_more(after.car(side), before.car(side), pair.home)
  } else {
    better_car_costs_no_more(before.car(side), after.car(side), pair.home)
  }
}

// The proofs about values that the solver skips need to know that those have a cost too.
proof fn has_a_total(car: Car, home: Household) {
  claim costs.costs_at(home.years_kept, car, home) returns _

  spec mild = driving.split_season(car, home, :mild)
  spec winter = driving.split_season(car, home, :winter)
  prove driving.split_season(car, home, :mild) returns _
  prove driving.split_season(car, home, :winter) returns _
  prove mild.fuel + winter.fuel <= driving.longest_year
}

pub proof fn has_an_answer(pair: Comparison) {
  claim pair.cheaper() returns _

  has_a_total(pair.first, pair.home)
  has_a_total(pair.second, pair.home)
}

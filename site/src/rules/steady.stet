// The proof that each input that's marked steady really is, so that the solver may search it by
// halving. Marking any other input steady makes this proof fail.
//
// No steady input moves a mile, and no cost of a mile is rounded. So the lead is a straight line in
// each of them, or for a price or a resale value, in what that car loses.
import ./car { Car }
import ./comparison { Comparison }
import ./costs
import ./driving
import ./energy { Energy }
import ./household { Household }
import ./inputs { CarInput, HomeInput, Input, Side }

// A dollar more of price never makes a car lose less, and a dollar more of resale value never makes
// it lose more.
fn loses_steadily_at(value: Int, field: CarInput, car: Car, home: Household) -> Bool {
  require field.low <= value < field.high
  claim never panics
  claim terminates

  match field {
    :price => value_lost(Car { ..car, price: value }, home)
      <= value_lost(Car { ..car, price: value + 1 }, home)
    :resale => value_lost(Car { ..car, resale: value }, home)
      >= value_lost(Car { ..car, resale: value + 1 }, home)
    else => true
  }
}

// The prover can't follow the resale curve's `pow`, so this is the one fact that's left to tests.
// It asks nothing of any input but a car's price and its resale value.
pub spec fn has_steady_resale_curve(pair: Comparison, input: Input) -> Bool {
  opaque

  claim result or input is :car(_, :price | :resale)

  :car(side, field) = input else return true
  every value in field.low..field.high {
    loses_steadily_at(value, field, pair.car(side), pair.home)
  }
}

// Whether each car takes the same charges at both of these values.
pub fn charges_alike_at(pair: Comparison, input: Input, low: Int, high: Int) -> Bool {
  require input.allows(low) and input.allows(high)

  if not (pair.home.only_when_it_pays and input.sways_charging()) { return true }
  (before, after) = (pair.having(input, low), pair.having(input, high))
  driving.charge_alike(before.first, before.home, after.first, after.home)
    and driving.charge_alike(before.second, before.home, after.second, after.home)
}

pub spec fn lead_of(pair: Comparison) -> Int {
  comparison.lead(pair.costs(:first), pair.costs(:second))
}

// As a steady input grows, the lead that decides the cheaper car never turns back.
pub proof fn lead_moves_one_way(pair: Comparison, input: Input, low: Int, middle: Int, high: Int) {
  require input.limits().is_steady and has_steady_resale_curve(pair, input)
  require input.limits().low <= low <= middle <= high <= input.limits().high

  spec at_low = lead_of(pair.having(input, low))
  spec at_high = lead_of(pair.having(input, high))
  claim min(at_low, at_high) <= lead_of(pair.having(input, middle)) <= max(at_low, at_high)

  match input {
    :home(field) => {
      lead_follows_slopes(pair, field, low, middle)
      lead_follows_slopes(pair, field, middle, high)
    }
    :car(side, field) => {
      lead_follows_one_car(pair, side, field, low, middle)
      lead_follows_one_car(pair, side, field, middle, high)
    }
  }
}

// A car's total over the years that it's kept, its divisor, and the three amounts that it's made
// of.
spec fn total(car: Car, home: Household) -> Int {
  opaque

  charged = charging(energy_drawn(car, home), home)
  priced(value_lost(car, home), fuel_burned(car, home), charged, car, home)
}

spec fn priced(lost: Int, fuel: Int, charged: Int, car: Car, home: Household) -> Int {
  opaque

  (lost + car.upkeep * home.years_kept * (costs.per_dollar / 10)) * divisor(car, home)
    + fuel * home.fuel_price
    + charged * home.years_kept * car.consumption * car.mpg
}

spec fn charging(drawn: Energy, home: Household) -> Int {
  opaque

  drawn.at_home * home.home_price
    + drawn.at_work * home.work_price
    + (drawn.on_nights_away + drawn.at_stops) * home.away_price
}

spec fn divisor(car: Car, home: Household) -> Int {
  opaque

  car.mpg * scale(home)
}

// The household's part of the divisor.
spec fn scale(home: Household) -> Int {
  opaque

  (100 - home.winter_loss) * home.energy_parts()
}

fn value_lost(car: Car, home: Household) -> Int {
  claim never panics
  claim terminates

  car.price * costs.per_dollar - costs.value_at(home.years_kept, car, home)
}

spec fn fuel_burned(car: Car, home: Household) -> Int {
  opaque

  energy_drawn(car, home).fuel * home.years_kept * scale(home) * (costs.per_dollar / 1_000_000)
}

spec fn energy_drawn(car: Car, home: Household) -> Energy {
  opaque

  energy.in_a_year(car, home)
}

proof fn costs_in_amounts(car: Car, home: Household) {
  spec parts = costs.costs_at(home.years_kept, car, home)
  claim parts.divisor == divisor(car, home)
  claim parts.total() == total(car, home)

  prove parts.fuel == costs.fuel_cost(energy_drawn(car, home).fuel, home.years_kept, home)
  prove parts.lost_value == value_lost(car, home) * divisor(car, home)
  prove parts.upkeep == car.upkeep * home.years_kept * (costs.per_dollar / 10) * divisor(car, home)
  prove parts.fuel == fuel_burned(car, home) * home.fuel_price
  prove parts.electricity
    == charging(energy_drawn(car, home), home) * home.years_kept * car.consumption * car.mpg
}

proof fn lead_in_totals(pair: Comparison) {
  claim lead_of(pair) == lead_over(pair.second, pair.first, pair.home)
  claim lead_of(pair) == -lead_over(pair.first, pair.second, pair.home)

  costs_in_amounts(pair.first, pair.home)
  costs_in_amounts(pair.second, pair.home)
  spec first = pair.costs(:first)
  spec second = pair.costs(:second)
  prove first.total() == total(pair.first, pair.home)
  prove second.total() == total(pair.second, pair.home)
  prove first.divisor == divisor(pair.first, pair.home)
  prove second.divisor == divisor(pair.second, pair.home)
  prove lead_of(pair) == second.total() * first.divisor - first.total() * second.divisor
}

spec fn lead_over(rival: Car, car: Car, home: Household) -> Int {
  opaque

  total(rival, home) * divisor(car, home) - total(car, home) * divisor(rival, home)
}

// The cars have the same battery, and the households differ only in what they pay for energy.
spec fn drive_alike(car: Car, home: Household, twin: Car, neighbor: Household) -> Bool {
  car.plugs_in == twin.plugs_in
    and car.range == twin.range
    and neighbor == Household {
      ..home,
      fuel_price: neighbor.fuel_price,
      home_price: neighbor.home_price,
      work_price: neighbor.work_price,
      away_price: neighbor.away_price,
      home_share: neighbor.home_share,
    }
}

proof fn same_amounts(car: Car, home: Household, twin: Car, neighbor: Household) {
  require drive_alike(car, home, twin, neighbor)
  claim value_lost(car, home) == value_lost(car, neighbor)
  claim fuel_burned(car, home) == fuel_burned(twin, neighbor)
  claim energy_drawn(car, home) == energy_drawn(twin, neighbor)
}

// What each step of one of the household's steady inputs adds to a car's total.
spec fn slope(car: Car, home: Household, field: HomeInput) -> Int {
  opaque

  if field == :fuel_price { return fuel_burned(car, home) }
  charging_slope(energy_drawn(car, home), field) * home.years_kept * car.consumption * car.mpg
}

spec fn charging_slope(drawn: Energy, field: HomeInput) -> Int {
  opaque

  match field {
    :home_price => drawn.at_home
    :work_price => drawn.at_work
    :away_price => drawn.on_nights_away + drawn.at_stops
    else => 0
  }
}

spec fn differ_only_in(field: HomeInput, home: Household, neighbor: Household) -> Bool {
  every other: HomeInput { other == field or other.get(neighbor) == other.get(home) }
}

proof fn charging_is_straight(drawn: Energy, home: Household, after: Household, field: HomeInput) {
  require differ_only_in(field, home, after)
  claim charging(drawn, after) - charging(drawn, home)
    == (field.get(after) - field.get(home)) * charging_slope(drawn, field)
}

proof fn energy_is_straight(car: Car, home: Household, after: Household, field: HomeInput) {
  require field.is_steady and differ_only_in(field, home, after)

  spec lost = value_lost(car, home)
  spec fuel = fuel_burned(car, home)
  spec drawn = energy_drawn(car, home)
  spec rise = priced(lost, fuel, charging(drawn, after), car, after)
    - priced(lost, fuel, charging(drawn, home), car, home)
  claim rise == (field.get(after) - field.get(home)) * slope(car, home, field)

  charging_is_straight(drawn, home, after, field)
  prove rise
    == fuel * (after.fuel_price - home.fuel_price)
      + (charging(drawn, after) - charging(drawn, home)) * home.years_kept * car.consumption
        * car.mpg
}

proof fn total_is_straight(car: Car, home: Household, after: Household, field: HomeInput) {
  require field.is_steady and differ_only_in(field, home, after)
  claim divisor(car, after) == divisor(car, home)
  claim total(car, after) - total(car, home)
    == (field.get(after) - field.get(home)) * slope(car, home, field)

  same_amounts(car, home, car, after)
  energy_is_straight(car, home, after, field)
}

spec fn shared_slope(rival: Car, car: Car, home: Household, field: HomeInput) -> Int {
  opaque

  slope(rival, home, field) * divisor(car, home) - slope(car, home, field) * divisor(rival, home)
}

proof fn lead_is_straight(
  rival: Car,
  car: Car,
  home: Household,
  after: Household,
  field: HomeInput,
) {
  require field.is_steady and differ_only_in(field, home, after)
  claim lead_over(rival, car, after) - lead_over(rival, car, home)
    == (field.get(after) - field.get(home)) * shared_slope(rival, car, home, field)

  total_is_straight(car, home, after, field)
  total_is_straight(rival, home, after, field)
}

proof fn lead_follows_slopes(pair: Comparison, field: HomeInput, low: Int, high: Int) {
  require field.is_steady and field.low <= low <= high <= field.high

  spec before = pair.having(:home(field), low)
  spec after = pair.having(:home(field), high)
  spec per_step = shared_slope(pair.second, pair.first, pair.home, field)
  spec rise = lead_of(after) - lead_of(before)
  claim if per_step >= 0 { rise >= 0 } else { rise <= 0 }

  // At both values the lead is a difference of totals, so the steeper total decides its direction.
  lead_in_totals(before)
  lead_in_totals(after)
  lead_is_straight(pair.second, pair.first, pair.home, before.home, field)
  lead_is_straight(pair.second, pair.first, pair.home, after.home, field)
  sign_of_product(high - low, per_step)
}

proof fn sign_of_product(steps: Int, per_step: Int) {
  require steps >= 0
  claim if per_step >= 0 { steps * per_step >= 0 } else { steps * per_step <= 0 }
}

proof fn loss_moves_one_way(pair: Comparison, side: Side, field: CarInput, low: Int, high: Int) {
  require has_steady_resale_curve(pair, :car(side, field))
  require field.low <= low <= high <= field.high
  decreases high - low

  spec before = value_lost(pair.having(:car(side, field), low).car(side), pair.home)
  spec after = value_lost(pair.having(:car(side, field), high).car(side), pair.home)
  claim match field {
    :price => before <= after
    :resale => before >= after
    else => before == after
  }

  if low < high { loss_moves_one_way(pair, side, field, low, high - 1) }
}

// What each step of one of a car's steady inputs adds to its total. For its price and its resale
// value, a step is one part of a dollar more or less that it loses.
spec fn car_slope(charged: Int, car: Car, home: Household, field: CarInput) -> Int {
  opaque

  per_upkeep = home.years_kept * (costs.per_dollar / 10)
  match field {
    :price => divisor(car, home)
    :resale => -divisor(car, home)
    :upkeep => per_upkeep * divisor(car, home)
    :consumption => charged * home.years_kept * car.mpg
    else => {
      fixed = value_lost(car, home) + car.upkeep * per_upkeep
      fixed * scale(home) + charged * home.years_kept * car.consumption
    }
  }
}

// What such a step adds to the car's divisor.
spec fn divisor_slope(home: Household, field: CarInput) -> Int {
  opaque

  if field == :mpg { scale(home) } else { 0 }
}

// What such a step adds to the car's lead.
spec fn own_slope(rival: Car, car: Car, home: Household, field: CarInput) -> Int {
  opaque

  charged = charging(energy_drawn(car, home), home)
  total(rival, home) * divisor_slope(home, field)
    - car_slope(charged, car, home, field) * divisor(rival, home)
}

spec fn steps_between(before: Car, after: Car, home: Household, field: CarInput) -> Int {
  match field {
    :price => value_lost(after, home) - value_lost(before, home)
    :resale => value_lost(before, home) - value_lost(after, home)
    else => field.get(after) - field.get(before)
  }
}

spec fn are_twins_but_for(field: CarInput, car: Car, twin: Car) -> Bool {
  twin.plugs_in == car.plugs_in
    and every other: CarInput { other == field or other.get(twin) == other.get(car) }
}

proof fn priced_is_straight(
  fuel: Int,
  charged: Int,
  car: Car,
  twin: Car,
  home: Household,
  field: CarInput,
) {
  require field.is_steady and are_twins_but_for(field, car, twin)
  claim priced(value_lost(twin, home), fuel, charged, twin, home)
      - priced(value_lost(car, home), fuel, charged, car, home)
    == steps_between(car, twin, home, field) * car_slope(charged, car, home, field)

  prove field is :price | :resale or value_lost(twin, home) == value_lost(car, home)
}

proof fn own_total_is_straight(car: Car, twin: Car, home: Household, field: CarInput) {
  require field.is_steady and are_twins_but_for(field, car, twin)

  spec steps = steps_between(car, twin, home, field)
  spec charged = charging(energy_drawn(car, home), home)
  claim divisor(twin, home) - divisor(car, home) == steps * divisor_slope(home, field)
  claim total(twin, home) - total(car, home) == steps * car_slope(charged, car, home, field)

  same_amounts(car, home, twin, home)
  priced_is_straight(fuel_burned(car, home), charged, car, twin, home, field)
}

proof fn own_lead_is_straight(rival: Car, car: Car, twin: Car, home: Household, field: CarInput) {
  require field.is_steady and are_twins_but_for(field, car, twin)
  claim lead_over(rival, twin, home) - lead_over(rival, car, home)
    == steps_between(car, twin, home, field) * own_slope(rival, car, home, field)

  own_total_is_straight(car, twin, home, field)
}

proof fn lead_follows_one_car(pair: Comparison, side: Side, field: CarInput, low: Int, high: Int) {
  require field.is_steady and has_steady_resale_curve(pair, :car(side, field))
  require field.low <= low <= high <= field.high

  spec before = pair.having(:car(side, field), low)
  spec after = pair.having(:car(side, field), high)
  spec rival = pair.car(side.other())
  spec per_step = own_slope(rival, pair.car(side), pair.home, field)
  spec rise = lead_of(after) - lead_of(before)
  claim if (per_step >= 0) == (side == :first) { rise >= 0 } else { rise <= 0 }

  // At both values the lead is a difference of totals, and only this car's moves.
  lead_in_totals(before)
  lead_in_totals(after)
  loss_moves_one_way(pair, side, field, low, high)
  own_lead_is_straight(rival, pair.car(side), before.car(side), pair.home, field)
  own_lead_is_straight(rival, pair.car(side), after.car(side), pair.home, field)
  spec steps = steps_between(before.car(side), after.car(side), pair.home, field)
  prove lead_over(rival, after.car(side), pair.home) - lead_over(rival, before.car(side), pair.home)
    == steps * per_step
  sign_of_product(steps, per_step)
}

// The values that the solver skips have an answer too.
pub proof fn has_an_answer(pair: Comparison) { claim pair.cheaper() returns _ }

// The proof that each input that's marked steady really is, so that the solver may search it by
// halving. Marking any other input steady makes this proof fail. The page runs nothing in this
// file.
//
// While both cars take the same charges, no steady input moves a day's miles, and no cost of a mile
// is rounded. So the lead is a straight line in each of them, or for a price or a resale value, in
// what that car loses.
import ./bends { can_bend, charges_alike_at }
import ./car { Car }
import ./comparison { Comparison }
import ./costs
import ./driving
import ./energy
import ./household { Household }
import ./inputs { CarInput, HomeInput, Input, Side }
import ./money
import ./resale
import ./straight { Case, Steps, Trio }

// This and `loses_steadily_at` are plain functions so that steady.tests can run them.
fn value_lost(car: Car, home: Household) -> Int {
  claim never panics
  claim terminates

  car.price * money.per_dollar - resale.value_at(home.years_kept, car, home)
}

// A dollar more of price never makes a car lose less, and a dollar more of resale value never makes
// it lose more.
fn loses_steadily_at(value: Int, field: CarInput, car: Car, home: Household) -> Bool {
  require field.low <= value < field.high
  claim never panics
  claim terminates

  match field {
    :price => value_lost(Car { ..car, price: value }, home)
      <= value_lost(Car { ..car, price: value + 1 }, home)
    :resale => value_lost(Car { ..car, resale: value }, home)
      >= value_lost(Car { ..car, resale: value + 1 }, home)
    else => true
  }
}

// The prover can't follow the resale curve's `pow`, so this is the one fact that's left to tests.
// It asks nothing of any input but a car's price and its resale value.
pub spec fn has_steady_resale_curve(pair: Comparison, input: Input) -> Bool {
  opaque

  claim result or input is :car(_, :price | :resale)

  :car(side, field) = input else return true
  every value in field.low..field.high {
    loses_steadily_at(value, field, pair.car(side), pair.home)
  }
}

// The lead that the running code works out.
pub spec fn lead_of(pair: Comparison) -> Int {
  comparison.lead(pair.costs(:first), pair.costs(:second))
}

// Between two values at which the cars charge alike, the lead never turns back.
pub proof fn lead_moves_one_way(pair: Comparison, input: Input, low: Int, middle: Int, high: Int) {
  require input.limits().is_steady and has_steady_resale_curve(pair, input)
  require input.limits().low <= low <= middle <= high <= input.limits().high
  require charges_alike_at(pair, input, low, high)

  spec at_low = lead_of(pair.having(input, low))
  spec at_high = lead_of(pair.having(input, high))
  claim min(at_low, at_high) <= lead_of(pair.having(input, middle)) <= max(at_low, at_high)

  sweep = Sweep {
    input,
    low: pair.having(input, low),
    middle: pair.having(input, middle),
    high: pair.having(input, high),
  }

  totals_give_the_lead(sweep.low)
  totals_give_the_lead(sweep.middle)
  totals_give_the_lead(sweep.high)

  // The three differ in nothing else.
  changes_one_input(pair, input, low, middle)
  changes_one_input(pair, input, low, high)
  changes_one_input(pair, input, middle, high)
  if input is :car(side, field) and field is :price | :resale {
    loss_moves_one_way(pair, side, field, low, middle)
    loss_moves_one_way(pair, side, field, middle, high)
    lead_follows_loss(sweep.low, sweep.middle, side, field)
    lead_follows_loss(sweep.middle, sweep.high, side, field)
  } else if low < middle < high {
    steps = Steps { to_middle: middle - low, to_high: high - middle }
    lead_is_straight(sweep, steps)
    straight.middle_is_between(
      steps,
      lead_from_totals(sweep.low),
      lead_from_totals(sweep.middle),
      lead_from_totals(sweep.high),
    )
  }
}

spec fn total(pair: Comparison, side: Side) -> Int {
  opaque

  costs.total_of(pair.home.years_kept, pair.car(side), pair.home)
}

spec fn divisor(pair: Comparison, side: Side) -> Int {
  opaque

  claim result > 0

  costs.divisor_of(pair.car(side), pair.home)
}

// The same number, from the totals that add up the days. The lemmas below can take this one apart.
spec fn lead_from_totals(pair: Comparison) -> Int {
  opaque

  total(pair, :second) * divisor(pair, :first) - total(pair, :first) * divisor(pair, :second)
}

proof fn totals_give_the_lead(pair: Comparison) {
  claim lead_of(pair) == lead_from_totals(pair)

  costs.total_adds_up_the_days(pair.home.years_kept, pair.first, pair.home)
  costs.total_adds_up_the_days(pair.home.years_kept, pair.second, pair.home)
  spec first = pair.costs(:first)
  spec second = pair.costs(:second)
  prove first.total() == total(pair, :first) and first.divisor == divisor(pair, :first)
  prove second.total() == total(pair, :second) and second.divisor == divisor(pair, :second)
  prove lead_of(pair) == second.total() * first.divisor - first.total() * second.divisor
}

spec fn differ_only_in(input: Input, before: Comparison, after: Comparison) -> Bool {
  opaque

  input.allows(after.get(input)) and after == before.having(input, after.get(input))
}

proof fn changes_one_input(pair: Comparison, input: Input, from: Int, to: Int) {
  require input.allows(from) and input.allows(to)
  claim differ_only_in(input, pair.having(input, from), pair.having(input, to))
}

// A comparison at three values of one input.
spec data Sweep { input: Input, low: Comparison, middle: Comparison, high: Comparison }

spec fn Sweep.is_steady(self, steps: Steps) -> Bool {
  @input.limits().is_steady
    and @input is not :car(_, :price | :resale)
    and differ_only_in(@input, @low, @middle)
    and differ_only_in(@input, @low, @high)
    and steps.to_middle == @middle.get(@input) - @low.get(@input)
    and steps.to_high == @high.get(@input) - @middle.get(@input)
}

spec fn Sweep.keeps_charges(self, side: Side) -> Bool {
  driving.charge_alike(@low.car(side), @low.home, @high.car(side), @high.home)
}

spec fn case_of(pair: Comparison, side: Side) -> Case {
  Case { car: pair.car(side), home: pair.home }
}

spec fn Sweep.trio(self, steps: Steps, side: Side) -> Trio {
  Trio {
    steps,
    low: case_of(@low, side),
    middle: case_of(@middle, side),
    high: case_of(@high, side),
  }
}

proof fn lead_is_straight(sweep: Sweep, steps: Steps) {
  require sweep.is_steady(steps)
  require if can_bend(sweep.low, sweep.input) {
    sweep.keeps_charges(:first) and sweep.keeps_charges(:second)
  }

  claim steps.line_up(
    lead_from_totals(sweep.low),
    lead_from_totals(sweep.middle),
    lead_from_totals(sweep.high),
  )

  half_of_lead_is_straight(sweep, steps, :first)
  half_of_lead_is_straight(sweep, steps, :second)
}

// No input moves both a car's total and its rival's divisor.
proof fn half_of_lead_is_straight(sweep: Sweep, steps: Steps, side: Side) {
  require sweep.is_steady(steps)
  require if can_bend(sweep.low, sweep.input) { sweep.keeps_charges(side) }

  spec rival = side.other()
  claim steps.line_up(
    total(sweep.low, side) * divisor(sweep.low, rival),
    total(sweep.middle, side) * divisor(sweep.middle, rival),
    total(sweep.high, side) * divisor(sweep.high, rival),
  )

  (low, middle, high) = (sweep.low, sweep.middle, sweep.high)

  // One factor is the same at all three values, and the other is a straight line.
  one_factor_stays(sweep.input, low, middle, side)
  one_factor_stays(sweep.input, low, high, side)
  if sweep.input == :car(rival, :mpg) {
    straight.multiples_line_up(
      steps,
      divisor(low, rival),
      divisor(middle, rival),
      divisor(high, rival),
      total(low, side),
    )
  } else {
    total_is_straight(sweep, steps, side)
  }
}

proof fn one_factor_stays(input: Input, before: Comparison, after: Comparison, side: Side) {
  require input.limits().is_steady and differ_only_in(input, before, after)
  claim if input == :car(side.other(), :mpg) {
    total(after, side) == total(before, side)
  } else {
    divisor(after, side.other()) == divisor(before, side.other())
  }
}

spec fn owning(one: Case) -> Int { loss_and_upkeep(one) * costs.divisor_of(one.car, one.home) }

spec fn loss_and_upkeep(one: Case) -> Int {
  costs.owning_cost(one.home.years_kept, one.car, one.home)
}

spec fn running(pair: Comparison, side: Side) -> Int {
  energy.running_cost(pair.car(side), pair.home)
}

proof fn total_is_straight(sweep: Sweep, steps: Steps, side: Side) {
  require sweep.is_steady(steps)
  require if can_bend(sweep.low, sweep.input) { sweep.keeps_charges(side) }
  claim steps.line_up(total(sweep.low, side), total(sweep.middle, side), total(sweep.high, side))

  (low, middle, high) = (sweep.low, sweep.middle, sweep.high)
  years = low.home.years_kept
  if not can_bend(low, sweep.input) { charges_stay(sweep.input, low, high, side) }
  one_thing_moves(sweep, steps, side)
  straight.running_cost_is_straight(sweep.trio(steps, side))
  straight.multiples_line_up(
    steps,
    running(low, side),
    running(middle, side),
    running(high, side),
    years,
  )
  prove middle.home.years_kept == years and high.home.years_kept == years

  // The total is the sum of two straight lines.
  total_in_halves(low, side)
  total_in_halves(middle, side)
  total_in_halves(high, side)
}

proof fn total_in_halves(pair: Comparison, side: Side) {
  claim total(pair, side)
    == owning(case_of(pair, side)) + running(pair, side) * pair.home.years_kept
}

proof fn one_thing_moves(sweep: Sweep, steps: Steps, side: Side) {
  require sweep.is_steady(steps)

  spec trio = sweep.trio(steps, side)
  claim if sweep.input == :home(:home_share) {
    trio.only_share_moves()
  } else {
    trio.only_rates_move()
  }

  claim owning_lines_up(trio)

  match sweep.input {
    :home(field) => home_input_moves(trio, field)
    :car(owner, field) => if owner == side {
      car_input_moves(trio, field)
    } else {
      nothing_moves(trio)
    }
  }
}

spec fn owning_lines_up(trio: Trio) -> Bool {
  (low, middle, high) = divisors(trio)
  trio.steps.line_up(low, middle, high)
    and trio.steps.line_up(owning(trio.low), owning(trio.middle), owning(trio.high))
}

spec fn are_neighbors_but_for(field: HomeInput, one: Case, other: Case) -> Bool {
  other.car == one.car
    and other.home.only_when_it_pays == one.home.only_when_it_pays
    and every input: HomeInput {
      input == field or input.get(other.home) == input.get(one.home)
    }
}

proof fn home_input_moves(trio: Trio, field: HomeInput) {
  require field.is_steady
  require are_neighbors_but_for(field, trio.low, trio.middle)
  require are_neighbors_but_for(field, trio.low, trio.high)
  require trio.steps.line_up(
    field.get(trio.low.home),
    field.get(trio.middle.home),
    field.get(trio.high.home),
  )
  claim if field == :home_share { trio.only_share_moves() } else { trio.only_rates_move() }

  claim owning_lines_up(trio)
}

spec fn are_twins_but_for(field: CarInput, one: Case, other: Case) -> Bool {
  other.home == one.home
    and other.car.plugs_in == one.car.plugs_in
    and every input: CarInput { input == field or input.get(other.car) == input.get(one.car) }
}

proof fn car_input_moves(trio: Trio, field: CarInput) {
  require field is :upkeep | :mpg | :consumption
  require are_twins_but_for(field, trio.low, trio.middle)
  require are_twins_but_for(field, trio.low, trio.high)
  require trio.steps.line_up(
    field.get(trio.low.car),
    field.get(trio.middle.car),
    field.get(trio.high.car),
  )
  claim trio.only_rates_move()
  claim owning_lines_up(trio)

  (steps, home) = (trio.steps, trio.low.home)
  (low, middle, high) = (trio.low.car, trio.middle.car, trio.high.car)
  straight.products_line_up(
    steps,
    (low.consumption, middle.consumption, high.consumption),
    (low.mpg, middle.mpg, high.mpg),
  )
  straight.efficiency_moves_only_rates(trio)
  prove value_lost(middle, home) == value_lost(low, home)
  prove value_lost(high, home) == value_lost(low, home)
  straight.multiples_line_up(
    steps,
    low.mpg,
    middle.mpg,
    high.mpg,
    (100 - home.winter_loss) * home.energy_parts(),
  )
  straight.products_line_up(steps, losses_and_upkeep(trio), divisors(trio))
}

spec fn losses_and_upkeep(trio: Trio) -> (Int, Int, Int) {
  (loss_and_upkeep(trio.low), loss_and_upkeep(trio.middle), loss_and_upkeep(trio.high))
}

spec fn divisors(trio: Trio) -> (Int, Int, Int) {
  (
    costs.divisor_of(trio.low.car, trio.low.home),
    costs.divisor_of(trio.middle.car, trio.middle.home),
    costs.divisor_of(trio.high.car, trio.high.home),
  )
}

proof fn nothing_moves(trio: Trio) {
  require trio.middle == trio.low and trio.high == trio.low
  claim trio.only_rates_move() and owning_lines_up(trio)
}

proof fn charges_stay(input: Input, before: Comparison, after: Comparison, side: Side) {
  require input.limits().is_steady and not can_bend(before, input)
  require differ_only_in(input, before, after)
  claim driving.charge_alike(before.car(side), before.home, after.car(side), after.home)
}

proof fn loss_moves_one_way(pair: Comparison, side: Side, field: CarInput, low: Int, high: Int) {
  require has_steady_resale_curve(pair, :car(side, field))
  require field.low <= low <= high <= field.high
  decreases high - low

  spec before = value_lost(pair.having(:car(side, field), low).car(side), pair.home)
  spec after = value_lost(pair.having(:car(side, field), high).car(side), pair.home)
  claim match field {
    :price => before <= after
    :resale => before >= after
    else => before == after
  }

  if low < high { loss_moves_one_way(pair, side, field, low, high - 1) }
}

proof fn lead_follows_loss(before: Comparison, after: Comparison, side: Side, field: CarInput) {
  require field is :price | :resale and differ_only_in(:car(side, field), before, after)

  spec more_lost =
    value_lost(after.car(side), before.home) - value_lost(before.car(side), before.home)
  spec setback = if side == :first {
    lead_from_totals(before) - lead_from_totals(after)
  } else {
    lead_from_totals(after) - lead_from_totals(before)
  }

  claim if more_lost >= 0 { setback >= 0 }
  claim if more_lost <= 0 { setback <= 0 }

  total_follows_loss(before, after, side, field)
}

proof fn total_follows_loss(before: Comparison, after: Comparison, side: Side, field: CarInput) {
  require field is :price | :resale and differ_only_in(:car(side, field), before, after)

  spec more_lost =
    value_lost(after.car(side), before.home) - value_lost(before.car(side), before.home)
  claim divisor(after, :first) == divisor(before, :first)
  claim divisor(after, :second) == divisor(before, :second)
  claim total(after, side.other()) == total(before, side.other())
  claim total(after, side) == total(before, side) + more_lost * divisor(before, side)

  running_cost_stays(case_of(before, side), case_of(after, side), field)
  prove after.home == before.home and divisor(after, side) == divisor(before, side)
  prove loss_and_upkeep(case_of(after, side)) == loss_and_upkeep(case_of(before, side)) + more_lost
  total_in_halves(before, side)
  total_in_halves(after, side)
}

// A straight line that ends where it began is level.
proof fn running_cost_stays(one: Case, twin: Case, field: CarInput) {
  require field is :price | :resale and are_twins_but_for(field, one, twin)
  claim energy.running_cost(twin.car, twin.home) == energy.running_cost(one.car, one.home)

  steps = Steps { to_middle: 1, to_high: 1 }
  straight.running_cost_is_straight(Trio { steps, low: one, middle: twin, high: one })
}

// Two cars, and the family that's choosing between them.
import json { Json }
import ./car { Car, example_gasoline, example_plug_in }
import ./costs
import ./household { Age, Household }
import ./inputs { CarInput, HomeInput, Input, Side }
import ./money { Costs }

pub data Comparison {
  home: Household = Household {},
  first: Car = example_gasoline,
  second: Car = example_plug_in,
  is_swapped: Bool = false,  // This only lets each car keep its color when they change places.
}

pub Comparison is Json { is_saved = true }

pub fn Comparison.car(self, side: Side) -> edit Car {
  if side == :first { @first } else { @second }
}

pub fn Comparison.swapped(self) -> Comparison {
  Comparison { home: @home, first: @second, second: @first, is_swapped: not @is_swapped }
}

// A car that doesn't plug in has no battery to ask about.
pub fn Comparison.inputs_of(self, side: Side) -> List<Input> {
  CarInput.all
    .filter(input => @car(side).plugs_in or input is not (:range | :consumption))
    .map(input => Input.car(side, input))
}

pub fn Comparison.inputs(self) -> List<Input> {
  // Any input can be solved for, unless it's about a battery that the car doesn't have.
  claim every field: HomeInput { result.has(:home(field)) }
  claim every side: Side {
    every field: CarInput {
      result.has(:car(side, field)) == (@car(side).plugs_in or field is not (:range | :consumption))
    }
  }

  HomeInput.all.map(input => Input.home(input)) + @inputs_of(:first) + @inputs_of(:second)
}

pub fn Comparison.get(self, input: Input) -> Int {
  match input {
    :home(field) => field.get(@home)
    :car(side, field) => field.get(@car(side))
  }
}

// This comparison, with one input changed.
pub fn Comparison.having(take self, input: Input, value: Int) -> Comparison {
  require input.allows(value)
  claim result.get(input) == value
  claim every other: Input { other == input or result.get(other) == (old self).get(other) }
  claim result.is_swapped == old @is_swapped
  claim result.home.only_when_it_pays == old @home.only_when_it_pays
  claim every side: Side {
    result.car(side).plugs_in == (old self).car(side).plugs_in
      and result.car(side).name == (old self).car(side).name
  }

  match input {
    :home(field) => field.set(edit @home, value)
    :car(side, field) => field.set(edit @car(side), value)
  }

  self
}

// What a car costs over the years that the family keeps it.
pub fn Comparison.costs(self, side: Side) -> Costs {
  costs.costs_at(@home.years_kept, @car(side), @home)
}

// A car's total in whole dollars, if it were sold at some other age.
pub fn Comparison.dollars_at(self, age: Age, side: Side) -> Int {
  costs.costs_at(age, @car(side), @home).bill().total
}

// Exactly what the first car saves, as a fraction over both cars' divisors. It's negative if the
// second is cheaper.
pub fn lead(first: Costs, second: Costs) -> i128 {
  claim never panics
  claim result > i128.min_value()

  second.total() * first.divisor - first.total() * second.divisor
}

// What the first car saves, in parts of a dollar. It's rounded away from zero, so only a tie is 0.
pub fn Comparison.gap(self) -> i128 {
  claim (result > 0) == (@cheaper() == :first) and (result < 0) == (@cheaper() == :second)

  // It's off by less than one part.
  spec both = @costs(:first).divisor * @costs(:second).divisor
  claim -both < result * both - lead(@costs(:first), @costs(:second)) < both
  claim result == divide_away_from_zero(lead(@costs(:first), @costs(:second)), both)

  (first, second) = (@costs(:first), @costs(:second))
  divide_away_from_zero(lead(first, second), first.divisor * second.divisor)
}

fn divide_away_from_zero(amount: i128, divisor: Int) -> i128 {
  require divisor > 0
  claim (result > 0) == (amount > 0) and (result < 0) == (amount < 0)
  claim min(amount, 0) <= result <= max(amount, 0)
  claim -divisor < result * divisor - amount < divisor

  if amount == 0 { return 0 }
  if amount > 0 { (amount - 1) / divisor + 1 } else { (amount + 1) / divisor - 1 }
}

// Returns none if they cost exactly the same.
pub fn Comparison.cheaper(self) -> Side? {
  claim never panics
  claim every side: Side {
    (own, other) = (@costs(side), @costs(side.other()))
    (result == side) == (own.total() * other.divisor < other.total() * own.divisor)
  } by {
    cases side  // Without this, the proof needs the longer search.
  }

  spec first_lead = lead(@costs(:first), @costs(:second))
  claim (result == :first) == (first_lead > 0) and (result == :second) == (first_lead < 0)

  ahead_by = lead(@costs(:first), @costs(:second))
  if ahead_by > 0 { :first } else if ahead_by < 0 { :second } else { none }
}

pub data Saving { side: Side, dollars: Int }

// The cheaper car and what it saves, if both were sold at this age. Returns none if they'd cost
// exactly the same.
pub fn Comparison.saving_at(self, age: Age) -> Saving? {
  claim never panics
  claim if age == @home.years_kept { result?.side == @cheaper() }

  // Anyone who subtracts the totals shown gets the saving, in the chart and in the bills.
  claim match result {
    some(found) =>
      found.dollars == @dollars_at(age, found.side.other()) - @dollars_at(age, found.side)
    none => @dollars_at(age, :first) == @dollars_at(age, :second)
  }

  claim if age == @home.years_kept and result is some(found) {
    found.dollars == @costs(found.side.other()).bill().total - @costs(found.side).bill().total
  }

  // The proof about the cars' order starts from this.
  claim result == saving(costs.costs_at(age, @first, @home), costs.costs_at(age, @second, @home))

  saving(costs.costs_at(age, @first, @home), costs.costs_at(age, @second, @home))
}

fn saving(first: Costs, second: Costs) -> Saving? {
  claim (result?.side == :first) == (lead(first, second) > 0)
  claim (result?.side == :second) == (lead(first, second) < 0)

  spec shown_lead = second.bill().total - first.bill().total
  claim match result {
    some(found) => found.dollars == if found.side == :first { shown_lead } else { -shown_lead }
    none => shown_lead == 0
  }

  // The car that's named never shows the higher total, and rounding moves its saving by under $1.
  claim if result is some(found) {
    whole = money.per_dollar * first.divisor * second.divisor
    found.dollars >= 0 and -whole < found.dollars * whole - lead(first, second).abs() < whole
  }

  proof totals_follow_the_lead(first, second)
  ahead_by = lead(first, second)
  if ahead_by == 0 { return none }
  Saving {
    side: if ahead_by > 0 { :first } else { :second },
    dollars: (first.bill().total - second.bill().total).abs(),
  }
}

// Both totals round a half up, so rounding can't put them in the other order.
proof fn totals_follow_the_lead(first: Costs, second: Costs) {
  spec shown_lead = second.bill().total - first.bill().total
  spec whole = money.per_dollar * first.divisor * second.divisor
  claim -whole < shown_lead * whole - lead(first, second) < whole
  claim if lead(first, second) >= 0 { shown_lead >= 0 }
  claim if lead(first, second) <= 0 { shown_lead <= 0 }

  total_is_near(first, second.divisor)
  total_is_near(second, first.divisor)
}

// A total's rounding, over both cars' divisors.
proof fn total_is_near(own: Costs, other_divisor: Int) {
  require other_divisor > 0

  spec whole = money.per_dollar * own.divisor * other_divisor
  claim -whole < (own.bill().total * whole - own.total() * other_divisor) * 2 <= whole
}

pub proof fn order_changes_no_saving(pair: Comparison, age: Age) {
  claim pair.swapped().saving_at(age)?.dollars == pair.saving_at(age)?.dollars
  claim pair.swapped().saving_at(age)?.side == pair.saving_at(age)?.side.other()

  spec first = costs.costs_at(age, pair.first, pair.home)
  spec second = costs.costs_at(age, pair.second, pair.home)
  swap_negates_lead(first, second)
}

pub proof fn order_changes_no_cost(pair: Comparison, side: Side, age: Age) {
  claim pair.swapped().first == pair.second and pair.swapped().second == pair.first
  claim pair.swapped().home == pair.home and pair.swapped().car(side.other()) == pair.car(side)
  claim pair.swapped().costs(side.other()) == pair.costs(side)
  claim pair.swapped().dollars_at(age, side.other()) == pair.dollars_at(age, side)
  claim pair.swapped().gap() == -pair.gap()
  claim (pair.swapped().cheaper() == side.other()) == (pair.cheaper() == side)

  spec first = pair.costs(:first)
  spec second = pair.costs(:second)
  swap_negates_lead(first, second)
}

// The gap is the lead divided, so that changes its sign too.
proof fn swap_negates_lead(first: Costs, second: Costs) {
  claim lead(second, first) == -lead(first, second)
  claim divide_away_from_zero(lead(second, first), second.divisor * first.divisor)
    == -divide_away_from_zero(lead(first, second), first.divisor * second.divisor)
}

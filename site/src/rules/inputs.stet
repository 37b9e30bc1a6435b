// Every number that can be entered, and so solved for a tie.
import ./car { Car }
import ./household { Household }

pub type Side = first | second

pub fn Side.other(self) -> Side {
  if self == :first { :second } else { :first }
}

// An input's value is a whole number of its smallest step, such as cents for the price of fuel.
// `low` and `high` are the ends of its allowed range.
//
// A steady input only ever favors one car as it grows, so long as both go on taking the same
// charges. steady.stet proves that of each input that's marked here. The others can turn back even
// then. A longer commute, say, favors a battery until it runs out, and then the better mpg.
pub table HomeInput | low: Int | high: Int | is_steady: Bool {
  commute_miles     | 0        | 200       | false
  commute_days      | 0        | 7         | false
  commute_charges   | 1        | 2         | false
  other_miles       | 0        | 200       | false
  trips             | 0        | 52        | false
  trip_miles        | 0        | 2000      | false
  trip_stops        | 0        | 10        | false
  fuel_price        | 0        | 1000      | true
  home_price        | 0        | 800       | true
  work_price        | 0        | 1200      | true
  away_price        | 0        | 1200      | true
  home_share        | 0        | 100       | true
  winter_months     | 0        | 12        | false
  winter_loss       | 0        | 80        | false
  years_kept        | 10       | 200       | false
  resale_year       | 1        | 20        | false
}

pub table CarInput | low: Int | high: Int | is_steady: Bool {
  price            | 0        | 150_000   | true
  resale           | 0        | 150_000   | true
  upkeep           | 0        | 10_000    | true
  mpg              | 50       | 800       | true
  range            | 0        | 150       | false
  consumption      | 150      | 900       | true
}

pub type Input = home(HomeInput) | car(Side, CarInput)

pub data Limits { low: Int, high: Int, is_steady: Bool } where 0 <= low < high

pub fn Input.limits(self) -> Limits {
  match self {
    :home(input) => Limits { low: input.low, high: input.high, is_steady: input.is_steady }
    :car(_, input) => Limits { low: input.low, high: input.high, is_steady: input.is_steady }
  }
}

pub fn Input.allows(self, value: Int) -> Bool { @limits().low <= value <= @limits().high }

// Whether it sets what a mile costs, and so which charges pay.
pub fn Input.sways_charging(self) -> Bool {
  match self {
    :home(input) => input is :fuel_price | :home_price | :work_price | :away_price
    :car(_, input) => input is :mpg | :consumption
  }
}

// The same input of the same car, once the cars have changed places.
pub fn Input.swapped(self) -> Input {
  match self {
    :home(_) => self
    :car(side, input) => :car(side.other(), input)
  }
}

pub fn HomeInput.get(self, home: Household) -> Int {
  claim @low <= result <= @high

  match self {
    :commute_miles => home.commute_miles
    :commute_days => home.commute_days
    :commute_charges => home.commute_charges
    :other_miles => home.other_miles
    :trips => home.trips
    :trip_miles => home.trip_miles
    :trip_stops => home.trip_stops
    :fuel_price => home.fuel_price
    :home_price => home.home_price
    :work_price => home.work_price
    :away_price => home.away_price
    :home_share => home.home_share
    :winter_months => home.winter_months
    :winter_loss => home.winter_loss
    :years_kept => home.years_kept
    :resale_year => home.resale_year
  }
}

pub fn HomeInput.set(self, edit home: Household, value: Int) {
  require @low <= value <= @high
  claim @get(home) == value
  claim every other: HomeInput { other == self or other.get(home) == other.get(old home) }

  match self {
    :commute_miles => home.commute_miles = value
    :commute_days => home.commute_days = value
    :commute_charges => home.commute_charges = value
    :other_miles => home.other_miles = value
    :trips => home.trips = value
    :trip_miles => home.trip_miles = value
    :trip_stops => home.trip_stops = value
    :fuel_price => home.fuel_price = value
    :home_price => home.home_price = value
    :work_price => home.work_price = value
    :away_price => home.away_price = value
    :home_share => home.home_share = value
    :winter_months => home.winter_months = value
    :winter_loss => home.winter_loss = value
    :years_kept => home.years_kept = value
    :resale_year => home.resale_year = value
  }
}

pub fn CarInput.get(self, car: Car) -> Int {
  claim @low <= result <= @high

  match self {
    :price => car.price
    :resale => car.resale
    :upkeep => car.upkeep
    :mpg => car.mpg
    :range => car.range
    :consumption => car.consumption
  }
}

pub fn CarInput.set(self, edit car: Car, value: Int) {
  require @low <= value <= @high
  claim @get(car) == value
  claim every other: CarInput { other == self or other.get(car) == other.get(old car) }

  match self {
    :price => car.price = value
    :resale => car.resale = value
    :upkeep => car.upkeep = value
    :mpg => car.mpg = value
    :range => car.range = value
    :consumption => car.consumption = value
  }
}

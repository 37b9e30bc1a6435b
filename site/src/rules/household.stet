// What's the same whichever car the family buys: its driving, its prices and its winter.
import json { Json }
import ./charging { Entered }
import ./miles { Distance, Percent }

part household_saved

pub const days_per_year = 365
const weeks_per_year = 52

// A car's age, in tenths of a year.
pub type Age = Int where 0 <= it <= 200

pub const one_year: Age = 10

// The defaults are the example that a first visit shows.
pub data Household {
  commute_miles: Int where 0 <= it <= 200 = 36,
  commute_days: Int where 0 <= it <= 7 = 5,     // A week
  commute_charges: Int where 1 <= it <= 2 = 1,  // A day
  other_miles: Int where 0 <= it <= 200 = 15,
  trips: Int where 0 <= it <= 52 = 6,  // A year
  trip_miles: Int where 0 <= it <= 2000 = 400,
  trip_stops: Int where 0 <= it <= 10 = 0,      // To charge, on each trip
  fuel_price: Int where 0 <= it <= 1000 = 360,  // Cents a gallon
  home_price: Int where 0 <= it <= 800 = 130,   // Tenths of a cent a kWh
  work_price: Int where 0 <= it <= 1200 = 420,  // The same
  away_price: Int where 0 <= it <= 1200 = 420,  // The same
  home_share: Percent = 90,                     // Of the overnight charging
  only_when_it_pays: Bool = false,              // Otherwise every charge is taken
  winter_months: Int where 0 <= it <= 12 = 4,
  winter_loss: Int where 0 <= it <= 80 = 25,  // Percent of the range
  years_kept: Age where it >= 10 = 100,
  resale_year: Int where 1 <= it <= 20 = 5,  // When the cars have their resale values
}

pub type Day = commute | other | trip
pub type Season = mild | winter

// Where the car spends the night before a day.
pub type Night = at_home | elsewhere

pub fn Household.share_of(self, night: Night) -> Percent {
  if night == :at_home { @home_share } else { 100 - @home_share }
}

pub type KwhPrice = Int where 0 <= it <= 1200

pub fn Household.overnight_price(self, night: Night) -> KwhPrice {
  if night == :at_home { @home_price } else { @away_price }
}

pub fn Household.daytime_price(self, day: Day) -> KwhPrice {
  if day == :commute { @work_price } else { @away_price }
}

pub fn Household.range_left(self, season: Season) -> Percent {
  if season == :winter { 100 - @winter_loss } else { 100 }
}

// A long trip counts as one day. It takes the place of a day off while there are any left, and then
// of a commute.
pub fn Household.days_a_year(self, day: Day) -> Int {
  claim 0 <= result <= days_per_year

  commutes = min(@commute_days * weeks_per_year, days_per_year - @trips)
  match day {
    :commute => commutes
    :other => days_per_year - commutes - @trips
    :trip => @trips
  }
}

// Winter gets its share of each kind of day, to the nearest whole day.
pub fn Household.days_in(self, day: Day, season: Season) -> Int {
  claim 0 <= result <= @days_a_year(day)

  // It's within half a day of the season's share of the year.
  spec months = if season == :winter { @winter_months } else { 12 - @winter_months }
  claim (result * 12 - @days_a_year(day) * months).abs() <= 6

  all_year = @days_a_year(day)
  in_winter = (all_year * @winter_months + 6) / 12
  if season == :winter { in_winter } else { all_year - in_winter }
}

// How many such days a year has, in hundredths of a day.
pub fn Household.weight(self, day: Day, season: Season, night: Night) -> Int {
  claim 0 <= result <= days_per_year * 100

  @days_in(day, season) * @share_of(night)
}

pub proof fn each_day_counts_once(household: Household) {
  claim Day.all.sum(day => household.days_a_year(day)) == 365
  claim every day: Day {
    household.days_in(day, :mild) + household.days_in(day, :winter) == household.days_a_year(day)
  }
}

pub proof fn each_night_counts_once(household: Household, day: Day) {
  claim household.weight(day, :mild, :at_home)
      + household.weight(day, :mild, :elsewhere)
      + household.weight(day, :winter, :at_home)
      + household.weight(day, :winter, :elsewhere)
    == household.days_a_year(day) * 100
}

// Every trip is taken, and a commute is given up only if there's no day off left.
pub proof fn days_are_as_entered(household: Household) {
  claim household.days_a_year(:trip) == household.trips
  claim household.days_a_year(:commute) <= 52 * household.commute_days
  claim household.days_a_year(:commute) == 52 * household.commute_days
    or household.days_a_year(:other) == 0
}

pub fn Household.distance(self, day: Day) -> Distance {
  claim if day == :commute { result == @commute_miles * miles.per_mile }
  claim if day == :other { result == @other_miles * miles.per_mile }
  claim if day == :trip { result == @trip_miles * miles.per_mile }

  miles.per_mile * match day {
    :commute => @commute_miles
    :other => @other_miles
    :trip => @trip_miles
  }
}

pub fn Household.yearly_distance(self) -> Distance {
  Day.all.sum(day => @days_a_year(day) * @distance(day))
}

// The charges that were entered for a day, counting the overnight one as its first.
pub fn Household.charges(self, day: Day) -> Entered {
  claim if day == :commute { result == @commute_charges }
  claim if day == :other { result == 1 }
  claim if day == :trip { result - 1 == @trip_stops }

  match day {
    :commute => @commute_charges
    :other => 1
    :trip => 1 + @trip_stops
  }
}

pub const most_energy_parts = 22

// A day's electricity is counted in this many equal parts, so that on any kind of day each charge
// supplies a whole number of them.
pub fn Household.energy_parts(self) -> Int {
  claim 1 <= result <= most_energy_parts

  @charges(:commute) * @charges(:trip)
}

pub fn Household.parts_per_charge(self, day: Day) -> Int {
  claim result * @charges(day) == @energy_parts()

  match day {
    :commute => @charges(:trip)
    :other => @energy_parts()
    :trip => @charges(:commute)
  }
}

// How one car covers the family's days.
import ./car { Car }
import ./household { Day, Household, Season }
import ./miles { Distance, Split }

// No year is longer than the longest trip on each of its days. This shows that no cost overflows.
pub const longest_day = 2000 * miles.per_mile
pub const longest_year = household.days_per_year * longest_day
pub type YearlyDistance = Int where 0 <= it <= longest_year

pub fn range_in(season: Season, car: Car, home: Household) -> Distance {
  claim result <= car.range * miles.per_mile
  claim car.plugs_in or result == 0
  claim if car.plugs_in {
    lost = if season == :winter { car.range * miles.per_mile * home.winter_loss / 100 } else { 0 }
    result + lost == car.range * miles.per_mile
  }

  if not car.plugs_in { return 0 }
  percent_left = if season == :winter { 100 - home.winter_loss } else { 100 }
  car.range * percent_left  // A percent of a mile is the unit of distance.
}

pub fn split_day(car: Car, home: Household, day: Day, season: Season) -> Split {
  claim result.electric <= home.charges(day) * range_in(season, car, home)
  claim result.electric + result.fuel == home.distance(day)
  claim result.fuel == 0 or result.electric == home.charges(day) * range_in(season, car, home)

  miles.split_drive(home.distance(day), home.charges(day), range_in(season, car, home))
}

// The range rule in the numbers that were entered, so that it rests on none of the helpers above.
// A family is never promised electric miles that would take a charge it didn't ask for.
pub proof fn no_day_outruns_its_charges(car: Car, home: Household, season: Season) {
  spec percent_lost = if season == :winter { home.winter_loss } else { 0 }
  spec range = car.range * miles.per_mile * (100 - percent_lost) / 100
  claim split_day(car, home, :commute, season).electric <= range * home.commute_charges
  claim split_day(car, home, :other, season).electric <= range
  claim split_day(car, home, :trip, season).electric <= range + range * home.trip_stops
}

// All the days of one kind in one season.
pub fn split_days(car: Car, home: Household, day: Day, season: Season) -> Split {
  claim never panics
  claim result.total() <= home.days_in(day, season) * longest_day
  claim result.total() == home.days_in(day, season) * home.distance(day)
  claim result.electric == home.days_in(day, season) * split_day(car, home, day, season).electric
  claim result.fuel == home.days_in(day, season) * split_day(car, home, day, season).fuel

  split_day(car, home, day, season).times(home.days_in(day, season))
}

pub fn split_season(car: Car, home: Household, season: Season) -> Split {
  claim result.electric + result.fuel <= longest_year

  // It adds up the same days that the page shows.
  claim result.electric
    == Day.all.sum(day => home.days_in(day, season) * split_day(car, home, day, season).electric)
  claim result.fuel
    == Day.all.sum(day => home.days_in(day, season) * split_day(car, home, day, season).fuel)

  split_days(car, home, :commute, season)
    .plus(split_days(car, home, :other, season))
    .plus(split_days(car, home, :trip, season))
}

pub fn split_year(car: Car, home: Household) -> Split {
  claim result.electric + result.fuel == home.yearly_distance()
  claim result.electric + result.fuel <= longest_year
  claim car.plugs_in or result.electric == 0
  claim result.electric == Season.all.sum(season => split_season(car, home, season).electric)
  claim result.fuel == Season.all.sum(season => split_season(car, home, season).fuel)

  split_season(car, home, :mild).plus(split_season(car, home, :winter))
}

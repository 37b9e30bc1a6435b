// How one car covers the family's days.
import ./car { Car }
import ./charging { Drive, Rate, Way }
import ./household { Day, Household, Night, Season }
import ./miles { Distance, Split }

// No year is longer than the longest trip on each of its days. This shows that no cost overflows.
pub const longest_day = 2000 * miles.per_mile
pub const longest_year = household.days_per_year * longest_day

// A weighted distance has been multiplied by the percent of nights that it applies to. So it's in
// ten-thousandths of a mile, and still exact.
pub type Weighted = Int where 0 <= it <= longest_year * 100

pub fn range_in(season: Season, car: Car, home: Household) -> Distance {
  claim result <= car.range * miles.per_mile
  claim car.plugs_in or result == 0
  claim if car.plugs_in {
    lost = if season == :winter { car.range * miles.per_mile * home.winter_loss / 100 } else { 0 }
    result + lost == car.range * miles.per_mile
  }

  if not car.plugs_in { return 0 }
  car.range * home.range_left(season)  // A percent of a mile is the unit of distance.
}

// A rate is the cents that a mile costs, times 1,000, the car's mpg and the percent of its range
// that the season leaves. That keeps it whole.
pub fn drive(car: Car, home: Household, day: Day, season: Season, night: Night) -> Drive {
  claim never panics

  Drive {
    distance: home.distance(day),
    range: range_in(season, car, home),
    entered: home.charges(day),
    fuel_rate: fuel_rate(season, home),
    overnight_rate: home.overnight_price(night) * car.consumption * car.mpg,
    daytime_rate: home.daytime_price(day) * car.consumption * car.mpg,
  }
}

fn fuel_rate(season: Season, home: Household) -> Rate {
  home.fuel_price * home.range_left(season) * 1000
}

pub fn way_taken(car: Car, home: Household, day: Day, season: Season, night: Night) -> Way {
  claim never panics
  claim home.only_when_it_pays or result == :every_charge
  claim if home.only_when_it_pays {
    result == drive(car, home, day, season, night).cheapest_way()
  }

  if not (home.only_when_it_pays and car.plugs_in) { return :every_charge }
  drive(car, home, day, season, night).cheapest_way()
}

// The highest price of a kWh, in tenths of a cent, at which a mile costs no more than it does on
// fuel.
pub fn break_even_price(season: Season, car: Car, home: Household) -> Int {
  claim never panics

  // A family that follows this advice on a day off does just what its bill counts on.
  claim if home.only_when_it_pays and range_in(season, car, home) > 0 and home.other_miles > 0 {
    every night: Night {
      (way_taken(car, home, :other, season, night) == :every_charge)
        == (home.overnight_price(night) <= result)
    }
  }

  fuel_rate(season, home) / (car.consumption * car.mpg)
}

// Whether the two cars take the same charges on every day of the year.
pub fn charge_alike(car: Car, home: Household, twin: Car, neighbor: Household) -> Bool {
  claim never panics
  claim terminates
  claim result == every day: Day {
    every season: Season {
      every night: Night {
        way_taken(car, home, day, season, night) == way_taken(twin, neighbor, day, season, night)
      }
    }
  }

  for day in Day.all {
    for season in Season.all {
      for night in Night.all {
        way = way_taken(car, home, day, season, night)
        if way != way_taken(twin, neighbor, day, season, night) { return false }
      }
    }
  }

  true
}

pub fn split_day(car: Car, home: Household, day: Day, season: Season, night: Night) -> Split {
  spec taken = way_taken(car, home, day, season, night).charges(home.charges(day))
  claim result.electric <= taken * range_in(season, car, home)
  claim result.electric <= home.charges(day) * range_in(season, car, home)
  claim result.electric + result.fuel == home.distance(day)
  claim result.fuel == 0 or result.electric == taken * range_in(season, car, home)
  claim if not home.only_when_it_pays {
    result.fuel == 0 or result.electric == home.charges(day) * range_in(season, car, home)
  }

  charges = way_taken(car, home, day, season, night).charges(home.charges(day))
  miles.split_drive(home.distance(day), charges, range_in(season, car, home))
}

// A day's miles as they're written under its bar, which is whole. Its electric miles only have a
// fraction when its charges are used up, so rounding them up would promise more than the range.
pub fn shown_day(car: Car, home: Household, day: Day, season: Season, night: Night) -> Split {
  claim result.electric + result.fuel == home.distance(day)
  claim result.is_whole()

  spec taken = way_taken(car, home, day, season, night).charges(home.charges(day))
  spec reach = taken * range_in(season, car, home)
  claim result.electric <= reach

  // It's the nearest mile, with a half going up, unless that's out of reach. Then it's one less.
  spec nearest = (split_day(car, home, day, season, night).electric + 50) / 100 * 100
  claim result.electric == if nearest <= reach { nearest } else { nearest - 100 }

  electric = split_day(car, home, day, season, night).electric / miles.per_mile * miles.per_mile
  Split { electric, fuel: home.distance(day) - electric }
}

// The range rule in the numbers that were entered, so that it rests on none of the helpers above.
// A family is never promised electric miles that would take a charge it didn't ask for.
pub proof fn no_day_outruns_its_charges(car: Car, home: Household, season: Season, night: Night) {
  spec percent_lost = if season == :winter { home.winter_loss } else { 0 }
  spec range = car.range * miles.per_mile * (100 - percent_lost) / 100
  claim split_day(car, home, :commute, season, night).electric <= range * home.commute_charges
  claim split_day(car, home, :other, season, night).electric <= range
  claim split_day(car, home, :trip, season, night).electric <= range + range * home.trip_stops

  // Nor does rounding promise any.
  claim every day: Day {
    shown_day(car, home, day, season, night).electric
      <= split_day(car, home, day, season, night).electric
  }
}

// All the days of one kind in one season. This and the next two give weighted distances.
pub fn split_days(car: Car, home: Household, day: Day, season: Season) -> Split {
  claim never panics

  spec days = home.days_in(day, season)
  spec at_home = split_day(car, home, day, season, :at_home)
  spec away = split_day(car, home, day, season, :elsewhere)
  spec share = home.home_share
  claim result.total() <= days * longest_day * 100
  claim result.total() == days * home.distance(day) * 100
  claim car.plugs_in or result.electric == 0
  claim result.electric == days * (at_home.electric * share + away.electric * (100 - share))
  claim result.fuel == days * (at_home.fuel * share + away.fuel * (100 - share))

  split_day(car, home, day, season, :at_home)
    .times(home.weight(day, season, :at_home))
    .plus(split_day(car, home, day, season, :elsewhere).times(home.weight(day, season, :elsewhere)))
}

pub fn split_season(car: Car, home: Household, season: Season) -> Split {
  claim result.electric + result.fuel <= longest_year * 100
  claim car.plugs_in or result.electric == 0

  // It adds up the same days that the page shows.
  spec commutes = split_days(car, home, :commute, season)
  spec others = split_days(car, home, :other, season)
  spec trips = split_days(car, home, :trip, season)
  claim result.electric == commutes.electric + others.electric + trips.electric
  claim result.fuel == commutes.fuel + others.fuel + trips.fuel

  split_days(car, home, :commute, season)
    .plus(split_days(car, home, :other, season))
    .plus(split_days(car, home, :trip, season))
}

pub fn split_year(car: Car, home: Household) -> Split {
  claim result.electric + result.fuel == home.yearly_distance() * 100
  claim result.electric + result.fuel <= longest_year * 100
  claim car.plugs_in or result.electric == 0

  spec mild = split_season(car, home, :mild)
  spec winter = split_season(car, home, :winter)
  claim result.electric == mild.electric + winter.electric
  claim result.fuel == mild.fuel + winter.fuel

  proof {
    seasons_add_up(car, home, :commute)
    seasons_add_up(car, home, :other)
    seasons_add_up(car, home, :trip)
  }

  split_season(car, home, :mild).plus(split_season(car, home, :winter))
}

proof fn seasons_add_up(car: Car, home: Household, day: Day) {
  claim split_days(car, home, day, :mild).total() + split_days(car, home, day, :winter).total()
    == home.days_a_year(day) * home.distance(day) * 100
}

// The year's miles as the page writes them, which is whole. No cost is worked out from these.
// Fuel has the rest, since two halves that both went up would add a mile that nobody drives.
pub fn shown_year(car: Car, home: Household) -> Split {
  claim result.electric + result.fuel == home.yearly_distance()
  claim result.is_whole()

  // Each is the nearest mile to the exact year's, and half an electric mile goes up.
  spec exact = split_year(car, home)
  claim -5000 < result.electric * 100 - exact.electric <= 5000
  claim (result.fuel * 100 - exact.fuel).abs() <= 5000

  weighted_mile = miles.per_mile * 100
  electric = (split_year(car, home).electric + weighted_mile / 2) / weighted_mile * miles.per_mile
  Split { electric, fuel: home.yearly_distance() - electric }
}

// What a year's driving takes: its fuel miles, and its electricity by where that's charged.
import ./car { Car }
import ./driving { Weighted }
import ./household { Day, Household, Night, Season }
import ./miles { Percent }

part energy_by_day

// Electricity, as the weighted distance that it would cover in mild weather. To keep it whole,
// that's multiplied by the percent of the range that winter leaves, and by the household's
// `energy_parts`.
pub type Draw = Int where 0 <= it <= driving.longest_year * 100 * 100 * household.most_energy_parts

pub data Energy {
  fuel: Weighted,
  at_home: Draw,
  on_nights_away: Draw,
  at_work: Draw,
  at_stops: Draw,
}

pub fn in_a_year(car: Car, home: Household) -> Energy {
  claim never panics
  claim terminates

  spec year = driving.split_year(car, home)
  spec in_winter = driving.split_season(car, home, :winter).electric
  spec overnight = result.at_home + result.on_nights_away
  claim result.fuel == year.fuel
  claim (overnight + result.at_work + result.at_stops > 0) == (year.electric > 0)
  claim home.only_when_it_pays or (overnight > 0) == (year.electric > 0)

  // Every kWh that the year's electric miles take is charged exactly once.
  claim overnight + result.at_work + result.at_stops
    == ((year.electric - in_winter) * (100 - home.winter_loss) + in_winter * 100)
      * home.energy_parts()

  // Each place supplies just the charges that are taken there.
  claim result.at_home == overnight_all_year(:at_home, car, home)
  claim result.on_nights_away == overnight_all_year(:elsewhere, car, home)
  claim result.at_work == daytime_on(:commute, car, home)
  claim result.at_stops == daytime_on(:trip, car, home)

  // While every charge is taken, the share at home is a share of the overnight kWh too.
  claim home.only_when_it_pays or result.at_home * 100 == overnight * home.home_share

  commutes = on_days(:commute, car, home)
  others = on_days(:other, car, home)
  trips = on_days(:trip, car, home)
  Energy {
    fuel: commutes.fuel + others.fuel + trips.fuel,
    at_home: commutes.at_home + others.at_home + trips.at_home,
    on_nights_away: commutes.on_nights_away + others.on_nights_away + trips.on_nights_away,
    at_work: commutes.daytime,
    at_stops: trips.daytime,
  }
}

spec fn overnight_all_year(night: Night, car: Car, home: Household) -> Int {
  overnight_on(:commute, night, car, home)
    + overnight_on(:other, night, car, home)
    + overnight_on(:trip, night, car, home)
}

spec fn overnight_on(day: Day, night: Night, car: Car, home: Household) -> Int {
  opaque

  used(car, home, day, :mild, night).overnight + used(car, home, day, :winter, night).overnight
}

spec fn daytime_on(day: Day, car: Car, home: Household) -> Int {
  opaque

  used(car, home, day, :mild, :at_home).daytime
    + used(car, home, day, :winter, :at_home).daytime
    + used(car, home, day, :mild, :elsewhere).daytime
    + used(car, home, day, :winter, :elsewhere).daytime
}

data DaysEnergy { fuel: Weighted, at_home: Draw, on_nights_away: Draw, daytime: Draw }

// All the days of one kind.
fn on_days(day: Day, car: Car, home: Household) -> DaysEnergy {
  claim never panics
  claim terminates

  spec in_mild = driving.split_days(car, home, day, :mild)
  spec in_winter = driving.split_days(car, home, day, :winter)
  spec overnight = result.at_home + result.on_nights_away
  claim result.fuel == in_mild.fuel + in_winter.fuel
  claim home.only_when_it_pays or (overnight > 0) == (in_mild.electric + in_winter.electric > 0)
  claim result.at_home == overnight_on(day, :at_home, car, home)
  claim result.on_nights_away == overnight_on(day, :elsewhere, car, home)
  claim result.daytime == daytime_on(day, car, home)
  claim home.only_when_it_pays or result.daytime == overnight * (home.charges(day) - 1)
  claim home.only_when_it_pays or result.at_home * 100 == overnight * home.home_share
  claim if home.charges(day) == 1 { result.daytime == 0 }
  claim if home.days_a_year(day) == 0 or home.distance(day) == 0 { overnight == 0 }
  claim overnight + result.daytime
    == (in_mild.electric * (100 - home.winter_loss) + in_winter.electric * 100)
      * home.energy_parts()

  // These keep a year's sums within their types.
  spec longest = home.days_a_year(day) * driving.longest_day * 100
  claim result.fuel <= longest
  claim overnight + result.daytime <= longest * 100 * household.most_energy_parts

  mild = used(car, home, day, :mild, :at_home)
  winter = used(car, home, day, :winter, :at_home)
  mild_away = used(car, home, day, :mild, :elsewhere)
  winter_away = used(car, home, day, :winter, :elsewhere)
  proof {
    // Both seasons share their nights alike.
    nights_are_shared(car, home, day, :mild)
    nights_are_shared(car, home, day, :winter)
  }

  DaysEnergy {
    fuel: mild.fuel + winter.fuel + mild_away.fuel + winter_away.fuel,
    at_home: mild.overnight + winter.overnight,
    on_nights_away: mild_away.overnight + winter_away.overnight,
    daytime: mild.daytime + winter.daytime + mild_away.daytime + winter_away.daytime,
  }
}

proof fn nights_are_shared(car: Car, home: Household, day: Day, season: Season) {
  spec at_home = used(car, home, day, season, :at_home).overnight
  spec away = used(car, home, day, season, :elsewhere).overnight
  claim home.only_when_it_pays or at_home * 100 == (at_home + away) * home.home_share

  // Both are multiples of one amount.
  night_has_its_share(car, home, day, season, :at_home)
  night_has_its_share(car, home, day, season, :elsewhere)
}

proof fn night_has_its_share(car: Car, home: Household, day: Day, season: Season, night: Night) {
  claim home.only_when_it_pays
    or used(car, home, day, season, night).overnight
      == for_one_percent(car, home, day, season) * home.share_of(night)
}

// What's charged overnight for each percent of the nights, if every charge is taken. Only a proof
// uses this, so it has its own copy of `miles.on_battery`'s formula.
spec fn for_one_percent(car: Car, home: Household, day: Day, season: Season) -> Int {
  opaque

  electric = min(home.distance(day), home.charges(day) * driving.range_in(season, car, home))
  electric * home.days_in(day, season) * draw_of_a_mile(season, home) * home.parts_per_charge(day)
}

data Used { fuel: Weighted, overnight: Draw, daytime: Draw }

// All the days for which a car makes one choice.
fn used(car: Car, home: Household, day: Day, season: Season, night: Night) -> Used {
  claim never panics
  claim terminates

  spec exact = driving.split_day(car, home, day, season, night)
  spec days = home.weight(day, season, night)
  spec drawn = result.overnight + result.daytime
  claim result.fuel == exact.fuel * days
  claim drawn == exact.electric * days * draw_of_a_mile(season, home) * home.energy_parts()

  // Each charge that's taken supplies an equal part, and one that's skipped supplies none.
  spec taken = driving.way_taken(car, home, day, season, night)
  claim match taken {
    :every_charge => result.daytime == result.overnight * (home.charges(day) - 1)
    :overnight_only => result.daytime == 0
    :daytime_only => result.overnight == 0
    :no_charge => drawn == 0
  }

  spec each_part = exact.electric * days * draw_of_a_mile(season, home) * home.parts_per_charge(day)
  claim result.overnight == each_part * taken.overnight_parts(home.charges(day))
  claim if home.charges(day) == 1 { result.daytime == 0 }

  // These keep a year's sums within their types.
  claim result.fuel <= days * driving.longest_day
  claim drawn <= days * driving.longest_day * 100 * household.most_energy_parts

  way = driving.way_taken(car, home, day, season, night)
  (distance, entered) = (home.distance(day), home.charges(day))
  electric = miles.on_battery(distance, way.charges(entered), driving.range_in(season, car, home))
  weight = home.weight(day, season, night)
  whole = electric * weight * draw_of_a_mile(season, home)
  one_part = whole * home.parts_per_charge(day)
  prove whole <= weight * driving.longest_day * 100
  prove one_part * entered == whole * home.energy_parts()
  prove whole * home.energy_parts() <= whole * household.most_energy_parts
  prove 0 <= one_part * way.overnight_parts(entered) <= one_part * entered
  Used {
    fuel: (distance - electric) * weight,
    overnight: one_part * way.overnight_parts(entered),
    daytime: one_part * (entered - way.overnight_parts(entered)),
  }
}

// In winter a full battery holds the same and covers fewer miles, so each of them takes more.
fn draw_of_a_mile(season: Season, home: Household) -> Percent {
  if season == :winter { 100 } else { 100 - home.winter_loss }
}

// What a year's driving takes: its fuel miles, and its electricity by when that's charged.
import ./car { Car }
import ./driving { YearlyDistance }
import ./household { Day, Household }

// Electricity, as the distance that it would cover in mild weather. To keep it whole, that's
// multiplied by the percent of the range that winter leaves, and by the household's `energy_parts`.
pub type Draw = Int where 0 <= it <= driving.longest_year * 100 * household.most_energy_parts

pub data Energy { fuel: YearlyDistance, overnight: Draw, at_work: Draw, at_stops: Draw }

pub fn in_a_year(car: Car, home: Household) -> Energy {
  claim never panics
  claim terminates

  spec year = driving.split_year(car, home)
  spec in_winter = driving.split_season(car, home, :winter).electric
  claim result.fuel == year.fuel
  claim (result.overnight > 0) == (year.electric > 0)

  // Every kWh that the year's electric miles take is charged exactly once.
  claim result.overnight + result.at_work + result.at_stops
    == ((year.electric - in_winter) * (100 - home.winter_loss) + in_winter * 100)
      * home.energy_parts()

  // Each of a day's charges supplies an equal part, and just one of them is overnight.
  claim result.overnight == Day.all.sum(day => from_one_charge(day, car, home))
  claim result.at_work == from_one_charge(:commute, car, home) * (home.commute_charges - 1)
  claim result.at_stops == from_one_charge(:trip, car, home) * home.trip_stops

  commutes = on_days(:commute, car, home)
  others = on_days(:other, car, home)
  trips = on_days(:trip, car, home)
  Energy {
    fuel: commutes.fuel + others.fuel + trips.fuel,
    overnight: commutes.overnight + others.overnight + trips.overnight,
    at_work: commutes.daytime,
    at_stops: trips.daytime,
  }
}

spec fn from_one_charge(day: Day, car: Car, home: Household) -> Int {
  opaque

  mild = driving.split_days(car, home, day, :mild).electric
  winter = driving.split_days(car, home, day, :winter).electric
  (mild * (100 - home.winter_loss) + winter * 100) * home.parts_per_charge(day)
}

data DaysEnergy { fuel: YearlyDistance, overnight: Draw, daytime: Draw }

// All the days of one kind.
fn on_days(day: Day, car: Car, home: Household) -> DaysEnergy {
  claim never panics
  claim terminates

  spec in_mild = driving.split_days(car, home, day, :mild)
  spec in_winter = driving.split_days(car, home, day, :winter)
  claim result.fuel == in_mild.fuel + in_winter.fuel
  claim (result.overnight > 0) == (in_mild.electric + in_winter.electric > 0)
  claim result.overnight == from_one_charge(day, car, home)
  claim result.daytime == result.overnight * (home.charges(day) - 1)
  claim result.overnight + result.daytime
    == (in_mild.electric * (100 - home.winter_loss) + in_winter.electric * 100)
      * home.energy_parts()

  // These keep a year's sums within their types.
  spec longest = home.days_a_year(day) * driving.longest_day
  claim result.fuel <= longest
  claim result.overnight + result.daytime <= longest * 100 * household.most_energy_parts

  mild = driving.split_days(car, home, day, :mild)
  winter = driving.split_days(car, home, day, :winter)

  // In winter a full battery holds the same and covers fewer miles, so each of them takes more.
  one_part = mild.electric * (100 - home.winter_loss) + winter.electric * 100
  one_charge = one_part * home.parts_per_charge(day)
  prove one_charge * home.charges(day) == one_part * home.energy_parts()
  prove one_part * home.energy_parts() <= one_part * household.most_energy_parts
  DaysEnergy {
    fuel: mild.fuel + winter.fuel,
    overnight: one_charge,
    daytime: one_charge * (home.charges(day) - 1),
  }
}

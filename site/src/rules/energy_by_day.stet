// The proof that a year's energy costs what its days do, as they're priced when a car chooses.
part of energy

// What a year's energy costs in a tenth of a year, over the divisor of Costs.
pub spec fn running_cost(car: Car, home: Household) -> Int {
  opaque

  yearly_cost_of_kind(car, home, :commute)
    + yearly_cost_of_kind(car, home, :other)
    + yearly_cost_of_kind(car, home, :trip)
}

// The part that comes from one kind of day, in both seasons and after both kinds of night.
pub spec fn yearly_cost_of_kind(car: Car, home: Household, day: Day) -> Int {
  opaque

  cost_of_like_days(car, home, day, :mild, :at_home)
    + cost_of_like_days(car, home, day, :mild, :elsewhere)
    + cost_of_like_days(car, home, day, :winter, :at_home)
    + cost_of_like_days(car, home, day, :winter, :elsewhere)
}

// The part from the days that share a kind, a season and a night, and so take the same charges.
pub spec fn cost_of_like_days(
  car: Car,
  home: Household,
  day: Day,
  season: Season,
  night: Night,
) -> Int {
  opaque

  scale(home, day, season, night) * cost_of_one_day(car, home, day, season, night)
}

// Just one of those days, in the unit of `Drive.cost`.
pub spec fn cost_of_one_day(
  car: Car,
  home: Household,
  day: Day,
  season: Season,
  night: Night,
) -> Int {
  opaque

  driving.drive(car, home, day, season, night)
    .cost(driving.way_taken(car, home, day, season, night))
}

// This counts the days, and brings their cost to a common unit.
pub spec fn scale(home: Household, day: Day, season: Season, night: Night) -> Int {
  opaque

  claim result >= 0

  home.share_of(night) * scale_of_a_percent(home, day, season)
}

pub spec fn scale_of_a_percent(home: Household, day: Day, season: Season) -> Int {
  opaque

  home.days_in(day, season) * draw_of_a_mile(season, home) * home.parts_per_charge(day)
}

// The cost of some fuel miles, and of electricity that's been multiplied by its prices.
pub spec fn priced(fuel: Int, charged: Int, car: Car, home: Household) -> Int {
  opaque

  fuel * home.fuel_price * (100 - home.winter_loss) * home.energy_parts() * 100_000
    + charged * car.consumption * car.mpg
}

pub spec fn Energy.cost(self, car: Car, home: Household) -> Int {
  opaque

  charged = @at_home * home.home_price
    + @at_work * home.work_price
    + (@on_nights_away + @at_stops) * home.away_price
  priced(@fuel, charged, car, home)
}

spec fn DaysEnergy.cost(self, car: Car, home: Household, day: Day) -> Int {
  opaque

  charged = @at_home * home.home_price
    + @on_nights_away * home.away_price
    + @daytime * home.daytime_price(day)
  priced(@fuel, charged, car, home)
}

spec fn Used.cost(self, car: Car, home: Household, day: Day, night: Night) -> Int {
  opaque

  charged = @overnight * home.overnight_price(night) + @daytime * home.daytime_price(day)
  priced(@fuel, charged, car, home)
}

pub proof fn year_costs_its_days(car: Car, home: Household) {
  claim running_cost(car, home) == in_a_year(car, home).cost(car, home)

  // It holds of each kind of day, and costs add up.
  kind_costs_its_days(car, home, :commute)
  kind_costs_its_days(car, home, :other)
  kind_costs_its_days(car, home, :trip)
  commutes = on_days(:commute, car, home)
  others = on_days(:other, car, home)
  trips = on_days(:trip, car, home)
  three_costs_add_up(commutes, others, trips, in_a_year(car, home), car, home)
}

proof fn three_costs_add_up(
  commutes: DaysEnergy,
  others: DaysEnergy,
  trips: DaysEnergy,
  year: Energy,
  car: Car,
  home: Household,
) {
  require year.fuel == commutes.fuel + others.fuel + trips.fuel
  require year.at_home == commutes.at_home + others.at_home + trips.at_home
  require year.on_nights_away
    == commutes.on_nights_away + others.on_nights_away + trips.on_nights_away
  require year.at_work == commutes.daytime
    and year.at_stops == trips.daytime
    and others.daytime == 0
  claim year.cost(car, home)
    == commutes.cost(car, home, :commute)
      + others.cost(car, home, :other)
      + trips.cost(car, home, :trip)
}

proof fn kind_costs_its_days(car: Car, home: Household, day: Day) {
  spec days = on_days(day, car, home)
  claim yearly_cost_of_kind(car, home, day) == days.cost(car, home, day)

  // It holds of each season and night, and costs add up.
  like_days_cost_what_they_use(car, home, day, :mild, :at_home)
  like_days_cost_what_they_use(car, home, day, :mild, :elsewhere)
  like_days_cost_what_they_use(car, home, day, :winter, :at_home)
  like_days_cost_what_they_use(car, home, day, :winter, :elsewhere)
  four_costs_add_up(
    used(car, home, day, :mild, :at_home),
    used(car, home, day, :winter, :at_home),
    used(car, home, day, :mild, :elsewhere),
    used(car, home, day, :winter, :elsewhere),
    days,
    car,
    home,
    day,
  )
}

proof fn four_costs_add_up(
  mild: Used,
  winter: Used,
  mild_away: Used,
  winter_away: Used,
  days: DaysEnergy,
  car: Car,
  home: Household,
  day: Day,
) {
  require days.fuel == mild.fuel + winter.fuel + mild_away.fuel + winter_away.fuel
  require days.at_home == mild.overnight + winter.overnight
  require days.on_nights_away == mild_away.overnight + winter_away.overnight
  require days.daytime == mild.daytime + winter.daytime + mild_away.daytime + winter_away.daytime
  claim days.cost(car, home, day)
    == mild.cost(car, home, day, :at_home)
      + winter.cost(car, home, day, :at_home)
      + mild_away.cost(car, home, day, :elsewhere)
      + winter_away.cost(car, home, day, :elsewhere)
}

proof fn like_days_cost_what_they_use(
  car: Car,
  home: Household,
  day: Day,
  season: Season,
  night: Night,
) {
  spec days = used(car, home, day, season, night)
  claim cost_of_like_days(car, home, day, season, night) == days.cost(car, home, day, night)

  split = driving.split_day(car, home, day, season, night)
  drive = driving.drive(car, home, day, season, night)
  parts = driving.way_taken(car, home, day, season, night).overnight_parts(drive.entered)
  on_fuel = split.fuel * drive.entered * drive.fuel_rate
  overnight = split.electric * parts
  daytime = split.electric * (drive.entered - parts)
  prove cost_of_one_day(car, home, day, season, night)
    == on_fuel + overnight * drive.overnight_rate + daytime * drive.daytime_rate
  draws_in_scale(car, home, day, season, night)
  rates_match_prices(days, split.fuel, overnight, daytime, car, home, day, season, night)
}

proof fn draws_in_scale(car: Car, home: Household, day: Day, season: Season, night: Night) {
  spec days = used(car, home, day, season, night)
  spec electric = driving.split_day(car, home, day, season, night).electric
  spec parts = driving.way_taken(car, home, day, season, night).overnight_parts(home.charges(day))
  spec times = scale(home, day, season, night)
  claim days.overnight == times * electric * parts
  claim days.overnight + days.daytime == times * electric * home.charges(day)

  prove times
    == home.weight(day, season, night) * draw_of_a_mile(season, home) * home.parts_per_charge(day)
}

proof fn rates_match_prices(
  days: Used,
  fuel: Int,
  overnight: Int,
  daytime: Int,
  car: Car,
  home: Household,
  day: Day,
  season: Season,
  night: Night,
) {
  spec times = scale(home, day, season, night)
  spec drive = driving.drive(car, home, day, season, night)

  require days.fuel == fuel * home.weight(day, season, night)
  require days.overnight == times * overnight and days.daytime == times * daytime

  claim days.cost(car, home, day, night)
    == times * (
      fuel * drive.entered * drive.fuel_rate + overnight * drive.overnight_rate
        + daytime * drive.daytime_rate
    )

  prove draw_of_a_mile(season, home) * drive.fuel_rate
    == home.fuel_price * (100 - home.winter_loss) * 100_000
  prove priced(days.fuel, 0, car, home) == times * fuel * drive.entered * drive.fuel_rate
}

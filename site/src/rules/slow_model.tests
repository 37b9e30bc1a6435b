// A slow model, which drives through the year one charge at a time with a battery measured in kWh.
// It reads only the numbers that were entered. If it called any of the rules, it would share their
// mistakes.
import ./car { Car }
import ./household { Household }

pub data Year {
  electric_miles: F64 = 0.0,
  fuel_miles: F64 = 0.0,
  kwh_at_home: F64 = 0.0,
  kwh_at_work: F64 = 0.0,
  kwh_elsewhere: F64 = 0.0,
}

data Routine { days: Int, miles: Int, stops: Int, stops_at_work: Bool = false }

fn routines(home: Household) -> List<Routine> {
  var commutes = 52 * home.commute_days
  var days_off = 365 - commutes
  for _ in 0..home.trips {
    if days_off > 0 { days_off -= 1 } else { commutes -= 1 }
  }

  [
    Routine {
      days: commutes,
      miles: home.commute_miles,
      stops: home.commute_charges - 1,
      stops_at_work: true,
    },
    Routine { days: days_off, miles: home.other_miles, stops: 0 },
    Routine { days: home.trips, miles: home.trip_miles, stops: home.trip_stops },
  ]
}

type Place = home | work | elsewhere

pub fn drive_year(car: Car, home: Household) -> Year {
  share = F64(home.home_share) / 100.0
  var year = Year {}
  for routine in routines(home) {
    winter_days = (F64(routine.days * home.winter_months) / 12.0).round()
    for day in 0..routine.days {
      loss = if F64(day) < winter_days { F64(home.winter_loss) / 100.0 } else { 0.0 }
      year.add(best_day(routine, :home, loss, car, home), share)
      year.add(best_day(routine, :elsewhere, loss, car, home), 1.0 - share)
    }
  }

  year
}

fn best_day(routine: Routine, night: Place, loss: F64, car: Car, home: Household) -> Year {
  stop = if routine.stops_at_work { Place.work } else { Place.elsewhere }
  all = List.filled_by(routine.stops + 1, charge => if charge == 0 { night } else { stop })
  var best = drive_day(routine.miles, all, loss, car)
  if not home.only_when_it_pays { return best }
  for charges in [all[..1], all[1..], all[..0]] {
    day = drive_day(routine.miles, charges, loss, car)

    // A float's error mustn't break a tie.
    if day.dollars(car, home) < best.dollars(car, home) * (1.0 - 1e-13) - 1e-13 { best = day }
  }

  best
}

fn drive_day(miles: Int, charges: [Place], loss: F64, car: Car) -> Year {
  kwh_per_mile = F64(car.consumption) / 1000.0
  battery = if car.plugs_in { F64(car.range) * kwh_per_mile } else { 0.0 }
  draw = kwh_per_mile / (1.0 - loss)
  if charges.is_empty() { return Year { fuel_miles: F64(miles) } }
  stretch = F64(miles) / F64(charges.size)
  var day = Year {}
  for place in charges {
    used = min(battery, stretch * draw)
    match place {
      :home => day.kwh_at_home += used
      :work => day.kwh_at_work += used
      :elsewhere => day.kwh_elsewhere += used
    }

    day.electric_miles += used / draw
    day.fuel_miles += (stretch * draw - used) / draw
  }

  day
}

fn Year.add(edit self, day: Year, share: F64) {
  @electric_miles += day.electric_miles * share
  @fuel_miles += day.fuel_miles * share
  @kwh_at_home += day.kwh_at_home * share
  @kwh_at_work += day.kwh_at_work * share
  @kwh_elsewhere += day.kwh_elsewhere * share
}

fn Year.dollars(self, car: Car, home: Household) -> F64 {
  @fuel_dollars(car, home) + @charging_dollars(home)
}

pub fn Year.fuel_dollars(self, car: Car, home: Household) -> F64 {
  gallons = @fuel_miles / (F64(car.mpg) / 10.0)
  gallons * F64(home.fuel_price) / 100.0
}

pub fn Year.charging_dollars(self, home: Household) -> F64 {
  tenths_of_cents = @kwh_at_home * F64(home.home_price)
    + @kwh_at_work * F64(home.work_price)
    + @kwh_elsewhere * F64(home.away_price)
  tenths_of_cents / 1000.0
}

// Takes the same share off the car's value for each tenth of a year.
pub fn lost_dollars(age: Int, car: Car, home: Household) -> F64 {
  if car.resale >= car.price { return 0.0 }
  share_kept = (F64(car.resale) / F64(car.price)).pow(0.1 / F64(home.resale_year))
  var value = F64(car.price)
  for _ in 0..age { value *= share_kept }

  F64(car.price) - value
}

// A slow model, which drives through the year one charge at a time with a battery measured in kWh.
// It reads only the numbers that were entered. If it called any of the rules, it would share their
// mistakes.
import ./car { Car }
import ./household { Household }

pub data Year {
  electric_miles: F64 = 0.0,
  fuel_miles: F64 = 0.0,
  kwh_at_home: F64 = 0.0,
  kwh_at_work: F64 = 0.0,
  kwh_elsewhere: F64 = 0.0,
}

data Routine { days: Int, miles: Int, stops: Int, stops_at_work: Bool = false }

fn routines(home: Household) -> List<Routine> {
  var commutes = 52 * home.commute_days
  var days_off = 365 - commutes
  for _ in 0..home.trips {
    if days_off > 0 { days_off -= 1 } else { commutes -= 1 }
  }

  [
    Routine {
      days: commutes,
      miles: home.commute_miles,
      stops: home.commute_charges - 1,
      stops_at_work: true,
    },
    Routine { days: days_off, miles: home.other_miles, stops: 0 },
    Routine { days: home.trips, miles: home.trip_miles, stops: home.trip_stops },
  ]
}

pub fn drive_year(car: Car, home: Household) -> Year {
  kwh_per_mile = F64(car.consumption) / 1000.0
  battery = if car.plugs_in { F64(car.range) * kwh_per_mile } else { 0.0 }
  var year = Year {}
  for routine in routines(home) {
    stretch = F64(routine.miles) / F64(routine.stops + 1)
    winter_days = (F64(routine.days * home.winter_months) / 12.0).round()
    for day in 0..routine.days {
      loss = if F64(day) < winter_days { F64(home.winter_loss) / 100.0 } else { 0.0 }
      draw = kwh_per_mile / (1.0 - loss)
      for charge in 0..=routine.stops {
        used = min(battery, stretch * draw)

        // Only a day's first charge is overnight, so only that one can be at home.
        at_home = if charge == 0 { used * F64(home.home_share) / 100.0 } else { 0.0 }
        at_work = if charge > 0 and routine.stops_at_work { used } else { 0.0 }
        year.kwh_at_home += at_home
        year.kwh_at_work += at_work
        year.kwh_elsewhere += used - at_home - at_work
        year.electric_miles += used / draw
        year.fuel_miles += stretch - used / draw
      }
    }
  }

  year
}

pub fn Year.fuel_dollars(self, car: Car, home: Household) -> F64 {
  gallons = @fuel_miles / (F64(car.mpg) / 10.0)
  gallons * F64(home.fuel_price) / 100.0
}

pub fn Year.charging_dollars(self, home: Household) -> F64 {
  tenths_of_cents = @kwh_at_home * F64(home.home_price)
    + @kwh_at_work * F64(home.work_price)
    + @kwh_elsewhere * F64(home.away_price)
  tenths_of_cents / 1000.0
}

// Takes the same share off the car's value for each tenth of a year.
pub fn lost_dollars(age: Int, car: Car, home: Household) -> F64 {
  if car.resale >= car.price { return 0.0 }
  share_kept = (F64(car.resale) / F64(car.price)).pow(0.1 / F64(home.resale_year))
  var value = F64(car.price)
  for _ in 0..age { value *= share_kept }

  F64(car.price) - value
}

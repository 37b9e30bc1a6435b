// How a household is read from the browser's storage, or from a link.
part of household

pub Household is Json {
  version = 2

  // A charge at work used to be priced as elsewhere, so this leaves every bill as it was.
  fn upgrade(take old: HouseholdV1) -> Household {
    Household {
      commute_miles: old.commute_miles,
      commute_days: old.commute_days,
      commute_charges: old.commute_charges,
      other_miles: old.other_miles,
      trips: old.trips,
      trip_miles: old.trip_miles,
      trip_stops: old.trip_stops,
      fuel_price: old.fuel_price,
      home_price: old.home_price,
      work_price: old.away_price,
      away_price: old.away_price,
      home_share: old.home_share,
      winter_months: old.winter_months,
      winter_loss: old.winter_loss,
      years_kept: old.years_kept,
      resale_year: old.resale_year,
    }
  }
}

// A household from before work had a price of its own.
data HouseholdV1 {
  commute_miles: Int where 0 <= it <= 200 = 36,
  commute_days: Int where 0 <= it <= 7 = 5,
  commute_charges: Int where 1 <= it <= 2 = 1,
  other_miles: Int where 0 <= it <= 200 = 15,
  trips: Int where 0 <= it <= 52 = 6,
  trip_miles: Int where 0 <= it <= 2000 = 400,
  trip_stops: Int where 0 <= it <= 10 = 0,
  fuel_price: Int where 0 <= it <= 1000 = 360,
  home_price: Int where 0 <= it <= 800 = 130,
  away_price: Int where 0 <= it <= 1200 = 420,
  home_share: Percent = 90,
  winter_months: Int where 0 <= it <= 12 = 4,
  winter_loss: Int where 0 <= it <= 80 = 25,
  years_kept: Age where it >= 10 = 100,
  resale_year: Int where 1 <= it <= 20 = 5,
}

pub HouseholdV1 is Json

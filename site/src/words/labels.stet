// What the page calls each input, each kind of day and each car.
import ../rules/comparison { Comparison }
import ../rules/household { Day, Night, Season }
import ../rules/inputs { CarInput, HomeInput, Input, Side }
import ./units { Unit }

table home_wording(input: HomeInput) -> (Str, Unit) {
  :commute_miles   => ("Daily commute", :miles)
  :commute_days    => ("Commutes a week", :days)
  :commute_charges => ("Charges on a commute", :charges)
  :other_miles     => ("Driving on other days", :miles)
  :trips           => ("Long trips a year", :trips)
  :trip_miles      => ("Length of a trip", :miles)
  :trip_stops      => ("Charging stops on a trip", :stops)
  :fuel_price      => ("Fuel price", :per_gallon)
  :home_price      => ("Electricity at home", :per_kwh)
  :work_price      => ("Electricity at work", :per_kwh)
  :away_price      => ("Electricity elsewhere", :per_kwh)
  :home_share      => ("Share charged at home", :percent)
  :winter_months   => ("Length of winter", :months)
  :winter_loss     => ("Winter range loss", :percent)
  :years_kept      => ("Years you’ll keep it", :years)
  :resale_year     => ("Age for resale values", :whole_years)
}

table car_wording(input: CarInput) -> (Str, Unit) {
  :price       => ("Price", :dollars)
  :resale      => ("Resale value", :dollars)
  :upkeep      => ("Yearly upkeep", :dollars)
  :mpg         => ("Fuel economy", :mpg)
  :range       => ("Electric range", :miles)
  :consumption => ("Energy per 100 miles", :kwh)
}

fn wording(input: Input) -> (Str, Unit) {
  match input {
    :home(field) => home_wording(field)
    :car(_, field) => car_wording(field)
  }
}

pub fn unit(input: Input) -> Unit { wording(input).1 }

pub fn allowed_range(input: Input) -> Text {
  unit(input).span(input.limits().low, input.limits().high)
}

pub fn short_label(input: Input) -> Text { wording(input).0 }

// A label that says whose input it is.
pub fn label(pair: Comparison, input: Input) -> Text {
  :car(side, _) = input else return short_label(input)
  "{car_name(pair, side)}: {short_label(input)}"
}

pub table hint(input: Input) -> Str {
  :home(:commute_miles)   => "There and back, with errands"
  :home(:commute_charges) => "2 if you also plug in at work"
  :home(:other_miles)     => "On each day off"
  :home(:trip_miles)      => "There and back"
  :home(:away_price)      => "At public chargers"
  :home(:home_share)      => "Of your overnight charging"
  :home(:resale_year)     => "When the values below apply"
  :car(_, :price)         => "With taxes, after rebates"
  :car(_, :upkeep)        => "Servicing, fees and so on"
  :car(_, :mpg)           => "While it runs on fuel"
  else                    => ""
}

pub table day_name(day: Day) -> Str {
  :commute => "Commuting days"
  :other   => "Other days"
  :trip    => "Long trips"
}

pub table season_name(season: Season) -> Str {
  :mild   => "Mild"
  :winter => "Winter"
}

pub table night_name(night: Night) -> Str {
  :at_home   => "Nights at home"
  :elsewhere => "Nights elsewhere"
}

// A car keeps its color when the two change places. Gray is for neither car.
pub type Paint = orange | teal | gray

pub fn paint(pair: Comparison, side: Side?) -> Paint {
  if side is none { return :gray }
  if (side == :first) != pair.is_swapped { :orange } else { :teal }
}

// Two cars that have the same name are told apart by their colors.
pub fn car_name(pair: Comparison, side: Side) -> Text {
  name = own_name(pair, side)
  if name == own_name(pair, side.other()) { "{name} ({paint(pair, side).name})" } else { name }
}

fn own_name(pair: Comparison, side: Side) -> Text {
  car = pair.car(side)
  if not car.name.is_blank() { return car.name.trim() }
  if car.plugs_in { "Plug-in hybrid" } else { "Gasoline car" }
}

pub proof fn order_changes_no_name_or_color(pair: Comparison, side: Side) {
  claim paint(pair.swapped(), side.other()) == paint(pair, side)
  claim car_name(pair.swapped(), side.other()) == car_name(pair, side)
}

pub proof fn each_car_has_its_own_color(pair: Comparison, side: Side) {
  claim paint(pair, side) != paint(pair, side.other()) and paint(pair, side) != paint(pair, none)
}

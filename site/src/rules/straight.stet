// The proof that a car's energy cost is a straight line in a price, an efficiency or the share at
// home, between any two values at which it takes the same charges.
//
// Each way's cost is a straight line. So one that's cheapest at both ends is cheapest in between.
import ./car { Car }
import ./charging { Drive, Way }
import ./driving
import ./energy
import ./household { Day, Household, Night, Season }

// How far an input moves from a low value to a middle one, and from there to a high one.
pub spec data Steps { to_middle: Int, to_high: Int } where to_middle > 0 and to_high > 0

// Whether three amounts, taken at those values, lie on a straight line.
pub spec fn Steps.line_up(self, low: Int, middle: Int, high: Int) -> Bool {
  (middle - low) * @to_high == (high - middle) * @to_middle
}

pub proof fn middle_is_between(steps: Steps, low: Int, middle: Int, high: Int) {
  require steps.line_up(low, middle, high)
  claim (low < middle < high) or (low > middle > high) or (low == middle and middle == high)
}

pub proof fn multiples_line_up(steps: Steps, low: Int, middle: Int, high: Int, factor: Int) {
  require steps.line_up(low, middle, high)
  claim steps.line_up(low * factor, middle * factor, high * factor)
}

pub proof fn products_line_up(steps: Steps, left: (Int, Int, Int), right: (Int, Int, Int)) {
  require steps.line_up(left.0, left.1, left.2) and steps.line_up(right.0, right.1, right.2)
  require (left.0 == left.1 and left.1 == left.2) or (right.0 == right.1 and right.1 == right.2)
  claim steps.line_up(left.0 * right.0, left.1 * right.1, left.2 * right.2)
}

pub spec data Case { car: Car, home: Household }

// They have the same battery and the same days, and may differ in what they pay.
spec fn Case.drives_like(self, other: Case) -> Bool {
  @car.plugs_in == other.car.plugs_in
    and @car.range == other.car.range
    and @home == Household {
      ..other.home,
      fuel_price: @home.fuel_price,
      home_price: @home.home_price,
      work_price: @home.work_price,
      away_price: @home.away_price,
      home_share: @home.home_share,
    }
}

spec fn Case.rate(self, price: Int) -> Int { price * @car.consumption * @car.mpg }

spec fn Case.drive(self, day: Day, season: Season, night: Night) -> Drive {
  opaque

  driving.drive(@car, @home, day, season, night)
}

// One car, at the three values.
pub spec data Trio { steps: Steps, low: Case, middle: Case, high: Case }

pub spec fn Trio.only_rates_move(self) -> Bool {
  opaque

  (low, middle, high) = (@low.home, @middle.home, @high.home)
  @middle.drives_like(@low)
    and @high.drives_like(@low)
    and middle.home_share == low.home_share
    and high.home_share == low.home_share
    and @steps.line_up(low.fuel_price, middle.fuel_price, high.fuel_price)
    and @rates_line_up(low.home_price, middle.home_price, high.home_price)
    and @rates_line_up(low.work_price, middle.work_price, high.work_price)
    and @rates_line_up(low.away_price, middle.away_price, high.away_price)
}

spec fn Trio.rates_line_up(self, low: Int, middle: Int, high: Int) -> Bool {
  @steps.line_up(@low.rate(low), @middle.rate(middle), @high.rate(high))
}

pub proof fn efficiency_moves_only_rates(trio: Trio) {
  require trio.middle.home == trio.low.home and trio.middle.drives_like(trio.low)
  require trio.high.home == trio.low.home and trio.high.drives_like(trio.low)
  require trio.rates_line_up(1, 1, 1)
  claim trio.only_rates_move()
}

pub spec fn Trio.only_share_moves(self) -> Bool {
  opaque

  @middle.car == @low.car
    and @high.car == @low.car
    and @middle.home == Household { ..@low.home, home_share: @middle.home.home_share }
    and @high.home == Household { ..@low.home, home_share: @high.home.home_share }
    and @steps.line_up(@low.home.home_share, @middle.home.home_share, @high.home.home_share)
}

pub spec fn Trio.has_no_bend(self) -> Bool {
  @only_share_moves()
    or (@only_rates_move() and driving.charge_alike(@low.car, @low.home, @high.car, @high.home))
}

pub proof fn running_cost_is_straight(trio: Trio) {
  require trio.has_no_bend()
  claim trio.steps.line_up(
    energy.running_cost(trio.low.car, trio.low.home),
    energy.running_cost(trio.middle.car, trio.middle.home),
    energy.running_cost(trio.high.car, trio.high.home),
  )

  kind_is_straight(trio, :commute)
  kind_is_straight(trio, :other)
  kind_is_straight(trio, :trip)
}

proof fn kind_is_straight(trio: Trio, day: Day) {
  require trio.has_no_bend()
  claim trio.steps.line_up(
    energy.yearly_cost_of_kind(trio.low.car, trio.low.home, day),
    energy.yearly_cost_of_kind(trio.middle.car, trio.middle.home, day),
    energy.yearly_cost_of_kind(trio.high.car, trio.high.home, day),
  )

  like_days_are_straight(trio, day, :mild, :at_home)
  like_days_are_straight(trio, day, :mild, :elsewhere)
  like_days_are_straight(trio, day, :winter, :at_home)
  like_days_are_straight(trio, day, :winter, :elsewhere)
}

proof fn like_days_are_straight(trio: Trio, day: Day, season: Season, night: Night) {
  require trio.has_no_bend()
  claim trio.steps.line_up(
    energy.cost_of_like_days(trio.low.car, trio.low.home, day, season, night),
    energy.cost_of_like_days(trio.middle.car, trio.middle.home, day, season, night),
    energy.cost_of_like_days(trio.high.car, trio.high.home, day, season, night),
  )

  if trio.only_share_moves() {
    share_moves_only_the_scale(trio, day, season, night)
  } else {
    rates_move_no_mile(trio, day, season, night)
    one_day_is_straight(trio, day, season, night)
  }
}

proof fn share_moves_only_the_scale(trio: Trio, day: Day, season: Season, night: Night) {
  require trio.only_share_moves()

  spec cost = energy.cost_of_one_day(trio.low.car, trio.low.home, day, season, night)
  claim energy.cost_of_one_day(trio.middle.car, trio.middle.home, day, season, night) == cost
  claim energy.cost_of_one_day(trio.high.car, trio.high.home, day, season, night) == cost
  claim trio.steps.line_up(
    energy.scale(trio.low.home, day, season, night),
    energy.scale(trio.middle.home, day, season, night),
    energy.scale(trio.high.home, day, season, night),
  )

  (low, middle, high) = (trio.low.home, trio.middle.home, trio.high.home)
  scale = energy.scale_of_a_percent(low, day, season)
  prove energy.scale_of_a_percent(middle, day, season) == scale
  prove energy.scale_of_a_percent(high, day, season) == scale
  multiples_line_up(
    trio.steps,
    low.share_of(night),
    middle.share_of(night),
    high.share_of(night),
    scale,
  )
}

spec fn drives_line_up(steps: Steps, low: Drive, middle: Drive, high: Drive) -> Bool {
  opaque

  (middle.distance, middle.range, middle.entered) == (low.distance, low.range, low.entered)
    and (high.distance, high.range, high.entered) == (low.distance, low.range, low.entered)
    and steps.line_up(low.fuel_rate, middle.fuel_rate, high.fuel_rate)
    and steps.line_up(low.overnight_rate, middle.overnight_rate, high.overnight_rate)
    and steps.line_up(low.daytime_rate, middle.daytime_rate, high.daytime_rate)
}

proof fn rates_move_no_mile(trio: Trio, day: Day, season: Season, night: Night) {
  require trio.only_rates_move()

  spec scale = energy.scale(trio.low.home, day, season, night)
  claim energy.scale(trio.middle.home, day, season, night) == scale
  claim energy.scale(trio.high.home, day, season, night) == scale
  claim drives_line_up(
    trio.steps,
    trio.low.drive(day, season, night),
    trio.middle.drive(day, season, night),
    trio.high.drive(day, season, night),
  )

  (low, middle, high) = (trio.low.home, trio.middle.home, trio.high.home)
  multiples_line_up(
    trio.steps,
    low.fuel_price,
    middle.fuel_price,
    high.fuel_price,
    low.range_left(season),
  )
}

proof fn one_day_is_straight(trio: Trio, day: Day, season: Season, night: Night) {
  require trio.only_rates_move()
  require driving.way_taken(trio.low.car, trio.low.home, day, season, night)
    == driving.way_taken(trio.high.car, trio.high.home, day, season, night)
  claim trio.steps.line_up(
    energy.cost_of_one_day(trio.low.car, trio.low.home, day, season, night),
    energy.cost_of_one_day(trio.middle.car, trio.middle.home, day, season, night),
    energy.cost_of_one_day(trio.high.car, trio.high.home, day, season, night),
  )

  low = trio.low.drive(day, season, night)
  middle = trio.middle.drive(day, season, night)
  high = trio.high.drive(day, season, night)
  way = driving.way_taken(trio.low.car, trio.low.home, day, season, night)
  rates_move_no_mile(trio, day, season, night)
  if trio.low.home.only_when_it_pays { cheapest_way_stays(trio.steps, low, middle, high) }
  prove driving.way_taken(trio.middle.car, trio.middle.home, day, season, night) == way
  way_cost_is_straight(trio.steps, low, middle, high, way)
}

proof fn way_cost_is_straight(steps: Steps, low: Drive, middle: Drive, high: Drive, way: Way) {
  require drives_line_up(steps, low, middle, high)
  claim steps.line_up(low.cost(way), middle.cost(way), high.cost(way))

  miles = miles_of(low, way)
  prove miles_of(middle, way) == miles and miles_of(high, way) == miles
  priced_miles_line_up(steps, low, middle, high, miles)
}

// A day's miles at each of its rates.
spec data Miles { overnight: Int, daytime: Int, fuel: Int }

spec fn Miles.priced(self, drive: Drive) -> Int {
  opaque

  @overnight * drive.overnight_rate + @daytime * drive.daytime_rate + @fuel * drive.fuel_rate
}

// This checks `Drive.cost`, so it has its own copy of `miles.on_battery`'s formula.
spec fn miles_of(drive: Drive, way: Way) -> Miles {
  opaque

  claim result.priced(drive) == drive.cost(way)

  electric = min(drive.distance, way.charges(drive.entered) * drive.range)
  overnight = electric * way.overnight_parts(drive.entered)
  Miles {
    overnight,
    daytime: electric * drive.entered - overnight,
    fuel: (drive.distance - electric) * drive.entered,
  }
}

proof fn priced_miles_line_up(steps: Steps, low: Drive, middle: Drive, high: Drive, miles: Miles) {
  require drives_line_up(steps, low, middle, high)
  claim steps.line_up(miles.priced(low), miles.priced(middle), miles.priced(high))
}

proof fn cheapest_way_stays(steps: Steps, low: Drive, middle: Drive, high: Drive) {
  require drives_line_up(steps, low, middle, high) and low.cheapest_way() == high.cheapest_way()
  claim middle.cheapest_way() == low.cheapest_way()

  (way, rival) = (low.cheapest_way(), middle.cheapest_way())
  way_cost_is_straight(steps, low, middle, high, way)
  way_cost_is_straight(steps, low, middle, high, rival)
  middle_is_between(
    steps,
    low.cost(rival) - low.cost(way),
    middle.cost(rival) - middle.cost(way),
    high.cost(rival) - high.cost(way),
  )
}

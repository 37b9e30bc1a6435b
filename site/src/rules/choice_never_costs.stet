// The proof that giving a car more ways to charge never makes it cost more, exactly or as shown.
import ./car { Car }
import ./charging { Drive, Way }
import ./costs
import ./driving
import ./energy
import ./household { Age, Day, Household, Night, Season }
import ./money { Costs }

spec fn is_no_dearer(after: Costs, before: Costs) -> Bool {
  after.total() * before.divisor <= before.total() * after.divisor
    and after.bill().total <= before.bill().total
}

pub proof fn the_switch_never_costs_more(age: Age, car: Car, home: Household) {
  spec on = Household { ..home, only_when_it_pays: true }
  spec off = Household { ..home, only_when_it_pays: false }
  claim is_no_dearer(costs.costs_at(age, car, on), costs.costs_at(age, car, off))

  total_is_no_dearer(age, car, on, off, 1)
}

pub proof fn a_charge_at_work_never_costs_more(age: Age, car: Car, home: Household) {
  require home.only_when_it_pays

  spec with_work = Household { ..home, commute_charges: 2 }
  spec without = Household { ..home, commute_charges: 1 }
  claim is_no_dearer(costs.costs_at(age, car, with_work), costs.costs_at(age, car, without))

  total_is_no_dearer(age, car, with_work, without, 2)
}

// A second charge on a commute doubles the divisor, and so every amount that's over it.
type Ratio = Int where 1 <= it <= 2

spec fn offers_more(wider: Household, home: Household, ratio: Ratio) -> Bool {
  wider == Household { ..home, only_when_it_pays: true, commute_charges: wider.commute_charges }
    and wider.commute_charges == home.commute_charges * ratio
}

proof fn total_is_no_dearer(age: Age, car: Car, wider: Household, home: Household, ratio: Ratio) {
  require offers_more(wider, home, ratio)
  claim is_no_dearer(costs.costs_at(age, car, wider), costs.costs_at(age, car, home))

  costs.total_adds_up_the_days(age, car, wider)
  costs.total_adds_up_the_days(age, car, home)
  years_are_no_dearer(age, car, wider, home, ratio)
  rounding_keeps_order(costs.costs_at(age, car, wider), costs.costs_at(age, car, home), ratio)
}

proof fn rounding_keeps_order(after: Costs, before: Costs, ratio: Ratio) {
  require after.divisor == before.divisor * ratio and after.total() <= before.total() * ratio
  claim is_no_dearer(after, before) by { cases ratio }
}

proof fn years_are_no_dearer(age: Age, car: Car, wider: Household, home: Household, ratio: Ratio) {
  require offers_more(wider, home, ratio)
  claim costs.divisor_of(car, wider) == costs.divisor_of(car, home) * ratio
  claim costs.total_of(age, car, wider) <= costs.total_of(age, car, home) * ratio

  // No kind of day costs more, so the year doesn't.
  kind_is_no_dearer(car, wider, home, ratio, :commute)
  kind_is_no_dearer(car, wider, home, ratio, :other)
  kind_is_no_dearer(car, wider, home, ratio, :trip)
  prove energy.running_cost(car, wider) <= energy.running_cost(car, home) * ratio
}

proof fn kind_is_no_dearer(car: Car, wider: Household, home: Household, ratio: Ratio, day: Day) {
  require offers_more(wider, home, ratio)
  claim energy.yearly_cost_of_kind(car, wider, day)
    <= energy.yearly_cost_of_kind(car, home, day) * ratio

  like_days_are_no_dearer(car, wider, home, ratio, day, :mild, :at_home)
  like_days_are_no_dearer(car, wider, home, ratio, day, :mild, :elsewhere)
  like_days_are_no_dearer(car, wider, home, ratio, day, :winter, :at_home)
  like_days_are_no_dearer(car, wider, home, ratio, day, :winter, :elsewhere)
}

proof fn like_days_are_no_dearer(
  car: Car,
  wider: Household,
  home: Household,
  ratio: Ratio,
  day: Day,
  season: Season,
  night: Night,
) {
  require offers_more(wider, home, ratio)
  claim energy.cost_of_like_days(car, wider, day, season, night)
    <= energy.cost_of_like_days(car, home, day, season, night) * ratio

  one_day_is_no_dearer(car, wider, home, ratio, day, season, night)
  prove energy.scale(wider, day, season, night)
    == energy.scale(home, day, season, night) * if day == :commute { 1 } else { ratio }
}

// The way that the car took before is still one of its choices.
proof fn one_day_is_no_dearer(
  car: Car,
  wider: Household,
  home: Household,
  ratio: Ratio,
  day: Day,
  season: Season,
  night: Night,
) {
  require offers_more(wider, home, ratio)
  claim energy.cost_of_one_day(car, wider, day, season, night)
    <= energy.cost_of_one_day(car, home, day, season, night)
      * if day == :commute { ratio } else { 1 }

  before = driving.drive(car, home, day, season, night)
  after = driving.drive(car, wider, day, season, night)
  way = driving.way_taken(car, home, day, season, night)
  if day == :commute and ratio == 2 { one_charge_is_still_a_way(before, after, way) }
}

proof fn one_charge_is_still_a_way(before: Drive, after: Drive, way: Way) {
  require before.entered == 1 and after == Drive { ..before, entered: 2 }
  claim before.cost(way) * 2 == after.cost(:overnight_only)
    or before.cost(way) * 2 == after.cost(:no_charge)
}

// Which of one day's charges are worth taking.
import ./miles

// Of two ways that cost the same, the earlier is taken. The daytime charges are the one at work, or
// all of a trip's stops.
pub type Way = every_charge | overnight_only | daytime_only | no_charge

pub type Charges = Int where 0 <= it <= 11

// The charges that were entered for a day, of which the first is overnight.
pub type Entered = Charges where it >= 1

pub fn Way.charges(self, entered: Entered) -> Charges {
  claim result <= entered

  match self {
    :every_charge => entered
    :overnight_only => 1
    :daytime_only => entered - 1
    :no_charge => 0
  }
}

// A day's electricity has a part for each charge entered. This many of them are charged overnight,
// and the rest in the daytime.
pub fn Way.overnight_parts(self, entered: Entered) -> Charges {
  claim result <= entered

  // Each charge that's taken supplies as much as any other, and one that's skipped supplies none.
  claim if self is :every_charge | :overnight_only {
    result * @charges(entered) == entered
  } else {
    result == 0
  }

  match self {
    :every_charge => 1
    :overnight_only => entered
    :daytime_only | :no_charge => 0
  }
}

// What a mile costs. Any unit will do, so long as a day's three rates share it.
pub type Rate = Int where 0 <= it <= 1_000_000_000

// One car's day. Its distances are in hundredths of a mile.
pub data Drive {
  distance: Int where 0 <= it <= 200_000,
  range: Int where 0 <= it <= 15_000,
  entered: Entered,
  fuel_rate: Rate,
  overnight_rate: Rate,
  daytime_rate: Rate,
}

// The day's fuel and electricity. To keep it whole, it's multiplied by the charges entered.
pub fn Drive.cost(self, way: Way) -> Int {
  claim never panics

  electric = miles.on_battery(@distance, way.charges(@entered), @range)
  overnight = way.overnight_parts(@entered)
  electric * (overnight * @overnight_rate + (@entered - overnight) * @daytime_rate)
    + (@distance - electric) * @entered * @fuel_rate
}

pub fn Drive.cheapest_way(self) -> Way {
  claim never panics
  claim every way: Way { @cost(result) <= @cost(way) }
  claim every way: Way { Int(way) >= Int(result) or @cost(way) > @cost(result) }

  (with_all, overnight) = (@cost(:every_charge), @cost(:overnight_only))
  (daytime, with_none) = (@cost(:daytime_only), @cost(:no_charge))
  least = min(min(with_all, overnight), min(daytime, with_none))
  if with_all == least { return :every_charge }
  if overnight == least { return :overnight_only }
  if daytime == least { :daytime_only } else { :no_charge }
}

import random
import ./car { Car, example_gasoline, example_plug_in }
import ./household { Household }
import ./inputs { CarInput }
import ./random_inputs

fn between(value: Int) -> Tie { Tie { from: value, to: value + 1, is_exact: false } }

// Over ten years the hybrid saves 4,056.5 gallons, and costs $12,053 more in other ways.
test "the example ties when fuel costs $2.971" {
  solution = solve(Comparison {}, :home(:fuel_price))
  expect solution.ties == [between(297)]
  expect solution.zones
    == [Zone { from: 0, to: 297, cheaper: :first }, Zone { from: 298, to: 1000, cheaper: :second }]
}

// The gasoline car would need to be paid $145 a year for its upkeep.
test "a tie that lies outside the allowed range isn't reported" {
  pair = Comparison {}.having(:car(:second, :upkeep), 110)
  expect solve(pair, :car(:first, :upkeep)).ties == []
}

test "an exact tie is reported once, even at an end of the range" {
  upkeep = each(0, 1, 900, 9999, 10_000)
  twin = Car { ..example_gasoline, upkeep }
  expect solve(Comparison { first: twin, second: twin }, :car(:first, :upkeep)).ties
    == [Tie { from: upkeep, to: upkeep, is_exact: true }]
}

test "identical cars tie over the whole range" {
  pair = Comparison { first: example_plug_in, second: example_plug_in }
  expect solve(pair, :home(:fuel_price)).ties == [Tie { from: 0, to: 1000, is_exact: true }]
}

// The hybrid has $1 to make up on each commute. It gains 4.58¢ a mile for 42 miles, and then loses
// 5.4¢ a mile. So it draws level at 21.8 miles, and again at 59.1.
test "a hybrid that's thirsty on fuel ties at two lengths of commute" {
  pair = Comparison {
    home: Household { other_miles: 0, trips: 0, winter_months: 0, home_share: 100 },
    first: Car { ..example_gasoline, mpg: 400 },
    second: Car { ..example_gasoline, plugs_in: true, mpg: 250, upkeep: 1160 },
  }

  expect solve(pair, :home(:commute_miles)).ties == [between(21), between(59)]
}

// This covers the steady inputs too, where the search skips most values.
test "each zone names the car that's cheaper all through it" (pair: Comparison, pick: Size) {
  input = pair.inputs()[pick % pair.inputs().size]
  var next = input.limits().low
  for zone in solve(pair, input).zones {
    expect zone.from == next
    next = zone.to + 1
    for part in 0..=50 {
      expect cheaper_at(pair, input, zone.from + (zone.to - zone.from) * part / 50) == zone.cheaper
    }
  }

  expect next == input.limits().high + 1
}

// In the next two, the cars' costs differ by under a millionth of a dollar for each step. When each
// cost was rounded after it was priced, the rounding chose the cheaper car, and made up ties.
test "a car that uses a little more energy ties only where charging is free" {
  pair = Comparison {
    home: Household {
      commute_miles: 0,
      other_miles: 0,
      trips: 1,
      trip_miles: 1,
      home_price: 0,
      away_price: 1,
    },
    first: example_plug_in,
    second: Car { ..example_plug_in, consumption: 341 },
  }

  expect solve(pair, :home(:home_share)).zones
    == [Zone { from: 0, to: 99, cheaper: :first }, Zone { from: 100, to: 100, cheaper: none }]
}

// 13,765 miles at 72.7 mpg are 189.3397524 gallons, and 12,761.5 at 67.4 mpg are 189.3397626.
test "a car that burns a little more fuel ties only where fuel is free" {
  pair = Comparison {
    home: Household { commute_miles: 38, home_price: 0, home_share: 100 },
    first: Car { ..example_gasoline, mpg: 727 },
    second: Car { ..example_gasoline, plugs_in: true, range: 3, mpg: 674 },
  }

  expect solve(pair, :home(:fuel_price)).zones
    == [Zone { from: 0, to: 0, cheaper: none }, Zone { from: 1, to: 1000, cheaper: :first }]
}

// $3.00 a gallon at 30 mpg is 10¢ a mile, and so is 25¢ a kWh at 40 kWh for 100 miles.
test "cars that cost the same for each mile are level at every length of commute" {
  gasoline = Car { ..example_gasoline, mpg: 300 }
  pair = Comparison {
    home: Household { fuel_price: 300, home_price: 250, home_share: 100, winter_months: 0 },
    first: gasoline,
    second: Car { ..gasoline, plugs_in: true, consumption: 400 },
  }

  expect solve(pair, :home(:commute_miles)).ties == [Tie { from: 0, to: 200, is_exact: true }]
}

// A third of a trip's electricity at 15¢ and the rest at 30¢ is 25¢ a kWh too.
test "dividing a trip among three charges makes up no ties" {
  gasoline = Car { ..example_gasoline, mpg: 300 }
  pair = Comparison {
    home: Household {
      commute_miles: 0,
      other_miles: 0,
      trip_stops: 2,
      fuel_price: 300,
      home_price: 150,
      away_price: 300,
      home_share: 100,
      winter_months: 0,
    },
    first: gasoline,
    second: Car { ..gasoline, plugs_in: true, consumption: 400 },
  }

  expect solve(pair, :home(:trip_miles)).ties == [Tie { from: 0, to: 2000, is_exact: true }]
}

// By a separate floating-point model, the costs cross at 7.93 and 11.33 years, and are within a
// dollar or so in between.
test "costs that cross slowly tie just where they cross" {
  pair = Comparison {
    home: Household { fuel_price: 300, home_price: 285 },
    second: Car { ..example_plug_in, price: 31_500, resale: 17_400 },
  }

  expect solve(pair, :home(:years_kept)).ties == [between(79), between(113)]
}

// The gap is a straight line and two curves of steady decay, and starts from zero. Such a sum can
// come back to zero only twice.
test "however close two cars are, the years have at most two ties" (
  more_price: i8,
  more_resale: i8,
  more_upkeep: i8,
) {
  rival = Car {
    ..example_gasoline,
    price: example_gasoline.price + more_price,
    resale: example_gasoline.resale + more_resale,
    upkeep: example_gasoline.upkeep + more_upkeep / 8,
  }

  expect solve(Comparison { second: rival }, :home(:years_kept)).ties.size <= 2
}

// The ties in the next two tests come from a separate floating-point model. Halving finds none of
// them.
test "a dear hybrid that holds its value costs more only from 5 to 9.4 years" {
  pair = Comparison {
    home: Household { fuel_price: 300 },
    second: Car { ..example_plug_in, price: 45_000, resale: 28_100 },
  }

  ties = solve(pair, :home(:years_kept)).ties
  expect ties == [between(49), between(94)]
  expect ties.map(tie => tie.nearest(pair, :home(:years_kept))) == [50, 94]
}

// Solves with the second car's upkeep changed, which brings the two cars close.
fn ties_with_upkeep(upkeep: Int, pair: Comparison, input: Input) -> List<Tie> {
  solve(pair.having(:car(:second, :upkeep), upkeep), input).ties
}

test "other inputs that aren't steady can tie twice too" {
  hard_winter = Comparison { home: Household { winter_loss: 60 } }
  expect ties_with_upkeep(960, hard_winter, :car(:second, :range)) == [between(26), between(73)]

  thrifty = Comparison { first: Car { ..example_gasoline, mpg: 400 } }
  expect ties_with_upkeep(690, thrifty, :home(:other_miles)) == [between(30), between(98)]

  hybrids = Comparison { first: Car { ..example_gasoline, plugs_in: true } }
  expect ties_with_upkeep(330, hybrids, :home(:resale_year)) == [between(1), between(2)]

  one_price = Household { home_price: 159, away_price: 159 }
  long_range = Comparison { ..hybrids, home: one_price }.having(:car(:second, :range), 100)
  expect ties_with_upkeep(440, long_range, :home(:trip_stops)) == [between(0), between(3)]

  short_range = hybrids.having(:car(:first, :range), 20)
  expect ties_with_upkeep(725, short_range, :home(:winter_loss)) == [between(1), between(16)]
}

test "a hybrid that refuels while fuel is cheap ties at two fuel prices" {
  pair = Comparison {
    home: Household { only_when_it_pays: true, home_share: 100 },
    first: Car { ..example_gasoline, mpg: 500 },
    second: Car { ..example_plug_in, price: 31_000, resale: 17_000, upkeep: 850 },
  }

  solution = solve(pair, :home(:fuel_price))
  expect solution.ties.map(tie => tie.nearest(pair, :home(:fuel_price))) == [60, 238]
  expect solution.zones.map(zone => zone.cheaper == :first) == [false, true, false]
}

// A slow model of the solver, which never asks whether an input is steady.
fn try_every_value(pair: Comparison, input: Input) -> Solution {
  var zones = List<Zone>()
  for value in input.limits().low..=input.limits().high {
    cheaper = pair.having(input, value).cheaper()
    if zones.size > 0 and zones[zones.size - 1].cheaper == cheaper {
      zones[zones.size - 1].to = value
    } else {
      zones.push(Zone { from: value, to: value, cheaper })
    }
  }

  var ties = List<Tie>()
  for i, zone in zones {
    if zone.cheaper is none {
      ties.push(Tie { from: zone.from, to: zone.to, is_exact: true })
    } else if i > 0 and zones[i - 1].cheaper is not none {
      ties.push(between(zone.from - 1))
    }
  }

  Solution { input, zones, ties }
}

// Two random cars are seldom close, so this also tries the first against a near twin.
test "the solver agrees with trying every value" (pair: Comparison, pick: Size, field: CarInput) {
  set_time_limit(120s)
  twins = Comparison { ..pair, second: pair.first }
  race = each(pair, twins.having(:car(:second, field), field.get(pair.second)))
  input = race.inputs()[pick % race.inputs().size]
  expect solve(race, input) == try_every_value(race, input)
}

test "it agrees for each of the example's inputs" {
  pair = Comparison { home: Household { only_when_it_pays: each(false, true) } }
  for input in pair.inputs() { expect solve(pair, input) == try_every_value(pair, input) }
}

// Two hybrids that choose their charges, with the upkeep that brings them level if there is one.
fn close_race(seed: Int) -> Comparison {
  var rng = random.new(seed)
  var pair = Comparison { home: Household { only_when_it_pays: true }, first: example_plug_in }
  chosen = pair.inputs().filter(input => input is not :car(_, :price | :resale))
  random_inputs.draw(edit pair, chosen, edit rng)
  tie = solve(pair, :car(:second, :upkeep)).ties.first() else return pair
  pair.having(:car(:second, :upkeep), tie.from)
}

test "it agrees where the cars change their ways, and a price has several ties" {
  set_time_limit(120s)
  var with_several = 0
  for seed in 0..150 {
    pair = close_race(seed)
    for input in pair.inputs() {
      if not input.sways_charging() and input != :home(:home_share) { continue }
      solution = solve(pair, input)
      expect solution == try_every_value(pair, input)
      if solution.ties.size > 1 { with_several += 1 }
    }
  }

  expect with_several >= 20
}

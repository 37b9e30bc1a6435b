import ./car { Car, example_gasoline, example_plug_in }
import ./household { Household }

fn between(value: Int) -> Tie { Tie { from: value, to: value + 1, is_exact: false } }

// Over ten years the hybrid saves 4,056.5 gallons, and costs $12,053 more in other ways.
test "the example ties when fuel costs $2.971" {
  solution = solve(Comparison {}, :home(:fuel_price))
  expect solution.ties == [between(297)]
  expect solution.zones
    == [Zone { from: 0, to: 297, cheaper: :first }, Zone { from: 298, to: 1000, cheaper: :second }]
}

// The gasoline car would need to be paid $145 a year for its upkeep.
test "a tie that lies outside the allowed range isn't reported" {
  pair = Comparison {}.having(:car(:second, :upkeep), 110)
  expect solve(pair, :car(:first, :upkeep)).ties == []
}

test "an exact tie is reported once, even at an end of the range" {
  upkeep = each(0, 1, 900, 9999, 10_000)
  twin = Car { ..example_gasoline, upkeep }
  expect solve(Comparison { first: twin, second: twin }, :car(:first, :upkeep)).ties
    == [Tie { from: upkeep, to: upkeep, is_exact: true }]
}

test "identical cars tie over the whole range" {
  pair = Comparison { first: example_plug_in, second: example_plug_in }
  expect solve(pair, :home(:fuel_price)).ties == [Tie { from: 0, to: 1000, is_exact: true }]
}

// The hybrid has $1 to make up on each commute. It gains 4.58¢ a mile for 42 miles, and then loses
// 5.4¢ a mile. So it draws level at 21.8 miles, and again at 59.1.
test "a hybrid that's thirsty on fuel ties at two lengths of commute" {
  pair = Comparison {
    home: Household { other_miles: 0, trips: 0, winter_months: 0, home_share: 100 },
    first: Car { ..example_gasoline, mpg: 400 },
    second: Car { ..example_gasoline, plugs_in: true, mpg: 250, upkeep: 1160 },
  }

  expect solve(pair, :home(:commute_miles)).ties == [between(21), between(59)]
}

// This covers the steady inputs too, where the search skips most values.
test "each zone names the car that's cheaper all through it" (pair: Comparison, pick: Size) {
  input = pair.inputs()[pick % pair.inputs().size]
  var next = input.limits().low
  for zone in solve(pair, input).zones {
    expect zone.from == next
    next = zone.to + 1
    for part in 0..=50 {
      expect cheaper_at(pair, input, zone.from + (zone.to - zone.from) * part / 50) == zone.cheaper
    }
  }

  expect next == input.limits().high + 1
}

// In the next two, the cars' costs differ by under a millionth of a dollar for each step. When each
// cost was rounded after it was priced, the rounding chose the cheaper car, and made up ties.
test "a car that uses a little more energy ties only where charging is free" {
  pair = Comparison {
    home: Household {
      commute_miles: 0,
      other_miles: 0,
      trips: 1,
      trip_miles: 1,
      home_price: 0,
      away_price: 1,
    },
    first: example_plug_in,
    second: Car { ..example_plug_in, consumption: 341 },
  }

  expect solve(pair, :home(:home_share)).zones
    == [Zone { from: 0, to: 99, cheaper: :first }, Zone { from: 100, to: 100, cheaper: none }]
}

// 13,765 miles at 72.7 mpg are 189.3397524 gallons, and 12,761.5 at 67.4 mpg are 189.3397626.
test "a car that burns a little more fuel ties only where fuel is free" {
  pair = Comparison {
    home: Household { commute_miles: 38, home_price: 0, home_share: 100 },
    first: Car { ..example_gasoline, mpg: 727 },
    second: Car { ..example_gasoline, plugs_in: true, range: 3, mpg: 674 },
  }

  expect solve(pair, :home(:fuel_price)).zones
    == [Zone { from: 0, to: 0, cheaper: none }, Zone { from: 1, to: 1000, cheaper: :first }]
}

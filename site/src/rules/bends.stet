// Where the solver has to take care. A car's cost bends where it changes the charges that it takes,
// and a pair of ties could hide around a bend.
import ./comparison { Comparison }
import ./driving
import ./inputs { Input }

// Whether moving the input could change which charges a car takes.
pub fn can_bend(pair: Comparison, input: Input) -> Bool {
  pair.home.only_when_it_pays and input.sways_charging()
}

// Whether each car takes the same charges at both of these values of a steady input.
pub fn charges_alike_at(pair: Comparison, input: Input, low: Int, high: Int) -> Bool {
  require input.allows(low) and input.allows(high)
  claim never panics
  claim terminates
  claim result or can_bend(pair, input)

  if not can_bend(pair, input) { return true }
  (before, after) = (pair.having(input, low), pair.having(input, high))
  driving.charge_alike(before.first, before.home, after.first, after.home)
    and driving.charge_alike(before.second, before.home, after.second, after.home)
}

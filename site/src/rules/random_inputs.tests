import random
import ./comparison { Comparison }
import ./inputs { Input }

// Gives each of these inputs a value from anywhere in its range.
pub fn draw(edit pair: Comparison, chosen: [Input], edit rng: random.Rng) {
  for input in chosen {
    limits = input.limits()
    pair = pair.having(input, limits.low + rng.below(limits.high - limits.low + 1))
  }
}

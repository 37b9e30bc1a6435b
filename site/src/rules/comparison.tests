test "the example's plug-in hybrid is cheaper, until fuel is" {
  expect Comparison {}.cheaper() == :second
  expect Comparison {}.having(:home(:fuel_price), 200).cheaper() == :first
}

test "neither of two identical cars is cheaper" (car: Car, home: Household) {
  expect Comparison { home, first: car, second: car }.cheaper() is none
}

test "a saving is the dearer car's shown total less the cheaper one's" (
  pair: Comparison,
  age: Age,
) {
  saving = pair.saving_at(age) else Saving { side: :first, dollars: 0 }
  expect saving.dollars
    == pair.dollars_at(age, saving.side.other()) - pair.dollars_at(age, saving.side)
}

test "only a car that plugs in has inputs for its battery" {
  expect Comparison {}.inputs().has(:car(:second, :range))
  expect not Comparison {}.inputs().has(:car(:first, :range))
}

test "each input takes both ends of its range" {
  for input in Comparison {}.inputs() {
    for end in [input.limits().low, input.limits().high] {
      expect Comparison {}.having(input, end).get(input) == end
    }
  }
}

// The proof that the cars' order changes no tie.
part of ties

// These two are the solver's loops written as recursion, so that a lemma can follow both orders
// step by step.
spec fn zone_end(pair: Comparison, input: Input, inside: Int, outside: Int) -> Int {
  require input.limits().low <= inside < outside <= input.limits().high + 1
  decreases outside - inside
  claim inside <= result < outside

  if outside - inside == 1 { return inside }
  next = if input.limits().is_steady { (inside + outside) / 2 } else { inside + 1 }
  if cheaper_at(pair, input, next) == cheaper_at(pair, input, inside) {
    zone_end(pair, input, next, outside)
  } else {
    zone_end(pair, input, inside, next)
  }
}

spec fn ties_from(pair: Comparison, input: Input, from: Int) -> [Tie] {
  require input.limits().low <= from <= input.limits().high + 1
  decreases input.limits().high + 1 - from

  if from > input.limits().high { return [] }
  to = zone_end(pair, input, from, input.limits().high + 1)
  later = ties_from(pair, input, to + 1)
  zone = Zone { from, to, cheaper: cheaper_at(pair, input, from) }
  if tie_at_end(pair, input, zone) is some(tie) { [tie] + later } else { later }
}

// At every value, the same car is cheaper in both orders.
spec fn is_mirrored(pair: Comparison, input: Input) -> Bool {
  input.swapped().limits() == input.limits()
    and every value in input.limits().low..=input.limits().high {
      cheaper_at(pair.swapped(), input.swapped(), value) == cheaper_at(pair, input, value)?.other()
    }
}

proof fn same_zone_end(pair: Comparison, input: Input, inside: Int, outside: Int) {
  require is_mirrored(pair, input)
  require input.limits().low <= inside < outside <= input.limits().high + 1
  decreases outside - inside
  claim zone_end(pair.swapped(), input.swapped(), inside, outside)
    == zone_end(pair, input, inside, outside)

  if outside - inside > 1 {
    next = if input.limits().is_steady { (inside + outside) / 2 } else { inside + 1 }
    same_zone_end(pair, input, next, outside)
    same_zone_end(pair, input, inside, next)
  }
}

proof fn same_ties_from(pair: Comparison, input: Input, from: Int) {
  require is_mirrored(pair, input)
  require input.limits().low <= from <= input.limits().high + 1
  decreases input.limits().high + 1 - from
  claim ties_from(pair.swapped(), input.swapped(), from) == ties_from(pair, input, from)

  if from <= input.limits().high {
    same_zone_end(pair, input, from, input.limits().high + 1)
    same_ties_from(pair, input, zone_end(pair, input, from, input.limits().high + 1) + 1)
  }
}

proof fn same_cheaper_car(pair: Comparison, input: Input, value: Int) {
  require input.allows(value)
  claim cheaper_at(pair.swapped(), input.swapped(), value)
    == cheaper_at(pair, input, value)?.other()

  prove pair.swapped().having(input.swapped(), value) == pair.having(input, value).swapped()
}

pub proof fn order_changes_no_tie(pair: Comparison, input: Input) {
  claim solve(pair.swapped(), input.swapped()).ties == solve(pair, input).ties

  prove every value in input.limits().low..=input.limits().high {
    cheaper_at(pair.swapped(), input.swapped(), value) == cheaper_at(pair, input, value)?.other()
  } by {
    same_cheaper_car(pair, input, value)
  }

  same_ties_from(pair, input, input.limits().low)
}

// The proof that the cars' order changes no zone and no tie.
part of ties

// These are the solver's loops written as recursion, so that a lemma can follow both orders
// step by step.
spec fn zone_end(pair: Comparison, input: Input, inside: Int, outside: Int) -> Int {
  require input.limits().low <= inside < outside <= input.limits().high + 1
  decreases outside - inside
  claim inside <= result < outside

  if outside - inside == 1 { return inside }
  next = next_from(pair, input, inside, outside)
  if cheaper_at(pair, input, next) == cheaper_at(pair, input, inside) {
    zone_end(pair, input, next, outside)
  } else {
    zone_end(pair, input, inside, next)
  }
}

spec fn next_from(pair: Comparison, input: Input, inside: Int, outside: Int) -> Int {
  require input.limits().low <= inside < outside - 1 <= input.limits().high
  claim inside < result < outside

  if not input.limits().is_steady { return inside + 1 }
  halved(pair, input, inside, (inside + outside) / 2)
}

spec fn halved(pair: Comparison, input: Input, inside: Int, next: Int) -> Int {
  require input.limits().low <= inside < next <= input.limits().high
  decreases next - inside
  claim inside < result <= next

  if next == inside + 1 or charges_alike_at(pair, input, inside, next) { return next }
  halved(pair, input, inside, (inside + next) / 2)
}

spec fn zones_from(pair: Comparison, input: Input, from: Int) -> [Zone] {
  require input.limits().low <= from <= input.limits().high + 1
  decreases input.limits().high + 1 - from

  if from > input.limits().high { return [] }
  to = zone_end(pair, input, from, input.limits().high + 1)
  [Zone { from, to, cheaper: cheaper_at(pair, input, from) }] + zones_from(pair, input, to + 1)
}

spec fn ties_from(pair: Comparison, input: Input, from: Int) -> [Tie] {
  require input.limits().low <= from <= input.limits().high + 1
  decreases input.limits().high + 1 - from

  if from > input.limits().high { return [] }
  to = zone_end(pair, input, from, input.limits().high + 1)
  later = ties_from(pair, input, to + 1)
  zone = Zone { from, to, cheaper: cheaper_at(pair, input, from) }
  if tie_at_end(pair, input, zone) is some(tie) { [tie] + later } else { later }
}

// The same zone with the same cheaper car, once the cars have changed places.
spec fn swapped_zone(zone: Zone) -> Zone { Zone { ..zone, cheaper: zone.cheaper?.other() } }

// At every value, the same car is cheaper in both orders.
spec fn is_mirrored(pair: Comparison, input: Input) -> Bool {
  input.swapped().limits() == input.limits()
    and every value in input.limits().low..=input.limits().high {
      cheaper_at(pair.swapped(), input.swapped(), value) == cheaper_at(pair, input, value)?.other()
    }
}

proof fn same_halving(pair: Comparison, input: Input, inside: Int, next: Int) {
  require input.limits().low <= inside < next <= input.limits().high
  decreases next - inside
  claim halved(pair.swapped(), input.swapped(), inside, next) == halved(pair, input, inside, next)

  if next > inside + 1 { same_halving(pair, input, inside, (inside + next) / 2) }
}

proof fn same_trial(pair: Comparison, input: Input, value: Int) {
  require input.allows(value)
  claim pair.swapped().having(input.swapped(), value) == pair.having(input, value).swapped()
}

proof fn same_zone_end(pair: Comparison, input: Input, inside: Int, outside: Int) {
  require is_mirrored(pair, input)
  require input.limits().low <= inside < outside <= input.limits().high + 1
  decreases outside - inside
  claim zone_end(pair.swapped(), input.swapped(), inside, outside)
    == zone_end(pair, input, inside, outside)

  if outside - inside > 1 {
    next = next_from(pair, input, inside, outside)
    same_halving(pair, input, inside, (inside + outside) / 2)
    same_zone_end(pair, input, next, outside)
    same_zone_end(pair, input, inside, next)
  }
}

proof fn same_zones_from(pair: Comparison, input: Input, from: Int) {
  require is_mirrored(pair, input)
  require input.limits().low <= from <= input.limits().high + 1
  decreases input.limits().high + 1 - from
  claim zones_from(pair.swapped(), input.swapped(), from)
    == zones_from(pair, input, from).map(swapped_zone)

  if from <= input.limits().high {
    same_zone_end(pair, input, from, input.limits().high + 1)
    same_zones_from(pair, input, zone_end(pair, input, from, input.limits().high + 1) + 1)
  }
}

proof fn same_ties_from(pair: Comparison, input: Input, from: Int) {
  require is_mirrored(pair, input)
  require input.limits().low <= from <= input.limits().high + 1
  decreases input.limits().high + 1 - from
  claim ties_from(pair.swapped(), input.swapped(), from) == ties_from(pair, input, from)

  if from <= input.limits().high {
    same_zone_end(pair, input, from, input.limits().high + 1)
    same_ties_from(pair, input, zone_end(pair, input, from, input.limits().high + 1) + 1)
  }
}

proof fn swap_negates_gap(pair: Comparison, input: Input, value: Int) {
  require input.allows(value)
  claim gap_at(pair.swapped(), input.swapped(), value) == -gap_at(pair, input, value)
  claim gap_at(pair.swapped(), input.swapped(), value).abs() == gap_at(pair, input, value).abs()
  claim cheaper_at(pair.swapped(), input.swapped(), value)
    == cheaper_at(pair, input, value)?.other()

  same_trial(pair, input, value)
  comparison.order_changes_no_cost(pair.having(input, value), :first, 0)
}

pub proof fn order_changes_no_solution(pair: Comparison, input: Input) {
  claim solve(pair.swapped(), input.swapped()).ties == solve(pair, input).ties
  claim solve(pair.swapped(), input.swapped()).zones == solve(pair, input).zones.map(swapped_zone)

  prove every value in input.limits().low..=input.limits().high {
    cheaper_at(pair.swapped(), input.swapped(), value) == cheaper_at(pair, input, value)?.other()
  } by {
    swap_negates_gap(pair, input, value)
  }

  same_zones_from(pair, input, input.limits().low)
  same_ties_from(pair, input, input.limits().low)
}

pub proof fn order_changes_no_nearest_value(pair: Comparison, input: Input, tie: Tie) {
  require input.allows(tie.from) and input.allows(tie.to)
  claim tie.nearest(pair.swapped(), input.swapped()) == tie.nearest(pair, input)

  swap_negates_gap(pair, input, tie.from)
  swap_negates_gap(pair, input, tie.to)
}

// Solves one input for a tie, while all the others stay as they are.
import ./bends { can_bend, charges_alike_at }
import ./comparison { Comparison }
import ./inputs { Input, Side }
import ./steady { has_steady_resale_curve }

part ties_halving
part ties_order

// A run of an input's values, with both ends included, over which the same car is cheaper.
pub data Zone { from: Int, to: Int, cheaper: Side? }

// If a tie is exact, the cars cost the same from `from` to `to`. Otherwise those are one step
// apart, and a different car is cheaper at each.
pub data Tie { from: Int, to: Int, is_exact: Bool }

pub data Solution { input: Input, zones: List<Zone>, ties: List<Tie> }

pub fn gap_at(pair: Comparison, input: Input, value: Int) -> i128 {
  require input.allows(value)
  claim never panics
  claim (result > 0) == (cheaper_at(pair, input, value) == :first)
  claim (result < 0) == (cheaper_at(pair, input, value) == :second)

  pair.having(input, value).gap()
}

fn cheaper_at(pair: Comparison, input: Input, value: Int) -> Side? {
  require input.allows(value)
  claim never panics
  claim terminates

  pair.having(input, value).cheaper()
}

// Here and below, `has_steady_resale_curve` is proved for every input but a car's price and its
// resale value. For those two it's tested.
spec fn names_cheaper_car(pair: Comparison, input: Input, zone: Zone) -> Bool {
  input.limits().low <= zone.from <= zone.to <= input.limits().high
    and cheaper_at(pair, input, zone.from) == zone.cheaper
    and cheaper_at(pair, input, zone.to) == zone.cheaper
    and if has_steady_resale_curve(pair, input) {
      every value in zone.from..=zone.to { cheaper_at(pair, input, value) == zone.cheaper }
    }
}

spec fn is_real(pair: Comparison, input: Input, tie: Tie) -> Bool {
  if tie.is_exact {
    is_whole = tie.to == input.limits().high or cheaper_at(pair, input, tie.to + 1) is not none
    return names_cheaper_car(pair, input, Zone { from: tie.from, to: tie.to, cheaper: none })
      and is_whole
  }

  (before, after) = (cheaper_at(pair, input, tie.from), cheaper_at(pair, input, tie.to))
  tie.to == tie.from + 1 and before is not none and after is not none and before != after
}

// A tie that isn't exact lies between its ends, and so before the second of them.
spec fn is_before(tie: Tie, value: Int) -> Bool {
  if tie.is_exact { tie.to < value } else { tie.to <= value }
}

// The cars cost the same at this value, or change places between it and the next.
spec fn ties_at(pair: Comparison, input: Input, value: Int) -> Bool {
  require input.allows(value)

  side = cheaper_at(pair, input, value) else return true
  value < input.limits().high and cheaper_at(pair, input, value + 1) == side.other()
}

// The list has every tie that the input has below `end`.
spec fn has_ties_below(end: Int, pair: Comparison, input: Input, ties: [Tie]) -> Bool {
  require end <= input.limits().high + 1

  every value in input.limits().low..end {
    if ties_at(pair, input, value) {
      any tie in ties { tie.from <= value <= tie.to }
    }
  }
}

// The zones follow one another from `start` to just below `end`, and neighbors differ.
spec fn tile(zones: [Zone], start: Int, end: Int) -> Bool {
  if zones.is_empty() { return start == end }
  zones[0].from == start and zones[zones.size - 1].to + 1 == end and every i in 1..zones.size {
    zones[i].from == zones[i - 1].to + 1 and zones[i].cheaper != zones[i - 1].cheaper
  }
}

pub fn solve(pair: Comparison, input: Input) -> Solution {
  claim never panics
  claim terminates
  claim result.input == input

  // Each allowed value is in one zone, which names the car that's cheaper there.
  claim tile(result.zones, input.limits().low, input.limits().high + 1)
  claim every zone in result.zones { names_cheaper_car(pair, input, zone) }

  // A tie is reported only within the allowed range, and only where there really is one.
  claim every tie in result.ties {
    input.limits().low <= tie.from <= tie.to <= input.limits().high
  }

  claim every tie in result.ties { is_real(pair, input, tie) }

  // The ties are in order, and none is reported twice.
  claim every i in 1..result.ties.size { is_before(result.ties[i - 1], result.ties[i].from) }

  // No tie is missed, and a steady input has no second one unless it changes the charges taken.
  claim if has_steady_resale_curve(pair, input) {
    has_ties_below(input.limits().high + 1, pair, input, result.ties)
  }

  claim if input.limits().is_steady
      and not can_bend(pair, input)
      and has_steady_resale_curve(pair, input) {
    result.ties.size <= 1
  }

  // For any input, there's a tie if its two ends disagree about which car is cheaper.
  spec at_low = cheaper_at(pair, input, input.limits().low)
  claim at_low == cheaper_at(pair, input, input.limits().high) or not result.ties.is_empty()

  // The proof about the cars' order starts from these.
  claim result.zones == zones_from(pair, input, input.limits().low)
  claim result.ties == ties_from(pair, input, input.limits().low)

  var zones = List<Zone>(), ties = List<Tie>(), from = input.limits().low
  while from <= input.limits().high {
    invariant zones + zones_from(pair, input, from) == zones_from(pair, input, input.limits().low)
    invariant ties + ties_from(pair, input, from) == ties_from(pair, input, input.limits().low)
    invariant if ties.is_empty() and from > input.limits().low {
      cheaper_at(pair, input, from - 1) == at_low and not ties_at(pair, input, from - 1)
    }

    invariant if has_steady_resale_curve(pair, input) { has_ties_below(from, pair, input, ties) }
    invariant every tie in ties { is_before(tie, from) }

    // The zones so far cover every value below `from`.
    invariant tile(zones, input.limits().low, from)
    invariant if zones.size > 0 and from <= input.limits().high {
      cheaper_at(pair, input, from) != zones[zones.size - 1].cheaper
    }

    zone = zone_from(pair, input, from)
    if tie_at_end(pair, input, zone) is some(tie) { ties.push(tie) }
    zones.push(zone)
    from = zone.to + 1
  }

  proof no_second_tie(pair, input, ties)
  Solution { input, zones, ties }
}

fn tie_at_end(pair: Comparison, input: Input, zone: Zone) -> Tie? {
  require input.allows(zone.to)

  if zone.cheaper is none { return Tie { from: zone.from, to: zone.to, is_exact: true } }
  if zone.to == input.limits().high { return none }

  // If an exact tie comes next, its own zone reports it.
  if cheaper_at(pair, input, zone.to + 1) is none { return none }
  Tie { from: zone.to, to: zone.to + 1, is_exact: false }
}

// Finds the end of the zone by halving where that's safe, and otherwise tries every value.
fn zone_from(pair: Comparison, input: Input, from: Int) -> Zone {
  require input.allows(from)
  claim never panics
  claim terminates
  claim result.from == from and from <= result.to <= input.limits().high
  claim cheaper_at(pair, input, from) == result.cheaper
  claim cheaper_at(pair, input, result.to) == result.cheaper
  claim result.to == input.limits().high or cheaper_at(pair, input, result.to + 1) != result.cheaper
  claim if has_steady_resale_curve(pair, input) {
    every value in from..=result.to { cheaper_at(pair, input, value) == result.cheaper }
  }

  claim result.to == zone_end(pair, input, from, input.limits().high + 1)

  limits = input.limits()
  cheaper = cheaper_at(pair, input, from)
  var inside = from, outside = limits.high + 1
  while outside - inside > 1 {
    // The zone reaches at least as far as `inside`, and ends before `outside`.
    invariant from <= inside < outside <= limits.high + 1
      and cheaper_at(pair, input, inside) == cheaper

    // No value that was skipped belongs to another zone.
    invariant if has_steady_resale_curve(pair, input) {
      every value in from..=inside { cheaper_at(pair, input, value) == cheaper }
    }

    invariant zone_end(pair, input, inside, outside) == zone_end(pair, input, from, limits.high + 1)

    next = next_to_try(pair, input, inside, outside)
    if cheaper_at(pair, input, next) == cheaper {
      proof if next > inside + 1 and has_steady_resale_curve(pair, input) {
        halving_skips_no_change(pair, input, inside, next)
      }

      inside = next
    } else {
      outside = next
    }
  }

  Zone { from, to: inside, cheaper }
}

// A value between the two, which is near enough to `inside` that no pair of ties can hide there.
fn next_to_try(pair: Comparison, input: Input, inside: Int, outside: Int) -> Int {
  require input.limits().low <= inside < outside - 1 <= input.limits().high
  claim never panics
  claim terminates
  claim inside < result < outside
  claim result == inside + 1
    or (input.limits().is_steady and charges_alike_at(pair, input, inside, result))
  claim result == next_from(pair, input, inside, outside)

  if not input.limits().is_steady { return inside + 1 }
  var next = (inside + outside) / 2
  while next > inside + 1 and not charges_alike_at(pair, input, inside, next) {
    next = (inside + next) / 2
  }

  next
}

// The value that can be entered to come closest to the tie.
pub fn Tie.nearest(self, pair: Comparison, input: Input) -> Int {
  require input.allows(@from) and input.allows(@to)
  claim never panics
  claim result == @from or result == @to
  claim gap_at(pair, input, result).abs() <= gap_at(pair, input, @from).abs()
  claim gap_at(pair, input, result).abs() <= gap_at(pair, input, @to).abs()
  claim if gap_at(pair, input, @from).abs() == gap_at(pair, input, @to).abs() { result == @from }

  if gap_at(pair, input, @to).abs() < gap_at(pair, input, @from).abs() { @to } else { @from }
}

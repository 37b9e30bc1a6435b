// The proof that halving loses nothing, which follows from steady.stet.
part of ties

// Once a car has taken the lead it keeps it, and cars that are level twice are level in between.
proof fn lead_changes_once(pair: Comparison, input: Input, low: Int, middle: Int, high: Int) {
  require input.limits().is_steady and has_steady_resale_curve(pair, input)
  require input.limits().low <= low <= middle <= high <= input.limits().high
  require charges_alike_at(pair, input, low, high)

  spec at_low = cheaper_at(pair, input, low)
  spec between = cheaper_at(pair, input, middle)
  spec at_high = cheaper_at(pair, input, high)
  claim if between is not none and between != at_low { at_high == between }
  claim if at_low == at_high { between == at_low }

  steady.lead_moves_one_way(pair, input, low, middle, high)
}

proof fn halving_skips_no_change(pair: Comparison, input: Input, from: Int, to: Int) {
  require input.limits().is_steady and has_steady_resale_curve(pair, input)
  require input.limits().low <= from <= to <= input.limits().high
  require charges_alike_at(pair, input, from, to)
  require cheaper_at(pair, input, from) == cheaper_at(pair, input, to)
  claim every value in from..=to {
    (cheaper_at(pair, input, value) returns _)
      and cheaper_at(pair, input, value) == cheaper_at(pair, input, from)
  } by {
    lead_changes_once(pair, input, from, value, to)
  }
}

proof fn no_second_tie(pair: Comparison, input: Input, ties: [Tie]) {
  require every tie in ties {
    input.limits().low <= tie.from <= tie.to <= input.limits().high
  }

  require every tie in ties { is_real(pair, input, tie) }
  require ties.size < 2 or is_before(ties[0], ties[1].from)

  spec never_turns =
    input.limits().is_steady and not can_bend(pair, input) and has_steady_resale_curve(pair, input)
  claim if never_turns { ties.size <= 1 }

  if never_turns and ties.size >= 2 {
    // The car that leads just after the first tie would lead at both ends of the second.
    (earlier, later) = (ties[0], ties[1])
    just_after = if earlier.is_exact { earlier.to + 1 } else { earlier.to }
    lead_changes_once(pair, input, earlier.from, just_after, later.from)
    lead_changes_once(pair, input, earlier.from, just_after, later.to)
  }
}

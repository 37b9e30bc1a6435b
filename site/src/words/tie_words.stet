// How the page words a tie, or the lack of one.
import ../rules/comparison { Comparison }
import ../rules/inputs { Input }
import ../rules/ties { Tie }
import ./labels
import ./units { Unit }

// Words that follow "Tie", such as "near $2.97/gal".
pub fn place(pair: Comparison, input: Input, tie: Tie) -> Text {
  unit = labels.unit(input)
  if tie.is_exact { return extent(unit, tie.from, tie.to) }

  // One step of these is so large that neither end need be near the tie.
  if unit is :days | :charges | :trips | :stops | :months | :whole_years {
    return "between {unit.digits(tie.from)} and {unit.show(tie.to)}"
  }

  "near {unit.show(tie.nearest(pair, input))}"
}

pub fn extent(unit: Unit, from: Int, to: Int) -> Text {
  if from == to { "at {unit.show(from)}" } else { "from {unit.span(from, to)}" }
}

pub fn no_tie(input: Input) -> Text { "No tie from {labels.allowed_range(input)}" }

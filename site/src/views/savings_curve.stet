// What the teal car saves as one input moves across its range. Going by color and not by position
// keeps the picture the same when the cars change places.
import ../rules/comparison { Comparison }
import ../rules/inputs { Input, Side }
import ../rules/money
import ../rules/ties { Tie, Zone }
import ../words/labels
import ./plot { Axis, Plot, Point }

const steps_per_zone = 60

// The car whose savings are drawn above zero.
pub fn upper_side(pair: Comparison) -> Side {
  if labels.paint(pair, :first) == :teal { :first } else { :second }
}

pub fn point(pair: Comparison, input: Input, value: Int) -> Point {
  first_saves = F64(ties.gap_at(pair, input, value)) / F64(money.per_dollar)
  is_teal_first = upper_side(pair) == :first
  Point { at: F64(value), dollars: if is_teal_first { first_saves } else { -first_saves } }
}

// The curve over one zone, carried on to where it meets its neighbors.
pub fn over_zone(pair: Comparison, input: Input, zone: Zone) -> List<Point> {
  var points = List.filled_by(steps_per_zone + 1, step => {
    point(pair, input, zone.from + (zone.to - zone.from) * step / steps_per_zone)
  })

  if input.allows(zone.from - 1) { points.insert(0, crossing(pair, input, zone.from - 1)) }
  if input.allows(zone.to + 1) { points.push(crossing(pair, input, zone.to)) }
  points
}

pub fn at_tie(pair: Comparison, input: Input, tie: Tie) -> Point {
  if not tie.is_exact { return crossing(pair, input, tie.from) }
  Point { at: F64(tie.from + tie.to) / 2.0, dollars: 0.0 }
}

// Where the curve meets zero, between the last value of a zone and the first of the next.
fn crossing(pair: Comparison, input: Input, value: Int) -> Point {
  (before, after) = (point(pair, input, value).dollars, point(pair, input, value + 1).dollars)
  Point { at: F64(value) + before / (before - after), dollars: 0.0 }
}

// The outline of the area between a curve and zero.
pub fn closed(points: [Point]) -> List<Point> {
  ends = [points[points.size - 1], points[0]]
  points + ends.map(end => Point { ..end, dollars: 0.0 })
}

// A plot with room for the curves, and for zero.
pub fn plot_for(input: Input, curves: [List<Point>]) -> Plot {
  var lowest = 0, highest = 0
  for curve in curves {
    for sample in curve {
      dollars = sample.dollars.abs().ceil().to_int() else panic("a saving is always finite")
      if sample.dollars < 0.0 {
        lowest = min(lowest, -dollars)
      } else {
        highest = max(highest, dollars)
      }
    }
  }

  limits = input.limits()
  Plot { across: Axis.exact(limits.low, limits.high), up: Axis.covering(lowest, highest) }
}

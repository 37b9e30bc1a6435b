// The arithmetic of a chart. A position is a percentage of its width or height, from the top left.

pub data Axis { low: Int, high: Int, step: Int } where low < high and step > 0

// An axis with just these ends.
pub fn Axis.exact(low: Int, high: Int) -> Axis { Axis { low, high, step: round_step(high - low) } }

// An axis whose ends are the nearest ticks that take in both values.
pub fn Axis.covering(low: Int, high: Int) -> Axis {
  step = round_step(high - low)
  start = low.floor_div(step) * step
  Axis { low: start, high: max(high.ceil_div(step) * step, start + step), step }
}

// The smallest of 1, 2, 5, 10, 20 and so on that crosses the span in six steps.
fn round_step(span: Int) -> Int {
  var power = 1
  loop {
    for multiple in [1, 2, 5] {
      if multiple * power * 6 >= span { return multiple * power }
    }

    power *= 10
  }
}

pub fn Axis.ticks(self) -> List<Int> {
  first = @low.ceil_div(@step)
  List.filled_by(@high.floor_div(@step) - first + 1, i => (first + i) * @step)
}

fn Axis.percent(self, value: F64) -> F64 { 100.0 * (value - F64(@low)) / F64(@high - @low) }

// An input's value, and a sum of dollars that goes with it.
pub data Point { at: F64, dollars: F64 }

pub data Plot { across: Axis, up: Axis }

pub fn Plot.x(self, at: F64) -> F64 { @across.percent(at) }
pub fn Plot.y(self, dollars: F64) -> F64 { 100.0 - @up.percent(dollars) }

// The `points` of an SVG line or polygon.
pub fn Plot.outline(self, points: [Point]) -> Text {
  points.map(point => "{@x(point.at).to_fixed(2)},{@y(point.dollars).to_fixed(2)}").join(" ")
}

expect Axis.covering(-28_512, 12_053).ticks() == [-30_000, -20_000, -10_000, 0, 10_000, 20_000]
expect Axis.covering(0, 0).ticks() == [0, 1]
expect Axis.exact(50, 800).ticks() == [200, 400, 600, 800]

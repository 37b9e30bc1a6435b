// The frame that both charts share. Only the shapes are SVG, stretched to fit. The words are HTML,
// so they're the same size on any screen.
import ../words/labels { Paint }
import ../words/numbers
import ../words/units { Unit }
import ./plot { Plot, Point }

// `on.point` has the value that's under the pointer, or none once it leaves.
pub view Chart(plot: Plot, unit: Unit, label: Str, shapes: view(), marks: view(), on.point: Int?) {
  fn point_at(event: PointerEvent) {
    (low, high) = (plot.across.low, plot.across.high)
    value = F64(low) + F64(high - low) * event.x / event.width
    on.point(value.round().to_int_clamped(low, high))
  }

  <div
    class="chart"
    role="img"
    aria-label={label}
    on.pointermove={point_at(event)}
    on.pointerleave={on.point(none)}
  >
    for tick in plot.up.ticks() {
      <div class="level" class.zero={tick == 0} style.top="{plot.y(F64(tick))}%">
        <span>{numbers.short_dollars(tick.abs())}</span>
      </div>
    }
    ticks = plot.across.ticks()
    for tick in ticks {
      <span class="tick" class.at-end={tick == plot.across.high} style.left="{plot.x(F64(tick))}%">
        "{unit.prefix}{unit.digits(tick)}"
        if tick == ticks.last() { <small>{unit.many}</small> }
      </span>
    }
    <svg viewBox="0 0 100 100" preserveAspectRatio="none">shapes()</svg>
    marks()
  </div>
}

pub view Line(plot: Plot, points: [Point], paint: Paint) {
  <polyline class="paint-{paint.name}" points={plot.outline(points)}/>
}

pub view Area(plot: Plot, points: [Point], paint: Paint) {
  <polygon class="paint-{paint.name}" points={plot.outline(points)}/>
}

pub view Dot(plot: Plot, point: Point, paint: Paint) {
  <span
    class="dot paint-{paint.name}"
    style.left="{plot.x(point.at)}%"
    style.top="{plot.y(point.dollars)}%"
  ></span>
}

// The further right a mark is, the further left its words are shifted, so they stay on the chart.
pub view TieMark(plot: Plot, point: Point, text: Str = "Tie") {
  <span class="tie-mark" style.left="{plot.x(point.at)}%" style.top="{plot.y(point.dollars)}%">
    <span style.translate="{-plot.x(point.at)}%">{text}</span>
  </span>
}

// An upright line through one value, with a few words at its top.
pub view Rule(plot: Plot, at: Int, text: Str) {
  x = plot.x(F64(at))

  <span class="rule" style.left="{x}%"><span style.translate="{-x}%">{text}</span></span>
}

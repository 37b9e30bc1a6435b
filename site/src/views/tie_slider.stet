// A slider whose track has the color of the car that's cheaper at each value.
import browser
import ../rules/ties { Solution }
import ../state
import ../words/labels
import ../words/tie_words

// At $1 a step, the arrow keys would hardly move a price. A typed one is still kept to the dollar.
const dollars_per_step = 50

// A browser moves a slider as soon as a finger lands on it, though that finger may go on to scroll.
// So a finger picks no value until it has gone sideways.
type Finger = landed(x: F64, y: F64) | sliding(value_before: Int) | scrolling

fn position(handle: EventHandle) -> (F64, F64)? {
  touch = try browser.event_of(handle)?.as<TouchEvent>()?.target_touches.first()
  (touch.client_x, touch.client_y)
}

fn put_thumb_at(value: Int, handle: EventHandle) {
  slider = browser.event_of(handle)?.target?.as<HTMLInputElement>() else return
  slider.value = "{value}"
}

pub view TieSlider(solution: Solution, on.pick: Int) {
  var finger: Finger? = none
  live current = state.pair.get(solution.input)

  fn land(handle: EventHandle) {
    (x, y) = position(handle) else return
    @finger = :landed(x, y)
  }

  fn move(handle: EventHandle) {
    some(:landed(from_x, from_y)) = @finger else return
    (x, y) = position(handle) else return
    if (x - from_x).abs() >= (y - from_y).abs() { @finger = :sliding(@current) }
  }

  fn slide(value: Int, handle: EventHandle) {
    if @finger is none | some(:sliding(_)) {
      on.pick(value)
    } else {
      put_thumb_at(@current, handle)
    }
  }

  // The browser has the last word on what's a scroll, even if it began like a slide.
  fn give_way(handle: EventHandle) {
    if @finger is some(:sliding(value_before)) and value_before != @current {
      on.pick(value_before)
      put_thumb_at(value_before, handle)
    }

    if @finger is not none { @finger = :scrolling }
  }

  input = solution.input
  unit = labels.unit(input)

  <div class="slider">
    <Track solution={solution}/>
    <input
      type="range"
      aria-label="{labels.label(state.pair, input)} slider"
      aria-valuetext={unit.show(@current)}
      min={input.limits().low}
      max={input.limits().high}
      step={if unit == :dollars { dollars_per_step } else { 1 }}
      value={@current}
      on.input={slide(value, event.handle)}
      on.change={state.finish_step()}
      on.touchstart={land(event.handle)}
      on.touchmove={move(event.handle)}
      on.pointercancel={give_way(event.handle)}
      on.touchend={@finger = none}
      on.touchcancel={@finger = none}
    />
  </div>
}

view Track(solution: Solution) {
  limits = solution.input.limits()

  <div class="track">
    for i, zone in solution.zones key i {
      // Two zones meet halfway between their values.
      from = max(F64(zone.from) - 0.5, F64(limits.low))
      to = min(F64(zone.to) + 0.5, F64(limits.high))
      <span
        class="paint-{labels.paint(state.pair, zone.cheaper).name}"
        style.flex-grow="{to - from}"
      ></span>
    }
  </div>
}

// Each of an input's ties, as a button that moves the input there.
pub view TieLinks(solution: Solution, on.pick: Int) {
  input = solution.input

  if solution.ties.is_empty() { <span class="muted">{tie_words.no_tie(input)}</span> }
  for i, tie in solution.ties key i {
    nearest = tie.nearest(state.pair, input)
    <button
      class="link"
      title="Set it to {labels.unit(input).show(nearest)}"
      on.click={
        on.pick(nearest)
        state.finish_step()
      }
    >
      "Tie {tie_words.place(state.pair, input, tie)}"
    </button>
  }
}

// A slider whose track has the color of the car that's cheaper at each value.
import ../rules/ties { Solution }
import ../state
import ../words/labels
import ../words/tie_words

pub view TieSlider(solution: Solution, on.pick: Int) {
  input = solution.input
  unit = labels.unit(input)

  <div class="slider">
    <Track solution={solution}/>
    <input
      type="range"
      aria-label="{labels.label(state.pair, input)} slider"
      aria-valuetext={unit.show(state.pair.get(input))}
      min={input.limits().low}
      max={input.limits().high}
      step={if unit == :dollars { 50 } else { 1 }}
      value={state.pair.get(input)}
      on.input={on.pick(value)}
      on.change={state.finish_step()}
    />
  </div>
}

view Track(solution: Solution) {
  limits = solution.input.limits()

  <div class="track">
    for i, zone in solution.zones key i {
      // Two zones meet halfway between their values.
      from = max(F64(zone.from) - 0.5, F64(limits.low))
      to = min(F64(zone.to) + 0.5, F64(limits.high))
      <span
        class="paint-{labels.paint(state.pair, zone.cheaper).name}"
        style.flex-grow="{to - from}"
      ></span>
    }
  </div>
}

// Each of an input's ties, as a button that moves the input there.
pub view TieLinks(solution: Solution, on.pick: Int) {
  input = solution.input

  if solution.ties.is_empty() { <span class="muted">{tie_words.no_tie(input)}</span> }
  for i, tie in solution.ties key i {
    nearest = tie.nearest(state.pair, input)
    <button
      class="link"
      title="Set it to {labels.unit(input).show(nearest)}"
      on.click={
        on.pick(nearest)
        state.finish_step()
      }
    >
      "Tie {tie_words.place(state.pair, input, tie)}"
    </button>
  }
}

// Any one input, solved for a tie and drawn across its whole range.
import icons { Icon }
import ../rules/comparison { Comparison }
import ../rules/inputs { Input }
import ../rules/ties { Solution }
import ../state
import ../words/labels
import ../words/tie_words
import ../words/units
import ./car_name { CarName }
import ./chart { Area, Chart, Dot, Line, Rule, TieMark }
import ./savings_curve
import ./verdict { Headline }

// Converts between an input as it's shown, and as it would be with the cars in their first order.
fn reordered(input: Input) -> Input {
  if state.pair.is_swapped { input.swapped() } else { input }
}

pub view Tipping() {
  var chosen = state.featured[0]
  live choices = state.pair.inputs()

  // A battery's input goes when its car stops plugging in, and the first input takes its place.
  live position: Int = @choices.find(reordered(@chosen)) else 0
  live solution = state.solution(@choices[@position])

  <section id="tipping" class="card stack">
    <hgroup>
      <h2>"Where the answer changes"</h2>
      <p>"What the cheaper car saves as one input moves, and the others stay as they are"</p>
    </hgroup>
    <div class="tiles">
      for i, input in state.featured key i {
        <button
          class="plain tile"
          aria-label="Solve for {labels.short_label(input)}"
          aria-pressed={input == @solution.input}
          on.click={@chosen = input}
        >
          <Summary input={input}/>
        </button>
      }
      <label class="tile">
        "Or solve for any input"
        <select value={@position} on.change={@chosen = reordered(@choices[value])}>
          for i, input in @choices key i {
            <option value="{i}">{labels.label(state.pair, input)}</option>
          }
        </select>
      </label>
    </div>
    <Findings pair={state.pair} solution={@solution}/>
    <SavingsChart key={@position} pair={state.pair} solution={@solution}/>
  </section>
}

view Summary(input: Input) {
  solution = state.solution(input)

  <span>{labels.short_label(input)}</span>
  if solution.ties.is_empty() { <strong class="muted">"No tie in range"</strong> }
  for i, tie in solution.ties key i {
    <strong>"Tie {tie_words.place(state.pair, input, tie)}"</strong>
  }
  <small class="muted">"Now {labels.unit(input).show(state.pair.get(input))}"</small>
}

view Findings(pair: Comparison, solution: Solution) {
  input = solution.input

  <ul class="findings">
    for i, zone in solution.zones key i {
      <li>
        if zone.cheaper is some(side) {
          <CarName side={side}/>" is cheaper"
        } else {
          "Both cost the same"
        }
        " {tie_words.extent(labels.unit(input), zone.from, zone.to)}."
      </li>
    }
    if solution.ties.is_empty() { <li>"That’s the whole range, so there’s no tie."</li> }
    if input is :home(:commute_miles | :other_miles | :trip_miles) {
      for i, tie in solution.ties if not tie.is_exact key i {
        nearest = tie.nearest(pair, input)
        yearly = units.show_distance(pair.having(input, nearest).home.yearly_distance())
        <li>"At {labels.unit(input).show(nearest)} you’d drive {yearly} a year."</li>
      }
    }
  </ul>
}

view SavingsChart(pair: Comparison, solution: Solution) {
  var pointed: Int? = none
  live curves = solution.zones.map(zone => savings_curve.over_zone(pair, solution.input, zone))
  live plot = savings_curve.plot_for(solution.input, @curves)

  input = solution.input
  at = @pointed else pair.get(input)
  there = pair.having(input, at)
  upper = savings_curve.upper_side(pair)

  <p class="side">
    <Icon name={icons.arrow_up}/>"Above $0, " <CarName side={upper}/>" saves"
  </p>
  <Chart
    plot={@plot}
    unit={labels.unit(input)}
    label="What the cheaper car saves, by {labels.label(pair, input)}"
    on.point={@pointed = value}
  >
    view shapes() {
      for i, zone in solution.zones key i {
        paint = labels.paint(pair, zone.cheaper)
        <Area plot={@plot} points={savings_curve.closed(@curves[i])} paint={paint}/>
        <Line plot={@plot} points={@curves[i]} paint={paint}/>
      }
    }

    view marks() {
      <Rule plot={@plot} at={pair.get(input)} text="Now"/>
      <Dot
        plot={@plot}
        point={savings_curve.point(pair, input, at)}
        paint={labels.paint(pair, there.cheaper())}
      />
      for i, tie in solution.ties key i {
        <TieMark plot={@plot} point={savings_curve.at_tie(pair, input, tie)}/>
      }
    }
  </Chart>
  <p class="side">
    <Icon name={icons.arrow_down}/>"Below $0, " <CarName side={upper.other()}/>" saves"
  </p>
  <p class="caption">"At {labels.unit(input).show(at)}: " <Headline pair={there}/></p>
}

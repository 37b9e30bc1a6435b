// Each car's total cost over the years, as a chart and as a table.
import fields
import extra/data_table
import ../rules/comparison { Comparison }
import ../rules/household { Age, one_year }
import ../rules/inputs { Input, Side }
import ../rules/ties { Solution }
import ../state
import ../words/labels
import ../words/numbers { dollars }
import ../words/tie_words
import ../words/units { Unit }
import ./car_name { CarName }
import ./chart { Area, Chart, Dot, Line, Rule, TieMark }
import ./plot { Axis, Plot, Point }

const years_kept = Input.home(:years_kept)
const five_years = 5 * one_year

fn point(pair: Comparison, side: Side, age: Age) -> Point {
  Point { at: F64(age), dollars: F64(pair.dollars_at(age, side)) }
}

fn halfway(pair: Comparison, age: Age) -> Point {
  both = pair.dollars_at(age, :first) + pair.dollars_at(age, :second)
  Point { at: F64(age), dollars: F64(both) / 2.0 }
}

fn curve(pair: Comparison, side: Side, from: Age, to: Age) -> List<Point> {
  List.filled_by(to - from + 1, i => point(pair, side, from + i))
}

pub view Years() {
  var pointed_age: Int? = none
  live age = @pointed_age else state.pair.home.years_kept
  live solution = state.solution(years_kept)

  <section id="years" class="card stack">
    <hgroup>
      <h2>"Total cost over the years"</h2>
      <p class="readout">
        "If you sell after {Unit.years.show(@age)}:"
        for side in Side.all {
          <span>" " <CarName side={side}/> " {dollars(state.pair.dollars_at(@age, side))}"</span>
        }
        <span class="ahead">
          " "
          if state.pair.saving_at(@age) is some(saving) {
            <CarName side={saving.side}/>" is ahead by {numbers.saving(saving.dollars)}."
          } else {
            "Both cost the same."
          }
        </span>
      </p>
    </hgroup>
    <YearsChart pair={state.pair} solution={@solution} age={@age} on.point={@pointed_age = value}/>
    <details>
      <summary>"Year by year"</summary>
      <YearsTable pair={state.pair}/>
    </details>
  </section>
}

view YearsChart(pair: Comparison, solution: Solution, age: Age, on.point: Int?) {
  // The chart runs to the next five years after both the sale and the last tie.
  latest = max(pair.home.years_kept, solution.ties.last()?.to else 0)
  end = min((latest / five_years + 1) * five_years, years_kept.limits().high)
  highest = max(pair.dollars_at(end, :first), pair.dollars_at(end, :second))
  plot = Plot { across: Axis.exact(0, end), up: Axis.covering(0, highest) }

  <Chart
    plot={plot}
    unit={:years}
    label="Each car’s total cost, by the year it’s sold"
    on.point={on.point(value)}
  >
    view shapes() {
      for i, zone in solution.zones key i {
        (from, to) = (zone.from, min(zone.to, end))
        between = curve(pair, :first, from, to) + curve(pair, :second, from, to).reversed()
        <Area plot={plot} points={between} paint={labels.paint(pair, zone.cheaper)}/>
      }
      for side in Side.all {
        <Line plot={plot} points={curve(pair, side, 0, end)} paint={labels.paint(pair, side)}/>
      }
    }

    view marks() {
      <Rule plot={plot} at={pair.home.years_kept} text="You sell"/>
      for side in Side.all if age <= end {
        <Dot plot={plot} point={point(pair, side, age)} paint={labels.paint(pair, side)}/>
      }
      for i, tie in solution.ties key i {
        <TieMark
          plot={plot}
          point={halfway(pair, tie.nearest(pair, years_kept))}
          text="Tie {tie_words.place(pair, years_kept, tie)}"
        />
      }
    }
  </Chart>
}

pub data YearRow { year: Int, first: Int, second: Int, difference: Int }
pub YearRow is fields.Fields

fn year_row(pair: Comparison, year: Int) -> YearRow {
  age = year * one_year
  YearRow {
    year,
    first: pair.dollars_at(age, :first),
    second: pair.dollars_at(age, :second),
    difference: pair.saving_at(age)?.dollars else 0,  // There's none if they cost the same.
  }
}

view YearsTable(pair: Comparison) {
  live rows = List.filled_by(years_kept.limits().high / one_year, i => year_row(pair, i + 1))
  live columns = [
    data_table.column("year", "Age"),
    data_table.column("first", labels.car_name(pair, :first)),
    data_table.column("second", labels.car_name(pair, :second)),
    data_table.column("difference", "Gap"),
  ]
  live table = data_table.table(@rows, row => "{row.year}", @columns)

  <data_table.Table table={@table} label="Total cost by year" cards={false}>
    view cell(row, field) {
      match field {
        "year" => "{row.year.with_noun("year", "years")}"
        "first" => "{dollars(row.first)}"
        "second" => "{dollars(row.second)}"
        else => "{dollars(row.difference)}"
      }
    }
  </data_table.Table>
}

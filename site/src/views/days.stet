// Each kind of day, split into electric and fuel miles.
import icons { Icon }
import ../rules/car { Car }
import ../rules/driving
import ../rules/household { Day, Household, Season }
import ../rules/inputs { Side }
import ../rules/miles { Split }
import ../state
import ../words/numbers
import ./car_name { CarName }

pub view Days() {
  home = state.pair.home

  <section id="days" class="card stack">
    <hgroup>
      <h2>"Battery first, then fuel"</h2>
      <p>"You drive {numbers.miles(home.yearly_distance())} miles a year."</p>
    </hgroup>
    for side in Side.all {
      <CarDays side={side} car={state.pair.car(side)} home={home}/>
    }
  </section>
}

view CarDays(side: Side, car: Car, home: Household) {
  if not car.plugs_in {
    <p class="summary"><CarName side={side}/>" covers every mile on fuel."</p>
    return
  }

  year = driving.shown_year(car, home)

  <p class="summary">
    <CarName side={side}/>
    " covers {numbers.miles(year.electric)} miles on its battery"
    " and {numbers.miles(year.fuel)} on fuel."
    " A charge lasts {numbers.miles(driving.range_in(:mild, car, home))} miles,"
    " or {numbers.miles(driving.range_in(:winter, car, home))} in winter."
  </p>
  <div class="kinds">
    for day in Day.all if home.days_a_year(day) > 0 {
      charges = home.charges(day).with_noun("charge", "charges")
      <article>
        <h3>
          "{day.label} "
          <small class="muted">"{numbers.miles(home.distance(day))} mi on {charges}"</small>
        </h3>
        for season in Season.all if home.days_in(day, season) > 0 {
          <SplitBar
            season={season}
            days={home.days_in(day, season)}
            split={driving.split_day(car, home, day, season, :at_home)}
          />
        }
      </article>
    }
  </div>
}

view SplitBar(season: Season, days: Int, split: Split) {
  <div class="season">
    <p class="when">
      if season == :winter { <Icon name={icons.snowflake}/> } else { <Icon name={icons.sun}/> }
      "{season.label}, {days} a year"
    </p>
    <div class="bar">
      <span class="electric" style.flex-grow="{split.electric}"></span>
      <span class="fuel" style.flex-grow="{split.fuel}"></span>
    </div>
    <p class="miles">
      <span class="electric">"{numbers.miles(split.electric)} electric"</span>
      " "
      <span class="fuel">"{numbers.miles(split.fuel)} fuel"</span>
    </p>
  </div>
}

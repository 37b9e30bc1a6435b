// Each kind of day, split into electric and fuel miles.
import icons { Icon }
import ../rules/car { Car }
import ../rules/charging { Way }
import ../rules/costs
import ../rules/driving
import ../rules/household { Day, Household, Night, Season }
import ../rules/inputs { Side }
import ../state
import ../words/labels
import ../words/numbers
import ../words/units { Unit }
import ./car_name { CarName }

pub view Days() {
  home = state.pair.home

  <section id="days" class="card stack">
    <hgroup>
      <h2>"Battery first, then fuel"</h2>
      <p>"You drive {units.show_distance(home.yearly_distance())} a year."</p>
    </hgroup>
    for side in Side.all {
      <CarDays side={side} car={state.pair.car(side)} home={home}/>
    }
  </section>
}

view CarDays(side: Side, car: Car, home: Household) {
  if not car.plugs_in {
    <p class="summary"><CarName side={side}/>" covers every mile on fuel."</p>
    return
  }

  year = driving.shown_year(car, home)

  <p class="summary">
    <CarName side={side}/>
    " covers {units.show_distance(year.electric)} on its battery"
    " and {numbers.miles(year.fuel)} on fuel."
    " A charge lasts {units.show_distance(driving.range_in(:mild, car, home))},"
    " or {numbers.miles(driving.range_in(:winter, car, home))} in winter."
  </p>
  <Advice car={car} home={home}/>
  <div class="kinds">
    for day in Day.all if home.days_a_year(day) > 0 {
      charges = home.charges(day).with_noun("charge", "charges")
      <article>
        <h3>
          "{labels.day_name(day)} "
          <small class="muted">"{numbers.miles(home.distance(day))} mi on {charges}"</small>
        </h3>
        for season in Season.all if home.days_in(day, season) > 0 {
          <SeasonDays car={car} home={home} day={day} season={season}/>
        }
      </article>
    }
  </div>
}

view Advice(car: Car, home: Household) {
  mild = Unit.per_kwh.show(driving.break_even_price(:mild, car, home))
  winter = Unit.per_kwh.show(driving.break_even_price(:winter, car, home))
  saved = costs.saved_by_choosing(car, home)

  <p class="advice">
    <span>"Charging costs no more than fuel up to {mild}, or {winter} in winter."</span>
    if saved > 0 {
      " " <strong>"Charging only when it pays would save {numbers.dollars(saved)}."</strong>
    }
  </p>
}

view SeasonDays(car: Car, home: Household, day: Day, season: Season) {
  nights = Night.all.filter(night => home.share_of(night) > 0)
  ways = nights.map(night => driving.way_taken(car, home, day, season, night))

  <div class="season">
    <p class="when">
      if season == :winter { <Icon name={icons.snowflake}/> } else { <Icon name={icons.sun}/> }
      "{labels.season_name(season)}, {home.days_in(day, season)} a year"
    </p>
    if ways.first() == ways.last() {
      <SplitBar car={car} home={home} day={day} season={season} night={nights[0]}/>
    } else {
      for night in nights {
        <p class="night">{labels.night_name(night)}</p>
        <SplitBar car={car} home={home} day={day} season={season} night={night}/>
      }
    }
  </div>
}

view SplitBar(car: Car, home: Household, day: Day, season: Season, night: Night) {
  split = driving.split_day(car, home, day, season, night)
  shown = driving.shown_day(car, home, day, season, night)
  way = driving.way_taken(car, home, day, season, night)

  <div class="bar">
    <span class="electric" style.flex-grow="{split.electric}"></span>
    <span class="fuel" style.flex-grow="{split.fuel}"></span>
  </div>
  <p class="miles">
    <span class="electric">"{numbers.miles(shown.electric)} electric"</span>
    " "
    <span class="fuel">"{numbers.miles(shown.fuel)} fuel"</span>
  </p>
  if skipped(way, day, home) is some(words) { <p class="skipped">{words}</p> }
}

fn skipped(way: Way, day: Day, home: Household) -> Text? {
  taken = way.charges(home.charges(day))
  if taken == home.charges(day) { return none }
  if taken == 0 { return "Doesn’t charge" }
  if way == :daytime_only { return "Skips the overnight charge" }
  if day == :commute { "Skips the charge at work" } else { "Skips the stops" }
}

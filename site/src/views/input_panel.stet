// All of the inputs, in three tabs.
import icons { Icon }
import widgets/tabs
import ../rules/car { Car }
import ../rules/household { one_year }
import ../rules/inputs { HomeInput, Side }
import ../rules/resale
import ../state
import ../words/labels
import ./car_name { CarName }
import ./field { Field }

table Topic | label: Str {
  driving   | "Driving"
  energy    | "Energy"
  cars      | "Cars"
}

fn Topic.inputs(self) -> List<HomeInput> {
  match self {
    :driving => [
      :commute_miles, :commute_days, :other_miles, :trips, :trip_miles, :commute_charges,
      :trip_stops,
    ]
    :energy => [
      :fuel_price, :home_price, :work_price, :away_price, :home_share, :winter_loss, :winter_months,
    ]
    :cars => [:years_kept, :resale_year]
  }
}

pub view InputPanel() {
  var topic = Topic.driving

  <tabs.Tabs
    id="topics"
    aria-label="Inputs"
    items={Topic.all}
    selected={@topic}
    on.select={@topic = value}
  >
    view label(tab) {
      match tab {
        :driving => <Icon name={icons.route}/>
        :energy => <Icon name={icons.zap}/>
        :cars => <Icon name={icons.car}/>
      }
      {tab.label}
    }
  </tabs.Tabs>
  <tabs.Panel id="topics">
    <small class="key muted">
      "A slider’s color shows which car is cheaper there. Press a tie to try it."
    </small>
    <div class="fields">
      if @topic == :energy { <ChargingSwitch/> }
      for input in @topic.inputs() { <Field input={:home(input)}/> }
      if @topic == :cars {
        for side in Side.all { <CarFields side={side}/> }
      }
    </div>
  </tabs.Panel>
}

view ChargingSwitch() {
  <label>
    <input
      type="checkbox"
      role="switch"
      checked={state.pair.home.only_when_it_pays}
      on.change={state.set_only_when_it_pays(checked)}
    />
    "Charge only when it pays"
  </label>
}

view CarFields(side: Side) {
  car = state.pair.car(side)

  <section class="fields paint-{labels.paint(state.pair, side).name}">
    <h2><CarName side={side}/></h2>
    <div class="identity">
      <input
        aria-label="Name of the {side.name} car"
        placeholder="Give it a name"
        maxlength="30"
        value={car.name}
        on.input={state.rename(side, value)}
        on.blur={state.finish_step()}
      />
      <label>
        <input
          type="checkbox"
          role="switch"
          aria-label="The {side.name} car plugs in"
          checked={car.plugs_in}
          on.change={state.set_plugs_in(side, checked)}
        />
        "Plugs in"
      </label>
    </div>
    for input in state.pair.inputs_of(side) key labels.short_label(input) {
      <Field input={input}/>
      if input is :car(_, :price) { <RebateNote/> }
      if input is :car(_, :resale) { <ResaleNote car={car}/> }
    }
  </section>
}

// At any age but the resale value's own, what a car sells for depends on its price too.
view RebateNote() {
  if state.pair.home.years_kept != state.pair.home.resale_year * one_year {
    <small class="rebate muted">
      "A rebate also moves what it sells for. "
      "To count one exactly, give resale values for the age when you’ll sell."
    </small>
  }
}

view ResaleNote(car: Car) {
  if car.resale > car.price {
    <p class="resale alert warning">"That’s more than its price, so it’s counted as its price."</p>
  } else if car.resale == 0 and car.price > 0 {
    <p class="resale alert warning">
      "At $0 it's counted as worthless from the day you buy it. "
      "Enter what it would fetch, even as scrap."
    </p>
  } else {
    <small class="resale muted">
      "Loses {resale.yearly_loss(car, state.pair.home)}% of its value a year."
    </small>
  }
}

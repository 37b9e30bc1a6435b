// Which car is cheaper, and where each one's money goes.
import ../rules/comparison { Comparison }
import ../rules/inputs { Side }
import ../state
import ../words/labels
import ../words/numbers { dollars }
import ../words/units { Unit }
import ./car_name { CarName }

pub view Verdict() {
  <section id="verdict" class="card stack">
    <h2 aria-live="polite" aria-atomic="true"><Headline pair={state.pair}/></h2>
    <div class="bills">
      for side in Side.all { <CarBill side={side}/> }
    </div>
  </section>
}

pub view Headline(pair: Comparison) {
  period = Unit.years.show(pair.home.years_kept)

  if pair.saving_at(pair.home.years_kept) is some(saving) {
    <CarName side={saving.side}/>" saves {numbers.saving(saving.dollars)} over {period}"
  } else {
    "Both cars cost the same over {period}"
  }
}

fn total_of(pair: Comparison, side: Side) -> Int { pair.costs(side).bill().total }

view CarBill(side: Side) {
  car = state.pair.car(side)
  bill = state.pair.costs(side).bill()
  sold_for = car.price - bill.lost_value
  lines = [
    ("Lost value", bill.lost_value),
    ("Upkeep", bill.upkeep),
    ("Fuel", bill.fuel),
    ("Electricity", bill.electricity),
  ]

  // Both cars' bars are drawn to one scale.
  largest = max(1, max(total_of(state.pair, :first), total_of(state.pair, :second)))

  <article class="paint-{labels.paint(state.pair, side).name}">
    <h3><CarName side={side}/><span class="total">{dollars(bill.total)}</span></h3>
    <dl>
      for (name, amount) in lines key name {
        <dt>{name}</dt>
        <dd>
          <span class="bar" style.width="{100.0 * F64(amount) / F64(largest)}%"></span>
          {dollars(amount)}
        </dd>
      }
    </dl>
    <small class="muted">"Bought for {dollars(car.price)}, and sold for {dollars(sold_for)}"</small>
  </article>
}

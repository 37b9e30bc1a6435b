import ../rules/inputs { Side }
import ../state
import ../words/labels

pub view CarName(side: Side) {
  <b class="paint-{labels.paint(state.pair, side).name}">{labels.car_name(state.pair, side)}</b>
}
